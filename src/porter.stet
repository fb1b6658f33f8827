// Carries the scarf to its shelf in a task of its own, so that a slow or hung disk doesn't hold up
// the keys or a signal.
import cores
import tasks
import ./parcel { Parcel }
import ./shelf { Shelf }

// How things stood after the last try.
data Report { name: Text? = none, problem: Text? = none }

// Only the newest scarf waits, and one is written at a time, so an older can't overtake it.
type Tray { waiting: List<u8>? = none, is_carrying: Bool = false, latest: Report = Report {} }

locked port Porter = Tray { leave, pick_up, finish, is_idle, report }
default Porter = Tray {}

fn Tray.leave(edit self, take packed: List<u8>) { @waiting = packed }

fn Tray.pick_up(edit self) -> List<u8>? {
  @is_carrying = @waiting is not none
  @waiting.take()
}

fn Tray.finish(edit self, take latest: Report) { (@is_carrying, @latest) = (false, latest) }

fn Tray.is_idle(self) -> Bool { @waiting is none and not @is_carrying }

fn Tray.report(self) -> Report { @latest }

// This is woken when there's a scarf to carry, and when there's a new report.
pub const changed = tasks.Notify.new()

// The porter's task can't edit what it captures, so it's handed the shelf through this.
type Hands { place: Shelf? }

locked port Handover = Hands { receive }

fn Hands.receive(edit self) -> Shelf? { @place.take() }

// Runs `work`, which can use the functions below.
pub fn alongside<R>(take place: Shelf, work: fn() -> R) -> R {
  Porter.finish(Report { name: place.name() })
  with Handover = Hands { place } {
    // The porter carries on until `work` has ended, which interrupts it.
    tasks.cancel_when(work, () => cores.without_blocking(carry) catch cores.Interrupted(_) {})
  }
}

fn carry() {
  var place = Handover.receive() else panic("there's only one porter")
  while changed.wait_for_item(() => Porter.pick_up()) is :ok(packed) {
    var failure: Text? = none
    put_away_when_free(edit place, packed) catch e { failure = "{e.reason}" }
    Porter.finish(Report { name: place.name(), problem: failure })
    changed.wake_all()
  }
}

// How long a busy file is waited for, and how often it's tried meanwhile.
const busy_time = 5s
const busy_pause = 250ms

// A file is busy while anything has it open for writing, as a second program does until it's
// refused.
fn put_away_when_free(edit place: Shelf, packed: [u8]) {
  claim if succeeds { Shelf.put_away(_, packed) returned _ }

  var busy_since: MonotonicTime? = none
  loop {
    // A try may be slow, so the last one has to begin after the time is up.
    is_last_try = busy_since is some(since) and Clock.monotonic() - since >= busy_time
    return place.put_away(packed) catch e {
      if e.reason is not :busy or is_last_try { fail e }
      if busy_since is none { busy_since = Clock.monotonic() }
      if tasks.sleep(busy_pause) is not :woke { fail e }
      continue
    }
  }
}

// Returns what the scarf is called, once it has a file.
pub fn name() -> Text? { Porter.report().name }

pub fn has_name() -> Bool { name() is not none }

// Returns why the last try to put the scarf away failed, if it did.
pub fn problem() -> Text? { Porter.report().problem }

// Has the scarf put away, and returns at once.
pub fn send(saved: Parcel) {
  Porter.leave(saved.pack())
  changed.wake_all()
}

// Waits until all that was sent has been tried. Returns false if a signal or a time limit came
// first.
pub fn wait() -> Bool { changed.wait_until(() => Porter.is_idle()) }

// Returns true once the scarf is safely in its file, or false if it isn't.
pub fn put_away(saved: Parcel) -> Bool {
  send(saved)
  wait() and problem() is none
}
