// Carries the scarf to its shelf in a task of its own, so that a slow disk doesn't hold up the
// keys.
import tasks
import ./parcel { Parcel }
import ./shelf { Shelf }

// What the scarf is called, if it has a file, and why the last try to put it away failed, if it
// did.
pub data Report { name: Text? = none, problem: Text? = none }

// Only the newest scarf waits, and one is written at a time, so an older can't overtake it.
type Tray { waiting: List<u8>? = none, is_carrying: Bool = false, latest: Report = Report {} }

shared port Porter = Tray { leave, pick_up, finish, is_idle, report }
default Porter = Tray {}

fn Tray.leave(edit self, take packed: List<u8>) { @waiting = packed }

fn Tray.pick_up(edit self) -> List<u8>? {
  @is_carrying = @waiting is not none
  @waiting.take()
}

fn Tray.finish(edit self, take latest: Report) { (@is_carrying, @latest) = (false, latest) }

fn Tray.is_idle(self) -> Bool { @waiting is none and not @is_carrying }

fn Tray.report(self) -> Report { @latest }

// This is woken when there's a scarf to carry, and when there's a new report.
pub const changed = tasks.Notify.new()

// Runs `work`, which can use the functions below.
pub fn alongside<R>(take own: Shelf, work: fn() -> R) -> R {
  var place = own
  Porter.finish(Report { name: place.name() })
  tasks.cancel_when_with(edit place, work, (edit there) => carry_to(edit there))
}

fn carry_to(edit place: Shelf) {
  while changed.wait_for_item(() => Porter.pick_up()) is :ok(packed) {
    var problem: Text? = none
    place.put_away(packed) catch e { problem = "{e.reason}" }
    Porter.finish(Report { name: place.name(), problem })
    changed.wake_all()
  }
}

pub fn report() -> Report { Porter.report() }

// Has the scarf put away, and returns at once.
pub fn send(saved: Parcel) {
  Porter.leave(saved.pack())
  changed.wake_all()
}

// Waits until all that was sent has been tried. Returns false if a signal came first.
pub fn wait() -> Bool { changed.wait_until(() => Porter.is_idle()) }

// Returns true once the scarf is safely in its file, or false if it isn't.
pub fn put_away(saved: Parcel) -> Bool {
  send(saved)
  wait() and report().problem is none
}
