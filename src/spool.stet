// Stands between the event loop and the terminal, so that one that stops taking output can't hold
// up a key, a signal or the scarf.
//
// What's drawn goes into a queue, which a task of its own sends on. While the terminal is behind,
// frames are skipped, and the whole screen is drawn again once it has caught up.
import colors { ColorSupport }
import screen_io { ScreenIo }
import tasks
import terminal { Screen }

// How long a frame waits for the one before it to be taken, before it's skipped.
const patience = 500ms

type Queue { unsent: List<u8> = [], has_skipped: Bool = false, is_closed: Bool = false }

shared port Spool = Queue {
  add,
  peek,
  remove,
  is_empty,
  skip,
  is_behind,
  catch_up,
  close,
  has_closed,
}

default Spool = Queue {}

const changed = tasks.Notify.new()

fn Queue.add(edit self, output: [u8]) {
  @unsent.extend(output)
  changed.wake_all()
}

fn Queue.peek(self) -> List<u8> { @unsent }

fn Queue.remove(edit self, count: Int) {
  if not (0 <= count <= @unsent.size) { panic("only one task sends at a time") }
  @unsent.remove_range(0, count)
  changed.wake_all()
}

fn Queue.is_empty(self) -> Bool { @unsent.is_empty() }

fn Queue.skip(edit self) { @has_skipped = true }

fn Queue.is_behind(self) -> Bool { @has_skipped }

// Returns true just once, when a terminal that missed frames is ready for another.
fn Queue.catch_up(edit self) -> Bool { @unsent.is_empty() and replace(edit @has_skipped, false) }

fn Queue.close(edit self) { @is_closed = true }

fn Queue.has_closed(self) -> Bool { @is_closed }

// Returns whether the keys have come to an end. That may be before SIGHUP, or without one.
pub fn has_closed() -> Bool { Spool.has_closed() }

// Sends what's drawn for as long as `work` runs. Some may be left, so call `flush` afterward.
pub fn alongside<R>(work: fn() -> R) -> R {
  tasks.cancel_when(work, () => while changed.wait_until(() => not Spool.is_empty()) and flush() {})
}

// Waits until the terminal has taken everything, or has closed. Returns false if it's interrupted.
pub fn flush() -> Bool {
  while not Spool.is_empty() {
    output = Spool.peek()
    match Stdout.write_unbuffered(output, 0) {
      :done | :failed(_) => Spool.remove(output.size)
      :torn(count) => Spool.remove(count)
      else => return false
    }
  }

  true
}

// Provide this inside `alongside`, and inside the screen's own provider.
pub data SpooledScreen { screen: read Screen }

pub SpooledScreen is ScreenIo {
  fn size(self) -> (Int, Int) { ScreenIo.size() }
  fn palette(self) -> ColorSupport { ScreenIo.palette() }
  fn is_full_screen(self) -> Bool { ScreenIo.is_full_screen() }
  fn hold(self) { ScreenIo.hold() }
  fn release(self) { ScreenIo.release() }

  fn read(self, max_bytes: Size) -> ScreenIo.read {
    input = ScreenIo.read(max_bytes)
    if input is :closed { Spool.close() }
    input
  }

  fn write(self, text: Str) { Spool.add(text) }

  fn draw(self, text: Str) -> ScreenIo.draw {
    wait = if Spool.is_behind() { 0s } else { patience }
    if changed.wait_until(wait, () => Spool.is_empty()) { Spool.add(text) } else { Spool.skip() }
    :done
  }

  fn wait_for_resize(self) -> ScreenIo.wait_for_resize {
    (is_resized, has_caught_up) = tasks.race(
      () => with Stdout = SpooledOutput {} { @screen.wait_for_resize() },
      () => changed.wait_until(() => Spool.catch_up()),
    )

    if is_resized or has_caught_up { :resized } else { :canceled }
  }

  fn suspend(self) -> ScreenIo.suspend {
    if changed.wait_until(() => Spool.is_empty()) { ScreenIo.suspend() } else { :canceled }
  }
}

// After SIGCONT, the Screen sets the terminal up again by itself. That has to be queued too.
data SpooledOutput {}

SpooledOutput is Stdout {
  fn write(self, output: [u8]) { Spool.add(output) }
  fn flush(self) -> Stdout.flush { :done }

  fn write_unbuffered(self, output: [u8], _more_ms: Int) -> Stdout.write_unbuffered {
    Spool.add(output)
    :done
  }
}
