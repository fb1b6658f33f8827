// These tests run the real main on a fake terminal. Time is simulated, so waiting takes no time.
import sockets { FakeSignals }
import system { FakeDisk, FakeEnv, FakeLog, FakeStdin, FakeStdout }
import tasks
import unix { FakeTerminal }
import extra/tui { Frame }
import ./cells { cells_of, screen_after }
import ./key_codes { ctrl_c }

with Env = FakeEnv.new(),
  Fs, Disk, FileInfo, FileControl = FakeDisk.new(),
  Log = FakeLog.new(),
  Signals = FakeSignals.new(),
  Stdin = FakeStdin { input: [], stays_open: true },
  Stdout, Console = FakeStdout.new(),
  Terminal = FakeTerminal.new()

test "q and then n quits, and the terminal is put back" {
  // If the q were lost, the program would rightly keep running.
  run_as_written()
  Stdin.after(1s, "+")
  Stdin.after(2s, "qn")
  expect main() == 0 and Terminal.mode is :normal
  expect Stdout.out.contains("brisk")
}

test "the same seed knits the same scarf, and another seed changes its colors" {
  run_as_written()
  for seed in ["1", "1", "2"] {
    Env.arguments = ["--seed", seed]
    Stdin.after(100ms, ".".repeat(200) + "s]\rqn")
    expect main() == 0
  }

  expect Fs.files["scarf-1-200.txt"] == Fs.files["scarf-1-200.2.txt"]
  expect Fs.files["scarf-1-200.txt"] != Fs.files["scarf-1-200.3.txt"]
}

test "Ada's first cable can be seen on a terminal that lacks true color" {
  run_as_written()
  Env.vars["TERM"] = each("xterm-256color", "xterm")
  Stdin.after(100ms, "...")
  Stdin.after(1s, "qn")
  expect main() == 0

  newest = cells_of(last_screen())[3][..46].filter(cell => cell.mark != " ")
  expect newest.size == 30
  expect newest.all(cell => cell.style.color != cell.style.background)
}

test "Ctrl-C isn't a success" {
  run_as_written()
  Stdin.after(1s, ctrl_c)
  expect main() == 130
}

test "the terminal is put back after SIGTERM" {
  run_as_written()  // If the signal were lost, the program would rightly keep running.
  Signals.after(1s, :term)
  _ = main()
  expect Terminal.mode is :normal and Signals.exit_signal == :term
}

test "it says so if there's no terminal" {
  Terminal.attached = false
  expect main() == 1 and Log.lines.any(line => line.contains("can't use the terminal"))
}

// A terminal that takes nothing between these two times.
data Thawing { from: MonotonicTime, until: MonotonicTime }

Thawing is Stdout {
  fn write(self, output: [u8]) { Stdout.write(output) }
  fn flush(self) -> Stdout.flush { :done }

  fn write_unbuffered(self, output: [u8], _more_ms: Int) -> Stdout.write_unbuffered {
    now = Clock.monotonic()
    if @from <= now < @until and tasks.sleep(@until - now) is not :woke { return :canceled }
    Stdout.write(output)
    :done
  }
}

// Plays all that was drawn, up to where the program left the screen.
fn last_screen() -> Frame { screen_after(Stdout.out.cut_bytes("\x1b[?1049l").0) }

// Knits 30 rows in three seconds, and returns the screen as it is some time later.
fn screen_after_freeze(freeze: Duration) -> Frame {
  Stdout.out.clear()
  Env.arguments = ["--seed", "7"]
  for row in 1..=30 { Stdin.after(100ms * row, ".") }
  Stdin.after(60s, ctrl_c)
  from = Clock.monotonic() + 1s
  with Stdout = Thawing { from, until: from + freeze } { expect main() == 130 }
  last_screen()
}

test "a terminal that was frozen catches up by itself, without every frame that it missed" {
  run_as_written()
  expected = cells_of(screen_after_freeze(0s))
  all_frames = Stdout.out.size
  expect last_screen().text().contains("Row 30,")
  expect cells_of(screen_after_freeze(each(1700ms, 30s))) == expected
  expect Stdout.out.size < all_frames
}
