// These tests run the real main on a fake terminal. Time is simulated, so waiting takes no time.
import sockets { FakeSignals }
import system { FakeDisk, FakeEnv, FakeLog, FakeStdin, FakeStdout }
import unix { FakeTerminal }
import extra/tui { Pane }
import ./cells { cells_of }

with Env = FakeEnv.new(),
  Fs, Disk, FileInfo, FileControl = FakeDisk.new(),
  Log = FakeLog.new(),
  Signals = FakeSignals.new(),
  Stdin = FakeStdin { input: [], stays_open: true },
  Stdout, Console = FakeStdout.new(),
  Terminal = FakeTerminal.new()

test "q and then n quits, and the terminal is put back" {
  // If the q were lost, the program would rightly keep running.
  run_as_written()
  Stdin.after(1s, "+")
  Stdin.after(2s, "qn")
  expect main() == 0 and Terminal.mode is :normal
  expect Stdout.out.contains("brisk")
}

test "the same seed knits the same scarf, and another seed changes its colors" {
  run_as_written()
  for seed in ["1", "1", "2"] {
    Env.arguments = ["--seed", seed]
    Stdin.after(100ms, ".".repeat(200) + "s]\rqn")
    expect main() == 0
  }

  expect Fs.files["scarf-1-200.txt"] == Fs.files["scarf-1-200.2.txt"]
  expect Fs.files["scarf-1-200.txt"] != Fs.files["scarf-1-200.3.txt"]
}

test "Ada's first cable can be seen on a terminal that lacks true color" {
  run_as_written()
  Env.vars["TERM"] = each("xterm-256color", "xterm")
  Stdin.after(100ms, "...")
  Stdin.after(1s, "qn")
  expect main() == 0

  // Play all that was drawn, up to where the program left the screen.
  var pane = Pane.new(80, 24, 0)
  _ = pane.push(Stdout.out.cut_bytes("\x1b[?1049l").0)
  newest = cells_of(pane.frame(0))[3][..46].filter(cell => cell.mark != " ")
  expect newest.size == 30
  expect newest.all(cell => cell.style.color != cell.style.background)
}

test "Ctrl-C isn't a success" {
  run_as_written()
  Stdin.after(1s, "\x03")
  expect main() == 130
}

test "the terminal is put back after SIGTERM" {
  run_as_written()  // If the signal were lost, the program would rightly keep running.
  Signals.after(1s, :term)
  _ = main()
  expect Terminal.mode is :normal and Signals.exit_signal == :term
}

test "it says so if there's no terminal" {
  Terminal.attached = false
  expect main() == 1 and Log.lines.any(line => line.contains("can't use the terminal"))
}
