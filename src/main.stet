// scarf [--seed N]
//
// Knits a scarf on the terminal until the user quits.

// A panic would lose the scarf, so every index and sum has to be proved safe.
must only panic explicitly

import cli
import io
import screen_io { ScreenIo }
import terminal
import extra/term_ui as ui
import ./app { App }
import ./view

// Saving never overwrites a file: the only thing that's done to files is to make a new one.
claim never uses files except [io.save_new]

// And only the command that saves a stretch gets to make one.
claim never uses files except [App.save]

// Tend a scarf that knits itself.
data Options {
  seed: Int?,  // decides where the sheep wander, so that a scarf can be knitted again
}

Options is cli.Cli { seed as "--seed N" }

// How long the program has to finish after a signal such as SIGTERM.
const time_to_stop = 5s

// Takes over the terminal, runs the view until it ends, and then puts the terminal back.
fn run_on_screen(edit app: App) -> ui.Ending {
  // The event loop keeps every row too.
  claim app.circle.scarf.rows.starts_with(old app.circle.scarf.rows)

  (ending, received) = terminal.full_screen(time_to_stop, screen => with ScreenIo = screen.io() {
    support = ScreenIo.palette()

    // `ui.run` would copy the whole scarf for each event, and the scarf grows forever.
    ui.run_without_undo(
      ui.Options { uses_mouse: false },
      (edit provider) => with ui.View = edit provider { view.show(edit app, support) },
    )
  })

  // If a signal stopped the program, it exits by that signal once main has returned.
  if received is some(signal) { Signals.exit_with_signal(signal) }
  ending
}

fn main() -> u8 {
  options = cli.read<Options>("scarf") catch e { return cli.report(e) }
  var app = App.new(options.seed else Random.below(1 << 32))
  ending = run_on_screen(edit app) catch e {
    return io.report(1, "scarf: can't use the terminal: {e}")
  }

  match ending {
    :quit => 0
    :interrupted => 130  // as a shell reports Ctrl-C
  }
}
