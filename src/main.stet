// scarf [NAME] [--seed N]
//
// Knits a scarf on the terminal until the user quits.

// A panic would lose the scarf, so every index and sum has to be proved safe.
must only panic explicitly

import cli
import io
import screen_io { ScreenIo }
import system { unquoted_line }
import terminal { Screen }
import extra/term_ui as ui
import ./app { App }
import ./leaving
import ./parcel { Flaw }
import ./porter
import ./shelf { InUse, Shelf, extension }
import ./spool { SpooledScreen }
import ./view

// Apart from a scarf's own file, the only thing that's done to files is to make a new one.
claim never uses files except [io.save_new, shelf.take_up, shelf.cast_on, Shelf.put_away]

// And only the command that saves a stretch gets to make one.
claim never uses files except [App.save, shelf.take_up, shelf.cast_on, Shelf.put_away]

type Name = Text
  where not it.trim_suffix(extension).is_empty() and not it.has('/'),
    "can't be empty or have a slash"

// Tend a scarf that knits itself.
data Options {
  name: Name?,  // the scarf to take up or cast on, which is kept in NAME.scarf
  seed: Int?,   // decides where a new scarf's sheep wander, so that it can be knitted again
}

Options is cli.Cli { name as "NAME", seed as "--seed N" }

fn run_view(edit app: App, screen: Screen) -> ui.Ending {
  with ScreenIo = screen.io() {
    spool.alongside(() => with ScreenIo = SpooledScreen { screen } {
      support = ScreenIo.palette()

      // `ui.run` would copy the whole scarf for each event, and the scarf grows forever.
      ui.run_without_undo(
        ui.Options { uses_mouse: false, redraw_on: porter.changed },
        (edit provider) => with ui.View = edit provider { view.show(edit app, support) },
      )
    })
  }
}

// Takes up the scarf that has this name, or casts it on if there's none.
fn open(name: Str?, seed: Int) -> (App, Shelf) {
  stem = name else return (App.new(seed), Shelf.new("valley"))
  if take shelf.take_up(stem) is some((place, saved)) { return (App.taken_up(saved), place) }
  app = App.new(seed)
  place = shelf.cast_on(stem, app.parcel().pack())
  (app, place)
}

// Returns the exit code.
fn tend(edit app: App) -> u8 {
  // The event loop keeps every row too, and so does leaving it.
  claim app.circle.scarf.rows.starts_with(old app.circle.scarf.rows)

  leaving.run(edit app, run_view)
}

fn main() -> u8 {
  options = cli.read<Options>("scarf") catch e { return cli.report(e) }
  name = options.name.map(given => given.trim_suffix(extension))
  var (app, place) = open(name, options.seed else Random.below(1 << 32)) catch e {
    reason: Text = match e {
      Flaw(flaw) => flaw.reason
      InUse(_) => "another program has it open"
      io.Error(failure) => "{failure.reason}"
    }

    return io.report(1, "scarf: {unquoted_line("{name else ""}{extension}: {reason}")}")
  }

  porter.alongside(place, () => tend(edit app))
}
