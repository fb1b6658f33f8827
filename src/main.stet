// scarf [NAME] [--seed N]
//
// Knits a scarf on the terminal until the user quits.

// A panic would lose the scarf, so every index and sum has to be proved safe.
must only panic explicitly

import cli
import cores
import io
import screen_io { ScreenIo }
import sockets
import system { unquoted_line }
import tasks
import terminal { Screen }
import unix { SignalKind }
import extra/term_ui as ui
import ./app { App }
import ./parcel { Flaw }
import ./porter
import ./shelf { InUse, Shelf, extension }
import ./spool { SpooledScreen }
import ./view

// Apart from a scarf's own file, the only thing that's done to files is to make a new one.
claim never uses files except [io.save_new, shelf.take_up, shelf.cast_on, Shelf.put_away]

// And only the command that saves a stretch gets to make one.
claim never uses files except [App.save, shelf.take_up, shelf.cast_on, Shelf.put_away]

type Name = Text
  where not it.trim_suffix(extension).is_empty() and not it.has('/'),
    "can't be empty or have a slash"

// Tend a scarf that knits itself.
data Options {
  name: Name?,  // the scarf to take up or cast on, which is kept in NAME.scarf
  seed: Int?,   // decides where a new scarf's sheep wander, so that it can be knitted again
}

Options is cli.Cli { name as "NAME", seed as "--seed N" }

const stop_signals: List<SignalKind> = [:hup, :int, :quit, :term]

// After one of those, the disk and then the terminal get this long. The runtime ends the program at
// `time_to_stop` whatever it's doing, so that has to leave room for both.
const time_for_disk = 75s
const time_for_terminal = 2s
const time_to_stop = 100s

// If a signal interrupts `work`, the program exits by that signal, however it then ends.
fn until_stopped<R>(work: fn() -> R) -> R {
  (outcome, received) = sockets.until_signal(stop_signals, time_to_stop, work)
  if received is some(signal) { Signals.exit_with_signal(signal) }
  outcome
}

fn run_view(edit app: App, screen: Screen) -> ui.Ending {
  with ScreenIo = screen.io() {
    spool.alongside(() => with ScreenIo = SpooledScreen { screen } {
      support = ScreenIo.palette()

      // `ui.run` would copy the whole scarf for each event, and the scarf grows forever.
      ui.run_without_undo(
        ui.Options { uses_mouse: false, redraw_on: porter.changed },
        (edit provider) => with ui.View = edit provider { view.show(edit app, support) },
      )
    })
  }
}

// Has the porter make its last try, and returns false if the wait for that is interrupted.
fn try_last_time(app: App, ending: ui.Ending) -> Bool {
  // After q, the scarf has been put away already, or the user has said not to.
  if ending is not :quit and porter.report().name is not none { porter.send(app.parcel()) }
  porter.wait()
}

// Ends the program if the disk takes too long. The time is kept by another core, since a rename
// that hangs blocks this one.
fn try_in_time(app: App, ending: ui.Ending) {
  tasks.uncanceled(time_for_disk, () => cores.each(2, core => {
    if core == 0 or try_last_time(app, ending) { return }
    Log.line("scarf: Not put away: the disk didn't finish in {time_for_disk.seconds()} seconds")
    tasks.quit(1)
  }))
}

// Puts the scarf away once the view has ended, or says that it couldn't. There's no time limit
// until the program is told to stop, or its terminal closes.
fn see_to_scarf(app: App, ending: ui.Ending) {
  is_stopping = tasks.is_canceled() or spool.has_closed()
  if is_stopping or not until_stopped(() => try_last_time(app, ending)) {
    // A terminal that closes may send more than one signal, and so may an impatient user.
    sockets.ignore_signals(stop_signals, () => try_in_time(app, ending))
  }

  if porter.report().problem is some(why) { Log.line("scarf: Not put away: {unquoted_line(why)}") }
}

// Leaving the screen blocks the whole program until the terminal takes output, so wait for that
// here, where a signal is noticed. After one, a terminal that's frozen is left as it is.
fn wait_for_terminal() {
  if until_stopped(spool.flush) or tasks.uncanceled(time_for_terminal, spool.flush) { return }
  tasks.quit(1)
}

// Takes over the terminal, runs the view until it ends, and then puts the terminal back.
fn run_on_screen(edit app: App) -> ui.Ending {
  // The event loop keeps every row too.
  claim app.circle.scarf.rows.starts_with(old app.circle.scarf.rows)

  (ending, received) = terminal.full_screen(time_to_stop, screen => {
    view_ending = until_stopped(() => run_view(edit app, screen))

    // The scarf comes first, since the terminal may never answer.
    see_to_scarf(app, view_ending)
    wait_for_terminal()
    view_ending
  })

  // A terminal that has closed counts as SIGHUP, whether or not that was sent.
  if received is some(signal) { Signals.exit_with_signal(signal) }
  ending
}

// Takes up the scarf that has this name, or casts it on if there's none.
fn open(name: Str?, seed: Int) -> (App, Shelf) {
  stem = name else return (App.new(seed), Shelf.new("valley"))
  if take shelf.take_up(stem) is some((place, saved)) { return (App.taken_up(saved), place) }
  app = App.new(seed)
  place = shelf.cast_on(stem, app.parcel().pack())
  (app, place)
}

// Runs the screen, and then says where the scarf is, if that has changed. Returns the exit code.
fn tend(edit app: App) -> u8 {
  first_name = porter.report().name
  ending: ui.Ending? = some(run_on_screen(edit app)) catch e {
    Log.line("scarf: can't use the terminal: {e}")
    none
  }

  if porter.report().name is some(name) and name != first_name {
    Console.print("The scarf is in {unquoted_line(name + extension)}")
  }

  match ending {
    some(:quit) => 0
    some(:interrupted) => 130  // as a shell reports Ctrl-C
    none => 1
  }
}

fn main() -> u8 {
  options = cli.read<Options>("scarf") catch e { return cli.report(e) }
  name = options.name.map(given => given.trim_suffix(extension))
  var (app, place) = open(name, options.seed else Random.below(1 << 32)) catch e {
    reason: Text = match e {
      Flaw(flaw) => flaw.reason
      InUse(_) => "another program has it open"
      io.Error(failure) => "{failure.reason}"
    }

    return io.report(1, "scarf: {unquoted_line("{name else ""}{extension}: {reason}")}")
  }

  porter.alongside(place, () => tend(edit app))
}
