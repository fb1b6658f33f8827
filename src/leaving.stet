// When the scarf is put away, and how the program ends.
//
// While the view runs, a named scarf is put away on a timer and before Ctrl-Z. The view ends on q
// (once the scarf is put away, or the user has said not to), on Ctrl-C, on a signal or when the
// terminal closes. `run` then takes these steps, in this order:
//
// 1. Put the scarf away, or say why not. This comes first, since the terminal may never answer.
// 2. Wait for the terminal to take what was drawn. Leaving the screen would block the whole program
//    on a frozen one, whereas this wait still notices a signal.
// 3. Leave the screen, and say where the scarf is if that has changed.
// 4. Exit, by the signal if one came.
//
// Steps 1 and 2 wait for as long as it takes, until the program is told to stop. A terminal that
// closes counts as that. From then on, each has a time limit.
import cores
import sockets
import system { unquoted_line }
import tasks
import terminal { Screen }
import unix { SignalKind }
import extra/term_ui as ui
import ./app { App }
import ./porter
import ./shelf { extension }
import ./spool

// A change has to be on the disk within 30 seconds, and this leaves a slow one some of that time.
const put_away_period = 20s

const stop_signals: List<SignalKind> = [:hup, :int, :quit, :term]

// After one of those, the disk and then the terminal get this long. The runtime ends the program at
// `time_to_stop` whatever it's doing, so that has to leave room for both.
const time_for_disk = 75s
const time_for_terminal = 2s
const time_to_stop = 100s

// The view calls this each time that it runs. A scarf with no name isn't written unasked.
pub fn keep_putting_away(app: App) {
  if not porter.has_name() { return }
  if ui.every("put away", put_away_period) { porter.send(app.parcel()) }

  // No timer runs while the program is suspended. The key goes on to suspend it.
  ui.intercept_keys(event => {
    if event is :key(:char('z'), :ctrl) { _ = porter.put_away(app.parcel()) }
    false
  })
}

// This is what q does.
pub fn ask_or_quit(edit app: App) {
  if porter.has_name() { put_away_and_quit(edit app) } else { app.is_asking = true }
}

// If the scarf can't be put away, the view stays open and asks what to do.
pub fn put_away_and_quit(edit app: App) {
  if porter.put_away(app.parcel()) { ui.quit() } else { app.is_asking = true }
}

// Takes over the terminal, runs `view` until it ends, and leaves. Returns the exit code.
pub fn run(edit app: App, view: fn(edit App, Screen) -> ui.Ending) -> u8 {
  first_name = porter.name()
  ending: ui.Ending? = some(on_full_screen(screen => {
    view_ending = until_stopped(() => view(edit app, screen))
    put_away_or_say_why(app, view_ending)
    wait_for_terminal()
    view_ending
  })) catch e {
    Log.line("scarf: can't use the terminal: {e}")
    none
  }

  if porter.name() is some(name) and name != first_name {
    Console.print("The scarf is in {unquoted_line(name + extension)}")
  }

  match ending {
    some(:quit) => 0
    some(:interrupted) => 130  // as a shell reports Ctrl-C
    none => 1
  }
}

fn on_full_screen(work: fn(Screen) -> ui.Ending) -> ui.Ending {
  (ending, received) = terminal.full_screen(time_to_stop, work)

  // A terminal that has closed counts as SIGHUP, whether or not that was sent.
  if received is some(signal) { Signals.exit_with_signal(signal) }
  ending
}

// If a signal interrupts `work`, the program exits by that signal, however it then ends.
fn until_stopped<R>(work: fn() -> R) -> R {
  (outcome, received) = sockets.until_signal(stop_signals, time_to_stop, work)
  if received is some(signal) { Signals.exit_with_signal(signal) }
  outcome
}

fn put_away_or_say_why(app: App, ending: ui.Ending) {
  is_stopping = tasks.is_canceled() or spool.has_closed()
  if is_stopping or not until_stopped(() => send_and_wait(app, ending)) {
    // A terminal that closes may send more than one signal, and so may an impatient user.
    sockets.ignore_signals(stop_signals, () => send_or_give_up(app, ending))
  }

  if porter.problem() is some(why) { Log.line("scarf: Not put away: {unquoted_line(why)}") }
}

// Has no time limit of its own. Returns false if it's interrupted before the porter has finished.
fn send_and_wait(app: App, ending: ui.Ending) -> Bool {
  // After q, the scarf has been put away already, or the user has said not to.
  if ending is not :quit and porter.has_name() { porter.send(app.parcel()) }
  porter.wait()
}

// Does the same, but ends the program if the disk takes too long. A rename that hangs blocks this
// core, so another has to keep the time.
fn send_or_give_up(app: App, ending: ui.Ending) {
  tasks.uncanceled(time_for_disk, () => on_another_core(() => {
    if send_and_wait(app, ending) { return }
    Log.line("scarf: Not put away: the disk didn't finish in {time_for_disk.seconds()} seconds")
    exit_at_once()
  }))
}

// `cores.each` makes its first call on this core, so that one is left with nothing to do.
fn on_another_core(work: concurrent fn()) {
  cores.each(2, core => if core == 1 { work() })
}

// After a signal, a terminal that's still frozen is left as it is.
fn wait_for_terminal() {
  if until_stopped(spool.flush) or tasks.uncanceled(time_for_terminal, spool.flush) { return }
  exit_at_once()
}

// Skips the steps that are left. The program ends by the signal that `until_stopped` noted, so the
// code 1 is only seen if the terminal closed without one.
fn exit_at_once() -> never { tasks.quit(1) }
