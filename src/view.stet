// What the screen shows, and what each key does.
import colors { ColorSupport }
import extra/term_ui as ui
import extra/tui { Run, Style }
import ./app { App, Mode }
import ./circle { Circle }
import ./fabric
import ./help
import ./leaving
import ./lesson { Lesson }
import ./panel
import ./porter
import ./scenery
import ./valley { flock_size }

const notice_time = 8s

// This runs again after every key or timer, so change the state only inside a handler, such as
// `if ui.is_pressed(…)` or `if ui.every(…)`.
pub fn show(edit app: App, support: ColorSupport) {
  // No key or timer changes or loses a row.
  claim app.circle.scarf.rows.starts_with(old app.circle.scarf.rows)

  if app.is_knitting() and ui.every("row", app.pace.row_time) { app.knit_row() }
  leaving.keep_putting_away(app)

  if app.mode is :reading_help {
    ui.with_size((columns, _) => help.show(fabric.zoom_for(columns - panel.width), support))
  } else {
    ui.row(height: :fill, () => {
      ui.column(width: :fill, () => show_scarf(app, support))
      ui.column(width: :fixed(panel.width), () => panel.show(edit app))
    })
  }

  show_name()
  show_status(edit app)

  if app.is_asking { return ask(edit app) }

  ui.styled_text(hint_line(hints(app.mode)), wraps: false)

  match app.mode {
    :tending => tending_keys(edit app)
    :editing(_) => editing_keys(edit app)
    :learning(selected) => learning_keys(edit app, selected)
    :picking(_) => picking_keys(edit app)
    :reading_help => help_keys(edit app)
  }

  if app.mode is not :picking(_) { pace_keys(edit app) }
}

// Each hint is a key and what it does.
table hints(mode: Mode) -> Str {
  :tending      => "←→ knitter|↑↓ habit|Enter edit|a add|l lesson|s save|? help|q quit"
  :editing(_)   => "↑↓ part|←→ change|Enter keep|Esc cancel|Space pause"
  :learning(_)  => "↑↓ lesson|Enter learn|Esc cancel"
  :picking(_)   => "↑↓ move|m mark an end|< fewer times|> more times|Enter save|Esc cancel"
  :reading_help => "↑↓ more|Esc back"
}

fn hint_line(all_hints: Str) -> List<Run> {
  var runs = List<Run>()
  for hint in all_hints.split('|') {
    key_size = hint.find_or_end(' ')
    runs.push(Run { text: hint[..key_size], style: Style { bold: true } })
    runs.push(Run { text: "{hint[key_size..]}  ", style: Style { dim: true } })
  }

  runs
}

fn show_scarf(app: App, support: ColorSupport) {
  scarf = app.circle.scarf
  ui.canvas(
    height: :fixed(2),
    (edit frame) => scenery.draw_knitters(edit frame, app.circle, app.seat),
  )
  ui.canvas(height: :fixed(1), (edit frame) => fabric.draw_needle(edit frame, scarf.on_needle()))
  ui.canvas((edit frame) => if app.mode is :picking(picked) {
    fabric.draw_stretch(edit frame, scarf, picked, support)
  } else {
    fabric.draw_rows(edit frame, scarf, scarf.newest(), support)
  })
}

// A long name is cut short, to leave room for the problem.
fn show_name() {
  if not porter.has_name() and porter.problem() is none { return }
  ui.row(gap: 2, () => {
    ui.label(porter.name() else "", style: Style { bold: true }, width: :fill)
    if porter.problem() is some(why) {
      ui.label("Not put away: {why}", style: Style { color: :red, bold: true }, width: :fit)
    }
  })
}

fn show_status(edit app: App) {
  if not app.notice.is_empty() {
    ui.label(app.notice, style: Style { color: :yellow, bold: true })
    if ui.after("notice {app.notices_given}", notice_time) { app.clear_notice() }
    return
  }

  scarf = app.circle.scarf
  pace = if app.is_knitting() { app.pace.name } else { "paused" }
  ui.row(gap: 2, () => {
    ui.label("Row {scarf.newest()}, {scarf.on_needle().size} wide, {pace}", width: :fit)
    ui.label(news(app.circle), style: Style { dim: true }, align: :right, width: :fill)
  })
}

// Says where the latest ball of yarn came from.
fn news(circle: Circle) -> Text {
  latest = circle.news else return "The sheep are grazing."
  delivery = latest.delivery
  sheep = circle.valley.flock[delivery.sheep].name
  knitter = circle.knitters[latest.seat].name
  "{sheep} ate {delivery.fresh.plant}: {knitter}'s {delivery.spent.name} is now {delivery.fresh.name}."
}

// If a try succeeds meanwhile, the question stays, since an answer may be on its way.
fn ask(edit app: App) {
  (question, answers) = if porter.problem() is some(why) {
    ("Not put away: {why}. Try again?", "y try again|n quit anyway|Esc back")
  } else if not porter.has_name() {
    ("Put the scarf away, to take it up again later?", "y put it away|n quit without it|Esc back")
  } else {
    ("The scarf has been put away now. Quit?", "y quit|Esc back")
  }

  ui.styled_text(hint_line(answers), wraps: false)
  ui.dialog("quit", "Quit", gap: 1, () => {
    ui.text(question)
    ui.styled_text(hint_line(answers))
    if ui.is_pressed(:char('y')) { leaving.put_away_and_quit(edit app) }
    if ui.is_pressed(:char('n')) { ui.quit() }
    if ui.is_pressed(:escape) { app.is_asking = false }
  })
}

fn tending_keys(edit app: App) {
  if ui.is_pressed(:left) { app.select_neighbor(-1) }
  if ui.is_pressed(:right) { app.select_neighbor(1) }
  if ui.is_pressed(:enter) { app.edit_habit() }
  if ui.is_pressed(:char('a')) { app.add_habit() }
  if ui.is_pressed(:char('x')) { app.remove_habit() }
  if ui.is_pressed(:char('[')) { app.move_habit(-1) }
  if ui.is_pressed(:char(']')) { app.move_habit(1) }
  if ui.is_pressed(:char('<')) { app.change_turn(-1) }
  if ui.is_pressed(:char('>')) { app.change_turn(1) }
  if ui.is_pressed(:char('k')) { app.toggle_keeping() }
  if ui.is_pressed(:char('l')) { app.offer_lessons() }
  if ui.is_pressed(:char('u')) { app.undo() }
  if ui.is_pressed(:char('s')) { app.start_picking() }
  if ui.is_pressed(:char('?')) { app.open_help() }
  if ui.is_pressed(:char('q')) { leaving.ask_or_quit(edit app) }
  for sheep in 0..flock_size {
    if ui.is_pressed(:char(Char(u8('1' + sheep)))) { app.give_fleece(sheep) }
  }
}

fn editing_keys(edit app: App) {
  if ui.is_pressed(:up) { app.select_field(-1) }
  if ui.is_pressed(:down) { app.select_field(1) }
  if ui.is_pressed(:left) { app.change_field(-1) }
  if ui.is_pressed(:right) { app.change_field(1) }
  if ui.is_pressed(:enter) { app.keep_edit() }
  if ui.is_pressed(:escape) { app.cancel_edit() }
}

fn learning_keys(edit app: App, selected: Lesson) {
  if ui.is_pressed(:up) { app.select_lesson(-1) }
  if ui.is_pressed(:down) { app.select_lesson(1) }
  if ui.is_pressed(:enter) { app.learn(selected) }
  if ui.is_pressed(:escape) { app.go_back() }
}

fn picking_keys(edit app: App) {
  if ui.is_pressed(:up) { app.move_end(1) }
  if ui.is_pressed(:down) { app.move_end(-1) }
  if ui.is_pressed(:page_up) { app.move_end(10) }
  if ui.is_pressed(:page_down) { app.move_end(-10) }
  if ui.is_pressed(:char('[')) { app.move_end(500) }
  if ui.is_pressed(:char(']')) { app.move_end(-500) }
  if ui.is_pressed(:home) { app.move_end(app.circle.scarf.newest()) }
  if ui.is_pressed(:end) { app.move_end(-app.circle.scarf.newest()) }
  if ui.is_pressed(:char('m')) { app.drop_anchor() }
  if ui.is_pressed(:char('<')) { app.change_times(-1) }
  if ui.is_pressed(:char('>')) { app.change_times(1) }
  if ui.is_pressed(:enter) { app.save() }
  if ui.is_pressed(:escape) { app.go_back() }
}

fn help_keys(edit app: App) {
  if ui.is_pressed(:escape) or ui.is_pressed(:char('?')) { app.go_back() }
  if ui.is_pressed(:char('q')) { leaving.ask_or_quit(edit app) }
}

fn pace_keys(edit app: App) {
  if ui.is_pressed(:char(' ')) { app.is_paused = not app.is_paused }
  if ui.is_pressed(:char('.')) {
    app.is_paused = true
    app.knit_row()
  }

  if ui.is_pressed(:char('+')) { app.speed_up() }
  if ui.is_pressed(:char('-')) { app.slow_down() }
}
