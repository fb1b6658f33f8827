// What the screen shows, and what each key does.
import extra/term_ui as ui
import extra/tui { Run, Style }
import ./app { App, Mode }
import ./fabric
import ./lesson { Lesson }
import ./panel
import ./scenery
import ./valley { flock_size }

// This runs again after every key or timer, so change the state only inside a handler, such as
// `if ui.is_pressed(…)` or `if ui.every(…)`.
pub fn show(edit app: App) {
  if not app.is_paused and ui.every("row", app.pace.row_time) { app.knit_row() }

  ui.row(height: :fill, () => {
    ui.column(width: :fill, () => show_scarf(app))
    ui.column(width: :fixed(panel.width), () => {
      panel.show_knitter(edit app)
      panel.show_valley(app.circle)
    })
  })

  ui.row(gap: 2, () => {
    ui.label(status(app), width: :fit)
    ui.label(panel.news(app.circle), style: Style { dim: true }, align: :right, width: :fill)
  })

  ui.styled_text(hint_line(app.mode), wraps: false)

  match app.mode {
    :tending => tending_keys(edit app)
    :editing(_) => editing_keys(edit app)
    :learning(selected) => learning_keys(edit app, selected)
  }

  pace_keys(edit app)
}

// Each hint is a key and what it does.
table hints(mode: Mode) -> Str {
  :tending     => "←→ knitter|↑↓ habit|Enter edit|a add|l lesson|q quit"
  :editing(_)  => "↑↓ part|←→ change|Enter keep|Esc cancel|Space pause"
  :learning(_) => "↑↓ lesson|Enter learn|Esc cancel"
}

fn hint_line(mode: Mode) -> List<Run> {
  var runs = List<Run>()
  for hint in hints(mode).split('|') {
    key_size = hint.find_or_end(' ')
    runs.push(Run { text: hint[..key_size], style: Style { bold: true } })
    runs.push(Run { text: "{hint[key_size..]}  ", style: Style { dim: true } })
  }

  runs
}

fn show_scarf(app: App) {
  scarf = app.circle.scarf
  ui.canvas(
    height: :fixed(2),
    (edit frame) => scenery.draw_knitters(edit frame, app.circle, app.seat),
  )
  ui.canvas(height: :fixed(1), (edit frame) => fabric.draw_needle(edit frame, scarf.on_needle()))
  ui.canvas((edit frame) => fabric.draw_rows(edit frame, scarf, scarf.newest()))
}

fn status(app: App) -> Text {
  pace = if app.is_paused { "paused" } else { app.pace.name }
  "Row {app.circle.scarf.newest()}, {app.circle.scarf.on_needle().size} wide, {pace}"
}

fn tending_keys(edit app: App) {
  if ui.is_pressed(:left) { app.select_neighbor(-1) }
  if ui.is_pressed(:right) { app.select_neighbor(1) }
  if ui.is_pressed(:enter) { app.edit_habit() }
  if ui.is_pressed(:char('a')) { app.add_habit() }
  if ui.is_pressed(:char('x')) { app.remove_habit() }
  if ui.is_pressed(:char('[')) { app.move_habit(-1) }
  if ui.is_pressed(:char(']')) { app.move_habit(1) }
  if ui.is_pressed(:char('<')) { app.change_turn(-1) }
  if ui.is_pressed(:char('>')) { app.change_turn(1) }
  if ui.is_pressed(:char('k')) { app.toggle_keeping() }
  if ui.is_pressed(:char('l')) { app.offer_lessons() }
  if ui.is_pressed(:char('u')) { app.undo() }
  if ui.is_pressed(:char('q')) { ui.quit() }
  for sheep in 0..flock_size {
    if ui.is_pressed(:char(Char(u8('1' + sheep)))) { app.circle.give_fleece(app.seat, sheep) }
  }
}

fn editing_keys(edit app: App) {
  if ui.is_pressed(:up) { app.select_field(-1) }
  if ui.is_pressed(:down) { app.select_field(1) }
  if ui.is_pressed(:left) { app.change_field(-1) }
  if ui.is_pressed(:right) { app.change_field(1) }
  if ui.is_pressed(:enter) { app.keep_edit() }
  if ui.is_pressed(:escape) { app.cancel_edit() }
}

fn learning_keys(edit app: App, selected: Lesson) {
  if ui.is_pressed(:up) { app.select_lesson(-1) }
  if ui.is_pressed(:down) { app.select_lesson(1) }
  if ui.is_pressed(:enter) { app.learn(selected) }
  if ui.is_pressed(:escape) { app.go_back() }
}

fn pace_keys(edit app: App) {
  if ui.is_pressed(:char(' ')) { app.is_paused = not app.is_paused }
  if ui.is_pressed(:char('.')) {
    app.is_paused = true
    app.knit_row()
  }

  if ui.is_pressed(:char('+')) { app.speed_up() }
  if ui.is_pressed(:char('-')) { app.slow_down() }
}
