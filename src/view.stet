// What the screen shows, and what each key does.
import extra/term_ui as ui
import extra/tui { Style }
import ./app { App }
import ./fabric

// This runs again after every key or timer, so change the state only inside a handler, such as
// `if ui.is_pressed(…)` or `if ui.every(…)`.
pub fn show(edit app: App) {
  if not app.is_paused and ui.every("row", app.pace.row_time) { app.knit_row() }

  scarf = app.circle.scarf
  ui.canvas(height: :fixed(1), (edit frame) => fabric.draw_needle(edit frame, scarf.on_needle()))
  ui.canvas((edit frame) => fabric.draw_rows(edit frame, scarf, scarf.newest()))
  ui.label(status(app), style: Style { dim: true })

  if ui.is_pressed(:char(' '), help: "pause") { app.is_paused = not app.is_paused }
  if ui.is_pressed(:char('.'), help: "one row") {
    app.is_paused = true
    app.knit_row()
  }

  if ui.is_pressed(:char('+'), help: "faster") { app.speed_up() }
  if ui.is_pressed(:char('-'), help: "slower") { app.slow_down() }
  if ui.is_pressed(:char('q'), help: "quit") { ui.quit() }
  ui.key_help()
}

fn status(app: App) -> Text {
  pace = if app.is_paused { "paused" } else { app.pace.name }
  "Row {app.circle.scarf.newest()}, {app.circle.scarf.on_needle().size} wide, {pace}"
}
