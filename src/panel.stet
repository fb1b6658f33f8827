// The panel beside the scarf, which shows the selected knitter and the valley.
import extra/term_ui as ui
import extra/tui { Run, Style }
import ./app { App }
import ./circle { Circle, Turn }
import ./editor { Field }
import ./habit { Habit }
import ./lesson { Lesson }
import ./palette { tint }
import ./scarf { Scarf }
import ./scenery
import ./stretch { Stretch }
import ./words
import ./yarn { Ball, longest_ball }

pub const width = 34

const gauge_width = 8

pub fn show(edit app: App) {
  if app.mode is :picking(picked) {
    show_stretch(picked, app.circle.scarf)
  } else {
    show_knitter(edit app)
  }

  show_valley(app.circle)
}

fn show_stretch(picked: Stretch, scarf: Scarf) {
  require picked.last() <= scarf.newest()

  count = picked.row_count()
  var summary = "Rows {picked.first()} to {picked.last()} ({count.with_noun("row", "rows")})"
  if picked.times > 1 {
    summary.add("\n{picked.times} times, {(count * picked.times).with_commas()} rows in all")
  }

  ui.panel("Save a stretch", height: :fill, gap: 1, () => {
    ui.column(() => {
      ui.text(summary, style: Style { bold: true })
      if picked.snag(scarf) is some(snag) { ui.text("{snag}", style: Style { color: :yellow }) }
    })

    ui.text("Move to one end and press m. Then move to the other, and press Enter.")
    ui.text("↑ ↓        a row\nPgUp PgDn  10 rows\n[ ]        500 rows\nHome End   newest, oldest")
  })
}

fn show_knitter(edit app: App) {
  knitter = app.knitter()
  keeping = if app.is_kept and app.circle.holder == app.seat { ", kept" } else { "" }
  title = "{knitter.name}, {knitter.turn.with_noun("row", "rows")} a turn{keeping}"
  ui.panel(title, height: :fill, () => {
    ui.styled_text(
      gauge(app.knitter().basket.deep) + gauge(app.knitter().basket.pale),
      wraps: false,
    )
    match app.mode {
      :tending => show_habits(edit app)
      :editing(field) => show_editor(app.knitter().habits[app.cursor], field, app.knitter().turn)
      :learning(selected) => show_lessons(selected)
      :picking(_) | :reading_help => {}
    }
  })
}

// Shows a ball's color, and how much of it is left.
fn gauge(ball: Ball) -> List<Run> {
  full = (ball.length * gauge_width).ceil_div(longest_ball)
  [
    Run { text: "{ball.dye.name.pad_start(6)} " },
    Run { text: "━".repeat(full), style: Style { color: tint(ball.dye, 115) } },
    Run { text: "{"·".repeat(gauge_width - full)} ", style: Style { dim: true } },
  ]
}

fn show_habits(edit app: App) {
  habits = app.knitter().habits
  if habits.is_empty() {
    return ui.text("She has no habits, so she just knits. Press a to add one.")
  }

  selected = ui.list("habits {app.seat}", habits.size, app.cursor, at => ui.row(gap: 1, () => {
    ui.label("{at + 1}", width: :fit)
    ui.column(width: :fill, () => {
      ui.styled_text(sentence(habits[at]))
      if not habits[at].rhythm.fits_in(app.knitter().turn) { warn_of_short_turn() }
    })
  }))

  app.select_habit(selected)
}

fn warn_of_short_turn() {
  ui.label("her turn is too short", style: Style { color: :yellow })
}

fn show_editor(habit: Habit, selected: Field, turn: Turn) {
  ui.separator()
  for field in Field.all {
    value = field.value(habit)
    if field == selected {
      ui.label("{field.label.pad_end(7)}< {value} >", style: Style { reverse: true })
    } else {
      ui.label("{field.label.pad_end(9)}{value}")
    }
  }

  // A long sentence leaves no line to spare.
  if habit.rhythm.fits_in(turn) { ui.separator() } else { warn_of_short_turn() }
  ui.styled_text(sentence(habit))
}

fn show_lessons(selected: Lesson) {
  ui.separator()
  ui.label("Replace her habits with:")
  for offered in Lesson.all {
    ui.label("  {offered.title}", style: Style { reverse: offered == selected })
  }
}

fn sentence(habit: Habit) -> List<Run> {
  [
    Run { text: words.deed(habit), style: Style { bold: true } },
    Run { text: " {words.occasion(habit)}" },
  ]
}

fn show_valley(circle: Circle) {
  ui.canvas(height: :fixed(4), (edit frame) => {
    scenery.draw_valley(edit frame, circle.valley, circle.scarf.rows.size)
  })
}
