// The page that lists every key, and says how to read the scarf, put it away, repeat a stretch and
// count a habit's rows.
import colors { ColorSupport }
import extra/term_ui as ui
import extra/tui { Frame, Style }
import ./fabric { Zoom }
import ./habit { narrow_below, wide_above }
import ./scarf { max_width }
import ./stitch { Look, Loop }
import ./words

const keys = """
  ← →    choose a knitter            l      teach her a lesson
  ↑ ↓    choose a habit              < >    shorten or lengthen her turn
  Enter  edit it                     k      have her keep the scarf, or not
  a x    add or remove a habit       1-6    shear that sheep for her
  [ ]    try it earlier or later     u      undo a change of habits or turn
  Space  pause                       s      save a stretch as instructions
  . + -  one row, faster, slower     q      quit, and put the scarf away
  < >    after s, ask for the stretch fewer or more times
  """

const putting_away = [
  "To come back to a scarf, start with a name, such as winter. It's cast on as winter.scarf in this "
    + "folder, or taken up from there, paused. All but undo comes back, and --seed is ignored. It's "
    + "put away within 30 seconds of a change, and however you quit.",
  "Without a name, nothing is written until q asks. y puts it away as valley.scarf, or as "
    + "valley-2.scarf and so on, n quits, and Esc goes back. Ctrl-C quits at once.",
  "If it can't be put away, the screen says why until a try succeeds, and q asks: y tries again, "
    + "n quits, and Esc goes back.",
  "If something else changes its file, that's left alone, and the scarf goes on under the next free "
    + "name, such as winter-2. A deleted file is written again.",
  "A file that's damaged, can't be read, isn't a sound scarf or is open in another program is "
    + "refused, and left alone.",
]

const repeating =
  "While you pick a stretch, > asks for it one more time and < one fewer, from 1 to "
    + "99. The instructions then say to repeat it, and their name has the count, as in "
    + "scarf-35-50-x20.txt. To be repeated, a stretch has to end as wide as it starts, and have an "
    + "even number of rows."

const counting_rows =
  "A habit's rows are counted within her turn, from 1 each time, even if she keeps the scarf. So "
    + "\"every 8th row\" needs a turn of 8 rows or more. If the habit says \"her turn is too short\", "
    + "lengthen it with >."

const legend_columns = 4
const legend_width = 18

// `zoom` is the scarf's, so that the legend has the same signs.
pub fn show(zoom: Zoom, support: ColorSupport) {
  ui.panel("The Endless Valley Scarf", height: :fill, padding: (1, 0), () => {
    ui.scroll("help", () => ui.column(gap: 1, () => show_topics(zoom, support)))
  })
}

fn show_topics(zoom: Zoom, support: ColorSupport) {
  ui.text(
    "The knitters take turns. Each works along the row below from left to right, and makes every "
      + "stitch by the first of her habits that matches. If none does, she knits. "
      + "\"After\" looks one stitch to the left in the row below, and \"before\" one to the right. "
      + "Narrow is under {narrow_below} stitches, wide is over {wide_above}, "
      + "and a needle holds {max_width}."
  )
  ui.text(keys)
  ui.canvas(height: :fixed(2), (edit frame) => draw_legend(edit frame, zoom, support))
  for paragraph in putting_away { ui.text(paragraph) }
  ui.text(repeating)
  ui.text(counting_rows)
}

fn draw_legend(edit frame: Frame, zoom: Zoom, support: ColorSupport) {
  for at, look in Look.all {
    (column, line) = (at % legend_columns * legend_width, at / legend_columns)
    fabric.draw_loop(edit frame, column, line, Loop { look, dye: :teal }, zoom, support)
    frame.put(column + 3, line, words.noun(:look(look)), Style {})
  }
}
