// Draws the scarf, with its newest rows at the top.
import colors { ColorSupport }
import extra/tui { Frame, Style }
import ./palette { Light, tint }
import ./scarf { Scarf, max_width }
import ./stitch { Look, Loop, loops_of }
import ./stretch { Stretch }

// Row numbers go on the left of the scarf, and the mark of a stretch on its right.
const left_margin = 5
const right_margin = 1

// A loop is drawn two columns wide if there's room for that.
pub type Zoom = Int where 1 <= it <= 2

// Unlike ASCII's slashes, these reach the corners of their cells, so a cable's strands join up.
const slant = "\u{2571}"
const backslant = "\u{2572}"

// Raised stitches catch the light and purls lie in shadow, which makes a cable stand out.
data Texture { small: Str, large: Str, ink: Light, ground: Light }

table texture(look: Look) -> Texture {
  :knit   => Texture { small: "v", large: "\\/", ink: 72, ground: 100 }
  :purl   => Texture { small: "-", large: "--", ink: 92, ground: 58 }
  :gap    => Texture { small: "o", large: "()", ink: 70, ground: 14 }
  :left   => Texture { small: backslant, large: "▀▄", ink: 160, ground: 88 }
  :right  => Texture { small: slant, large: "▄▀", ink: 160, ground: 88 }
  :joined => Texture { small: "^", large: "/\\", ink: 66, ground: 112 }
  :bobble => Texture { small: "●", large: "◖◗", ink: 160, ground: 88 }
}

// Returns the size of the loops in a scarf that has this many columns to itself.
pub fn zoom_for(columns: Int) -> Zoom {
  if columns >= left_margin + 2 * max_width + right_margin { 2 } else { 1 }
}

// Returns the first column of a centered row of this many loops.
fn left_edge(frame: Frame, loops: Size) -> Int {
  middle = left_margin + (frame.columns - left_margin - right_margin) / 2
  middle - loops * zoom_for(frame.columns) / 2
}

pub fn draw_loop(
  edit frame: Frame,
  column: Int,
  line: Int,
  knitted: Loop,
  zoom: Zoom,
  support: ColorSupport,
) {
  shape = texture(knitted.look)

  // Sixteen colors have no light and shadow, so a mark would vanish into a ground of its own dye.
  style = if support is :ansi16 {
    Style { color: tint(knitted.dye) }
  } else {
    Style {
      color: tint(knitted.dye, shape.ink),
      background: tint(knitted.dye, shape.ground),
      bold: knitted.look is :left | :right,
    }
  }

  frame.put(column, line, if zoom == 2 { shape.large } else { shape.small }, style)
}

// Writes in the left margin. A label that would reach the widest scarf loses its first digits.
fn draw_label(edit frame: Frame, line: Int, label: Str, style: Style) {
  room = max(left_edge(frame, max_width), left_margin)
  marks = label.char_list()
  shown = if marks.size <= room { marks } else { ['…'] + marks.last_items(room - 1) }
  frame.put(0, line, shown.map(mark => "{mark}").join(""), style)
}

// Fills the frame with row `top` and those before it.
pub fn draw_rows(edit frame: Frame, scarf: Scarf, top: Size, support: ColorSupport) {
  require top < scarf.rows.size

  zoom = zoom_for(frame.columns)
  for line in 0..min(frame.rows, top + 1) {
    number = top - line
    loops = loops_of(scarf.rows[number].stitches)
    start = left_edge(frame, loops.size)
    for at, knitted in loops {
      draw_loop(edit frame, start + at * zoom, line, knitted, zoom, support)
    }

    if number > 0 and number % 10 == 0 {
      draw_label(edit frame, line, "{number}", Style { dim: true })
    }
  }

  // The cast-on ends in a fringe.
  if top < frame.rows {
    cast_on = loops_of(scarf.rows[0].stitches)
    start = left_edge(frame, cast_on.size)
    for at, knitted in cast_on {
      style = Style { color: tint(knitted.dye) }
      frame.put(start + at * zoom, top + 1, "│", style)
      frame.put(start + at * zoom, top + 2, if at % 2 == 0 { "│" } else { "╵" }, style)
    }
  }
}

// Draws the rows around the moving end of a stretch, and marks those that are in it.
pub fn draw_stretch(edit frame: Frame, scarf: Scarf, picked: Stretch, support: ColorSupport) {
  top = min(scarf.newest(), picked.cursor + frame.rows / 2)
  draw_rows(edit frame, scarf, top, support)

  style = Style { color: tint(:gold), bold: true }
  for line in 0..frame.rows {
    number = top - line
    if picked.has(number) { frame.put(frame.columns - right_margin, line, "┃", style) }
    if number == picked.cursor {
      draw_label(edit frame, line, "{number}▶", style)
      frame.put(frame.columns - right_margin, line, "◀", style)
    }
  }
}

// Draws a needle that's as long as the widest scarf, with these loops on it.
pub fn draw_needle(edit frame: Frame, loops: [Loop]) {
  zoom = zoom_for(frame.columns)
  shaft = "━".repeat(max_width * zoom)
  frame.put(left_edge(frame, max_width) - 1, 0, "●{shaft}╸", Style { color: tint(:brown, 140) })

  start = left_edge(frame, loops.size)
  for at, held in loops {
    frame.put(start + at * zoom, 0, "╂", Style { color: tint(held.dye, 115) })
  }
}
