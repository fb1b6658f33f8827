import ./cells { Cell, cells_of, dyes_marked, loops_on, on_terminal }
import ./scarf { Row }
import ./stitch { Kind, Stitch }
import ./yarn { Dye }

fn row(kinds: [Kind]) -> Row {
  Row { stitches: kinds.map(kind => Stitch { kind, dye: :red }) }
}

fn swatch() -> Scarf {
  var swatch = Scarf.cast_on(4, :red)
  swatch.add(row([:purl, :make_two, :make_two, :bobble]))
  swatch.add(row([:gap_left, :cross_left, :cross_right]))
  swatch
}

// Strands are shown as < and >.
fn drawn(columns: Int, top: Size) -> List<Text> {
  var frame = Frame.new((columns, 4))
  draw_rows(edit frame, swatch(), top, :true_color)
  frame.text().replace(slant, ">").replace(backslant, "<").lines().map(line => "{line.trim_end()}")
}

test "rows are centered, with the newest at the top" {
  expect drawn(14, 2) == ["      o^<-->", "      -<><>●", "       vvvv", "       ││││"]
}

test "loops are twice as wide on a large screen" {
  expect drawn(86, 1)[0].trim() == "--▀▄▄▀▀▄▄▀◖◗"
  expect drawn(85, 1)[0].trim() == "-<><>●"
}

test "every loop is drawn in its own yarn, at either size" {
  knitted = Loop { look: each(Look.all), dye: each(Dye.all) }
  (columns, size) = each((46, 1), (86, 2))
  var frame = Frame.new((columns, 1))
  draw_loop(edit frame, 5, 0, knitted, size, :true_color)
  expect loops_on(cells_of(frame)[0], size) == [knitted]
}

fn shown(knitted: Loop, support: ColorSupport) -> Cell {
  var frame = Frame.new((46, 1))
  draw_loop(edit frame, 0, 0, knitted, 1, support)
  on_terminal(frame, support)[0]
}

test "on any color terminal, every loop can be seen, and deep yarn can be told from pale" {
  (support, look) = (each(ColorSupport.ansi16, :ansi256, :true_color), each(Look.all))
  for dye in Dye.all {
    style = shown(Loop { look, dye }, support).style
    expect style.color != style.background
    for other in Dye.all.filter(other => other.shade != dye.shade) {
      expect shown(Loop { look, dye: other }, support).style != style
    }
  }
}

test "the fringe is in the yarn of the cast-on" {
  dye = each(Dye.all)
  var frame = Frame.new((14, 3))
  draw_rows(edit frame, Scarf.cast_on(3, dye), 0, :true_color)
  expect dyes_marked(cells_of(frame)[1], "│") == [dye, dye, dye]
}

fn widest_scarf(rows: Int) -> Scarf {
  var widest = Scarf.cast_on(40, :red)
  full = row(List.filled(40, Kind.knit))
  for _ in 0..rows { widest.add(full) }
  widest
}

test "the cursor on row 10,000 covers no stitch of the widest scarf" {
  var frame = Frame.new((46, 1))
  picked = Stretch { anchor: 10_000, cursor: 10_000 }
  draw_stretch(edit frame, widest_scarf(10_000), picked, :true_color)
  expect frame.text().count("v") == 40
}

test "however long the scarf, every stitch shows, and a margin has its row's number or its end" {
  widest = widest_scarf(100_020)
  for (columns, zoom) in [(46, 1), (47, 1), (48, 1), (60, 1), (86, 2), (88, 2), (99, 2)] {
    for cursor in [10, 999, 1000, 9999, 10_000, 12_345, 99_999, 100_000, 100_007] {
      var frame = Frame.new((columns, 20))
      draw_stretch(edit frame, widest, Stretch { anchor: 1, cursor }, :true_color)
      for age, line in cells_of(frame) {
        expect loops_on(line, zoom).size == 40

        number = cursor + 10 - age
        room = line.find_where(cell => cell.style.background is not :usual) else panic("no loops")
        margin = line[..room].map(cell => cell.mark).join("")
        label = if number == cursor { "{number}▶" } else { "{number}" }
        if number != cursor and number % 10 != 0 {
          expect margin.is_blank()
        } else if label.char_count() <= room {
          expect margin.trim() == label
        } else {
          expect margin.starts_with("…") and label.ends_with(margin.trim_prefix("…"))
        }
      }
    }
  }
}

const numbered_rows = 60

// Each row spells its own number in binary, with a purl for a 1.
fn numbered_scarf() -> Scarf {
  var numbered = Scarf.cast_on(6, :red)
  for number in 1..=numbered_rows {
    numbered.add(row(List.filled_by(6, bit => if (number >> bit) % 2 == 1 {
      Kind.purl
    } else {
      :knit
    })))
  }

  numbered
}

fn number_in(loops: [Loop]) -> Int {
  var number = 0
  for knitted in reverse loops {
    number = 2 * number + if knitted.look is :purl { 1 } else { 0 }
  }

  number
}

type Numbered = Int where 1 <= it <= numbered_rows
type Height = Int where 1 <= it <= 70

test "the marks and the numbers are beside the very rows that they name" (
  anchor: Numbered,
  cursor: Numbered,
  height: Height,
) {
  var frame = Frame.new((20, height)), shown = List<Int>()
  draw_stretch(edit frame, numbered_scarf(), Stretch { anchor, cursor }, :true_color)
  for line in cells_of(frame) {
    text = line.map(cell => cell.mark).join("")
    loops = loops_on(line)
    if loops.is_empty() {
      expect not text.contains("┃") and not text.contains("◀")
      continue
    }

    number = number_in(loops)
    shown.push(number)
    is_picked = anchor <= number <= cursor or cursor <= number <= anchor
    expect text.ends_with("◀") == (number == cursor)
    expect text.ends_with("┃") == (is_picked and number != cursor)

    label = if number == cursor {
      "{number}▶"
    } else if number > 0 and number % 10 == 0 {
      "{number}"
    } else {
      ""
    }

    expect text.cut(' ').0 == label
  }

  // No row is skipped, and the moving end is never out of sight.
  expect shown == List.filled_by(min(height, shown[0] + 1), line => shown[0] - line)
  expect shown.has(cursor)
}
