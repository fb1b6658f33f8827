import ./scarf { Row }
import ./stitch { Kind, Stitch }

fn row(kinds: [Kind]) -> Row {
  Row { stitches: kinds.map(kind => Stitch { kind, dye: :red }) }
}

fn swatch() -> Scarf {
  var swatch = Scarf.cast_on(4, :red)
  swatch.add(row([:purl, :make_two, :make_two, :bobble]))
  swatch.add(row([:gap_left, :cross_left, :cross_right]))
  swatch
}

// Strands are shown as < and >.
fn drawn(columns: Int, top: Size) -> List<Text> {
  var frame = Frame.new((columns, 4))
  draw_rows(edit frame, swatch(), top)
  frame.text().replace(slant, ">").replace(backslant, "<").lines().map(line => "{line.trim_end()}")
}

test "rows are centered, with the newest at the top" {
  expect drawn(14, 2) == ["      o^<-->", "      -<><>●", "       vvvv", "       ││││"]
}

test "loops are twice as wide on a large screen" {
  expect drawn(86, 1)[0].trim() == "--▀▄▄▀▀▄▄▀◖◗"
  expect drawn(85, 1)[0].trim() == "-<><>●"
}
