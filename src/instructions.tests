// The expert and the novice knit from the text alone, and have to end up with the same fabric as
// the scarf.
import codec
import sha256
import ./circle { Circle }
import ./expert { Knitted, follow }
import ./habit { Habit, Move }
import ./novice { Face, Lean, Shape }
import ./samples { scarf_after, scarf_at_row }
import ./scarf { Row, Width }
import ./stitch { Stitch, loops_of }
import ./village

fn shape(face: Face, through: [Int], lean: Lean = :upright) -> Shape {
  Shape { face, through: copy through, lean }
}

// How each stitch has to come out in wool, if the first loop that it takes is at `at`. The join
// beside a gap leans away from it, a cable's strand runs over the top, and a bobble is smooth.
fn in_wool(kind: Kind, at: Int) -> List<Shape> {
  match kind {
    :knit => [shape(:knit, [at])]
    :purl => [shape(:purl, [at])]
    :bobble => [shape(:bobble([:knit, :knit, :knit]), [at])]
    :make_two => [shape(:knit, [at]), shape(:knit, [at])]
    :make_three => [shape(:knit, [at]), shape(:hole, []), shape(:knit, [at])]
    :join_two => [shape(:knit, [at, at + 1], :right)]
    :join_three => [shape(:knit, [at, at + 1, at + 2], :right)]
    :gap_left => [shape(:hole, []), shape(:knit, [at, at + 1], :right)]
    :gap_right => [shape(:knit, [at, at + 1], :left), shape(:hole, [])]
    :cross_left => [shape(:knit, [at + 1], :left), shape(:purl, [at])]
    :cross_right => [shape(:purl, [at + 1]), shape(:knit, [at], :right)]
    :cross_pair => [shape(:knit, [at + 1]), shape(:knit, [at], :right)]
  }
}

fn fabric_of(row: Row) -> Knitted {
  var shapes = List<Shape>(), at = 0
  for made in row.stitches {
    shapes.append(in_wool(made.kind, at))
    at += made.kind.takes
  }

  Knitted { loops: loops_of(row.stitches), shapes }
}

fn expect_same_fabric(scarf: Scarf, first: Size, last: Size) {
  text = write(scarf, first, last)
  expect text.starts_with("The Endless Valley Scarf, rows {first} to {last}\n")
  expect follow(text) == scarf.rows[first..last + 1].map(fabric_of)
}

test "a short stretch reads like a knitting pattern" {
  var scarf = Scarf.cast_on(7, :teal)
  kinds: List<Kind> = [:knit, :knit, :make_two, :gap_left, :gap_left]
  scarf.add(Row {
    stitches: kinds.map(kind => Stitch { kind, dye: if kind is :knit { :red } else { :gold } }),
  })

  scarf.add(Row { stitches: List.filled(4, Stitch { kind: :join_two, dye: :red }) })
  expect write(scarf, 1, 2).ends_with("""
    Cast on 7 stitches.
    Row 1 (RS): in gold, (k2tog, yo) 2 times, kfb; in red, k2. [uses 7, leaves 8]
    Row 2 (WS): in red, (p2tog) 4 times. [uses 8, leaves 4]
    Bind off 4 stitches.

    """)
  expect not write(scarf, 1, 2).contains("cable")
}

test "a scarf that's one stitch wide is cast on and bound off" {
  var scarf = Scarf.cast_on(1, :teal)
  scarf.add(Row { stitches: [Stitch { kind: :purl, dye: :teal }] })
  expect write(scarf, 1, 1).ends_with("""
    Cast on 1 stitch.
    Row 1 (RS): in teal, p1. [uses 1, leaves 1]
    Bind off 1 stitch.

    """)
}

test "a bobble ends as one stitch, and the join beside a right gap leans left" {
  var scarf = Scarf.cast_on(2, :teal)
  kinds: List<Kind> = each([:bobble, :bobble], [:gap_right])
  for _ in 0..2 {
    scarf.add(Row { stitches: kinds.map(kind => Stitch { kind, dye: :teal }) })
  }

  expect_same_fabric(scarf, 1, 2)
}

test "a sampler of every stitch is written out in full" {
  var scarf = Scarf.cast_on(20, :teal)
  scarf.add(Row { stitches: List.filled(20, Stitch { kind: :purl, dye: :pink }) })
  scarf.add(Row { stitches: Kind.all.map(kind => Stitch { kind, dye: :blue }) })
  scarf.add(Row { stitches: Kind.all.map(kind => Stitch { kind, dye: :cream }) })
  expect write(scarf, 2, 3) == """
    The Endless Valley Scarf, rows 2 to 3

    Yarn: blue, cream
    Knit flat, and turn after each row. RS is the right side, and WS the wrong side.
    Carry an idle color loosely along the wrong side, or cut it and join it again.
    Each row ends with how many stitches it uses, and how many it leaves.

      k     knit
      p     purl
      yo    yarn over (make a backward loop at an edge, or after another yo)
      kfb   knit into the front and the back of one stitch
      pfb   purl into the front and the back of one stitch
      kyok  knit, yarn over and knit, all into one stitch
      pyop  purl, yarn over and purl, all into one stitch
      k2tog knit two together
      p2tog purl two together
      k3tog knit three together
      p3tog purl three together
      ssk   slip two knitwise one at a time, put them back, and knit them together through the back
      ssp   slip two knitwise one at a time, put them back, and purl them together through the back
      MB    bobble: knit, yarn over and knit into one stitch; turn; purl three; turn; knit three together; push it to the right side
      MBp   bobble: purl, yarn over and purl into one stitch; turn; knit three; turn; purl three together; push it to the right side
      LPC   hold one on a cable needle in front, p1, then knit the held one
      RPC   hold one on a cable needle behind, k1, then purl the held one
      RC    hold one on a cable needle behind, k1, then knit the held one
      RCp   hold one on a cable needle behind, p1, then purl the held one

    Cast on 20 stitches.
    Row 1 (RS): in blue, RC, RPC, LPC, yo, ssk, k2tog, yo, k3tog, k2tog, kyok, kfb, MB, p1, k1. [uses 20, leaves 20]
    Row 2 (WS): in cream, p1, k1, MBp, pfb, pyop, p2tog, p3tog, yo, p2tog, ssp, yo, LPC, RPC, RCp. [uses 20, leaves 20]
    Bind off 20 stitches.

    """
}

test "every kind of stitch can be followed on both sides" {
  var knitters = copy village.gather(1).knitters
  knitters[0].habits = [Habit { move: Move { kind: each(Kind.all) } }]
  scarf = scarf_after(2, Circle.new(knitters, each(1, 2, 3, 10, 39, 40), 1))
  expect_same_fabric(scarf, 1, 2)
}

// This doesn't rely on `in_wool`.
test "a row makes the same fabric from either side" (kinds: List<Kind>) {
  stitches = ([each(Kind.all)] + kinds.first_items(12)).map(kind => Stitch { kind, dye: :red })
  width = stitches.sum(made => made.kind.takes)
  var scarf = Scarf.cast_on(width, :teal)
  scarf.add(Row { stitches: List.filled(width, Stitch { kind: :knit, dye: :teal }) })
  scarf.add(Row { stitches })
  expect follow(write(scarf, 2, 2))[0] == follow(write(scarf, 1, 2))[1]
}

test "any stretch of the village's scarf can be followed" (start: u8, length: u8) {
  last = Int(start) + length + 1
  expect_same_fabric(scarf_at_row(last, seed: 1), Int(start) + 1, last)
}

test "a scarf from any habits can be followed" (
  habits: List<Habit>,
  moves: List<Move>,
  width: Width,
) {
  var knitters = copy village.gather(1).knitters
  knitters[0].habits = habits + moves.map(move => Habit { move })
  scarf = scarf_after(24, Circle.new(knitters, width, 1))
  expect_same_fabric(scarf, 1, 24)
}

test "both readers knit a repeated stretch as many times as were asked for" {
  scarf = scarf_at_row(60)
  (first, last, times) = each((55, 56, 2), (1, 58, 5), (35, 50, 20), (2, 7, 99))
  once = scarf.rows[first..last + 1].map(fabric_of)
  expect follow(write(scarf, first, last, times))
    == List.filled_by(once.size * times, at => once[at % once.size])
}

test "a count adds to the first line, and adds a line before the bind-off" {
  scarf = scarf_at_row(60)
  (times, in_all) = each((2, "32"), (20, "320"), (99, "1,584"))
  repeat = "Repeat rows 1 to 16 until you have knitted them {times} times ({in_all} rows in all)."
  expect write(scarf, 35, 50, times)
    == write(scarf, 35, 50)
      .replace("rows 35 to 50\n", "rows 35 to 50, {times} times\n")
      .replace("Bind off", "{repeat}\nBind off")
}

test "a bobble in a WS row is purled, and each kind is explained only where it's used" {
  scarf = scarf_at_row(1000)
  expect write(scarf, 53, 54).ends_with("""
    and how many it leaves.

      k     knit
      p     purl
      k2tog knit two together
      MBp   bobble: purl, yarn over and purl into one stitch; turn; knit three; turn; purl three together; push it to the right side

    Cast on 31 stitches.
    Row 1 (RS): in red, k2tog; in gold, k27; in red, k2tog. [uses 31, leaves 29]
    Row 2 (WS): in red, p2; {"in gold, MBp; in red, p3; ".repeat(6)}in gold, MBp; in red, p2. [uses 29, leaves 29]
    Bind off 29 stitches.

    """)
  expect write(scarf, 1, 1000)
      .lines()
      .count(line => line.starts_with("Row ") and line.contains("MBp"))
    == 34
}

test "a bobble in an RS row is knitted" {
  scarf = scarf_at_row(1000)
  expect write(scarf, 54, 54) == """
    The Endless Valley Scarf, rows 54 to 54

    Yarn: red, gold
    Knit flat, and turn after each row. RS is the right side, and WS the wrong side.
    Carry an idle color loosely along the wrong side, or cut it and join it again.
    Each row ends with how many stitches it uses, and how many it leaves.

      k     knit
      MB    bobble: knit, yarn over and knit into one stitch; turn; purl three; turn; knit three together; push it to the right side

    Cast on 29 stitches.
    Row 1 (RS): in red, k2; {"in gold, MB; in red, k3; ".repeat(6)}in gold, MB; in red, k2. [uses 29, leaves 29]
    Bind off 29 stitches.

    """

  // Starting at row 2 puts all 34 rows with bobbles on the right side. The text is too long to
  // spell out, so its hash stands in for it, and changes with any change of wording.
  expect codec.hex(sha256.sha256(write(scarf, 2, 1000)))
    == "9737c6bb6fe755ee59f6a9d04f2df3d2151e61c822afc91a637e8c8dbaeae5b0"
}
