import ./circle { Circle }
import ./scarf { Width }
import ./stitch { Loop, loops_of }
import ./village

// Has Dot, whose deep yarn is red, knit this many rows by the lesson on a fresh cast-on.
fn knitted(lesson: Lesson, width: Width, rows: Int) -> Circle {
  var dot = copy village.gather(1).knitters[3]
  lesson.teach(edit dot)
  var circle = Circle.new([dot, dot, dot, dot], width, 1)
  for _ in 0..rows { circle.knit_row(keeps: true) }
  circle
}

fn mark(knitted: Loop) -> Str {
  match knitted.look {
    :knit => if knitted.dye.shade is :pale { "V" } else { "v" }
    :purl => "."
    :gap => "o"
    :left => "<"
    :right => ">"
    :joined => "^"
    :bobble => "*"
  }
}

// The rows are in the order of the screen, with the newest first.
fn chart(lesson: Lesson, width: Width, rows: Int) -> List<Text> {
  circle = knitted(lesson, width, rows)
  circle.scarf.rows[1..].reversed().map(row => loops_of(row.stitches).map(mark).join(""))
}

test "cables fork, and join where they meet" {
  expect chart(:branches, 13, 7) == [
    "<.....^.....>.",
    ".<....><....>..",
    "..<..>..<..>...",
    "...<>....<>....",
    "....<....>....",
    ".....<..>.....",
    "......<>......",
  ]
}

test "lace spreads from the middle" {
  expect chart(:lace, 9, 7)[..4] == ["Vo^VVVV^oV", "VVo^VV^oVV", "VVVo^^oVVV", "VVVV<>VVVV"]
}

test "Fair Isle peaks are Sierpinski's triangle" {
  expect chart(:triangles, 9, 4) == ["vVvVvVvVv", "vvVvvvVvv", "vvvVvVvvv", "vvvvVvvvv"]
}

test "stripes bring any scarf back to a middling width" {
  width = knitted(:stripes, each(1..=40), 16).scarf.on_needle().size
  expect 24 <= width <= 30
}

test "a trellis crosses, ropes follow gaps, and red swells" {
  expect chart(:trellis, 19, 5)[0] == ".....<>......<>...."
  expect chart(:ropes, 19, 2)[0] == ".^o<>....^o<>....^o"
  expect chart(:poppies, 19, 1)[0] == "v<>vvvvvvv<>vvvvvvv<>v"
}

test "left alone, the village goes on using every color and changing the width" (seed: u8) {
  var circle = village.gather(Int(seed)), widths = Set<Int>(), dyes = Set<Int>()
  for row in 0..1000 {
    circle.knit_row()
    if row < 500 { continue }
    loops = circle.scarf.on_needle()
    _ = widths.add(loops.size)
    _ = dyes.add(Int(loops[0].dye))
  }

  expect widths.size >= 6 and dyes.size >= 9
}

test "the sheep's colors change the pattern, so one round isn't like the next" {
  var circle = village.gather(1), rounds = Set<Text>()
  for _ in 0..20 {
    var round = ""
    for _ in 0..circle.knitters.sum(knitter => knitter.turn) {
      circle.knit_row()
      round.add(circle.scarf.on_needle().map(mark).join(""))
    }

    _ = rounds.add(round)
  }

  expect rounds.size >= 6
}
