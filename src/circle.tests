import ./habit { Move }
import ./stitch { Kind }
import ./yarn { Ball }

fn knitter(take habits: List<Habit>, turn: Turn) -> Knitter {
  basket = Basket.new(Ball { dye: :red, length: 25 }, Ball { dye: :cream, length: 25 })
  Knitter { name: "Test", basket, habits, turn }
}

fn always(kind: Kind) -> List<Habit> { [Habit { move: Move { kind } }] }

// Each knitter has a stitch of her own, which shows who knitted a row.
fn signed_circle() -> Circle {
  knitters = [
    knitter(always(:knit), 2),
    knitter(always(:purl), 1),
    knitter(always(:bobble), 3),
    knitter(always(:cross_pair), 1),
  ]
  Circle.new(knitters, 10, 1)
}

fn Circle.signatures(edit self, count: Int, keeps: Bool = false) -> Text {
  var letters = ""
  for _ in 0..count {
    @knit_row(keeps)
    letters.add(@scarf.rows[@scarf.newest()].stitches[0].kind.name[..1])
  }

  letters
}

test "the scarf goes around the circle, for a turn each" {
  var circle = signed_circle()
  expect circle.signatures(10) == "kkpbbbckkp"
}

test "a knitter can be handed the scarf, and can keep it" {
  var circle = signed_circle()
  circle.knit_row()
  circle.hand_to(2)
  expect circle.signatures(6, keeps: true) == "bbbbbb"
  expect circle.signatures(4) == "bbbc"
}

test "a turn that's cut short ends with the next row" {
  var circle = signed_circle()
  circle.hand_to(2)
  expect circle.signatures(2) == "bb"
  circle.knitters[2].turn = 1
  expect circle.signatures(2) == "bc"
}

test "yarn runs out in the middle of a row, and a sheep supplies a new color" {
  var circle = signed_circle()
  _ = circle.signatures(3, keeps: true)
  dyes = circle.scarf.rows[3].stitches.map(made => made.dye.name)
  expect dyes.join(" ") == "red red red red red purple purple purple purple purple"
  expect circle.news
    == News { seat: 0, delivery: Delivery { sheep: 0, spent: :red, fresh: :purple } }
}

test "the sheep's wool grows with each row" {
  var circle = signed_circle()
  _ = circle.signatures(2)
  expect circle.valley.flock.map(sheep => sheep.fleece) == [436, 316, 196, 376, 256, 136]
}

test "a fleece can be given to any knitter" {
  var circle = signed_circle()
  circle.give_fleece(3, 4)
  expect circle.knitters.map(each => each.basket.pale.dye.name).join(" ")
    == "cream cream cream mint"
}

test "a scarf that has shrunk to one stitch can grow back, up to a full needle" {
  var circle = signed_circle()
  circle.knitters[0].habits = always(:join_two)
  _ = circle.signatures(9, keeps: true)
  expect circle.scarf.on_needle().size == 1

  circle.knitters[0].habits = always(:make_two)
  _ = circle.signatures(9, keeps: true)
  expect circle.scarf.on_needle().size == 40
}

test "any habits keep the knitting going" (first: List<Habit>, second: List<Habit>, width: Width) {
  knitters = [knitter(first, 2), knitter(second, 1), knitter(second + first, 9), knitter([], 1)]
  var circle = Circle.new(knitters, width, 1)
  for _ in 0..20 {
    before = circle.scarf.on_needle().size
    circle.knit_row()
    expect circle.scarf.rows[circle.scarf.newest()].stitches.sum(made => made.kind.takes) == before
    expect 1 <= circle.scarf.on_needle().size <= 40
  }
}
