// Stitches, and the rows that are made of them.
//
// A knitter says "stitch" both for what she does and for what's on her needle. Here a *stitch* is
// what she does, and a *loop* is what's on the needle. Every list runs from left to right, as the
// scarf is seen from the front.
import ./yarn { Dye }

// What a loop looks like, once it has been made. `left` and `right` are the strands of a cable.
pub type Look = knit | purl | gap | left | right | joined | bobble

pub data Loop { look: Look, dye: Dye }

pub type LoopCount = Int where 1 <= it <= 3

// A stitch takes loops from the row below, and leaves new ones.
pub table Kind | takes: LoopCount | leaves: LoopCount {
  knit         | 1                | 1
  purl         | 1                | 1
  bobble       | 1                | 1
  make_two     | 1                | 2
  make_three   | 1                | 3
  join_two     | 2                | 1
  join_three   | 3                | 1
  gap_left     | 2                | 2
  gap_right    | 2                | 2
  cross_left   | 2                | 2
  cross_right  | 2                | 2
  cross_pair   | 2                | 2
}

// Returns the loops that this kind of stitch leaves.
pub fn Kind.looks(self) -> List<Look> {
  claim result.size == @leaves

  match self {
    :knit => [:knit]
    :purl => [:purl]
    :bobble => [:bobble]
    :make_two | :cross_pair => [:left, :right]
    :make_three => [:left, :gap, :right]
    :join_two | :join_three => [:joined]
    :gap_left => [:gap, :joined]
    :gap_right => [:joined, :gap]
    :cross_left => [:left, :purl]
    :cross_right => [:purl, :right]
  }
}

pub data Stitch { kind: Kind, dye: Dye }

// A scarf's file has millions of stitches, so each is written as one number. That comes from the
// positions of its kind and its dye, so add new ones at the ends of their tables.
pub Stitch is StandIn {
  fn stand_in(self) -> u8 { u8(Int(@kind) * 16 + Int(@dye)) }

  fn from_stand_in(take code: u8) -> Stitch? {
    Stitch { kind: try Kind.all.get(code / 16), dye: try Dye.all.get(code % 16) }
  }
}

claim every made: Stitch { Stitch.from_stand_in(made.stand_in()) == made }

// How many loops of the row below these stitches use.
pub spec fn taken_by(stitches: [Stitch]) -> Int { stitches.sum(stitch => stitch.kind.takes) }

// How many loops these stitches put on the needle.
pub spec fn left_by(stitches: [Stitch]) -> Int { stitches.sum(stitch => stitch.kind.leaves) }

// Each stitch's own loops, in its own color, and in order.
pub spec fn loops_from(stitches: [Stitch]) -> [Loop] {
  stitches.flat_map(stitch => stitch.kind.looks().map(look => Loop { look, dye: stitch.dye }))
}

// Returns what's on the needle after these stitches.
pub fn loops_of(stitches: [Stitch]) -> List<Loop> {
  claim result.size == left_by(stitches)
  claim result == loops_from(stitches)

  var loops = List<Loop>()
  for stitch in stitches {
    for look in stitch.kind.looks() { loops.push(Loop { look, dye: stitch.dye }) }
  }

  loops
}

test "each stitch leaves its loops in its own color" {
  loops = loops_of([Stitch { kind: :make_two, dye: :red }, Stitch { kind: :join_three, dye: :sky }])
  expect loops.map(each => (each.look, each.dye))
    == [(:left, :red), (:right, :red), (:joined, :sky)]
}
