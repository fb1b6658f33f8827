// A novice knows no abbreviations. She does what the list at the top of the instructions says, word
// for word, and nothing here comes from the code that wrote that list.

// A bobble has short rows of its own, and each of those has a face.
pub type Face = knit | purl | hole | bobble(rows: List<Face>)

// Which way the topmost strand runs, where loops are joined or crossed.
pub type Lean = upright | left | right

// A new loop, as the front of the fabric shows it. `through` is the loops of the row below that it
// was pulled through, counted from the left.
pub data Shape { face: Face, through: List<Int>, lean: Lean = :upright }

// A row that's being worked. Facing the front, she starts at the right.
pub data Needles { width: Int, is_front: Bool, used: Int = 0, made: List<Shape> = [] }

// Returns where the next loop to be worked is, and moves past it.
fn Needles.next_loop(edit self) -> Int {
  @used += 1
  if @is_front { @width - @used } else { @used - 1 }
}

fn Needles.face(self, verb: Str) -> Face {
  match verb {
    "knit" | "k1" => if @is_front { :knit } else { :purl }
    "purl" | "p1" => if @is_front { :purl } else { :knit }
    else => panic("she can't {verb}")
  }
}

fn Needles.make(edit self, face: Face, through: [Int], lean: Lean = :upright) {
  @made.push(Shape { face, through: through.sorted(), lean })
}

fn Needles.join(edit self, verb: Str, count: Str, lean: Lean) {
  size = match count {
    "two" => 2
    "three" => 3
    else => panic("she can't count to {count}")
  }

  loops = List.filled_by(size, _ => @next_loop())
  @make(@face(verb), loops, lean)
}

// The held loop and the one after it trade places. Whichever is nearer the front covers the other.
fn Needles.cross(edit self, where_held: Str, first_verb: Str, held_verb: Str) {
  is_held_on_top = match where_held {
    "in front" => @is_front
    "behind" => not @is_front
    else => panic("she can't hold a loop {where_held}")
  }

  held = @next_loop()
  other = @next_loop()
  @make(@face(first_verb), [other], if is_held_on_top { :upright } else { travel(other, held) })
  @make(@face(held_verb), [held], if is_held_on_top { travel(held, other) } else { :upright })
}

fn travel(from: Int, to: Int) -> Lean {
  if to < from { :left } else { :right }
}

// She's left with as many loops as the steps leave, and has to end up facing the way she began.
fn Needles.make_bobble(edit self, steps: Str) {
  was_front = @is_front
  var loops = 0, rows = List<Face>(), is_pushed = false
  for step in steps.split_text("; ") {
    match step.replace(",", "").words().list() {
      [verb, "yarn", "over", "and", last, "into", "one", "stitch"]
          if loops == 0 and last == verb => {
        rows.push(@face(verb))
        loops = 3
      }
      ["turn"] => @is_front = not @is_front
      [verb, "three"] if loops == 3 => rows.push(@face(verb))
      [verb, "three", "together"] if loops == 3 => {
        rows.push(@face(verb))
        loops = 1
      }
      ["push", "it", "to", "the", "right", "side"] => is_pushed = true
      else => panic("she can't {step}")
    }
  }

  expect @is_front == was_front and is_pushed
  at = @next_loop()
  for _ in 0..loops { @make(:bobble(rows), [at]) }
}

// Does what an abbreviation is said to mean. She gives up at a sentence that she doesn't know.
pub fn Needles.follow(edit self, meaning: Str) {
  match meaning.replace(",", "").words().list() {
    [verb] => @make(@face(verb), [@next_loop()])
    ["yarn", "over", ..] => @make(:hole, [])
    [verb, "into", "the", "front", "and", "the", "back", "of", "one", "stitch"] => {
      at = @next_loop()
      for _ in 0..2 { @make(@face(verb), [at]) }
    }
    [first, "yarn", "over", "and", last, "all", "into", "one", "stitch"] => {
      at = @next_loop()
      @make(@face(first), [at])
      @make(:hole, [])
      @make(@face(last), [at])
    }
    // On its knit face, a plain join leans right. One that's slipped first leans left, unless the
    // loops were slipped as one, which swaps them.
    [verb, count, "together"] => @join(verb, count, :right)
    ["slip", count, "knitwise", .., verb, "them", "together", "through", "the", "back"] =>
      @join(verb, count, if meaning.contains("one at a time") { :left } else { :right })
    ["bobble:", ..] => @make_bobble(meaning.trim_prefix("bobble: "))
    ["hold", .., step, "then", verb, "the", "held", "one"] => {
      where_held = meaning.trim_prefix("hold one on a cable needle ").cut(',').0
      @cross(where_held, step, verb)
    }
    else => panic("she doesn't know how to {meaning}")
  }
}

// Returns the new row from left to right, which has to have used every loop of the one below.
pub fn Needles.finish(self) -> List<Shape> {
  expect @used == @width
  if @is_front { @made.reversed() } else { @made }
}
