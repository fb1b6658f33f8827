// A knitter's habits, and how they choose each stitch of a row.
import ./scarf { max_width }
import ./stitch { Kind, Look, Loop }
import ./yarn { Dye, Shade }

// What a habit looks for in one place of the row below.
pub type Cue = anything | look(Look) | shade(Shade) | dye(Dye)

// Where in the row below a habit applies.
pub type Place =
  | anywhere
  | edges
  | left_edge
  | right_edge
  | middle
  | every_2nd
  | every_4th
  | every_8th

// On which rows of a knitter's turn a habit applies.
pub type Rhythm = always | first_row | last_row | odd_rows | even_rows | every_4th | every_8th

// How wide the row below has to be.
pub type Span = any_width | narrow | wide

pub const narrow_below = 24
pub const wide_above = 30

pub data Move { kind: Kind = :knit, shade: Shade = :deep }

// `above` is for the next loop to be worked, `after` for the one on its left, and `before` for the
// one on its right.
pub data Habit {
  above: Cue = :anything,
  after: Cue = :anything,
  before: Cue = :anything,
  place: Place = :anywhere,
  rhythm: Rhythm = :always,
  span: Span = :any_width,
  move: Move = Move {},
}

// Which row of her turn a knitter is on, counting from 1.
pub data Beat { row: Int, is_last: Bool = false }

// Past the edge there's no loop, which only `anything` accepts.
fn Cue.sees(self, below: [Loop], at: Int) -> Bool {
  found = below.get(at) else return self is :anything
  match self {
    :anything => true
    :look(look) => found.look == look
    :shade(shade) => found.dye.shade == shade
    :dye(dye) => found.dye == dye
  }
}

// "Every 4th stitch" and the like are counted from the middle, so that a pattern stays centered as
// the scarf widens.
fn Place.includes(self, at: Size, takes: Size, width: Size) -> Bool {
  from_middle = at - width / 2
  match self {
    :anywhere => true
    :edges => at == 0 or at + takes == width
    :left_edge => at == 0
    :right_edge => at + takes == width
    :middle => from_middle == 0
    :every_2nd => from_middle % 2 == 0
    :every_4th => from_middle % 4 == 0
    :every_8th => from_middle % 8 == 0
  }
}

fn Rhythm.includes(self, beat: Beat) -> Bool {
  match self {
    :always => true
    :first_row => beat.row == 1
    :last_row => beat.is_last
    :odd_rows => beat.row % 2 == 1
    :even_rows => beat.row % 2 == 0
    :every_4th => beat.row % 4 == 0
    :every_8th => beat.row % 8 == 0
  }
}

// Returns whether a turn of this many rows has one that the rhythm includes.
pub fn Rhythm.fits_in(self, turn: Size) -> Bool {
  claim result == any row in 1..=turn { is_on_beat(self, Beat { row, is_last: row == turn }) }

  shortest = match self {
    :always | :first_row | :last_row | :odd_rows => 1
    :even_rows => 2
    :every_4th => 4
    :every_8th => 8
  }

  // This is the row that it includes, if there's one.
  spec found = if self is :last_row { turn } else { shortest }
  prove if turn >= shortest {
    is_on_beat(self, Beat { row: found, is_last: found == turn })
  }

  turn >= shortest
}

fn Span.includes(self, width: Size) -> Bool {
  match self {
    :any_width => true
    :narrow => width < narrow_below
    :wide => width > wide_above
  }
}

// Returns whether the habit matches when `at` loops of the row below have been worked into `made`
// new ones. A stitch that needs more loops than are left doesn't match, and nor does one that
// leaves no room on the needle for the rest of the row.
fn Habit.matches(self, below: [Loop], beat: Beat, at: Size, made: Size) -> Bool {
  claim result == applies(self, below, beat, at, made)

  kind = @move.kind
  rest = below.size - at - kind.takes
  rest >= 0
    and made + kind.leaves + rest <= max_width
    and @above.sees(below, at)
    and @after.sees(below, at - 1)
    and @before.sees(below, at + 1)
    and @place.includes(at, kind.takes, below.size)
    and @rhythm.includes(beat)
    and @span.includes(below.size)
}

// What a habit asks for, in the words of NOTES.md. These share nothing with the code above, and
// spell out their numbers, so that one slip can't change both.
spec fn is_seen(cue: Cue, below: [Loop], at: Int) -> Bool {
  is_inside = 0 <= at < below.size
  match cue {
    :anything => true
    :look(look) => is_inside and below[at].look == look
    :shade(shade) => is_inside and below[at].dye.shade == shade
    :dye(dye) => is_inside and below[at].dye == dye
  }
}

// The stitch takes the loops from `first` to `last`.
spec fn is_in_place(place: Place, first: Int, last: Int, width: Int) -> Bool {
  middle = width / 2
  match place {
    :anywhere => true
    :edges => first == 0 or last == width - 1
    :left_edge => first == 0
    :right_edge => last == width - 1
    :middle => first == middle
    :every_2nd => first % 2 == middle % 2
    :every_4th => first % 4 == middle % 4
    :every_8th => first % 8 == middle % 8
  }
}

spec fn is_on_beat(rhythm: Rhythm, beat: Beat) -> Bool {
  match rhythm {
    :always => true
    :first_row => beat.row == 1
    :last_row => beat.is_last
    :odd_rows => beat.row % 2 == 1
    :even_rows => beat.row % 2 == 0
    :every_4th => beat.row % 4 == 0
    :every_8th => beat.row % 8 == 0
  }
}

spec fn applies(habit: Habit, below: [Loop], beat: Beat, at: Int, made: Int) -> Bool {
  last = at + habit.move.kind.takes - 1
  on_needle = made + habit.move.kind.leaves + (below.size - 1 - last)
  last < below.size
    and on_needle <= 40
    and is_seen(habit.after, below, at - 1)
    and is_seen(habit.above, below, at)
    and is_seen(habit.before, below, at + 1)
    and is_in_place(habit.place, at, last, below.size)
    and is_on_beat(habit.rhythm, beat)
    and (habit.span is not :narrow or below.size < 24)
    and (habit.span is not :wide or below.size > 30)
}

// `move` is that of the first habit that matches, or a plain knit stitch if none does.
spec fn is_first_match(
  move: Move,
  habits: [Habit],
  below: [Loop],
  beat: Beat,
  at: Int,
  made: Int,
) -> Bool {
  if every habit in habits { not applies(habit, below, beat, at, made) } {
    return move.kind is :knit and move.shade is :deep
  }

  any first in 0..habits.size {
    habits[first].move == move
      and applies(habits[first], below, beat, at, made)
      and every earlier in 0..first { not applies(habits[earlier], below, beat, at, made) }
  }
}

fn choose(habits: [Habit], below: [Loop], beat: Beat, at: Size, made: Size) -> Move {
  proved require at < below.size <= max_width and made + below.size - at <= max_width
  claim is_first_match(result, habits, below, beat, at, made)
  claim at + result.kind.takes <= below.size
  claim made + result.kind.leaves + below.size - at - result.kind.takes <= max_width

  for habit in habits {
    if habit.matches(below, beat, at, made) { return habit.move }
  }

  Move {}
}

pub spec fn loops_taken(moves: [Move]) -> Int { moves.sum(move => move.kind.takes) }
pub spec fn loops_left(moves: [Move]) -> Int { moves.sum(move => move.kind.leaves) }

// Each of the moves is the first match at the point that the ones before it have reached.
pub spec fn follows_habits(moves: [Move], habits: [Habit], below: [Loop], beat: Beat) -> Bool {
  every i in 0..moves.size {
    is_first_match(moves[i], habits, below, beat, loops_taken(moves[..i]), loops_left(moves[..i]))
  }
}

// Returns what a knitter with these habits does above this row.
pub fn plan_row(habits: [Habit], below: [Loop], beat: Beat) -> List<Move> {
  proved require 1 <= below.size <= max_width
  claim follows_habits(result, habits, below, beat)
  claim loops_taken(result) == below.size
  claim 1 <= loops_left(result) <= max_width
  claim terminates

  var moves = List<Move>(), at = 0, made = 0
  while at < below.size {
    invariant at == loops_taken(moves) and made == loops_left(moves)

    // There's always room on the needle to knit the rest of the row plainly.
    invariant 0 <= at <= below.size and 0 <= made and made + below.size - at <= max_width

    move = choose(habits, below, beat, at, made)
    moves.push(move)
    at += move.kind.takes
    made += move.kind.leaves
  }

  moves
}
