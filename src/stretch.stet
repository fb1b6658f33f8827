// A stretch of rows that's being picked. One end stays put while the other moves.
import ./scarf { Scarf }
import ./stitch { left_by, taken_by }

// The cast-on is row 0, which isn't a row to knit.
pub type RowNumber = Size where it >= 1

// How many times over a stretch is to be knitted.
pub type Times = Int where 1 <= it <= 99

pub data Stretch { anchor: RowNumber, cursor: RowNumber, times: Times = 1 }

// Why a stretch's first row can't be knitted after its last. After an odd number of rows, the work
// is facing the wrong way.
pub type Snag = other_width(starts: Int, ends: Int) | odd_rows

pub Snag is Shown {
  fn text(self) -> LogLine {
    match self {
      :other_width(starts, ends) =>
        "Can't repeat rows that start {starts} wide and end {ends} wide."
      :odd_rows => "Can't repeat an odd number of rows."
    }
  }
}

pub fn Stretch.first(self) -> RowNumber { min(@anchor, @cursor) }

pub fn Stretch.last(self) -> RowNumber { max(@anchor, @cursor) }

pub fn Stretch.row_count(self) -> Size { @last() - @first() + 1 }

pub fn Stretch.has(self, row: Int) -> Bool { @first() <= row <= @last() }

// A stretch can always be knitted once. To be repeated, it has to end as wide as it starts, after
// an even number of rows.
pub spec fn can_be_knitted(picked: Stretch, scarf: Scarf) -> Bool {
  first = min(picked.anchor, picked.cursor)
  last = max(picked.anchor, picked.cursor)
  if last >= scarf.rows.size { return false }
  ends_meet = taken_by(scarf.rows[first].stitches) == left_by(scarf.rows[last].stitches)
  picked.times == 1 or (ends_meet and (last - first + 1) % 2 == 0)
}

// Returns none if these rows of the scarf can be knitted as many times as were asked for.
pub fn Stretch.snag(self, scarf: Scarf) -> Snag? {
  require @last() <= scarf.newest()
  claim (result is none) == can_be_knitted(self, scarf)

  if @times == 1 { return none }
  starts = scarf.rows[@first()].stitches.sum(stitch => stitch.kind.takes)
  ends = scarf.rows[@last()].stitches.sum(stitch => stitch.kind.leaves)
  if starts != ends { return :other_width(starts, ends) }
  if @row_count() % 2 == 1 { return :odd_rows }
  none
}

// Moves the cursor toward the newest row, or back if `rows` is negative, and stops at either end.
pub fn Stretch.moved(self, rows: Int, newest: RowNumber) -> Stretch {
  Stretch { ..self, cursor: @cursor + rows.clamp(1 - @cursor, max(newest - @cursor, 0)) }
}

test "the cursor can pass the anchor, but not the ends of the scarf" {
  stretch = Stretch { anchor: 5, cursor: 5 }
  expect stretch.moved(-2, 9).first() == 3 and stretch.moved(-2, 9).last() == 5
  expect stretch.moved(Int.max_value(), 9) == Stretch { anchor: 5, cursor: 9 }
  expect stretch.moved(Int.min_value(), 9) == Stretch { anchor: 5, cursor: 1 }
}
