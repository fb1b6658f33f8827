// A stretch of rows that's being picked. One end stays put while the other moves.

// The cast-on is row 0, which isn't a row to knit.
pub type RowNumber = Size where it >= 1

// How many times over a stretch is to be knitted.
pub type Times = Int where 1 <= it <= 99

pub data Stretch { anchor: RowNumber, cursor: RowNumber }

pub fn Stretch.first(self) -> RowNumber { min(@anchor, @cursor) }

pub fn Stretch.last(self) -> RowNumber { max(@anchor, @cursor) }

pub fn Stretch.has(self, row: Int) -> Bool { @first() <= row <= @last() }

// Moves the cursor toward the newest row, or back if `rows` is negative, and stops at either end.
pub fn Stretch.moved(self, rows: Int, newest: RowNumber) -> Stretch {
  Stretch { ..self, cursor: @cursor + rows.clamp(1 - @cursor, max(newest - @cursor, 0)) }
}

test "the cursor can pass the anchor, but not the ends of the scarf" {
  stretch = Stretch { anchor: 5, cursor: 5 }
  expect stretch.moved(-2, 9).first() == 3 and stretch.moved(-2, 9).last() == 5
  expect stretch.moved(Int.max_value(), 9) == Stretch { anchor: 5, cursor: 9 }
  expect stretch.moved(Int.min_value(), 9) == Stretch { anchor: 5, cursor: 1 }
}
