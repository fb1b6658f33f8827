// The scarf, which only ever grows by a row that fits onto the one below.
import bytes { Bytes }
import ./stitch { Loop, Stitch, left_by, loops_from, loops_of, taken_by }
import ./yarn { Dye }

// How many loops a needle holds.
pub const max_width = 40

pub type Width = Int where 1 <= it <= max_width

pub data Row { stitches: List<Stitch> }

// `rows[0]` is the cast-on, so a row's position is also its number.
pub type Scarf { pub readonly rows: List<Row> }
  claim @rows.size >= 1
  // The scarf never runs out of stitches, and never overflows the needle.
  claim every row in @rows { 1 <= left_by(row.stitches) <= max_width }
  // Every row consumes exactly the stitches that the previous row left.
  claim every at in 1..@rows.size {
    taken_by(@rows[at].stitches) == left_by(@rows[at - 1].stitches)
  }

pub Scarf is Bytes

pub fn Scarf.cast_on(width: Width, dye: Dye) -> Scarf {
  Scarf { rows: [Row { stitches: List.filled(width, Stitch { kind: :knit, dye }) }] }
}

pub fn Scarf.newest(self) -> Int { @rows.size - 1 }

// Returns the loops that the next row has to work.
pub fn Scarf.on_needle(self) -> List<Loop> {
  claim result.size == left_by(@rows[@newest()].stitches)
  claim result == loops_from(@rows[@rows.size - 1].stitches)

  loops_of(@rows[@newest()].stitches)
}

pub fn Scarf.add(edit self, take row: Row) {
  proved require taken_by(row.stitches) == left_by(@rows[@newest()].stitches)
  proved require 1 <= left_by(row.stitches) <= max_width
  claim @rows == old @rows + [old row]

  @rows.push(row)
}

test "a new row replaces the loops on the needle" {
  var scarf = Scarf.cast_on(3, :red)
  expect scarf.newest() == 0 and scarf.on_needle().size == 3

  scarf.add(Row { stitches: [Stitch { kind: :join_three, dye: :gold }] })
  expect scarf.newest() == 1 and scarf.on_needle() == [Loop { look: :joined, dye: :gold }]
}
