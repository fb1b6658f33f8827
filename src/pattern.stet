// A stretch of the scarf, put in the order that a person would knit it.
import ./scarf { Scarf }
import ./stitch { Stitch, left_by, taken_by }
import ./stretch { Stretch, can_be_knitted }

// A flat scarf is turned after each row. Facing its front, one works from right to left. Facing its
// back, one works the other way, as the front sees it.
pub type Side = front | back

// Like stitches that are worked one after another.
pub data StitchRun { stitch: Stitch, length: Int }

pub data Line { side: Side, runs: List<StitchRun>, uses: Int, leaves: Int }

// The stitches that these runs ask for, one by one.
spec fn spelled_out(runs: [StitchRun]) -> [Stitch] {
  last = runs.last() else return []
  spelled_out(runs[..runs.size - 1]) + copies(last.stitch, last.length)
}

spec fn copies(stitch: Stitch, length: Int) -> [Stitch] {
  if length <= 0 { [] } else { copies(stitch, length - 1) + [stitch] }
}

fn gather_runs(stitches: [Stitch]) -> List<StitchRun> {
  claim spelled_out(result) == stitches

  var runs = List<StitchRun>()
  for at, stitch in stitches {
    invariant every run in runs { 1 <= run.length <= at }

    if runs.last() is some(last) and last.stitch == stitch {
      runs[runs.size - 1].length += 1
    } else {
      runs.push(StitchRun { stitch, length: 1 })
    }
  }

  runs
}

// The line asks for just this row's stitches, and gives its counts.
spec fn describes(line: Line, row: [Stitch]) -> Bool {
  line.uses == taken_by(row)
    and line.leaves == left_by(row)
    and spelled_out(line.runs) == if line.side is :front { row.reversed() } else { row }
}

fn line_for(row: [Stitch], side: Side) -> Line {
  claim describes(result, row) and result.side == side

  runs = if side is :front { gather_runs(row.reversed()) } else { gather_runs(row) }
  uses = row.sum(stitch => stitch.kind.takes)
  leaves = row.sum(stitch => stitch.kind.leaves)
  Line { side, runs, uses, leaves }
}

// Returns a line for each of the rows from `first` to `last`, starting on the front.
pub fn lines_for(scarf: Scarf, first: Size, last: Size) -> List<Line> {
  require 1 <= first <= last < scarf.rows.size
  claim result.size == last - first + 1
  claim every at, line in result { describes(line, scarf.rows[first + at].stitches) }
  claim every at, line in result { (line.side is :front) == (at % 2 == 0) }

  // Nobody who follows the lines has stitches left over, or runs short.
  claim every at in 1..result.size { result[at].uses == result[at - 1].leaves }

  var lines = List<Line>()
  for at in 0..last - first + 1 {
    lines.push(line_for(scarf.rows[first + at].stitches, if at % 2 == 0 { :front } else { :back }))
  }

  lines
}

// Nobody who goes through the lines as often as she's told has stitches left over, runs short or
// finds the work facing the wrong way, however many rows she has done.
pub proof fn repeats_follow_on(scarf: Scarf, picked: Stretch, done: Size) {
  require can_be_knitted(picked, scarf)
  require 1 <= done < picked.row_count() * picked.times

  spec lines = lines_for(scarf, picked.first(), picked.last())
  claim lines[done % lines.size].uses == lines[(done - 1) % lines.size].leaves
  claim (lines[done % lines.size].side is :front) == (done % 2 == 0)
}

test "a row on the front is worked from right to left, with like stitches gathered into runs" {
  red = Stitch { kind: :knit, dye: :red }
  gold = Stitch { kind: :make_two, dye: :gold }
  expect line_for([red, red, gold], :front) == Line {
    side: :front,
    runs: [StitchRun { stitch: gold, length: 1 }, StitchRun { stitch: red, length: 2 }],
    uses: 3,
    leaves: 4,
  }

  expect line_for([red, red, gold], :back).runs[0] == StitchRun { stitch: red, length: 2 }
}
