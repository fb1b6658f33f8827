// Sets of habits that a knitter can learn all at once.
import ./circle { Knitter, Turn }
import ./habit { Habit, Move }
import ./stitch { Kind }

pub table Lesson | title: Str          | turn: Turn {
  branches       | "Branching cables"  | 20
  lace           | "Lace arrows"       | 14
  triangles      | "Fair Isle peaks"   | 16
  stripes        | "Stripes, drawn in" | 8
  trellis        | "Trellis"           | 8
  ropes          | "Ladders and ropes" | 10
  poppies        | "Swell above red"   | 10
  blank          | "No habits"         | 4
}

fn deep(kind: Kind) -> Move { Move { kind, shade: :deep } }
fn pale(kind: Kind) -> Move { Move { kind, shade: :pale } }

pub fn Lesson.habits(self) -> List<Habit> {
  match self {
    // Strands travel outward, fork on every fourth row, and end where they meet.
    :branches => [
      Habit { above: :look(:right), before: :look(:left), move: deep(:join_two) },
      Habit { above: :look(:right), rhythm: :every_4th, move: deep(:make_two) },
      Habit { before: :look(:left), rhythm: :every_4th, move: deep(:cross_pair) },
      Habit { above: :look(:right), move: deep(:cross_right) },
      Habit { before: :look(:left), move: deep(:cross_left) },
      Habit { place: :middle, rhythm: :first_row, move: deep(:make_two) },
      Habit { move: deep(:purl) },
    ]
    // Each fork in the middle sends a line of gaps toward either edge. Cream adds more forks.
    :lace => [
      Habit { place: :middle, rhythm: :every_4th, move: pale(:make_two) },
      Habit { above: :dye(:cream), place: :every_8th, rhythm: :every_8th, move: pale(:cross_pair) },
      Habit { before: :look(:left), move: pale(:gap_left) },
      Habit { above: :look(:right), move: pale(:gap_right) },
      Habit { above: :look(:knit), before: :look(:gap), move: pale(:gap_left) },
      Habit { above: :look(:gap), after: :look(:joined), move: pale(:gap_right) },
      Habit { move: pale(:knit) },
    ]
    // A stitch is pale if just one of its neighbors below is, which makes Sierpinski's triangle.
    // A sky blue row starts a whole range of them.
    :triangles => [
      Habit { place: :middle, rhythm: :first_row, move: pale(:knit) },
      Habit { above: :dye(:sky), place: :every_8th, rhythm: :first_row, move: pale(:knit) },
      Habit { rhythm: :first_row, move: deep(:knit) },
      Habit { after: :shade(:pale), before: :shade(:deep), move: pale(:knit) },
      Habit { after: :shade(:deep), before: :shade(:pale), move: pale(:knit) },
    ]
    // This brings any width back to one that's neither narrow nor wide. But it swells above
    // purple, and above pink it leaves forks, which the next knitter may grow into a hedge of
    // cables.
    :stripes => [
      Habit { place: :edges, span: :narrow, move: deep(:make_two) },
      Habit { place: :edges, span: :wide, move: deep(:join_two) },
      Habit { above: :dye(:pink), place: :every_8th, rhythm: :last_row, move: deep(:make_two) },
      Habit { above: :dye(:purple), place: :every_8th, move: pale(:make_two) },
      Habit { place: :every_4th, rhythm: :every_4th, move: pale(:bobble) },
      Habit { rhythm: :odd_rows, move: pale(:knit) },
    ]
    :trellis => [
      Habit { place: :every_8th, rhythm: :first_row, move: deep(:cross_pair) },
      Habit { above: :look(:right), before: :look(:left), move: deep(:cross_pair) },
      Habit { above: :look(:right), move: deep(:cross_right) },
      Habit { before: :look(:left), move: deep(:cross_left) },
      Habit { move: deep(:purl) },
    ]
    :ropes => [
      Habit { place: :every_8th, move: pale(:gap_right) },
      Habit { after: :look(:gap), move: deep(:cross_pair) },
      Habit { move: deep(:purl) },
    ]
    :poppies => [
      Habit { above: :dye(:red), place: :every_8th, move: pale(:make_two) },
      Habit { above: :look(:left), span: :wide, move: deep(:join_two) },
      Habit { above: :look(:joined), move: pale(:bobble) },
    ]
    :blank => []
  }
}

pub fn Lesson.teach(self, edit knitter: Knitter) {
  knitter.habits = @habits()
  knitter.turn = @turn
}
