// The parts of a habit that can be changed, and the choices for each.
import ./habit { Cue, Habit, Place, Rhythm, Span }
import ./stitch { Kind, Look }
import ./words
import ./yarn { Dye, Shade }

pub table Field | label: Str {
  stitch        | "Stitch"
  yarn          | "Yarn"
  above         | "Above"
  after         | "After"
  before        | "Before"
  place         | "Where"
  rhythm        | "Rows"
  span          | "Width"
}

pub type Step = Int where -1 <= it <= 1

fn all_cues() -> List<Cue> {
  [Cue.anything]
    + Look.all.map(look => Cue.look(look))
    + Shade.all.map(shade => Cue.shade(shade))
    + Dye.all.map(dye => Cue.dye(dye))
}

// Returns the next or the previous choice, going around at the ends.
pub fn neighbor<T: Equal + Copy>(choices: [T], current: T, step: Step) -> T {
  proved require choices.has(current)
  claim never panics

  at = choices.find(current) else panic("the choices include every value")
  choices[(at + step).floor_mod(choices.size)]
}

pub fn Field.change(self, edit habit: Habit, step: Step) {
  match self {
    :stitch => habit.move.kind = neighbor(Kind.all, habit.move.kind, step)
    :yarn => habit.move.shade = neighbor(Shade.all, habit.move.shade, step)
    :above => habit.above = neighbor(all_cues(), habit.above, step)
    :after => habit.after = neighbor(all_cues(), habit.after, step)
    :before => habit.before = neighbor(all_cues(), habit.before, step)
    :place => habit.place = neighbor(Place.all, habit.place, step)
    :rhythm => habit.rhythm = neighbor(Rhythm.all, habit.rhythm, step)
    :span => habit.span = neighbor(Span.all, habit.span, step)
  }
}

pub fn Field.value(self, habit: Habit) -> Text {
  match self {
    :stitch => words.action(habit.move.kind)
    :yarn => habit.move.shade.name
    :above => words.noun(habit.above)
    :after => words.noun(habit.after)
    :before => words.noun(habit.before)
    :place => words.place_phrase(habit.place)
    :rhythm => words.rhythm_phrase(habit.rhythm)
    :span => words.span_phrase(habit.span)
  }
}

test "a step changes just its own field, and a step back undoes it" (habit: Habit, field: Field) {
  var changed = copy habit
  field.change(edit changed, 1)
  expect Field.all.all(each => (each.value(changed) != each.value(habit)) == (each == field))

  field.change(edit changed, -1)
  expect changed == habit
}
