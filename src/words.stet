// Says a habit in plain words.
import ./habit { Cue, Habit, Place, Rhythm, Span }
import ./stitch { Kind, Look }

pub table action(kind: Kind) -> Str {
  :knit        => "knit"
  :purl        => "purl"
  :bobble      => "make a bobble"
  :make_two    => "make two"
  :make_three  => "make three"
  :join_two    => "join two"
  :join_three  => "join three"
  :gap_left    => "open a left gap"
  :gap_right   => "open a right gap"
  :cross_left  => "cross left"
  :cross_right => "cross right"
  :cross_pair  => "cross a pair"
}

table look_noun(look: Look) -> Str {
  :knit   => "a knit"
  :purl   => "a purl"
  :gap    => "a gap"
  :left   => "a \\ strand"
  :right  => "a / strand"
  :joined => "a join"
  :bobble => "a bobble"
}

pub fn noun(cue: Cue) -> Text {
  match cue {
    :anything => "anything"
    :look(look) => look_noun(look)
    :shade(shade) => "a {shade.name} one"
    :dye(dye) => "a {dye.name} one"
  }
}

pub table place_phrase(place: Place) -> Str {
  :anywhere   => "anywhere"
  :edges      => "at the edges"
  :left_edge  => "at the left edge"
  :right_edge => "at the right edge"
  :middle     => "in the middle"
  :every_2nd  => "every 2nd stitch"
  :every_4th  => "every 4th stitch"
  :every_8th  => "every 8th stitch"
}

pub table rhythm_phrase(rhythm: Rhythm) -> Str {
  :always    => "on every row"
  :first_row => "on her first row"
  :last_row  => "on her last row"
  :odd_rows  => "on odd rows"
  :even_rows => "on even rows"
  :every_4th => "every 4th row"
  :every_8th => "every 8th row"
}

pub table span_phrase(span: Span) -> Str {
  :any_width => "at any width"
  :narrow    => "when narrow"
  :wide      => "when wide"
}

// Says what the habit does. Her deep yarn goes without saying.
pub fn deed(habit: Habit) -> Text {
  if habit.move.shade is :pale {
    "{action(habit.move.kind)} in pale"
  } else {
    action(habit.move.kind)
  }
}

// Says when the habit applies, leaving out whatever it doesn't care about.
pub fn occasion(habit: Habit) -> Text {
  var parts = List<Text>()
  if habit.above is not :anything { parts.push("above {noun(habit.above)}") }
  if habit.after is not :anything { parts.push("after {noun(habit.after)}") }
  if habit.before is not :anything { parts.push("before {noun(habit.before)}") }
  if habit.place is not :anywhere { parts.push(place_phrase(habit.place)) }
  if habit.rhythm is not :always { parts.push(rhythm_phrase(habit.rhythm)) }
  if habit.span is not :any_width { parts.push(span_phrase(habit.span)) }

  if parts.is_empty() { "anywhere" } else { parts.join(", ") }
}
