import ./habit { Move }

fn sentence(habit: Habit) -> Text { "{deed(habit)} {occasion(habit)}" }

expect sentence(Habit {}) == "knit anywhere"

expect sentence(Habit { above: :dye(:red), move: Move { kind: :make_two } })
  == "make two above a red one"

expect sentence(Habit { after: :look(:gap), move: Move { kind: :cross_pair, shade: :pale } })
  == "cross a pair in pale after a gap"

expect sentence(Habit { before: :shade(:deep), place: :edges, rhythm: :odd_rows, span: :wide })
  == "knit before a deep one, at the edges, on odd rows, when wide"

fn says_name(phrase: Str, name: Str) -> Bool { name.split('_').all(word => phrase.contains(word)) }

// A habit is chosen by its words alone, so "cross left" mustn't be the one that crosses right.
test "each phrase has the words of the case that it stands for" {
  for kind in Kind.all { expect says_name(action(kind), kind.name) }
  for place in Place.all { expect says_name(place_phrase(place), place.name) }
  for span in Span.all { expect says_name(span_phrase(span), span.name) }
  for rhythm in Rhythm.all {
    expect says_name(
      rhythm_phrase(rhythm),
      if rhythm is :always { "every_row" } else { rhythm.name },
    )
  }

  expect Look.all.map(look => noun(:look(look))).join(", ")
    == `a knit, a purl, a gap, a \ strand, a / strand, a join, a bobble`
}

test "two habits that differ never read the same" (first: Habit, second: Habit) {
  expect (sentence(first) == sentence(second)) == (first == second)
}
