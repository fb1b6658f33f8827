import ./habit { Move }

fn sentence(habit: Habit) -> Text { "{deed(habit)} {occasion(habit)}" }

expect sentence(Habit {}) == "knit anywhere"

expect sentence(Habit { above: :dye(:red), move: Move { kind: :make_two } })
  == "make two above a red one"

expect sentence(Habit { after: :look(:gap), move: Move { kind: :cross_pair, shade: :pale } })
  == "cross a pair in pale after a gap"

expect sentence(Habit { before: :shade(:deep), place: :edges, rhythm: :odd_rows, span: :wide })
  == "knit before a deep one, at the edges, on odd rows, when wide"

test "two habits that differ never read the same" (first: Habit, second: Habit) {
  expect (sentence(first) == sentence(second)) == (first == second)
}
