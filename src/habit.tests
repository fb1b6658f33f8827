// Rows are written with a character for each loop: a red knit, a cream knit, a purl or a gap.
fn row(picture: Str) -> List<Loop> {
  picture.char_list().map(mark => match mark {
    'r' => Loop { look: :knit, dye: :red }
    'c' => Loop { look: :knit, dye: :cream }
    '-' => Loop { look: :purl, dye: :blue }
    'o' => Loop { look: :gap, dye: :blue }
    else => panic("unknown mark")
  })
}

fn kinds(habits: [Habit], picture: Str, beat: Beat = Beat { row: 1 }) -> List<Kind> {
  plan_row(habits, row(picture), beat).map(move => move.kind)
}

// Shows a p wherever this habit chooses the stitch.
fn matches_at(habit: Habit, picture: Str, beat: Beat = Beat { row: 1 }) -> Text {
  purling = Habit { ..habit, move: Move { kind: :purl } }
  kinds([purling], picture, beat).map(kind => if kind is :purl { "p" } else { "." }).join("")
}

fn always(kind: Kind) -> Habit { Habit { move: Move { kind } } }

test "with no habit that matches, she knits in her deep yarn" {
  expect plan_row([], row("c"), Beat { row: 1 }) == [Move { kind: :knit, shade: :deep }]
}

test "two stitches are made above a red one" {
  habit = Habit { above: :dye(:red), move: Move { kind: :make_two } }
  expect kinds([habit], "crc") == [:knit, :make_two, :knit]
}

test "a pair is crossed after a gap" {
  habit = Habit { after: :look(:gap), move: Move { kind: :cross_pair } }
  expect kinds([habit], "rorrr") == [:knit, :knit, :cross_pair, :knit]
}

test "the first habit that matches wins" {
  on_red = Habit { above: :dye(:red), move: Move { kind: :bobble } }
  expect kinds([on_red, always(:purl)], "rc") == [:bobble, :purl]
  expect kinds([always(:purl), on_red], "rc") == [:purl, :purl]
}

test "a stitch that needs more loops than are left gives way to the next habit" {
  habits = [always(:join_three), always(:join_two), always(:purl)]
  expect kinds(habits, "rrrrr") == [:join_three, :join_two]
  expect kinds(habits, "r") == [:purl]
}

test "a stitch that would overflow the needle gives way to the next habit" {
  habits = [always(:make_three), always(:make_two), always(:purl)]
  expect kinds(habits, "r".repeat(37))
    == [Kind.make_three, Kind.make_two] + List.filled(35, Kind.purl)
  expect kinds(habits, "r".repeat(40)) == List.filled(40, Kind.purl)
}

test "cues look at the loop below and at its neighbors, and find nothing past the edge" {
  expect matches_at(Habit { above: :look(:gap) }, "-o-r") == ".p.."
  expect matches_at(Habit { after: :look(:gap) }, "-o-o") == "..p."
  expect matches_at(Habit { before: :look(:gap) }, "o-o-") == ".p.."
  expect matches_at(Habit { above: :shade(:pale) }, "rc-c") == ".p.p"
  expect matches_at(Habit { after: :shade(:deep), before: :shade(:deep) }, "rrrc") == ".p.."
}

test "places are counted from the edges and the middle" {
  below = "r".repeat(19)
  expect matches_at(Habit { place: :edges }, below) == "p.................p"
  expect matches_at(Habit { place: :left_edge }, below) == "p.................."
  expect matches_at(Habit { place: :right_edge }, below) == "..................p"
  expect matches_at(Habit { place: :middle }, below) == ".........p........."
  expect matches_at(Habit { place: :every_2nd }, below) == ".p.p.p.p.p.p.p.p.p."
  expect matches_at(Habit { place: :every_4th }, below) == ".p...p...p...p...p."
  expect matches_at(Habit { place: :every_8th }, below) == ".p.......p.......p."
}

test "a stitch that takes several loops is at the edge if it ends there" {
  expect kinds([Habit { ..always(:join_two), place: :edges }], "rrrrr")
    == [:join_two, :knit, :join_two]
}

// Shows a p for each row of a turn of nine rows on which the habit applies.
fn rows_in(rhythm: Rhythm) -> Text {
  List
    .filled_by(9, i => matches_at(Habit { rhythm }, "r", Beat { row: i + 1, is_last: i == 8 }))
    .join("")
}

test "rhythms follow the rows of her turn" {
  expect rows_in(:always) == "ppppppppp"
  expect rows_in(:first_row) == "p........"
  expect rows_in(:last_row) == "........p"
  expect rows_in(:odd_rows) == "p.p.p.p.p"
  expect rows_in(:even_rows) == ".p.p.p.p."
  expect rows_in(:every_4th) == "...p...p."
  expect rows_in(:every_8th) == ".......p."
}

test "narrow is under 24 loops, and wide is over 30" {
  width = each(1..=40)
  expect matches_at(Habit { span: :narrow }, "r".repeat(width)).has('p') == (width < 24)
  expect matches_at(Habit { span: :wide }, "r".repeat(width)).has('p') == (width > 30)
}
