import ./app { App }
import ./instructions
import ./lesson { Lesson }
import ./samples { app_at_row, file_at_row, parcel_at_row, scarf_at_row }
import ./scarf { Row }
import ./stitch { Kind, Stitch }
import ./valley { Sheep, SheepId }
import ./yarn { Ball, Dye }

type Deed =
  | knit(u8)
  | next_knitter
  | next_habit
  | keep
  | shear(SheepId)
  | learn(Lesson)
  | shorten
  | speed_up

fn Deed.do(self, edit app: App) {
  match self {
    :knit(rows) => for _ in 0..rows % 32 { app.knit_row() }
    :next_knitter => app.select_neighbor(1)
    :next_habit => app.move_habit(1)
    :keep => app.toggle_keeping()
    :shear(sheep) => app.give_fleece(sheep)
    :learn(chosen) => app.learn(chosen)
    :shorten => app.change_turn(-1)
    :speed_up => app.speed_up()
  }
}

test "a scarf that's put away after every deed goes on like one that never was" (
  seed: Int,
  deeds: List<Deed>,
) {
  var steady = App.new(seed), broken_off = App.new(seed)
  for deed in deeds {
    deed.do(edit steady)
    deed.do(edit broken_off)
    broken_off = App.taken_up(unpack(broken_off.parcel().pack()))
    expect broken_off.is_paused
  }

  // Where the sheep will wander shows only in the rows to come.
  for _ in 0..100 {
    steady.knit_row()
    broken_off.knit_row()
  }

  (ours, theirs) = (broken_off.circle, steady.circle)
  expect ours.scarf.rows == theirs.scarf.rows and ours.knitters == theirs.knitters
  expect ours.valley.flock == theirs.valley.flock and ours.news == theirs.news
  expect ours.holder == theirs.holder and ours.rows_done == theirs.rows_done
  expect broken_off.is_kept == steady.is_kept
  expect broken_off.pace == steady.pace
  expect broken_off.seat == steady.seat and broken_off.cursor == steady.cursor
}

test "instructions aren't a scarf" {
  expect unpack(instructions.write(scarf_at_row(3), 1, 3)) fails Flaw.not_a_scarf
}

test "a scarf is refused if it's cut short, added to or changed anywhere" {
  packed = file_at_row(3)
  expect unpack(packed + [0]) fails Flaw.damaged
  for at in 0..packed.size {
    flaw: Flaw = if at < heading.size { :not_a_scarf } else { :damaged }
    expect flaw_in(packed[..at]) == flaw
    for bit in 0..8 {
      var changed = copy packed
      changed[at] ^= 1 << bit
      expect flaw_in(changed) == flaw
    }
  }
}

fn flaw_in(packed: [u8]) -> Flaw? {
  _ = unpack(packed) catch flaw { return flaw }
  none
}

// A part of a scarf, which has no rules by itself.
type Part = rows(List<Row>) | ball(Ball) | flock(List<Sheep>)
Part is Bytes

// Returns the file of a scarf of one row, with a part swapped for another and a checksum to suit.
fn forged(real: Part, fake: Part) -> List<u8> {
  body = bytes.encode(parcel_at_row(1))
  case_size = 3
  seal(body.replace(bytes.encode(real)[case_size..], bytes.encode(fake)[case_size..]))
}

fn plain_rows(widths: [Int]) -> Part {
  :rows(widths.map(width => Row {
    stitches: List.filled(width, Stitch { kind: :knit, dye: :red }),
  }))
}

test "a scarf that breaks a rule is refused, though its checksum is right" {
  circle = app_at_row(1).circle
  rows = Part.rows(circle.scarf.rows)
  expect unpack(forged(rows, plain_rows([5, 5]))).circle.scarf.on_needle().size == 5

  // With just a cast-on, Ada would have knitted more of her turn than there is of the scarf.
  widths: List<List<Int>> = [[], [5], [5, 4], [5, 6], [0, 0], [41, 41]]
  for each_row in widths {
    expect flaw_in(forged(rows, plain_rows(each_row))) == :breaks_rule
  }

  deep = circle.knitters[1].basket.deep
  expect flaw_in(forged(:ball(deep), :ball(Ball { ..deep, dye: :pink }))) == :breaks_rule

  flock = circle.valley.flock
  for dye in [Dye.pink, flock[1].dye] {
    strayed = [Sheep { ..flock[0], dye }] + flock[1..]
    expect flaw_in(forged(:flock(flock), :flock(strayed))) == :breaks_rule
  }
}

test "whatever is made of a forged scarf can be knitted on" (at: u16, byte: u8) {
  var body = bytes.encode(parcel_at_row(2))
  body[at % body.size] = byte
  var app = App.taken_up(unpack(seal(body)) catch _ { return })
  for _ in 0..60 { app.knit_row() }
  expect app.circle.scarf.newest() == 62
}

// Scarves that have been put away depend on these, and `stet accept` doesn't record them.
test "each kind of stitch and each dye keeps its number" {
  expect Stitch { kind: :bobble, dye: :teal }.stand_in() == 0x23
  expect Dye.all
    .map(dye => dye.name)
    .join(" ")
    .starts_with("red brown green teal blue purple cream gold pink sky mint")
  expect Kind.all
    .map(kind => kind.name)
    .join(" ")
    .starts_with(
      "knit purl bobble make_two make_three join_two join_three gap_left gap_right cross_left "
        + "cross_right cross_pair"
    )
}
