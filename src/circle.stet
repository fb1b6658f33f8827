// The circle of knitters, who pass the scarf around and each knit a few rows of it.
import bytes { Bytes }
import ./basket { Basket, Delivery, moves_in, uses_own_yarn }
import ./habit { Beat, Habit, follows_habits, plan_row }
import ./scarf { Row, Scarf, Width }
import ./valley { SheepId, Valley, flock_size, grown }
import ./yarn { Ball, Shade }

pub const circle_size = 4

pub type Seat = Int where 0 <= it < circle_size

// How many rows a knitter works before she passes the scarf on.
pub type Turn = Size where it >= 1

pub data Knitter { name: Text, basket: Basket, habits: List<Habit>, turn: Turn }

pub data News { seat: Seat, delivery: Delivery }

pub type Circle {
  pub readonly scarf: Scarf,
  pub knitters: [Knitter; circle_size],
  pub readonly valley: Valley,
  // Who has the scarf, and how many rows of her turn she has knitted.
  pub readonly holder: Seat = 0,
  pub readonly rows_done: Size = 0,
  pub readonly news: News? = none,
}
  // A row that's been knitted never changes, and is never lost.
  claim every method { @scarf.rows.starts_with(old @scarf.rows) }
  // The rows of her turn are in the scarf.
  claim @rows_done < @scarf.rows.size

pub Circle is Bytes

pub fn Circle.new(take knitters: [Knitter; circle_size], width: Width, seed: Int) -> Circle {
  scarf = Scarf.cast_on(width, knitters[0].basket.deep.dye)
  Circle { scarf, knitters, valley: Valley.new(seed) }
}

// The turn may have been shortened to less than she has already knitted.
pub fn Circle.beat(self) -> Beat {
  claim result.row == @rows_done + 1
  claim result.is_last == (@knitters[@holder].turn - @rows_done <= 1)

  Beat { row: @rows_done + 1, is_last: @rows_done + 1 >= @knitters[@holder].turn }
}

// Has the holder knit one row. At the end of her turn she passes the scarf on, or if she `keeps`
// it, starts another turn.
pub fn Circle.knit_row(edit self, keeps: Bool = false) {
  claim @scarf.rows.size == (old @scarf.rows).size + 1
  claim follows_habits(
    moves_in(@scarf.rows[@scarf.newest()].stitches),
    (old @knitters)[old @holder].habits,
    (old @scarf).on_needle(),
    (old self).beat(),
  )

  // She uses her own yarn, and then a sheep's. Nobody else's changes.
  claim uses_own_yarn(
    @scarf.rows[@scarf.newest()].stitches,
    (old @knitters)[old @holder].basket,
    old @valley,
    @knitters[old @holder].basket,
  )
  claim every seat in 0..circle_size {
    seat == old @holder or @knitters[seat].basket == (old @knitters)[seat].basket
  }

  // Every fleece grows, from where it was or from being shorn.
  claim every id in 0..flock_size {
    @valley.flock[id].fleece == grown((old @valley).flock[id].fleece)
      or @valley.flock[id].fleece == grown(90)
  }

  // Knitting changes nobody's ways.
  claim every seat in 0..circle_size {
    @knitters[seat].habits == (old @knitters)[seat].habits
      and @knitters[seat].turn == (old @knitters)[seat].turn
  }

  // She knits her whole turn, and then it's her neighbor's.
  spec is_over = old @rows_done + 1 >= (old @knitters)[old @holder].turn
  claim @rows_done == if is_over { 0 } else { old @rows_done + 1 }
  claim @holder == if is_over and not keeps { (old @holder + 1) % 4 } else { old @holder }

  beat = @beat()
  moves = plan_row(@knitters[@holder].habits, @scarf.on_needle(), beat)
  (stitches, delivery) = @knitters[@holder].basket.work_all(moves, edit @valley)
  if delivery is some(latest) { @news = News { seat: @holder, delivery: latest } }
  @scarf.add(Row { stitches })
  @valley.graze()

  @rows_done = if beat.is_last { 0 } else { beat.row }
  if beat.is_last and not keeps { @holder = (@holder + 1) % circle_size }
}

// Has this knitter start a turn now.
pub fn Circle.hand_to(edit self, seat: Seat) {
  @holder = seat
  @rows_done = 0
}

// Shears a sheep for this knitter, without waiting for her yarn to run out.
pub fn Circle.give_fleece(edit self, seat: Seat, sheep: SheepId) {
  spec wool = (old @valley).flock[sheep]
  claim every at in 0..circle_size {
    every shade: Shade {
      @knitters[at].basket.ball(shade)
        == if at == seat and shade == wool.dye.shade {
          Ball { dye: wool.dye, length: wool.fleece }
        } else {
          (old @knitters)[at].basket.ball(shade)
        }
    }
  }

  @news = News { seat, delivery: @knitters[seat].basket.refill(edit @valley, sheep) }
}
