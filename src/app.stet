// The state of the interface, and what the user can do to it. It knows nothing about the screen.
import io
import ./basket { moves_in }
import ./circle { Circle, Knitter, Seat, Turn, circle_size }
import ./editor { Field, Step }
import ./habit { Habit, Move, follows_habits }
import ./lesson { Lesson }
import ./pace { Pace }
import ./parcel { Parcel }
import ./saving
import ./stretch { RowNumber, Stretch, Times }
import ./valley { SheepId }
import ./village
import ./yarn { Ball }

pub type Mode = tending | editing(Field) | learning(Lesson) | picking(Stretch) | reading_help

// A knitter's ways as they were before a change.
data Memory { seat: Seat, habits: List<Habit>, turn: Turn, cursor: Size }

// What a new habit starts as. It shows at once, and disturbs little.
const new_habit = Habit {
  place: :every_8th,
  rhythm: :odd_rows,
  move: Move { kind: :bobble, shade: :pale },
}

pub type App {
  pub readonly circle: Circle,
  pub readonly mode: Mode = :tending,
  pub readonly pace: Pace = :steady,
  pub is_paused: Bool = false,
  // Whether q's question is open, on top of whichever mode it was pressed in.
  pub is_asking: Bool = false,
  // Whether the knitter who has the scarf was asked not to pass it on.
  pub readonly is_kept: Bool = false,
  // The knitter who's being tended, and the position in her list of habits.
  pub readonly seat: Seat = 0,
  pub readonly cursor: Size = 0,
  // What became of the last attempt to save. The count tells two like notices apart.
  pub readonly notice: Text = "",
  pub readonly notices_given: Size = 0,
  past: List<Memory> = [],
}
  // The habit that's being edited exists, and so do the rows that are being picked.
  claim if @mode is :editing(_) { @cursor < @circle.knitters[@seat].habits.size }
  claim if @mode is :picking(picked) { picked.last() < @circle.scarf.rows.size }
  // Whoever's habit is being edited has the scarf.
  claim if @mode is :editing(_) { @circle.holder == @seat }
  // Nothing that the user does changes or loses a row, and only knitting adds one.
  claim every method { @circle.scarf.rows.starts_with(old @circle.scarf.rows) }
  claim every method except [knit_row] { @circle.scarf.rows == old @circle.scarf.rows }
  // Only a knitter who was asked to keeps the scarf.
  claim every method except [toggle_keeping] {
    if @is_kept { old @is_kept and @circle.holder == (old @circle).holder }
  }
  // A count stays as it is for as long as its stretch is being picked.
  claim every method except [start_picking, change_times] {
    if old @mode is :picking(was) and @mode is :picking(picked) { picked.times == was.times }
  }
  // Yarn comes only from the sheep, so undo and lessons leave every basket alone.
  claim every method except [knit_row, give_fleece] {
    every seat in 0..circle_size {
      @circle.knitters[seat].basket == (old @circle).knitters[seat].basket
    }
  }

pub fn App.new(seed: Int) -> App { App { circle: village.gather(seed) } }

// Returns what's put away. A habit that's being edited is already the knitter's own.
pub fn App.parcel(self) -> Parcel {
  // Taking it up gives back all that the knitting depends on, and the selection.
  spec again = App.taken_up(result)
  claim identical(again.circle, @circle) and again.is_kept == @is_kept and again.pace == @pace
  claim again.seat == @seat and again.cursor == @cursor

  Parcel { circle: @circle, pace: @pace, is_kept: @is_kept, seat: @seat, cursor: @cursor }
}

pub fn App.taken_up(take saved: Parcel) -> App {
  claim result.is_paused and result.mode is :tending and result.past.is_empty()

  Parcel { circle, pace, is_kept, seat, cursor } = take saved
  App { circle, pace, is_kept, seat, cursor, is_paused: true }
}

// A knitter keeps the scarf while her habit is being edited, so that each change shows at once.
pub fn App.knit_row(edit self) {
  // The knitting never gets stuck.
  claim terminates
  claim @circle.scarf.rows.size == (old @circle).scarf.rows.size + 1

  // The row is knitted by whoever had the scarf, at the point of her turn that she had reached.
  spec was = old @circle
  claim follows_habits(
    moves_in(@circle.scarf.rows[was.scarf.rows.size].stitches),
    was.knitters[was.holder].habits,
    was.scarf.on_needle(),
    was.beat(),
  )

  // Her neighbor is next, unless she was asked to keep it or a habit of hers is being edited.
  spec is_over = was.rows_done + 1 >= was.knitters[was.holder].turn
  spec keeps = old @is_kept or old @mode is :editing(_)
  claim @circle.rows_done == if is_over { 0 } else { was.rows_done + 1 }
  claim @circle.holder == if is_over and not keeps { (was.holder + 1) % 4 } else { was.holder }

  @circle.knit_row(keeps: @is_kept or @mode is :editing(_))
}

// The knitters wait while a stretch is being picked, so that it holds still, and for an answer.
pub fn App.is_knitting(self) -> Bool {
  not @is_paused and not @is_asking and @mode is not :picking(_)
}

pub fn App.speed_up(edit self) { @pace = Pace.all.get(Int(@pace) + 1) else @pace }

pub fn App.slow_down(edit self) { @pace = Pace.all.get(Int(@pace) - 1) else @pace }

pub fn App.knitter(self) -> read Knitter { @circle.knitters[@seat] }

pub fn App.select_neighbor(edit self, step: Step) {
  if @mode is not :tending { return }
  @seat = (@seat + step).floor_mod(circle_size)
  @cursor = 0
}

pub fn App.select_habit(edit self, at: Size) {
  if @mode is :tending { @cursor = at }
}

// Shears this sheep for the selected knitter.
pub fn App.give_fleece(edit self, sheep: SheepId) {
  spec wool = (old @circle).valley.flock[sheep]
  claim @circle.knitters[old @seat].basket.ball(wool.dye.shade)
    == Ball { dye: wool.dye, length: wool.fleece }
  claim every seat in 0..circle_size {
    seat == old @seat or @circle.knitters[seat].basket == (old @circle).knitters[seat].basket
  }

  @circle.give_fleece(@seat, sheep)
}

fn App.memory(self) -> Memory {
  Memory { seat: @seat, habits: @knitter().habits, turn: @knitter().turn, cursor: @cursor }
}

fn App.remember(edit self) { @past.push(@memory()) }

// Takes back the last change to a knitter's habits. What she knitted by them stays.
pub fn App.undo(edit self) {
  if @mode is not :tending { return }
  Memory { seat, habits, turn, cursor } = @past.pop() else return
  @seat = seat
  @cursor = cursor
  @circle.knitters[seat].habits = habits
  @circle.knitters[seat].turn = turn
}

fn App.has_habit(self) -> Bool { @cursor < @knitter().habits.size }

pub fn App.edit_habit(edit self) {
  if not @has_habit() { return @add_habit() }
  @remember()
  @open_editor()
}

// The new habit goes before the selected one, since a last habit often matches everything.
pub fn App.add_habit(edit self) {
  @remember()
  @cursor = min(@cursor, @knitter().habits.size)
  @circle.knitters[@seat].habits.insert(@cursor, new_habit)
  @open_editor()
}

fn App.open_editor(edit self) {
  proved require @has_habit()

  @start_her_turn()
  @mode = :editing(:stitch)
}

// Hands the selected knitter the scarf. If another was keeping it, that's over.
fn App.start_her_turn(edit self) {
  if @circle.holder != @seat { @is_kept = false }
  @circle.hand_to(@seat)
}

pub fn App.select_field(edit self, step: Step) {
  if @mode is :editing(field) { @mode = :editing(editor.neighbor(Field.all, field, step)) }
}

pub fn App.change_field(edit self, step: Step) {
  :editing(field) = @mode else return
  field.change(edit @circle.knitters[@seat].habits[@cursor], step)
}

pub fn App.keep_edit(edit self) {
  if @past.last() == @memory() { _ = @past.pop() }
  @go_back()
}

pub fn App.cancel_edit(edit self) {
  @go_back()
  @undo()
}

pub fn App.remove_habit(edit self) {
  if @mode is not :tending or not @has_habit() { return }
  @remember()
  _ = @circle.knitters[@seat].habits.remove(@cursor)
  if @cursor > 0 and not @has_habit() { @cursor -= 1 }
}

// Makes the selected habit be tried earlier or later.
pub fn App.move_habit(edit self, step: Step) {
  other = @cursor + step
  if not @has_habit() or not (0 <= other < @knitter().habits.size) { return }
  @remember()
  @circle.knitters[@seat].habits.swap(@cursor, other)
  @cursor = other
}

pub fn App.change_turn(edit self, step: Step) {
  turn = Turn.of(@knitter().turn + step) else return
  @remember()
  @circle.knitters[@seat].turn = turn
}

// Has the selected knitter keep the scarf, or pass it on again if she was keeping it.
pub fn App.toggle_keeping(edit self) {
  claim @circle.holder == old @seat
  claim @is_kept != (old @is_kept and (old @circle).holder == old @seat)

  @is_kept = not (@is_kept and @circle.holder == @seat)
  if @circle.holder != @seat { @circle.hand_to(@seat) }
}

pub fn App.offer_lessons(edit self) { @mode = :learning(:branches) }

pub fn App.select_lesson(edit self, step: Step) {
  if @mode is :learning(current) {
    @mode = :learning(editor.neighbor(Lesson.all, current, step))
  }
}

pub fn App.learn(edit self, chosen: Lesson) {
  @go_back()
  @remember()
  chosen.teach(edit @circle.knitters[@seat])
  @start_her_turn()
  @cursor = 0
}

pub fn App.open_help(edit self) { @mode = :reading_help }

pub fn App.go_back(edit self) { @mode = :tending }

fn App.tell(edit self, take notice: Text) {
  @notice = notice
  @notices_given += 1
}

pub fn App.clear_notice(edit self) { @notice.clear() }

pub fn App.start_picking(edit self) {
  claim if @circle.scarf.newest() > 0 { @mode is :picking(picked) and picked.times == 1 }

  newest = RowNumber.of(@circle.scarf.newest()) else {
    @tell("Nothing has been knitted yet.")
    return
  }

  @mode = :picking(Stretch { anchor: newest, cursor: newest })
}

pub fn App.move_end(edit self, rows: Int) {
  if @mode is :picking(picked) { @mode = :picking(picked.moved(rows, @circle.scarf.newest())) }
}

pub fn App.drop_anchor(edit self) {
  if @mode is :picking(picked) {
    @mode = :picking(Stretch { ..picked, anchor: picked.cursor })
  }
}

// Asks for the stretch one more time, or one fewer.
pub fn App.change_times(edit self, step: Step) {
  // Nothing changes but the count, which stops at either end.
  claim identical(self, App { ..old self, mode: @mode })
  claim if old @mode is :picking(was) {
    @mode == :picking(Stretch { ..was, times: (was.times + step).clamp(1, 99) })
  }

  :picking(picked) = @mode else return
  times = Times.of(picked.times + step) else return
  @mode = :picking(Stretch { ..picked, times })
}

// After a failure the stretch is still picked, so that it can be tried again.
pub fn App.save(edit self) {
  // Saving never overwrites a file.
  claim never uses files except [io.save_new]

  claim before saving.save(scarf, stretch) {
    scarf.rows == (old @circle).scarf.rows and old @mode == :picking(stretch)
  }

  claim @mode == old @mode or saving.save returned _
  claim before App.tell(_, notice) { notice.starts_with("Not saved") or saving.save returned _ }

  :picking(picked) = @mode else return
  name = saving.save(@circle.scarf, picked) catch e {
    @tell("Not saved: {e}")
    return
  }

  @tell("Saved as {name}")
  @go_back()
}
