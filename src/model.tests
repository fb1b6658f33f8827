// What the keys should do, written plainly from README.md and NOTES.md.
import ./editor { Field }
import ./habit { Habit, Move }
import ./key_codes
import ./lesson { Lesson }

pub table Key | bytes: Str {
  left        | key_codes.left
  right       | key_codes.right
  up          | key_codes.up
  down        | key_codes.down
  enter       | "\r"
  escape      | key_codes.escape
  add         | "a"
  remove      | "x"
  earlier     | "["
  later       | "]"
  shorter     | "<"
  longer      | ">"
  keep        | "k"
  lesson      | "l"
  undo        | "u"
  help        | "?"
  space       | " "
  one_row     | "."
}

pub data Ways { habits: List<Habit>, turn: Int }

// A field or a lesson is a position in its list.
pub type Page = tending | editing(Int) | learning(Int) | help

pub data Snapshot { ways: List<Ways>, seat: Int, cursor: Int }

pub data Model {
  ways: List<Ways>,
  page: Page = :tending,
  seat: Int = 0,
  cursor: Int = 0,
  holder: Int = 0,
  rows_done: Int = 0,
  keeper: Int? = none,
  rows: Int = 0,
  is_paused: Bool = false,
  past: List<Snapshot> = [],
}

pub fn Model.knit(edit self) {
  @rows += 1
  @rows_done += 1
  if @rows_done < @ways[@holder].turn { return }
  @rows_done = 0
  if @keeper != @holder and @page is not :editing(_) { @holder = (@holder + 1) % 4 }
}

fn Model.snapshot(self) -> Snapshot { Snapshot { ways: @ways, seat: @seat, cursor: @cursor } }

fn Model.remember(edit self) { @past.push(@snapshot()) }

fn Model.undo(edit self) {
  was = @past.pop() else return
  (@ways, @seat, @cursor) = (was.ways, was.seat, was.cursor)
}

fn Model.hand_over(edit self) {
  (@holder, @rows_done) = (@seat, 0)
  if @keeper != @seat { @keeper = none }
}

pub fn Model.press(edit self, key: Key) {
  match (@page, key) {
    (_, :space) => @is_paused = not @is_paused
    (_, :one_row) => {
      @is_paused = true
      @knit()
    }
    (:tending, _) => @tend(key)
    (:editing(field), _) => @edit_field(field, key)
    (:learning(at), :up) => @page = :learning((at + 7) % 8)
    (:learning(at), :down) => @page = :learning((at + 1) % 8)
    (:learning(at), :enter) => {
      @remember()
      @ways[@seat] = Ways { habits: Lesson.all[at].habits(), turn: Lesson.all[at].turn }
      (@page, @cursor) = (:tending, 0)
      @hand_over()
    }
    (_, :escape) | (:help, :help) => @page = :tending
    else => {}
  }
}

fn Model.tend(edit self, key: Key) {
  count = @ways[@seat].habits.size
  step = if key is :left | :earlier | :shorter { -1 } else { 1 }
  match key {
    :left | :right => (@seat, @cursor) = ((@seat + 4 + step) % 4, 0)
    :up if @cursor > 0 => @cursor -= 1
    :down if @cursor + 1 < count => @cursor += 1
    :enter | :add => {
      @remember()
      if key is :add or count == 0 {
        bobble = Move { kind: :bobble, shade: :pale }
        @ways[@seat].habits.insert(@cursor, Habit {
          place: :every_8th,
          rhythm: :odd_rows,
          move: bobble,
        })
      }

      @page = :editing(0)
      @hand_over()
    }
    :remove if count > 0 => {
      @remember()
      _ = @ways[@seat].habits.remove(@cursor)
      @cursor = max(min(@cursor, count - 2), 0)
    }
    :earlier | :later if 0 <= @cursor + step < count => {
      @remember()
      @ways[@seat].habits.swap(@cursor, @cursor + step)
      @cursor += step
    }
    :shorter | :longer if @ways[@seat].turn + step >= 1 => {
      @remember()
      @ways[@seat].turn += step
    }
    :keep => {
      if @holder != @seat { @hand_over() }
      @keeper = if @keeper == @seat { none } else { @seat }
    }
    :lesson => @page = :learning(0)
    :undo => @undo()
    :help => @page = :help
    else => {}
  }
}

// What a step does to one field is the editor's own business, and has its own test.
fn Model.edit_field(edit self, field: Int, key: Key) {
  match key {
    :up => @page = :editing((field + 7) % 8)
    :down => @page = :editing((field + 1) % 8)
    :left => Field.all[field].change(edit @ways[@seat].habits[@cursor], -1)
    :right => Field.all[field].change(edit @ways[@seat].habits[@cursor], 1)
    :enter => {
      // An edit that changed nothing isn't one to undo.
      if @past.last() == @snapshot() { _ = @past.pop() }
      @page = :tending
    }
    :escape => {
      @undo()
      @page = :tending
    }
    else => {}
  }
}
