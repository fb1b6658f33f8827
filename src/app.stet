// The state of the interface, and what the user can do to it. It knows nothing about the screen.
import ./circle { Circle, Knitter, Seat, circle_size }
import ./village

pub table Pace | row_time: Duration {
  dozy         | 1200ms
  gentle       | 600ms
  steady       | 300ms
  brisk        | 120ms
  frantic      | 40ms
}

pub data App {
  circle: Circle,
  pace: Pace = :steady,
  is_paused: Bool = false,
  // The knitter who's being tended, and the position in her list of habits.
  seat: Seat = 0,
  cursor: Size = 0,
}

pub fn App.new(seed: Int) -> App { App { circle: village.gather(seed) } }

pub fn App.knit_row(edit self) { @circle.knit_row() }

pub fn App.speed_up(edit self) { @pace = Pace.all.get(Int(@pace) + 1) else @pace }

pub fn App.slow_down(edit self) { @pace = Pace.all.get(Int(@pace) - 1) else @pace }

pub fn App.knitter(self) -> read Knitter { @circle.knitters[@seat] }

pub type Step = Int where -1 <= it <= 1

pub fn App.select_neighbor(edit self, step: Step) {
  @seat = (@seat + step).floor_mod(circle_size)
  @cursor = 0
}
