// The state of the interface, and what the user can do to it. It knows nothing about the screen.
import ./circle { Circle }
import ./village

pub table Pace | row_time: Duration {
  dozy         | 1200ms
  gentle       | 600ms
  steady       | 300ms
  brisk        | 120ms
  frantic      | 40ms
}

pub data App { circle: Circle, pace: Pace = :steady, is_paused: Bool = false }

pub fn App.new(seed: Int) -> App { App { circle: village.gather(seed) } }

pub fn App.knit_row(edit self) { @circle.knit_row() }

pub fn App.speed_up(edit self) { @pace = Pace.all.get(Int(@pace) + 1) else @pace }

pub fn App.slow_down(edit self) { @pace = Pace.all.get(Int(@pace) - 1) else @pace }
