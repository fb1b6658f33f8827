// Scarves for the tests, in each form that they need.
import ./app { App }
import ./circle { Circle }
import ./parcel { Parcel }
import ./scarf { Scarf }

pub fn app_at_row(row: Int, seed: Int = 7) -> App {
  var app = App.new(seed)
  for _ in 0..row { app.knit_row() }
  app
}

pub fn scarf_at_row(row: Int, seed: Int = 7) -> Scarf { app_at_row(row, seed).circle.scarf }

pub fn parcel_at_row(row: Int, seed: Int = 7) -> Parcel { app_at_row(row, seed).parcel() }

pub fn file_at_row(row: Int, seed: Int = 7) -> List<u8> { parcel_at_row(row, seed).pack() }

// This is for a circle that a test has set up itself.
pub fn scarf_after(rows: Int, take circle: Circle) -> Scarf {
  for _ in 0..rows { circle.knit_row() }
  circle.scarf
}
