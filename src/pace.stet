// How fast the knitters work.
pub table Pace | row_time: Duration {
  dozy         | 1200ms
  gentle       | 600ms
  steady       | 300ms
  brisk        | 120ms
  frantic      | 40ms
}
