import sim
import system { FakeDisk, FakeLog }
import ./samples { file_at_row, parcel_at_row }

with Fs, Disk, FileInfo, FileControl = FakeDisk.new(), Log = FakeLog.new()

test "the porter has the name once there's a file, and the problem until a try succeeds" {
  alongside(Shelf.new("valley"), () => {
    expect not has_name() and name() is none and problem() is none
    Fs.free_bytes = 0
    expect not put_away(parcel_at_row(1))
    expect name() is none and problem() == "the disk is full" and Fs.files.is_empty()

    Fs.free_bytes = 100_000
    expect put_away(parcel_at_row(1)) and has_name() and name() == "valley" and problem() is none
  })
}

test "however the tasks take turns, the scarf that was sent last is the one in the file" {
  simulate(only: [], () => alongside(Shelf.new("valley"), () => {
    for rows in 0..4 {
      send(parcel_at_row(rows))
      for _ in 0..Sim.below(4) { _ = tasks.yield_now() }
    }

    expect put_away(parcel_at_row(4))
    expect Fs.files["valley.scarf"] == file_at_row(4) and Fs.files.size == 1
  }))
}
