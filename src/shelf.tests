import file_details
import system { FakeDisk, FakeLog }
import tasks
import ./samples { file_at_row }

with Fs, Disk, FileInfo, FileControl = FakeDisk.new(), Log = FakeLog.new()

fn row_of(name: Str) -> Int? { take_up(name).map(found => found.1.circle.scarf.newest()) }

test "a scarf is taken up as it was last put away" {
  expect row_of("winter") is none
  var shelf = cast_on("winter", file_at_row(0))
  shelf.put_away(file_at_row(2))
  _ = take shelf
  expect row_of("winter") == 2 and Fs.files.keys() == ["winter.scarf"]
}

test "an unchanged scarf isn't written again" {
  Fs.files["winter.scarf"] = file_at_row(1)
  var shelf = (take_up("winter") else panic("it's there")).0
  before = Fs.changes_tried
  shelf.put_away(file_at_row(1))
  expect Fs.changes_tried == before
}

test "a scarf is in use for as long as its shelf lasts" {
  var shelf = cast_on("winter", file_at_row(0))
  for rows in 0..3 {
    shelf.put_away(file_at_row(rows))
    expect row_of("winter") fails InUse {}
  }

  expect cast_on("winter", file_at_row(9)) fails io.Error { reason: :exists, .. }
  _ = take shelf
  expect row_of("winter") == 2
}

test "a folder isn't a scarf" {
  io.make_folders("winter.scarf")
  expect row_of("winter") fails Flaw.not_a_scarf
}

test "a deleted file is written again, even if the scarf hasn't changed" {
  var shelf = cast_on("winter", file_at_row(1))
  io.remove("winter.scarf")
  shelf.put_away(file_at_row(1))
  expect Fs.files["winter.scarf"] == file_at_row(1) and shelf.name() == "winter"
}

test "a file that's changed or replaced is left alone, and the scarf takes the next free name" {
  Fs.files["winter-2.scarf"] = copy "my notes".bytes
  var shelf = cast_on("winter", file_at_row(1))
  other = file_at_row(1, seed: 8)
  if each(true, false) {
    io.save("winter.scarf", other)
  } else {
    io.open_to_write("winter.scarf").write_at(0, other)
  }

  shelf.put_away(file_at_row(each(1, 2)))
  expect shelf.name() == "winter-3"
  shelf.put_away(file_at_row(3))
  expect Fs.files["winter.scarf"] == other and Fs.files["winter-2.scarf"] == "my notes"
  expect Fs.files["winter-3.scarf"] == file_at_row(3) and Fs.files.size == 3

  io.save("winter-3.scarf", other)
  shelf.put_away(file_at_row(3))
  expect shelf.name() == "winter-4"
}

test "a read-only scarf opens, and stays as it is" {
  var shelf = cast_on("winter", file_at_row(1))
  file_details.chmod("winter.scarf", 0o444)
  expect shelf.put_away(file_at_row(2)) fails io.Error { reason: :denied, .. }
  _ = take shelf
  expect row_of("winter") == 1
}

test "scarves that want one name at the same time each get a file of their own" {
  names = simulate(only: [], () => tasks.map_index(3, rows => {
    var shelf = Shelf.new("valley")
    shelf.put_away(file_at_row(rows))
    shelf.name() else panic("it has a file")
  }))

  expect names.sorted() == ["valley", "valley-2", "valley-3"] and Fs.files.size == 3
  for rows, name in names { expect row_of(name) == rows }
}

test "after a failure at any step the file is whole, and the next try keeps the name" {
  Fs.supports_swaps = each(true, false)
  var shelf = cast_on("winter", file_at_row(1))
  step = each(0..=15)
  Fs.failing_changes = [step]
  is_done = {
    shelf.put_away(file_at_row(2))
    true
  } catch _ {
    false
  }

  if step == 15 { expect is_done }
  expect Fs.files["winter.scarf"] == file_at_row(2)
    or not is_done and Fs.files["winter.scarf"] == file_at_row(1)

  Fs.failing_changes = []
  shelf.put_away(file_at_row(2))
  expect shelf.name() == "winter"
  _ = take shelf
  Disk.restart(each(0..3))
  expect row_of("winter") == 2
}

test "after a power cut at any step, the file holds the scarf as it was last put away" {
  Fs.supports_swaps = each(true, false)
  var shelf = cast_on("winter", file_at_row(1))
  step = each(0..=15)
  Disk.power_loss_after = step
  is_done = {
    shelf.put_away(file_at_row(2))
    true
  } catch _ {
    false
  }

  if step == 15 { expect is_done }
  _ = take shelf
  Disk.restart(each(0..10))
  expect row_of("winter") == 2 or not is_done and row_of("winter") == 1
}
