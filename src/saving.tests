import sim
import system { FakeDisk, FakeLog }
import tasks
import ./samples { scarf_after, scarf_at_row }
import ./village

fn disk_with_notes() -> FakeDisk {
  var disk = FakeDisk.new()
  disk.files["scarf-1-3.txt"] = copy "my notes".bytes
  disk
}

with Fs, Disk, FileInfo, FileControl = disk_with_notes(), Log = FakeLog.new()

// Each knitter starts with other habits, so the three rows differ by who knits them.
fn knitted_by(seat: Int) -> Scarf {
  var circle = village.gather(1)
  circle.hand_to(seat)
  scarf_after(3, circle)
}

const first_three = Stretch { anchor: 3, cursor: 1 }

test "scarves that are saved at the same time each get a file of their own" {
  scarves = List.filled_by(3, knitted_by)
  names = simulate(only: [], () => tasks.map(scarves, scarf => save(scarf, first_three)))

  expect names.sorted() == ["scarf-1-3.2.txt", "scarf-1-3.3.txt", "scarf-1-3.4.txt"]
  for at, name in names {
    expect Fs.files[name] == instructions.write(scarves[at], 1, 3).bytes
  }

  expect Fs.files["scarf-1-3.txt"] == "my notes" and Fs.files.size == 4
}

test "whatever the disk does, a file that is said to be saved is whole" {
  scarf = knitted_by(0)
  whole = instructions.write(scarf, 1, 3)
  saved: Text? = simulate(() => some(save(scarf, first_three)) catch _ { none })
  Disk.restart(Sim.below(9))

  if saved is some(name) { expect Fs.files[name] == whole.bytes }
  expect Fs.files["scarf-1-3.txt"] == "my notes"
  for name, contents in Fs.files {
    if name.starts_with("scarf-1-3.2") { expect contents == whole.bytes }
  }
}

test "a count goes in the name, before any number" {
  scarves = List.filled(3, knitted_by(0))
  repeated = Stretch { anchor: 2, cursor: 3, times: 20 }
  names = simulate(only: [], () => tasks.map(scarves, scarf => save(scarf, repeated)))

  expect names.sorted() == ["scarf-2-3-x20.2.txt", "scarf-2-3-x20.3.txt", "scarf-2-3-x20.txt"]
  for name in names {
    expect Fs.files[name] == instructions.write(scarves[0], 2, 3, 20).bytes
  }
}

test "rows that change width, or are odd in number, are saved once but not repeated" {
  scarf = scarf_at_row(60)
  (anchor, cursor, snag) = each(
    (1, 2, Snag.other_width(29, 30)),
    (32, 35, Snag.other_width(34, 35)),
    (51, 36, Snag.other_width(35, 33)),
    (1, 3, Snag.other_width(29, 30)),
    (35, 49, Snag.odd_rows),
    (55, 55, Snag.odd_rows),
  )

  repeated = Stretch { anchor, cursor, times: each(2, 99) }
  expect repeated.snag(scarf) == snag
  expect save(scarf, repeated) fails Snag(_)
  expect Fs.files.size == 1

  _ = save(scarf, Stretch { anchor, cursor })
  expect Fs.files.size == 2
}
