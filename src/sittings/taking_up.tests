// Casting a scarf on and taking it up again, and the names and files that are refused.
import server/scenarios { write_file }
import ../key_codes { ctrl_c, down, right, up }
import ./machine {
  bytes_of, disk_changes, expect_refusal, file_names, held_in, knit, leave, on_machine, press,
  row_in, screen, set_room, sit_down,
}

// An earlier build wrote this, for `winter --seed 7` at row 40. Scarves that people have put away
// are like it, so never make it afresh.
const winter_40: [u8] = embed "winter-40.scarf"

test "a named scarf is there at once, and is taken up where it was left" with scenarios {
  on_machine(() => {
    first = sit_down("winter --seed 7")
    expect row_in("winter.scarf") == 0
    knit(first, 0, 25)
    leave(first)
    expect not first.stdout().contains("winter.scarf")

    second = sit_down("winter.scarf", 25)
    expect screen(second).contains("winter") and screen(second).contains("Row 25, 33 wide, paused")
    expect screen(second).contains("purple ━") and held_in("winter.scarf").circle.holder == 1
    knit(second, 25, 35)
    expect screen(second).contains("Row 35, 35 wide")
    leave(second)

    circle = held_in("winter.scarf").circle
    expect circle.scarf.rows[26..35].all(row => row.stitches.all(made => made.dye is :pink))
    expect Set.of(circle.scarf.rows[35].stitches.map(made => made.dye.name))
      == Set.of(["blue", "cream"])
    expect circle.holder == 2 and circle.rows_done == 1

    before = disk_changes()
    leave(sit_down("winter", 35))
    expect disk_changes() == before and file_names() == ["winter.scarf"]
  })
}

test "a scarf that's put away three times gives the instructions of one that never was"
    with scenarios {
  on_machine(() => {
    unbroken = sit_down("--seed 7")
    knit(unbroken, 0, 600)
    press(unbroken, "s]]\r", "Saved as scarf-1-600.txt")
    leave(unbroken, ctrl_c, 130)

    for (from, to) in [(0, 25), (25, 34), (34, 300), (300, 600)] {
      program = sit_down("winter --seed {if from == 0 { 7 } else { 99 }}", from)
      knit(program, from, to)
      if to == 600 { press(program, "s]]\r", "Saved as scarf-1-600.2.txt") }
      leave(program)
    }

    expect bytes_of("scarf-1-600.txt") == bytes_of("scarf-1-600.2.txt")
  })
}

test "Ctrl-C in the editor keeps the habit as it was shown, and who's keeping the scarf"
    with scenarios {
  on_machine(() => {
    first = sit_down("winter")
    press(first, " {right}{right}l{up}{up}{up}\rk+\r{down}", "< pale >")
    press(first, right, "< deep >")
    leave(first, ctrl_c, 130)
    before = bytes_of("winter.scarf")
    expect held_in("winter.scarf").circle.knitters[2].habits[0].move.shade is :deep

    second = sit_down("winter")
    expect screen(second).contains("Cora, 10 rows a turn, kept")
    expect screen(second).contains("2 cross a pair after a gap")
    leave(second, "uq")
    expect bytes_of("winter.scarf") == before

    third = sit_down("winter")
    press(third, " ", "brisk")
    scenarios.wait(3100ms)
    leave(third)
    expect row_in("winter.scarf") >= 25 and held_in("winter.scarf").circle.holder == 2
  })
}

test "the same keys give the very file that an earlier build wrote" with scenarios {
  on_machine(() => {
    leave(sit_down("winter --seed 7"), " " + ".".repeat(40) + "q")
    expect bytes_of("winter.scarf") == winter_40 and winter_40.size == 2628
  })
}

test "an earlier build's file goes on like a scarf that was never put away" with scenarios {
  on_machine(() => {
    write_file("winter.scarf", winter_40)
    program = sit_down("winter", 40)
    knit(program, 40, 60)
    press(program, "s]\r", "Saved as scarf-1-60.txt")

    unbroken = sit_down("--seed 7")
    knit(unbroken, 0, 60)
    press(unbroken, "s]\r", "Saved as scarf-1-60.2.txt")
    expect bytes_of("scarf-1-60.txt") == bytes_of("scarf-1-60.2.txt")
  })
}

test "a file that isn't a whole scarf is refused, and left alone" with scenarios {
  on_machine(() => {
    leave(sit_down("good"), "...s]\rq")
    good = bytes_of("good.scarf")
    var changed = copy good
    changed[good.size / 2] ^= 1
    for (bad, reason) in [
      (List<u8>(), "it isn't a scarf"),
      (bytes_of("scarf-1-3.txt"), "it isn't a scarf"),
      (copy good[..good.size - 1], "it's cut short or damaged"),
      (changed, "it's cut short or damaged"),
    ] {
      write_file("bad.scarf", bad)
      expect_refusal("bad", reason)
      expect bytes_of("bad.scarf") == bad
    }
  })
}

test "a scarf that can't be read or made is refused" with scenarios {
  on_machine(() => {
    leave(sit_down("winter"))
    scenarios.main_host().edit_disk(disk => disk.denied = ["winter.scarf"])
    expect_refusal("winter", "access is denied")
    set_room(0)
    expect_refusal("spring", "the disk is full")
    expect file_names() == ["winter.scarf"]
  })
}

test "a name that's empty or has a slash is a usage error" with scenarios {
  on_machine(() => {
    expect scenarios.run_command(each("a/b", "./a", "a/", "''", ".scarf")).exit_code == 2
    expect file_names().is_empty()
  })
}
