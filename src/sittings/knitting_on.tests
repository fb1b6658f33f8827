// What happens in the middle of a sitting: putting away on a timer, Ctrl-Z and resizing.
import server/scenarios { HostProcess }
import ../cells { screen_after }
import ../key_codes { ctrl_z }
import ./machine {
  disk_changes, knit, leave, on_machine, press, row_in, screen, set_room, sit_down, winter_at_row,
}

// Resizes the terminal, and returns what it then shows.
fn resize(program: HostProcess, columns: Int, lines: Int) -> Text {
  drawn = program.terminal_output().size
  program.resize(columns, lines)
  scenarios.wait(100ms)
  screen_after(program.terminal_output().bytes[drawn..], columns, lines).text()
}

test "a change outlasts a kill or a power cut 30 seconds later, paused or not" with scenarios {
  on_machine(() => {
    program = sit_down("winter")
    knit(program, 0, 50)
    is_knitting = each(false, true)
    if is_knitting { press(program, "-- ", "dozy") }
    scenarios.wait(30s)
    if each(false, true) { program.signal(:kill) } else { scenarios.power_loss() }

    row = row_in("winter.scarf")
    expect if is_knitting { row > 50 } else { row == 50 }
    leave(sit_down("winter", row))
  })
}

test "a scarf that's left paused isn't written again" with scenarios {
  on_machine(() => {
    program = sit_down("winter")
    knit(program, 0, 5)
    scenarios.wait(30s)
    before = disk_changes()
    scenarios.wait(90s)
    leave(program)
    expect disk_changes() == before
  })
}

test "a failure is shown until a try succeeds, and the knitting goes on" with scenarios {
  on_machine(() => {
    program = sit_down("winter")
    set_room(0)
    press(program, "--", "dozy")
    scenarios.wait(30s)
    expect screen(program).contains("Not put away: the disk is full")
    press(program, " s\r", "Not saved")
    scenarios.wait(30s)
    expect screen(program).contains("Not put away: the disk is full")
    expect screen(program).contains("Row 25,") and row_in("winter.scarf") == 0

    set_room(1 << 20)
    scenarios.wait(30s)
    expect not screen(program).contains("Not put away") and row_in("winter.scarf") == 25
  })
}

test "the keys work while a slow disk takes the scarf" with scenarios {
  on_machine(() => {
    program = sit_down("winter")
    scenarios.set_disk_fault(:slow(3s))
    for row in 0..60 {
      knit(program, row, row + 1)
      scenarios.wait(400ms)
    }

    expect row_in("winter.scarf") > 0
  })
}

test "a scarf is put away before the program is suspended" with scenarios {
  on_machine(() => {
    program = sit_down("winter")
    press(program, "...{ctrl_z}", "")
    expect row_in("winter.scarf") == 3
  })
}

test "after Ctrl-Z, the screen comes back by itself and the knitting goes on" with scenarios {
  on_machine(() => {
    program = winter_at_row(45)
    before = screen(program)
    press(program, ctrl_z, "")
    expect screen(program).is_blank() and row_in("winter.scarf") == 45

    program.signal(:cont)
    scenarios.wait(100ms)
    expect screen(program) == before
    leave(program, ".q")
    expect row_in("winter.scarf") == 46
  })
}

test "the screen is drawn afresh when the terminal is resized" with scenarios {
  on_machine(() => {
    program = winter_at_row(40)
    at_first = screen(program)
    wide = resize(program, 120, 30)
    expect wide.lines()[28].starts_with("Row 40, 35 wide, paused")
    expect wide.lines()[3].words().has(`\/`.repeat(35))
    expect resize(program, 80, 24) == at_first
  })
}
