// The question that q asks, when the scarf has no name or couldn't be put away.
import server/scenarios { write_file }
import ../key_codes { ctrl_c, escape }
import ./machine {
  bytes_of, disk_changes, file_names, knit, leave, on_machine, press, row_in, screen, set_room,
  sit_down, winter_at_row,
}

test "without a name, y puts the scarf away under a free one, and prints it" with scenarios {
  on_machine(() => {
    write_file("valley.scarf", "my notes")
    program = sit_down("")
    knit(program, 0, 12)
    press(program, "q", "Put the scarf away")
    press(program, escape, "q quit")
    expect screen(program).contains("Row 12,")
    leave(program, "qy")
    expect program.stdout().contains("The scarf is in valley-2.scarf")
    leave(sit_down("valley-2.scarf", 12))
    expect bytes_of("valley.scarf") == "my notes"
  })
}

test "without a name, nothing is written unasked" with scenarios {
  on_machine(() => {
    before = disk_changes()
    program = sit_down("")
    knit(program, 0, 12)
    scenarios.wait(60s)
    match each(0..4) {
      0 => leave(program, "qn")
      1 => leave(program, ctrl_c, 130)
      2 => leave(program, "q{ctrl_c}", 130)
      else => program.signal(:term)
    }

    expect program.wait_for_exit(1s) is not none and disk_changes() == before
  })
}

test "if q or y fails, the program stays open and asks, and y tries again" with scenarios {
  on_machine(() => {
    (name, keys, file) = each(("winter", "q", "winter.scarf"), ("", "qy", "valley.scarf"))
    if name != "" { leave(sit_down(name), ".".repeat(40) + "q") }
    program = sit_down(name, if name == "" { 0 } else { 40 })
    set_room(0)
    press(program, ".".repeat(if name == "" { 45 } else { 5 }), "Row 45,")
    press(program, keys, "Not put away: the disk is full. Try again?")
    press(program, "y", "Try again?")
    expect if name == "" { file_names().is_empty() } else { row_in(file) == 40 }

    // By now a named scarf may have been put away by itself.
    set_room(1 << 20)
    scenarios.wait(each(1s, 30s))
    leave(program, "y")
    expect program.stderr() == "" and file_names() == [file]
    leave(sit_down(file, 45))
  })
}

test "if a try succeeds while q's question is open, it asks only whether to quit" with scenarios {
  on_machine(() => {
    program = winter_at_row(45)
    set_room(0)
    press(program, "q", "Try again?")
    set_room(1 << 20)
    scenarios.wait(30s)
    expect screen(program).contains("The scarf has been put away now. Quit?")
    expect screen(program).contains("y quit  Esc back")
    expect not screen(program).contains("Not put away") and row_in("winter.scarf") == 45
    leave(program, "y")
  })
}

test "after q has failed, Esc goes back, and n quits without another try" with scenarios {
  on_machine(() => {
    program = sit_down("winter")
    set_room(0)
    press(program, ".q", "Try again?")
    press(program, escape, "q quit")
    press(program, ".", "Not put away")
    press(program, "q", "Try again?")
    set_room(1 << 20)
    leave(program, "n")
    expect row_in("winter.scarf") == 0 and program.stderr().contains("Not put away")
  })
}

test "a scarf with no name isn't written after y has failed and been taken back" with scenarios {
  on_machine(() => {
    program = sit_down("")
    set_room(0)
    press(program, ".qy", "Try again?")
    press(program, escape, "q quit")
    set_room(1 << 20)
    scenarios.wait(60s)
    expect screen(program).contains("Not put away") and file_names().is_empty()
  })
}
