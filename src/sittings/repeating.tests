// Asking for a stretch more than once, on the screen and in the file that's saved.
import server/scenarios { HostProcess }
import ../key_codes { down, end, escape, up }
import ./machine {
  disk_changes, file_names, knit, on_machine, press, screen, set_room, sit_down, text_of,
}

fn cast_on_and_knit_60() -> HostProcess {
  program = sit_down("winter --seed 7")
  knit(program, 0, 60)
  program
}

// Picks these rows of a scarf that has 60. No count should be shown yet.
fn pick(program: HostProcess, first: Int, last: Int) {
  press(program, "s{down.repeat(60 - last)}m{down.repeat(last - first)}", "Rows {first} to {last} ")
  expect not screen(program).contains("in all")
}

// Returns what's between the panel's borders, as one line.
fn panel_words(program: HostProcess) -> Text {
  shown = screen(program)
  inside = shown.lines().map(line => line.cut_text("│").1 else "").join(" ")
  inside.replace("│", " ").words().list().join(" ")
}

test "a count shows in the panel, the first line, the repeat line and the name" with scenarios {
  on_machine(() => {
    program = cast_on_and_knit_60()
    pick(program, 35, 50)
    press(program, "\r", "Saved as scarf-35-50.txt")
    repeat = "Repeat rows 1 to 16 until you have knitted them 20 times (320 rows in all)."
    expected = text_of("scarf-35-50.txt")
      .replace("rows 35 to 50\n", "rows 35 to 50, 20 times\n")
      .replace("Bind off", "{repeat}\nBind off")

    for name in ["scarf-35-50-x20.txt", "scarf-35-50-x20.2.txt"] {
      pick(program, 35, 50)
      press(program, ">".repeat(19), "20 times, 320 rows in all")
      expect screen(program).contains("Rows 35 to 50 (16 rows)")
      press(program, "\r", "Saved as {name}")
      expect text_of(name) == expected
    }
  })
}

test "two rows are repeated just before the bind-off" with scenarios {
  on_machine(() => {
    program = cast_on_and_knit_60()
    pick(program, 55, 56)
    press(program, ">\r", "Saved as scarf-55-56-x2.txt")
    expect text_of("scarf-55-56-x2.txt").ends_with("""
      Cast on 29 stitches.
      Row 1 (RS): in gold, k29. [uses 29, leaves 29]
      Row 2 (WS): in red, p29. [uses 29, leaves 29]
      Repeat rows 1 to 2 until you have knitted them 2 times (4 rows in all).
      Bind off 29 stitches.

      """)
  })
}

test "the count stays when an end is moved or marked" with scenarios {
  on_machine(() => {
    program = cast_on_and_knit_60()
    press(program, "s>>>>{down}{down}m{end}", "Rows 1 to 58 (58 rows)")
    expect screen(program).contains("5 times, 290 rows in all")
    press(program, "\r", "Saved as scarf-1-58-x5.txt")
    expect text_of("scarf-1-58-x5.txt")
      .contains("\nRepeat rows 1 to 58 until you have knitted them 5 times (290 rows in all).\n")
  })
}

test "the count stops at 99 and at 1, where it leaves no trace" with scenarios {
  on_machine(() => {
    program = cast_on_and_knit_60()
    pick(program, 55, 58)
    press(program, ">".repeat(120), "99 times, 396 rows in all")
    press(program, "<", "98 times, 392 rows in all")
    press(program, "<".repeat(120), "Rows 55 to 58 (4 rows)")
    expect not screen(program).contains("in all")
    press(program, "\r", "Saved as scarf-55-58.txt")

    // Nothing here mentions a count.
    expect text_of("scarf-55-58.txt") == """
      The Endless Valley Scarf, rows 55 to 58

      Yarn: red, gold
      Knit flat, and turn after each row. RS is the right side, and WS the wrong side.
      Carry an idle color loosely along the wrong side, or cut it and join it again.
      Each row ends with how many stitches it uses, and how many it leaves.

        k     knit
        p     purl
        MBp   bobble: purl, yarn over and purl into one stitch; turn; knit three; turn; purl three together; push it to the right side

      Cast on 29 stitches.
      Row 1 (RS): in gold, k29. [uses 29, leaves 29]
      Row 2 (WS): in red, p29. [uses 29, leaves 29]
      Row 3 (RS): in gold, k29. [uses 29, leaves 29]
      Row 4 (WS): in red, p2; in gold, MBp; in red, p3; in gold, MBp; in red, p3; in gold, MBp; in red, p3; in gold, MBp; in red, p3; in gold, MBp; in red, p3; in gold, MBp; in red, p3; in gold, MBp; in red, p2. [uses 29, leaves 29]
      Bind off 29 stitches.

      """
  })
}

test "Esc drops the count, which never touched a knitter's turn" with scenarios {
  on_machine(() => {
    program = cast_on_and_knit_60()
    scenarios.wait(30s)
    before = disk_changes()
    pick(program, 55, 58)
    press(program, ">>", "3 times, 12 rows in all")
    press(program, escape, "Ada, 20 rows a turn")
    scenarios.wait(30s)
    expect disk_changes() == before and file_names() == ["winter.scarf"]

    pick(program, 55, 58)
    press(program, escape, "Ada, 20 rows a turn")
    press(program, ">", "Ada, 21 rows a turn")
  })
}

test "the count stays after a save has failed" with scenarios {
  on_machine(() => {
    program = cast_on_and_knit_60()
    pick(program, 35, 50)
    set_room(0)
    press(program, ">>\r", "Not saved")
    expect screen(program).contains("3 times, 48 rows in all")
    set_room(1 << 20)
    press(program, "\r", "Saved as scarf-35-50-x3.txt")
    expect file_names() == ["scarf-35-50-x3.txt", "winter.scarf"]
  })
}

test "the panel says why a stretch can't be repeated, until an end is moved to where it can"
    with scenarios {
  on_machine(() => {
    program = sit_down("--seed 7")
    knit(program, 0, 7)
    press(program, "s>{end}", "2 times, 14 rows in all")
    expect panel_words(program).contains("Can't repeat rows that start 29 wide and end 30 wide.")
    press(program, "{up}{up}", "2 times, 10 rows in all")
    expect panel_words(program).contains("Can't repeat an odd number of rows.")
    press(program, down, "2 times, 12 rows in all")
    expect not screen(program).contains("Can't")
    press(program, "\r", "Saved as scarf-2-7-x2.txt")
    expect file_names() == ["scarf-2-7-x2.txt"]
  })
}

test "the picking screen fits 80 by 24 with a name, a count and a warning" with scenarios {
  on_machine(() => {
    program = cast_on_and_knit_60()
    press(program, "s]" + ">".repeat(98), "99 times, 5,940 rows in all")
    for shown in [
      "end 30 wide.",
      "Home End   newest, oldest",
      "winter",
      "Row 60, 30 wide",
      "< fewer times  > more times  Enter save  Esc cancel",
    ] {
      expect screen(program).contains(shown)
    }
  })
}
