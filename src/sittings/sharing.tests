// Other programs that ask for the scarf's file, keep it busy, change it or replace it.
import file_details
import io
import sim
import system
import tasks
import server/scenarios { HostProcess, write_file }
import ../key_codes { ctrl_c, ctrl_z }
import ./machine {
  bytes_of, each_stop, expect_refusal, file_names, knit, leave, on_machine, row_in, screen,
  sit_down, stop, winter_at_row,
}

// Putting a scarf away takes fewer file operations than this.
const last_step = 60

// Has the test run once for each file operation that the program makes during `wait`. The program
// is held just before that one, for `hold` at most, while `intrude` runs. Returns false in the runs
// that are left over, where `wait` ends first.
fn intrude_at_each_step(hold: Duration, wait: concurrent fn(), intrude: concurrent fn()) -> Bool {
  step = each(1..=last_step)
  (_, intrusion) = sim.pause_at_file_operation(step, hold, wait, _ => intrude())
  if step == last_step { expect intrusion is none }
  intrusion is not none
}

// The fake disk keeps a removed file that's still open, or not synced, under a name with a NUL.
fn listed_names() -> List<Text> { file_names().filter(name => not name.starts_with("\x00")) }

// Ends the program in one of all the ways that put the scarf away, or has it do so and go on.
fn ask_to_put_away(program: HostProcess) {
  match each("q", ctrl_c, ctrl_z, "timer", "stop") {
    "timer" => scenarios.wait(19800ms)
    "stop" => stop(program, each_stop())
    key => program.type_text(key)
  }
}

// Has the file open for writing, as a second program does for a moment, and as any other might.
fn keep_busy(time: Duration) {
  scenarios.main_host().run_function(() => {
    _file = io.open_to_write("winter.scarf", create: false)
    _ = tasks.sleep(time)
  })
}

test "a second program is refused, however often the first has put the scarf away" with scenarios {
  on_machine(() => {
    program = sit_down("winter")
    for row in 0..3 {
      expect_refusal("winter", "another program has it open")
      knit(program, row, row + 1)
      scenarios.wait(30s)
      expect row_in("winter.scarf") == row + 1
    }

    leave(sit_down("spring"))
    leave(program)
    leave(sit_down("winter", 3))
  })
}

test "a second program is refused at every step of putting the scarf away" with scenarios {
  set_time_limit(120s)
  on_machine(() => {
    program = sit_down("winter")
    knit(program, 0, 1)
    _ = intrude_at_each_step(
      1s,
      () => scenarios.wait(30s),
      () => expect_refusal("winter", "another program has it open"),
    )

    expect row_in("winter.scarf") == 1 and file_names() == ["winter.scarf"]
  })
}

test "a file that's busy for under 5 seconds never keeps the scarf from being put away"
    with scenarios {
  set_time_limit(120s)
  on_machine(() => {
    program = winter_at_row(50)
    scenarios.set_disk_fault(each(:ok, :slow(2s)), optional: true)
    ask_to_put_away(program)
    keep_busy(each(300ms, 4999ms))
    scenarios.wait(12s)
    expect row_in("winter.scarf") == 50 and file_names() == ["winter.scarf"]
    expect program.stderr() == "" and not program.terminal_output().contains("Not put away")
  })
}

test "a file that becomes busy at any step doesn't keep the scarf from being put away"
    with scenarios {
  set_time_limit(120s)
  on_machine(() => {
    program = winter_at_row(50)
    program.signal(:term)
    _ = intrude_at_each_step(
      1ms,
      () => { expect program.wait_for_exit(10s) == 143 },
      () => keep_busy(4990ms),
    )

    expect program.stderr() == ""
    expect row_in("winter.scarf") == 50 and listed_names() == ["winter.scarf"]
  })
}

test "a file that stays busy is reported" with scenarios {
  on_machine(() => {
    program = winter_at_row(50)
    program.signal(:term)
    keep_busy(7s)
    expect program.exit_code() == 143 and program.stderr() == "scarf: Not put away: it's busy\n"
    expect row_in("winter.scarf") == 40 and listed_names() == ["winter.scarf"]
  })
}

test "a scarf whose file is copied over goes to the next name, which is printed" with scenarios {
  on_machine(() => {
    leave(sit_down("other"))
    program = sit_down("winter")
    knit(program, 0, 40)
    write_file("winter.scarf", bytes_of("other.scarf"))
    knit(program, 40, 45)
    leave(program)
    expect program.stdout().contains("The scarf is in winter-2.scarf")
    expect bytes_of("winter.scarf") == bytes_of("other.scarf")
    leave(sit_down("winter-2", 45))
  })
}

test "the next free name adds a number to a name that ends in one" with scenarios {
  on_machine(() => {
    program = sit_down("winter-2")
    knit(program, 0, 10)
    write_file("winter-2.scarf", "my notes")
    leave(program)
    expect program.stdout().contains("The scarf is in winter-2-2.scarf")
    leave(sit_down("winter-2-2", 10))
    expect bytes_of("winter-2.scarf") == "my notes"
  })
}

test "a file that's replaced by an exact copy of itself is no longer the scarf's" with scenarios {
  on_machine(() => {
    program = winter_at_row(45)
    scenarios.main_host().run_function(() => io.save("winter.scarf", io.read("winter.scarf")))
    leave(program)
    expect program.stdout().contains("The scarf is in winter-2.scarf")
    expect row_in("winter-2.scarf") == 45 and row_in("winter.scarf") == 40
  })
}

test "a file that's touched or given another mode is still the scarf's, and keeps that mode"
    with scenarios {
  on_machine(() => {
    program = winter_at_row(45)
    scenarios.main_host().run_function(() => {
      later = system.FileTime.of(Clock.now() + 1h)
      file_details.set_times("winter.scarf", later, later)
      file_details.chmod("winter.scarf", 0o600)
    })

    leave(program)
    expect file_names() == ["winter.scarf"] and row_in("winter.scarf") == 45
    scenarios.main_host().run_function(() => {
      expect file_details.metadata("winter.scarf", follow: false)?.mode == 0o600
    })
  })
}

test "a file that arrives at any step of putting the scarf away is left alone" with scenarios {
  set_time_limit(120s)
  on_machine(() => {
    program = sit_down("winter")
    knit(program, 0, 1)
    has_arrived = intrude_at_each_step(
      1s,
      () => scenarios.wait(30s),
      () => write_file("winter.scarf", "my notes"),
    )

    if not has_arrived { return }
    scenarios.wait(30s)
    expect screen(program).contains("winter-2") and row_in("winter-2.scarf") == 1
    expect bytes_of("winter.scarf") == "my notes"
  })
}
