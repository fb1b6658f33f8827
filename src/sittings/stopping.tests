// Signals, a closed terminal and Ctrl-C, on disks that work, are slow, hang or fail.
import unix { SignalKind }
import server/scenarios { DiskFault, HostProcess }
import ../key_codes { ctrl_c, ctrl_z }
import ./machine {
  each_stop, file_names, knit, leave, on_machine, row_in, set_room, sit_down, stop, winter_at_row,
}

fn each_disk() -> DiskFault {
  each(:ok, :slow(3s), :slow(9s), :stalled("."), :full, :error, :error_after(2))
}

// The program has to end within two minutes, with its newest row in the file or one line that says
// why not. A disk that works within a minute has to be waited for.
fn expect_put_away_or_told(program: HostProcess, disk: DiskFault) {
  if disk is :stalled(_) { expect program.wait_for_exit(60s) is none }
  expect program.wait_for_exit(60s) is not none
  scenarios.set_disk_fault(:ok)
  if disk is :ok | :slow(_) {
    expect program.stderr() == "" and row_in("winter.scarf") == 50
  } else {
    expect program.stderr().starts_with("scarf: Not put away: ")
      and program.stderr().count("\n") == 1
    expect row_in("winter.scarf") is 40 | 50
  }
}

test "a scarf is put away when the program is told to stop, or its terminal closes" with scenarios {
  on_machine(() => {
    program = sit_down("winter")
    knit(program, 0, 10)
    stop(program, each_stop())
    expect program.wait_for_exit(1s) is not none and row_in("winter.scarf") == 10
  })
}

test "a slow disk gets the time that it needs when the program is stopped" with scenarios {
  on_machine(() => {
    program = winter_at_row(50)
    scenarios.set_disk_fault(:slow(each(3s, 2s)))
    signal: SignalKind = each(:term, :hup)
    program.signal(signal)
    expect program.wait_for_exit(20s) == 128 + signal.number and program.stderr() == ""
    expect file_names() == ["winter.scarf"] and row_in("winter.scarf") == 50
  })
}

test "a disk that doesn't finish is given up on after a minute or more, and it says so"
    with scenarios {
  on_machine(() => {
    program = winter_at_row(50)
    scenarios.set_disk_fault(:stalled("winter.scarf"))
    program.signal(:term)
    expect program.wait_for_exit(60s) is none and program.stderr() == ""
    expect program.wait_for_exit(60s) == 143
    expect program.stderr() == "scarf: Not put away: the disk didn't finish in 75 seconds\n"
    scenarios.set_disk_fault(:ok)
    expect row_in("winter.scarf") is 40 | 50
  })
}

test "whatever the disk does, a program that's stopped puts its newest row away or says so"
    with scenarios {
  set_time_limit(120s)
  on_machine(() => {
    program = winter_at_row(50)
    disk = each_disk()
    scenarios.set_disk_fault(disk, checks_next_run: false)
    stop(program, each_stop())

    // The user may grow impatient.
    if each(false, true) {
      scenarios.wait(500ms)
      for kind in [SignalKind.int, :term, :hup, :quit] { program.signal(kind) }
    }

    expect_put_away_or_told(program, disk)
  })
}

test "the same goes for one that's stopped while it's already waiting for the disk" with scenarios {
  set_time_limit(120s)
  on_machine(() => {
    program = winter_at_row(50)
    disk = each_disk()
    scenarios.set_disk_fault(disk, checks_next_run: false)
    match each("timer", "q", ctrl_c, ctrl_z, "s\r") {
      "timer" => scenarios.wait(20s)
      keys => program.type_text(keys)
    }

    scenarios.wait(500ms)
    program.signal(:term)
    expect_put_away_or_told(program, disk)
  })
}

test "q and Ctrl-C wait for the disk for as long as it takes" with scenarios {
  on_machine(() => {
    program = winter_at_row(50)
    scenarios.set_disk_fault(:stalled("."))
    (key, code) = each(("q", 0), (ctrl_c, 130))
    program.type_text(key)
    expect program.wait_for_exit(10m) is none
    scenarios.set_disk_fault(:ok)
    expect program.wait_for_exit(1s) == code and row_in("winter.scarf") == 50
  })
}

test "it says so on standard error if the scarf can't be put away on the way out" with scenarios {
  on_machine(() => {
    program = sit_down("winter")
    knit(program, 0, 5)
    set_room(0)
    leave(program, ctrl_c, 130)
    expect program.stderr() == "scarf: Not put away: the disk is full\n"
    expect row_in("winter.scarf") == 0 and file_names() == ["winter.scarf"]
  })
}
