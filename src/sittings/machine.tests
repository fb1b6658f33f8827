// Helps the tests in this folder to run the real main, as processes on a simulated machine.
import unix { SignalKind }
import server/scenarios { HostProcess, read_file_bytes, start_command }
import ../cells { screen_after }
import ../main
import ../parcel { Parcel }

pub fn on_machine(scene: fn()) { scenarios.run(main.main, autostart: false, scene: scene) }

pub fn screen(program: HostProcess) -> Text { screen_after(program.terminal_output()).text() }

// Types the keys, after which the screen should show the text.
pub fn press(program: HostProcess, keys: Str, expected: Str) {
  program.type_text(keys)
  scenarios.wait(100ms)
  expect screen(program).contains(expected)
}

// Starts the program, which should show this row.
pub fn sit_down(arguments: Str, row: Int = 0) -> HostProcess {
  program = start_command(arguments, has_terminal: true)
  press(program, "", "Row {row},")
  program
}

pub fn knit(program: HostProcess, from: Int, to: Int) {
  press(program, ".".repeat(to - from), "Row {to},")
}

pub fn leave(program: HostProcess, keys: Str = "q", code: Int = 0) {
  program.type_text(keys)
  expect program.wait_for_exit(1s) == code
}

// Returns a program that took up `winter` at row 40, which its file still holds.
pub fn winter_at_row(row: Int) -> HostProcess {
  leave(sit_down("winter --seed 7"), ".".repeat(40) + "q")
  program = sit_down("winter", 40)
  knit(program, 40, row)
  program
}

pub type Stop = signal(SignalKind) | closed_terminal

pub fn each_stop() -> Stop {
  each(:closed_terminal, :signal(:term), :signal(:hup), :signal(:int), :signal(:quit))
}

pub fn stop(program: HostProcess, how: Stop) {
  match how {
    :signal(kind) => program.signal(kind)
    :closed_terminal => program.close_input()
  }
}

pub fn expect_refusal(name: Str, reason: Str) {
  expect scenarios.run_command(name)
    == scenarios.CommandResult { exit_code: 1, stderr: "scarf: {name}.scarf: {reason}\n" }
}

pub fn bytes_of(file: Str) -> List<u8> { read_file_bytes(file) else panic("there's no {file}") }

pub fn text_of(file: Str) -> Text { bytes_of(file).into_text() else panic("{file} isn't text") }

pub fn held_in(file: Str) -> Parcel { parcel.unpack(bytes_of(file)) }

pub fn row_in(file: Str) -> Int { held_in(file).circle.scarf.newest() }

pub fn file_names() -> List<Text> {
  scenarios.main_host().edit_disk(disk => disk.files.keys().sorted())
}

pub fn disk_changes() -> Int { scenarios.main_host().edit_disk(disk => disk.changes_tried) }

pub fn set_room(bytes: Int) {
  scenarios.main_host().edit_disk(disk => disk.free_bytes = bytes)
}
