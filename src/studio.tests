// Runs the real main on a simulated machine, with the sample catalog and a shot in knee.shot.
import extra/tui
import server/scenarios { HostProcess, read_file, run_command, write_file }
import ./main as picker
import ./samples

// The vein's only model has this nerve in it.
pub const popliteal = "include Popliteal artery (left) | include Popliteal vein (left)"
  + " | exclude Tibial nerve (left)"

pub fn in_studio(scene: fn()) {
  scenarios.run(picker.main, autostart: false, () => {
    write_file("studio/structures.csv", samples.structures_csv)
    write_file("studio/models.csv", samples.models_csv)
    scene()
  })
}

// Returns a file's text, from its lines with " | " between them.
pub fn text_of(lines: Str) -> Text { lines.replace(" | ", "\n") + "\n" }

pub fn write_shot(lines: Str) { write_file("knee.shot", text_of(lines)) }

pub fn expect_shot(lines: Str) { expect read_file("knee.shot") == text_of(lines) }

pub fn start(arguments: Str = "studio knee.shot") -> HostProcess {
  process = scenarios.start_command(arguments, has_piped_output: true, has_terminal: true)
  scenarios.wait(1s)
  process
}

// Returns the text on the screen after these keys.
pub fn press(process: HostProcess, keys: Str) -> Text {
  process.type_text(keys)
  scenarios.wait(1s)
  var pane = tui.Pane.new(80, 24, 0)
  _ = pane.push(process.terminal_output().bytes)
  pane.frame(0).text()
}

// Presses keys that should end the program, and returns what it printed.
pub fn finish(process: HostProcess, keys: Str, exit_code: Int = 0) -> Text {
  process.type_text(keys)
  expect process.wait_for_exit(1s) == exit_code
  process.stdout()
}

pub fn printed() -> Text {
  ended = run_command("studio knee.shot --print")
  expect ended.exit_code == 0 and ended.stderr == ""
  ended.stdout
}

// Runs a command that should be refused, and returns why it was.
pub fn refusal(arguments: Str) -> Text {
  ended = run_command(arguments)
  expect ended.exit_code == 2 and ended.stdout == ""
  ended.stderr
}

// Presses keys that should leave the picker open, with this message and nothing printed.
pub fn expect_refused(process: HostProcess, keys: Str, message: Str) {
  expect press(process, keys).contains(message)
  expect process.exit_code() is none and process.stdout() == ""
}
