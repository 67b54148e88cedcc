// Runs the real main on a simulated machine, for src/main.tests and the tests in this folder.

import io
import server/scenarios { CommandResult, read_file_bytes, run_command }
import ../main
import ./samples { sample }

// Runs a test on a machine that has no files.
pub fn with_machine(scene: fn()) { scenarios.run(main.main, autostart: false, () => scene()) }

// Runs a test on a machine that has the sample as `in`, and its archive as `a`.
pub fn with_tool(scene: fn()) {
  scenarios.run(main.main, autostart: false, files: [("in", sample)], () => {
    expect run_command("pack in -o a --grid 0.1 --stretch 2") == CommandResult {}
    scene()
  })
}

pub fn bytes_of(path: Str) -> List<u8> { read_file_bytes(path) else panic("the test wrote it") }

pub fn file_names() -> List<Text> {
  scenarios.main_host().run_function(() => io.list_names(".") catch _ { panic("it's a folder") })
}

pub fn refusal(exit_code: Int, message: Str) -> CommandResult {
  CommandResult { exit_code, stderr: "ptq: {message}\n" }
}

pub fn as_damaged() -> CommandResult { refusal(1, "the archive is damaged or cut short") }

pub fn left_out(number: Int) -> CommandResult {
  CommandResult { stderr: "ptq: frame {number} is unfinished, so it was left out\n" }
}

pub const incomplete =
  "ERROR: this dump is incomplete, since ptq couldn't read all of its archive\n"

pub fn after_incomplete(frame: Int) -> CommandResult {
  refusal(1, "frame {frame}: the dump is incomplete, since unpack couldn't read all of its archive")
}

pub const unknown_time_step =
  "its time step is missing, or isn't a whole number that fits in 64 bits"

pub fn expect_append_refused(arguments: Str, input: Str, expected: CommandResult) {
  (names, before) = (file_names(), bytes_of("a"))
  expect run_command("append {arguments}", input: input) == expected
  expect file_names() == names and bytes_of("a") == before
}

// Starts a command that then waits for its input.
pub fn start_waiting(command: Str) -> scenarios.HostProcess {
  process = scenarios.start_command(command)
  expect process.wait_for_exit(100ms) is none
  process
}

pub fn finish(process: scenarios.HostProcess, input: Str) -> CommandResult {
  process.type_text(input)
  process.close_input()
  exit_code = process.wait_for_exit(5s) else panic("it should have ended")
  CommandResult { exit_code, stdout: process.stdout(), stderr: process.stderr() }
}
