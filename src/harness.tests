// Runs the real main on a simulated machine, for the tests of whole commands.
import server/scenarios { CommandResult, run_command, start_command }
import ./main

// Each is a path and its text.
pub type Files = List<(Text, Text)>

// The machine's disk starts with these files.
pub fn with_tool(files: Files, scene: fn()) {
  on_disk = files.map(((path, text)) => (path[..], text.bytes))
  scenarios.run(main.main, autostart: false, files: on_disk, scene)
}

// Returns what a command prints, and expects it to succeed.
pub fn output_of(command: Str) -> Text {
  ran = run_command(command)
  expect ran.exit_code == 0
  ran.stdout
}

pub fn failure(exit_code: Int, message: Str) -> CommandResult {
  CommandResult { exit_code, stderr: "hotsplit: {message}\n" }
}

pub fn exit_code_without_output(command: Str) -> Int {
  process = start_command(command)
  process.close_output()
  process.wait_for_exit(1m) else panic("a command ends")
}

// Runs a command until the first thing that it prints is lost, and expects it to say so.
pub fn lose_output(command: Str) { expect exit_code_without_output(command) == 4 }
