// Helpers for tests that run the real main on a simulated machine.
import server/scenarios { CommandResult, main_host, read_file_bytes, run_command, write_file }

// Runs statements against the store fw, and returns what they print.
pub fn ok(statements: Str, options: Str = "") -> Text {
  outcome = run_command("fw {options}", input: statements)
  expect outcome.stderr == "" and outcome.exit_code == 0
  outcome.stdout
}

pub fn failure(exit_code: Int, message: Str) -> CommandResult {
  CommandResult { exit_code, stderr: "rulehist: {message}\n" }
}

pub fn lines(texts: [Str]) -> Text { texts.map(text => "{text}\n").join("") }

// The names and contents of a folder's files.
pub fn files_in(folder: Str) -> List<(Text, List<u8>)> {
  paths = main_host().edit_disk(disk => disk.files.keys())
  paths
    .filter(path => path.starts_with("{folder}/"))
    .sorted()
    .map(path => ("{path.trim_prefix("{folder}/")}", read_file_bytes(path) else panic("no file")))
}

pub fn copy_folder(from: Str, to: Str) {
  for (name, contents) in files_in(from) { write_file("{to}/{name}", contents) }
}
