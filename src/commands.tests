// Helpers for tests that run the real main on a simulated machine.
import sim
import server/scenarios { CommandResult, main_host, read_file_bytes, run_command, write_file }

// With this, every publication writes a baseline.
pub const with_baseline = "--baseline-every 1"

pub fn init(folder: Str) { expect run_command("{folder} init") == CommandResult {} }

// Runs statements that have to succeed without a warning, and returns what they print.
pub fn ok(statements: Str, options: Str = "", folder: Str = "fw") -> Text {
  outcome = run_command("{folder} {options}", input: statements)
  expect outcome.stderr == "" and outcome.exit_code == 0
  outcome.stdout
}

pub fn failure(exit_code: Int, message: Str) -> CommandResult {
  CommandResult { exit_code, stderr: "rulehist: {message}\n" }
}

pub fn lines(texts: [Str]) -> Text { texts.map(text => "{text}\n").join("") }

// The first line of a query's answer.
pub fn heading(query: Str) -> Text { ok(query).lines()[0] }

pub fn time_of(version: Int) -> Text {
  ok("versions").lines()[version - 1].words().get(1) else panic("no time")
}

pub fn bytes_of(path: Str) -> List<u8> { read_file_bytes(path) else panic("no such file") }

// The contents of a folder's files, in the order of their names.
pub fn files_in(folder: Str) -> Map<Text, List<u8>> {
  paths = main_host().edit_disk(disk => disk.files.keys())
  inside = paths.filter(path => path.starts_with("{folder}/")).sorted()
  Map.of(inside, path => ("{path.trim_prefix("{folder}/")}", bytes_of(path)))
}

pub fn copy_folder(from: Str, to: Str) {
  for name, contents in files_in(from) { write_file("{to}/{name}", contents) }
}

// This is more file operations than any run that's paused makes.
const last_operation = 130

// Repeats the test for each of `run`'s file operations, and calls `meanwhile` with the process
// that's paused just before it. The second result is none if `run` ended first.
pub fn pause_at_each_operation<A: Owned, B: Owned>(
  run: concurrent fn() -> A,
  meanwhile: concurrent fn(Int) -> B,
) -> (A, B?) {
  operation = each(1..=last_operation)
  results = sim.pause_at_file_operation(operation, 5s, run, meanwhile)
  if operation == last_operation { expect results.1 is none }  // So no operation was left out.
  results
}
