// Helpers for tests that run the real main on a simulated machine.
import server/scenarios { CommandResult, run_command }

// Runs statements against the store fw, and returns what they print.
pub fn ok(statements: Str, options: Str = "") -> Text {
  outcome = run_command("fw {options}", input: statements)
  expect outcome.stderr == "" and outcome.exit_code == 0
  outcome.stdout
}

pub fn failure(exit_code: Int, message: Str) -> CommandResult {
  CommandResult { exit_code, stderr: "rulehist: {message}\n" }
}

pub fn lines(texts: [Str]) -> Text { texts.map(text => "{text}\n").join("") }
