// Somebody puts another folder in the store's place while a run is under way.
import io
import sim
import server/scenarios { CommandResult, main_host, run_command }
import ./commands { copy_folder, lines, ok }
import ./main

// This is more file operations than one run makes.
const last_operation = 130

fn ok_in(folder: Str, statements: Str) -> Text {
  outcome = run_command("{folder} --baseline-every 2", input: statements)
  expect outcome.stderr == "" and outcome.exit_code == 0
  outcome.stdout
}

fn swap_folders() {
  main_host().run_function(() => {
    io.rename("fw", "old")
    io.rename("new", "fw")
  })
}

test "a restore doesn't erase the versions of a newer copy that's put in place meanwhile"
    with scenarios {
  scenarios.run(main.main, autostart: false, () => {
    expect run_command("fw init") == CommandResult {}
    _ = ok("insert allow; publish")
    copy_folder("fw", "new")
    _ = ok_in("new", "insert block first; publish; delete r1; publish")
    history = ok_in("new", "versions")

    operation = each(1..=last_operation)
    (_, swapped) = sim.pause_at_file_operation(
      operation,
      5s,
      () => run_command("fw restore v0"),
      _ => swap_folders(),
    )

    if operation == last_operation { expect swapped is none }  // So no operation was left out.
    if swapped is none { return }
    expect ok("versions").starts_with(history)
    expect ok("list at v3") == lines(["v3: 1 rule", "1 r2 block from any to any port any"])
  })
}
