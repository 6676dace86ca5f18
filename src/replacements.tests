// Somebody puts another folder in the store's place while a run is under way.
import file_details
import io
import sim
import server/scenarios { CommandResult, main_host, run_command, start_command, wait }
import server/scenarios { write_file }
import ./commands { copy_folder, failure, files_in, lines, ok }
import ./main

// This is more file operations than one run makes.
const last_operation = 130

const different_store =
  "the folder now holds a different store from the one that this run began with"

fn ok_in(folder: Str, statements: Str) -> Text {
  outcome = run_command("{folder} --baseline-every 2", input: statements)
  expect outcome.stderr == "" and outcome.exit_code == 0
  outcome.stdout
}

fn swap_folders() {
  main_host().run_function(() => {
    io.rename("fw", "old")
    io.rename("new", "fw")
  })
}

test "a restore doesn't erase the versions of a newer copy that's put in place meanwhile"
    with scenarios {
  scenarios.run(main.main, autostart: false, () => {
    expect run_command("fw init") == CommandResult {}
    _ = ok("insert allow; publish")
    copy_folder("fw", "new")
    _ = ok_in("new", "insert block first; publish; delete r1; publish")
    history = ok_in("new", "versions")

    operation = each(1..=last_operation)
    (_, swapped) = sim.pause_at_file_operation(
      operation,
      5s,
      () => run_command("fw restore v0"),
      _ => swap_folders(),
    )

    if operation == last_operation { expect swapped is none }  // So no operation was left out.
    if swapped is none { return }
    expect ok("versions").starts_with(history)
    expect ok("list at v3") == lines(["v3: 1 rule", "1 r2 block from any to any port any"])
  })
}

table Run | arguments: Str {
  init    | "init"
  publish | "--baseline-every 1 'delete r1; publish'"
  restore | "restore v0"
  query   | "--from-beginning compare v1 latest"
  verify  | "verify"
}

type Replacement = newer_copy | unrelated | no_store

// Makes the folders `first` and `second`. Each has a half-saved file, for a publication to remove.
fn make_folders(first: Str, second: Str, run: Run, replacement: Replacement) {
  expect run_command("seed init") == CommandResult {}
  _ = ok_in("seed", "insert allow port 1; publish")
  if run is not :init { copy_folder("seed", first) }
  match replacement {
    :newer_copy => copy_folder("seed", second)
    :unrelated => expect run_command("{second} init") == CommandResult {}
    :no_store => {}
  }

  if replacement is not :no_store {
    _ = ok_in(second, "insert block port 2; publish; insert block port 3; publish")
  }

  for folder in [first, second] {
    write_file("{folder}/.head.0123456789abcdef.saving~", "half")
  }
}

// What a run printed, and what it left in a folder.
data Effect { outcome: CommandResult, names: List<Text>, answers: CommandResult }

fn effect_on(folder: Str, outcome: CommandResult) -> Effect {
  answers = run_command("{folder} 'changes v0 latest brief; verify'")
  Effect { outcome, names: files_in(folder).map(file => file.0), answers }
}

fn undisturbed_effect(folder: Str, run: Run) -> Effect {
  copy_folder(folder, "{folder}-copy")
  effect_on("{folder}-copy", run_command("{folder}-copy {run.arguments}"))
}

fn link_to(folder: Path) {
  main_host().run_function(() => {
    io.remove("fw")
    file_details.make_symlink(folder, "fw")
  })
}

test "whenever its folder is replaced, a statement acts wholly on one and leaves the other alone"
    with scenarios {
  set_time_limit(120s)
  scenarios.run(main.main, autostart: false, () => {
    (run, replacement, is_link) = (each(Run.all), each(Replacement.all), each(false, true))
    first = if is_link { "old" } else { "fw" }
    make_folders(first, "new", run, replacement)
    if is_link { link_to("old") }
    (old_files, new_files) = (files_in(first), files_in("new"))
    (on_old, on_new) = (undisturbed_effect(first, run), undisturbed_effect("new", run))

    operation = each(1..=last_operation)
    (outcome, swapped) = sim.pause_at_file_operation(
      operation,
      5s,
      () => run_command("fw {run.arguments}"),
      _ => if is_link { link_to("new") } else { swap_folders() },
    )

    if operation == last_operation { expect swapped is none }  // So no operation was left out.
    if swapped is none { return }
    second = if is_link { "new" } else { "fw" }
    if replacement is :unrelated and outcome == failure(3, different_store) {
      expect files_in(second) == new_files and files_in("old") == old_files
      return
    }

    expect (files_in(second) == new_files and effect_on("old", outcome) == on_old)
      or (files_in("old") == old_files and effect_on(second, outcome) == on_new)
  })
}

test "a change set isn't published into an unrelated store that's put in place" with scenarios {
  scenarios.run(main.main, autostart: false, () => {
    make_folders("fw", "new", :publish, :unrelated)
    files = files_in("new")
    user = start_command("fw")
    user.type_text("delete r1\n")
    wait(1s)
    swap_folders()
    user.type_text("publish\n")
    user.close_input()
    expect user.wait_for_exit(1m) == 3 and user.stdout() == ""
    expect user.stderr() == "rulehist: line 2: {different_store}\n"
    expect files_in("fw") == files
  })
}

// A store from before there were ids.
const first_format = embed "samples/first_format/"

type Lineage = first | second | no_id

// Stores of one lineage are copies, which have then gone their own ways.
fn make_store_of(lineage: Lineage, folder: Str) {
  if lineage is :no_id {
    for (name, contents) in first_format { write_file("{folder}/{name}", contents) }
  } else {
    expect run_command("{lineage.name} init") == CommandResult {}
    copy_folder(lineage.name, folder)
  }

  _ = ok_in(folder, "insert block port {folder.size}; publish")
}

test "a run goes on in a replacement just when that's the store that it began with" with scenarios {
  scenarios.run(main.main, autostart: false, () => {
    (began_with, replacement) = (each(Lineage.first, Lineage.no_id), each(Lineage.all))
    make_store_of(began_with, "fw")
    make_store_of(replacement, "new")
    files = files_in("new")

    user = start_command("fw {each("", "--from-beginning")}")
    user.type_text("{each("", "list", "insert allow; publish")}\n")
    wait(1s)
    printed = user.stdout()
    swap_folders()
    statements = each(
      "insert allow; publish",
      "restore v0",
      "list",
      "match from ::1 to ::2 port 3",
      "compare v0 v1",
      "trace r1",
      "audit v0 v1 brief",
      "changes v0 v1",
      "versions",
      "verify",
    )

    user.type_text("{statements}\n")
    user.close_input()
    code = user.wait_for_exit(1m)
    if replacement == began_with {
      expect code == 0 and user.stderr() == "" and user.stdout() != printed
    } else {
      expect code == 3 and user.stderr() == "rulehist: line 2: {different_store}\n"
      expect user.stdout() == printed and files_in("fw") == files
    }
  })
}
