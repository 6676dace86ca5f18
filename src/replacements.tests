// Somebody puts another folder in the store's place while a run is under way.
import file_details
import io
import server/scenarios { CommandResult, main_host, run_command, start_command, wait, write_file }
import ./commands { copy_folder, failure, files_in, init, lines, ok, pause_at_each_operation }
import ./fixtures { make_first_format_store, with_empty_store, with_no_store }

const different_store =
  "the folder now holds a different store from the one that this run began with"

const some_baselines = "--baseline-every 2"

fn swap_folders() {
  main_host().run_function(() => {
    io.rename("fw", "old")
    io.rename("new", "fw")
  })
}

test "a restore doesn't erase the versions of a newer copy that's put in place meanwhile"
    with scenarios {
  with_empty_store(() => {
    _ = ok("insert allow; publish")
    copy_folder("fw", "new")
    _ = ok("insert block first; publish; delete r1; publish", some_baselines, "new")
    history = ok("versions", some_baselines, "new")

    (_, swapped) = pause_at_each_operation(() => run_command("fw restore v0"), _ => swap_folders())

    if swapped is none { return }
    expect ok("versions").starts_with(history)
    expect ok("list at v3") == lines(["v3: 1 rule", "1 r2 block from any to any port any"])
  })
}

table Run | arguments: Str {
  init    | "init"
  publish | "--baseline-every 1 'delete r1; publish'"
  restore | "restore v0"
  query   | "--from-beginning compare v1 latest"
  verify  | "verify"
}

type Replacement = newer_copy | unrelated | no_store

// Makes the folders `first` and `second`. Each has a half-saved file, for a publication to remove.
fn make_folders(first: Str, second: Str, run: Run, replacement: Replacement) {
  init("seed")
  _ = ok("insert allow port 1; publish", some_baselines, "seed")
  if run is not :init { copy_folder("seed", first) }
  match replacement {
    :newer_copy => copy_folder("seed", second)
    :unrelated => init(second)
    :no_store => {}
  }

  if replacement is not :no_store {
    _ = ok("insert block port 2; publish; insert block port 3; publish", some_baselines, second)
  }

  for folder in [first, second] {
    write_file("{folder}/.head.0123456789abcdef.saving~", "half")
  }
}

// What a run printed, and what it left in a folder.
data Effect { outcome: CommandResult, names: List<Text>, answers: CommandResult }

fn effect_on(folder: Str, outcome: CommandResult) -> Effect {
  answers = run_command("{folder} 'changes v0 latest brief; verify'")
  Effect { outcome, names: files_in(folder).keys(), answers }
}

fn undisturbed_effect(folder: Str, run: Run) -> Effect {
  copy_folder(folder, "{folder}-copy")
  effect_on("{folder}-copy", run_command("{folder}-copy {run.arguments}"))
}

fn link_to(folder: Path) {
  main_host().run_function(() => {
    io.remove("fw")
    file_details.make_symlink(folder, "fw")
  })
}

test "whenever its folder is replaced, a statement acts wholly on one and leaves the other alone"
    with scenarios {
  set_time_limit(120s)
  with_no_store(() => {
    (run, replacement, is_link) = (each(Run.all), each(Replacement.all), each(false, true))
    first = if is_link { "old" } else { "fw" }
    make_folders(first, "new", run, replacement)
    if is_link { link_to("old") }
    (old_files, new_files) = (files_in(first), files_in("new"))
    (on_old, on_new) = (undisturbed_effect(first, run), undisturbed_effect("new", run))

    (outcome, swapped) = pause_at_each_operation(
      () => run_command("fw {run.arguments}"),
      _ => if is_link { link_to("new") } else { swap_folders() },
    )

    if swapped is none { return }
    second = if is_link { "new" } else { "fw" }
    if replacement is :unrelated and outcome == failure(3, different_store) {
      expect files_in(second) == new_files and files_in("old") == old_files
      return
    }

    expect (files_in(second) == new_files and effect_on("old", outcome) == on_old)
      or (files_in("old") == old_files and effect_on(second, outcome) == on_new)
  })
}

test "a change set isn't published into an unrelated store that's put in place" with scenarios {
  with_no_store(() => {
    make_folders("fw", "new", :publish, :unrelated)
    files = files_in("new")
    user = start_command("fw")
    user.type_text("delete r1\n")
    wait(1s)
    swap_folders()
    user.type_text("publish\n")
    user.close_input()
    expect user.wait_for_exit(1m) == 3 and user.stdout() == ""
    expect user.stderr() == "rulehist: line 2: {different_store}\n"
    expect files_in("fw") == files
  })
}

type Lineage = first | second | no_id

// Stores of one lineage are copies, which have then gone their own ways.
fn make_store_of(lineage: Lineage, folder: Str) {
  if lineage is :no_id {
    make_first_format_store(folder)
  } else {
    init(lineage.name)
    copy_folder(lineage.name, folder)
  }

  _ = ok("insert block port {folder.size}; publish", some_baselines, folder)
}

test "a run goes on in a replacement just when that's the store that it began with" with scenarios {
  with_no_store(() => {
    (began_with, replacement) = (each(Lineage.first, Lineage.no_id), each(Lineage.all))
    make_store_of(began_with, "fw")
    make_store_of(replacement, "new")
    files = files_in("new")

    user = start_command("fw {each("", "--from-beginning")}")
    user.type_text("{each("", "list", "insert allow; publish")}\n")
    wait(1s)
    printed = user.stdout()
    swap_folders()
    statements = each(
      "insert allow; publish",
      "restore v0",
      "list",
      "match from ::1 to ::2 port 3",
      "compare v0 v1",
      "trace r1",
      "audit v0 v1 brief",
      "changes v0 v1",
      "versions",
      "verify",
    )

    user.type_text("{statements}\n")
    user.close_input()
    code = user.wait_for_exit(1m)
    if replacement == began_with {
      expect code == 0 and user.stderr() == "" and user.stdout() != printed
    } else {
      expect code == 3 and user.stderr() == "rulehist: line 2: {different_store}\n"
      expect user.stdout() == printed and files_in("fw") == files
    }
  })
}
