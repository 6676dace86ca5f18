// A store's id, which tells its own files and its copies from another store's.
import server/scenarios { run_command, write_file }
import ./commands { bytes_of, copy_folder, failure, files_in, lines, ok, with_baseline }
import ./fixtures { make_first_format_store, make_two_versions, with_no_store }

fn expect_foreign_log(folder: Str) {
  files = files_in(folder)
  for statements in [
    "list at v1",
    "versions",
    "trace r1",
    "audit v0 latest",
    "changes v0 latest",
    "verify",
    "insert block; publish",
    "restore v0",
    "init",
  ] {
    expect run_command("{folder} '{statements}'")
      == failure(3, "the log and the head belong to different stores")
  }

  expect files_in(folder) == files
}

test "another store's log answers nothing, and isn't added to" with scenarios {
  with_no_store(() => {
    options = each("", "--baseline-every 2")
    make_two_versions("a", "block", options)
    make_two_versions("b", "allow", options)
    write_file("a/log", bytes_of("b/log"))
    expect_foreign_log("a")
  })
}

test "a store in the first format and a later one don't take each other's logs" with scenarios {
  with_no_store(() => {
    make_first_format_store("fw")
    _ = ok("delete r2; publish", with_baseline)
    make_two_versions("a", "block", "--baseline-every 1")
    (from, to) = each(("a", "fw"), ("fw", "a"))
    write_file("{to}/log", bytes_of("{from}/log"))
    expect_foreign_log(to)
  })
}

test "a store that's copied whole works as before" with scenarios {
  with_no_store(() => {
    make_two_versions("a", "block", "--baseline-every 2")
    copy_folder("a", "fw")
    expect ok("list at v1; list") == run_command("a 'list at v1; list'").stdout
    expect ok("delete r1; publish; verify")
      == lines(["published v3", "verified the log up to v3, and 1 baseline"])
  })
}
