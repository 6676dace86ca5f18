import file_details
import io
import time
import server/scenarios { CommandResult, main_host, move_clock, read_file, read_file_bytes }
import server/scenarios { remove_file, run_command, start_command, wait, write_file }
import ./commands { bytes_of, copy_folder, failure, files_in, lines, ok, time_of, with_baseline }
import ./fixtures { first_version, make_first_format_store, make_two_versions, rest, ssh, web }
import ./fixtures { with_empty_store, with_no_store, with_three_rules }

fn heading(query: Str) -> Text { ok(query).lines()[0] }

test "a change set becomes the next version, and older ones stay as they were" with scenarios {
  with_three_rules(() => {
    expect ok("insert block port 23 first; move r2 after new1; edit r3 allow; delete r1; publish")
      == "published v2, inserting r4\n"
    expect ok("list") == lines([
      "v2: 3 rules",
      "1 r4 block from any to any port 23",
      "2 r2 {web}",
      "3 r3 allow from any to any port any",
    ])
    expect ok("list at v1") == first_version()
    expect ok("list at v0") == "v0: 0 rules\n"
    expect ok("versions") == lines(["v1 {time_of(1)} 3 changes", "v2 {time_of(2)} 4 changes"])
    expect run_command("fw list at v3") == failure(1, "v3 hasn't been published")
  })
}

test "a filter keeps the rules' order and positions" with scenarios {
  with_three_rules(() => {
    expect ok("list where port 443") == lines(["v1: 2 of 3 rules", "2 r2 {web}", "3 r3 {rest}"])
    expect ok("list where allow to 192.0.2.11") == lines(["v1: 1 of 3 rules", "1 r1 {ssh}"])
  })
}

test "the first match wins, in the order of the version that's asked about" with scenarios {
  with_three_rules(() => {
    _ = ok("move r3 first; publish")
    packet = "from 10.1.2.3 to 192.0.2.10 port 443"
    expect ok("match at v1 {packet}") == lines(["v1: allow", "2 r2 {web}"])
    expect ok("match {packet}") == lines(["v2: block", "1 r3 {rest}"])
    expect ok("match at v0 {packet}") == "v0: no rule matches\n"
  })
}

test "two versions are compared by what stood in each" with scenarios {
  with_three_rules(() => {
    _ = ok("insert block port 23; insert block port 25; publish")
    _ = ok("move r4 first; edit r4 port 21; publish; delete r2; insert allow after r1; publish")
    expect ok("compare v2 latest") == lines([
      "v2 to v4: 4 differences",
      "deleted r2 at 2: {web}",
      "moved r4 from 4 to 1: block from any to any port 21",
      "edited r4 at 1: block from any to any port 23 => block from any to any port 21",
      "inserted r6 at 3: allow from any to any port any",
    ])
    expect ok("compare v1 {time_of(1)}") == "v1 to v1: 0 differences\n"
    expect run_command("fw compare v1 v5") == failure(1, "v5 hasn't been published")
  })
}

test "a rule that stayed put is called moved only if that makes for fewer moves" with scenarios {
  with_three_rules(() => {
    _ = ok("move r3 first; move r1 last; publish")
    expect ok("compare v1 v2; compare v2 v1") == lines([
      "v1 to v2: 2 differences",
      "moved r3 from 3 to 1: {rest}",
      "moved r1 from 1 to 3: {ssh}",
      "v2 to v1: 2 differences",
      "moved r1 from 3 to 1: {ssh}",
      "moved r3 from 1 to 3: {rest}",
    ])

    _ = ok("move r1 first; insert allow port 443 first; insert allow port 53 first; publish")
    expect ok("compare v2 v3") == lines([
      "v2 to v3: 3 differences",
      "inserted r5 at 1: allow from any to any port 53",
      "inserted r4 at 2: allow from any to any port 443",
      "moved r1 from 3 to 3: {ssh}",
    ])
  })
}

test "a trace shows what each publication did to one rule" with scenarios {
  with_three_rules(() => {
    _ = ok("insert block before r1; delete r2; publish")
    _ = ok("edit r1 port 1; edit r1 port 2222; move r1 last; publish")
    _ = ok("delete r1; insert allow; delete new1; publish")
    changed = "allow from 10.0.0.0/8 to any port 2222"
    expect ok("trace r1", each("", "--from-beginning")) == lines([
      "v1 {time_of(1)} inserted r1 at 1: {ssh}",
      "v3 {time_of(3)} moved r1 from 2 to 3: {changed}",
      "v3 {time_of(3)} edited r1 at 3: {ssh} => {changed}",
      "v4 {time_of(4)} deleted r1 at 3: {changed}",
    ])
    expect ok("trace r5") == "v4 {time_of(4)} inserted and deleted r5\n"
    expect run_command("fw trace r6") == failure(1, "there is no rule r6")
  })
}

test "a time finds the version that stood then" with scenarios {
  with_three_rules(() => {
    wait(1m)
    between = Clock.now()
    wait(1m)
    _ = ok("delete r1; publish")
    expect heading("list at 1999-01-01T00:00:00Z") == "v0: 0 rules"
    expect heading("list at {time_of(1)}") == "v1: 3 rules"
    expect heading("list at {between}") == "v1: 3 rules"
    expect heading("list at {time_of(2)}") == "v2: 2 rules"
    expect heading("list at 9999-01-01T00:00:00Z") == "v2: 2 rules"
  })
}

fn clock_warning(version: Int, asked: Str) -> Text {
  "rulehist: warning: v{version} is left out at {asked}, but the clock says that it was published "
    + "by then, so a wrong clock may have spoiled this answer\n"
}

test "a clock that goes back doesn't rewrite the past" with scenarios {
  with_three_rules(() => {
    move_clock(each(-1h, -2s))
    outcome = run_command("fw 'delete r1; publish'")
    expect outcome.stdout == "published v2\n" and outcome.stderr.contains("the clock is behind")
    expect run_command("fw list at {time_of(1)}")
      == CommandResult { stdout: first_version(), stderr: clock_warning(2, time_of(1)) }
    expect heading("list at {time_of(2)}") == "v2: 2 rules"
  })
}

test "a query by time warns of a version that a wrong clock may have kept out" with scenarios {
  with_three_rules(() => {
    before = Clock.now()
    move_clock(8760h)
    _ = ok("delete r1; publish")
    move_clock(-8760h)
    wait(1m)
    outcome = run_command("fw 'insert allow port 22 first; publish'")
    expect outcome.exit_code == 0 and outcome.stderr.contains("the clock is behind")
    wait(1m)
    after = Clock.now()

    options = each("", "--from-beginning")
    packet = "from 192.0.2.1 to 192.0.2.2 port 22"
    warning = clock_warning(3, "{after}")
    for query in ["match at WHEN {packet}", "list at WHEN", "compare WHEN v3", "compare v2 WHEN"] {
      expect run_command("fw {options} {query.replace("WHEN", "{after}")}")
        == CommandResult { stdout: ok(query.replace("WHEN", "v1")), stderr: warning }
      for when in ["{before}", "v2", "latest", time_of(3)] {
        _ = ok(query.replace("WHEN", when), options)
      }
    }

    [_, second, third] = ok("versions").lines().map(line => "{line}") else panic("not 3 versions")
    expect second == "v2 {time_of(2)} 1 change"
    reading = third.trim_prefix("v3 {time_of(3)} 1 change (clock: ").trim_suffix(")")
    expect time.parse(reading) is some(kept) and before < kept < after and "{kept}" == reading
  })
}

test "changes that aren't published leave no trace" with scenarios {
  with_three_rules(() => {
    expect ok("delete r1; list; discard") == first_version()
    expect run_command("fw delete r1") == failure(1, "dropped 1 change without a publish")
    expect run_command("fw publish") == failure(1, "there are no changes to publish")
    expect run_command("fw", input: "delete r1\nmove r2\npublish\n")
      == failure(2, "line 2: expected first, last, before or after, but the statement ends")
    expect run_command("fw 'delete r1; delete r9; publish'")
      == failure(1, "the change set is refused: there is no rule r9")
    expect ok("list") == first_version()
  })
}

test "a publication has just the changes since the last discard or publish" with scenarios {
  with_three_rules(() => {
    _ = ok("delete r1; delete r2; discard; insert allow; list; publish; delete r3; publish")
    expect ok("list")
      == lines(["v3: 3 rules", "1 r1 {ssh}", "2 r2 {web}", "3 r4 allow from any to any port any"])
    expect ok("versions").lines()[1..] == ["v2 {time_of(2)} 1 change", "v3 {time_of(3)} 1 change"]
  })
}

test "a comment on the command line ends with its line" with scenarios {
  with_three_rules(() => {
    expect run_command("fw 'delete r1 # old\npublish'")
      == CommandResult { stdout: "published v2\n" }
  })
}

test "nothing on a line runs if it goes on after a carriage return" with scenarios {
  with_three_rules(() => {
    complaint = "expected the end of the line after a carriage return, but found"
    hidden = "insert allow port 22 # ssh\rinsert block\npublish\n"
    expect run_command("fw", input: hidden) == failure(2, "line 1: {complaint} \"insert\"")
    expect run_command("fw '{hidden}'") == failure(2, "{complaint} \"insert\"")
    expect run_command("fw", input: "list at v0\ndelete r3; publish # done\rlist\n")
      == CommandResult { ..failure(2, "line 2: {complaint} \"list\""), stdout: "v0: 0 rules\n" }
    expect ok("list") == first_version()

    expect ok("insert allow port 22 # ssh\r\ninsert allow port 80\r\ninsert block\r\npublish\r\n")
      == "published v2, inserting r4 to r6\n"
  })
}

test "a change set is refused entirely if someone has since deleted one of its rules"
    with scenarios {
  with_three_rules(() => {
    slow = start_command("fw")
    slow.type_text("edit r1 block\ninsert allow before r2\n")
    wait(1s)
    _ = ok("delete r2; publish")
    slow.type_text("publish\n")
    expect slow.wait_for_exit(1m) == 1 and slow.stdout() == ""
    expect slow.stderr() == "rulehist: line 3: the change set is refused: r2 has been deleted\n"
    expect ok("list") == lines(["v2: 2 rules", "1 r1 {ssh}", "2 r3 {rest}"])
  })
}

test "a damaged baseline is skipped with a warning, and a damaged log is an error" with scenarios {
  with_three_rules(() => {
    _ = ok("delete r1; publish", with_baseline)
    expected = ok("list")
    expect ok("verify") == "verified the log up to v2, and 1 baseline\n"

    write_file("fw/baseline-2", "junk")
    damage = "baseline-2 is damaged, and can safely be removed"
    warning = "rulehist: warning: skipping a baseline: {damage}\n"
    expect run_command("fw list") == CommandResult { stdout: expected, stderr: warning }
    expect ok("list", "--from-beginning") == expected
    expect run_command("fw verify") == failure(3, damage)

    remove_file("fw/baseline-2")
    expect ok("verify") == "verified the log up to v2, and 0 baselines\n"
    write_file("fw/log", "junk")
    expect run_command("fw list") == failure(3, "the log is damaged at v1")
  })
}

test "a baseline that can't be read is skipped with a warning" with scenarios {
  with_three_rules(() => {
    _ = ok("delete r1; publish", with_baseline)
    expected = ok("list")
    main_host().edit_disk(disk => disk.denied.push("fw/baseline-2"))
    outcome = run_command("fw list")
    expect outcome.exit_code == 0 and outcome.stdout == expected
    expect outcome.stderr.starts_with("rulehist: warning: skipping a baseline: ")
  })
}

test "a damaged head stops every statement, and is left as it is" with scenarios {
  with_three_rules(() => {
    write_file("fw/head", "junk")
    statements = each("list", "verify", "init", "insert block; publish")
    expect run_command("fw '{statements}'")
      == failure(3, "the store's head file is damaged or missing")
    expect read_file("fw/head") == "junk"
  })
}

test "a head from an old backup is reported, and what was published since isn't erased"
    with scenarios {
  with_three_rules(() => {
    old_head = bytes_of("fw/head")
    old_log = bytes_of("fw/log")
    _ = ok("delete r1; publish; delete r2; publish; delete r3; publish")
    log = read_file_bytes("fw/log")
    write_file("fw/head", old_head)

    statements = each("list", "verify", "init", "insert block; publish")
    advice = "put back a newer one, or give up all that came after v1 by cutting the log"
    expect run_command("fw '{statements}'")
      == failure(3, "the head is older than the log: {advice} to {old_log.size} bytes")
    expect read_file_bytes("fw/log") == log

    write_file("fw/log", old_log)
    expect ok("list") == first_version()
  })
}

test "a damaged byte doesn't let an old head erase the whole publications after it" with scenarios {
  with_three_rules(() => {
    old_head = bytes_of("fw/head")
    old_size = bytes_of("fw/log").size
    for port in 2..=6 {
      _ = ok("insert allow port {port}; publish", "--baseline-every 2")
    }

    write_file("fw/head", old_head)
    var log = bytes_of("fw/log")
    log[old_size + 12] = 'X'
    write_file("fw/log", log)

    files = files_in("fw")
    statements = each("verify", "list", "init", "insert allow; publish", "restore v0")
    advice = "put back a newer one, or give up all that came after v1 by cutting the log"
    expect run_command("fw '{statements}'")
      == failure(3, "the head is older than the log: {advice} to {old_size} bytes")
    expect files_in("fw") == files
  })
}

test "a leftover that can't be removed gets a warning, and goes with a later publication"
    with scenarios {
  with_three_rules(() => {
    // Putting the head back leaves what a kill just before its replacement does.
    head = bytes_of("fw/head")
    _ = ok("delete r3; publish", with_baseline)
    write_file("fw/head", head)

    main_host().edit_disk(disk => disk.denied.push("fw/baseline-2"))
    outcome = run_command("fw 'delete r1; publish'")
    expect outcome.exit_code == 0 and outcome.stdout == "published v2\n"
    expect outcome.stderr.starts_with("rulehist: warning: couldn't remove a leftover file: ")

    main_host().edit_disk(disk => disk.denied.clear())
    _ = ok("delete r2; publish")
    expect read_file_bytes("fw/baseline-2") is none
  })
}

test "a user's file that's named like a baseline is neither removed nor replaced" with scenarios {
  with_three_rules(() => {
    names: List<Text> = ["fw/baseline-2", "fw/baseline-4", "fw/baseline-20270106"]
    for name in names { write_file(name, "my notes\n") }

    for index, id in ["r1", "r2", "r3"] {
      outcome = run_command("fw --baseline-every 1 'delete {id}; publish'")
      expect outcome.exit_code == 0 and outcome.stdout == "published v{index + 2}\n"
      expect names.all(name => read_file(name) == "my notes\n")
      warning = "rulehist: warning: couldn't save a baseline: "
      expect if id == "r2" { outcome.stderr == "" } else { outcome.stderr.starts_with(warning) }
    }

    expect ok("verify; list") == lines(["verified the log up to v4, and 1 baseline", "v4: 0 rules"])
  })
}

test "a store has to be made, and only once" with scenarios {
  with_three_rules(() => {
    expect run_command("other list") == failure(3, "there is no store here: `init` makes one")
    expect run_command("other", input: "") == run_command("other list")
    expect run_command("fw init") == failure(1, "this folder has a history already")
  })
}

test "a closed pipe ends a query quietly, but a lost receipt is reported" with scenarios {
  with_three_rules(() => {
    reader = start_command("fw list")
    reader.close_output()
    expect reader.wait_for_exit(1m) == 141 and reader.stderr() == ""

    writer = start_command("fw 'delete r1; publish'")
    writer.close_output()
    expect writer.wait_for_exit(1m) == 4 and writer.stderr().starts_with("rulehist: published v2,")
  })
}

test "a store in the first format has the same history, and takes publications" with scenarios {
  with_no_store(() => {
    make_first_format_store("fw")
    options = each("", "--from-beginning", "--baseline-every 1")
    history = lines([
      "v1 2027-01-06T10:27:28.931112Z 2 changes",
      "v2 2027-01-06T10:27:28.932612Z 2 changes",
      "v3 2027-01-06T10:27:28.934091Z 2 changes",
    ])
    wider = "r2 allow from 10.0.0.0/8 to any port 22-23"
    site = "r3 block from any to 2001:db8::/32 port any"
    past = "list at v1; list at 2027-01-06T10:27:28.933Z; list at v3"
    answers = lines(["v1: 2 rules", "1 r2 {ssh}", "2 r1 {rest}"])
      + lines(["v2: 3 rules", "1 {site}", "2 {wider}", "3 r1 {rest}"])
      + lines(["v3: 2 rules", "1 {wider}", "2 {site}"])
    expect ok("versions") == history and ok(past, options) == answers
    expect ok("verify") == "verified the log up to v3, and 1 baseline\n"

    expect ok("delete r2; insert block; publish", options) == "published v4, inserting r4\n"
    expect ok("list", options) == lines(["v4: 2 rules", "1 {site}", "2 r4 {rest}"])
    expect ok("versions").starts_with(history) and ok(past, options) == answers
    expect ok("verify").starts_with("verified the log up to v4")
  })
}

fn expect_foreign_log(folder: Str) {
  files = files_in(folder)
  for statements in [
    "list at v1",
    "versions",
    "trace r1",
    "audit v0 latest",
    "changes v0 latest",
    "verify",
    "insert block; publish",
    "restore v0",
    "init",
  ] {
    expect run_command("{folder} '{statements}'")
      == failure(3, "the log and the head belong to different stores")
  }

  expect files_in(folder) == files
}

test "another store's log answers nothing, and isn't added to" with scenarios {
  with_no_store(() => {
    options = each("", "--baseline-every 2")
    make_two_versions("a", "block", options)
    make_two_versions("b", "allow", options)
    write_file("a/log", bytes_of("b/log"))
    expect_foreign_log("a")
  })
}

test "a store in the first format and a later one don't take each other's logs" with scenarios {
  with_no_store(() => {
    make_first_format_store("fw")
    _ = ok("delete r2; publish", with_baseline)
    make_two_versions("a", "block", "--baseline-every 1")
    (from, to) = each(("a", "fw"), ("fw", "a"))
    write_file("{to}/log", bytes_of("{from}/log"))
    expect_foreign_log(to)
  })
}

test "a store that's copied whole works as before" with scenarios {
  with_no_store(() => {
    make_two_versions("a", "block", "--baseline-every 2")
    copy_folder("a", "fw")
    expect ok("list at v1; list") == run_command("a 'list at v1; list'").stdout
    expect ok("delete r1; publish; verify")
      == lines(["published v3", "verified the log up to v3, and 1 baseline"])
  })
}

test "a store's files may be links to other places in its folder" with scenarios {
  with_no_store(() => {
    make_two_versions("fw", "block", "--baseline-every 2")
    main_host().run_function(() => {
      io.make_folders("fw/kept")
      folder = io.Folder.open_to_edit("fw")
      for name in ["head", "log", "baseline-2"] {
        io.rename("fw/{name}", "fw/kept/{name}")
        file_details.make_symlink_below(folder, name, "kept/{name}")
      }
    })

    expect ok("delete r1; publish; verify")
      == lines(["published v3", "verified the log up to v3, and 1 baseline"])
    expect run_command("fw/kept verify").stdout == ok("verify")
  })
}

test "a link to nothing that's named like a baseline gets no warning" with scenarios {
  with_three_rules(() => {
    main_host().run_function(() => {
      file_details.make_symlink_below(io.Folder.open_to_edit("fw"), "baseline-9", "nowhere")
    })

    expect ok("delete r1; publish") == "published v2\n"
  })
}

test "one store goes through changes, queries and refusals, and then loses its files"
    with scenarios {
  with_empty_store(() => {
    secure_web = "allow from ::/0 to 2001:db8::/32 port 80-443"
    low_ports = "block from any to any port 0-1023"
    statements = lines([
      "insert block from ::ffff:10.6.0.0/112; insert {ssh}; insert {secure_web}",
      "insert block port 0-1023; publish",
      "delete r1; publish",
      "match at v1 from 10.6.0.9 to 192.0.2.1 port 22",
      "match from ::ffff:10.6.0.9 to 192.0.2.1 port 22",
      "match from ::ffff:192.0.2.9 to 2001:db8::1 port 443",
      "match from 2001:db8::2 to 2001:db8::1 port 1024",
      "list at v1 where allow port 443",
      "compare v1 v2",
      "verify",
    ])
    expect ok(statements, "--baseline-every 2") == lines([
      "published v1, inserting r1 to r4",
      "published v2",
      "v1: block",
      "1 r1 block from 10.6.0.0/16 to any port any",
      "v2: allow",
      "1 r2 {ssh}",
      "v2: block",
      "3 r4 {low_ports}",
      "v2: no rule matches",
      "v1: 1 of 4 rules",
      "3 r3 {secure_web}",
      "v1 to v2: 1 difference",
      "deleted r1 at 1: block from 10.6.0.0/16 to any port any",
      "verified the log up to v2, and 1 baseline",
    ])

    expect run_command("fw 'edit r2 block; insert allow first; insert allow before r1; publish'")
      == failure(1, "the change set is refused: r1 has been deleted")
    canceled = "insert allow; delete new1; publish; compare v2 v3; changes v2 v3 brief; delete r2"
    expect run_command("fw '{canceled}'") == CommandResult {
      ..failure(1, "dropped 1 change without a publish"),
      stdout: lines([
        "published v3, inserting r5",
        "v2 to v3: 0 differences",
        "v2 to v3: 1 difference",
        "v3 inserted and deleted r5",
      ]),
    }

    expect run_command("fw init") == failure(1, "this folder has a history already")

    write_file("fw/baseline-1", "junk\n")
    damage = "baseline-1 is damaged, and can safely be removed"
    expect run_command("fw 'list; verify'") == CommandResult {
      exit_code: 3,
      stdout: lines(["v3: 3 rules", "1 r2 {ssh}", "2 r3 {secure_web}", "3 r4 {low_ports}"]),
      stderr: lines(["rulehist: warning: skipping a baseline: {damage}", "rulehist: {damage}"]),
    }

    write_file("fw/log", "junk\n")
    expect run_command("fw --from-beginning 'list at v0; list at v1'")
      == CommandResult { ..failure(3, "the log is damaged at v1"), stdout: "v0: 0 rules\n" }
    write_file("fw/head", "junk\n")
    expect run_command("fw 'insert allow; publish'")
      == failure(3, "the store's head file is damaged or missing")
  })
}
