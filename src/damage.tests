// Damaged files and old heads, through the real main.
import server/scenarios { CommandResult, main_host, read_file, read_file_bytes, remove_file }
import server/scenarios { run_command, write_file }
import ./commands { bytes_of, failure, files_in, ok, with_baseline }
import ./fixtures { first_version, with_three_rules }

test "a damaged baseline is skipped with a warning, and a damaged log is an error" with scenarios {
  with_three_rules(() => {
    _ = ok("delete r1; publish", with_baseline)
    expected = ok("list")
    expect ok("verify") == "verified the log up to v2, and 1 baseline\n"

    write_file("fw/baseline-2", "junk")
    damage = "baseline-2 is damaged, and can safely be removed"
    warning = "rulehist: warning: skipping a baseline: {damage}\n"
    expect run_command("fw list") == CommandResult { stdout: expected, stderr: warning }
    expect ok("list", "--from-beginning") == expected
    expect run_command("fw verify") == failure(3, damage)

    remove_file("fw/baseline-2")
    expect ok("verify") == "verified the log up to v2, and 0 baselines\n"
    write_file("fw/log", "junk")
    expect run_command("fw list") == failure(3, "the log is damaged at v1")
  })
}

test "a baseline that can't be read is skipped with a warning" with scenarios {
  with_three_rules(() => {
    _ = ok("delete r1; publish", with_baseline)
    expected = ok("list")
    main_host().edit_disk(disk => disk.denied.push("fw/baseline-2"))
    outcome = run_command("fw list")
    expect outcome.exit_code == 0 and outcome.stdout == expected
    expect outcome.stderr.starts_with("rulehist: warning: skipping a baseline: ")
  })
}

test "a damaged head stops every statement, and is left as it is" with scenarios {
  with_three_rules(() => {
    write_file("fw/head", "junk")
    statements = each("list", "verify", "init", "insert block; publish")
    expect run_command("fw '{statements}'")
      == failure(3, "the store's head file is damaged or missing")
    expect read_file("fw/head") == "junk"
  })
}

test "a head from an old backup is reported, and what was published since isn't erased"
    with scenarios {
  with_three_rules(() => {
    old_head = bytes_of("fw/head")
    old_log = bytes_of("fw/log")
    _ = ok("delete r1; publish; delete r2; publish; delete r3; publish")
    log = read_file_bytes("fw/log")
    write_file("fw/head", old_head)

    statements = each("list", "verify", "init", "insert block; publish")
    advice = "put back a newer one, or give up all that came after v1 by cutting the log"
    expect run_command("fw '{statements}'")
      == failure(3, "the head is older than the log: {advice} to {old_log.size} bytes")
    expect read_file_bytes("fw/log") == log

    write_file("fw/log", old_log)
    expect ok("list") == first_version()
  })
}

test "a damaged byte doesn't let an old head erase the whole publications after it" with scenarios {
  with_three_rules(() => {
    old_head = bytes_of("fw/head")
    old_size = bytes_of("fw/log").size
    for port in 2..=6 {
      _ = ok("insert allow port {port}; publish", "--baseline-every 2")
    }

    write_file("fw/head", old_head)
    var log = bytes_of("fw/log")
    log[old_size + 12] = 'X'
    write_file("fw/log", log)

    files = files_in("fw")
    statements = each("verify", "list", "init", "insert allow; publish", "restore v0")
    advice = "put back a newer one, or give up all that came after v1 by cutting the log"
    expect run_command("fw '{statements}'")
      == failure(3, "the head is older than the log: {advice} to {old_size} bytes")
    expect files_in("fw") == files
  })
}
