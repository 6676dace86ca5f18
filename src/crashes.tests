// Kills, power cuts and failing disks, at each of a command's file operations.
import sim
import server/scenarios { check_all_or_nothing, count_files_containing, day, move_clock }
import server/scenarios { power_loss, read_file_bytes, run_command, start_command, wait }
import ./commands { files_in, ok, pause_at_each_operation, with_baseline }
import ./fixtures { reads, with_bad_version, with_baselined_store, with_no_store }

// An address that can be searched for in the files, and how it's stored.
const marked_address = "7777:7777:7777:7777::"
const marked_bytes = "wwwwwwww"

test "whatever fails, a store is made or can be made again" with scenarios {
  with_no_store(() => check_all_or_nothing("fw init", reads: ["fw list"]))
}

test "whatever fails, a change set is published whole or not at all" with scenarios {
  set_time_limit(120s)
  with_baselined_store(() => {
    options = each("", with_baseline)
    check_all_or_nothing(
      "fw {options} 'insert block first; move r3 first; delete r1; publish'",
      reads: reads,
      ignored_files: ["fw/baseline-2"],  // A publication goes ahead if its baseline fails.
    )
  })
}

test "whatever fails, the exit code says whether the change set may have been published"
    with scenarios {
  with_baselined_store(() => {
    code = simulate(() => run_command("fw {with_baseline} 'delete r1; publish'").exit_code)

    // Only 4 tells the user to look first. After 3, they may send the change set again.
    if code == 0 { expect ok("list").starts_with("v2:") }
    if code is 1..=3 { expect ok("list").starts_with("v1:") }
  })
}

test "whatever fails, every acknowledged publication survives" with scenarios {
  with_baselined_store(() => {
    outputs = simulate(() => [11, 12].map(port => {
      changes = "insert allow port {port} first; insert block port {port}"
      run_command("fw {with_baseline} '{changes}; publish'").stdout
    }))

    power_loss()
    move_clock(day * 3650)  // A fault may have set the clock back, which rightly gets a warning.
    _ = ok("delete r1; publish")
    expect ok("list") == ok("list", "--from-beginning") and ok("verify").starts_with("verified")
    for index, output in outputs {
      if output.is_empty() {
        expect ok("list where port {11 + index}").count("port {11 + index}") is 0 | 2
      } else {
        version = output.trim_prefix("published ").cut(',').0
        expect ok("list at {version}").count("port {11 + index}") == 2
      }
    }
  })
}

test "whatever fails, the next publication erases what an unpublished one wrote" with scenarios {
  set_time_limit(120s)
  with_baselined_store(() => {
    // The long change set outlasts the next record in the log, unless it's cut off.
    changes = "insert block port 1; ".repeat(5) + "insert allow from {marked_address}"
    _ = simulate(() => run_command("fw {with_baseline} '{changes}; publish'"))

    move_clock(day * 3650)  // A fault may have set the clock back, which rightly gets a warning.
    was_published = ok("delete r1; publish") == "published v3\n"
    power_loss()

    expect (count_files_containing(marked_bytes) > 0) == was_published
    baselines = if ok("verify").ends_with(" 2 baselines\n") { [1, 2] } else { [1] }
    expect files_in("fw").keys() == baselines.map(n => "baseline-{n}") + ["head", "log"]
  })
}

test "a power cut after a kill doesn't leave a head that looks outdated" with scenarios {
  set_time_limit(120s)
  with_baselined_store(() => {
    head = read_file_bytes("fw/head")
    (_, killed) = pause_at_each_operation(
      () => run_command("fw 'delete r1; publish'"),
      caller => sim.kill(caller),
    )

    // Only a kill that comes after the head was replaced can leave one that isn't on the disk.
    if killed is none or read_file_bytes("fw/head") == head { return }
    _ = pause_at_each_operation(() => run_command("fw 'delete r2; publish'"), _ => power_loss())

    expect ok("verify").starts_with("verified")
  })
}

test "whatever fails, a reading of the clock lasts just when its changes do" with scenarios {
  set_time_limit(120s)
  with_baselined_store(() => {
    move_clock(day * 3650)
    _ = ok("delete r1; publish")
    move_clock(day * -3650)
    code = simulate(() => run_command("fw {with_baseline} 'delete r2; publish'").exit_code)
    power_loss()

    is_published = ok("verify").starts_with("verified the log up to v3")
    if code == 0 { expect is_published }
    expect ok("versions").contains("(clock: ") == is_published
    expect run_command("fw list at 2035-01-01T00:00:00Z").stderr.contains("v3") == is_published
  })
}

test "whatever fails, a restore is published whole or not at all" with scenarios {
  set_time_limit(120s)
  with_bad_version(() => {
    check_all_or_nothing(
      "fw {each("", with_baseline)} restore v1",
      reads: reads + ["fw list at v2"],
      ignored_files: ["fw/baseline-3"],  // A publication goes ahead if its baseline fails.
    )
  })
}

test "whatever fails, a restore's exit code says whether it may have been published"
    with scenarios {
  set_time_limit(120s)
  with_bad_version(() => {
    past = ok("list at v1; list at v2")
    code = simulate(() => run_command("fw {with_baseline} restore v1").exit_code)
    power_loss()

    expect code != 1 and code != 2 and ok("list at v1; list at v2") == past
    if code == 0 { expect ok("list").starts_with("v3:") }
    if code == 3 { expect ok("list").starts_with("v2:") }
  })
}

test "a change set vanishes with the process that was gathering it" with scenarios {
  with_baselined_store(() => {
    before = ok("list")
    user = start_command("fw")
    user.type_text("delete r1\ninsert block first\n")
    wait(1s)
    user.signal(:kill)
    _ = user.wait_for_exit(1m)
    expect ok("list") == before
    expect ok("insert block; publish") == "published v2, inserting r4\n"
  })
}
