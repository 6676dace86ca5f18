// Users who act at the same time.
import io
import tasks
import server/scenarios { check_concurrent, main_host, run_command, start_command, wait }
import ./commands { files_in, ok, pause_at_each_operation }
import ./fixtures { reads, with_bad_version, with_baselined_store, with_no_store }

table Concurrent | arguments: Str {
  init           | "fw init"
  insert         | "fw 'insert block after r2; publish'"
  update         | "fw 'edit r2 port 9; publish'"
  delete         | "fw --baseline-every 1 'delete r2; publish'"
  list           | "fw list"
}

test "two commands at once act as if one ran after the other" (
  first: Concurrent,
  second: Concurrent,
) with scenarios {
  set_time_limit(120s)
  with_baselined_store(() => check_concurrent(first.arguments, second.arguments, reads: reads))
}

test "of several users who delete one rule at once, exactly one is published" with scenarios {
  with_baselined_store(() => {
    codes = simulate(only: [], () => tasks.map_index(3, user => {
      run_command("fw 'insert block port {100 + user}; delete r2; publish'").exit_code
    }))

    expect codes.sorted() == [0, 1, 1]
    for user, code in codes {
      expect ok("list").contains("port {100 + user}") == (code == 0)
    }
  })
}

test "a restore is right whoever else publishes at the same time" with scenarios {
  set_time_limit(120s)
  with_bad_version(() => {
    other = each("fw 'delete r2; insert block first; publish'", "fw restore v0", "fw restore v1")
    check_concurrent("fw restore v1", other, reads: reads + ["fw changes v2 latest brief"])
  })
}

test "of several users who restore one version at once, exactly one is published" with scenarios {
  with_baselined_store(() => {
    _ = ok("move r3 first; publish")
    codes =
      simulate(only: [], () => tasks.map_index(3, _ => run_command("fw restore v1").exit_code))
    expect codes.sorted() == [0, 1, 1] and ok("compare v1 latest") == "v1 to v3: 0 differences\n"
  })
}

test "a query for a past time gives the same answer during a publication as after it"
    with scenarios {
  with_baselined_store(() => {
    (_, asked) = pause_at_each_operation(
      () => ok("delete r1; publish"),
      _ => {
        wait(1s)
        query = "list at {Clock.now()}"
        wait(1s)
        (query, ok(query))
      },
    )

    if asked is some((query, answer)) { expect ok(query) == answer }
  })
}

// If it did, queries that keep overlapping could hold up a publication for ever.
test "a query doesn't go ahead of a publication that's waiting for an earlier query"
    with scenarios {
  set_time_limit(120s)
  with_baselined_store(() => {
    (statements, is_new_run) = (each("'delete r1; publish'", "restore v0"), each(false, true))
    batch = start_command("fw")
    wait(1s)
    (_, started) = pause_at_each_operation(
      () => ok("list"),
      _ => {
        writer = start_command("fw {statements}")
        wait(200ms)
        reader = if is_new_run { start_command("fw") } else { batch }
        reader.type_text("list\n")
        wait(200ms)
        (writer, reader)
      },
    )

    if started is some((writer, reader)) {
      reader.close_input()
      expect writer.wait_for_exit(1s) == 0 and reader.wait_for_exit(1s) == 0
      expect reader.stdout().starts_with("v2:")
    }
  })
}

test "a slow query doesn't take publications that overtake it for an old head" with scenarios {
  with_baselined_store(() => {
    (answer, _) =
      pause_at_each_operation(() => ok("list"), _ => ok("delete r1; publish; delete r2; publish"))

    expect answer == ok("list at {answer.cut(':').0}")
  })
}

test "a backup keeps a publication waiting, but not the queries that come after it" with scenarios {
  with_baselined_store(() => {
    (files, listing) = (files_in("fw"), ok("list"))
    writer = main_host().run_function(() => {
      _lock = io.lock("fw/", shared: true)
      waiting = start_command("fw 'delete r1; publish'")
      wait(5s)
      reader = start_command("fw list")
      expect reader.wait_for_exit(1s) == 0 and reader.stdout() == listing
      expect waiting.exit_code() is none and files_in("fw") == files
      waiting
    })

    expect writer.wait_for_exit(1s) == 0
  })
}

test "a slow init doesn't erase what someone else publishes meanwhile" with scenarios {
  with_no_store(() => {
    (_, receipt) = pause_at_each_operation(
      () => run_command("fw init"),
      _ => {
        expect run_command("fw init").exit_code == 0
        ok("insert block; publish")
      },
    )

    if receipt is not none { expect ok("list").starts_with("v1: 1 rule") }
  })
}
