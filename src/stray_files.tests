// What a publication does with the files that the head doesn't list, through the real main.
import server/scenarios { main_host, read_file, read_file_bytes, run_command, write_file }
import ./commands { bytes_of, lines, ok, with_baseline }
import ./fixtures { with_three_rules }

test "a leftover that can't be removed gets a warning, and goes with a later publication"
    with scenarios {
  with_three_rules(() => {
    // Putting the head back leaves what a kill just before its replacement does.
    head = bytes_of("fw/head")
    _ = ok("delete r3; publish", with_baseline)
    write_file("fw/head", head)

    main_host().edit_disk(disk => disk.denied.push("fw/baseline-2"))
    outcome = run_command("fw 'delete r1; publish'")
    expect outcome.exit_code == 0 and outcome.stdout == "published v2\n"
    expect outcome.stderr.starts_with("rulehist: warning: couldn't remove a leftover file: ")

    main_host().edit_disk(disk => disk.denied.clear())
    _ = ok("delete r2; publish")
    expect read_file_bytes("fw/baseline-2") is none
  })
}

test "a user's file that's named like a baseline is neither removed nor replaced" with scenarios {
  with_three_rules(() => {
    names: List<Text> = ["fw/baseline-2", "fw/baseline-4", "fw/baseline-20270106"]
    for name in names { write_file(name, "my notes\n") }

    for index, id in ["r1", "r2", "r3"] {
      outcome = run_command("fw --baseline-every 1 'delete {id}; publish'")
      expect outcome.exit_code == 0 and outcome.stdout == "published v{index + 2}\n"
      expect names.all(name => read_file(name) == "my notes\n")
      warning = "rulehist: warning: couldn't save a baseline: "
      expect if id == "r2" { outcome.stderr == "" } else { outcome.stderr.starts_with(warning) }
    }

    expect ok("verify; list") == lines(["verified the log up to v4, and 1 baseline", "v4: 0 rules"])
  })
}
