// A run as a whole: how it starts, reads its input and ends.
import server/scenarios { CommandResult, run_command, start_command, write_file }
import ./commands { failure, lines, ok }
import ./fixtures { first_version, ssh, with_empty_store, with_three_rules }

test "a store has to be made, and only once" with scenarios {
  with_three_rules(() => {
    expect run_command("other list") == failure(3, "there is no store here: `init` makes one")
    expect run_command("other", input: "") == run_command("other list")
    expect run_command("fw init") == failure(1, "this folder has a history already")
  })
}

test "nothing on a line runs if it goes on after a carriage return" with scenarios {
  with_three_rules(() => {
    complaint = "expected the end of the line after a carriage return, but found"
    hidden = "insert allow port 22 # ssh\rinsert block\npublish\n"
    expect run_command("fw", input: hidden) == failure(2, "line 1: {complaint} \"insert\"")
    expect run_command("fw '{hidden}'") == failure(2, "{complaint} \"insert\"")
    expect run_command("fw", input: "list at v0\ndelete r3; publish # done\rlist\n")
      == CommandResult { ..failure(2, "line 2: {complaint} \"list\""), stdout: "v0: 0 rules\n" }
    expect ok("list") == first_version()

    expect ok("insert allow port 22 # ssh\r\ninsert allow port 80\r\ninsert block\r\npublish\r\n")
      == "published v2, inserting r4 to r6\n"
  })
}

test "a closed pipe ends a query quietly, but a lost receipt is reported" with scenarios {
  with_three_rules(() => {
    reader = start_command("fw list")
    reader.close_output()
    expect reader.wait_for_exit(1m) == 141 and reader.stderr() == ""

    writer = start_command("fw 'delete r1; publish'")
    writer.close_output()
    expect writer.wait_for_exit(1m) == 4 and writer.stderr().starts_with("rulehist: published v2,")
  })
}

test "one store goes through changes, queries and refusals, and then loses its files"
    with scenarios {
  with_empty_store(() => {
    secure_web = "allow from ::/0 to 2001:db8::/32 port 80-443"
    low_ports = "block from any to any port 0-1023"
    statements = lines([
      "insert block from ::ffff:10.6.0.0/112; insert {ssh}; insert {secure_web}",
      "insert block port 0-1023; publish",
      "delete r1; publish",
      "match at v1 from 10.6.0.9 to 192.0.2.1 port 22",
      "match from ::ffff:10.6.0.9 to 192.0.2.1 port 22",
      "match from ::ffff:192.0.2.9 to 2001:db8::1 port 443",
      "match from 2001:db8::2 to 2001:db8::1 port 1024",
      "list at v1 where allow port 443",
      "compare v1 v2",
      "verify",
    ])
    expect ok(statements, "--baseline-every 2") == lines([
      "published v1, inserting r1 to r4",
      "published v2",
      "v1: block",
      "1 r1 block from 10.6.0.0/16 to any port any",
      "v2: allow",
      "1 r2 {ssh}",
      "v2: block",
      "3 r4 {low_ports}",
      "v2: no rule matches",
      "v1: 1 of 4 rules",
      "3 r3 {secure_web}",
      "v1 to v2: 1 difference",
      "deleted r1 at 1: block from 10.6.0.0/16 to any port any",
      "verified the log up to v2, and 1 baseline",
    ])

    expect run_command("fw 'edit r2 block; insert allow first; insert allow before r1; publish'")
      == failure(1, "the change set is refused: r1 has been deleted")
    canceled = "insert allow; delete new1; publish; compare v2 v3; changes v2 v3 brief; delete r2"
    expect run_command("fw '{canceled}'") == CommandResult {
      ..failure(1, "dropped 1 change without a publish"),
      stdout: lines([
        "published v3, inserting r5",
        "v2 to v3: 0 differences",
        "v2 to v3: 1 difference",
        "v3 inserted and deleted r5",
      ]),
    }

    expect run_command("fw init") == failure(1, "this folder has a history already")

    write_file("fw/baseline-1", "junk\n")
    damage = "baseline-1 is damaged, and can safely be removed"
    expect run_command("fw 'list; verify'") == CommandResult {
      exit_code: 3,
      stdout: lines(["v3: 3 rules", "1 r2 {ssh}", "2 r3 {secure_web}", "3 r4 {low_ports}"]),
      stderr: lines(["rulehist: warning: skipping a baseline: {damage}", "rulehist: {damage}"]),
    }

    write_file("fw/log", "junk\n")
    expect run_command("fw --from-beginning 'list at v0; list at v1'")
      == CommandResult { ..failure(3, "the log is damaged at v1"), stdout: "v0: 0 rules\n" }
    write_file("fw/head", "junk\n")
    expect run_command("fw 'insert allow; publish'")
      == failure(3, "the store's head file is damaged or missing")
  })
}
