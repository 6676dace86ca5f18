// Gathering changes and publishing them, through the real main.
import server/scenarios { run_command, start_command, wait }
import ./commands { failure, lines, ok, time_of }
import ./fixtures { first_version, rest, ssh, web, with_three_rules }

test "a change set becomes the next version, and older ones stay as they were" with scenarios {
  with_three_rules(() => {
    expect ok("insert block port 23 first; move r2 after new1; edit r3 allow; delete r1; publish")
      == "published v2, inserting r4\n"
    expect ok("list") == lines([
      "v2: 3 rules",
      "1 r4 block from any to any port 23",
      "2 r2 {web}",
      "3 r3 allow from any to any port any",
    ])
    expect ok("list at v1") == first_version()
    expect ok("list at v0") == "v0: 0 rules\n"
    expect ok("versions") == lines(["v1 {time_of(1)} 3 changes", "v2 {time_of(2)} 4 changes"])
    expect run_command("fw list at v3") == failure(1, "v3 hasn't been published")
  })
}

test "changes that aren't published leave no trace" with scenarios {
  with_three_rules(() => {
    expect ok("delete r1; list; discard") == first_version()
    expect run_command("fw delete r1") == failure(1, "dropped 1 change without a publish")
    expect run_command("fw publish") == failure(1, "there are no changes to publish")
    expect run_command("fw", input: "delete r1\nmove r2\npublish\n")
      == failure(2, "line 2: expected first, last, before or after, but the statement ends")
    expect run_command("fw 'delete r1; delete r9; publish'")
      == failure(1, "the change set is refused: there is no rule r9")
    expect ok("list") == first_version()
  })
}

test "a publication has just the changes since the last discard or publish" with scenarios {
  with_three_rules(() => {
    _ = ok("delete r1; delete r2; discard; insert allow; list; publish; delete r3; publish")
    expect ok("list")
      == lines(["v3: 3 rules", "1 r1 {ssh}", "2 r2 {web}", "3 r4 allow from any to any port any"])
    expect ok("versions").lines()[1..] == ["v2 {time_of(2)} 1 change", "v3 {time_of(3)} 1 change"]
  })
}

test "a change set is refused entirely if someone has since deleted one of its rules"
    with scenarios {
  with_three_rules(() => {
    slow = start_command("fw")
    slow.type_text("edit r1 block\ninsert allow before r2\n")
    wait(1s)
    _ = ok("delete r2; publish")
    slow.type_text("publish\n")
    expect slow.wait_for_exit(1m) == 1 and slow.stdout() == ""
    expect slow.stderr() == "rulehist: line 3: the change set is refused: r2 has been deleted\n"
    expect ok("list") == lines(["v2: 2 rules", "1 r1 {ssh}", "2 r3 {rest}"])
  })
}
