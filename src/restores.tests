// Putting a past version back, through the real main.
import server/scenarios { CommandResult, move_clock, run_command, start_command, wait, write_file }
import ./commands { bytes_of, failure, lines, ok, with_baseline }
import ./fixtures { with_empty_store }

const database = "block from any to 10.20.0.0/24 port any"
const ssh = "allow from 10.0.0.0/8 to any port 22"
const open_ssh = "allow from any to any port 22"
const web = "allow from any to any port 443"
const rest = "block from any to any port any"
const postgres = "allow from any to any port 5432"

fn good_rules(version: Int) -> Text {
  lines(["v{version}: 4 rules", "1 r1 {database}", "2 r2 {ssh}", "3 r3 {web}", "4 r4 {rest}"])
}

// Runs a test on three versions, of which only v1 is good.
fn with_two_mistakes(scene: fn()) {
  with_empty_store(() => {
    _ = ok(lines([
      "insert {database}; insert {ssh}; insert {web}; insert block; publish",
      "move r1 after r3; edit r2 from any; publish",
      "insert {postgres} first; publish",
    ]))
    scene()
  })
}

test "a restore publishes a past version's rules, as the differences that compare lists"
    with scenarios {
  with_two_mistakes(() => {
    past = ok("list at v1; list at v2; list at v3")
    options = each("", "--from-beginning", "--baseline-every 1")
    expect ok("restore v1\nlist\ncompare v1 latest", options)
      == "published v4\n{good_rules(4)}v1 to v4: 0 differences\n"
    expect ok("changes v3 v4 brief") == lines([
      "v3 to v4: 3 differences",
      "v4 moved r1 from 4 to 1: {database}",
      "v4 edited r2 at 2: {open_ssh} => {ssh}",
      "v4 deleted r5 at 1: {postgres}",
    ])
    expect ok("versions").ends_with(" 3 changes\n")
    expect ok("trace r1").ends_with(" moved r1 from 4 to 1: {database}\n")
    expect ok("audit v1 latest where allow to 10.20.0.0/24 brief") == lines([
      "v1 to v4: 3 stretches",
      "v2-v3 r2 {open_ssh}",
      "v2-v3 r3 {web}",
      "v3-v3 r5 {postgres}",
    ])
    expect ok("list at v1; list at v2; list at v3") == past
  })
}

test "a restore that's refused publishes nothing" with scenarios {
  with_two_mistakes(() => {
    _ = ok("restore v1")
    versions = ok("versions")
    expect run_command("fw restore v1")
      == failure(1, "nothing to restore: the latest rules are those of v1")
    expect run_command("fw restore {each("latest", "9999-01-01T00:00:00Z")}")
      == failure(1, "nothing to restore: the latest rules are those of v4")
    expect run_command("fw restore v9") == failure(1, "v9 hasn't been published")
    for when in ["v2", "v1", "v9"] {
      expect run_command("fw", input: "edit r3 port 8443\nrestore {when}\npublish\n")
        == failure(1, "line 2: can't restore with 1 unpublished change: publish or discard first")
    }

    expect ok("versions") == versions
  })
}

test "a run may restore once it has discarded or published, and then go on" with scenarios {
  with_two_mistakes(() => {
    expect ok("edit r3 port 8443; publish; restore v1") == lines(["published v4", "published v5"])
    expect ok("edit r3 port 8443; discard\nrestore v2\ninsert allow port 53 first; publish\nlist")
      == lines([
        "published v6",
        "published v7, inserting r6",
        "v7: 5 rules",
        "1 r6 allow from any to any port 53",
        "2 r2 {open_ssh}",
        "3 r3 {web}",
        "4 r1 {database}",
        "5 r4 {rest}",
      ])
  })
}

test "restoring v0 leaves no rules" with scenarios {
  with_two_mistakes(() => {
    when = each("v0", "2001-01-01T00:00:00Z")
    expect ok("restore {when}\nlist\nlist at v1", each("", "--from-beginning"))
      == "published v4\nv4: 0 rules\n{good_rules(1)}"
  })
}

test "a deleted rule comes back in its place with a new id, and its old one stays refused"
    with scenarios {
  with_two_mistakes(() => {
    slow = start_command("fw")
    slow.type_text("edit r1 allow\n")
    wait(1s)
    _ = ok("delete r1; delete r3; publish")

    expect ok("restore v1; list; changes v4 v5 brief") == lines([
      "published v5, inserting r6 to r7",
      "v5: 4 rules",
      "1 r6 {database}",
      "2 r2 {ssh}",
      "3 r7 {web}",
      "4 r4 {rest}",
      "v4 to v5: 4 differences",
      "v5 edited r2 at 2: {open_ssh} => {ssh}",
      "v5 deleted r5 at 1: {postgres}",
      "v5 inserted r6 at 1: {database}",
      "v5 inserted r7 at 3: {web}",
    ])
    expect ok("trace r1").ends_with(" deleted r1 at 4: {database}\n")

    slow.type_text("publish\n")
    expect slow.wait_for_exit(1m) == 1 and slow.stderr().ends_with("r1 has been deleted\n")
    expect ok("restore v1") == "published v6, inserting r8 to r9\n"
  })
}

test "a restore by time gets the clock warning that a list does" with scenarios {
  with_two_mistakes(() => {
    move_clock(8760h)
    _ = ok("restore v1")
    move_clock(-8760h)
    wait(1m)
    expect run_command("fw 'edit r3 block; publish'").exit_code == 0
    wait(1m)
    now = Clock.now()

    doubt = run_command("fw list at {now}").stderr
    expect doubt.contains("v5 is left out")
    behind = "the clock is behind the history, so this version is dated just after the last"
    expect run_command("fw {each("", "--from-beginning")} restore {now}") == CommandResult {
      stdout: "published v6, inserting r6\n",
      stderr: "{doubt}rulehist: warning: {behind}\n",
    }

    expect ok("list") == ok("list at v3").replace("v3:", "v6:").replace("r5", "r6")
  })
}

test "a restore that fails has the exit codes of a publication" with scenarios {
  with_two_mistakes(() => {
    writer = start_command("fw restore v1")
    writer.close_output()
    expect writer.wait_for_exit(1m) == 4 and writer.stderr().starts_with("rulehist: published v4,")

    // The latest version is read from its baseline, so only the restore meets the damage.
    _ = ok("delete r1; publish", with_baseline)
    var log = bytes_of("fw/log")
    log[20] ^= 1
    write_file("fw/log", log)
    expect run_command("fw restore v1") == failure(3, "the log is damaged at v1")
    expect ok("list").starts_with("v5:")
  })
}
