// The queries about a span of time, through the real main.
import server/scenarios { CommandResult, move_clock, run_command, wait, write_file }
import ./commands { bytes_of, failure, lines, ok, time_of, with_baseline }
import ./fixtures { with_empty_store }

const low_half = "block from 10.6.0.0/17 to any port any"
const high_half = "block from 10.6.128.0/17 to any port any"
const high_web = "block from 10.6.128.0/17 to any port 80"
const site_ssh = "allow from 10.6.0.0/16 to any port 22"
const ssh = "allow from 10.0.0.0/8 to any port 22"
const telnet = "allow from 10.0.0.0/8 to any port 22-23"
const rest = "block from any to any port any"

// Runs a test on six versions, in which a hole was opened at v2 and closed at v4.
fn with_closed_hole(scene: fn()) {
  with_empty_store(() => {
    _ = ok(
      lines([
        "insert {low_half}; insert {high_half}; insert {site_ssh}; insert {ssh}; insert block",
        "publish",
        "edit r2 port 80; publish",
        "move r3 first; publish",
        "move r3 after r2; edit r2 port any; publish",
        "insert allow port 23 first; delete new1; delete r5; publish",
        "edit r4 port 22-23; move r4 first; publish",
      ]),
      "--baseline-every 3",
    )
    scene()
  })
}

// Adds v7 to v9, whose first three rules cover every packet at v7, but not at v8 or v9.
fn publish_both_families() {
  _ = ok(lines([
    "insert block from 0.0.0.0/0 port 0-1023 first; insert block from ::/0 port 0-1023 after new1",
    "insert block port 1024-65535 after new2; insert allow after new3; publish",
    "edit r9 port 1025-65535; publish",
    "edit r9 port 1024-65535; edit r8 from ::/1; publish",
  ]))
}

test "an audit shows when a hole was open, and not the rules that others hide" with scenarios {
  with_closed_hole(() => {
    options = each("", "--from-beginning")
    expect ok("audit v1 v5 where allow from 10.6.0.0/16 port 22 brief", options)
      == lines(["v1 to v5: 1 stretch", "v2-v3 r3 {site_ssh}"])
    expect ok("audit v4 v5 where allow from 10.6.0.0/16 brief", options)
      == "v4 to v5: 0 stretches\n"
    expect ok("audit v1 latest where allow port 22 brief", options) == lines([
      "v1 to v6: 4 stretches",
      "v1-v5 r4 {ssh}",
      "v2-v3 r3 {site_ssh}",
      "v5-v6 no rule matches",
      "v6-v6 r4 {telnet}",
    ])
    expect ok("audit 2001-01-01T00:00:00Z 2999-01-01T00:00:00Z brief", options) == lines([
      "v0 to v6: 10 stretches",
      "v0-v0 no rule matches",
      "v1-v6 r1 {low_half}",
      "v1-v1 r2 {high_half}",
      "v1-v5 r4 {ssh}",
      "v1-v4 r5 {rest}",
      "v2-v3 r2 {high_web}",
      "v2-v3 r3 {site_ssh}",
      "v4-v6 r2 {high_half}",
      "v5-v6 no rule matches",
      "v6-v6 r4 {telnet}",
    ])
  })
}

test "a stretch has its times, except at the span's own ends" with scenarios {
  with_closed_hole(() => {
    packet = "from 10.6.200.1 to 192.0.2.1 port 22"
    expect ok("audit v1 v6 where {packet}") == lines([
      "v1 to v6: 4 stretches",
      "v1-v1 - {time_of(2)} r2 {high_half}",
      "v2-v3 {time_of(2)} {time_of(4)} r3 {site_ssh}",
      "v4-v5 {time_of(4)} {time_of(6)} r2 {high_half}",
      "v6-v6 {time_of(6)} - r4 {telnet}",
    ])
    expect ok("audit v1 v6 where {packet} brief") == lines([
      "v1 to v6: 4 stretches",
      "v1-v1 r2 {high_half}",
      "v2-v3 r3 {site_ssh}",
      "v4-v5 r2 {high_half}",
      "v6-v6 r4 {telnet}",
    ])
    expect ok("audit v2 v2 where from 10.6.0.0/16 port 22")
      == lines(["v2 to v2: 2 stretches", "v2-v2 - - r1 {low_half}", "v2-v2 - - r3 {site_ssh}"])
    expect ok("audit v0 v0") == lines(["v0 to v0: 1 stretch", "v0-v0 - - no rule matches"])
  })
}

test "an audit is exact across IPv4 and IPv6" with scenarios {
  with_closed_hole(() => {
    publish_both_families()
    open = "r10 allow from any to any port any"
    expect ok("audit v7 v9 brief") == lines([
      "v7 to v9: 7 stretches",
      "v7-v9 r7 block from 0.0.0.0/0 to any port 0-1023",
      "v7-v8 r8 block from ::/0 to any port 0-1023",
      "v7-v7 r9 block from any to any port 1024-65535",
      "v8-v8 r9 block from any to any port 1025-65535",
      "v8-v9 {open}",
      "v9-v9 r8 block from ::/1 to any port 0-1023",
      "v9-v9 r9 block from any to any port 1024-65535",
    ])
    expect ok("audit v7 v9 where allow from ::ffff:10.0.0.0/104 brief")
      == lines(["v7 to v9: 1 stretch", "v8-v8 {open}"])
    expect ok("audit v7 v9 where allow from 2001:db8::/32 port 0-1023 brief")
      == "v7 to v9: 0 stretches\n"
    expect ok("delete r10; audit latest latest where allow brief; discard")
      == lines(["v9 to v9: 1 stretch", "v9-v9 {open}"])
  })
}

test "changes lists what each publication did, by version and then by id" with scenarios {
  with_closed_hole(() => {
    expect ok("changes v1 latest brief", each("", "--from-beginning")) == lines([
      "v1 to v6: 8 differences",
      "v2 edited r2 at 2: {high_half} => {high_web}",
      "v3 moved r3 from 3 to 1: {site_ssh}",
      "v4 edited r2 at 2: {high_web} => {high_half}",
      "v4 moved r3 from 1 to 3: {site_ssh}",
      "v5 deleted r5 at 5: {rest}",
      "v5 inserted and deleted r6",
      "v6 moved r4 from 4 to 1: {telnet}",
      "v6 edited r4 at 1: {ssh} => {telnet}",
    ])
    expect ok("changes v3 v3") == "v3 to v3: 0 differences\n"
    expect ok("changes {time_of(2)} {time_of(3)}")
      == lines(["v2 to v3: 1 difference", "v3 {time_of(3)} moved r3 from 3 to 1: {site_ssh}"])
  })
}

test "changes keeps a rule that passes the filter just before or just after" with scenarios {
  with_closed_hole(() => {
    expect ok("changes v0 v6 where port 23 brief") == lines([
      "v0 to v6: 8 differences",
      "v1 inserted r1 at 1: {low_half}",
      "v1 inserted r2 at 2: {high_half}",
      "v1 inserted r5 at 5: {rest}",
      "v2 edited r2 at 2: {high_half} => {high_web}",
      "v4 edited r2 at 2: {high_web} => {high_half}",
      "v5 deleted r5 at 5: {rest}",
      "v6 moved r4 from 4 to 1: {telnet}",
      "v6 edited r4 at 1: {ssh} => {telnet}",
    ])
    expect ok("changes v3 v4 where allow brief")
      == lines(["v3 to v4: 1 difference", "v4 moved r3 from 1 to 3: {site_ssh}"])
    expect ok("changes v4 v5 where from any brief")
      == lines(["v4 to v5: 1 difference", "v5 deleted r5 at 5: {rest}"])

    publish_both_families()
    high = "block from any to any port 1024-65535"
    higher = "block from any to any port 1025-65535"
    expect ok("changes v6 v9 where block port 1024 brief; changes v8 v9 where port 22 brief")
      == lines([
        "v6 to v9: 3 differences",
        "v7 inserted r9 at 3: {high}",
        "v8 edited r9 at 3: {high} => {higher}",
        "v9 edited r9 at 3: {higher} => {high}",
        "v8 to v9: 1 difference",
        "v9 edited r8 at 2: block from ::/0 to any port 0-1023 => block from ::/1 to any port 0-1023",
      ])
  })
}

test "a span has to go forward, between versions that are published" with scenarios {
  with_closed_hole(() => {
    query = each("audit", "changes")
    expect run_command("fw {query} v3 v2")
      == failure(1, "the span is backwards: v3 is later than v2")
    expect run_command("fw {query} latest {time_of(5)}")
      == failure(1, "the span is backwards: v6 is later than v5")
    expect run_command("fw {query} v1 v10") == failure(1, "v10 hasn't been published")
    expect run_command("fw {query} v10 v1") == failure(1, "v10 hasn't been published")
    expect ok("{query} 2999-01-01T00:00:00Z {time_of(6)}") == ok("{query} v6 v6")
    expect ok("delete r1; {query} v5 latest; discard") == ok("{query} v5 v6")
  })
}

test "a span's times get the same clock warnings as a comparison's" with scenarios {
  with_closed_hole(() => {
    move_clock(8760h)
    _ = ok("delete r1; publish")
    move_clock(-8760h)
    wait(1m)
    expect run_command("fw 'delete r2; publish'").exit_code == 0
    wait(1m)
    now = "{Clock.now()}"

    query = each("audit", "changes")
    options = each("", "--from-beginning")
    for (ends, count) in [("WHEN latest", 1), ("v2 WHEN", 1), ("WHEN WHEN", 2)] {
      stderr = run_command("fw compare {ends.replace("WHEN", now)}").stderr
      expect stderr.count("v8 is left out") == count
      expect run_command("fw {options} {query} {ends.replace("WHEN", now)}")
        == CommandResult { stdout: ok("{query} {ends.replace("WHEN", "v6")}"), stderr }
    }
  })
}

test "damage within a span is reported, though baselines give both of its ends" with scenarios {
  with_closed_hole(() => {
    _ = ok("delete r1; publish", with_baseline)
    var log = bytes_of("fw/log")
    log[log.size - 1] ^= 1
    write_file("fw/log", log)
    _ = ok("compare v1 v7")
    expect run_command("fw {each("audit", "changes")} v1 v7")
      == failure(3, "the log is damaged at v7")
  })
}
