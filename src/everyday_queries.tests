// `list`, `match`, `compare` and `trace`, through the real main.
import server/scenarios { run_command, wait }
import ./commands { failure, heading, lines, ok, time_of }
import ./fixtures { rest, ssh, web, with_three_rules }

test "a filter keeps the rules' order and positions" with scenarios {
  with_three_rules(() => {
    expect ok("list where port 443") == lines(["v1: 2 of 3 rules", "2 r2 {web}", "3 r3 {rest}"])
    expect ok("list where allow to 192.0.2.11") == lines(["v1: 1 of 3 rules", "1 r1 {ssh}"])
  })
}

test "the first match wins, in the order of the version that's asked about" with scenarios {
  with_three_rules(() => {
    _ = ok("move r3 first; publish")
    packet = "from 10.1.2.3 to 192.0.2.10 port 443"
    expect ok("match at v1 {packet}") == lines(["v1: allow", "2 r2 {web}"])
    expect ok("match {packet}") == lines(["v2: block", "1 r3 {rest}"])
    expect ok("match at v0 {packet}") == "v0: no rule matches\n"
  })
}

test "two versions are compared by what stood in each" with scenarios {
  with_three_rules(() => {
    _ = ok("insert block port 23; insert block port 25; publish")
    _ = ok("move r4 first; edit r4 port 21; publish; delete r2; insert allow after r1; publish")
    expect ok("compare v2 latest") == lines([
      "v2 to v4: 4 differences",
      "deleted r2 at 2: {web}",
      "moved r4 from 4 to 1: block from any to any port 21",
      "edited r4 at 1: block from any to any port 23 => block from any to any port 21",
      "inserted r6 at 3: allow from any to any port any",
    ])
    expect ok("compare v1 {time_of(1)}") == "v1 to v1: 0 differences\n"
    expect run_command("fw compare v1 v5") == failure(1, "v5 hasn't been published")
  })
}

test "a rule that stayed put is called moved only if that makes for fewer moves" with scenarios {
  with_three_rules(() => {
    _ = ok("move r3 first; move r1 last; publish")
    expect ok("compare v1 v2; compare v2 v1") == lines([
      "v1 to v2: 2 differences",
      "moved r3 from 3 to 1: {rest}",
      "moved r1 from 1 to 3: {ssh}",
      "v2 to v1: 2 differences",
      "moved r1 from 3 to 1: {ssh}",
      "moved r3 from 1 to 3: {rest}",
    ])

    _ = ok("move r1 first; insert allow port 443 first; insert allow port 53 first; publish")
    expect ok("compare v2 v3") == lines([
      "v2 to v3: 3 differences",
      "inserted r5 at 1: allow from any to any port 53",
      "inserted r4 at 2: allow from any to any port 443",
      "moved r1 from 3 to 3: {ssh}",
    ])
  })
}

test "a trace shows what each publication did to one rule" with scenarios {
  with_three_rules(() => {
    _ = ok("insert block before r1; delete r2; publish")
    _ = ok("edit r1 port 1; edit r1 port 2222; move r1 last; publish")
    _ = ok("delete r1; insert allow; delete new1; publish")
    changed = "allow from 10.0.0.0/8 to any port 2222"
    expect ok("trace r1", each("", "--from-beginning")) == lines([
      "v1 {time_of(1)} inserted r1 at 1: {ssh}",
      "v3 {time_of(3)} moved r1 from 2 to 3: {changed}",
      "v3 {time_of(3)} edited r1 at 3: {ssh} => {changed}",
      "v4 {time_of(4)} deleted r1 at 3: {changed}",
    ])
    expect ok("trace r5") == "v4 {time_of(4)} inserted and deleted r5\n"
    expect run_command("fw trace r6") == failure(1, "there is no rule r6")
  })
}

test "a time finds the version that stood then" with scenarios {
  with_three_rules(() => {
    wait(1m)
    between = Clock.now()
    wait(1m)
    _ = ok("delete r1; publish")
    expect heading("list at 1999-01-01T00:00:00Z") == "v0: 0 rules"
    expect heading("list at {time_of(1)}") == "v1: 3 rules"
    expect heading("list at {between}") == "v1: 3 rules"
    expect heading("list at {time_of(2)}") == "v2: 2 rules"
    expect heading("list at 9999-01-01T00:00:00Z") == "v2: 2 rules"
  })
}
