// Stores that an earlier program wrote.
import server/scenarios
import ./commands { lines, ok }
import ./fixtures { make_first_format_store, rest, ssh, with_no_store }

test "a store in the first format has the same history, and takes publications" with scenarios {
  with_no_store(() => {
    make_first_format_store("fw")
    options = each("", "--from-beginning", "--baseline-every 1")
    history = lines([
      "v1 2027-01-06T10:27:28.931112Z 2 changes",
      "v2 2027-01-06T10:27:28.932612Z 2 changes",
      "v3 2027-01-06T10:27:28.934091Z 2 changes",
    ])
    wider = "r2 allow from 10.0.0.0/8 to any port 22-23"
    site = "r3 block from any to 2001:db8::/32 port any"
    past = "list at v1; list at 2027-01-06T10:27:28.933Z; list at v3"
    answers = lines(["v1: 2 rules", "1 r2 {ssh}", "2 r1 {rest}"])
      + lines(["v2: 3 rules", "1 {site}", "2 {wider}", "3 r1 {rest}"])
      + lines(["v3: 2 rules", "1 {wider}", "2 {site}"])
    expect ok("versions") == history and ok(past, options) == answers
    expect ok("verify") == "verified the log up to v3, and 1 baseline\n"

    expect ok("delete r2; insert block; publish", options) == "published v4, inserting r4\n"
    expect ok("list", options) == lines(["v4: 2 rules", "1 {site}", "2 r4 {rest}"])
    expect ok("versions").starts_with(history) and ok(past, options) == answers
    expect ok("verify").starts_with("verified the log up to v4")
  })
}
