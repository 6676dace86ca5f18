// Answers queries, as the text that's printed.
import ./difference
import ./history { Snapshot }
import ./language { Query }
import ./rule { Packet, Parts }
import ./rule_history
import ./rule_set { Entry, Id }
import ./store { View }

pub fn answer(view: View, query: Query) -> Text {
  match query {
    :list(as_of, filter) => list(view.snapshot(as_of), filter)
    :first_match(as_of, packet) => first_match(view.snapshot(as_of), packet)
    :compare(before, after) => compare(view.snapshot(before), view.snapshot(after))
    :history(id) => trace_rule(view, id)
    :versions => versions(view)
    :verify => verify(view)
  }
}

fn list(snapshot: Snapshot, filter: Parts) -> Text {
  var rows = "", count = 0
  for index, entry in snapshot.rules.entries {
    if not entry.rule.passes(filter) { continue }
    rows.add(row(index, entry))
    count += 1
  }

  total = snapshot.rules.entries.size.with_noun("rule", "rules")
  summary = if filter == Parts {} { total } else { "{count.with_commas()} of {total}" }
  "v{snapshot.stamp.version}: {summary}\n{rows}"
}

fn first_match(snapshot: Snapshot, packet: Packet) -> Text {
  version = snapshot.stamp.version
  index = snapshot.rules.first_match(packet) else return "v{version}: no rule matches\n"
  entry = snapshot.rules.entries[index]
  "v{version}: {entry.rule.action.name}\n{row(index, entry)}"
}

fn row(index: Size, entry: Entry) -> Text { "{index + 1} r{entry.id} {entry.rule}\n" }

fn compare(before: Snapshot, after: Snapshot) -> Text {
  differences = difference.between(before.rules, after.rules)
  count = differences.size.with_noun("difference", "differences")
  var text = "v{before.stamp.version} to v{after.stamp.version}: {count}\n"
  for found in differences { text.add("{found}\n") }
  text
}

fn trace_rule(view: View, id: Id) -> Text {
  var text = ""
  for event in rule_history.events(view, id) {
    what = if event.difference is some(found) { "{found}" } else { "inserted and deleted r{id}" }
    text.add("{event.stamp} {what}\n")
  }

  text
}

fn versions(view: View) -> Text {
  var text = "", log = view.whole_log()
  while log.next() is some(publication) {
    changes = publication.changes.size.with_noun("change", "changes")
    text.add("{publication.stamp} {changes}\n")
  }

  text
}

fn verify(view: View) -> Text {
  baselines = view.verify().with_noun("baseline", "baselines")
  "verified the log up to v{view.latest_version()}, and {baselines}\n"
}
