// Answers queries, as the text that's printed.
import ./audit
import ./difference
import ./history { Snapshot }
import ./language { Inquiry, Query }
import ./rule { Packet, Parts }
import ./rule_history
import ./rule_set { Entry, Id }
import ./span { Span }
import ./store { View }

pub fn answer(view: View, query: Query) -> Text {
  match query {
    :list(as_of, filter) => list(view.load(as_of), filter)
    :first_match(as_of, packet) => first_match(view.load(as_of), packet)
    :compare(before, after) => compare(view.load(before), view.load(after))
    :trace(id) => trace_rule(view, id)
    :audit(inquiry) => list_stretches(view, inquiry)
    :changes(inquiry) => list_changes(view, inquiry)
    :versions => versions(view)
    :verify => verify(view)
  }
}

fn load_span(view: View, inquiry: Inquiry) -> Span {
  start = view.advance(view.beginning(), inquiry.first)
  view.warn_if_in_doubt(inquiry.first, start.snapshot.stamp)
  Span.new(view, start, view.load(inquiry.last).stamp.version)
}

fn list(snapshot: Snapshot, filter: Parts) -> Text {
  var rows = "", count = 0
  for index, entry in snapshot.rules.entries {
    if not entry.rule.passes(filter) { continue }
    rows.add(row(index, entry))
    count += 1
  }

  total = snapshot.rules.entries.size.with_noun("rule", "rules")
  summary = if filter == Parts {} { total } else { "{count.with_commas()} of {total}" }
  "v{snapshot.stamp.version}: {summary}\n{rows}"
}

fn first_match(snapshot: Snapshot, packet: Packet) -> Text {
  version = snapshot.stamp.version
  index = snapshot.rules.first_match(packet) else return "v{version}: no rule matches\n"
  entry = snapshot.rules.entries[index]
  "v{version}: {entry.rule.action.name}\n{row(index, entry)}"
}

fn row(index: Size, entry: Entry) -> Text { "{index + 1} r{entry.id} {entry.rule}\n" }

fn compare(before: Snapshot, after: Snapshot) -> Text {
  differences = difference.between(before.rules, after.rules)
  count = differences.size.with_noun("difference", "differences")
  var text = "v{before.stamp.version} to v{after.stamp.version}: {count}\n"
  for found in differences { text.add("{found}\n") }
  text
}

fn trace_rule(view: View, id: Id) -> Text {
  var text = ""
  for event in rule_history.events(view, id) { text.add("{event.stamp} {event.outcome()}\n") }
  text
}

fn list_stretches(view: View, inquiry: Inquiry) -> Text {
  var walk = load_span(view, inquiry)
  stretches = audit.stretches(edit walk, inquiry.filter)
  var text = "{walk}: {stretches.size.with_noun("stretch", "stretches")}\n"
  for stretch in stretches {
    text.add("v{stretch.first}-v{stretch.last} ")
    if not inquiry.is_brief {
      text.add("{time_or_dash(stretch.start)} {time_or_dash(stretch.end)} ")
    }

    text.add(
      if stretch.decider is some(entry) {
        "r{entry.id} {entry.rule}\n"
      } else {
        "no rule matches\n"
      }
    )
  }

  text
}

fn time_or_dash(time: Moment?) -> Text {
  if time is some(known) { "{known}" } else { "-" }
}

fn list_changes(view: View, inquiry: Inquiry) -> Text {
  var walk = load_span(view, inquiry)
  events = rule_history.events_in(edit walk, inquiry.filter)
  var text = "{walk}: {events.size.with_noun("difference", "differences")}\n"
  for event in events {
    when = if inquiry.is_brief { "v{event.stamp.version}" } else { "{event.stamp}" }
    text.add("{when} {event.outcome()}\n")
  }

  text
}

fn versions(view: View) -> Text {
  var text = "", log = view.whole_log()
  while log.next() is some(publication) {
    changes = publication.changes.size.with_noun("change", "changes")
    clock = if publication.clock_reading is some(reading) { " (clock: {reading})" } else { "" }
    text.add("{publication.stamp} {changes}{clock}\n")
  }

  text
}

fn verify(view: View) -> Text {
  baselines = view.verify().with_noun("baseline", "baselines")
  "verified the log up to v{view.latest_version()}, and {baselines}\n"
}
