// Traces rules through the history.
import ./difference { Difference, Standing }
import ./history { Stamp }
import ./rule { Parts }
import ./rule_set { Change, Id, RuleSet }
import ./span { Span }
import ./store { View }

// What one publication did to a rule, taken as a whole. `difference` is none if the rule was
// inserted and deleted by the same one, and so never stood.
pub data Event { stamp: Stamp, id: Id, difference: Difference? }

pub data NoSuchRule { id: Id }

// This scans the whole log, but only rebuilds the versions around the publications that matter.
pub fn events(view: View, id: Id) -> List<Event> {
  var found = List<Event>(), log = view.whole_log(), replay = view.beginning(), ids_used = 0
  while log.next() is some(publication) {
    (stamp, changes) = (publication.stamp, publication.changes)
    existed = id <= ids_used
    ids_used += changes.count(change => change is :insert(_, _))
    is_born = not existed and id <= ids_used
    if not is_born and not changes.any(change => change.subject() == id) { continue }

    replay = view.advance(replay, :version(stamp.version - 1))
    before = standing(replay.snapshot.rules, id)
    replay = view.advance(replay, :version(stamp.version))
    after = standing(replay.snapshot.rules, id)

    is_moved = changes.any(change => change is :move(_, _) and change.subject() == id)
    found.append(events_of_rule(stamp, id, before, after, is_moved))
    if after is none { break }
  }

  if id > ids_used { fail NoSuchRule { id } }
  found
}

// Walks to the span's end, and gives the events of the rules that pass the filter just before or
// just after each publication.
pub fn events_in(edit walk: Span, filter: Parts) -> List<Event> {
  var found = List<Event>()
  while walk.upcoming() is some(publication) {
    changes = publication.changes
    ids = walk.snapshot().rules.ids_in(changes)
    moved =
      Set.of(changes.filter(change => change is :move(_, _)).filter_map(move => move.subject()))
    before = standings(walk.snapshot().rules, ids)
    walk.step()
    after = standings(walk.snapshot().rules, ids)

    for id in ids.keys().sorted() {
      (was, now) = (before.get(id), after.get(id))
      if filter == Parts {} or passes(was, filter) or passes(now, filter) {
        found.append(events_of_rule(publication.stamp, id, was, now, moved.has(id)))
      }
    }
  }

  found
}

fn passes(stood: Standing?, filter: Parts) -> Bool {
  stood is some(found) and found.rule.passes(filter)
}

// The events of a rule that the publication inserted or named.
fn events_of_rule(
  stamp: Stamp,
  id: Id,
  before: Standing?,
  after: Standing?,
  is_moved: Bool,
) -> List<Event> {
  if before is none and after is none { return [Event { stamp, id, difference: none }] }
  difference.of_rule(before, after, is_moved).map(found => Event { stamp, id, difference: found })
}

pub fn Event.outcome(self) -> Text {
  if @difference is some(found) { "{found}" } else { "inserted and deleted r{@id}" }
}

fn standing(rules: RuleSet, id: Id) -> Standing? { difference.standing(rules, try rules.find(id)) }

fn standings(rules: RuleSet, ids: Set<Id>) -> Map<Id, Standing> {
  var found = Map<Id, Standing>()
  for index, entry in rules.entries {
    if ids.has(entry.id) { found[entry.id] = difference.standing(rules, index) }
  }

  found
}
