// Traces one rule through the history.
import ./difference { Difference, Standing }
import ./history { Stamp }
import ./rule_set { Change, Id, RuleSet }
import ./store { View }

// What one publication did to the rule, taken as a whole. `difference` is none if the rule was
// inserted and deleted by the same one, and so never stood.
pub data Event { stamp: Stamp, difference: Difference? }

pub data NoSuchRule { id: Id }

// This scans the whole log, but only rebuilds the versions around the publications that matter.
pub fn events(view: View, id: Id) -> List<Event> {
  var found = List<Event>(), log = view.whole_log(), replay = view.beginning(), ids_used = 0
  while log.next() is some(publication) {
    (stamp, changes) = (publication.stamp, publication.changes)
    existed = id <= ids_used
    ids_used += changes.count(change => change is :insert(_, _))
    is_born = not existed and id <= ids_used
    if not is_born and not changes.any(change => is_about(change, id)) { continue }

    replay = view.advance(replay, :version(stamp.version - 1))
    before = standing(replay.snapshot.rules, id)
    replay = view.advance(replay, :version(stamp.version))
    after = standing(replay.snapshot.rules, id)

    if before is none and after is none { found.push(Event { stamp, difference: none }) }
    is_moved = changes.any(change => change is :move(_, _) and is_about(change, id))
    for each_one in difference.of_rule(before, after, is_moved) {
      found.push(Event { stamp, difference: each_one })
    }

    if after is none { break }
  }

  if id > ids_used { fail NoSuchRule { id } }
  found
}

fn is_about(change: Change, id: Id) -> Bool {
  change is :update(ref, _) | :move(ref, _) | :delete(ref) and ref == :published(id)
}

fn standing(rules: RuleSet, id: Id) -> Standing? { difference.standing(rules, try rules.find(id)) }
