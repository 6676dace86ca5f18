// Which rules decided some traffic, and in which versions.
import ./history { Version }
import ./region { Region }
import ./rule { Parts }
import ./rule_set { Entry, Id, RuleSet }
import ./span { Span }

// A longest run of versions in which one rule decides and keeps its contents. `decider` is none for
// a run in which some packet matches no rule. `start` and `end` are none at the span's own ends.
pub data Stretch {
  decider: Entry?,
  first: Version,
  last: Version,
  start: Moment?,
  end: Moment? = none,
}

// Walks to the span's end. The stretches are in the order that they began in.
pub fn stretches(edit walk: Span, filter: Parts) -> List<Stretch> {
  var found = List<Stretch>(), newest = Map<Id?, Size>(), times = List<Moment>()
  loop {
    stamp = walk.snapshot().stamp
    times.push(stamp.time)
    for decider in deciders(walk.snapshot().rules, filter.region()) {
      if decider is some(entry) and (filter.action else entry.rule.action) != entry.rule.action {
        continue
      }

      if newest.get(decider?.id) is some(at)
          and found[at].last == stamp.version - 1
          and found[at].decider == decider {
        found[at].last = stamp.version
      } else {
        newest[decider?.id] = found.size
        start = if stamp.version == walk.first { none } else { stamp.time }
        found.push(Stretch { decider, first: stamp.version, last: stamp.version, start })
      }
    }

    if walk.upcoming() is none { break }
    walk.step()
  }

  for edit stretch in found { stretch.end = times.get(stretch.last + 1 - walk.first) }
  found
}

// The rules that are the first match for some of the traffic, and then none if some is unmatched.
fn deciders(rules: RuleSet, traffic: Region) -> List<Entry?> {
  var found = List<Entry?>(), covers = List<Region>()
  for entry in rules.entries {
    covered = entry.rule.region().intersection(traffic) else continue
    if covered.find_gap(covers) is not none { found.push(entry) }
    covers.push(covered)
  }

  if traffic.find_gap(covers) is not none { found.push(none) }
  found
}
