// Which rules decided some traffic, and in which versions.
import ./history { Version }
import ./layers { Layers }
import ./region { Region }
import ./rule { Parts }
import ./rule_set { Entry, Id, RuleSet }
import ./span { Span }

// A longest run of versions in which one rule decides and keeps its contents. `decider` is none for
// a run in which some packet matches no rule. `start` and `end` are none at the span's own ends.
pub data Stretch {
  decider: Entry?,
  first: Version,
  last: Version,
  start: Moment?,
  end: Moment? = none,
}

// Walks to the span's end. The stretches are in the order that they began in.
pub fn stretches(edit walk: Span, filter: Parts) -> List<Stretch> {
  var found = List<Stretch>(), newest = Map<Id?, Size>(), times = List<Moment>()
  var layers = Layers.new(), changed = Set<Id>()
  loop {
    stamp = walk.snapshot().stamp
    times.push(stamp.time)
    for decider in deciders(walk.snapshot().rules, filter, edit layers, changed) {
      if decider is some(entry) and (filter.action else entry.rule.action) != entry.rule.action {
        continue
      }

      if newest.get(decider?.id) is some(at)
          and found[at].last == stamp.version - 1
          and found[at].decider == decider {
        found[at].last = stamp.version
      } else {
        newest[decider?.id] = found.size
        start = if stamp.version == walk.first { none } else { stamp.time }
        found.push(Stretch { decider, first: stamp.version, last: stamp.version, start })
      }
    }

    publication = walk.upcoming() else break
    changed = walk.snapshot().rules.ids_in(publication.changes)
    walk.step()
  }

  for edit stretch in found { stretch.end = times.get(stretch.last + 1 - walk.first) }
  found
}

// The rules that are the first match for some of the traffic, and then none if some is unmatched.
// `layers` is kept from one version to the next. To save time, `changed` names the rules that were
// inserted, edited or moved in between.
fn deciders(rules: RuleSet, filter: Parts, edit layers: Layers, changed: Set<Id>) -> List<Entry?> {
  traffic = filter.region()
  var owners = List<Entry?>(), regions = List<Region>(), is_changed = List<Bool>()
  for entry in rules.entries {
    regions.push(entry.rule.region().intersection(traffic) else continue)
    owners.push(entry)
    is_changed.push(changed.has(entry.id))
  }

  // Unmatched packets fall through to a last layer, which has all of the traffic.
  regions.push(traffic)
  owners.push(none)
  is_changed.push(false)

  layers.update(regions, is_changed)
  var found = List<Entry?>()
  for index, owner in owners {
    if layers.shows(index) { found.push(owner) }
  }

  found
}
