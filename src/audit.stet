// Which rules decided some traffic, and in which versions.
import ./history { Version }
import ./layers { Layers, is_topmost }
import ./region { Point, Region, is_covered }
import ./rule { Packet, Parts }
import ./rule_set { Entry, Id, RuleSet }
import ./span { Span }

// A longest run of versions in which one rule decides and keeps its contents. `decider` is none for
// a run in which some packet matches no rule. `start` and `end` are none at the span's own ends.
pub data Stretch {
  decider: Entry?,
  first: Version,
  last: Version,
  start: Moment?,
  end: Moment? = none,
}

// Walks to the span's end. The stretches are in the order that they began in.
pub fn stretches(edit walk: Span, filter: Parts) -> List<Stretch> {
  var found = List<Stretch>(), newest = Map<Id?, Size>(), times = List<Moment>()
  var layers = Layers.new(), changed = Set<Id>()
  loop {
    stamp = walk.snapshot().stamp
    times.push(stamp.time)
    for decider in deciders(walk.snapshot().rules, filter, edit layers, changed) {
      if decider is some(entry) and (filter.action else entry.rule.action) != entry.rule.action {
        continue
      }

      if newest.get(decider?.id) is some(at)
          and found[at].last == stamp.version - 1
          and found[at].decider == decider {
        found[at].last = stamp.version
      } else {
        newest[decider?.id] = found.size
        start = if stamp.version == walk.first { none } else { stamp.time }
        found.push(Stretch { decider, first: stamp.version, last: stamp.version, start })
      }
    }

    publication = walk.upcoming() else break
    changed = walk.snapshot().rules.ids_in(publication.changes)
    walk.step()
  }

  for edit stretch in found { stretch.end = times.get(stretch.last + 1 - walk.first) }
  found
}

// The rules that are the first match for some of the traffic, and then none if some is unmatched.
// `layers` is kept from one version to the next. To save time, `changed` names the rules that were
// inserted, edited or moved in between.
fn deciders(rules: RuleSet, filter: Parts, edit layers: Layers, changed: Set<Id>) -> List<Entry?> {
  // It agrees with `match`. It misses no rule that decides a packet of the traffic, and names none
  // that decides no such packet.
  claim if is_plain(rules, filter) {
    every packet: Packet {
      if filter.covers(packet) { result.has(decider_of(rules, packet)) }
    }
  }

  claim if is_plain(rules, filter) {
    every decider in result {
      any packet: Packet {
        filter.covers(packet) and decider_of(rules, packet) == decider
      }
    }
  }

  traffic = filter.region()
  var owners = List<Entry?>(), regions = List<Region>(), is_changed = List<Bool>()
  for done, entry in rules.entries {
    invariant owners.size == regions.size
    invariant every region in regions { traffic.contains(region) }
    invariant every packet: Packet {
      if is_plain(rules, filter) and filter.covers(packet) {
        is_covered(packet.point(), regions)
          == any earlier in rules.entries[..done] { earlier.rule.matches(packet) }
      }
    }

    invariant if is_plain(rules, filter) { are_deciders(rules, filter, regions, owners) }

    regions.push(entry.rule.region().intersection(traffic) else continue)
    owners.push(entry)
    is_changed.push(changed.has(entry.id))
  }

  // Unmatched packets fall through to a last layer, which has all of the traffic.
  regions.push(traffic)
  owners.push(none)
  is_changed.push(false)

  prove if is_plain(rules, filter) { are_deciders(rules, filter, regions, owners) }
  layers.update(regions, is_changed)
  var found = List<Entry?>()
  for index, owner in owners {
    invariant every packet: Packet {
      if is_plain(rules, filter)
          and filter.covers(packet)
          and is_covered(packet.point(), regions[..index]) {
        found.has(decider_of(rules, packet))
      }
    }

    invariant if is_plain(rules, filter) {
      every decider in found {
        any packet: Packet {
          filter.covers(packet) and decider_of(rules, packet) == decider
        }
      }
    }

    // Each point of the traffic is a real packet's, so a layer that shows decides one.
    prove every point: Point {
      if is_plain(rules, filter) and is_topmost(regions, index, point) {
        filter.covers(rule.packet_at(point)) and decider_of(rules, rule.packet_at(point)) == owner
      }
    }

    if layers.shows(index) { found.push(owner) }
  }

  found
}

// What `match` answers.
spec fn decider_of(rules: RuleSet, packet: Packet) -> Entry? {
  rules.entries[try rules.first_match(packet)]
}

// Whether all of the networks are ones that a user can type.
spec fn is_plain(rules: RuleSet, filter: Parts) -> Bool {
  filter.is_plain() and every entry in rules.entries { entry.rule.is_plain() }
}

// Whether each packet of the traffic is decided by the owner of the first region that has it.
spec fn are_deciders(rules: RuleSet, filter: Parts, regions: [Region], owners: [Entry?]) -> Bool {
  owners.size == regions.size and every packet: Packet {
    every index in 0..regions.size {
      if filter.covers(packet) and is_topmost(regions, index, packet.point()) {
        decider_of(rules, packet) == owners[index]
      }
    }
  }
}
