// How the rules of two versions differ.
import ./rule { Rule }
import ./rule_set { Change, Id, Place, RuleSet }

// A rule as it stood in one version. Positions count from 1.
pub data Standing { id: Id, position: Int, rule: Rule }

pub type Difference =
  | deleted(Standing)
  | inserted(Standing)
  | moved(before: Standing, after: Standing)
  | edited(before: Standing, after: Standing)

// Lists the deletions in their old order, and then the rest in their new order. A rule that only
// shifts, because others come, go or move, isn't listed. As few rules as possible are called moved,
// and among those answers, as few as possible whose position is the same in both versions.
pub fn between(before: RuleSet, after: RuleSet) -> List<Difference> {
  old_indexes = indexes(before)
  new_indexes = indexes(after)
  unmoved =
    unmoved_indexes(after.entries.map(entry => old_indexes.get(entry.id)), before.entries.size)

  var differences = List<Difference>()
  for index, entry in before.entries {
    if not new_indexes.has(entry.id) { differences.push(:deleted(standing(before, index))) }
  }

  for index, entry in after.entries {
    was = old_indexes.get(entry.id).map(old_index => standing(before, old_index))
    differences.append(of_rule(was, standing(after, index), not unmoved.has(index)))
  }

  differences
}

// The change set that gives `before` the rules of `after`, with one change for each difference. A
// rule that `before` lacks is inserted afresh, since a deleted rule's id never comes back.
pub fn changes_between(before: RuleSet, after: RuleSet) -> List<Change> {
  claim result.size == between(before, after).size

  differences = between(before, after)
  places = places_in(after, differences)
  differences.map(found => match found {
    :deleted(was) => Change.delete(:published(was.id))
    :inserted(now) => :insert(now.rule, places[now.position - 1])
    :moved(_, now) => :move(:published(now.id), places[now.position - 1])
    :edited(_, now) => :update(:published(now.id), now.rule.parts())
  })
}

// Where to put each rule: just before the next one that's neither inserted nor moved. Those that
// share a place end up in order, since the differences are in that order.
fn places_in(after: RuleSet, differences: [Difference]) -> List<Place> {
  placed = Set.of(differences.filter_map(found => {
    if found is :inserted(now) | :moved(_, now) { now.id } else { none }
  }))

  var places = List.filled(after.entries.size, Place.last), place = Place.last
  for index, entry in reverse after.entries {
    places[index] = place
    if not placed.has(entry.id) { place = :before(:published(entry.id)) }
  }

  places
}

// What became of one rule, which may be missing from either version.
pub fn of_rule(before: Standing?, after: Standing?, is_moved: Bool) -> List<Difference> {
  match (before, after) {
    (none, none) => []
    (none, some(now)) => [:inserted(now)]
    (some(was), none) => [:deleted(was)]
    (some(was), some(now)) => {
      var differences = List<Difference>()
      if is_moved { differences.push(:moved(was, now)) }
      if was.rule != now.rule { differences.push(:edited(was, now)) }
      differences
    }
  }
}

pub fn standing(rules: RuleSet, index: Size) -> Standing {
  entry = rules.entries[index]
  Standing { id: entry.id, position: index + 1, rule: entry.rule }
}

fn indexes(rules: RuleSet) -> Map<Id, Size> {
  var found = Map<Id, Size>()
  for index, entry in rules.entries { found[entry.id] = index }
  found
}

// Some rules that are in the same order in both versions. `stayed_put` counts those whose position
// is the same too, and `last` is the last one's index in the new version.
data Chain { size: Int = 0, stayed_put: Int = 0, last: Size? = none }

fn better(a: Chain, b: Chain) -> Chain {
  if (b.size, b.stayed_put) > (a.size, a.stayed_put) { b } else { a }
}

// The new indexes of the rules in the best chain, given each new index's old one, if it has one.
fn unmoved_indexes(old_indexes: [Size?], old_size: Size) -> Set<Size> {
  var chains = Chains.new(old_size), previous = List<Size?>.filled(old_indexes.size, none)
  for index, was in old_indexes {
    old_index = was else continue
    start = chains.best_before(old_index)
    previous[index] = start.last
    stayed_put = start.stayed_put + (if old_index == index { 1 } else { 0 })
    chains.add(old_index, Chain { size: start.size + 1, stayed_put, last: index })
  }

  var unmoved = Set<Size>(), next = chains.best_before(old_size).last
  while next is some(index) {
    unmoved.add(index)
    next = previous[index]
  }

  unmoved
}

// The chains so far, by the old index at which they end. It's a Fenwick tree, so each call takes
// logarithmic time: `best[i]` is the best that ends from `i & (i + 1)` to `i`.
type Chains { best: List<Chain> }

fn Chains.new(old_size: Size) -> Chains { Chains { best: List.filled(old_size, Chain {}) } }

fn Chains.add(edit self, old_index: Size, chain: Chain) {
  var at: Int = old_index
  while at < @best.size {
    @best[at] = better(@best[at], chain)
    at |= at + 1
  }
}

fn Chains.best_before(self, old_index: Size) -> Chain {
  var found = Chain {}, end: Int = old_index
  while end > 0 {
    found = better(found, @best[end - 1])
    end &= end - 1
  }

  found
}

pub Difference is Shown {
  fn text(self) -> Text {
    match self {
      :deleted(was) => "deleted r{was.id} at {was.position}: {was.rule}"
      :inserted(now) => "inserted r{now.id} at {now.position}: {now.rule}"
      :moved(was, now) => "moved r{now.id} from {was.position} to {now.position}: {now.rule}"
      :edited(was, now) => "edited r{now.id} at {now.position}: {was.rule} => {now.rule}"
    }
  }
}
