// How the rules of two versions differ.
import diff
import ./rule { Rule }
import ./rule_set { Id, RuleSet }

// A rule as it stood in one version. Positions count from 1.
pub data Standing { id: Id, position: Int, rule: Rule }

pub type Difference =
  | deleted(Standing)
  | inserted(Standing)
  | moved(before: Standing, after: Standing)
  | edited(before: Standing, after: Standing)

// Lists the deletions in their old order, and then the rest in their new order. A rule that only
// shifts, because others come, go or move, isn't listed.
pub fn between(before: RuleSet, after: RuleSet) -> List<Difference> {
  old_indexes = indexes(before)
  new_indexes = indexes(after)
  unmoved = longest_common_order(
    before.entries.map(entry => entry.id).filter(id => new_indexes.has(id)),
    after.entries.map(entry => entry.id).filter(id => old_indexes.has(id)),
  )

  var differences = List<Difference>()
  for index, entry in before.entries {
    if not new_indexes.has(entry.id) { differences.push(:deleted(standing(before, index))) }
  }

  for index, entry in after.entries {
    was = old_indexes.get(entry.id).map(old_index => standing(before, old_index))
    differences.append(of_rule(was, standing(after, index), not unmoved.has(entry.id)))
  }

  differences
}

// What became of one rule, which may be missing from either version.
pub fn of_rule(before: Standing?, after: Standing?, is_moved: Bool) -> List<Difference> {
  match (before, after) {
    (none, none) => []
    (none, some(now)) => [:inserted(now)]
    (some(was), none) => [:deleted(was)]
    (some(was), some(now)) => {
      var differences = List<Difference>()
      if is_moved { differences.push(:moved(was, now)) }
      if was.rule != now.rule { differences.push(:edited(was, now)) }
      differences
    }
  }
}

pub fn standing(rules: RuleSet, index: Size) -> Standing {
  entry = rules.entries[index]
  Standing { id: entry.id, position: index + 1, rule: entry.rule }
}

fn indexes(rules: RuleSet) -> Map<Id, Size> {
  var found = Map<Id, Size>()
  for index, entry in rules.entries { found[entry.id] = index }
  found
}

fn longest_common_order(before: [Id], after: [Id]) -> Set<Id> {
  var kept = Set<Id>()
  for change in diff.items(before, after) {
    if change is :same(index, _) { kept.add(before[index]) }
  }

  kept
}

pub Difference is Shown {
  fn text(self) -> Text {
    match self {
      :deleted(was) => "deleted r{was.id} at {was.position}: {was.rule}"
      :inserted(now) => "inserted r{now.id} at {now.position}: {now.rule}"
      :moved(was, now) => "moved r{now.id} from {was.position} to {now.position}: {now.rule}"
      :edited(was, now) => "edited r{now.id} at {now.position}: {was.rule} => {now.rule}"
    }
  }
}
