import ./model { Step, first_steps }
import ./rule { Parts }

fn after_steps(take start: RuleSet, steps: [Step]) -> RuleSet {
  var rules = start
  for step in steps {
    rules = rules.after([step.change()]) catch _ { continue }
  }

  rules
}

fn listing(rules: RuleSet) -> List<(Id, Rule)> {
  List.filled_by(rules.entries.size, i => (standing(rules, i).id, standing(rules, i).rule))
}

test "the differences are enough to turn one version into the other" (
  early: List<Step>,
  late: List<Step>,
  is_backward: Bool,
) {
  var before = after_steps(rule_set.empty(), first_steps() + early)
  var after = after_steps(before, late)
  if is_backward { swap(edit before, edit after) }
  differences = between(before, after)

  var rows = listing(before)
  for difference in differences {
    if difference is :deleted(was) | :moved(was, _) | :edited(was, _) {
      expect listing(before)[was.position - 1] == (was.id, was.rule)
    }

    if difference is :deleted(was) | :moved(was, _) { rows.retain(row => row.0 != was.id) }
  }

  for difference in differences {
    if difference is :inserted(now) | :moved(_, now) {
      rows.insert(now.position - 1, (now.id, now.rule))
    }

    if difference is :edited(_, now) { rows[now.position - 1].1 = now.rule }
  }

  expect rows == listing(after)
  expect differences.is_empty() == (before.entries == after.entries)
}

test "rules that are only shifted aren't listed, however many others move" {
  before = rule_set.empty().after(List.filled(5000, Change.insert(Rule { action: :allow }, :last)))
  count = each(1, 1000)
  after = before.after(List.filled_by(count, i => Change.move(:published(5 * i + 2), :last)))
  expect between(before, after).size == count
}

// Makes a rule set with these ids, in this order.
fn arranged(ids: [Id], ids_used: Size) -> RuleSet {
  var changes = List.filled(ids_used, Change.insert(Rule { action: :allow }, :last))
  for id in 1..=ids_used {
    if not ids.has(id) { changes.push(:delete(:inserted(id))) }
  }

  rule_set.empty().after(changes + ids.map(id => Change.move(:inserted(id), :last)))
}

// How many rules are called moved, and how many of those have the same position in both versions.
fn cost(before: [Id], after: [Id], moved: [Id]) -> (Int, Int) {
  (moved.size, moved.count(id => before.find(id) == after.find(id)))
}

// Tries every choice of moved rules that leaves the others in one order.
fn least_cost(before: [Id], after: [Id]) -> (Int, Int)? {
  common = before.filter(id => after.has(id))
  var choices: List<List<Id>> = [[]]
  for id in common { choices = choices + choices.map(moved => moved + [id]) }

  choices
    .filter(moved => {
      others = common.filter(id => not moved.has(id))
      others == after.filter(id => others.has(id))
    })
    .map(moved => cost(before, after, moved))
    .min()
}

fn moved_ids(before: RuleSet, after: RuleSet) -> List<Id> {
  between(before, after).filter_map(found => if found is :moved(_, now) { now.id } else { none })
}

type Few = Int where 1 <= it <= 8

fn distinct(drawn: [Few]) -> List<Id> { Set.of(drawn.map(id => Id(id))).keys() }

test "the fewest rules are called moved, and then the fewest that kept their position" (
  early: [Few; 12],
  late: [Few; 12],
) {
  (before, after) = (distinct(early), distinct(late))
  moved = moved_ids(arranged(before, 8), arranged(after, 8))
  expect cost(before, after, moved) == least_cost(before, after)
}

test "the same holds for every order of five rules, with one of them new or none" {
  var after = List<Id>()
  for id in 1..=5 { after.insert(each(0..id), id) }
  new_id = each(0, 2)
  before = after.sorted().filter(id => id != new_id)
  moved = moved_ids(arranged(before, 5), arranged(after, 5))
  expect cost(before, after, moved) == least_cost(before, after)
}

test "when many rules are reversed, the one in the middle isn't called moved" {
  before = List.filled_by(1001, i => Id(i + 1))
  after = before.reversed()
  expect moved_ids(arranged(before, 1001), arranged(after, 1001)) == after.filter(id => id != 501)
}

// Applies the changes between two versions, and checks the rules and ids that they give.
fn expect_changes_lead_from(before: RuleSet, after: RuleSet) {
  changes = changes_between(before, after)
  expect changes.size == between(before, after).size

  var expected = listing(after), next_id = before.next_id
  for edit row in expected {
    if before.find(row.0) is none {
      row.0 = next_id
      next_id += 1
    }
  }

  expect listing(before.after(changes)) == expected
}

test "the changes between two versions give the other's rules, and no deleted id" (
  early: List<Step>,
  late: List<Step>,
) {
  past = after_steps(rule_set.empty(), first_steps() + early)
  expect_changes_lead_from(after_steps(past, late), past)
}

test "they lead to every order of five rules, whichever of them have to come or go" {
  var order = List<Id>()
  for id in 1..=5 { order.insert(each(0..id), id) }
  for gone in 0..32 {
    others = arranged(order.sorted().filter(id => (gone >> (id - 1)) % 2 == 0), 5)
    expect_changes_lead_from(others, arranged(order, 5))
    expect_changes_lead_from(arranged(order, 5), others)
  }
}

test "they undo an edit of any parts" (original: Rule, parts: Parts) {
  past = rule_set.empty().after([:insert(original, :last)])
  expect_changes_lead_from(past.after([:update(:published(1), parts)]), past)
}
