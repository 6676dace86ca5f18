import ./model { Step, first_steps }
import ./rule_set { Change }

fn after_steps(take start: RuleSet, steps: [Step]) -> RuleSet {
  var rules = start
  for step in steps {
    rules = rules.after([step.change()]) catch _ { continue }
  }

  rules
}

fn listing(rules: RuleSet) -> List<(Id, Rule)> {
  List.filled_by(rules.entries.size, i => (standing(rules, i).id, standing(rules, i).rule))
}

test "the differences are enough to turn one version into the other" (
  early: List<Step>,
  late: List<Step>,
  is_backward: Bool,
) {
  var before = after_steps(rule_set.empty(), first_steps() + early)
  var after = after_steps(before, late)
  if is_backward { swap(edit before, edit after) }
  differences = between(before, after)

  var rows = listing(before)
  for difference in differences {
    if difference is :deleted(was) | :moved(was, _) | :edited(was, _) {
      expect listing(before)[was.position - 1] == (was.id, was.rule)
    }

    if difference is :deleted(was) | :moved(was, _) { rows.retain(row => row.0 != was.id) }
  }

  for difference in differences {
    if difference is :inserted(now) | :moved(_, now) {
      rows.insert(now.position - 1, (now.id, now.rule))
    }

    if difference is :edited(_, now) { rows[now.position - 1].1 = now.rule }
  }

  expect rows == listing(after)
  expect differences.is_empty() == (before.entries == after.entries)
}

test "rules that are only shifted aren't listed, however many others move" {
  before = rule_set.empty().after(List.filled(5000, Change.insert(Rule { action: :allow }, :last)))
  count = each(1, 1000)
  after = before.after(List.filled_by(count, i => Change.move(:published(5 * i + 2), :last)))
  expect between(before, after).size == count
}
