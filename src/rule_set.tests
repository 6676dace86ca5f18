import ./model { Model, Step, first_steps }

const append = Change.insert(Rule { action: :allow }, :last)

fn ids(rules: RuleSet) -> List<Id> { rules.entries.map(entry => entry.id) }
fn three_rules() -> RuleSet { empty().after([append, append, append]) }

test "a rule moves to either side of another, in either direction" {
  expect ids(three_rules().after([:move(:published(1), :after(:published(2)))])) == [2, 1, 3]
  expect ids(three_rules().after([:move(:published(1), :before(:published(3)))])) == [2, 1, 3]
  expect ids(three_rules().after([:move(:published(3), :after(:published(1)))])) == [1, 3, 2]
  expect ids(three_rules().after([:move(:published(3), :before(:published(1)))])) == [3, 1, 2]
  expect three_rules()
    .after([:move(:published(2), :after(:published(2)))]) fails Refusal.beside_itself(_)
}

test "every way of referring to a deleted rule is refused" {
  gone = Ref.published(2)
  change: Change = each(
    :delete(gone),
    :update(gone, Parts { action: :block }),
    :move(gone, :first),
    :move(:published(1), :before(gone)),
    :insert(Rule { action: :block }, :after(gone)),
  )
  expect three_rules().after([:delete(gone)]).after([append, change]) fails Refusal.deleted(
    :published(2)
  )
}

test "a deleted rule's id isn't used again" {
  expect ids(three_rules().after([:delete(:published(3))]).after([append])) == [1, 2, 4]
}

test "a change set names its own insertions by count, and can't guess their ids" {
  expect ids(three_rules().after([append, append, :move(:inserted(2), :first)])) == [5, 1, 2, 3, 4]
  expect three_rules().after([append, :delete(:published(4))]) fails Refusal.unknown(_)
  expect three_rules().after([:delete(:inserted(1)), append]) fails Refusal.unknown(_)
  expect three_rules().after([:delete(:inserted(Int.max_value()))]) fails Refusal.unknown(_)
}

test "change sets agree with the model" (change_sets: List<List<Step>>, size: model.Small) {
  var rules = empty(), expected = Model {}
  for whole in [first_steps()] + change_sets {
    // Long change sets are nearly always refused, so they're also tried in pieces.
    for steps in whole.chunks(size) {
      changes = steps.map(step => step.change())
      if expected.after(steps) is some(next) {
        (rules, expected) = (rules.after(changes), next)
      } else {
        expect rules.after(changes) fails Refusal(_)
      }

      expect rules.entries
        == expected.rows.map(row => Entry { id: row.id, rule: Frozen.of(row.rule()) })
    }
  }
}

test "the same contents may have other ids, but no other order, parts or number" {
  block = Change.insert(Rule { action: :block }, :last)
  rules = empty().after([append, block])
  expect rules.after([:delete(:published(2)), block]).has_contents_of(rules)

  change: Change = each(
    append,
    :delete(:published(2)),
    :move(:published(2), :first),
    :update(:published(2), Parts { action: :allow }),
  )
  expect not rules.after([change]).has_contents_of(rules)
}
