// The ordered rules, and the change sets that turn one order into the next.
part rule_set_spec

import bytes { Bytes }
import ./rule { Action, Packet, Parts, Rule }

// A rule keeps its id for life, and no other rule ever gets it.
pub type Id = Int where it >= 1

// The rule is behind a pointer, so that searching and shifting a long list touches little memory.
pub data Entry { id: Id, rule: Frozen<Rule> }

pub type RuleSet { pub readonly entries: List<Entry> = [], pub readonly next_id: Id = 1 }
pub RuleSet is Bytes

// Ids are handed out at publication, so a change set refers to its own insertions by counting them.
pub type Ref = published(Id) | inserted(Nth)
pub type Nth = Int where it >= 1
pub Ref is Bytes

// A place is next to a rule and not at a number, so it keeps its meaning if others publish first.
pub type Place = first | last | before(Ref) | after(Ref)

pub type Change = insert(Rule, Place) | update(Ref, Parts) | move(Ref, Place) | delete(Ref)

pub type Refusal = deleted(Ref) | unknown(Ref) | beside_itself(Ref)

pub fn empty() -> RuleSet {
  claim result.entries.is_empty() and result.has_sound_ids()

  RuleSet {}
}

// The rule from an earlier version that the change edits, moves or deletes.
pub fn Change.subject(self) -> Id? {
  if self is :update(:published(id), _) | :move(:published(id), _) | :delete(:published(id)) {
    id
  } else {
    none
  }
}

// The rules that the change set would insert, edit, move or delete.
pub fn RuleSet.ids_in(self, changes: [Change]) -> Set<Id> {
  var ids = Set.of(changes.filter_map(change => change.subject()))
  for nth in 0..changes.count(change => change is :insert(_, _)) { ids.add(@next_id + nth) }
  ids
}

pub fn RuleSet.find(self, id: Id) -> Size? { @entries.find_where(entry => entry.id == id) }

// The index of the rule that decides what happens to the packet.
pub fn RuleSet.first_match(self, packet: Packet) -> Size? {
  claim (result is none) == every entry in @entries { not entry.rule.matches(packet) }
  claim if result is some(at) {
    @entries[at].rule.matches(packet) and every i in 0..at { not @entries[i].rule.matches(packet) }
  }

  @entries.find_where(entry => entry.rule.matches(packet))
}

// Whether both have the same rules in the same order, whatever their ids.
pub fn RuleSet.has_contents_of(self, other: RuleSet) -> Bool {
  claim result == @lists_as(other)
  claim if result { @decides_as(other) }

  @entries.map(entry => entry.rule) == other.entries.map(entry => entry.rule)
}

// Applies a change set in order. It consumes the rule set, so a refusal leaves no half-changed one.
pub fn RuleSet.after(take self, changes: [Change]) -> RuleSet {
  // Every change is made, in order, or else the change set is refused.
  claim if succeeds {
    after_all((old self).listing(), changes) == result.listing()
  } else {
    after_all((old self).listing(), changes) is none
  }

  // A change set that refers to a rule that isn't there is refused.
  claim every id: Id {
    if not (old self).has(id) and any change in changes { change.refers_to(:published(id)) } {
      fails
    }
  }

  // A deleted rule's id never comes back, and no two rules share one.
  claim if succeeds {
    result.next_id >= old @next_id
      and every entry in result.entries { entry.id >= old @next_id or (old self).has(entry.id) }
  }

  claim if succeeds and (old self).has_sound_ids() { result.has_sound_ids() }

  first_new = @next_id
  for done, change in changes {
    invariant after_all((old self).listing(), changes[..done]) == @listing()
    invariant @next_id >= first_new

    @apply(change, first_new)
  }

  self
}

// `first_new` is the id of the change set's first insertion.
fn RuleSet.apply(edit self, change: Change, first_new: Id) {
  claim if succeeds {
    after_one((old self).listing(), change, first_new) == @listing()
  } else {
    after_one((old self).listing(), change, first_new) is none
  }

  // The other rules keep their contents and their order.
  claim if succeeds {
    subject = match change {
      :insert(_, _) => old @next_id
      :update(ref, _) | :move(ref, _) | :delete(ref) => ref.id(first_new)
    }

    @entries.filter(entry => entry.id != subject)
      == (old @entries).filter(entry => entry.id != subject)
  }

  // It adds no id but a new one, and finds every published rule that it names.
  claim if succeeds {
    @next_id >= old @next_id
      and every entry in @entries { entry.id >= old @next_id or (old self).has(entry.id) }
  }

  claim every id: Id {
    if succeeds and change.refers_to(:published(id)) { id < first_new and (old self).has(id) }
  }

  claim if succeeds and (old self).has_sound_ids() { @has_sound_ids() }

  // A rule that's deleted is gone.
  claim if succeeds and (old self).has_sound_ids() and change is :delete(ref) {
    not @has(ref.id(first_new))
  }

  match change {
    :insert(rule, place) => {
      @entries.insert(@gap(place, first_new), Entry { id: @next_id, rule: Frozen.of(rule) })
      @next_id += 1
    }
    :update(ref, parts) => {
      at = @position(ref, first_new)
      @entries[at].rule = Frozen.of(@entries[at].rule.with_parts(parts))
    }
    :move(ref, place) => {
      if place is :before(anchor) | :after(anchor) and anchor == ref {
        fail Refusal.beside_itself(ref)
      }

      entry = @entries.remove(@position(ref, first_new))
      spec others = @entries.filter(other => other.id != ref.id(first_new))
      prove others == (old @entries).filter(other => other.id != ref.id(first_new))
      @entries.insert(@gap(place, first_new), entry)
      prove others == @entries.filter(other => other.id != ref.id(first_new))
    }
    :delete(ref) => @entries.remove(@position(ref, first_new))
  }
}

// The index that a rule has once it's put at this place.
fn RuleSet.gap(self, place: Place, first_new: Id) -> Size {
  match place {
    :first => 0
    :last => @entries.size
    :before(anchor) => @position(anchor, first_new)
    :after(anchor) => @position(anchor, first_new) + 1
  }
}

fn RuleSet.position(self, ref: Ref, first_new: Id) -> Size {
  id = match ref {
    :published(id) if id < first_new => id
    :inserted(nth) if nth <= @next_id - first_new => first_new + nth - 1
    else => fail Refusal.unknown(ref)
  }

  @find(id) else fail Refusal.deleted(ref)
}

pub Ref is Shown {
  fn text(self) -> Text {
    match self {
      :published(id) => "r{id}"
      :inserted(nth) => "new{nth}"
    }
  }
}

pub Refusal is Shown {
  fn text(self) -> Text {
    match self {
      :deleted(ref) => "{ref} has been deleted"
      :unknown(ref) => "there is no rule {ref}"
      :beside_itself(ref) => "{ref} can't be moved next to itself"
    }
  }
}
