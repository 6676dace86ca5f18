// The ordered rules, and the change sets that turn one order into the next.
import bytes { Bytes }
import ./rule { Packet, Parts, Rule }

// A rule keeps its id for life, and no other rule ever gets it.
pub type Id = Int where it >= 1

// The rule is behind a pointer, so that searching and shifting a long list touches little memory.
pub data Entry { id: Id, rule: Frozen<Rule> }

pub type RuleSet { pub readonly entries: List<Entry> = [], pub readonly next_id: Id = 1 }
pub RuleSet is Bytes

// Ids are handed out at publication, so a change set refers to its own insertions by counting them.
pub type Ref = published(Id) | inserted(Nth)
pub type Nth = Int where it >= 1
pub Ref is Bytes

// A place is next to a rule and not at a number, so it keeps its meaning if others publish first.
pub type Place = first | last | before(Ref) | after(Ref)

pub type Change = insert(Rule, Place) | update(Ref, Parts) | move(Ref, Place) | delete(Ref)

pub type Refusal = deleted(Ref) | unknown(Ref) | beside_itself(Ref)

pub fn empty() -> RuleSet { RuleSet {} }

pub fn RuleSet.find(self, id: Id) -> Size? { @entries.find_where(entry => entry.id == id) }

// The index of the rule that decides what happens to the packet.
pub fn RuleSet.first_match(self, packet: Packet) -> Size? {
  @entries.find_where(entry => entry.rule.matches(packet))
}

// Applies a change set in order. It consumes the rule set, so a refusal leaves no half-changed one.
pub fn RuleSet.after(take self, changes: [Change]) -> RuleSet {
  first_new = @next_id
  for change in changes { @apply(change, first_new) }
  self
}

// `first_new` is the id of the change set's first insertion.
fn RuleSet.apply(edit self, change: Change, first_new: Id) {
  match change {
    :insert(rule, place) => {
      @entries.insert(@gap(place, first_new), Entry { id: @next_id, rule: Frozen.of(rule) })
      @next_id += 1
    }
    :update(ref, parts) => {
      at = @position(ref, first_new)
      @entries[at].rule = Frozen.of(@entries[at].rule.with_parts(parts))
    }
    :move(ref, place) => {
      if place is :before(anchor) | :after(anchor) and anchor == ref {
        fail Refusal.beside_itself(ref)
      }

      entry = @entries.remove(@position(ref, first_new))
      @entries.insert(@gap(place, first_new), entry)
    }
    :delete(ref) => @entries.remove(@position(ref, first_new))
  }
}

// The index that a rule has once it's put at this place.
fn RuleSet.gap(self, place: Place, first_new: Id) -> Size {
  match place {
    :first => 0
    :last => @entries.size
    :before(anchor) => @position(anchor, first_new)
    :after(anchor) => @position(anchor, first_new) + 1
  }
}

fn RuleSet.position(self, ref: Ref, first_new: Id) -> Size {
  id = match ref {
    :published(id) if id < first_new => id
    :inserted(nth) if nth <= @next_id - first_new => first_new + nth - 1
    else => fail Refusal.unknown(ref)
  }

  @find(id) else fail Refusal.deleted(ref)
}

pub Ref is Shown {
  fn text(self) -> Text {
    match self {
      :published(id) => "r{id}"
      :inserted(nth) => "new{nth}"
    }
  }
}

pub Refusal is Shown {
  fn text(self) -> Text {
    match self {
      :deleted(ref) => "{ref} has been deleted"
      :unknown(ref) => "there is no rule {ref}"
      :beside_itself(ref) => "{ref} can't be moved next to itself"
    }
  }
}
