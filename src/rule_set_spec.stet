// What changes mean, for the claims in rule_set.stet. None of this runs.
part of rule_set

spec data Listing { entries: List<Entry>, next_id: Int }

spec fn RuleSet.listing(self) -> Listing { Listing { entries: @entries, next_id: @next_id } }

// No two rules share an id, and no rule has one that's still to be handed out.
spec fn RuleSet.has_sound_ids(self) -> Bool {
  every i in 0..@entries.size {
    @entries[i].id < @next_id and every j in 0..i { @entries[j].id != @entries[i].id }
  }
}

spec fn RuleSet.has(self, id: Int) -> Bool {
  any entry in @entries { entry.id == id }
}

spec fn Change.refers_to(self, ref: Ref) -> Bool {
  match self {
    :insert(_, place) => place.is_beside(ref)
    :update(subject, _) | :delete(subject) => subject == ref
    :move(subject, place) => subject == ref or place.is_beside(ref)
  }
}

spec fn Place.is_beside(self, ref: Ref) -> Bool { self == :before(ref) or self == :after(ref) }

spec fn Ref.id(self, first_new: Int) -> Int {
  match self {
    :published(id) => id
    :inserted(nth) => first_new + nth - 1
  }
}

// Whether the change set is accepted, and gives those rules.
pub spec fn RuleSet.leads_to(self, changes: [Change], next: RuleSet) -> Bool {
  after_all(@listing(), changes) == next.listing()
}

// Whether both have the same rules at the same positions.
pub spec fn RuleSet.lists_as(self, other: RuleSet) -> Bool {
  @entries.size == other.entries.size
    and every i in 0..@entries.size { @entries[i].rule == other.entries[i].rule }
}

// Whether `match` gives every packet the same action in both, or no rule in either.
pub spec fn RuleSet.decides_as(self, other: RuleSet) -> Bool {
  every packet: Packet { @action_for(packet) == other.action_for(packet) }
}

spec fn RuleSet.action_for(self, packet: Packet) -> Action? {
  @entries[try @first_match(packet)].rule.action
}

// The rules after a whole change set, or none if it's refused.
spec fn after_all(start: Listing, changes: [Change]) -> Listing? {
  last = changes.last() else return start
  after_one(try after_all(start, changes[..changes.size - 1]), last, start.next_id)
}

spec fn after_one(rules: Listing, change: Change, first_new: Int) -> Listing? {
  match change {
    :insert(rule, place) => {
      at = try index_for(rules, place, first_new)
      entry = Entry { id: try Id.of(rules.next_id), rule: Frozen.of(rule) }
      Listing { entries: put(rules.entries, at, entry), next_id: rules.next_id + 1 }
    }
    :update(ref, parts) => {
      at = try index_of(rules, ref, first_new)
      entry = Entry {
        ..rules.entries[at],
        rule: Frozen.of(rules.entries[at].rule.with_parts(parts)),
      }

      Listing { ..rules, entries: rules.entries.with_item_at(at, entry) }
    }
    :move(ref, place) => {
      if place.is_beside(ref) { return none }
      from = try index_of(rules, ref, first_new)
      others = Listing { ..rules, entries: rules.entries.without(from) }
      to = try index_for(others, place, first_new)
      Listing { ..rules, entries: put(others.entries, to, rules.entries[from]) }
    }
    :delete(ref) => {
      Listing { ..rules, entries: rules.entries.without(try index_of(rules, ref, first_new)) }
    }
  }
}

spec fn put(entries: [Entry], at: Int, entry: Entry) -> [Entry] {
  require 0 <= at <= entries.size

  entries[..at] + [entry] + entries[at..]
}

spec fn index_of(rules: Listing, ref: Ref, first_new: Int) -> Int? {
  id = ref.id(first_new)
  if id >= if ref is :published(_) { first_new } else { rules.next_id } { return none }
  rules.entries.find_where(entry => entry.id == id)
}

spec fn index_for(rules: Listing, place: Place, first_new: Int) -> Int? {
  match place {
    :first => 0
    :last => rules.entries.size
    :before(anchor) => index_of(rules, anchor, first_new)
    :after(anchor) => (try index_of(rules, anchor, first_new)) + 1
  }
}
