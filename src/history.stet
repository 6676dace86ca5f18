// Versions: each publication turns one snapshot of the rules into the next.
import bytes { Bytes }
import ./rule_set { Change, RuleSet }

// Version 0 is the empty rule set, before anything is published.
pub type Version = Int where it >= 0

// Drawn at random when a store is made.
pub type StoreId = Int where it >= 0

// Where a version stands, and in which store's history. Stores that were made before there were
// ids have none, and never get one.
pub data Stamp { version: Version = 0, time: Moment = Moment.epoch(), store: StoreId? = none }
pub Stamp is Bytes

// `clock_reading` is kept only if the clock was behind the history. Before you add a field, see
// `stamp_at` in store/log.stet.
pub data Publication { stamp: Stamp, changes: List<Change>, clock_reading: Moment? = none }
pub Publication is Bytes { is_saved = true }

// All that a replay knows at one version. A baseline is a saved Snapshot.
pub data Snapshot { stamp: Stamp = Stamp {}, rules: RuleSet = rule_set.empty() }
pub Snapshot is Bytes { is_saved = true }

// The point in the history that a query asks about.
pub type AsOf = latest | version(Version) | time(Moment)

pub data OutOfSequence {}

// Times always rise, even if the clock goes back, so that a new version never changes what stood at
// the time of an older one.
pub fn Stamp.next(self, now: Moment) -> Stamp {
  claim result.version == @version + 1 and result.store == @store
  claim if now > @time { result.time == now }

  Stamp { ..self, version: @version + 1, time: max(now, @time + 1us) }
}

// Nobody can tell whether a clock that's behind this version is wrong now or was wrong then.
pub fn Stamp.reading_to_keep(self, now: Moment) -> Moment? {
  if now < @time { now } else { none }
}

pub fn Stamp.follows(self, previous: Stamp) -> Bool {
  @store == previous.store and @version - 1 == previous.version and @time > previous.time
}

// Whether the version had been published by then.
pub fn AsOf.includes(self, stamp: Stamp) -> Bool {
  match self {
    :latest => true
    :version(version) => stamp.version <= version
    :time(time) => stamp.time <= time
  }
}

// Whether `next` is the version that the publication makes of this one.
pub spec fn Snapshot.leads_to(self, publication: Publication, next: Snapshot) -> Bool {
  next.stamp == publication.stamp
    and next.stamp.store == @stamp.store
    and next.stamp.version == @stamp.version + 1
    and next.stamp.time > @stamp.time
    and @rules.leads_to(publication.changes, next.rules)
}

// Publishing and replaying both go through here, so they can't disagree.
pub fn Snapshot.after(take self, publication: Publication) -> Snapshot {
  claim if succeeds {
    result.stamp == publication.stamp and result.rules == (old @rules).after(publication.changes)
  }

  claim if publication.stamp.follows(old @stamp)
      and (old @rules).after(publication.changes) succeeds {
    succeeds
  }

  claim if succeeds { (old self).leads_to(publication, result) }
  claim every next: Snapshot {
    if (old self).leads_to(publication, next) { succeeds and result == next }
  }

  // No publication is applied to another store's rules.
  claim if publication.stamp.store != old @stamp.store { fails }

  // A new version is never the answer for an older one's number or time.
  claim if succeeds {
    not AsOf.version(old @stamp.version).includes(result.stamp)
      and not AsOf.time(old @stamp.time).includes(result.stamp)
  }

  // A query that includes a version includes those before it, so a baseline skips nothing that a
  // replay from the beginning would have stopped at.
  claim every as_of: AsOf {
    if succeeds and as_of.includes(result.stamp) { as_of.includes(old @stamp) }
  }

  if not publication.stamp.follows(@stamp) { fail OutOfSequence {} }
  Snapshot { stamp: publication.stamp, rules: @rules.after(publication.changes) }
}

// A baseline holds all that a replay knows, so replay goes on from it just as it would have.
pub proof fn baseline_reads_back(snapshot: Snapshot) {
  claim bytes.try_decode<Snapshot>(bytes.encode(snapshot)) == snapshot
}

pub proof fn publication_reads_back(publication: Publication) {
  claim bytes.try_decode<Publication>(bytes.encode(publication)) == publication
}

pub Stamp is Shown {
  fn text(self) -> Text { "v{@version} {@time}" }
}
