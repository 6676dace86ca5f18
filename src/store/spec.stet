// What an undamaged store holds, for the claims in the other parts. None of this runs.
part of store

// A whole history. `snapshots[v]` is version v, `publications[v]` turns that into the next one, and
// `ends[v]` is where version v ends in the log. Anything may come after the last.
pub spec data Past {
  snapshots: List<Snapshot>,
  publications: List<Publication>,
  ends: List<Size>,
  log: List<u8>,
}

spec fn Past.latest(self) -> Int { @publications.size }

// Each version is what replaying the log from the beginning gives.
spec fn Past.is_replay(self) -> Bool {
  @snapshots.size == @latest() + 1
    and @ends.size == @latest() + 1
    and @snapshots[0] == Snapshot { stamp: Stamp { store: @snapshots[0].stamp.store } }
    and @ends[0] == 0
    and @ends[@latest()] <= @log.size
    and (every v in 0..=@latest() {
      @snapshots[v].stamp.version == v
        and @snapshots[v].stamp.store == @snapshots[0].stamp.store
        and @ends[v] <= @ends[@latest()]
    })
    and every v in 0..@latest() {
      @snapshots[v].leads_to(@publications[v], @snapshots[v + 1])
        and is_logged(@log, @ends[v], @ends[v + 1], @publications[v])
    }
}

spec fn is_logged(log: [u8], from: Int, to: Int, publication: Publication) -> Bool {
  0 <= from <= to <= log.size and frame.holds(log[from..to], publication)
}

spec fn Past.has(self, mark: Mark) -> Bool {
  v = mark.stamp.version
  v < @snapshots.size
    and v < @ends.size
    and mark.stamp == @snapshots[v].stamp
    and mark.log_size == @ends[v]
}

spec fn Past.ends_at(self, mark: Mark) -> Bool {
  @is_replay() and @has(mark) and mark.stamp.version == @latest()
}

// A head may list a baseline for any versions, or for none.
spec fn Head.describes(self, past: Past) -> Bool {
  past.ends_at(@latest) and every mark in @baselines { past.has(mark) }
}

spec fn Head.names_one_store(self) -> Bool {
  every mark in @baselines { mark.stamp.store == @latest.stamp.store }
}

spec fn Replay.is_part_of(self, past: Past) -> Bool {
  past.has(Mark { stamp: @snapshot.stamp, log_size: @log_size })
    and @snapshot == past.snapshots[@snapshot.stamp.version]
}

spec fn Replay.is_after(self, as_of: AsOf) -> Bool {
  @snapshot.stamp.version > 0 and not as_of.includes(@snapshot.stamp)
}

// Whether the query asks for a version that hasn't been published.
spec fn Past.is_before(self, as_of: AsOf) -> Bool { as_of is :version(v) and v > @latest() }

// Whether version v is the one that a query asks for.
spec fn Past.stood(self, v: Int, as_of: AsOf) -> Bool {
  0 <= v < @snapshots.size and match as_of {
    :latest => v == @snapshots.size - 1
    :version(version) => v == version
    :time(time) => (v == 0 or @snapshots[v].stamp.time <= time)
      and (v == @snapshots.size - 1 or time < @snapshots[v + 1].stamp.time)
  }
}

// Whether these rules are those that stood then, and treat every packet as they did.
spec fn Past.is_restored_by(self, rules: RuleSet, as_of: AsOf) -> Bool {
  any v in 0..@snapshots.size {
    @stood(v, as_of)
      and rules.lists_as(@snapshots[v].rules)
      and rules.decides_as(@snapshots[v].rules)
  }
}

// A query has only one right answer.
pub proof fn one_version_stood(past: Past, as_of: AsOf, v: Int, w: Int) {
  require past.is_replay(), past.stood(v, as_of), past.stood(w, as_of)
  claim v == w

  // The earlier one's successor would be both after the time that's asked about and not after it.
  if v < w { times_rise(past, v + 1, w) } else if w < v { times_rise(past, w + 1, v) }
}

proof fn times_rise(past: Past, v: Int, w: Int) {
  require past.is_replay(), 0 <= v <= w <= past.latest()
  decreases w
  claim past.snapshots[v].stamp.time <= past.snapshots[w].stamp.time

  if v < w { times_rise(past, v, w - 1) }
}

// A baseline's file may be missing, unreadable or damaged. But if its checksum is right, it holds
// what was saved there.
spec fn has_read_baselines_of(past: Past) -> Bool {
  every Folder.read(_, name) returned saved {
    every snapshot in past.snapshots {
      if name == baseline_name(snapshot.stamp.version) and frame.is_intact(saved) {
        frame.holds(saved, snapshot)
      }
    }
  }
}

// Every baseline that has been read is a version of this history.
spec fn has_found_only(past: Past) -> Bool {
  every read_baseline(_, _) returned found {
    if found is some(snapshot) { past.snapshots.has(snapshot) }
  }
}

spec fn View.has_read_log_of(self, past: Past) -> Bool {
  past.ends_at(@head.latest) and io.holds(@folder.name_of(log_name), past.log)
}

// The view's head, and all that has been read from its files, agree with this history.
spec fn View.has_read(self, past: Past) -> Bool {
  @has_read_log_of(past)
    and @head.describes(past)
    and (@head.baselines.is_empty() or has_read_baselines_of(past))
}

// Whether these are the user's own changes, or else a restore's, of which there's at least one.
spec fn Request.is_met_by(self, changes: [Change]) -> Bool {
  if self is :change_set(gathered) { changes == gathered } else { changes.size > 0 }
}

// Whether this head is the earlier one with one more version, which may have a baseline.
spec fn Head.extends(self, earlier: Head, mark: Mark) -> Bool {
  @latest == mark and (@baselines == earlier.baselines or @baselines == earlier.baselines + [mark])
}

// A new store holds a history, whatever is in its log.
pub proof fn history_begins(store: StoreId?, log: List<u8>) {
  claim empty_head(store).lags.summarize([], 0)
  claim empty_head(store).describes(Past {
    snapshots: [Snapshot { stamp: Stamp { store } }],
    publications: [],
    ends: [0],
    log,
  })
}

// So does a store after what `Store.commit` writes, and all of its earlier versions are as they
// were.
pub proof fn publishing_extends(
  past: Past,
  before: Head,
  after: Head,
  publication: Publication,
  framed: List<u8>,
  next: Snapshot,
) {
  require before.describes(past), past.snapshots[past.latest()].leads_to(publication, next)
  require frame.holds(framed, publication),
    after.latest.log_size == before.latest.log_size + framed.size
  require after.extends(before, Mark { stamp: publication.stamp, log_size: after.latest.log_size })
  claim if before.lags.summarize(past.publications, past.latest()) {
    before.lags.after(publication).summarize(past.publications + [publication], past.latest() + 1)
  } by {
    prove before.lags.summarize(past.publications + [publication], past.latest())
  }

  claim after.describes(Past {
    snapshots: past.snapshots + [next],
    publications: past.publications + [publication],
    ends: past.ends + [after.latest.log_size],
    log: past.log[..before.latest.log_size] + framed,
  })
}
