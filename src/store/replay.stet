// Rebuilding a version's rules, from a baseline or from the beginning.
part of store

// A replay that has reached some version, and can go on from there. `changes_replayed` counts from
// its last baseline.
pub type Replay { pub readonly snapshot: Snapshot, log_size: Size = 0, changes_replayed: Int = 0 }

fn Replay.mark(self) -> Mark { Mark { stamp: @snapshot.stamp, log_size: @log_size } }

// Gives the version that stood then, with a warning if the clock's readings leave that in doubt.
pub fn View.load(self, as_of: AsOf) -> Snapshot {
  snapshot = @snapshot(as_of)
  @warn_if_in_doubt(as_of, snapshot.stamp)
  snapshot
}

pub fn View.snapshot(self, as_of: AsOf) -> Snapshot {
  claim never uses files except [files.read]

  // Whatever the log and the baselines hold, it's a version of the store that the head names.
  claim if succeeds and @head.names_one_store() { result.stamp.store == @head.store() }

  // It gives the version that stood then, just as a replay from the beginning makes it, whichever
  // baselines there are. So no two views of one history disagree (see `one_version_stood`).
  claim every past: Past {
    if succeeds and @has_read(past) {
      past.stood(result.stamp.version, as_of) and result == past.snapshots[result.stamp.version]
    }
  }

  // An undamaged store always answers, unless its log can't be read.
  claim every past: Past {
    if @has_read(past) and not past.is_before(as_of) { succeeds or fails io.Error }
  }

  @advance(@beginning(), as_of).snapshot
}

// The same history, in which every replay starts from the beginning.
pub fn View.without_baselines(self) -> View {
  claim result.head.baselines.is_empty() and result.head.latest == @head.latest
  claim result.folder.name_of(log_name) == @folder.name_of(log_name)
  claim result.head.lags == @head.lags

  View { ..self, head: Head { latest: @head.latest, lags: @head.lags } }
}

pub fn View.beginning(self) -> Replay {
  Replay { snapshot: Snapshot { stamp: origin(@head.store()).stamp } }
}

// Carries a replay forward to `as_of`, by way of a baseline if there's one in between.
pub fn View.advance(self, take start: Replay, as_of: AsOf) -> Replay {
  claim never uses files except [files.read]
  claim if @head.baselines.is_empty() { read_baseline never called }
  claim if succeeds
      and @head.names_one_store()
      and (old start).snapshot.stamp.store == @head.store() {
    result.snapshot.stamp.store == @head.store()
  }

  claim every past: Past {
    if succeeds and @has_read(past) and (old start).is_part_of(past) {
      result.is_part_of(past)
        and ((old start).is_after(as_of) or past.stood(result.snapshot.stamp.version, as_of))
    }
  }

  claim every past: Past {
    if @has_read(past) and (old start).is_part_of(past) and not past.is_before(as_of) {
      succeeds or fails io.Error
    }
  }

  if as_of is :version(version) and version > @latest_version() {
    fail Problem.no_such_version(version)
  }

  var replay = @newest_baseline(start.snapshot.stamp.version, as_of) else start
  var log = @log_from(replay.mark())
  while as_of != :version(replay.snapshot.stamp.version) and log.next() is some(publication) {
    invariant log.end == @head.latest and log.file.name == @folder.name_of(log_name)
    invariant log.read == replay.mark()
    invariant if @head.names_one_store() and (old start).snapshot.stamp.store == @head.store() {
      replay.snapshot.stamp.store == @head.store()
    }

    invariant (old start).is_after(as_of) or not replay.is_after(as_of)
    invariant every past: Past {
      if @has_read(past) and (old start).is_part_of(past) { replay.is_part_of(past) }
    }

    if not as_of.includes(publication.stamp) { break }

    // What's in the log was accepted once, so a refusal now means that it's damaged.
    replay.snapshot = (take replay.snapshot).after(publication) catch _ {
      fail Problem.damaged_log(publication.stamp.version)
    }

    replay.log_size = log.read.log_size
    replay.changes_replayed += publication.changes.size
  }

  replay
}

fn View.newest_baseline(self, later_than: Version, as_of: AsOf) -> Replay? {
  // It's a listed baseline that's early enough, along with that version's own place in the log.
  claim if result is some(replay) {
    @head.baselines.has(replay.mark())
      and replay.snapshot.stamp.version > later_than
      and as_of.includes(replay.snapshot.stamp)
  }

  claim every past: Past {
    if result is some(replay) and @head.describes(past) and has_read_baselines_of(past) {
      replay.is_part_of(past)
    }
  }

  for _, mark in reverse @head.baselines {
    if mark.stamp.version <= later_than { break }
    if not as_of.includes(mark.stamp) { continue }
    baseline = read_baseline(@folder, mark.stamp) catch e {
      warning.print("skipping a baseline: {e}")
      continue
    }

    if take baseline is some(snapshot) { return Replay { snapshot, log_size: mark.log_size } }
  }

  none
}
