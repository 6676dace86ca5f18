// A baseline holds all the rules at one version. It only saves time, and counts only once the head
// lists it.
part of store

// A number of changes between baselines.
pub type Interval = Int where it >= 1

// A large rule set gets fewer baselines, so that they stay in proportion to the log.
fn Store.is_baseline_due(self, changes_since: Int, rule_count: Size) -> Bool {
  changes_since >= (@baseline_interval else max(1000, rule_count / 10))
}

fn baseline_name(version: Version) -> Text { "baseline-{version}" }

fn baseline_version(file_name: Str) -> Version? {
  Version.of(try (try file_name.strip_prefix("baseline-")).to_u64())
}

// The publication goes ahead without its baseline, and the next one tries again.
fn try_save_baseline(folder: Folder, snapshot: Snapshot) -> Bool {
  claim if result { Folder.save_new returned _ }
  claim before Folder.save_new(_, name, saved) {
    name == baseline_name(snapshot.stamp.version) and frame.holds(saved, snapshot)
  }

  // It replaces nothing. A leftover by that name has been removed already.
  claim never uses files except [Folder.save_new]

  name = baseline_name(snapshot.stamp.version)
  folder.save_new(name, frame.wrap(bytes.encode(snapshot))) catch e {
    warning.print("couldn't save a baseline: {e}")
    return false
  }

  true
}

// Returns none if the file isn't there, since users may remove baselines to save space.
fn read_baseline(folder: Folder, stamp: Stamp) -> Snapshot? {
  claim if succeeds and result is some(snapshot) { snapshot.stamp == stamp }
  claim every past: Past {
    if succeeds
        and result is some(snapshot)
        and has_read_baselines_of(past)
        and stamp.version < past.snapshots.size
        and past.snapshots[stamp.version].stamp == stamp {
      snapshot == past.snapshots[stamp.version]
    }
  }

  saved = folder.read(baseline_name(stamp.version)) catch io.Error { reason: :missing, .. } {
    return none
  }

  damaged = Problem.damaged_baseline(stamp.version)
  snapshot = decode_baseline(saved) else fail damaged
  if snapshot.stamp != stamp { fail damaged }
  snapshot
}

fn decode_baseline(saved: [u8]) -> Snapshot? { bytes.try_decode<Snapshot>(try frame.unwrap(saved)) }
