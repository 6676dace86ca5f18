// The `verify` statement, which checks the head and the baselines against the log.
part of store

// Replays the whole log, and checks that each baseline is what that gives. Returns how many
// baselines it checked.
pub fn View.verify(self) -> Int {
  claim never uses files except [files.read]

  // If it passes, the head and the baselines agree with the log, whatever they held.
  claim if succeeds {
    every mark in @head.baselines { read_baseline(stamp: mark.stamp) returned _ }
  }

  claim every past: Past {
    if succeeds and @has_read_log_of(past) { @head.describes(past) and has_found_only(past) }
  }

  claim every past: Past {
    if succeeds and @has_read_log_of(past) {
      @head.lags.summarize(past.publications, past.latest())
    }
  }

  log_only = @without_baselines()
  var replay = @beginning(), checked = 0
  for done, mark in @head.baselines {
    invariant every past: Past {
      if @has_read_log_of(past) {
        replay.is_part_of(past)
          and has_found_only(past)
          and every earlier in @head.baselines[..done] { past.has(earlier) }
      }
    }

    replay = log_only.advance(replay, :version(mark.stamp.version))
    if replay.mark() != mark { fail Problem.damaged_head }
    baseline = read_baseline(@folder, mark.stamp) else continue
    if baseline != replay.snapshot { fail Problem.damaged_baseline(mark.stamp.version) }
    checked += 1
  }

  _ = log_only.advance(replay, :latest)
  if @logged_lags() != @head.lags { fail Problem.damaged_head }
  checked
}

fn View.logged_lags(self) -> Lags {
  claim every past: Past {
    if succeeds and @has_read_log_of(past) { result.summarize(past.publications, past.latest()) }
  }

  var found = Lags {}, log = @whole_log()
  while log.next() is some(publication) {
    invariant log.end == @head.latest and log.file.name == @folder.name_of(log_name)
    invariant every past: Past {
      if @has_read_log_of(past) {
        past.has(log.read) and found.summarize(past.publications, log.read.stamp.version)
      }
    }

    found = found.after(publication)
  }

  found
}
