// The versions that were published while the clock was behind. The head keeps them, so that a query
// by time needn't read the rest of the log to learn whether its answer is in doubt.
import ./history { Publication, Stamp, Version }

// Consecutive versions that all kept a reading, of which the first one's is the earliest. A clock
// can be behind for a year of publications, and this keeps the head from growing with each.
pub data Lag { first: Version, last: Stamp, reading: Moment }

pub data Lags { runs: List<Lag> = [] }

pub fn Lags.after(take self, publication: Publication) -> Lags {
  claim every publications: List<Publication> {
    v = publication.stamp.version
    if publications.get(v - 1) == publication and (old self).summarize(publications, v - 1) {
      result.summarize(publications, v)
    }
  }

  reading = publication.clock_reading else return self
  stamp = publication.stamp
  if @runs.last() is some(lag)
      and lag.last.version == stamp.version - 1
      and lag.reading <= reading <= lag.last.time {
    @runs[@runs.size - 1].last = stamp
  } else {
    @runs.push(Lag { first: stamp.version, last: stamp, reading })
  }

  self
}

// The first version after `stood` whose kept reading is at or before `time`. `stood` is the version
// that stood at that time.
pub fn Lags.first_doubted(self, stood: Version, time: Moment) -> Version? {
  claim every publications: List<Publication> {
    if @summarize(publications, publications.size)
        and stood <= publications.size
        and (stood == 0 or publications[stood - 1].stamp.time <= time) {
      is_first_doubted(result, publications, stood, time)
    }
  }

  lag = try @runs.first_where(lag => lag.last.version > stood and lag.reading <= time)
  max(lag.first, stood + 1)
}

// In these, `publications[v - 1]` is the one that made version v.
pub spec fn is_first_doubted(
  found: Version?,
  publications: [Publication],
  stood: Int,
  time: Moment,
) -> Bool {
  if found is some(version) {
    version > stood
      and was_read_by(publications, version, time)
      and every v in stood + 1..version { not was_read_by(publications, v, time) }
  } else {
    every v in stood + 1..=publications.size { not was_read_by(publications, v, time) }
  }
}

spec fn was_read_by(publications: [Publication], v: Int, time: Moment) -> Bool {
  1 <= v <= publications.size
    and publications[v - 1].clock_reading is some(reading)
    and reading <= time
}

// The runs are in order, and hold just the versions up to `latest` that kept a reading.
pub spec fn Lags.summarize(self, publications: [Publication], latest: Int) -> Bool {
  opaque
  latest <= publications.size
    and (every lag in @runs { lag.last.version <= latest and lag.is_run_of(publications) })
    and (every j in 0..@runs.size {
      every i in 0..j { @runs[i].last.version < @runs[j].first }
    })
    and every v in 1..=latest {
      publications[v - 1].clock_reading is none
        or any lag in @runs { lag.first <= v <= lag.last.version }
    }
}

spec fn Lag.is_run_of(self, publications: [Publication]) -> Bool {
  1 <= @first <= @last.version <= publications.size
    and publications[@first - 1].clock_reading == @reading
    and publications[@last.version - 1].stamp == @last
    and every v in @first + 1..=@last.version {
      publications[v - 1].clock_reading is some(reading)
        and @reading <= reading <= publications[v - 2].stamp.time
    }
}
