// With so few readings, they often tie with each other and with the versions' times.
type Micros = Int where -3 <= it <= 12

fn at(micros: Int) -> Moment { Moment.epoch() + 1us * micros }

fn published_at(readings: [Int]) -> (List<Publication>, Lags) {
  var publications = List<Publication>(), stamp = Stamp {}, lags = Lags {}
  for micros in readings {
    clock_reading = stamp.reading_to_keep(at(micros))
    stamp = stamp.next(at(micros))
    publication = Publication { stamp, changes: [], clock_reading }
    lags = lags.after(publication)
    publications.push(publication)
  }

  (publications, lags)
}

test "the runs give what a search of every publication does" (readings: List<Micros>) {
  (publications, lags) = published_at(readings.map(micros => Int(micros)))
  for micros in -4..=13 + readings.size {
    time = at(micros)
    stood = publications.count(each_one => each_one.stamp.time <= time)
    doubted = publications[stood..].first_where(later => {
      later.clock_reading is some(reading) and reading <= time
    })

    expect lags.first_doubted(stood, time) == doubted?.stamp.version
  }
}

test "a clock that stays behind makes one run, however much is published" {
  (_, lags) = published_at([1_000_000] + List.filled_by(1000, i => i / 2))
  expect lags.runs.size == 1
}
