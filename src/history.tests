fn at(seconds: Int) -> Moment { Moment.from_seconds(seconds) }

const third = Stamp { version: 3, time: at(100) }

test "a version gets the clock's time, unless that isn't after the last one's" {
  expect third.next(at(101)) == Stamp { version: 4, time: at(101) }
  expect third.next(each(at(100), at(5), at(-5))) == Stamp { version: 4, time: at(100) + 1us }
}

test "a version stands from the very moment that it's published" {
  expect AsOf.time(at(100)).includes(third) and not AsOf.time(at(100) - 1us).includes(third)
  expect AsOf.version(3).includes(third) and not AsOf.version(2).includes(third)
}

test "a publication that's skipped, repeated or back-dated isn't replayed" {
  stamp = each(
    Stamp { version: 5, time: at(101) },
    Stamp { version: 3, time: at(101) },
    Stamp { version: 4, time: at(100) },
  )
  expect Snapshot { stamp: third }.after(Publication { stamp, changes: [] }) fails OutOfSequence {}
}

test "a reading is kept only if it's before the last version's time" {
  expect third.reading_to_keep(at(100) - 1us) == at(100) - 1us
  expect third.reading_to_keep(each(at(100), at(101))) is none
}
