import system { FakeDisk }
import ../model
import ../samples

with Fs, Disk, FileInfo, FileControl = FakeDisk.new()

// What may befall some bytes of the log.
data Damage { kind: DamageKind, position: u16, size: u8 }
type DamageKind = flipped | zeroed | lost | added | cut_short
type Damages = List<Damage> where it.size <= 3

fn Damage.apply(self, edit log: List<u8>) {
  if log.is_empty() { return }
  at = Int(@position) * 31 % log.size
  end = min(at + @size, log.size)
  match @kind {
    :flipped => log[at] ^= max(@size, 1)
    :zeroed => for index in at..end { log[index] = 0 }
    :lost => log.remove_range(at, end)
    :added => log = log[..at] + List.filled(@size, @size) + log[at..]
    :cut_short => log.truncate(at)
  }
}

// Writes a log whose checksums are all right, and a head that ends where it does.
fn Store.forge_log(self, publications: [Publication]) {
  var latest = Mark {}
  for publication in publications {
    log_size = append_to_log(Folder.open_to_edit(@path), latest, publication)
    latest = Mark { stamp: publication.stamp, log_size }
  }

  @save_head(Head { latest })
}

fn inserting(version: Version, seconds: Int) -> Publication {
  Publication { stamp: Stamp { version, time: Moment.from_seconds(seconds) }, changes: [append] }
}

test "a record past the head's end was never published, and is replaced" {
  store = new_store()
  _ = store.publish([append])
  head = io.read("fw/head")
  _ = store.publish([append, append, append])
  io.save("fw/head", head)

  expect store.ids(:latest) == [1]
  expect store.publish([append]).version == 2
  expect store.ids(:latest) == [1, 2]
}

test "a log that has lost its last publication is damaged, and isn't built on" {
  store = new_store()
  _ = store.publish([append])
  log = io.read("fw/log")
  _ = store.publish([append])
  io.save("fw/log", log)

  expect store.ids(:version(1)) == [1]
  expect store.ids(:latest) fails Problem.damaged_log(2)
  expect store.publish([append]) fails Problem.damaged_log(2)
}

test "a log that's shorter than its baseline says isn't built on" {
  store = new_store(1)
  _ = store.publish([append])
  io.save("fw/log", "")
  expect store.publish([append]) fails Problem.damaged_log(1)
}

test "a publication that's skipped, repeated or back-dated is damage, even with no replay" {
  store = store_without_id()
  second = each(inserting(3, 20), inserting(1, 10), inserting(2, 10), inserting(2, 9))
  store.forge_log([inserting(1, 10), second, inserting(second.stamp.version + 1, 30)])

  // This is how `versions` and `trace` read the log.
  opened = store.open()
  var log = opened.checked_view().whole_log()
  expect log.next() == inserting(1, 10)
  expect log.next() fails Problem.damaged_log(2)

  expect store.ids(:time(Moment.from_seconds(15))) fails Problem.damaged_log(2)
  expect store.verify() fails Problem.damaged_log(2)
}

test "a logged change set that would be refused is damage" {
  store = store_without_id()
  refused = Publication { ..inserting(2, 20), changes: [:delete(:published(9))] }
  store.forge_log([inserting(1, 10), refused])
  expect store.ids(:latest) fails Problem.damaged_log(2)
}

test "a log that doesn't end as its head says is damaged" {
  store = store_without_id()
  store.forge_log([inserting(1, 10), inserting(2, 20)])
  end = store.head().latest
  store.save_head(Head {
    latest: each(
      Mark { ..end, stamp: inserting(2, 21).stamp },
      Mark { ..end, stamp: inserting(1, 10).stamp },
      Mark { ..end, log_size: end.log_size - 1 },
      Mark { ..end, log_size: end.log_size + 1 },
    ),
  })

  expect store.ids(:latest) fails Problem.damaged_log(_)
}

test "the log of a copy that went its own way doesn't answer for the version that the head names" {
  store = new_store(1)
  _ = store.publish([append])
  stamp = Stamp { ..store.head().latest.stamp, time: Moment.from_seconds(10) }
  io.save("fw/log", frame.wrap(bytes.encode(Publication { stamp, changes: [] })))

  expect store.ids(:version(1)) == [1]
  opened = store.open()
  expect opened.checked_view().without_baselines().snapshot(:version(1)) fails Problem.damaged_log(
    1
  )
}

test "an empty store doesn't take another's one publication for its own interrupted one" {
  store = new_store()
  _ = store_of("other", :allow, [1], 1)
  io.save("fw/log", io.read("other/log"))
  files = copy Fs.files
  expect store.verify() fails Problem.foreign_log
  expect store.publish([append]) fails Problem.foreign_log
  expect Store.create("fw") fails Problem.foreign_log
  expect Fs.files == files
}

test "damage at the start of the log isn't taken for another store's" {
  store = new_store(1)
  _ = store.publish([append])
  var log = io.read("fw/log")
  log[each(0..log.size)] ^= 1
  io.save("fw/log", log)
  expect store.publish([append]).version == 2 and store.ids(:latest) == [1, 2]
  expect store.verify() fails Problem.damaged_log(1)
}

test "a head is refused as old just when a publication two or more past it is still whole" (
  sizes: Sizes,
  interval: model.Small,
  age: u8,
  damages: Damages,
  has_id: Bool,
) {
  store = if has_id { new_store(interval) } else { store_without_id(interval) }
  var heads: List<Head> = [store.head()]
  for size in sizes + [1] {
    _ = store.publish(List.filled(size, append))
    heads.push(store.head())
  }

  version = Int(age) % heads.size
  store.save_head(heads[version])
  sound = io.read("fw/log")
  var log = copy sound
  for damage in damages { damage.apply(edit log) }
  io.save("fw/log", log)

  var whole = List<List<u8>>()
  for later in version + 2..heads.size {
    framed = sound[heads[later - 1].latest.log_size..heads[later].latest.log_size]
    if log.contains(framed) { whole.push(framed) }
  }

  // A log that has lost just so many bytes as to end where the head says has nothing to cut off.
  is_old = not whole.is_empty() and log.size != heads[version].latest.log_size
  files = copy Fs.files
  if is_old {
    expect store.head() fails Problem.outdated_head(_, _)
    expect store.publish([append]) fails Problem.outdated_head(_, _)
    expect Store.create("fw") fails Problem.outdated_head(_, _)
    expect Fs.files == files
  } else {
    expect store.head() == heads[version]
    _ = store.publish([append]) catch Problem.damaged_log(_) {}
    expect whole.all(framed => io.read("fw/log").contains(framed))
  }
}

test "a later publication is found wherever it lies in a search's pieces" {
  store = new_store()
  head = store.head()
  _ = store.publish([append])
  first_size = store.head().latest.log_size
  _ = store.publish([append])
  second = io.read("fw/log")[first_size..]
  store.save_head(head)
  gap = each(search_step - frame.header_size - 1..=search_step + 1)
  io.save("fw/log", List.filled(gap, u8(0)) + second)
  expect store.head() fails Problem.outdated_head(0, 0)
}

test "a later publication in the first format is found behind damage" {
  store = store_without_id()
  var log = samples.first_format_log()
  log[0] ^= 1
  io.save("fw/log", log)
  expect store.head() fails Problem.outdated_head(0, 0)
}

test "another store's publications behind damage don't make a head look old" {
  store = new_store()
  _ = store_of("other", :allow, [1, 1, 1], 1)
  var log = io.read("other/log")
  log[0] ^= 1
  io.save("fw/log", log)
  expect store.head() succeeds
}

test "a publication's stamp is found from its first few bytes" (publication: Publication) {
  log = frame.wrap(bytes.encode(publication))
  io.save("log", log)
  expect stamp_at(io.open("log"), 0, log.size) == publication.stamp
}
