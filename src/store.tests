import clock { FakeClock }
import system { FakeDisk }
import ./model { Model, Step, first_steps }
import ./rule { Action, Rule }
import ./samples

with Fs, Disk, FileInfo, FileControl = FakeDisk.new()

const append = Change.insert(Rule { action: :allow }, :last)

pub fn new_store(baseline_interval: Interval? = none, path: Path = "fw") -> Store {
  Store.create(path)
  Store.find(path, baseline_interval)
}

// As an earlier program would have made it.
fn store_without_id(baseline_interval: Interval? = none) -> Store {
  new_store().save_head(empty_head(none))
  Store.find("fw", baseline_interval)
}

fn Store.head(self) -> Head {
  opened = @open()
  opened.checked_view().head
}

fn Store.snapshot(self, as_of: AsOf) -> Snapshot { @open().checked_view().snapshot(as_of) }

fn Store.ids(self, as_of: AsOf) -> List<Id> {
  @snapshot(as_of).rules.entries.map(entry => entry.id)
}

test "every version can be read back" {
  store = new_store()
  expect store.publish([append, append]).version == 1
  expect store.publish([:delete(:published(1)), append]).first_new_id == 3
  expect store.ids(:version(0)) == [] and store.ids(:version(1)) == [1, 2]
  expect store.ids(:version(2)) == [2, 3] and store.ids(:latest) == [2, 3]
  expect store.ids(:version(3)) fails Problem.no_such_version(3)
}

test "a refused change set writes nothing" {
  store = new_store()
  _ = store.publish([append, :delete(:inserted(1))])
  files = copy Fs.files
  expect store.publish([append, :delete(:published(1))]) fails Refusal.deleted(_)
  expect Fs.files == files
}

test "a record past the head's end was never published, and is replaced" {
  store = new_store()
  _ = store.publish([append])
  head = io.read("fw/head")
  _ = store.publish([append, append, append])
  io.save("fw/head", head)

  expect store.ids(:latest) == [1]
  expect store.publish([append]).version == 2
  expect store.ids(:latest) == [1, 2]
}

test "a log that has lost its last publication is damaged, and isn't built on" {
  store = new_store()
  _ = store.publish([append])
  log = io.read("fw/log")
  _ = store.publish([append])
  io.save("fw/log", log)

  expect store.ids(:version(1)) == [1]
  expect store.ids(:latest) fails Problem.damaged_log(2)
  expect store.publish([append]) fails Problem.damaged_log(2)
}

test "creating a store never erases a history, even one that has lost a file" {
  store = new_store()
  Store.create("fw")
  _ = store.publish([append])
  io.remove(each("fw/head", "fw/log", "fw/other"))
  expect Store.create("fw") fails Problem.not_empty
}

test "creating a store doesn't give up the baselines that are all that's left of a history" {
  store = new_store(1)
  _ = store.publish([append])
  for name in ["head", "log"] { io.remove("fw/{name}") }
  expect Store.create("fw") fails Problem.not_empty
}

test "a first publication that was interrupted doesn't count as a history" {
  store = new_store(1)
  head = io.read("fw/head")
  _ = store.publish([append])
  io.save("fw/head", head)

  expect Store.create("fw") succeeds
  expect store.ids(:latest) == []
}

test "a folder that isn't a store isn't taken for an empty one" {
  io.make_folders("empty")
  store = Store { path: each("empty", "missing"), id: none, baseline_interval: none }
  expect Store.find(store.path) fails Problem.not_a_store
  expect store.head() fails Problem.not_a_store
  expect store.publish([append]) fails Problem.not_a_store
}

fn Store.verify(self) -> Int { @open().checked_view().verify() }

fn Store.baseline_versions(self) -> List<Version> {
  @head().baselines.map(mark => mark.stamp.version)
}

test "a baseline is saved every 1,000 changes, and less often for a large rule set" {
  store = new_store()
  for size in [999, 1, 999, 2, 20_000, 2000, 1000] { _ = store.publish(List.filled(size, append)) }
  expect store.baseline_versions() == [2, 4, 5, 7]
}

test "a replay starts from the newest baseline that's early enough" {
  store = new_store(3)
  for _ in 0..8 { _ = store.publish([append]) }
  opened = store.open()
  view = opened.checked_view()
  expect List.filled_by(9, v => view.advance(view.beginning(), :version(v)).changes_replayed)
    == [0, 1, 2, 0, 1, 2, 0, 1, 2]
  expect view.without_baselines().advance(view.beginning(), :latest).changes_replayed == 8
}

test "baselines can be removed, and the next publication makes up for it" {
  store = new_store(3)
  for _ in 0..4 { _ = store.publish([append]) }
  io.remove("fw/baseline-3")
  expect store.ids(:latest) == [1, 2, 3, 4]
  _ = store.publish([append])
  expect store.baseline_versions() == [3, 5]
}

test "a baseline that can't be saved doesn't stop a publication" {
  store = new_store(1)
  io.make_folders("fw/baseline-1")
  for _ in 0..2 { _ = store.publish([append]) }
  expect store.baseline_versions() == [2] and store.ids(:version(1)) == [1]
}

test "a baseline of another version isn't believed" {
  store = new_store(1)
  for _ in 0..2 { _ = store.publish([append]) }
  io.save("fw/baseline-2", io.read("fw/baseline-1"))
  expect store.ids(:latest) == [1, 2]
}

test "a log that's shorter than its baseline says isn't built on" {
  store = new_store(1)
  _ = store.publish([append])
  io.save("fw/log", "")
  expect store.publish([append]) fails Problem.damaged_log(1)
}

test "every version is the model's, from a baseline or from the beginning" (
  steps: List<Step>,
  size: model.Small,
  interval: model.Small,
) {
  store = new_store(interval)
  var models: List<Model> = [Model {}]
  for change_set in (first_steps() + steps).chunks(size) {
    changes = change_set.map(step => step.change())
    if models[models.size - 1].after(change_set) is some(next) {
      expect store.publish(changes).version == models.size
      models.push(next)
    } else {
      expect store.publish(changes) fails Refusal(_)
    }
  }

  opened = store.open()
  quick = opened.checked_view()
  slow = opened.checked_view().without_baselines()
  for version, expected in models {
    snapshot = slow.snapshot(:version(version))
    expect snapshot.rules.entries.map(entry => (Int(entry.id), "{entry.rule}"))
      == expected.rows.map(row => (row.id, "{row.rule()}"))
    expect quick.snapshot(:version(version)) == snapshot
    for time in [snapshot.stamp.time - 1us, snapshot.stamp.time] {
      expect quick.snapshot(:time(time)) == slow.snapshot(:time(time))
    }

    expect quick.snapshot(:time(snapshot.stamp.time)) == snapshot
  }
}

// A publication is a restore of some version, or else a change set.
type Move = restore(u8) | change_set([Step; 2])

test "restores among change sets give the model's versions, and leave the earlier ones alone" (
  moves: List<Move>,
  interval: model.Small,
  is_from_beginning: Bool,
) {
  store = new_store(interval)
  _ = store.publish(first_steps().map(step => step.change()))
  var models: List<Model> = [Model {}, Model {}.after(first_steps()) else panic("refused")]
  for move in moves {
    latest = copy models[models.size - 1]
    match move {
      :change_set(steps) => {
        changes = steps.map(step => step.change())
        if latest.after(steps) is some(next) {
          expect store.publish(changes).version == models.size
          models.push(next)
        } else {
          expect store.publish(changes) fails Refusal(_)
        }
      }
      :restore(drawn) => {
        version = Int(drawn) % models.size
        if latest.restoring(models[version]) is some(next) {
          receipt = store.restore(:version(version), is_from_beginning)
          expect (receipt.version, receipt.first_new_id, receipt.next_id)
            == (models.size, latest.ids_used + 1, next.ids_used + 1)
          models.push(next)
        } else {
          expect store.restore(
            :version(version),
            is_from_beginning,
          ) fails Problem.nothing_to_restore(_)
        }
      }
    }
  }

  expect store.head().latest.stamp.version == models.size - 1 and store.verify() succeeds
  for version, expected in models {
    rules = store.snapshot(:version(version)).rules
    expect rules.entries.map(entry => (Int(entry.id), "{entry.rule}"))
      == expected.rows.map(row => (row.id, "{row.rule()}"))
  }
}

test "a refused restore writes nothing, and removes no leftover" {
  store = new_store()
  _ = store.publish([append])
  _ = store.publish([append, :delete(:inserted(1))])
  forge_baseline(Snapshot { stamp: Stamp { version: 3 } })
  files = copy Fs.files
  expect store.restore(:version(1)) fails Problem.nothing_to_restore(1)
  expect store.restore(:latest) fails Problem.nothing_to_restore(2)
  expect store.restore(:version(3)) fails Problem.no_such_version(3)
  expect Fs.files == files
}

test "a restore from the beginning reads no baseline of the past version, and keeps them all" {
  store = new_store(1)
  for _ in 0..2 { _ = store.publish([append]) }
  forge_baseline(Snapshot { stamp: store.head().baselines[0].stamp })
  _ = store.restore(:version(1), is_from_beginning: true)
  expect store.ids(:latest) == [1] and store.baseline_versions() == [1, 2, 3]
}

test "damage to any file gives the right answer or a failure" (file: u8, position: u16, flip: u8?) {
  store = new_store(2)
  for _ in 0..5 { _ = store.publish([append]) }
  name = ["head", "log", "baseline-2", "baseline-4"][file % 4]
  original = io.read("fw/{name}")
  var contents = copy original
  at = Int(position) % contents.size
  if flip is some(bits) { contents[at] ^= bits } else { contents.truncate(at) }
  io.save("fw/{name}", contents)

  if contents != original { expect store.verify() fails Problem(_) }
  for version in 0..=5 {
    ids = store.ids(:version(version)) catch Problem(problem) {
      expect (name, problem) is ("head", :damaged_head) | ("log", :damaged_log(_))
      continue
    }

    expect ids == List.filled_by(version, i => Id(i + 1))
  }
}

// Losing just the last publication from the head is the same as a crash before the head was saved.
test "an older copy of a file is reported, unless a crash could have left it so" (
  sizes: List<model.Small>,
  interval: model.Small,
  is_head: Bool,
  age: u8,
) {
  store = new_store(interval)
  path: Path = if is_head { "fw/head" } else { "fw/log" }
  var copies: List<List<u8>> = [io.read(path)]
  for size in sizes {
    _ = store.publish(List.filled(size, append))
    copies.push(io.read(path))
  }

  missing = Int(age) % copies.size
  io.save(path, copies[sizes.size - missing])
  files = copy Fs.files
  if missing == 0 or (is_head and missing == 1) {
    expect store.verify() succeeds
    expect store.publish([append]).version == sizes.size - missing + 1
  } else {
    expect store.verify() fails Problem(_)
    expect store.publish([append]) fails Problem(_)
    expect Store.create("fw") fails Problem(_)
    expect Fs.files == files
  }
}

// What may befall some bytes of the log.
data Damage { kind: DamageKind, position: u16, size: u8 }
type DamageKind = flipped | zeroed | lost | added | cut_short
type Damages = List<Damage> where it.size <= 3

fn Damage.apply(self, edit log: List<u8>) {
  if log.is_empty() { return }
  at = Int(@position) * 31 % log.size
  end = min(at + @size, log.size)
  match @kind {
    :flipped => log[at] ^= max(@size, 1)
    :zeroed => for index in at..end { log[index] = 0 }
    :lost => log.remove_range(at, end)
    :added => log = log[..at] + List.filled(@size, @size) + log[at..]
    :cut_short => log.truncate(at)
  }
}

test "a head is refused as old just when a publication two or more past it is still whole" (
  sizes: Sizes,
  interval: model.Small,
  age: u8,
  damages: Damages,
  has_id: Bool,
) {
  store = if has_id { new_store(interval) } else { store_without_id(interval) }
  var heads: List<Head> = [store.head()]
  for size in sizes + [1] {
    _ = store.publish(List.filled(size, append))
    heads.push(store.head())
  }

  version = Int(age) % heads.size
  store.save_head(heads[version])
  sound = io.read("fw/log")
  var log = copy sound
  for damage in damages { damage.apply(edit log) }
  io.save("fw/log", log)

  var whole = List<List<u8>>()
  for later in version + 2..heads.size {
    framed = sound[heads[later - 1].latest.log_size..heads[later].latest.log_size]
    if log.contains(framed) { whole.push(framed) }
  }

  // A log that has lost just so many bytes as to end where the head says has nothing to cut off.
  is_old = not whole.is_empty() and log.size != heads[version].latest.log_size
  files = copy Fs.files
  if is_old {
    expect store.head() fails Problem.outdated_head(_, _)
    expect store.publish([append]) fails Problem.outdated_head(_, _)
    expect Store.create("fw") fails Problem.outdated_head(_, _)
    expect Fs.files == files
  } else {
    expect store.head() == heads[version]
    _ = store.publish([append]) catch Problem.damaged_log(_) {}
    expect whole.all(framed => io.read("fw/log").contains(framed))
  }
}

test "a later publication is found wherever it lies in a search's pieces" {
  store = new_store()
  head = store.head()
  _ = store.publish([append])
  first_size = store.head().latest.log_size
  _ = store.publish([append])
  second = io.read("fw/log")[first_size..]
  store.save_head(head)
  gap = each(search_step - frame.header_size - 1..=search_step + 1)
  io.save("fw/log", List.filled(gap, u8(0)) + second)
  expect store.head() fails Problem.outdated_head(0, 0)
}

test "a later publication in the first format is found behind damage" {
  store = store_without_id()
  var log = samples.first_format_log()
  log[0] ^= 1
  io.save("fw/log", log)
  expect store.head() fails Problem.outdated_head(0, 0)
}

test "another store's publications behind damage don't make a head look old" {
  store = new_store()
  _ = store_of("other", :allow, [1, 1, 1], 1)
  var log = io.read("other/log")
  log[0] ^= 1
  io.save("fw/log", log)
  expect store.head() succeeds
}

test "a replay that goes on from an earlier version ends up the same" {
  store = new_store(3)
  for _ in 0..7 { _ = store.publish([append]) }
  opened = store.open()
  view = opened.checked_view()
  first = each(0..=7)
  second = each(first..=7)
  expect view.advance(view.advance(view.beginning(), :version(first)), :version(second)).snapshot
    == view.without_baselines().snapshot(:version(second))
}

fn forge_baseline(snapshot: Snapshot) {
  io.save("fw/baseline-{snapshot.stamp.version}", frame.wrap(bytes.encode(snapshot)))
}

test "verify finds a baseline that's well formed but wrong" {
  store = new_store(1)
  _ = store.publish([append])
  expect store.verify() == 1
  forge_baseline(Snapshot { stamp: store.head().latest.stamp })
  expect store.verify() fails Problem.damaged_baseline(1)
}

test "a history that has lost its head is reported as damaged" {
  store = new_store()
  _ = store.publish([append])
  io.remove("fw/head")
  expect store.head() fails Problem.damaged_head
}

fn Store.save_head(self, head: Head) { save_head(Folder.open_to_edit(@path), head) }

// Writes a log whose checksums are all right, and a head that ends where it does.
fn Store.forge_log(self, publications: [Publication]) {
  var latest = Mark {}
  for publication in publications {
    log_size = append_to_log(Folder.open_to_edit(@path), latest, publication)
    latest = Mark { stamp: publication.stamp, log_size }
  }

  @save_head(Head { latest })
}

fn inserting(version: Version, seconds: Int) -> Publication {
  Publication { stamp: Stamp { version, time: Moment.from_seconds(seconds) }, changes: [append] }
}

test "a publication that's skipped, repeated or back-dated is damage, even with no replay" {
  store = store_without_id()
  second = each(inserting(3, 20), inserting(1, 10), inserting(2, 10), inserting(2, 9))
  store.forge_log([inserting(1, 10), second, inserting(second.stamp.version + 1, 30)])

  // This is how `versions` and `trace` read the log.
  opened = store.open()
  var log = opened.checked_view().whole_log()
  expect log.next() == inserting(1, 10)
  expect log.next() fails Problem.damaged_log(2)

  expect store.ids(:time(Moment.from_seconds(15))) fails Problem.damaged_log(2)
  expect store.verify() fails Problem.damaged_log(2)
}

test "a logged change set that would be refused is damage" {
  store = store_without_id()
  refused = Publication { ..inserting(2, 20), changes: [:delete(:published(9))] }
  store.forge_log([inserting(1, 10), refused])
  expect store.ids(:latest) fails Problem.damaged_log(2)
}

test "a log that doesn't end as its head says is damaged" {
  store = store_without_id()
  store.forge_log([inserting(1, 10), inserting(2, 20)])
  end = store.head().latest
  store.save_head(Head {
    latest: each(
      Mark { ..end, stamp: inserting(2, 21).stamp },
      Mark { ..end, stamp: inserting(1, 10).stamp },
      Mark { ..end, log_size: end.log_size - 1 },
      Mark { ..end, log_size: end.log_size + 1 },
    ),
  })

  expect store.ids(:latest) fails Problem.damaged_log(_)
}

test "the log of a copy that went its own way doesn't answer for the version that the head names" {
  store = new_store(1)
  _ = store.publish([append])
  stamp = Stamp { ..store.head().latest.stamp, time: Moment.from_seconds(10) }
  io.save("fw/log", frame.wrap(bytes.encode(Publication { stamp, changes: [] })))

  expect store.ids(:version(1)) == [1]
  opened = store.open()
  expect opened.checked_view().without_baselines().snapshot(:version(1)) fails Problem.damaged_log(
    1
  )
}

test "verify finds a head that puts a baseline at the wrong place in the log" {
  store = new_store(1)
  for _ in 0..3 { _ = store.publish([append]) }
  var head = store.head()
  marks = copy head.baselines
  head.baselines[1].log_size = each(marks[0].log_size, marks[1].log_size + 1, marks[2].log_size)
  store.save_head(head)
  io.remove(each("fw/baseline-2", "fw/other"))
  expect store.verify() fails Problem.damaged_head
}

test "verify finds a head that gives a baseline the wrong time, even if its file is gone" {
  store = new_store(1)
  _ = store.publish([append])
  var head = store.head()
  head.baselines[0].stamp.time -= 1us
  store.save_head(head)
  io.remove(each("fw/baseline-1", "fw/other"))
  expect store.verify() fails Problem.damaged_head
}

test "a baseline with the right version but another time isn't believed" {
  store = new_store(1)
  _ = store.publish([append])
  stamp = store.head().latest.stamp
  forge_baseline(Snapshot { stamp: Stamp { ..stamp, time: stamp.time - 1us } })
  expect store.ids(:latest) == [1]
}

test "a publication removes the baselines that the head doesn't list, and nobody else's files" {
  store = new_store(2)
  for _ in 0..4 { _ = store.publish([append]) }
  others: List<Text> = ["baseline-", "baseline-02", "baseline-3.bak", "my-baseline-3", "notes"]
  for name in others { io.save("fw/{name}", "rules") }
  for version in [1, 3, 5] { forge_baseline(Snapshot { stamp: Stamp { version } }) }

  _ = store.publish([append])
  expect io.list_names("fw") == (others + ["baseline-2", "baseline-4", "head", "log"]).sorted()
}

// What a file that's named like an unlisted baseline may hold.
type Contents = whole | other_version | cut(u16) | changed(u16) | extended | head | notes(List<u8>)

fn Contents.bytes_for(self, version: Version) -> List<u8> {
  stamp = Stamp { version: if self is :other_version { version + 1 } else { version } }
  var saved = frame.wrap(bytes.encode(Snapshot { stamp, rules: rule_set.empty().after([append]) }))
  match self {
    :whole | :other_version => {}
    :cut(at) => saved.truncate(Int(at) % saved.size)
    :changed(at) => saved[Int(at) % saved.size] ^= 1
    :extended => saved.push('\n')
    :head => saved = io.read("fw/head")
    :notes(notes) => saved = notes
  }

  saved
}

test "of the files that the head doesn't list, publications touch only whole baselines" (
  planted: Map<model.Small, Contents>,
  interval: model.Small,
) {
  store = new_store(interval)
  var others = Map<Version, List<u8>>()
  for version, contents in planted {
    saved = contents.bytes_for(version)
    io.save("fw/baseline-{version}", saved)
    if contents is not :whole { others[version] = saved }
  }

  // A baseline whose name is taken is still due at the next publication.
  var expected = List<Version>()
  for version in 1..=4 {
    expect store.publish([append]).version == version
    is_due = version - (expected.last() else 0) >= interval
    if is_due and not others.has(version) { expected.push(version) }
  }

  for version, saved in others { expect io.read("fw/baseline-{version}") == saved }
  expect store.baseline_versions() == expected and store.verify() == expected.size
  expect io.list_names("fw").size == 2 + others.size + expected.size
}

test "a file that can't be read is left, and doesn't shield the leftovers beside it" {
  store = new_store(1)
  for version in [1, 2, 3] { forge_baseline(Snapshot { stamp: Stamp { version } }) }
  unreadable = each(1, 2, 3)
  Fs.denied.push("fw/baseline-{unreadable}")
  _ = store.publish([append])
  expect store.baseline_versions() == if unreadable == 1 { [] } else { [1] }
  for version in [2, 3] {
    expect Fs.files.has("fw/baseline-{version}") == (version == unreadable)
  }
}

type Sizes = List<model.Small> where 1 <= it.size <= 5

fn store_of(folder: Path, action: Action, sizes: [model.Small], interval: Interval) -> Store {
  store = new_store(interval, folder)
  for size in sizes {
    _ = store.publish(List.filled(size, Change.insert(Rule { action }, :last)))
  }

  store
}

// Which of another store's files are restored into this one. With both its head and its log, this
// would be that store.
table Restored       | prefixes: List<Text> | is_refused: Bool {
  log                | ["log"]              | true
  log_and_baselines  | ["log", "baseline"]  | true
  head               | ["head"]             | true
  head_and_baselines | ["head", "baseline"] | true
  baselines          | ["baseline"]         | false
  end_of_log         | []                   | false
}

// The clock stands still, so that the two stores' versions have the same times. Unless the other
// store's sizes are drawn too, they have the same places in the log.
test "another store's files give this store's own answers or a failure" (
  sizes: Sizes,
  other_sizes: Sizes?,
  interval: model.Small,
  restored: Restored,
  position: u16,
) with Clock = FakeClock { frozen: true } {
  store = store_of("fw", :block, sizes, interval)
  _ = store_of("other", :allow, other_sizes else sizes, interval)
  own = List.filled_by(sizes.size + 1, version => store.snapshot(:version(version)))

  for name in io.list_names("other") {
    if restored.prefixes.any(prefix => name.starts_with(prefix)) {
      io.save("fw/{name}", io.read("other/{name}"))
    }
  }

  if restored is :end_of_log {
    (log, other_log) = (io.read("fw/log"), io.read("other/log"))
    at = Int(position) % min(log.size, other_log.size)
    io.save("fw/log", log[..at] + other_log[at..])
  }

  for version, expected in own {
    var queries: List<AsOf> = [:version(version), :time(expected.stamp.time)]
    if version == sizes.size { queries.push(:latest) }
    for as_of in queries {
      expect (store.snapshot(as_of) catch Problem(_) { expected }) == expected
      expect (store.open().checked_view().without_baselines().snapshot(as_of) catch Problem(_) {
        expected
      }) == expected
    }
  }

  if restored.is_refused {
    files = copy Fs.files
    expect Store.find("fw") fails Problem.foreign_log
    expect store.verify() fails Problem(_)
    expect store.publish([append]) fails Problem(_)
    expect Fs.files == files
  }
}

test "an empty store doesn't take another's one publication for its own interrupted one" {
  store = new_store()
  _ = store_of("other", :allow, [1], 1)
  io.save("fw/log", io.read("other/log"))
  files = copy Fs.files
  expect store.verify() fails Problem.foreign_log
  expect store.publish([append]) fails Problem.foreign_log
  expect Store.create("fw") fails Problem.foreign_log
  expect Fs.files == files
}

test "creating an empty store again changes nothing" {
  _ = new_store()
  files = copy Fs.files
  Store.create("fw")
  expect Fs.files == files
}

test "damage at the start of the log isn't taken for another store's" {
  store = new_store(1)
  _ = store.publish([append])
  var log = io.read("fw/log")
  log[each(0..log.size)] ^= 1
  io.save("fw/log", log)
  expect store.publish([append]).version == 2 and store.ids(:latest) == [1, 2]
  expect store.verify() fails Problem.damaged_log(1)
}

test "a publication's stamp is found from its first few bytes" (publication: Publication) {
  log = frame.wrap(bytes.encode(publication))
  io.save("log", log)
  expect stamp_at(io.open("log"), 0, log.size) == publication.stamp
}

test "verify finds a head that has lost a reading of the clock" with Clock = FakeClock {} {
  store = new_store(each(1, 1000))
  _ = store.publish([append])
  Clock.ms -= 5000
  expect store.publish([append]).was_clock_behind
  expect store.verify() succeeds
  store.save_head(Head { ..store.head(), lags: Lags {} })
  expect store.verify() fails Problem.damaged_head
}
