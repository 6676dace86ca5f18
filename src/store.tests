// The helpers that the tests of the store's parts share, and the tests that span all of its files.
import clock { FakeClock }
import system { FakeDisk }
import ./model
import ./rule { Action, Rule }

with Fs, Disk, FileInfo, FileControl = FakeDisk.new()

const append = Change.insert(Rule { action: :allow }, :last)

type Sizes = List<model.Small> where 1 <= it.size <= 5

pub fn new_store(baseline_interval: Interval? = none, path: Path = "fw") -> Store {
  Store.create(path)
  Store.find(path, baseline_interval)
}

// As an earlier program would have made it.
fn store_without_id(baseline_interval: Interval? = none) -> Store {
  new_store().save_head(empty_head(none))
  Store.find("fw", baseline_interval)
}

fn store_of(folder: Path, action: Action, sizes: [model.Small], interval: Interval) -> Store {
  store = new_store(interval, folder)
  for size in sizes {
    _ = store.publish(List.filled(size, Change.insert(Rule { action }, :last)))
  }

  store
}

fn Store.head(self) -> Head {
  opened = @open()
  opened.checked_view().head
}

fn Store.snapshot(self, as_of: AsOf) -> Snapshot { @open().checked_view().snapshot(as_of) }

fn Store.ids(self, as_of: AsOf) -> List<Id> {
  @snapshot(as_of).rules.entries.map(entry => entry.id)
}

fn Store.verify(self) -> Int { @open().checked_view().verify() }

fn Store.baseline_versions(self) -> List<Version> {
  @head().baselines.map(mark => mark.stamp.version)
}

fn Store.save_head(self, head: Head) { save_head(Folder.open_to_edit(@path), head) }

fn forge_baseline(snapshot: Snapshot) {
  io.save("fw/baseline-{snapshot.stamp.version}", frame.wrap(bytes.encode(snapshot)))
}

// Which of another store's files are restored into this one. With both its head and its log, this
// would be that store.
table Restored       | prefixes: List<Text> | is_refused: Bool {
  log                | ["log"]              | true
  log_and_baselines  | ["log", "baseline"]  | true
  head               | ["head"]             | true
  head_and_baselines | ["head", "baseline"] | true
  baselines          | ["baseline"]         | false
  end_of_log         | []                   | false
}

test "damage to any file gives the right answer or a failure" (file: u8, position: u16, flip: u8?) {
  store = new_store(2)
  for _ in 0..5 { _ = store.publish([append]) }
  name = ["head", "log", "baseline-2", "baseline-4"][file % 4]
  original = io.read("fw/{name}")
  var contents = copy original
  at = Int(position) % contents.size
  if flip is some(bits) { contents[at] ^= bits } else { contents.truncate(at) }
  io.save("fw/{name}", contents)

  if contents != original { expect store.verify() fails Problem(_) }
  for version in 0..=5 {
    ids = store.ids(:version(version)) catch Problem(problem) {
      expect (name, problem) is ("head", :damaged_head) | ("log", :damaged_log(_))
      continue
    }

    expect ids == List.filled_by(version, i => Id(i + 1))
  }
}

// Losing just the last publication from the head is the same as a crash before the head was saved.
test "an older copy of a file is reported, unless a crash could have left it so" (
  sizes: List<model.Small>,
  interval: model.Small,
  is_head: Bool,
  age: u8,
) {
  store = new_store(interval)
  path: Path = if is_head { "fw/head" } else { "fw/log" }
  var copies: List<List<u8>> = [io.read(path)]
  for size in sizes {
    _ = store.publish(List.filled(size, append))
    copies.push(io.read(path))
  }

  missing = Int(age) % copies.size
  io.save(path, copies[sizes.size - missing])
  files = copy Fs.files
  if missing == 0 or (is_head and missing == 1) {
    expect store.verify() succeeds
    expect store.publish([append]).version == sizes.size - missing + 1
  } else {
    expect store.verify() fails Problem(_)
    expect store.publish([append]) fails Problem(_)
    expect Store.create("fw") fails Problem(_)
    expect Fs.files == files
  }
}

// The clock stands still, so that the two stores' versions have the same times. Unless the other
// store's sizes are drawn too, they have the same places in the log.
test "another store's files give this store's own answers or a failure" (
  sizes: Sizes,
  other_sizes: Sizes?,
  interval: model.Small,
  restored: Restored,
  position: u16,
) with Clock = FakeClock { frozen: true } {
  store = store_of("fw", :block, sizes, interval)
  _ = store_of("other", :allow, other_sizes else sizes, interval)
  own = List.filled_by(sizes.size + 1, version => store.snapshot(:version(version)))

  for name in io.list_names("other") {
    if restored.prefixes.any(prefix => name.starts_with(prefix)) {
      io.save("fw/{name}", io.read("other/{name}"))
    }
  }

  if restored is :end_of_log {
    (log, other_log) = (io.read("fw/log"), io.read("other/log"))
    at = Int(position) % min(log.size, other_log.size)
    io.save("fw/log", log[..at] + other_log[at..])
  }

  for version, expected in own {
    var queries: List<AsOf> = [:version(version), :time(expected.stamp.time)]
    if version == sizes.size { queries.push(:latest) }
    for as_of in queries {
      expect (store.snapshot(as_of) catch Problem(_) { expected }) == expected
      expect (store.open().checked_view().without_baselines().snapshot(as_of) catch Problem(_) {
        expected
      }) == expected
    }
  }

  if restored.is_refused {
    files = copy Fs.files
    expect Store.find("fw") fails Problem.foreign_log
    expect store.verify() fails Problem(_)
    expect store.publish([append]) fails Problem(_)
    expect Fs.files == files
  }
}
