import system { FakeDisk }
import ../model

with Fs, Disk, FileInfo, FileControl = FakeDisk.new()

// What a file that's named like an unlisted baseline may hold.
type Contents = whole | other_version | cut(u16) | changed(u16) | extended | head | notes(List<u8>)

fn Contents.bytes_for(self, version: Version) -> List<u8> {
  stamp = Stamp { version: if self is :other_version { version + 1 } else { version } }
  var saved = frame.wrap(bytes.encode(Snapshot { stamp, rules: rule_set.empty().after([append]) }))
  match self {
    :whole | :other_version => {}
    :cut(at) => saved.truncate(Int(at) % saved.size)
    :changed(at) => saved[Int(at) % saved.size] ^= 1
    :extended => saved.push('\n')
    :head => saved = io.read("fw/head")
    :notes(notes) => saved = notes
  }

  saved
}

test "a publication removes the baselines that the head doesn't list, and nobody else's files" {
  store = new_store(2)
  for _ in 0..4 { _ = store.publish([append]) }
  others: List<Text> = ["baseline-", "baseline-02", "baseline-3.bak", "my-baseline-3", "notes"]
  for name in others { io.save("fw/{name}", "rules") }
  for version in [1, 3, 5] { forge_baseline(Snapshot { stamp: Stamp { version } }) }

  _ = store.publish([append])
  expect io.list_names("fw") == (others + ["baseline-2", "baseline-4", "head", "log"]).sorted()
}

test "of the files that the head doesn't list, publications touch only whole baselines" (
  planted: Map<model.Small, Contents>,
  interval: model.Small,
) {
  store = new_store(interval)
  var others = Map<Version, List<u8>>()
  for version, contents in planted {
    saved = contents.bytes_for(version)
    io.save("fw/baseline-{version}", saved)
    if contents is not :whole { others[version] = saved }
  }

  // A baseline whose name is taken is still due at the next publication.
  var expected = List<Version>()
  for version in 1..=4 {
    expect store.publish([append]).version == version
    is_due = version - (expected.last() else 0) >= interval
    if is_due and not others.has(version) { expected.push(version) }
  }

  for version, saved in others { expect io.read("fw/baseline-{version}") == saved }
  expect store.baseline_versions() == expected and store.verify() == expected.size
  expect io.list_names("fw").size == 2 + others.size + expected.size
}

test "a file that can't be read is left, and doesn't shield the leftovers beside it" {
  store = new_store(1)
  for version in [1, 2, 3] { forge_baseline(Snapshot { stamp: Stamp { version } }) }
  unreadable = each(1, 2, 3)
  Fs.denied.push("fw/baseline-{unreadable}")
  _ = store.publish([append])
  expect store.baseline_versions() == if unreadable == 1 { [] } else { [1] }
  for version in [2, 3] {
    expect Fs.files.has("fw/baseline-{version}") == (version == unreadable)
  }
}
