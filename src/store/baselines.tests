import system { FakeDisk }

with Fs, Disk, FileInfo, FileControl = FakeDisk.new()

test "a baseline is saved every 1,000 changes, and less often for a large rule set" {
  store = new_store()
  for size in [999, 1, 999, 2, 20_000, 2000, 1000] { _ = store.publish(List.filled(size, append)) }
  expect store.baseline_versions() == [2, 4, 5, 7]
}

test "baselines can be removed, and the next publication makes up for it" {
  store = new_store(3)
  for _ in 0..4 { _ = store.publish([append]) }
  io.remove("fw/baseline-3")
  expect store.ids(:latest) == [1, 2, 3, 4]
  _ = store.publish([append])
  expect store.baseline_versions() == [3, 5]
}

test "a baseline that can't be saved doesn't stop a publication" {
  store = new_store(1)
  io.make_folders("fw/baseline-1")
  for _ in 0..2 { _ = store.publish([append]) }
  expect store.baseline_versions() == [2] and store.ids(:version(1)) == [1]
}

test "a baseline of another version isn't believed" {
  store = new_store(1)
  for _ in 0..2 { _ = store.publish([append]) }
  io.save("fw/baseline-2", io.read("fw/baseline-1"))
  expect store.ids(:latest) == [1, 2]
}

test "a baseline with the right version but another time isn't believed" {
  store = new_store(1)
  _ = store.publish([append])
  stamp = store.head().latest.stamp
  forge_baseline(Snapshot { stamp: Stamp { ..stamp, time: stamp.time - 1us } })
  expect store.ids(:latest) == [1]
}
