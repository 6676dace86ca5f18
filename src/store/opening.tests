import system { FakeDisk }

with Fs, Disk, FileInfo, FileControl = FakeDisk.new()

test "creating a store never erases a history, even one that has lost a file" {
  store = new_store()
  Store.create("fw")
  _ = store.publish([append])
  io.remove(each("fw/head", "fw/log", "fw/other"))
  expect Store.create("fw") fails Problem.not_empty
}

test "creating a store doesn't give up the baselines that are all that's left of a history" {
  store = new_store(1)
  _ = store.publish([append])
  for name in ["head", "log"] { io.remove("fw/{name}") }
  expect Store.create("fw") fails Problem.not_empty
}

test "creating an empty store again changes nothing" {
  _ = new_store()
  files = copy Fs.files
  Store.create("fw")
  expect Fs.files == files
}

test "a first publication that was interrupted doesn't count as a history" {
  store = new_store(1)
  head = io.read("fw/head")
  _ = store.publish([append])
  io.save("fw/head", head)

  expect Store.create("fw") succeeds
  expect store.ids(:latest) == []
}

test "a folder that isn't a store isn't taken for an empty one" {
  io.make_folders("empty")
  store = Store { path: each("empty", "missing"), id: none, baseline_interval: none }
  expect Store.find(store.path) fails Problem.not_a_store
  expect store.head() fails Problem.not_a_store
  expect store.publish([append]) fails Problem.not_a_store
}

test "a history that has lost its head is reported as damaged" {
  store = new_store()
  _ = store.publish([append])
  io.remove("fw/head")
  expect store.head() fails Problem.damaged_head
}
