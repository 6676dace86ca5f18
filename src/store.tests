import system { FakeDisk }
import ./rule { Rule }

with Fs, Disk, FileInfo, FileControl = FakeDisk.new()

const append = Change.insert(Rule { action: :allow }, :last)

fn new_store() -> Store {
  store = Store { folder: "fw" }
  store.create()
  store
}

fn Store.ids(self, as_of: AsOf) -> List<Id> {
  @view().snapshot(as_of).rules.entries.map(entry => entry.id)
}

test "every version can be read back" {
  store = new_store()
  expect store.publish([append, append]).version == 1
  expect store.publish([:delete(:published(1)), append]).first_new_id == 3
  expect store.ids(:version(0)) == [] and store.ids(:version(1)) == [1, 2]
  expect store.ids(:version(2)) == [2, 3] and store.ids(:latest) == [2, 3]
  expect store.ids(:version(3)) fails Problem.no_such_version(3)
}

test "a refused change set writes nothing" {
  store = new_store()
  _ = store.publish([append, :delete(:inserted(1))])
  files = copy Fs.files
  expect store.publish([append, :delete(:published(1))]) fails Refusal.deleted(_)
  expect Fs.files == files
}

test "a record past the head's end was never published, and is replaced" {
  store = new_store()
  _ = store.publish([append])
  head = io.read("fw/head")
  _ = store.publish([append, append, append])
  io.save("fw/head", head)

  expect store.ids(:latest) == [1]
  expect store.publish([append]).version == 2
  expect store.ids(:latest) == [1, 2]
}

test "a log that has lost its last publication is damaged, and isn't built on" {
  store = new_store()
  _ = store.publish([append])
  log = io.read("fw/log")
  _ = store.publish([append])
  io.save("fw/log", log)

  expect store.ids(:version(1)) == [1]
  expect store.ids(:latest) fails Problem.damaged_log(2)
  expect store.publish([append]) fails Problem.damaged_log(2)
}

test "creating a store never erases a history, even one that has lost a file" {
  store = new_store()
  store.create()
  _ = store.publish([append])
  io.remove(each("fw/head", "fw/log", "fw/other"))
  expect store.create() fails Problem.not_empty
}

test "a folder that isn't a store isn't taken for an empty one" {
  io.make_folders("empty")
  store = Store { folder: each("empty", "missing") }
  expect store.view() fails Problem.not_a_store
  expect store.publish([append]) fails Problem.not_a_store
}
