// Making a store, finding one, and opening it for a query. Like a publication, each opens the
// folder, reads the head under the lock, and checks it. A statement keeps to that folder even if
// another is put in its place.
part of store

// A store whose folder is held open for a query. It owns the folder, so that views can be copied.
pub type OpenStore { folder: Folder, id: StoreId? }

// The history as it stood when its head was read.
pub type View { folder: read Folder, head: Head }

pub fn View.latest_version(self) -> Version { @head.latest.stamp.version }

// Which store a head has to name. Any will do until a run has found its own.
type Expected = any_store | store(StoreId?)

pub fn Store.create(path: Path) {
  io.make_folders(path)
  folder = Folder.open_to_edit(path)
  _lock = folder.lock(is_shared: false)

  // An empty store keeps its id, which an interrupted publication may have written to the log.
  head = if folder.stat(head_name) is not none {
    read_checked_head(folder, :any_store)
  } else if has_remains(folder) {
    fail Problem.not_empty
  } else {
    empty_head(random_id(Int.max_value()))
  }

  if head != empty_head(head.store()) { fail Problem.not_empty }
  folder.make_file(log_name)
  save_head(folder, head)
}

// The store that's at this path now. It's checked as for a query, so that a wrong or damaged one is
// reported before the user types anything.
pub fn Store.find(path: Path, baseline_interval: Interval? = none) -> Store {
  claim if succeeds {
    any read_head(_) returned head { result.id == head.store() }
  }

  head = lock_and_read_checked_head(open_folder(path, Folder.open_to_read), :any_store)
  Store { path, id: head.store(), baseline_interval }
}

pub fn Store.open(self) -> OpenStore {
  claim if succeeds { result.id == @id }

  OpenStore { folder: open_folder(@path, Folder.open_to_read), id: @id }
}

pub fn OpenStore.checked_view(self) -> View {
  claim before read_head(_) { Folder.lock returned _ }
  claim if succeeds {
    read_head returned result.head and result.head.store() == @id
  }

  claim if succeeds { check_log(latest: result.head.latest) returned _ }

  View { folder: @folder, head: lock_and_read_checked_head(@folder, :store(@id)) }
}

fn open_folder(path: Path, open: fn(Path) -> Folder fails io.Error) -> Folder {
  open(path) catch io.Error { reason: :missing, .. } { fail Problem.not_a_store }
}

// For a reader, which holds the lock as briefly as it can. The lock makes it wait for a publication
// that's under way, which has its time already. Otherwise a query for that time could give one
// answer now and another later.
fn lock_and_read_checked_head(folder: Folder, expected: Expected) -> Head {
  head = {
    _lock = folder.lock(is_shared: true)
    read_head(folder)
  }

  // The check can be long, so it doesn't hold the lock. Publications that are made meanwhile can
  // then make it fail, so a failure only counts if it's repeated with the lock.
  check_head(folder, head, expected) catch _ {
    _lock = folder.lock(is_shared: true)
    return read_checked_head(folder, expected)
  }

  head
}

// For a caller that holds the lock.
fn read_checked_head(folder: Folder, expected: Expected) -> Head {
  claim if succeeds { read_head returned result }
  claim if succeeds { check_log(latest: result.latest) returned _ }

  head = read_head(folder)
  check_head(folder, head, expected)
  head
}

fn check_head(folder: Folder, head: Head, expected: Expected) {
  if expected is :store(id) and head.store() != id { fail Problem.different_store }
  check_log(folder, head.latest)
}
