// Making a store, finding one, and opening it for a statement. A statement opens the folder once,
// and keeps to it even if another is put in its place.
part of store

// A store whose folder is held open for a query.
pub type OpenStore { folder: Folder, id: StoreId? }

// The history as it stood when it was opened.
pub type View { folder: read Folder, head: Head }

pub fn View.latest_version(self) -> Version { @head.latest.stamp.version }

pub fn Store.create(path: Path, baseline_interval: Interval? = none) -> Store {
  io.make_folders(path)
  folder = Folder.open_to_edit(path)
  _lock = folder.lock(is_shared: false)

  // An empty store keeps its id, which an interrupted publication may have written to the log.
  head = if folder.stat(head_name) is not none {
    found = read_head(folder)
    check_log(folder, found.latest)
    found
  } else if has_remains(folder) {
    fail Problem.not_empty
  } else {
    empty_head(random_id(Int.max_value()))
  }

  if head != empty_head(head.store()) { fail Problem.not_empty }
  folder.make_file(log_name)
  save_head(folder, head)
  Store { folder: path, id: head.store(), baseline_interval }
}

// The store that's in this folder now.
pub fn Store.find(path: Path, baseline_interval: Interval? = none) -> Store {
  claim if succeeds {
    any read_head(_) returned head { result.id == head.store() }
  }

  folder = open_to_read(path)
  id = wait_for_head(folder).store()
  _ = OpenStore { folder: take folder, id }.view()
  Store { folder: path, id, baseline_interval }
}

pub fn Store.open(self) -> OpenStore {
  claim if succeeds { result.id == @id }

  OpenStore { folder: open_to_read(@folder), id: @id }
}

fn open_to_read(path: Path) -> Folder {
  Folder.open_to_read(path) catch io.Error { reason: :missing, .. } { fail Problem.not_a_store }
}

pub fn OpenStore.view(self) -> View {
  claim before read_head(_) { Folder.lock returned _ }
  claim if succeeds {
    read_head returned result.head and result.head.store() == @id
  }

  claim if succeeds { check_log(latest: result.head.latest) returned _ }

  head = wait_for_head(@folder)

  // The check can be long, so it doesn't hold the lock. Publications that are made meanwhile can
  // then make it fail, so a failure only counts if it's repeated with the lock.
  check_head(@folder, head, @id) catch _ {
    _lock = @folder.lock(is_shared: true)
    read_view(@folder, @id)
  }
}

// This waits for a publication that's under way, which has its time already. Otherwise a query for
// that time could give one answer now and another later.
fn wait_for_head(folder: Folder) -> Head {
  _lock = folder.lock(is_shared: true)
  read_head(folder)
}

fn read_view(folder: Folder, id: StoreId?) -> View {
  claim if succeeds { read_head returned result.head }
  claim if succeeds { check_log(latest: result.head.latest) returned _ }

  check_head(folder, read_head(folder), id)
}

fn check_head(folder: Folder, take head: Head, id: StoreId?) -> View {
  if head.store() != id { fail Problem.different_store }
  check_log(folder, head.latest)
  View { folder, head }
}
