// The head says how much of the log is published, and which versions have a baseline or kept a
// reading of the clock. Replacing it is what makes a publication take effect.
part of store

const head_name = "head"

// A version, and where its publication ends in the log.
data Mark { stamp: Stamp = Stamp {}, log_size: Size = 0 }

data Head { latest: Mark = Mark {}, baselines: List<Mark> = [], lags: Lags = Lags {} }
Head is Bytes { is_saved = true }

fn empty_head(store: StoreId?) -> Head { Head { latest: origin(store) } }

// Where a store's history begins.
fn origin(store: StoreId?) -> Mark { Mark { stamp: Stamp { store } } }

fn Head.store(self) -> StoreId? { @latest.stamp.store }

fn read_head(folder: Folder) -> Head {
  claim if succeeds {
    any Folder.read(_, name) returned saved {
      name == head_name and every head: Head {
        if frame.holds(saved, head) { result == head }
      }
    }
  }

  saved = folder.read(head_name) catch io.Error { reason: :missing, .. } {
    fail if has_remains(folder) { Problem.damaged_head } else { Problem.not_a_store }
  }

  record = frame.unwrap(saved) else fail Problem.damaged_head
  bytes.try_decode<Head>(record) else fail Problem.damaged_head
}

// Whether a folder with no head has some of a history. An empty log isn't that, since it's what an
// interrupted creation leaves.
fn has_remains(folder: Folder) -> Bool {
  (folder.stat(log_name) is some(log) and log.size > 0)
    or folder.list_names().any(name => baseline_version(name) is not none)
}

fn save_head(folder: Folder, head: Head) {
  claim if succeeds { Folder.save returned _ }
  claim before Folder.save(_, name, saved) { name == head_name and frame.holds(saved, head) }

  folder.save(head_name, frame.wrap(bytes.encode(head)))
}
