// A crash can leave half-saved files, and baselines that the head doesn't list. The next
// publication removes them. A baseline gets its name only once it's whole, so anything else by such
// a name is the user's.
part of store

// Removes the files of publications that were interrupted, which hold rules that may never have
// been published. The caller has the lock, and makes the removals durable by saving the head.
fn remove_leftovers(folder: Folder, head: Head) {
  // A baseline that the head lists is never removed.
  claim before remove_baseline(_, version) {
    every mark in head.baselines { mark.stamp.version != version }
  }

  claim never uses files except [files.read, remove_if_half_saved, remove_baseline]

  listed = Set.of(head.baselines.map(mark => mark.stamp.version))
  for name in folder.list_names() {
    // A file that can't be read or removed mustn't keep the leftovers after it for good.
    remove_if_half_saved(folder, name) catch e { warn_of_leftover(e) }
    if baseline_version(name) is some(version) and not listed.has(version) {
      remove_baseline(folder, version) catch e { warn_of_leftover(e) }
    }
  }
}

// Nobody else is saving a head or a baseline, since the caller has the lock.
fn remove_if_half_saved(folder: Folder, name: Str) {
  // It removes only hidden files, and so never the head, the log or a baseline.
  claim never uses files except [Folder.remove]
  claim before Folder.remove(_, removed) { removed.starts_with(".") }

  is_ours = name.starts_with(".head.") or name.starts_with(".baseline-")
  if is_ours and file_trees.is_unfinished(name) { folder.remove(name) }
}

fn remove_baseline(folder: Folder, version: Version) {
  // It removes only a file that it has read, and found to be a whole baseline of that version.
  claim never uses files except [files.read, Folder.remove]
  claim before Folder.remove(_, removed) {
    removed == baseline_name(version)
      and any Folder.read(_, name) returned saved {
        name == removed
          and frame.is_intact(saved)
          and bytes.try_decode<Snapshot>(saved[frame.header_size..]) is some(snapshot)
          and snapshot.stamp.version == version
      }
  }

  name = baseline_name(version)
  if is_one_frame(folder, name) and decode_baseline(folder.read(name))?.stamp.version == version {
    folder.remove(name)
  }
}

// This goes by the header alone, so that a user's large file isn't read at each publication.
fn is_one_frame(folder: Folder, name: Str) -> Bool {
  if folder.stat(name)?.kind != :file { return false }
  file = folder.open(name)
  size = file.size()
  file.read_exact(0, frame.header_size) is some(header) and frame.size(header, size) == size
}

fn warn_of_leftover(e: io.Error) { warning.print("couldn't remove a leftover file: {e}") }
