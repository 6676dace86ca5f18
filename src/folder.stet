// A folder that's held open. Its files are reached through it and not by its path, so they're still
// this folder's if it's moved, and another is put in its place.
import file_details
import io
import system { Disk }
import tasks

// `path` is where it was when it was opened.
pub type Folder { opened: io.Folder, path: Path }

pub fn Folder.open_to_read(path: Path) -> Folder {
  Folder { opened: io.Folder.open_to_read(path), path }
}

pub fn Folder.open_to_edit(path: Path) -> Folder {
  Folder { opened: io.Folder.open_to_edit(path), path }
}

// Takes the lock that flock(1) does. Shared holders that keep overlapping would keep an exclusive
// one out for ever, so it puts up a sign while it waits, and new ones give way. The sign is a lock
// on a byte of the folder, which needs no file, goes with its process, and is seen without being
// held. It only sets the order, so a disk that can't show it is no reason to fail.
pub fn Folder.lock(self, is_shared: Bool) -> io.Lock {
  claim if succeeds { io.Folder.lock(shared: is_shared) returned _ }
  claim never uses files except [files.read, io.Folder.lock, Disk.lock]

  if is_shared {
    @give_way()
    return @opened.lock(shared: true)
  }

  _ = Disk.lock(@opened.handle, 0, 1, :shared)
  lock = @opened.lock()
  _ = Disk.lock(@opened.handle, 0, 1, :unlock)
  lock
}

// This is ample for other queries to let go. A writer that's still waiting is held up by something
// like a backup, which needn't stop queries too.
const longest_give_way = 250ms

// It also ends once the folder changes, so that a stream of writers can't hold up every query.
fn Folder.give_way(self) {
  if not @is_writer_waiting() { return }
  before = @opened.stat()
  deadline = Clock.monotonic() + longest_give_way
  while @is_writer_waiting() and @opened.stat() == before and Clock.monotonic() < deadline {
    if tasks.sleep(1ms) is not :woke { return }
  }
}

fn Folder.is_writer_waiting(self) -> Bool { Disk.is_locked(@opened.handle, 0, 1) is :locked }

// What messages and claims call a file.
pub fn Folder.name_of(self, name: Str) -> Text { @opened.name_of(name) }

pub fn Folder.list_names(self) -> List<Text> { @opened.list_names() }

pub fn Folder.stat(self, name: Str) -> io.Stat? {
  target = @follow(name) catch io.Error { reason: :missing, .. } { return none }
  @opened.stat(target)
}

pub fn Folder.read(self, name: Str) -> List<u8> {
  claim if succeeds {
    any io.Folder.read(_, target, _) returned contents {
      contents == result and Folder.follow(_, name) returned target
    }
  }

  @opened.read(@follow(name))
}

pub fn Folder.open(self, name: Str) -> io.File {
  claim if succeeds { result.name == @name_of(name) }

  io.File.of(@opened.open(@follow(name)).into_handle(), @name_of(name))
}

pub fn Folder.make_file(self, name: Str) { _ = @opened.open_to_write(@follow(name)) }

pub fn Folder.open_appender(self, name: Str) -> io.Appender {
  claim if succeeds {
    any Folder.follow(_, given) returned target {
      given == name and io.Folder.open_appender(path: target) returned _
    }
  }

  @opened.open_appender(@follow(name))
}

pub fn Folder.save(self, name: Str, contents: [u8]) {
  claim if succeeds { io.Folder.save(durable: true) returned _ }
  claim before io.Folder.save(_, target, saved, _, _) {
    saved == contents and Folder.follow(_, name) returned target
  }

  @opened.save(@follow(name), contents)
}

// Fails if the name is taken.
pub fn Folder.save_new(self, name: Str, contents: [u8]) {
  claim never uses files except [io.Folder.save_new]
  claim if succeeds { io.Folder.save_new(path: name, data: contents) returned _ }

  @opened.save_new(name, contents)
}

// The removal is durable only after a `sync` or a save.
pub fn Folder.remove(self, name: Str) {
  claim never uses files except [io.Folder.remove]
  claim before io.Folder.remove(_, removed, _) { removed == name }

  @opened.remove(name, durable: false)
}

pub fn Folder.sync(self) { @opened.sync() }

// The file that a name leads to. An `io.Folder` follows no link, but a user may have linked one of
// these files to another place in the folder.
fn Folder.follow(self, name: Str) -> Text {
  claim if succeeds {
    any io.Folder.stat(_, given) returned found {
      given == name and (found?.kind == :link or result == name)
    }
  }

  if @opened.stat(name)?.kind != :link { return name }
  target = file_details.resolve_inside_text(@path, name, :follow)

  // That went by the path, so it only counts if this folder is still there.
  is_in_place =
    io.stat(@path) is some(there) and @opened.stat() is some(own) and there.is_same_file(own)
  if not is_in_place { fail @opened.error(name, :changed) }
  target
}
