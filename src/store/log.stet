// The log holds every publication, in order. One that lies past the head's end was never
// acknowledged, and is cut off. Any fault before that end is damage, and so is any later
// publication after it, which no crash leaves.
part of store

const log_name = "log"

// Returns the log's new size, once the publication is on the disk.
fn append_to_log(folder: Folder, latest: Mark, publication: Publication) -> Size {
  // It cuts off only what's past the last publication.
  claim before io.Appender.cut_to(_, size) { size == latest.log_size }
  claim before Folder.open_appender(_, name) { name == log_name }
  claim before io.Appender.sync(_) { io.Appender.add returned _ }
  claim if succeeds {
    any io.Appender.sync(log) returned _ {
      frame.holds(log.added, publication) and result == log.size == latest.log_size + log.added.size
    }
  }

  // The last publication may have been killed before its head was durable. A power cut could then
  // leave the log two publications ahead of the head.
  folder.sync()

  var log = folder.open_appender(log_name)
  if log.size < latest.log_size { fail Problem.damaged_log(latest.stamp.version) }
  log.cut_to(latest.log_size)
  log.add(frame.wrap(bytes.encode(publication)))
  log.sync()
  log.size
}

// Reads the publications between two marks.
pub type LogReader { file: io.File, read: Mark, end: Mark }

pub fn View.whole_log(self) -> LogReader { @log_from(origin(@head.store())) }

pub fn View.log_after(self, replay: Replay) -> LogReader { @log_from(replay.mark()) }

fn View.log_from(self, start: Mark) -> LogReader {
  LogReader { file: @folder.open(log_name), read: start, end: @head.latest }
}

pub fn LogReader.next(edit self) -> Publication? {
  // Versions come one by one and times only rise, up to the very mark that the head gives.
  claim if succeeds { (result is none) == (old @read == @end) }
  claim if succeeds and result is some(publication) {
    publication.stamp.version == old @read.stamp.version + 1
      and publication.stamp.time > old @read.stamp.time
      and @read.stamp == publication.stamp
  }

  // It gives nothing from another store.
  claim if succeeds and result is some(publication) {
    publication.stamp.store == old @read.stamp.store
  }

  // What it gives as the head's version has the time and the place that the head says.
  claim if succeeds and result is some(publication) {
    publication.stamp.version < @end.stamp.version or @read == @end
  }

  // In an undamaged log, it finds each publication in turn.
  claim @end == old @end and @file.name == old @file.name
  claim every past: Past {
    v = old @read.stamp.version
    if past.is_replay()
        and past.has(old @read)
        and past.has(@end)
        and v < @end.stamp.version == past.latest()
        and io.holds(@file.name, past.log) {
      fails io.Error or (succeeds and result == past.publications[v] and past.has(@read))
    }
  }

  // Nothing comes from past that mark, where the bytes weren't published.
  claim if succeeds and result is not none { @read.log_size <= @end.log_size }

  if @read == @end { return none }
  damaged = Problem.damaged_log(@read.stamp.version + 1)
  (publication, mark) = read_after(@file, @read, @end.log_size) else fail damaged
  if mark.stamp.version >= @end.stamp.version and mark != @end { fail damaged }
  @read = mark
  publication
}

// The next version's publication and mark, if it's whole in the log's first `log_size` bytes. It
// fails if what's there is another store's.
fn read_after(log: io.File, previous: Mark, log_size: Size) -> (Publication, Mark)? {
  claim if succeeds and result is some((publication, mark)) {
    publication.stamp.follows(previous.stamp)
      and mark.stamp == publication.stamp
      and mark.log_size <= log_size
  }

  claim every past: Past {
    v = previous.stamp.version
    if not fails io.Error
        and past.is_replay()
        and past.has(previous)
        and v < past.latest()
        and past.ends[past.latest()] <= log_size
        and io.holds(log.name, past.log) {
      succeeds
        and result is some((publication, mark))
        and publication == past.publications[v]
        and past.has(mark)
    }
  }

  (publication, end) = try publication_at(log, previous.log_size, log_size)
  if publication.stamp.store != previous.stamp.store { fail Problem.foreign_log }
  if not publication.stamp.follows(previous.stamp) { return none }
  (publication, Mark { stamp: publication.stamp, log_size: end })
}

// The publication that begins at `start`, of any store or version, and where it ends. It has to be
// whole in the log's first `log_size` bytes.
fn publication_at(log: io.File, start: Size, log_size: Size) -> (Publication, Size)? {
  claim if succeeds and result is some((_, end)) { end <= log_size }
  claim every past: Past, v: Int {
    if succeeds
        and past.is_replay()
        and 0 <= v < past.latest()
        and start == past.ends[v]
        and past.ends[past.latest()] <= log_size
        and io.holds(log.name, past.log) {
      result is some((publication, end))
        and publication == past.publications[v]
        and end == past.ends[v + 1]
    }
  }

  header = try log.read_exact(start, frame.header_size)
  size = try frame.size(header, try Size.of(log_size - start))
  framed = try log.read_exact(start, size)
  (try bytes.try_decode<Publication>(try frame.unwrap(framed)), start + size)
}

// Checks that the log goes with the head. A head from an older backup would hide acknowledged
// publications, and then have them cut off.
fn check_log(folder: Folder, latest: Mark) {
  claim never uses files except [files.read]

  // If the log can be opened, it passes only a head that lacks at most one of its publications.
  claim every past: Past {
    if succeeds
        and past.is_replay()
        and past.has(latest)
        and io.holds(folder.name_of(log_name), past.log)
        and not Folder.open failed {
      past.latest() <= latest.stamp.version + 1
    }
  }

  // A missing log is reported by whatever needs it.
  log = folder.open(log_name) catch io.Error { reason: :missing, .. } { return }
  size = log.size()

  if is_foreign(log, latest.stamp.store, size) { fail Problem.foreign_log }
  if has_outrun_head(log, latest, size) {
    fail Problem.outdated_head(latest.stamp.version, latest.log_size)
  }
}

// A statement may need nothing else from the log, so looking at its first publication is what finds
// another store's. That can be long, and is only read whole if its stamp gives cause.
fn is_foreign(log: io.File, store: StoreId?, log_size: Size) -> Bool {
  if stamp_at(log, 0, log_size) is some(stamp) and stamp.follows(origin(store).stamp) {
    return false
  }

  publication_at(log, 0, log_size) is some((first, _)) and first.stamp.store != store
}

// Whether the log has a whole publication that's two or more versions past the head. A crash can
// leave the next one, but no more.
fn has_outrun_head(log: io.File, latest: Mark, log_size: Size) -> Bool {
  if log_size == latest.log_size { return false }
  unpublished = read_after(log, latest, log_size).map(((_, mark)) => mark)
  if unpublished is some(mark) and read_after(log, mark, log_size) is not none { return true }

  start = search_start(log, latest, unpublished, log_size)
  has_later_publication(log, start, log_size, latest.stamp)
}

// The first offset at which damage could hide a later publication. `unpublished` is the mark of the
// one just past the head, if that's whole.
fn search_start(log: io.File, latest: Mark, unpublished: Mark?, log_size: Size) -> Size {
  if unpublished is some(mark) { return mark.log_size }
  if stamp_at(log, latest.log_size, log_size) is some(torn) and torn.follows(latest.stamp) {
    return latest.log_size
  }

  0  // If the log has lost some bytes, later publications may lie before the head's end.
}

// How many offsets a search of the log tries for each read.
const search_step = 65_536

// Whether a whole publication that's two or more versions past `latest` begins at or after `from`.
// Damage may hide where each one begins, so this tries every offset.
fn has_later_publication(log: io.File, from: Size, log_size: Size, latest: Stamp) -> Bool {
  for start in from..log_size by search_step {
    piece = log.read_exact(start, min(search_step + frame.header_size, log_size - start))
      else fail log.error(:changed)
    for offset in 0..min(search_step, piece.size) {
      at = start + offset

      // The cheap tests come first, since a chance size could take in most of the log.
      if frame.size(piece[offset..], log_size - at) is some(size)
          and size > frame.header_size
          and stamp_at(log, at, log_size) is some(stamp)
          and stamp.store == latest.store
          and stamp.version - latest.version >= 2
          and log.read_exact(at, size) is some(framed)
          and frame.unwrap(framed) is not none {
        return true
      }
    }
  }

  false
}

// A publication's field names and its stamp fit in this many bytes.
const max_opening_size = 64

// The stamp of the publication that seems to begin at `start`. No checksum has vouched for it.
//
// This relies on the stamp being encoded first. The format orders fields by a hash of their names,
// so a new field of Publication could come before it. Every statement would then read the whole
// first publication, and a search would miss later ones. A test fails if that happens.
fn stamp_at(log: io.File, start: Size, log_size: Size) -> Stamp? {
  size = try Size.of(min(log_size - start - frame.header_size, max_opening_size))
  opening = try log.read_exact(start + frame.header_size, size)
  var reader = try bytes.In.of(opening, 0), at = 0
  _ = try reader.names()
  reader.moved(edit at)
  bytes.try_decode_at<Stamp>(opening, edit at)
}
