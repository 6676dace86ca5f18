// The history on disk. A store is a folder that holds:
//
//   log         every publication, in order
//   head        how much of the log is published, and which versions have a baseline or kept a
//               reading of the clock
//   baseline-N  all the rules at version N
//
// A publication is appended to the log and synced, and then takes effect at one instant, when the
// head is replaced. So a publication past the head's end was never acknowledged and is cut off. Any
// fault before that end is damage, and so is any later publication after it, which no crash leaves.
// Published bytes never change, so a reader needs only one look at the head to see a fixed history.
// A baseline only saves time, and counts only once the head lists it. The next publication removes
// any other, along with the half-saved files that a crash leaves. A baseline gets its name only
// once it's whole, so anything else by such a name is the user's. The head, each publication and
// each baseline name their store in their stamps, so another store's files never pass for its own.
// A statement opens the folder once, and keeps to it even if another is put in its place.
part store_spec

import bytes { Bytes }
import clock { random_id }
import file_trees
import io
import system { Disk }
import ./difference
import ./folder { Folder }
import ./frame
import ./history { AsOf, OutOfSequence, Publication, Snapshot, Stamp, StoreId, Version }
import ./lags { Lags }
import ./rule_set { Change, Id, Refusal, RuleSet }
import ./warning

// One store, and where to look for it. Any other that's found there is refused.
pub type Store { folder: Path, id: StoreId?, baseline_interval: Interval? }

// A number of changes between baselines.
pub type Interval = Int where it >= 1

// A version, and where its publication ends in the log.
data Mark { stamp: Stamp = Stamp {}, log_size: Size = 0 }

data Head { latest: Mark = Mark {}, baselines: List<Mark> = [], lags: Lags = Lags {} }
Head is Bytes { is_saved = true }

pub type Problem =
  | not_a_store
  | not_empty
  | different_store
  | no_such_version(Version)
  | nothing_to_restore(Version)
  | damaged_head
  | outdated_head(latest: Version, log_size: Size)
  | foreign_log
  | damaged_log(Version)
  | damaged_baseline(Version)
  | unconfirmed(Version, io.Error)

// A store whose folder is held open for a query.
pub type OpenStore { folder: Folder, id: StoreId? }

// The history as it stood when it was opened.
pub type View { folder: read Folder, head: Head }

// Reads the publications between two marks.
pub type LogReader { file: io.File, read: Mark, end: Mark }

// A replay that has reached some version, and can go on from there. `changes_replayed` counts from
// its last baseline.
pub type Replay { pub readonly snapshot: Snapshot, log_size: Size = 0, changes_replayed: Int = 0 }

// What a publication is to make of the latest rules.
type Request = change_set([Change]) | restore(AsOf, is_from_beginning: Bool)

// What a user is told once a publication is durable.
pub data Receipt { version: Version, first_new_id: Id, next_id: Id, was_clock_behind: Bool }

pub fn Store.create(path: Path, baseline_interval: Interval? = none) -> Store {
  io.make_folders(path)
  folder = Folder.open_to_edit(path)
  _lock = folder.lock(is_shared: false)

  // An empty store keeps its id, which an interrupted publication may have written to the log.
  head = if folder.stat(head_name) is not none {
    found = read_head(folder)
    check_log(folder, found.latest)
    found
  } else if has_remains(folder) {
    fail Problem.not_empty
  } else {
    empty_head(random_id(Int.max_value()))
  }

  if head != empty_head(head.store()) { fail Problem.not_empty }
  folder.make_file(log_name)
  save_head(folder, head)
  Store { folder: path, id: head.store(), baseline_interval }
}

// The store that's in this folder now.
pub fn Store.find(path: Path, baseline_interval: Interval? = none) -> Store {
  claim if succeeds {
    any read_head(_) returned head { result.id == head.store() }
  }

  folder = open_to_read(path)
  id = wait_for_head(folder).store()
  _ = OpenStore { folder: take folder, id }.view()
  Store { folder: path, id, baseline_interval }
}

fn empty_head(store: StoreId?) -> Head { Head { latest: origin(store) } }

// Where a store's history begins.
fn origin(store: StoreId?) -> Mark { Mark { stamp: Stamp { store } } }

fn Head.store(self) -> StoreId? { @latest.stamp.store }

// Whether a folder with no head has some of a history. An empty log isn't that, since it's what an
// interrupted creation leaves.
fn has_remains(folder: Folder) -> Bool {
  (folder.stat(log_name) is some(log) and log.size > 0)
    or folder.list_names().any(name => baseline_version(name) is not none)
}

pub fn Store.open(self) -> OpenStore {
  claim if succeeds { result.id == @id }

  OpenStore { folder: open_to_read(@folder), id: @id }
}

fn open_to_read(path: Path) -> Folder {
  Folder.open_to_read(path) catch io.Error { reason: :missing, .. } { fail Problem.not_a_store }
}

pub fn OpenStore.view(self) -> View {
  claim before read_head(_) { Folder.lock returned _ }
  claim if succeeds {
    read_head returned result.head and result.head.store() == @id
  }

  claim if succeeds { check_log(latest: result.head.latest) returned _ }

  head = wait_for_head(@folder)

  // The check can be long, so it doesn't hold the lock. Publications that are made meanwhile can
  // then make it fail, so a failure only counts if it's repeated with the lock.
  check_head(@folder, head, @id) catch _ {
    _lock = @folder.lock(is_shared: true)
    read_view(@folder, @id)
  }
}

// This waits for a publication that's under way, which has its time already. Otherwise a query for
// that time could give one answer now and another later.
fn wait_for_head(folder: Folder) -> Head {
  _lock = folder.lock(is_shared: true)
  read_head(folder)
}

// Checks the changes against the latest rules, and makes them the next version.
pub fn Store.publish(self, changes: [Change]) -> Receipt {
  claim before append_to_log(_, _, written) { written.changes == changes }
  claim Store.commit.calls.size <= 1
  claim if succeeds { Store.commit returned result }
  claim never uses files except [Store.commit]

  @commit(:change_set(changes))
}

// Makes the rules of a past version the next one. `is_from_beginning` reads them without baselines.
pub fn Store.restore(self, as_of: AsOf, is_from_beginning: Bool = false) -> Receipt {
  claim before Store.commit(_, request) { request == :restore(as_of, is_from_beginning) }
  claim Store.commit.calls.size <= 1
  claim if succeeds { Store.commit returned result }
  claim never uses files except [Store.commit]

  @commit(:restore(as_of, is_from_beginning))
}

// Every publication goes through here, so a restore is as safe from crashes and other users as any.
fn Store.commit(self, request: Request) -> Receipt {
  // It opens one folder, and writes nothing by a path, so it can't change any other.
  claim io.Folder.open_to_edit.calls.size <= 1 and io.Folder.open_to_read never called
  claim never uses files except [
    files.read,
    io.Folder.open_to_edit,
    io.Folder.lock,
    Disk.lock,
    io.Folder.open_appender,
    io.Folder.save,
    io.Folder.save_new,
    io.Folder.remove,
    io.Folder.sync,
    io.Appender.cut_to,
    io.Appender.add,
    io.Appender.sync,
  ]

  // It changes nothing until it has found this store's own head there.
  claim before remove_leftovers(_, head) { head.store() == @id }
  claim before append_to_log(_, latest, _) { latest.stamp.store == @id }
  claim before try_save_baseline(_, _) { append_to_log returned _ }

  // It keeps everyone else out before it looks at the history or the clock.
  claim before read_view(_, _) { Folder.lock(is_shared: false) returned _ }
  claim before Clock.now() { Folder.lock(is_shared: false) returned _ }

  // The version's time comes from the clock.
  claim before Stamp.next(_, time) { Clock.now() returned time }

  // A clock that's behind has its reading logged, and that's just when the user is told of it.
  claim before append_to_log(_, _, written) {
    any Stamp.next(previous, time) returned _ {
      if time < previous.time {
        written.clock_reading == time
      } else {
        written.clock_reading is none
      }
    }
  }

  claim if succeeds {
    any append_to_log(_, _, written) returned _ {
      result.was_clock_behind == (written.clock_reading is not none)
    }
  }

  // Nothing is written for a change set that's refused.
  claim before remove_leftovers(_, head) {
    (any read_view(_, _) returned view { view.head == head })
      and any Snapshot.after(_, accepted) returned _ {
        request.is_met_by(accepted.changes) and Stamp.next returned accepted.stamp
      }
  }

  claim before append_to_log(_, _, written) { Snapshot.after(_, written) returned _ }
  claim before try_save_baseline(_, saved) { last Snapshot.after returned next and next == saved }

  // What it logs is this change set, after the latest version, and any baseline is what that gives.
  // The new head adds just those. So the files hold a history again (see `publishing_extends`).
  claim before append_to_log(_, latest, written) {
    request.is_met_by(written.changes) and any read_view(_, _) returned view {
      latest == view.head.latest and every past: Past {
        if view.has_read(past) {
          last Snapshot.after returned next
            and past.snapshots[past.latest()].leads_to(written, next)
        }
      }
    }
  }

  // For a restore, that next version has the rules that stood then.
  claim before append_to_log(_, _, _) {
    if request is :restore(as_of, _) {
      any read_view(_, _) returned view {
        every past: Past {
          if view.has_read(past) {
            last Snapshot.after returned next and past.is_restored_by(next.rules, as_of)
          }
        }
      }
    }
  }

  claim before save_head(_, head) {
    any read_view(_, _) returned view {
      any append_to_log(_, _, written) returned log_size {
        head.extends(view.head, Mark { stamp: written.stamp, log_size })
          and head.lags == view.head.lags.after(written)
          and (head.baselines == view.head.baselines or try_save_baseline returned true)
      }
    }
  }

  claim append_to_log.calls.size <= 1
  claim if succeeds {
    any save_head(_, head) returned _ { result.version == head.latest.stamp.version }
  }

  // The head is replaced only once the log is synced, and there's no receipt until both are done.
  claim before save_head(_, _) { append_to_log returned _ }
  claim if succeeds { save_head returned _ }
  claim never uses files except [
    files.read,
    Folder.open_to_edit,
    Folder.lock,
    remove_leftovers,
    append_to_log,
    try_save_baseline,
    save_head,
  ]

  folder = Folder.open_to_edit(@folder) catch io.Error { reason: :missing, .. } {
    fail Problem.not_a_store
  }

  _lock = folder.lock(is_shared: false)
  view = read_view(folder, @id)
  Replay { snapshot: previous, changes_replayed, .. } = take view.advance(view.beginning(), :latest)
  first_new_id = previous.rules.next_id
  (changes, wanted) = view.plan(request, previous.rules)

  now = Clock.now()
  clock_reading = previous.stamp.reading_to_keep(now)
  publication = Publication { stamp: previous.stamp.next(now), changes, clock_reading }
  next = previous.after(publication) catch OutOfSequence(_) { panic("the next stamp follows") }
  if wanted is some(rules) and not next.rules.has_contents_of(rules) {
    panic("a restore's changes give the rules that it restores")
  }

  // A leftover is never read, so it needn't hold up a publication. The next one tries again.
  remove_leftovers(folder, view.head) catch e { warn_of_leftover(e) }

  var head = copy view.head
  head.latest = Mark {
    stamp: next.stamp,
    log_size: append_to_log(folder, head.latest, publication),
  }

  head.lags = (take head.lags).after(publication)
  is_due = @is_baseline_due(changes_replayed + changes.size, next.rules.entries.size)
  if is_due and try_save_baseline(folder, next) { head.baselines.push(head.latest) }

  version = next.stamp.version
  save_head(folder, head) catch e { fail Problem.unconfirmed(version, e) }
  Receipt {
    version,
    first_new_id,
    next_id: next.rules.next_id,
    was_clock_behind: clock_reading is not none,
  }
}

// The changes to make to the latest rules, and for a restore, the rules that they have to give.
fn View.plan(self, request: Request, latest: RuleSet) -> (List<Change>, RuleSet?) {
  claim if succeeds { request.is_met_by(result.0) }
  claim every past: Past {
    if succeeds and request is :restore(as_of, _) and @has_read(past) {
      result.1 is some(wanted) and any v in 0..past.snapshots.size {
        past.stood(v, as_of) and wanted == past.snapshots[v].rules
      }
    }
  }

  match request {
    :change_set(changes) => (changes, none)
    :restore(as_of, is_from_beginning) => {
      wanted = if is_from_beginning { @without_baselines().load(as_of) } else { @load(as_of) }
      changes = difference.changes_between(latest, wanted.rules)
      if changes.is_empty() { fail Problem.nothing_to_restore(wanted.stamp.version) }
      (changes, wanted.rules)
    }
  }
}

// A large rule set gets fewer baselines, so that they stay in proportion to the log.
fn Store.is_baseline_due(self, changes_since: Int, rule_count: Size) -> Bool {
  changes_since >= (@baseline_interval else max(1000, rule_count / 10))
}

fn read_view(folder: Folder, id: StoreId?) -> View {
  claim if succeeds { read_head returned result.head }
  claim if succeeds { check_log(latest: result.head.latest) returned _ }

  check_head(folder, read_head(folder), id)
}

fn check_head(folder: Folder, take head: Head, id: StoreId?) -> View {
  if head.store() != id { fail Problem.different_store }
  check_log(folder, head.latest)
  View { folder, head }
}

fn read_head(folder: Folder) -> Head {
  claim if succeeds {
    any Folder.read(_, name) returned saved {
      name == head_name and every head: Head {
        if frame.holds(saved, head) { result == head }
      }
    }
  }

  saved = folder.read(head_name) catch io.Error { reason: :missing, .. } {
    fail if has_remains(folder) { Problem.damaged_head } else { Problem.not_a_store }
  }

  record = frame.unwrap(saved) else fail Problem.damaged_head
  bytes.try_decode<Head>(record) else fail Problem.damaged_head
}

// Checks that the log goes with the head. A head from an older backup would hide acknowledged
// publications, and then have them cut off.
fn check_log(folder: Folder, latest: Mark) {
  claim never uses files except [files.read]

  // If the log can be opened, it passes only a head that lacks at most one of its publications.
  claim every past: Past {
    if succeeds
        and past.is_replay()
        and past.has(latest)
        and io.holds(folder.name_of(log_name), past.log)
        and not Folder.open failed {
      past.latest() <= latest.stamp.version + 1
    }
  }

  // A missing log is reported by whatever needs it.
  log = folder.open(log_name) catch io.Error { reason: :missing, .. } { return }
  size = log.size()

  // A statement may need nothing else from the log, so reading its first publication is what finds
  // another store's. That can be long, and is only read whole if its stamp gives cause.
  start = origin(latest.stamp.store)
  if not (stamp_at(log, 0, size) is some(stamp) and stamp.follows(start.stamp)) {
    _ = read_after(log, start, size)
  }

  if size == latest.log_size { return }
  outdated = Problem.outdated_head(latest.stamp.version, latest.log_size)
  unexplained = if read_after(log, latest, size) is some((_, unpublished)) {
    if read_after(log, unpublished, size) is not none { fail outdated }
    unpublished.log_size
  } else if stamp_at(log, latest.log_size, size) is some(torn) and torn.follows(latest.stamp) {
    latest.log_size
  } else {
    0  // If the log has lost some bytes, later publications may lie before the head's end.
  }

  if has_later_publication(log, unexplained, size, latest.stamp) { fail outdated }
}

// How many offsets a search of the log tries for each read.
const search_step = 65_536

// Whether a whole publication that's two or more versions past `latest` begins at or after `from`.
// Damage may hide where each one begins, so this tries every offset.
fn has_later_publication(log: io.File, from: Size, log_size: Size, latest: Stamp) -> Bool {
  for start in from..log_size by search_step {
    piece = log.read_exact(start, min(search_step + frame.header_size, log_size - start))
      else fail log.error(:changed)
    for offset in 0..min(search_step, piece.size) {
      at = start + offset

      // The cheap tests come first, since a chance size could take in most of the log.
      if frame.size(piece[offset..], log_size - at) is some(size)
          and size > frame.header_size
          and stamp_at(log, at, log_size) is some(stamp)
          and stamp.store == latest.store
          and stamp.version - latest.version >= 2
          and log.read_exact(at, size) is some(framed)
          and frame.unwrap(framed) is not none {
        return true
      }
    }
  }

  false
}

// A publication's field names and its stamp, which is the first field, fit in this many bytes.
const max_opening_size = 64

// The stamp of the publication that seems to begin at `start`. No checksum has vouched for it.
fn stamp_at(log: io.File, start: Size, log_size: Size) -> Stamp? {
  size = try Size.of(min(log_size - start - frame.header_size, max_opening_size))
  opening = try log.read_exact(start + frame.header_size, size)
  var reader = try bytes.In.of(opening, 0), at = 0
  _ = try reader.names()
  reader.moved(edit at)
  bytes.try_decode_at<Stamp>(opening, edit at)
}

// Returns the log's new size, once the publication is on the disk.
fn append_to_log(folder: Folder, latest: Mark, publication: Publication) -> Size {
  // It cuts off only what's past the last publication.
  claim before io.Appender.cut_to(_, size) { size == latest.log_size }
  claim before Folder.open_appender(_, name) { name == log_name }
  claim before io.Appender.sync(_) { io.Appender.add returned _ }
  claim if succeeds {
    any io.Appender.sync(log) returned _ {
      frame.holds(log.added, publication) and result == log.size == latest.log_size + log.added.size
    }
  }

  // The last publication may have been killed before its head was durable. A power cut could then
  // leave the log two publications ahead of the head.
  folder.sync()

  var log = folder.open_appender(log_name)
  if log.size < latest.log_size { fail Problem.damaged_log(latest.stamp.version) }
  log.cut_to(latest.log_size)
  log.add(frame.wrap(bytes.encode(publication)))
  log.sync()
  log.size
}

fn save_head(folder: Folder, head: Head) {
  claim if succeeds { Folder.save returned _ }
  claim before Folder.save(_, name, saved) { name == head_name and frame.holds(saved, head) }

  folder.save(head_name, frame.wrap(bytes.encode(head)))
}

const head_name = "head"
const log_name = "log"

fn baseline_name(version: Version) -> Text { "baseline-{version}" }

fn baseline_version(file_name: Str) -> Version? {
  Version.of(try (try file_name.strip_prefix("baseline-")).to_u64())
}

// Removes the files of publications that were interrupted, which hold rules that may never have
// been published. The caller has the lock, and makes the removals durable by saving the head.
fn remove_leftovers(folder: Folder, head: Head) {
  // A baseline that the head lists is never removed.
  claim before remove_baseline(_, version) {
    every mark in head.baselines { mark.stamp.version != version }
  }

  claim never uses files except [files.read, remove_if_half_saved, remove_baseline]

  listed = Set.of(head.baselines.map(mark => mark.stamp.version))
  for name in folder.list_names() {
    // A file that can't be read or removed mustn't keep the leftovers after it for good.
    remove_if_half_saved(folder, name) catch e { warn_of_leftover(e) }
    if baseline_version(name) is some(version) and not listed.has(version) {
      remove_baseline(folder, version) catch e { warn_of_leftover(e) }
    }
  }
}

// Nobody else is saving a head or a baseline, since the caller has the lock.
fn remove_if_half_saved(folder: Folder, name: Str) {
  // It removes only hidden files, and so never the head, the log or a baseline.
  claim never uses files except [Folder.remove]
  claim before Folder.remove(_, removed) { removed.starts_with(".") }

  is_ours = name.starts_with(".head.") or name.starts_with(".baseline-")
  if is_ours and file_trees.is_unfinished(name) { folder.remove(name) }
}

fn warn_of_leftover(e: io.Error) { warning.print("couldn't remove a leftover file: {e}") }

fn remove_baseline(folder: Folder, version: Version) {
  // It removes only a file that it has read, and found to be a whole baseline of that version.
  claim never uses files except [files.read, Folder.remove]
  claim before Folder.remove(_, removed) {
    removed == baseline_name(version)
      and any Folder.read(_, name) returned saved {
        name == removed
          and frame.is_intact(saved)
          and bytes.try_decode<Snapshot>(saved[frame.header_size..]) is some(snapshot)
          and snapshot.stamp.version == version
      }
  }

  name = baseline_name(version)
  if is_one_frame(folder, name) and decode_baseline(folder.read(name))?.stamp.version == version {
    folder.remove(name)
  }
}

// This goes by the header alone, so that a user's large file isn't read at each publication.
fn is_one_frame(folder: Folder, name: Str) -> Bool {
  if folder.stat(name)?.kind != :file { return false }
  file = folder.open(name)
  size = file.size()
  file.read_exact(0, frame.header_size) is some(header) and frame.size(header, size) == size
}

fn decode_baseline(saved: [u8]) -> Snapshot? { bytes.try_decode<Snapshot>(try frame.unwrap(saved)) }

// The publication goes ahead without its baseline, and the next one tries again.
fn try_save_baseline(folder: Folder, snapshot: Snapshot) -> Bool {
  claim if result { Folder.save_new returned _ }
  claim before Folder.save_new(_, name, saved) {
    name == baseline_name(snapshot.stamp.version) and frame.holds(saved, snapshot)
  }

  // It replaces nothing. A leftover by that name has been removed already.
  claim never uses files except [Folder.save_new]

  name = baseline_name(snapshot.stamp.version)
  folder.save_new(name, frame.wrap(bytes.encode(snapshot))) catch e {
    warning.print("couldn't save a baseline: {e}")
    return false
  }

  true
}

// Returns none if the file isn't there, since users may remove baselines to save space.
fn read_baseline(folder: Folder, stamp: Stamp) -> Snapshot? {
  claim if succeeds and result is some(snapshot) { snapshot.stamp == stamp }
  claim every past: Past {
    if succeeds
        and result is some(snapshot)
        and has_read_baselines_of(past)
        and stamp.version < past.snapshots.size
        and past.snapshots[stamp.version].stamp == stamp {
      snapshot == past.snapshots[stamp.version]
    }
  }

  saved = folder.read(baseline_name(stamp.version)) catch io.Error { reason: :missing, .. } {
    return none
  }

  damaged = Problem.damaged_baseline(stamp.version)
  snapshot = decode_baseline(saved) else fail damaged
  if snapshot.stamp != stamp { fail damaged }
  snapshot
}

// The same history, in which every replay starts from the beginning.
pub fn View.without_baselines(self) -> View {
  claim result.head.baselines.is_empty() and result.head.latest == @head.latest
  claim result.folder.name_of(log_name) == @folder.name_of(log_name)
  claim result.head.lags == @head.lags

  View { ..self, head: Head { latest: @head.latest, lags: @head.lags } }
}

pub fn View.snapshot(self, as_of: AsOf) -> Snapshot {
  claim never uses files except [files.read]

  // Whatever the log and the baselines hold, it's a version of the store that the head names.
  claim if succeeds and @head.names_one_store() { result.stamp.store == @head.store() }

  // It gives the version that stood then, just as a replay from the beginning makes it, whichever
  // baselines there are. So no two views of one history disagree (see `one_version_stood`).
  claim every past: Past {
    if succeeds and @has_read(past) {
      past.stood(result.stamp.version, as_of) and result == past.snapshots[result.stamp.version]
    }
  }

  // An undamaged store always answers, unless its log can't be read.
  claim every past: Past {
    if @has_read(past) and not past.is_before(as_of) { succeeds or fails io.Error }
  }

  @advance(@beginning(), as_of).snapshot
}

// Gives the version that stood then, with a warning if the clock's readings leave that in doubt.
pub fn View.load(self, as_of: AsOf) -> Snapshot {
  snapshot = @snapshot(as_of)
  @warn_if_in_doubt(as_of, snapshot.stamp)
  snapshot
}

pub fn View.warn_if_in_doubt(self, as_of: AsOf, stood: Stamp) {
  if as_of is :time(time) and @first_doubted(stood.version, time) is some(version) {
    warning.print(
      "v{version} is left out at {time}, but the clock says that it was published by "
        + "then, so a wrong clock may have spoiled this answer"
    )
  }
}

// The first version that a query for `time` leaves out, though by the clock it had been published.
// `stood` is the version that the query gives.
pub fn View.first_doubted(self, stood: Version, time: Moment) -> Version? {
  claim every past: Past {
    if past.is_replay()
        and @head.lags.summarize(past.publications, past.latest())
        and past.stood(stood, :time(time)) {
      lags.is_first_doubted(result, past.publications, stood, time)
    }
  }

  @head.lags.first_doubted(stood, time)
}

pub fn View.beginning(self) -> Replay {
  Replay { snapshot: Snapshot { stamp: origin(@head.store()).stamp } }
}

fn Replay.mark(self) -> Mark { Mark { stamp: @snapshot.stamp, log_size: @log_size } }

// Carries a replay forward to `as_of`, by way of a baseline if there's one in between.
pub fn View.advance(self, take start: Replay, as_of: AsOf) -> Replay {
  claim never uses files except [files.read]
  claim if @head.baselines.is_empty() { read_baseline never called }
  claim if succeeds
      and @head.names_one_store()
      and (old start).snapshot.stamp.store == @head.store() {
    result.snapshot.stamp.store == @head.store()
  }

  claim every past: Past {
    if succeeds and @has_read(past) and (old start).is_part_of(past) {
      result.is_part_of(past)
        and ((old start).is_after(as_of) or past.stood(result.snapshot.stamp.version, as_of))
    }
  }

  claim every past: Past {
    if @has_read(past) and (old start).is_part_of(past) and not past.is_before(as_of) {
      succeeds or fails io.Error
    }
  }

  if as_of is :version(version) and version > @latest_version() {
    fail Problem.no_such_version(version)
  }

  var replay = @newest_baseline(start.snapshot.stamp.version, as_of) else start
  var log = @log_from(replay.mark())
  while as_of != :version(replay.snapshot.stamp.version) and log.next() is some(publication) {
    invariant log.end == @head.latest and log.file.name == @folder.name_of(log_name)
    invariant log.read == replay.mark()
    invariant if @head.names_one_store() and (old start).snapshot.stamp.store == @head.store() {
      replay.snapshot.stamp.store == @head.store()
    }

    invariant (old start).is_after(as_of) or not replay.is_after(as_of)
    invariant every past: Past {
      if @has_read(past) and (old start).is_part_of(past) { replay.is_part_of(past) }
    }

    if not as_of.includes(publication.stamp) { break }

    // What's in the log was accepted once, so a refusal now means that it's damaged.
    replay.snapshot = (take replay.snapshot).after(publication) catch _ {
      fail Problem.damaged_log(publication.stamp.version)
    }

    replay.log_size = log.read.log_size
    replay.changes_replayed += publication.changes.size
  }

  replay
}

fn View.newest_baseline(self, later_than: Version, as_of: AsOf) -> Replay? {
  // It's a listed baseline that's early enough, along with that version's own place in the log.
  claim if result is some(replay) {
    @head.baselines.has(replay.mark())
      and replay.snapshot.stamp.version > later_than
      and as_of.includes(replay.snapshot.stamp)
  }

  claim every past: Past {
    if result is some(replay) and @head.describes(past) and has_read_baselines_of(past) {
      replay.is_part_of(past)
    }
  }

  for _, mark in reverse @head.baselines {
    if mark.stamp.version <= later_than { break }
    if not as_of.includes(mark.stamp) { continue }
    baseline = read_baseline(@folder, mark.stamp) catch e {
      warning.print("skipping a baseline: {e}")
      continue
    }

    if take baseline is some(snapshot) { return Replay { snapshot, log_size: mark.log_size } }
  }

  none
}

// Replays the whole log, and checks that each baseline is what that gives. Returns how many
// baselines it checked.
pub fn View.verify(self) -> Int {
  claim never uses files except [files.read]

  // If it passes, the head and the baselines agree with the log, whatever they held.
  claim if succeeds {
    every mark in @head.baselines { read_baseline(stamp: mark.stamp) returned _ }
  }

  claim every past: Past {
    if succeeds and @has_read_log_of(past) { @head.describes(past) and has_found_only(past) }
  }

  claim every past: Past {
    if succeeds and @has_read_log_of(past) {
      @head.lags.summarize(past.publications, past.latest())
    }
  }

  log_only = @without_baselines()
  var replay = @beginning(), checked = 0
  for done, mark in @head.baselines {
    invariant every past: Past {
      if @has_read_log_of(past) {
        replay.is_part_of(past)
          and has_found_only(past)
          and every earlier in @head.baselines[..done] { past.has(earlier) }
      }
    }

    replay = log_only.advance(replay, :version(mark.stamp.version))
    if replay.mark() != mark { fail Problem.damaged_head }
    baseline = read_baseline(@folder, mark.stamp) else continue
    if baseline != replay.snapshot { fail Problem.damaged_baseline(mark.stamp.version) }
    checked += 1
  }

  _ = log_only.advance(replay, :latest)
  if @logged_lags() != @head.lags { fail Problem.damaged_head }
  checked
}

fn View.logged_lags(self) -> Lags {
  claim every past: Past {
    if succeeds and @has_read_log_of(past) { result.summarize(past.publications, past.latest()) }
  }

  var found = Lags {}, log = @whole_log()
  while log.next() is some(publication) {
    invariant log.end == @head.latest and log.file.name == @folder.name_of(log_name)
    invariant every past: Past {
      if @has_read_log_of(past) {
        past.has(log.read) and found.summarize(past.publications, log.read.stamp.version)
      }
    }

    found = found.after(publication)
  }

  found
}

pub fn View.latest_version(self) -> Version { @head.latest.stamp.version }

pub fn View.whole_log(self) -> LogReader { @log_from(origin(@head.store())) }

pub fn View.log_after(self, replay: Replay) -> LogReader { @log_from(replay.mark()) }

fn View.log_from(self, start: Mark) -> LogReader {
  LogReader { file: @folder.open(log_name), read: start, end: @head.latest }
}

pub fn LogReader.next(edit self) -> Publication? {
  // Versions come one by one and times only rise, up to the very mark that the head gives.
  claim if succeeds { (result is none) == (old @read == @end) }
  claim if succeeds and result is some(publication) {
    publication.stamp.version == old @read.stamp.version + 1
      and publication.stamp.time > old @read.stamp.time
      and @read.stamp == publication.stamp
  }

  // It gives nothing from another store.
  claim if succeeds and result is some(publication) {
    publication.stamp.store == old @read.stamp.store
  }

  // What it gives as the head's version has the time and the place that the head says.
  claim if succeeds and result is some(publication) {
    publication.stamp.version < @end.stamp.version or @read == @end
  }

  // In an undamaged log, it finds each publication in turn.
  claim @end == old @end and @file.name == old @file.name
  claim every past: Past {
    v = old @read.stamp.version
    if past.is_replay()
        and past.has(old @read)
        and past.has(@end)
        and v < @end.stamp.version == past.latest()
        and io.holds(@file.name, past.log) {
      fails io.Error or (succeeds and result == past.publications[v] and past.has(@read))
    }
  }

  // Nothing comes from past that mark, where the bytes weren't published.
  claim if succeeds and result is not none { @read.log_size <= @end.log_size }

  if @read == @end { return none }
  damaged = Problem.damaged_log(@read.stamp.version + 1)
  (publication, mark) = read_after(@file, @read, @end.log_size) else fail damaged
  if mark.stamp.version >= @end.stamp.version and mark != @end { fail damaged }
  @read = mark
  publication
}

// The next version's publication and mark, if it's whole in the log's first `log_size` bytes. It
// fails if what's there is another store's.
fn read_after(log: io.File, previous: Mark, log_size: Size) -> (Publication, Mark)? {
  claim if succeeds and result is some((publication, mark)) {
    publication.stamp.follows(previous.stamp)
      and mark.stamp == publication.stamp
      and mark.log_size <= log_size
  }

  claim every past: Past {
    v = previous.stamp.version
    if not fails io.Error
        and past.is_replay()
        and past.has(previous)
        and v < past.latest()
        and past.ends[past.latest()] <= log_size
        and io.holds(log.name, past.log) {
      succeeds
        and result is some((publication, mark))
        and publication == past.publications[v]
        and past.has(mark)
    }
  }

  header = try log.read_exact(previous.log_size, frame.header_size)
  size = try frame.size(header, try Size.of(log_size - previous.log_size))
  framed = try log.read_exact(previous.log_size, size)
  prove every past: Past {
    v = previous.stamp.version
    if past.is_replay()
        and past.has(previous)
        and v < past.latest()
        and io.holds(log.name, past.log) {
      frame.holds(framed, past.publications[v])
    }
  }

  publication = try bytes.try_decode<Publication>(try frame.unwrap(framed))
  if publication.stamp.store != previous.stamp.store { fail Problem.foreign_log }
  if not publication.stamp.follows(previous.stamp) { return none }
  (publication, Mark { stamp: publication.stamp, log_size: previous.log_size + size })
}

pub Problem is Shown {
  fn text(self) -> Text {
    match self {
      :not_a_store => "there is no store here: `init` makes one"
      :not_empty => "this folder has a history already"
      :different_store =>
        "the folder now holds a different store from the one that this run began with"
      :no_such_version(version) => "v{version} hasn't been published"
      :nothing_to_restore(version) => "nothing to restore: the latest rules are those of v{version}"
      :damaged_head => "the store's head file is damaged or missing"
      :outdated_head(latest, log_size) => "the head is older than the log: put back a newer one, "
        + "or give up all that came after v{latest} by cutting the log to {log_size} bytes"
      :foreign_log => "the log and the head belong to different stores"
      :damaged_log(version) => "the log is damaged at v{version}"
      :damaged_baseline(version) => "baseline-{version} is damaged, and can safely be removed"
      :unconfirmed(version, e) => "v{version} may or may not have been published: {e}"
    }
  }
}
