// Making the next version, from a change set or by a restore.
part of store

// What a publication is to make of the latest rules.
type Request = change_set([Change]) | restore(AsOf, is_from_beginning: Bool)

// The next version, before anything has been written. `next` is what the publication makes.
data Draft { publication: Publication, next: Snapshot, first_new_id: Id, needs_baseline: Bool }

// What a user is told once a publication is durable.
pub data Receipt { version: Version, first_new_id: Id, next_id: Id, was_clock_behind: Bool }

// Checks the changes against the latest rules, and makes them the next version.
pub fn Store.publish(self, changes: [Change]) -> Receipt {
  claim before append_to_log(_, _, written) { written.changes == changes }
  claim Store.commit.calls.size <= 1
  claim if succeeds { Store.commit returned result }
  claim never uses files except [Store.commit]

  @commit(:change_set(changes))
}

// Makes the rules of a past version the next one. `is_from_beginning` reads them without baselines.
pub fn Store.restore(self, as_of: AsOf, is_from_beginning: Bool = false) -> Receipt {
  claim before Store.commit(_, request) { request == :restore(as_of, is_from_beginning) }
  claim Store.commit.calls.size <= 1
  claim if succeeds { Store.commit returned result }
  claim never uses files except [Store.commit]

  @commit(:restore(as_of, is_from_beginning))
}

// Every publication goes through here, so a restore is as safe from crashes and other users as any.
// It locks the folder, drafts the next version, and writes that. Between them, the three functions'
// claims say that the files then hold a history again (see `publishing_extends`).
fn Store.commit(self, request: Request) -> Receipt {
  // It keeps everyone else out before it looks at the history or the clock.
  claim before read_head(_) { Folder.lock(is_shared: false) returned _ }
  claim before Clock.now() { Folder.lock(is_shared: false) returned _ }

  // It writes only once it has this store's own head, and a draft of the request that follows that
  // head. So nothing is written for a request that's refused.
  claim before write_draft(_, head, draft) {
    head.store() == @id
      and read_checked_head returned head
      and any Store.draft(_, view, drafted) returned made {
        view.head == head and drafted == request and made == draft
      }
  }

  claim write_draft.calls.size <= 1
  claim if succeeds { write_draft returned result }
  claim never uses files except [files.read, Folder.open_to_edit, Folder.lock, write_draft]

  // It opens one folder, and writes nothing by a path, so it can't change any other. The list above
  // lets off all that its functions call, so this one names the calls that they may come down to.
  claim io.Folder.open_to_edit.calls.size <= 1 and io.Folder.open_to_read never called
  claim never uses files except [
    files.read,
    io.Folder.open_to_edit,
    io.Folder.lock,
    Disk.lock,
    io.Folder.open_appender,
    io.Folder.save,
    io.Folder.save_new,
    io.Folder.remove,
    io.Folder.sync,
    io.Appender.cut_to,
    io.Appender.add,
    io.Appender.sync,
  ]

  folder = open_folder(@path, Folder.open_to_edit)
  _lock = folder.lock(is_shared: false)
  view = View { folder, head: read_checked_head(folder, :store(@id)) }
  draft = @draft(view, request)
  write_draft(folder, view.head, draft)
}

// Works out the next version, or refuses the request.
fn Store.draft(self, view: View, request: Request) -> Draft {
  claim never uses files except [files.read]

  // It has the request's changes, which were accepted, and the version that they make.
  claim if succeeds {
    request.is_met_by(result.publication.changes)
      and Snapshot.after(_, result.publication) returned _
      and last Snapshot.after returned result.next
  }

  // That version comes right after the latest. For a restore, it has the rules that stood then.
  claim every past: Past {
    if succeeds and view.has_read(past) {
      past.snapshots[past.latest()].leads_to(result.publication, result.next)
        and if request is :restore(as_of, _) { past.is_restored_by(result.next.rules, as_of) }
    }
  }

  // Its time comes from the clock, whose reading is kept just when that's behind.
  claim before Stamp.next(_, time) { Clock.now() returned time }
  claim if succeeds {
    any Stamp.next(previous, time) returned stamp {
      result.publication.stamp == stamp
        and if time < previous.time {
          result.publication.clock_reading == time
        } else {
          result.publication.clock_reading is none
        }
    }
  }

  Replay { snapshot: previous, changes_replayed, .. } = take view.advance(view.beginning(), :latest)
  first_new_id = previous.rules.next_id
  (changes, wanted) = view.plan(request, previous.rules)

  now = Clock.now()
  clock_reading = previous.stamp.reading_to_keep(now)
  publication = Publication { stamp: previous.stamp.next(now), changes, clock_reading }
  next = previous.after(publication) catch OutOfSequence(_) { panic("the next stamp follows") }
  if wanted is some(rules) and not next.rules.has_contents_of(rules) {
    panic("a restore's changes give the rules that it restores")
  }

  unsaved = changes_replayed + publication.changes.size
  needs_baseline = @is_baseline_due(unsaved, next.rules.entries.size)
  Draft { publication, next, first_new_id, needs_baseline }
}

// The changes to make to the latest rules, and for a restore, the rules that they have to give.
fn View.plan(self, request: Request, latest: RuleSet) -> (List<Change>, RuleSet?) {
  claim if succeeds { request.is_met_by(result.0) }
  claim every past: Past {
    if succeeds and request is :restore(as_of, _) and @has_read(past) {
      result.1 is some(wanted) and any v in 0..past.snapshots.size {
        past.stood(v, as_of) and wanted == past.snapshots[v].rules
      }
    }
  }

  match request {
    :change_set(changes) => (changes, none)
    :restore(as_of, is_from_beginning) => {
      wanted = if is_from_beginning { @without_baselines().load(as_of) } else { @load(as_of) }
      changes = difference.changes_between(latest, wanted.rules)
      if changes.is_empty() { fail Problem.nothing_to_restore(wanted.stamp.version) }
      (changes, wanted.rules)
    }
  }
}

// Puts the draft on the disk, after the versions that `head` has. The caller holds the lock.
fn write_draft(folder: Folder, head: Head, draft: Draft) -> Receipt {
  claim never uses files except [remove_leftovers, append_to_log, try_save_baseline, save_head]

  // 1. It clears away what this head doesn't list.
  claim before remove_leftovers(_, kept) { kept == head }

  // 2. It logs the publication once, right after the latest version.
  claim before append_to_log(_, latest, written) {
    latest == head.latest and written == draft.publication
  }

  claim append_to_log.calls.size <= 1

  // 3. Only then may it save a baseline, which is the new version.
  claim before try_save_baseline(_, saved) { append_to_log returned _ and saved == draft.next }

  // 4. Once the log is synced, it replaces the head with one that adds just those.
  claim before save_head(_, saved) {
    any append_to_log(_, _, written) returned log_size {
      saved.extends(head, Mark { stamp: written.stamp, log_size })
        and saved.lags == head.lags.after(written)
        and (saved.baselines == head.baselines or try_save_baseline returned true)
    }
  }

  // There's no receipt until then. It says that the clock was behind just when a reading is kept.
  claim if succeeds {
    result.was_clock_behind == (draft.publication.clock_reading is not none)
      and any save_head(_, saved) returned _ { result.version == saved.latest.stamp.version }
  }

  // A leftover is never read, so it needn't hold up a publication. The next one tries again.
  remove_leftovers(folder, head) catch e { warn_of_leftover(e) }

  publication = draft.publication
  log_size = append_to_log(folder, head.latest, publication)

  var next_head = copy head
  next_head.latest = Mark { stamp: publication.stamp, log_size }
  next_head.lags = (take next_head.lags).after(publication)
  if draft.needs_baseline and try_save_baseline(folder, draft.next) {
    next_head.baselines.push(next_head.latest)
  }

  version = publication.stamp.version
  save_head(folder, next_head) catch e { fail Problem.unconfirmed(version, e) }
  Receipt {
    version,
    first_new_id: draft.first_new_id,
    next_id: draft.next.rules.next_id,
    was_clock_behind: publication.clock_reading is not none,
  }
}
