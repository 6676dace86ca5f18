// Making the next version, from a change set or by a restore.
part of store

// What a publication is to make of the latest rules.
type Request = change_set([Change]) | restore(AsOf, is_from_beginning: Bool)

// What a user is told once a publication is durable.
pub data Receipt { version: Version, first_new_id: Id, next_id: Id, was_clock_behind: Bool }

// Checks the changes against the latest rules, and makes them the next version.
pub fn Store.publish(self, changes: [Change]) -> Receipt {
  claim before append_to_log(_, _, written) { written.changes == changes }
  claim Store.commit.calls.size <= 1
  claim if succeeds { Store.commit returned result }
  claim never uses files except [Store.commit]

  @commit(:change_set(changes))
}

// Makes the rules of a past version the next one. `is_from_beginning` reads them without baselines.
pub fn Store.restore(self, as_of: AsOf, is_from_beginning: Bool = false) -> Receipt {
  claim before Store.commit(_, request) { request == :restore(as_of, is_from_beginning) }
  claim Store.commit.calls.size <= 1
  claim if succeeds { Store.commit returned result }
  claim never uses files except [Store.commit]

  @commit(:restore(as_of, is_from_beginning))
}

// Every publication goes through here, so a restore is as safe from crashes and other users as any.
fn Store.commit(self, request: Request) -> Receipt {
  // It opens one folder, and writes nothing by a path, so it can't change any other.
  claim io.Folder.open_to_edit.calls.size <= 1 and io.Folder.open_to_read never called
  claim never uses files except [
    files.read,
    io.Folder.open_to_edit,
    io.Folder.lock,
    Disk.lock,
    io.Folder.open_appender,
    io.Folder.save,
    io.Folder.save_new,
    io.Folder.remove,
    io.Folder.sync,
    io.Appender.cut_to,
    io.Appender.add,
    io.Appender.sync,
  ]

  // It changes nothing until it has found this store's own head there.
  claim before remove_leftovers(_, head) { head.store() == @id }
  claim before append_to_log(_, latest, _) { latest.stamp.store == @id }
  claim before try_save_baseline(_, _) { append_to_log returned _ }

  // It keeps everyone else out before it looks at the history or the clock.
  claim before View.plan(view, _, _) { read_checked_head returned view.head }
  claim before read_head(_) { Folder.lock(is_shared: false) returned _ }
  claim before Clock.now() { Folder.lock(is_shared: false) returned _ }

  // The version's time comes from the clock.
  claim before Stamp.next(_, time) { Clock.now() returned time }

  // A clock that's behind has its reading logged, and that's just when the user is told of it.
  claim before append_to_log(_, _, written) {
    any Stamp.next(previous, time) returned _ {
      if time < previous.time {
        written.clock_reading == time
      } else {
        written.clock_reading is none
      }
    }
  }

  claim if succeeds {
    any append_to_log(_, _, written) returned _ {
      result.was_clock_behind == (written.clock_reading is not none)
    }
  }

  // Nothing is written for a change set that's refused.
  claim before remove_leftovers(_, head) {
    read_checked_head returned head
      and any Snapshot.after(_, accepted) returned _ {
        request.is_met_by(accepted.changes) and Stamp.next returned accepted.stamp
      }
  }

  claim before append_to_log(_, _, written) { Snapshot.after(_, written) returned _ }
  claim before try_save_baseline(_, saved) { last Snapshot.after returned next and next == saved }

  // What it logs is this change set, after the latest version, and any baseline is what that gives.
  // The new head adds just those. So the files hold a history again (see `publishing_extends`).
  claim before append_to_log(_, latest, written) {
    request.is_met_by(written.changes)
      and any View.plan(view, _, _) returned _ {
        latest == view.head.latest and every past: Past {
          if view.has_read(past) {
            last Snapshot.after returned next
              and past.snapshots[past.latest()].leads_to(written, next)
          }
        }
      }
  }

  // For a restore, that next version has the rules that stood then.
  claim before append_to_log(_, _, _) {
    if request is :restore(as_of, _) {
      any View.plan(view, _, _) returned _ {
        every past: Past {
          if view.has_read(past) {
            last Snapshot.after returned next and past.is_restored_by(next.rules, as_of)
          }
        }
      }
    }
  }

  claim before save_head(_, head) {
    any View.plan(view, _, _) returned _ {
      any append_to_log(_, _, written) returned log_size {
        head.extends(view.head, Mark { stamp: written.stamp, log_size })
          and head.lags == view.head.lags.after(written)
          and (head.baselines == view.head.baselines or try_save_baseline returned true)
      }
    }
  }

  claim append_to_log.calls.size <= 1
  claim if succeeds {
    any save_head(_, head) returned _ { result.version == head.latest.stamp.version }
  }

  // The head is replaced only once the log is synced, and there's no receipt until both are done.
  claim before save_head(_, _) { append_to_log returned _ }
  claim if succeeds { save_head returned _ }
  claim never uses files except [
    files.read,
    Folder.open_to_edit,
    Folder.lock,
    remove_leftovers,
    append_to_log,
    try_save_baseline,
    save_head,
  ]

  folder = open_folder(@path, Folder.open_to_edit)
  _lock = folder.lock(is_shared: false)
  view = View { folder, head: read_checked_head(folder, :store(@id)) }
  Replay { snapshot: previous, changes_replayed, .. } = take view.advance(view.beginning(), :latest)
  first_new_id = previous.rules.next_id
  (changes, wanted) = view.plan(request, previous.rules)

  now = Clock.now()
  clock_reading = previous.stamp.reading_to_keep(now)
  publication = Publication { stamp: previous.stamp.next(now), changes, clock_reading }
  next = previous.after(publication) catch OutOfSequence(_) { panic("the next stamp follows") }
  if wanted is some(rules) and not next.rules.has_contents_of(rules) {
    panic("a restore's changes give the rules that it restores")
  }

  // A leftover is never read, so it needn't hold up a publication. The next one tries again.
  remove_leftovers(folder, view.head) catch e { warn_of_leftover(e) }

  var head = copy view.head
  head.latest = Mark {
    stamp: next.stamp,
    log_size: append_to_log(folder, head.latest, publication),
  }

  head.lags = (take head.lags).after(publication)
  is_due = @is_baseline_due(changes_replayed + changes.size, next.rules.entries.size)
  if is_due and try_save_baseline(folder, next) { head.baselines.push(head.latest) }

  version = next.stamp.version
  save_head(folder, head) catch e { fail Problem.unconfirmed(version, e) }
  Receipt {
    version,
    first_new_id,
    next_id: next.rules.next_id,
    was_clock_behind: clock_reading is not none,
  }
}

// The changes to make to the latest rules, and for a restore, the rules that they have to give.
fn View.plan(self, request: Request, latest: RuleSet) -> (List<Change>, RuleSet?) {
  claim if succeeds { request.is_met_by(result.0) }
  claim every past: Past {
    if succeeds and request is :restore(as_of, _) and @has_read(past) {
      result.1 is some(wanted) and any v in 0..past.snapshots.size {
        past.stood(v, as_of) and wanted == past.snapshots[v].rules
      }
    }
  }

  match request {
    :change_set(changes) => (changes, none)
    :restore(as_of, is_from_beginning) => {
      wanted = if is_from_beginning { @without_baselines().load(as_of) } else { @load(as_of) }
      changes = difference.changes_between(latest, wanted.rules)
      if changes.is_empty() { fail Problem.nothing_to_restore(wanted.stamp.version) }
      (changes, wanted.rules)
    }
  }
}
