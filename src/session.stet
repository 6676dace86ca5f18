// One user's run of statements. The change set being gathered is only in memory, so it vanishes
// with the process, and no lock is held while it's gathered.
import io
import ./folder { Folder }
import ./history { AsOf }
import ./language { Query, Statement }
import ./queries
import ./rule_set { Change }
import ./store { Receipt, Store }
import ./warning

pub type Session { store: Store, is_from_beginning: Bool, pending: List<Change> = [] }

pub type Problem =
  | nothing_to_publish
  | left_unpublished(count: Size)
  | restore_over_unpublished(count: Size)
  | receipt_lost(Receipt, io.Error)

pub fn Session.new(store: Store, is_from_beginning: Bool) -> Session {
  Session { store, is_from_beginning }
}

pub fn Session.run_line(edit self, line: Str) {
  for statement in language.parse_line(line) { @run(statement) }
}

// Fails if changes were forgotten, so that a script doesn't take them for published.
pub fn Session.finish(take self) {
  if not @pending.is_empty() { fail Problem.left_unpublished(@pending.size) }
}

fn Session.run(edit self, statement: Statement) {
  // Only `publish` and `restore` write, so gathering changes and asking questions leave no trace.
  claim if statement is not :publish { Store.publish never called }
  claim before Store.restore(_, as_of, _) { statement == :restore(as_of) }
  claim never uses files except [files.read, Folder.lock, Store.publish, Store.restore]

  // A restore neither drops gathered changes nor slips in under them.
  claim if not (old @pending).is_empty() { Store.restore never called }

  // The change set is just the changes since the last `publish` or `discard`, in order.
  claim before Store.publish(_, changes) { changes == old @pending }
  claim if succeeds {
    match statement {
      :change(change) => @pending == old @pending + [change]
      :publish | :discard | :restore(_) => @pending.is_empty()
      :query(_) => @pending == old @pending
    }
  }

  match statement {
    :change(change) => @pending.push(change)
    :publish => @publish()
    :discard => @pending.clear()
    :restore(as_of) => @restore(as_of)
    :query(query) => io.write_stdout(@answer(query))
  }
}

fn Session.answer(self, query: Query) -> Text {
  opened = @store.open()
  view = opened.checked_view()
  queries.answer(if @is_from_beginning { view.without_baselines() } else { view }, query)
}

fn Session.publish(edit self) {
  claim before acknowledge(receipt) { Store.publish returned receipt }

  if @pending.is_empty() { fail Problem.nothing_to_publish }
  acknowledge(@store.publish(replace(edit @pending, [])))
}

fn Session.restore(self, as_of: AsOf) {
  claim before acknowledge(receipt) { Store.restore returned receipt }

  if not @pending.is_empty() { fail Problem.restore_over_unpublished(@pending.size) }
  acknowledge(@store.restore(as_of, @is_from_beginning))
}

fn acknowledge(receipt: Receipt) {
  io.write_stdout("{describe(receipt)}\n") catch e { fail Problem.receipt_lost(receipt, e) }
  if receipt.was_clock_behind {
    warning.print("the clock is behind the history, so this version is dated just after the last")
  }
}

fn describe(receipt: Receipt) -> Text {
  inserted = match receipt.next_id - receipt.first_new_id {
    0 => ""
    1 => ", inserting r{receipt.first_new_id}"
    else => ", inserting r{receipt.first_new_id} to r{receipt.next_id - 1}"
  }

  "published v{receipt.version}{inserted}"
}

pub Problem is Shown {
  fn text(self) -> Text {
    match self {
      :nothing_to_publish => "there are no changes to publish"
      :left_unpublished(count) => "dropped {count.with_noun("change", "changes")} without a publish"
      :restore_over_unpublished(count) => "can't restore with "
        + count.with_noun("unpublished change", "unpublished changes")
        + ": publish or discard first"
      :receipt_lost(receipt, e) => "{describe(receipt)}, but couldn't print that: {e}"
    }
  }
}
