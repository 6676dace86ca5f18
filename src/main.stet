import cli
import io
import system
import ./folder { Folder }
import ./language { SyntaxError }
import ./rule_history { NoSuchRule }
import ./rule_set { Refusal }
import ./session { Session }
import ./span { Backwards }
import ./store { Store }
import ./words

// Keeps the history of a firewall's rules in the folder STORE. It runs the statements in WORD...,
// or else those on standard input. A semicolon or a new line ends a statement.
//
//   init                          make the store (on the command line only)
//   insert allow|block [PARTS] [PLACE]
//   edit RULE PARTS
//   move RULE PLACE
//   delete RULE
//   publish                       make the changes so far the next version
//   discard                       forget them
//   restore WHEN                  publish the rules of WHEN as the next version
//   list [at WHEN] [where PARTS]
//   match [at WHEN] from ADDRESS to ADDRESS port N
//   compare WHEN WHEN
//   trace ID
//   audit WHEN WHEN [where PARTS] [brief]
//   changes WHEN WHEN [where PARTS] [brief]
//   versions
//   verify                        check every baseline against a replay from the beginning
//
//   PARTS  any of: allow|block, from ADDRESSES, to ADDRESSES, port N[-M]
//   PLACE  first, last, before RULE or after RULE
//   RULE   an id such as r7, or new1 for this change set's first insertion
//   WHEN   latest, a version such as v3, or a time such as 2027-01-06T09:30:00Z
data Options {
  store: cli.File,
  words: List<Text>,
  from_beginning: Bool,             // answer queries without using baselines
  baseline_every: store.Interval?,  // save a baseline after N changes instead of the usual number
}

Options is cli.Cli {
  store as "STORE", words as "WORD", baseline_every as "--baseline-every N"
}

table Exit    | code: u8 {
  refused     | 1
  malformed   | 2
  storage     | 3
  unconfirmed | 4
  closed_pipe | 141
}

// Only `init`, `publish` and `restore` write.
claim never uses files except [files.read, Folder.lock, Store.create, Store.publish, Store.restore]

// `line_number` follows standard input, for an error's message.
fn run(options: Options, edit line_number: Int?) {
  // A run keeps to the store that it began with.
  claim Store.find.calls.size + Store.create.calls.size <= 1

  statements = words.join(options.words)
  if options.words is ["init"] {
    Store.create(options.store.path())
    return
  }

  store = Store.find(options.store.path(), options.baseline_every)
  var session = Session.new(store, options.from_beginning)
  if options.words.is_empty() {
    io.each_stdin_line(line => {
      line_number = (line_number else 0) + 1
      session.run_line(line.utf8_lossy())
    })

    line_number = none
  } else {
    for line in statements.lines() { session.run_line(line) }
  }

  session.finish()
}

fn exit_for(problem: store.Problem) -> Exit {
  match problem {
    :not_empty | :no_such_version(_) | :nothing_to_restore(_) => :refused
    :not_a_store | :different_store | :outdated_head(_, _) | :foreign_log => :storage
    :damaged_head | :damaged_log(_) | :damaged_baseline(_) => :storage
    :unconfirmed(_, _) => :unconfirmed
  }
}

fn main() -> u8 {
  options = cli.read<Options>("rulehist") catch e { return cli.report(e) }
  var line_number: Int? = none
  run(options, edit line_number) catch failure {
    (exit, message): (Exit, Text) = match failure {
      SyntaxError(e) => (:malformed, "{e}")
      words.Problem(e) => (:malformed, "{e}")
      Refusal(e) => (:refused, "the change set is refused: {e}")
      NoSuchRule(e) => (:refused, "there is no rule r{e.id}")
      Backwards(e) => (:refused, "the span is backwards: v{e.first} is later than v{e.last}")
      session.Problem(e) => (if e is :receipt_lost(_, _) { :unconfirmed } else { :refused }, "{e}")
      store.Problem(e) => (exit_for(e), "{e}")
      io.Error(e) => (if e.reason is :closed { :closed_pipe } else { :storage }, "{e}")
    }

    if exit is :closed_pipe { return exit.code }
    line = if line_number is some(number) { "line {number}: " } else { "" }
    return io.report(exit.code, "rulehist: {system.unquoted_line(line + message)}")
  }

  0
}
