// The history on disk. A store is a folder that holds:
//
//   log         every publication, in order
//   head        how much of the log is published
//   baseline-N  all the rules at version N
//
// A publication is appended to the log and synced, and then takes effect at one instant, when the
// head is replaced. Published bytes never change, so a reader needs only one look at the head to
// see a fixed history. The head, each publication and each baseline name their store in their
// stamps, so another store's files never pass for its own.

// The files.
part store/head, store/log, store/baselines, store/leftovers

// What statements do with them.
part store/opening, store/publishing, store/replay, store/clock_warning, store/verifying

// The terms that the claims use.
part store/spec

import bytes { Bytes }
import clock { random_id }
import file_trees
import io
import system { Disk }
import ./difference
import ./folder { Folder }
import ./frame
import ./history { AsOf, OutOfSequence, Publication, Snapshot, Stamp, StoreId, Version }
import ./lags { Lags }
import ./rule_set { Change, Id, Refusal, RuleSet }
import ./warning

// One store, and where to look for it. Any other that's found there is refused.
pub type Store { path: Path, id: StoreId?, baseline_interval: Interval? }

pub type Problem =
  | not_a_store
  | not_empty
  | different_store
  | no_such_version(Version)
  | nothing_to_restore(Version)
  | damaged_head
  | outdated_head(latest: Version, log_size: Size)
  | foreign_log
  | damaged_log(Version)
  | damaged_baseline(Version)
  | unconfirmed(Version, io.Error)

pub Problem is Shown {
  fn text(self) -> Text {
    match self {
      :not_a_store => "there is no store here: `init` makes one"
      :not_empty => "this folder has a history already"
      :different_store =>
        "the folder now holds a different store from the one that this run began with"
      :no_such_version(version) => "v{version} hasn't been published"
      :nothing_to_restore(version) => "nothing to restore: the latest rules are those of v{version}"
      :damaged_head => "the store's head file is damaged or missing"
      :outdated_head(latest, log_size) => "the head is older than the log: put back a newer one, "
        + "or give up all that came after v{latest} by cutting the log to {log_size} bytes"
      :foreign_log => "the log and the head belong to different stores"
      :damaged_log(version) => "the log is damaged at v{version}"
      :damaged_baseline(version) => "baseline-{version} is damaged, and can safely be removed"
      :unconfirmed(version, e) => "v{version} may or may not have been published: {e}"
    }
  }
}
