# Notes

## Open questions
None.

## Rules that must always hold
A publication is a change set's or a restore's.

1. Once I'm told that a publication is made, it survives whole, whenever the program is killed.
2. A publication is made whole or not at all. One that wasn't made leaves no trace in the history,
   and nobody ever sees half of one.
3. What the history says about a past version never changes.
4. A query gives the same rules in the same order, and the same clock warning, from a baseline or
   from the beginning.
5. A change set that refers to a deleted rule is refused entirely.
6. An edit does what it says, and the other rules keep their contents and their order.
7. An audit agrees with `match`: it never misses a rule that decided some of the traffic, and never
   names one that decided none.
8. In the version that a restore publishes, `match` gives every packet the same action as at WHEN,
   or no rule where there was none.
9. Damaged files are reported, and never give me a wrong answer. A crash alone never makes my store
   refuse to work.
10. A whole publication that's two or more versions past the head is never erased.
11. A `baseline-N` that doesn't hold a whole baseline of version N is never removed or replaced.
12. A run keeps to the store that it began with, within the limit that README.md gives. It never
    gives me another store's rules as mine, and never changes another store, or a folder that it
    didn't read.
13. A store that an earlier program wrote opens, has the same history, and takes publications.
14. A comment never hides a later argument.

## Other rules that a user would notice
**Starting a run**
- The WORDs are checked before the store is looked at. An empty one is reported before an open
  comment, wherever each stands.
- A run's store is the one that's there when it starts, before it reads any input. One with an id
  and one without are different stores.
- `init` on a store with no publications succeeds and changes nothing. It refuses a folder that has
  lost its head but still has a log or a baseline, and other statements report that as damage.

**Changes**
- A network with bits set after its prefix, such as 10.1.2.3/8, is refused.
- A change set is checked when it's published, against the rules as they are then. It's also refused
  if it refers to a rule that it has itself deleted, or moves a rule next to itself.
- Two people's edits of one rule both apply, and the later one wins on the parts that both set. So
  if one makes `block from 10.0.0.1` an `allow` while another widens it to `any`, it allows
  everyone.
- Publishing an empty change set is an error. One whose changes cancel out still makes a version.
- `restore` looks for unpublished changes before it looks up WHEN. It gives WHEN's clock warning
  even if there's then nothing to restore.
- `--from-beginning` makes `restore` read WHEN without baselines, but not the latest version.

**Times**
- A version stands from its own time, to the microsecond. A time before v1 gives the empty v0, and a
  time in the future gives the latest version.
- A clock that reads exactly the last version's time isn't behind. The new version is dated a
  microsecond later, with no warning and no kept reading.
- `compare`, `audit` and `changes` check each of their two times against the kept readings, so they
  may warn twice.
- A span is backwards only if its first version is later than its second, so two times that give the
  same version are accepted in either order.

**Queries**
- A query sees only what's published, and not its own run's gathered changes.
- When no rule matches a packet, `match` says so, and assumes no default action.
- `compare` shows net differences, and calls as few rules moved as possible. Among such answers, it
  gives one that calls the fewest moved whose position is the same in both versions. Other ties,
  such as two neighbors that swap, go either way.
- `trace` shows each publication's net effect, and not the steps within it. It shows a move when a
  change set moved that very rule.
- An audit's traffic is every packet that `match` accepts and that fits the filter. That includes
  port 0, and a packet from an IPv4 address to an IPv6 one or the other way round.
- An edit that changes a rule ends its stretch, even if it makes no difference to the audited
  traffic. A move alone doesn't, and nor do edits that cancel out within one publication.
- Stretches are in order of their first version, and then of the rule's position in that version,
  with `no rule matches` last.
- `changes` orders its lines by version, then by the id's number, and then as `trace` does.
- A rule that one publication inserted and deleted passes no filter of `changes`, not even
  `where from any`.

**The folder**
- A query gives way to a waiting publication for a quarter of a second at most. So while a backup
  keeps a publication waiting, each query and each run's start is that much slower.
- A publication opens the folder before it waits for the lock. If the folder is moved aside during
  that wait, the publication goes into the moved one, with no warning.
- A store's files may be symbolic links to other places in its folder. If such a folder is moved
  while a statement runs, that may fail.

**Crashes and damage**
- A publication that was never acknowledged may still have been made, whole. If its run was killed
  just as it replaced the head, queries show it, but a power cut soon after may still undo it.
- Damage in the log fails only the statements that read that part, and `verify` reports the first
  damage that it meets. A publication needn't read the log before the last baseline. So it's
  acknowledged even if that part is damaged, and can then be read only while a baseline past the
  damage is kept.
