# Reviews

## 2027-01-06, at 9210b06
One bug was found.

### Bug: replacing the folder during a publication erases the replacement's history
Here an administrator puts a newer copy of the store in place, all of its files together, while a
restore is running. The many rules only make the timing easy, since that restore takes about 2 s.

    rulehist fw init
    (yes 'insert allow' | head -100000; echo publish) | rulehist fw
    cp -a fw newer
    rulehist newer 'insert block first; publish; delete r1; publish'    # v2 and v3 are acknowledged
    rulehist fw restore v0 & sleep 1; mv fw fw.old; mv newer fw; wait
    rulehist fw 'versions; verify'

**Right:** the restore goes into the store that it read, now `fw.old`, or fails and changes nothing.
Either way `fw` keeps its v2 and v3, since an acknowledged publication survives and a past version
never changes (NOTES.md, rules 1, 6 and 13).

**Seen:** the restore prints `published v2` and exits with 0. In `fw`, v3 is gone and v2 is now the
restore's 100,000 deletions. Nothing warns, and `verify` passes. `fw.old` still has only v1.
- A plain `publish` of those deletions does the same.
- If the replacement is an unrelated store (here, three publications of 50,000 rules), its log is
  cut short and its head is overwritten, again with exit code 0. `list` and `versions` then fail
  with `the log and the head belong to different stores`. README.md says that with another store's
  log, statements exit with 3 and change nothing.
- That also happens if STORE is a symbolic link that's pointed at the other store meanwhile.
- Nothing was lost when both `mv`s ran under `flock fw`. README.md names that lock only for making
  a backup.

### For the owner to decide
Each of these was seen, and could hurt a user. README.md or NOTES.md allows them, or nearly does.
1. **A change set can land in another store.** One run lists the rules and gathers `delete r1`. The
   folder is then replaced by an unrelated store, and `publish` deletes that store's r1, with no
   warning. Should a run keep to the store that it began with?
2. **A head that's one publication old loses that publication silently.** Copy `head`, publish v3
   and put the copy back. `verify` passes up to v2, and the next publication erases v3.
3. **A backup made with hard links can destroy the original's data.** After `cp -al fw backup`,
   publish v3 in `fw` and then another v3 in `backup`. Both succeed, but the first is erased, and
   `list` in `fw` says that the log is damaged at v3.
4. **Two edits can open a hole that neither asked for.** With `block from 10.0.0.1`, one user
   gathers `edit r1 allow` while another publishes `edit r1 from any`. The result allows everything.
5. **A publication is acknowledged on a damaged log,** if the damage is before the last baseline.
   When that baseline is then damaged too, the publication can't be read, and the warning says that
   the baseline "can safely be removed", though it's the only other copy of those rules.
6. **A log from a copy that has diverged gives two answers.** With it in place, `list at v2` gave
   port 1 from a baseline and port 2 with `--from-beginning`, with no warning. `verify` did fail.
7. **Repeating a restore publishes again** if it brought back a deleted rule, and gives that rule
   yet another id. This is the open question in NOTES.md.
8. **An audit across one restore can take minutes.** Take 8,192 blocks that each cover a /24 of
   10.0.0.0/11, and then `allow from 10.0.0.0/11 port N` for N from 1 to 8,192. Shuffle them all as
   v2, and restore v1 as v3. `audit v2 v3 where allow to 10.20.0.0/24` took 333 s, though v2 alone
   took 8 s and v3 alone 3 s. With a quarter of the rules it took 14 s, against 0.7 s for the two.
   It's close to the slow audits that you accepted, but the span is only two versions.

### What else was tried, with no fault found
- 300 random histories with restores, against a separate model: `list`, `match`, `trace`, `changes`
  and `audit`, from baselines and from the beginning, and each restore's changes against `compare`.
- Four users running 800 restores at once, of which 173 were killed.
- Each byte of a small store's files changed, and each file cut at every length. Six queries each
  gave the right answer, or exited with 3.
- Odd times, addresses and numbers, a byte-order mark, closed or full output, and the program's own
  output and log as its input.
- A store behind a link, linked files in a store, and a store inside another as `baseline-3`.
- Restores and audits of 5,000 to 20,000 rules that were emptied, replaced or shuffled.

A wrong clock and a power cut weren't tried on the built program.
