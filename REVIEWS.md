# Reviews

## 2027-01-06, at 9210b06
One bug was found.

### Bug: replacing the folder during a publication erases the replacement's history
Here an administrator puts a newer copy of the store in place, all of its files together, while a
restore is running. The many rules only make the timing easy, since that restore takes about 2 s.

    rulehist fw init
    (yes 'insert allow' | head -100000; echo publish) | rulehist fw
    cp -a fw newer
    rulehist newer 'insert block first; publish; delete r1; publish'    # v2 and v3 are acknowledged
    rulehist fw restore v0 & sleep 1; mv fw fw.old; mv newer fw; wait
    rulehist fw 'versions; verify'

**Right:** the restore goes into the store that it read, now `fw.old`, or fails and changes nothing.
Either way `fw` keeps its v2 and v3, since an acknowledged publication survives and a past version
never changes (NOTES.md, rules 1, 6 and 13).

**Seen:** the restore prints `published v2` and exits with 0. In `fw`, v3 is gone and v2 is now the
restore's 100,000 deletions. Nothing warns, and `verify` passes. `fw.old` still has only v1.
- A plain `publish` of those deletions does the same.
- If the replacement is an unrelated store (here, three publications of 50,000 rules), its log is
  cut short and its head is overwritten, again with exit code 0. `list` and `versions` then fail
  with `the log and the head belong to different stores`. README.md says that with another store's
  log, statements exit with 3 and change nothing.
- That also happens if STORE is a symbolic link that's pointed at the other store meanwhile.
- Nothing was lost when both `mv`s ran under `flock fw`. README.md names that lock only for making
  a backup.

### For the owner to decide
Each of these was seen, and could hurt a user. README.md or NOTES.md allows them, or nearly does.
1. **A change set can land in another store.** One run lists the rules and gathers `delete r1`. The
   folder is then replaced by an unrelated store, and `publish` deletes that store's r1, with no
   warning. Should a run keep to the store that it began with?
2. **A head that's one publication old loses that publication silently.** Copy `head`, publish v3
   and put the copy back. `verify` passes up to v2, and the next publication erases v3.
3. **A backup made with hard links can destroy the original's data.** After `cp -al fw backup`,
   publish v3 in `fw` and then another v3 in `backup`. Both succeed, but the first is erased, and
   `list` in `fw` says that the log is damaged at v3.
4. **Two edits can open a hole that neither asked for.** With `block from 10.0.0.1`, one user
   gathers `edit r1 allow` while another publishes `edit r1 from any`. The result allows everything.
5. **A publication is acknowledged on a damaged log,** if the damage is before the last baseline.
   When that baseline is then damaged too, the publication can't be read, and the warning says that
   the baseline "can safely be removed", though it's the only other copy of those rules.
6. **A log from a copy that has diverged gives two answers.** With it in place, `list at v2` gave
   port 1 from a baseline and port 2 with `--from-beginning`, with no warning. `verify` did fail.
7. **Repeating a restore publishes again** if it brought back a deleted rule, and gives that rule
   yet another id. This is the open question in NOTES.md.
8. **An audit across one restore can take minutes.** Take 8,192 blocks that each cover a /24 of
   10.0.0.0/11, and then `allow from 10.0.0.0/11 port N` for N from 1 to 8,192. Shuffle them all as
   v2, and restore v1 as v3. `audit v2 v3 where allow to 10.20.0.0/24` took 333 s, though v2 alone
   took 8 s and v3 alone 3 s. With a quarter of the rules it took 14 s, against 0.7 s for the two.
   It's close to the slow audits that you accepted, but the span is only two versions.

### What else was tried, with no fault found
- 300 random histories with restores, against a separate model: `list`, `match`, `trace`, `changes`
  and `audit`, from baselines and from the beginning, and each restore's changes against `compare`.
- Four users running 800 restores at once, of which 173 were killed.
- Each byte of a small store's files changed, and each file cut at every length. Six queries each
  gave the right answer, or exited with 3.
- Odd times, addresses and numbers, a byte-order mark, closed or full output, and the program's own
  output and log as its input.
- A store behind a link, linked files in a store, and a store inside another as `baseline-3`.
- Restores and audits of 5,000 to 20,000 rules that were emptied, replaced or shuffled.

A wrong clock and a power cut weren't tried on the built program.

## 2027-01-06, a second review, at eb1f7d2
Two more bugs were found. The code hasn't changed since the review above, so its bug still stands.

### Bug: one damaged byte lets an old head erase all the later versions
This takes two faults: a head from an old backup, and damage in the first publication that it lacks.

    rulehist fw init
    rulehist fw 'insert block; publish'
    cp fw/head old-head; size=$(stat -c %s fw/log)
    seq -f 'insert allow port %g; publish' 2 6 | rulehist fw --baseline-every 2    # v2 to v6
    cp old-head fw/head
    printf X | dd of=fw/log bs=1 seek=$((size + 12)) conv=notrunc
    rulehist fw 'verify; list; insert allow; publish'

**Right:** exit with 3 and change nothing, as the program does without the damaged byte. NOTES.md
says so of any head that lacks two or more publications, and says that damage is reported (rule 7).
Here v3 to v6 are whole in the log, and so are baselines 2, 4 and 6, which no crash would leave.

**Seen:** `verify` passes "up to v1", and `list` gives v1 as the latest. The publication becomes a
new v2, and erases the five acknowledged versions and all three baselines. Nothing warns, and the
exit code is 0.

### Bug: queries can keep a restore waiting for as long as they go on
Here a large change set is killed while it's being published, and four users then run long batches
of `match`. `strace` only times the kill, just after the log is written. The machine had four cores.

    rulehist fw init
    (seq -f 'insert block port %g' 200; echo 'publish; insert allow first; publish') | rulehist fw
    (yes 'insert allow' | head -5000; echo publish) |
      strace -o /dev/null -e inject=fsync:signal=KILL:when=2 rulehist fw
    for i in 1 2 3 4; do
      yes 'match from 10.0.0.1 to 10.0.0.2 port 22' | timeout 180 rulehist fw >/dev/null &
    done
    sleep 1; time rulehist fw restore v1

**Right:** it's published within a second or so. It has one change, each query takes milliseconds,
and an incident is just when people query and restore together. Without the kill it took 0.01 s.

**Seen:** it took 179 s, and was published only when the queries ended. While it waited, it printed
`waiting for the lock on fw/: end the run that has it`. No data was lost.
- After a killed change set of 100,000 rules, two such batches held it up until they ended (119 s).
  So did four shell loops that ran one `match` at a time (58 s).
- With no kill at all, 32 batches held it up until they ended, in three tries of three (59 to
  179 s). It isn't the load: with those 32 on a copy of the store, it took 0.008 s.
- A plain `publish` was still waiting after 60 s under 32 batches. Under 16 it took up to 2 s.

### For the owner to decide
Each of these was seen, and could hurt a user. No document rules them out.
1. **Input that's cut short can restore the wrong version.** A last line needs no line ending, so
   `echo 'restore v12' | head -c 10 | rulehist fw` publishes the rules of v1, and exits with 0. A
   change set that's cut short is safe, since it loses its `publish`.
2. **A clock that's slow, but not behind the last version, changes the past with no warning.** v1 is
   from 2023, and v2 is published today with the clock in 2025. `list at 2026-01-01T00:00:00Z` gave
   v1 before, and gives v2 from then on, even after a publication with the clock right.
3. **A last version that's dated ahead is left out with no warning,** until the next publication.
   With v2 dated a year ahead, `list` and `audit` for the present time stop at v1, and `restore` of
   that time undoes v2. README.md's limit on wrong clocks covers this and the last.
4. **A large change set's time grows with the square of the rules.** A list of 500,000 blocked hosts
   is published in 0.3 s, but `restore v0` takes 90 s, while other users wait, and `verify` then
   takes 92 s. With 250,000 the restore takes 19 s. README.md's figures stop at 100,000.
5. **Statements can be skipped with exit code 0.** A comment in one argument swallows the next, so
   `rulehist fw 'insert allow; publish # ssh' '; insert block; publish'` publishes only the first.
   And an empty argument, as from an unset variable, makes it ignore standard input:
   `echo 'insert block; publish' | rulehist fw ''` does nothing.
6. **`--from-beginning verify` passes with a damaged baseline.** Its only sign is `0 baselines`.
7. **A baseline can show private rules to everyone.** After `chmod 600 fw/*`, the next baseline had
   mode 644. README.md says to set the folder's permissions instead.

### What else was tried, with no fault found
- A wrong clock on the built program: 200 random histories with restores, and with clocks that jump
  and tie, against a separate model. Versions and warnings agreed for every statement that takes a
  time, and the queries gave the same from baselines and from the beginning.
- A failure, a kill or Ctrl-C at each file operation of a publication, a restore and seven queries,
  in 4,290 runs of the built program. The store was always whole, and took the next publication.
  Exit codes were right, but for a panic at startup under an error that no real system would give.
- Queries and a publication beside a run that publishes without a pause.
- A store that the program of 080fe7b wrote, then restored and audited, and that program on it
  afterwards.
- Odd folder names, `init` among a user's files, a missing log, a limit on file size, output sent to
  the log, and networks at the edges of IPv6's mapped range.
- Audits of 5,000 random overlapping rules over 2,000 publications, in IPv4 and IPv6 (under 2 s),
  and `trace` and `changes` over 20,000 publications (under 1 s). An audit of 100,000 overlapping
  rules over 12,000 publications was stopped at 100 s, and README.md names that kind as slow.

A real power cut, and several accounts sharing one store, weren't tried.
