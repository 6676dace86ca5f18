# rulehist

After an incident, a network administrator needs to know what the firewall's rules were at the time.
`rulehist` keeps the history of those rules, and says exactly how they stood at any past version or
time. Each rule allows or blocks traffic by address and port, and the first one that matches a
packet wins, so their order is part of the history.

You gather insertions, edits, moves and deletions into a *change set*, and publish it as the next
*version*. The history lives in a folder, called a *store*, and survives a crash at any moment.

## Getting started
The program is written in Stet. These commands build it, put it on your PATH, and move to an empty
folder, where you can run this page's examples in order:

    stet build -o tmp/rulehist
    export PATH="$PWD/tmp:$PATH"
    cd "$(mktemp -d)"

This example makes a store called `fw`, publishes two versions, and asks about them. Each rule gets
an id such as `r1`, and a listed rule shows its position before its id.

    $ rulehist fw init
    $ rulehist fw 'insert block; insert allow from 10.0.0.0/8 port 22 before new1; publish'
    published v1, inserting r1 to r2
    $ rulehist fw 'insert block from 10.6.0.0/16 first; edit r2 port 22-23; publish'
    published v2, inserting r3
    $ rulehist fw list
    v2: 3 rules
    1 r3 block from 10.6.0.0/16 to any port any
    2 r2 allow from 10.0.0.0/8 to any port 22-23
    3 r1 block from any to any port any
    $ rulehist fw list at v1 where allow port 22
    v1: 1 of 2 rules
    1 r2 allow from 10.0.0.0/8 to any port 22
    $ rulehist fw match at v1 from 10.6.0.9 to 192.0.2.1 port 22
    v1: allow
    1 r2 allow from 10.0.0.0/8 to any port 22
    $ rulehist fw compare v1 v2
    v1 to v2: 2 differences
    inserted r3 at 1: block from 10.6.0.0/16 to any port any
    edited r2 at 2: allow from 10.0.0.0/8 to any port 22 => allow from 10.0.0.0/8 to any port 22-23
    $ rulehist fw list at 2001-01-01T00:00:00Z
    v0: 0 rules

## Statements
`rulehist STORE [WORD...]` runs the statements on its command line, or else those on standard input,
against the folder STORE. A semicolon or a new line ends a statement, and `#` starts a comment.

| Statement | What it does |
|-|-|
| `init` | Makes the store (alone, on the command line) |
| `insert allow\|block [PARTS] [PLACE]` | Adds a rule, by default last and for all traffic |
| `edit RULE PARTS` | Sets those parts of a rule |
| `move RULE PLACE`, `delete RULE` | Moves or deletes a rule |
| `publish`, `discard` | Makes the changes so far the next version, or forgets them |
| `restore WHEN` | Publishes the rules of WHEN as the next version, at once |
| `list [at WHEN] [where PARTS]` | Lists the rules in order, or those that overlap all of PARTS |
| `match [at WHEN] from ADDRESS to ADDRESS port N` | Finds the first rule that matches a packet |
| `compare WHEN WHEN` | Lists what was deleted, inserted, moved and edited |
| `trace ID` | Lists what each publication did to a rule, with its version and time |
| `audit WHEN WHEN [where PARTS] [brief]` | Lists the rules that decided some traffic, and when |
| `changes WHEN WHEN [where PARTS] [brief]` | Lists what each publication in a span did |
| `versions` | Lists the versions, their times and any kept reading of the clock |
| `verify` | Reads the whole log, and checks each baseline against a replay from the beginning |

- PARTS are any of `allow` or `block`, `from ADDRESSES`, `to ADDRESSES` and `port PORTS`.
- ADDRESSES is `any`, or an IPv4 or IPv6 address or network. An address such as `::ffff:10.0.0.1`
  counts as IPv4, so it isn't in `::/0`.
- PORTS is `any`, a port such as `22`, or a range such as `80-90`.
- PLACE is `first`, `last`, `before RULE` or `after RULE`.
- RULE is an ID such as `r7`, or `new1` for the first insertion in this change set, and so on.
- WHEN is `latest`, a version such as `v3`, or a time with its zone, such as `2027-01-06T09:30:00Z`.

Lines may end in CR LF, but a line with anything but blanks after a carriage return is malformed,
and none of it runs. WORDs are joined with spaces. If one is empty or only blanks, or ends inside a
comment while another follows, the command line is malformed, and no statement runs.

A change set lives only in the memory of the run that gathers it, and several people can gather and
publish at once. It's safe on the disk when `published` is printed. A run stops at its first error,
so a mistyped line can't lead to a partial change set. Queries need no write access, and let a
waiting publication go first: beside 32 endless batches of `match`, a restore took up to 0.2 s.

| Exit code | Meaning |
|-|-|
| 1 | A statement was refused, as for a deleted rule, an unknown rule or version, a backwards span or nothing to restore, or changes were left unpublished |
| 2 | A statement or an option is malformed |
| 3 | The store is missing, damaged or a different one, or can't be read or written |
| 4 | A publication may have been made, but couldn't be confirmed. Look before you send it again |

## Investigating an incident
Could anything reach the database network, 10.20.0.0/24? In this second store, r1 blocks that
network, and so hides r2. Three more versions follow:

    $ rulehist db init
    $ rulehist db <<END
    insert block to 10.20.0.0/24
    insert allow from 10.0.0.0/8 to 10.20.0.0/24 port 5432
    insert block; publish
    move r2 first; publish
    insert allow port 443 before r3; publish
    move r2 after r1; publish
    END
    published v1, inserting r1 to r3
    published v2
    published v3, inserting r4
    published v4

`compare` shows nothing wrong, but `audit` finds a hole, and `changes` finds what opened and closed
it:

    $ rulehist db compare v1 v4
    v1 to v4: 1 difference
    inserted r4 at 3: allow from any to any port 443
    $ rulehist db audit v1 latest where allow to 10.20.0.0/24
    v1 to v4: 1 stretch
    v2-v3 2027-01-06T13:28:07.982584Z 2027-01-06T13:28:08.999735Z r2 allow from 10.0.0.0/8 to 10.20.0.0/24 port 5432
    $ rulehist db changes v1 v4 where to 10.20.0.0/24 port 5432 brief
    v1 to v4: 2 differences
    v2 moved r2 from 2 to 1: allow from 10.0.0.0/8 to 10.20.0.0/24 port 5432
    v4 moved r2 from 1 to 2: allow from 10.0.0.0/8 to 10.20.0.0/24 port 5432

`audit` covers both versions and all between them. A rule *decides* at a version if it's the first
match for some packet that fits the addresses and ports of PARTS, so one that earlier rules hide,
singly or together, doesn't. Each line is a *stretch*: a longest run of versions in which one rule
decides and keeps its contents, or in which `no rule matches` some packet. It has the time of its
first version and of the one after its last, or `-` at the span's own ends. `allow` or `block` keeps
just the rules with that action, though the others still hide them, and unmatched packets are always
shown.

`changes` covers the publications after the first version, up to and including the second. It prints
the lines of `trace` for every rule, or with PARTS for those that pass the filter of `list` just
before or just after the publication. In both queries, `brief` leaves out the times.

With 5,000 rules and 2,000 small publications, in made-up histories, all the changes took 0.2 s. An
audit of one network and port over the whole history took up to 2 s, one of all traffic at one
version up to 3 s, and one of all traffic over the whole history up to 6 s. An audit is slow
in three cases:
- Its traffic overlaps very many rules, since the time grows with the square of their number. With
  100,000 rules, all traffic at one version took 22 s, and one network and port 0.4 s.
- Thousands of broad rules are hidden only by thousands of narrow ones together, since each takes a
  search of its own. That's the 3 s above, and a more tangled set could take longer.
- Many different holes each uncover thousands of rules, even if `allow` or `block` leaves those out.
  One network and port took 31 s when 1,000 holes each uncovered 2,952 rules.

A narrower network or port range helps with all of them, and a shorter span with the last.

## Putting a past version back
`restore` publishes a new version that has the rules of WHEN, with the same contents and in the same
order. It needs no `publish`, and is refused while the run has unpublished changes. Here, back in
`fw`, r3 is deleted and r2 is moved by mistake:

    $ rulehist fw 'delete r3; move r2 last; publish'
    published v3
    $ rulehist fw restore v2
    published v4, inserting r4
    $ rulehist fw changes v3 v4 brief
    v3 to v4: 2 differences
    v4 moved r1 from 1 to 3: block from any to any port any
    v4 inserted r4 at 1: block from 10.6.0.0/16 to any port any

Its changes are the lines of `compare latest WHEN`, taken as it's published, and if there are none,
it's refused. **A rule that was deleted since WHEN comes back under a new id,** as r3 does here,
because a deleted id is never used again. `compare` goes by ids, so it shows that rule as deleted
and inserted between v2 and v4, and a second `restore v2` would replace it once more.

**Input that's cut short can name another version.** A last line needs no line ending, so
`restore v12` that loses its last character restores v1. Check what a script sends, or give
`restore` on the command line.

A restore takes about as long as publishing the same changes, and other users wait for it. With
5,000 rules it took up to 0.05 s. With 100,000 it took 0.06 s for a few differences, 2.5 s to delete
every rule, and 15 s when they had all been shuffled and edited.

## When the clock is wrong
Versions' times only rise. If the clock is behind the latest version, a publication warns, is dated
just after that version, and keeps the clock's reading. Its line in `versions` then ends with
` (clock: TIME)`.

Nobody can tell which reading was wrong, so queries still go by the versions' dates. But when
a query is given a time, and that leaves out a version whose kept reading is at or before it, a
warning on standard error names the first such version. A query by version or `latest` never gets
that warning. The limit is that a wrong clock shows only once a publication finds it behind.

## The files
A store has three kinds of file, all with checksums. `log` has every publication, and `head` says
how much of it is published and which versions kept a reading of the clock. `baseline-N` is a full
copy of version N, so that a query needn't replay the log from the beginning.

### Backing up and replacing a store
To back up a store that's in use, hold its lock, as in `flock -s fw cp -a fw backup`, and restore
all of its files together. **A hard-linked copy, as from `cp -al`, is no backup:** it shares the
log, so publishing in either folder can erase the other's versions.

You may move the folder aside and put another in its place, or point a link elsewhere, at any time.
A statement that's under way keeps to the folder that it opened, so a publication goes wholly into
the one that you moved, or fails. The run's next statement looks in the new folder, and if that
holds a different store from the one that the run began with, exits with 3 and changes nothing. To
overwrite files within a folder that's in use, hold its lock with `flock fw`.

### Baselines
A baseline is saved after every 1,000 changes, or a tenth of the number of rules if that's more. If
it can't be saved, the publication warns and goes ahead without it. `--baseline-every N` sets the
number for one run, and `--from-beginning` makes that run's queries ignore baselines. **So
`--from-beginning verify` checks no baseline,** and passes even if they're damaged. You may remove
any baseline once `verify` has passed, and a damaged one is skipped with a warning. To keep the
rules private, set the folder's permissions, since a new baseline doesn't inherit the other files'.

With 5,000 rules and 100,000 changes, `list` took 10 ms and a publication 4 ms. With 100,000 rules
they took up to 0.7 s, and `verify` took 9 s.

### What a crash leaves
The bytes of a publication that was killed or failed may stay in the folder, though no query shows
them. The next publication erases them. It removes a `baseline-N` that the head doesn't list only if
that holds a whole baseline of version N, even another store's. Any other is left as it is, and if a
new baseline needs its name, the publication warns and goes without one. If a leftover can't be
removed, or a file that's named like one can't be read, the publication warns and goes ahead, and
the next one tries again.

### An old head
Nothing rebuilds a head that's lost or out of date. One from an old backup is refused if the log has
a whole publication of this store that's two or more versions past it, whatever else is damaged.
Every statement then exits with 3 and changes nothing, and the message says where to cut the log if
you want to give the later publications up.

**If no such publication is whole, an old head passes for a crash,** and the next publication erases
all that's past it, with no warning. That's so for a head that lacks only the last publication, and
later baselines make no difference. A log that ends exactly where the head says isn't searched, and
has nothing erased.

### Another store's files
`init` gives a store a random id, which its head, publications and baselines all carry, so it can be
moved or copied whole. If the log's first publication is whole and another store's, every statement
exits with 3 and changes nothing. Another store's publication further in stops only the statements
that read it, as damage does. So a publication may still be added to another store's log, if that
log's first publication is damaged and the latest version has a baseline. Another store's baseline
counts as damaged.

The limit is that copies of one store aren't told apart, and nor are stores that were made before
there were ids. This program reads and adds to those older stores, but once it has written to a
store, an older program can't read it.

## What's proved
The proofs are about statements that finish, so it isn't proved that the program never panics or
hangs. Those about the history suppose that the store's files are in today's format, and that
nothing else changes them while a statement runs. The next section has what's only tested, under the
same headings.

**Queries**
- A version or a time loads the rules that stood then, just as a replay from the beginning makes
  them, whichever baselines are there, missing or fail their checksums. A published version always
  loads, unless a file can't be read. This supposes that the head and the log are undamaged, and
  that a baseline with a right checksum holds what was saved there.
- Given an undamaged head, no rules are loaded from a baseline or a publication that has another
  store's id.
- Given an undamaged head and log, the check for a wrong clock finds the right version, if there is
  one: the first that's dated after the query's time, but whose kept reading is at or before it.
- Given an undamaged log, `verify` passes only if every baseline that the head lists has its true
  time and place in the log, and is either gone or equal to a replay from the beginning. The head's
  summary of the kept readings has to be right too.
- A rule matches just the packets whose addresses are in its networks and whose port is in its
  range, and `match` picks the first rule that does. A rule passes a filter just when it has the
  filter's action, if there is one, and some packet fits both. That holds for every network that can
  be typed.
- At each version, an audit finds just the rules that `match` gives for some packet of the traffic,
  and it finds unmatched packets just when there are some.

**Changes**
- `publish` is given just the changes since the last `publish` or `discard`, in order.
- A change set makes all of its changes, in order, or is refused. One that refers to a deleted rule
  is always refused, and nothing is written for a refused one.
- Each change leaves the other rules' contents and order alone. No two rules get the same id, and a
  deleted rule's id never comes back.
- A version gets the clock's time, if that's after the last one's. Versions and their times only
  rise, so a new version never counts as of an older one's number or time.
- The clock's reading is logged with the changes just when it's before the last version's time.
- A restore is never started while the run has unpublished changes. It has at least one change, and
  what's proved of a publication's lock, time and writing holds for it too.

**Writing**
- Only `init`, `publish` and `restore` write.
- A publication logs its change set right after the latest version, and any baseline that it saves
  is the version that results. Its head adds only those, and any kept reading. The writes of one
  such publication leave an undamaged history undamaged, with its earlier versions unchanged.
- A publication is acknowledged only after the log has been synced and then the head has been saved.
- If the head is an older copy that lacks two or more of the publications in a sound, readable log,
  nothing is answered or published.
- Clearing leftovers never picks a baseline that the head lists, and removes a `baseline-N` only
  after reading it as a whole baseline of version N. A new baseline is saved only by a call that
  replaces nothing.

**Sharing a store**
- A query takes a lock before it reads the head, and a publication takes an exclusive one before it
  reads the head or the clock.
- A publication opens one folder, and writes nothing by a path.
- A run looks up its store's id once, and a query or a publication goes ahead only with a head that
  has that id.

## What's only tested
**Queries**
- Statements are read as they're spelled, including their networks and ports. Each query loads the
  versions that you asked for, and prints the right text, with the clock's warning only for a time.
- Traces, the rules that `compare` calls moved, and what `match` and `list where` print agree with
  plain models. So do the lines of `changes`, and an audit's stretches, with their order, their
  times and the choice of one action's rules, from a baseline or from the beginning.
- A missing or unreadable baseline never stops a query, and a sound store passes `verify`.

**Changes**
- A restore goes through whenever there are differences. Its changes are those that `compare` lists,
  and its rules get the right ids.

**Writing**
- The files keep the history from run to run, through a crash too. The tests simulate a kill, a
  power cut and a failing disk at each file operation of a publication or a restore, including a
  baseline's, and check the exit code. They also kill the built program.
- The next publication finds and erases all that an unpublished one wrote, and no crash leaves a
  head that's refused as old.
- Damaged files are noticed, whether they're changed at random, cut short, or have right checksums
  and a wrong sequence of versions. An old head is noticed even if the log is damaged.
- Each store gets its own id, and `verify` and `publish` refuse another store's log.
- A store that an earlier program wrote has the same history, and takes publications.

**Sharing a store**
- The lock is the folder's, and is held for long enough, so users who act at once seem to take
  turns. A query for a past time gives the same answer during a publication as after it.
- Queries don't hold up a publication, and a backup does.
- Every statement reads and writes just one folder, even if that's replaced, by a rename or a link,
  before any one of its file operations.

## What's checked as it runs
Checksums, a baseline's version and time, and the sequence of versions in the log, up to the one
that the head names, are checked whenever they're read. The last two checks are proved to be made,
and the first is only tested. A baseline that was rewritten with a right checksum and other rules is
found only by `verify`, and a log that was rewritten that way may never be.

Every restore checks, before it writes anything, that its changes give the rules of WHEN in their
order, and panics if they don't. Given an undamaged store, that check is proved to be made against
the version that stood then. It's also proved that in a version that passes it, `match` gives every
packet the same action as at WHEN, or no rule where there was none.

## Working on it
`stet prove --thorough` proves the claims, and `stet test --thorough --scripts` runs the tests,
which include this page's examples. src/main.stet is the command, and src/store.stet leads to the
code that keeps the files. NOTES.md has the rules that must always hold, and the finer ones that
this page leaves out.
