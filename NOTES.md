# Notes

## Open questions
- **What time does a version get when the clock has gone back?** It gets the time just after the
  version before it, with a warning, so that the past isn't rewritten. The price is that one
  publication under a clock that's far ahead pushes every later time beyond it. Queries by version
  aren't affected.
- **May two people change the same rule at once?** The spec refuses a change set only for a deleted
  rule, so they may. Both edits apply, and the later one wins on the parts that both set.

## Rules that must always hold
1. Once I'm told that my change set is published, it survives whole, whenever the program is killed.
2. A change set that wasn't published leaves no trace, and nobody ever sees half of one.
3. A query gives the same rules in the same order, from a baseline or from the beginning.
4. A change set that refers to a deleted rule is refused entirely.
5. An edit does what it says, and the other rules keep their contents and their order.
6. What the history says about a past version never changes.
7. Damaged files are reported, and never give me a wrong answer.
