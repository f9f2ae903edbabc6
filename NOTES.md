# Notes

## Open questions about the spec
None.

## Rules that must always hold
1. My commit is stored whole, with all that its rules did, or not at all. Once I'm told that it's
   committed, no crash loses it.
2. I see the data as it was when I began, with my own edits, whatever others commit meanwhile.
3. Edits that cancel out, such as a row that I insert and delete, trigger nothing.
4. Each rule sees each net change once, and each firing starts from its row as it is at that moment.
   Rules take their turns in priority order.
5. Nothing is committed if I or my rules relied on data that has since changed. That includes rows
   that we looked for and didn't find, and what a `select` showed me before a retry.
6. Nothing is committed until the rules have settled, and they get no more rounds than the limit.
7. Every change that a rule made is traced back to an edit of mine.
8. The rules never make more changes in a commit than the limit. If they try, nothing of that
   transaction is stored, and the script goes on.
9. A run that's refused for a mistake leaves no new database behind.
10. Every stored check is true of every stored row of its table, however sessions interleave, and
    after any crash.
11. A check changes no data, and discards my transaction only if storing it would make that check
    untrue.
12. A transaction that I retry is stored once at most, and nothing of its first try is stored.
13. A retry that commits stores just what its actions would have stored in a new transaction at
    that moment.

## Other rules

### Actions
- An insert gives every column, and a key can't be updated.
- An update works out all of its rows and columns before it writes any.
- A `for` visits the rows that matched when it began. Its name for the row hides an outer one.
- Rows are visited and printed by key.
- Inserting a key that's taken, or a sum outside 64 bits, discards the transaction. The session's
  commands are then skipped, up to and including its commit or rollback.
- Actions, and expressions, can nest 200 deep, counting the innermost action or value.

### Commits
- An update that changes nothing, or is undone, is no change. A delete and an insert of one key are
  an update.
- A session with no net changes always commits, as of its snapshot, so it's never retried. A commit
  that stores nothing gets no number.
- `exists` and `count` rely on every row that matches, and on all of its columns. A row that others
  have changed and then changed back is no conflict.
- If the rules fail or don't settle, that's the reason that `commit` gives, even if there's a
  conflict too.
- A retry repeats all of the transaction's actions and selects, even an action that changed nothing
  the first time, and no `select` from outside it. It only compares the rows that a `select` shows,
  so a `count` in its clauses may have changed.
- A transaction that's open when the script ends is discarded.
- The chain of causes is printed and not stored.

### Firing
- A rule's priority is 0 by default, and ties go by name.
- A rule has seen a row once its turn reaches it, whether or not it fires, and all other rows as of
  the turn's beginning. So it's shown a row's delete just if it saw that row, whoever deleted it.
  "Because of" lists every change to the row since the rule last saw it.
- A firing's event, `old`, `new` and `row` are fixed when the turn reaches its row. Its queries see
  every change so far, even in that round. A session's own queries never see its rules' effects.
- The limit on rounds counts those in which a rule changes a row, even if the rules undo it all in
  that round. So the last round, which only finds that nothing changes, is free.
- Each change of a rule that the chain would number counts against `--changes`, even if it's later
  undone. The session's own don't. The one that's too many fails its rule at once, even in the
  middle of a firing, and then only the first 20 lines of the chain are printed.

### Definitions
- Each definition is stored by itself, and none is allowed while a transaction is open.
- Defining a rule again replaces it, and a new rule doesn't fire on rows that are already there. A
  table can be defined again only with the same columns, and can't be dropped.
- `and` and `or` stop at the first part that decides them, in a check as in a rule. So a sum that
  isn't reached can't fail a row. One that's reached fails it even under a `not`.
- A check on an empty table passes, whatever its condition.
- A definition is stored and dumped with LF, whichever line ends its script had. In one that an
  earlier version stored, a bare CR doesn't end a comment, so `dump` prints it there as a space.

### Files
- Sessions stay within one process. A second run on a database is refused while the first has it
  open.
- If a run is killed or runs out of memory, its last commit may be stored without being reported.
- A damaged log is refused, unless it looks like a crash during a write.
- A refused run may still mend a database that's there. Opening it puts back a lost log file that it
  can do without, or saves a torn end in log.torn, before the script's names can be checked.
- `dump` takes no lock, so beside a run it may show a commit that's still being synced. If the run's
  checkpoint gets in its way, it starts again, and only gives up after 10 tries.
