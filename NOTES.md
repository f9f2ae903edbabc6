# Notes

## Open questions about the spec
- **What is a round?** Taken as one turn for every rule, highest priority first. A rule sees what
  the rules before it did in the same round. The limit counts the rounds in which a rule changes a
  row, so the last round, which only finds that nothing changes, is free. A round counts even if the
  rules undo in it all that they changed.
- **Does "inserted and deleted triggers nothing" hold when a rule does the deleting?** It holds for
  every rule that hadn't seen the insert yet. A rule that had seen it sees the delete too, since
  otherwise a rule that keeps a count would end up wrong.
- **Has a row "since changed" if others changed it and then changed it back?** Taken as no. What the
  transaction relied on is true when it commits.
- **Do concurrent sessions span processes?** Taken as no. Sessions interleave in one script, and a
  second run on the same database is refused while the first has it open.

## Rules that must always hold
1. My commit is stored whole, with all that its rules did, or not at all. Once I'm told that it's
   committed, no crash loses it.
2. I see the data as it was when I began, with my own edits, whatever others commit meanwhile.
3. Edits that cancel out, such as a row that I insert and delete, trigger nothing.
4. Each rule sees each net change once, and rules take their turns in priority order.
5. Nothing is committed if I or my rules relied on data that has since changed. That includes rows
   that we looked for and didn't find.
6. Nothing is committed until the rules have settled, and they get no more rounds than the limit.
7. Every change that a rule made is traced back to an edit of mine.

## Other rules
- A rule's priority is 0 by default, and ties go by name. Rows are visited and printed by key.
- A rule's `old` and `new` are fixed when its turn begins. Its queries see every change so far.
- A session's own queries never see its rules' effects, since those come at commit.
- An update that changes nothing, or is undone, is no change. A delete and an insert of one key are
  an update.
- A session with no net changes always commits, as of its snapshot. A commit that stores nothing
  gets no number.
- `exists` and `count` rely on every row that matches, and on all of its columns. So they can
  conflict though their answer would be the same.
- Inserting a key that's taken, or a sum outside 64 bits, discards the transaction. The session's
  commands are then skipped, up to its commit or rollback.
- If the rules fail or don't settle, that's the reason given, even if there's a conflict too.
- Nothing is retried. A transaction that's open when the script ends is discarded.
- Only rounds are limited, so rules that multiply rows can run out of memory first. That ends the
  run, and stores nothing of that transaction.
- An insert gives every column, and a key can't be updated. An update works out all of its rows
  and columns before it writes any, and a `for` visits the rows that matched when it began. Its name
  for the row hides an outer one.
- Each definition is stored by itself, and none is allowed while a transaction is open.
- Defining a rule again replaces it, and a new rule doesn't fire on rows that are already there. A
  table can be defined again only with the same columns, and can't be dropped.
- Actions, and expressions, can nest 200 deep, counting the innermost action or value.
- `run` creates a missing database, even if the script then turns out to have a mistake.
- `dump` takes no lock, so beside a run it may show a commit that's still being synced. If the run's
  checkpoint gets in its way, it starts again, and only gives up after 10 tries.
- A damaged log is refused, unless the damage is in its last record. That looks like a crash during
  the write, so the record is dropped.
- The chain of causes is printed and not stored.
