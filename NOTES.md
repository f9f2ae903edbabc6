# Notes

## Open questions about the spec
- **What is a round?** Taken as one turn for every rule, highest priority first. A rule sees what
  the rules before it did in the same round. The limit counts the rounds in which a rule changes a
  row, so the last round, which only finds that nothing changes, is free.
- **Does "inserted and deleted triggers nothing" hold when a rule does the deleting?** It holds for
  every rule that hadn't seen the insert yet. A rule that had seen it sees the delete too, since
  otherwise a rule that keeps a count would end up wrong.
- **Has a row "since changed" if others changed it and then changed it back?** Taken as no. What the
  transaction relied on is true when it commits.
- **Do concurrent sessions span processes?** Taken as no. Sessions interleave in one script, and a
  second run on the same database is refused while the first has it open.

## Rules that must always hold
1. My commit is stored whole, with all that its rules did, or not at all. Once I'm told that it's
   committed, no crash loses it.
2. I see the data as it was when I began, with my own edits, whatever others commit meanwhile.
3. Edits that cancel out, such as a row that I insert and delete, trigger nothing.
4. Each rule sees each net change once, and rules take their turns in priority order.
5. Nothing is committed if I or my rules relied on data that has since changed. That includes rows
   that we looked for and didn't find.
6. Nothing is committed until the rules have settled, and they get no more rounds than the limit.
7. Every change that a rule made is traced back to an edit of mine.

## Other rules
