# Reviews

## 2027-01-08, at 4c5a75a
One bug, which is about time. I found no wrong answer or panic, and no lost data beyond what NOTES.md
allows.

### What I tried
- The given cases, and 12,000 generated scripts against a model of my own. They had four sessions,
  rules, checks, small limits and about 8,000 retries, with restarts and dumps that were run again.
  All output and exit codes matched. Which read a conflict names wasn't compared.
- Keywords as names and labels, odd text, the ends of 64 bits, nesting at and past the limit, links,
  a full or closed output, and a dump piped into its own database.
- 100 kills among retries and checkpoints, a second run, and 1,800 dumps beside a run. Each log file
  cut short, damaged or removed, and the database replaced or removed during a run.
- 250,000 releases with a retry, 10,000 racing sessions, 5,000 tables, 2,000 columns and a commit of
  300 MB. Each took under 10 seconds.

### Bug: a runaway rule that uses `count` hangs the run
Run this on a new database, with the default limits. It makes its keys as README.md's sample does.

    table orders (id int);
    rule split on insert of orders {
      insert orders (id = count(orders) + 1);
      insert orders (id = count(orders) + 1);
    }
    insert orders (id = 1);

**Right answer:** within seconds, `discarded: rule split failed on orders 500001: the rules made more
than 1000000 changes`, the start of the chain and exit 1. README.md says that a rule that runs away
with small rows takes under 2 seconds to reach the limit, and rule 8 says that the script goes on.
README.md also says that a query with no `=` visits its whole table, and the owner has accepted that
cost, but not that a runaway can hold the database and every other session for hours.

**What it did:** it had printed no verdict when I stopped it after 400 seconds. With `--changes` at
10,000, 20,000 and 40,000 it gives the right answer after 2, 9 and 37 seconds, so the default would
take about 6 hours.

### For the owner to decide
README.md or NOTES.md allows each of these, and each could hurt a user. I ran them all.

1. **A retry commits although its `select` is out of date.** Bob selects a stock of 3, and sets it
   to 2. Another session sets it to 0. `commit or retry` stores 2 and exits 0, where `commit` would
   be discarded. The ticket asks for this.
2. **A rule that fails on stale data isn't retried.** A rule inserts `holds` 1 for a new order. Bob
   begins and orders, and another session deletes the old `holds` 1. `commit or retry` prints
   `discarded: … holds 1 already exists`, though it no longer does. Sent again, the order commits.
3. **An update that matches the snapshot is dropped without a conflict.** Bob begins at a stock of 3,
   another session sets it to 0, and Bob sets it to 3. `commit or retry` prints `committed with no
   net changes` and exits 0, and the stock is 0.
4. **`dump` gives no warning of a log that's cut short.** With three commits, and log.0 cut in the
   second, it prints only the first and exits 0. So a backup can be short unnoticed. `run` warns.
5. **A runaway rule with large rows can still use up memory.** A rule that makes two copies of each
   new row took 4.9 GB to reach the default limit, when the row had 4 KB of text.
6. **A bulk update takes minutes if its rule asks whether any rows are left.** With a rule on update
   `when not exists(q where state = "new")`, setting every row from "new" to "done" takes 5 seconds
   for 20,000 rows, 25 for 40,000 and over 100 for 100,000. This is README.md's case of 20,000
   releases of one theme, but any status column meets it.

## 2027-01-08, at eaed177
No new bug. The code is the same as in the review above, so its bug and its six cases are still open.

### What I tried
- 10,000 scripts made by changing the tokens, spacing and comments of the samples. About 4,000 ran.
  In each, the printed chains added up to the dump, the dump made the same database, and the exit
  code fitted the output. The rest were refused and left no database. None panicked.
- By hand, which reader and read a conflict names, and SQL's spellings such as `<>`, `--` and `or`.
- Databases written by the builds at a348f96 and 503cbd4, with checkpoints. Both opened unchanged.
- Logs cut inside and after a checkpoint, flipped bits and zeroed blocks in commits of 1 MB, a limit
  on file size, and a folder where log.0 and log.1 are someone else's text, which was left alone.
- Odd folder names and arguments, closed standard streams, and 2.6 GB of rows of 1.2 MB each.
- The marketplace at 250,000 releases, 1,000 rules, a million rounds, one counter changed 300,000
  times, keys that might hash alike, and a reader open across a bulk update. None took over 6 seconds.

### For the owner to decide
README.md or NOTES.md allows each of these, and each could hurt a user. I ran them all. Cases 1, 2
and 4 use `items`, `orders` and `take_stock` from README.md's sample.

1. **A retry can edit another session's row.** Order 1 exists. Bob inserts an order with
   `id = count(orders) + 1`, which is 2, and then updates `orders where id = 2`. Ann commits her own
   order 2 first. Bob's `commit or retry` inserts his order as 3, overwrites Ann's, and exits 0.
2. **A new order that reuses a key takes no stock.** One transaction deletes the only order, for a
   pen, and inserts one for ink with `id = count(orders) + 1`. That's an update of order 1, so no
   rule on insert or delete fires. The ink's stock isn't taken, and the run exits 0.
3. **A mistyped label commits at once.** `ann: begin; anne: delete items; ann: rollback;` deletes
   every item for good, prints `ann: rolled back` and exits 0.
4. **An order that a rule rejects can be refunded.** With `refund` above `reject` above `take_stock`,
   a rejected order raises the stock from 3 to 4, with no warning. README.md describes this.
5. **A script goes on without a check that was refused.** After `check in_stock on items:
   row.stock >= 5;` is refused, `update items set stock = -4;` commits. The run does exit 1.
6. **Keys made with `count` are slow without a runaway too.** With an audit rule that inserts
   `log (id = count(log) + 1, …)`, one update takes 2 seconds for 10,000 rows, 11 for 20,000 and 41
   for 40,000. So stopping runaways sooner wouldn't cover all of the bug above.

### Too small to call bugs
- log.torn keeps only the first 256 KB of a torn end. With 948 KB of a commit left after a cut, the
  run removed it all and said "They were saved in log.torn". NOTES.md gives no such limit.
- The label `else` is refused straight after an `if`, as in `if true { } else: select t;`, with
  exit 2. It works as a label at the start of a script.
- If lines end in a bare CR, a comment hides the rest of the script, and the run exits 0.
