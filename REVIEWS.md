# Reviews

## 2027-01-08, at 4c5a75a
One bug, which is about time. I found no wrong answer or panic, and no lost data beyond what NOTES.md
allows.

### What I tried
- The given cases, and 12,000 generated scripts against a model of my own. They had four sessions,
  rules, checks, small limits and about 8,000 retries, with restarts and dumps that were run again.
  All output and exit codes matched. Which read a conflict names wasn't compared.
- Keywords as names and labels, odd text, the ends of 64 bits, nesting at and past the limit, links,
  a full or closed output, and a dump piped into its own database.
- 100 kills among retries and checkpoints, a second run, and 1,800 dumps beside a run. Each log file
  cut short, damaged or removed, and the database replaced or removed during a run.
- 250,000 releases with a retry, 10,000 racing sessions, 5,000 tables, 2,000 columns and a commit of
  300 MB. Each took under 10 seconds.

### Bug: a runaway rule that uses `count` hangs the run
Run this on a new database, with the default limits. It makes its keys as README.md's sample does.

    table orders (id int);
    rule split on insert of orders {
      insert orders (id = count(orders) + 1);
      insert orders (id = count(orders) + 1);
    }
    insert orders (id = 1);

**Right answer:** within seconds, `discarded: rule split failed on orders 500001: the rules made more
than 1000000 changes`, the start of the chain and exit 1. README.md says that a rule that runs away
with small rows takes under 2 seconds to reach the limit, and rule 8 says that the script goes on.
README.md also says that a query with no `=` visits its whole table, and the owner has accepted that
cost, but not that a runaway can hold the database and every other session for hours.

**What it did:** it had printed no verdict when I stopped it after 400 seconds. With `--changes` at
10,000, 20,000 and 40,000 it gives the right answer after 2, 9 and 37 seconds, so the default would
take about 6 hours.

### For the owner to decide
README.md or NOTES.md allows each of these, and each could hurt a user. I ran them all.

1. **A retry commits although its `select` is out of date.** Bob selects a stock of 3, and sets it
   to 2. Another session sets it to 0. `commit or retry` stores 2 and exits 0, where `commit` would
   be discarded. The ticket asks for this.
2. **A rule that fails on stale data isn't retried.** A rule inserts `holds` 1 for a new order. Bob
   begins and orders, and another session deletes the old `holds` 1. `commit or retry` prints
   `discarded: … holds 1 already exists`, though it no longer does. Sent again, the order commits.
3. **An update that matches the snapshot is dropped without a conflict.** Bob begins at a stock of 3,
   another session sets it to 0, and Bob sets it to 3. `commit or retry` prints `committed with no
   net changes` and exits 0, and the stock is 0.
4. **`dump` gives no warning of a log that's cut short.** With three commits, and log.0 cut in the
   second, it prints only the first and exits 0. So a backup can be short unnoticed. `run` warns.
5. **A runaway rule with large rows can still use up memory.** A rule that makes two copies of each
   new row took 4.9 GB to reach the default limit, when the row had 4 KB of text.
6. **A bulk update takes minutes if its rule asks whether any rows are left.** With a rule on update
   `when not exists(q where state = "new")`, setting every row from "new" to "done" takes 5 seconds
   for 20,000 rows, 25 for 40,000 and over 100 for 100,000. This is README.md's case of 20,000
   releases of one theme, but any status column meets it.
