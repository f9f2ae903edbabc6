# settle

A storage engine whose rules run at commit. Scripted sessions edit records on snapshots. When one
commits, the engine reduces its edits to net changes and fires the matching rules until nothing
changes. It then checks all that the session and the rules read or wrote against the commits since
the snapshot, stores everything at once, and prints the chain of causes.

## Running it

    stet build
    tmp/main run data examples/marketplace.txt   # makes a database in the folder data
    tmp/main run data examples/race.txt
    echo 'select bundles;' | tmp/main run data
    tmp/main dump data                           # prints it as a script

In race.txt, Ann and Bob each retire one of a theme's two releases. They write different rows, but
Bob's rule kept the theme visible because of the release that Ann deleted. So he has to try again:

    ann: committed as #2
      1. delete releases (id = 1, theme = "aurora", supported = true)
    bob: discarded: rule hide_theme relied on releases where theme = "aurora" and supported = true, but releases 1 has since changed
      1. update releases 2: supported true -> false
    bob: committed as #3
      1. update releases 2: supported true -> false
      round 1: hide_theme, because of 1
        2. update themes "aurora": hidden false -> true
      round 1: hide_bundles, because of 2
        3. update bundles "starter": hidden false -> true

| Exit code | Meaning |
|-|-|
| 0 | The script ran, and no transaction was discarded. |
| 1 | The script ran, and at least one was discarded. |
| 2 | The command line or the script has a mistake, so none of it ran. |
| 3 | The database or the output failed, so the script stopped there. |

## Scripts

    # A column is int, text or bool, and the first one is the key.
    table items (name text, stock int);
    table orders (id int, item text);

    # Tables and rules stay in the database. `priority` and `when` are optional.
    rule take_stock priority 5 on insert of orders when new.item != "" {
      update items set stock = stock - 1 where name = new.item;
    }
    rule tidy on update, delete of items {
      for order in orders where item = row.name {
        if not exists(items where name = row.name) { delete orders where id = order.id; }
      }
    }
    drop rule tidy;

    # Outside begin and commit, a command is a transaction by itself.
    insert items (name = "pen", stock = 3);

    # A label names a session, and sessions can interleave. `rollback` gives up a transaction.
    ann: begin;
    ann: insert orders (id = count(orders) + 1, item = "pen");
    ann: select items where stock > 0 and name != "ink";
    ann: commit;

- **Actions** are `insert`, `update`, `delete`, `for` and `if … else`, in a rule or a session.
- **A query** is `TABLE where COLUMN OP VALUE and …`, with `=`, `!=`, `<`, `<=`, `>` or `>=`. VALUE
  can't use the row that's being tested.
- **Expressions** have those comparisons, `+`, `-`, `and`, `or`, `not`, `exists(QUERY)` and
  `count(QUERY)`. Text is quoted as in JSON. After `set`, a bare column is the updated row's.
- **In a rule,** `old` and `new` are the row before and after the net change. A rule on `insert` has
  no `old`, and one on `delete` has no `new`. `row` is the new row, or the old one after a delete.
- **In a round,** each rule takes a turn, highest priority first. It fires once for each row that
  differs from when its last turn began. Rules may make changes in 100 rounds, or `--rounds N`.

## What's proved

- A query finds exactly the matching rows of the snapshot with the transaction's own edits. Another
  session's commit doesn't change what it sees.
- A transaction's net changes are exactly the rows that differ from its snapshot, so a row that's
  inserted and deleted isn't among them.
- On its turn, a rule is shown every net change to its table since its last turn, each once, and
  nothing else. Rules are kept in priority order.
- A transaction is accepted only when no rule has a change left to see. If the rules settle, they
  made no change in a round past the limit.
- Every query and write is noted as a read. A transaction is accepted only if each read would give
  the same answer now, and it's refused as a conflict only if one wouldn't.
- An accepted commit holds all that the transaction changed, and overwrites no change that it didn't
  see. Running the rules and validating change no stored row.
- Only an accepted commit is saved. It takes one append to the log, and is reported only after that.
  If the append fails, the data in memory is unchanged.
- Each change in the chain of causes is the session's, or has causes that came before it.

## What's only tested

- Parsing, what actions, expressions and comparisons do, and the printed text.
- That a query's rows and a commit's changes are in key order, with none listed twice.
- That rules fire in order on the changes that they're shown, that all their effects are fed back,
  and that commits match running one at a time. These are compared with a plain model, on generated
  rules and interleavings.
- Reading the files back, checkpoints, kills, power cuts, failing disks and two runs at once.

It's checked at run time that tables and rules don't change under an open transaction.

## Size

Each run loads the whole database into memory, and indexes every column. With 500,000 rows, it opens
in half a second and takes 300 MB, and a commit of 200,000 deletes with 200,000 effects takes 4
seconds. A query visits the rows that share its rarest `=` value, or the whole table if it has none.
So deleting 20,000 releases of a single theme, where each firing looks at them all, takes 6 seconds.
