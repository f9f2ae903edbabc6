# settle

A theme marketplace has to keep its records in step. When a theme's last supported release goes, the
theme should be hidden, and so should every bundle that contains it. Whoever removes the release may
forget that. And if two people each remove one of the last two releases, each may think that the
other is still there.

settle is a small database that does this work for you. You write each such rule once, and it runs
whenever anyone commits a change that it applies to. The change and all of its effects are stored
together, or not at all, and settle prints what caused each effect. You drive it with scripts, and
it keeps its data in a folder.

## A first rule

examples/marketplace.txt makes a theme with two releases, and a bundle that contains it. This is one
of its rules, and another hides the bundles of a hidden theme:

    rule hide_theme priority 20 on update, delete of releases
    when old.supported and not exists(releases where theme = old.theme and supported = true) {
      update themes set hidden = true where id = old.theme;
    }

Build the program, make a database in the new folder data/shop, and stop supporting both releases:

    stet build
    tmp/main run data/shop examples/marketplace.txt
    echo 'update releases set supported = false;' | tmp/main run data/shop

The last command prints a *chain of causes*. You made changes 1 and 2, and the rules made the rest:

    committed as #2
      1. update releases 1: supported true -> false
      2. update releases 2: supported true -> false
      round 1: hide_theme, because of 1
        3. update themes "aurora": hidden false -> true
      round 1: hide_bundles, because of 3
        4. update bundles "starter": hidden false -> true

The rules take turns, in *rounds*, until they have *settled*, which means that nothing more changes.
They only see *net changes*, which are how the rows ended up differing from before. So a row that
you insert and delete in one transaction triggers nothing.

You can look at one table, or print the whole database as a script that would make it again:

    echo 'select bundles;' | tmp/main run data/shop
    tmp/main dump data/shop

## Two people at once

A script can interleave several named *sessions*. Each one's transaction works on a *snapshot*,
which is the data as it was when the transaction began. In examples/race.txt, Ann and Bob each
retire one of the theme's two releases. Run it on a second database:

    tmp/main run data/race examples/marketplace.txt
    tmp/main run data/race examples/race.txt

Bob's snapshot still has the release that Ann deleted, so the rule would leave the theme visible.
settle notices that the rule relied on data that has since changed, which is called a *conflict*. A
plain `commit` would be discarded, but Bob ends with `commit or retry`, so his edit is run again:

    ann: committed as #2
      1. delete releases (id = 1, theme = "aurora", supported = true)
    bob: retrying: rule hide_theme relied on releases where theme = "aurora" and supported = true, but releases 1 has since changed
    bob: committed as #3
      1. update releases 2: supported true -> false
      round 1: hide_theme, because of 1
        2. update themes "aurora": hidden false -> true
      round 1: hide_bundles, because of 2
        3. update bundles "starter": hidden false -> true

## Exit codes

| Exit code | Meaning |
|-|-|
| 0 | The script ran, and no transaction was discarded or check refused. A retry isn't a discard. |
| 1 | The script ran, and at least one was. |
| 2 | The command line or the script has a mistake, so nothing ran and no database was made. |
| 3 | The database or the output failed, so the script stopped there. |
| 102 | Memory ran out, unless the system killed the run first. |

## Scripts

This script shows most of the language.

    # A column is int, text or bool, and the first one is the key.
    table items (name text, stock int);
    table orders (id int, item text);

    # Tables and rules stay in the database. `priority` and `when` are optional.
    rule take_stock priority 5 on insert of orders when new.item != "" {
      update items set stock = stock - 1 where name = new.item;
    }
    rule tidy on update, delete of items {
      for order in orders where item = row.name {
        if not exists(items where name = row.name) { delete orders where id = order.id; }
      }
    }
    drop rule tidy;

    # Checks stay too. Each has to be true of every row of its table.
    check in_stock on items: row.stock >= 0;
    check has_item on orders: exists(items where name = row.item);
    drop check has_item;

    # Outside begin and commit, a command is a transaction by itself.
    insert items (name = "pen", stock = 3);

    # A label names a session, and sessions can interleave. `rollback` gives up a transaction.
    ann: begin;
    ann: insert orders (id = count(orders) + 1, item = "pen");
    ann: select items where stock > 0 and name != "ink";
    ann: commit;

- **A line** ends at LF, CR LF or a bare CR, and so does a comment.
- **Actions** are `insert`, `update`, `delete`, `for` and `if … else`, in a rule or a session.
- **A query** is `TABLE where COLUMN OP VALUE and …`, with `=`, `!=`, `<`, `<=`, `>` or `>=`. VALUE
  can't use the row that's being tested.
- **Expressions** have those comparisons, `+`, `-`, `and`, `or`, `not`, `exists(QUERY)` and
  `count(QUERY)`. Text is quoted as in JSON. After `set`, a bare column is the updated row's.
- **In a rule,** `old` and `new` are the row before and after the net change. A rule on `insert` has
  no `old`, and one on `delete` has no `new`. `row` is the new row, or the old one after a delete.
- **In a round,** each rule takes a turn, highest priority first. Rules may make changes in 100
  rounds, or `--rounds N`.
- **In a commit,** all the rules together may make 1,000,000 changes, or `--changes N`. The one
  that's too many fails its rule, which discards the transaction.
- **A turn** goes, by key, through the rows that differ from how the rule last saw them when it
  begins. The rule takes each row as it is on reaching it, and fires if the change that's left is
  one of its events. Changes to other rows, or to one that it has passed, wait for its next turn.
- **A rule that deletes new rows needs the highest priority on its table.** Otherwise a rule that
  comes before it sees the row, and is then shown its delete, while those after it see neither. Say
  that `refund` fires on delete, `reject` deletes a new order and `take` fires on insert, in that
  order of priority. The order is refunded, though nothing was taken for it. A row that a rule
  inserts is still seen by the rules after that one in the round, before `reject`'s next turn.

## Retrying

`commit or retry;` is the same as `commit;` unless the transaction meets a conflict, its own or a
rule's. Then it prints `retrying:` and the conflict, begins again on what's stored now, runs its
actions again in order, and commits at once. Nothing comes between, so there's one retry at most.

- **All is worked out afresh:** values, conditions, loops, rules and checks. The limits on rounds
  and changes apply to each try by itself.
- **Each `select` is worked out again** at its place among the actions, without printing. Unless it
  would show just the same rows and values, the retry ends there, with `discarded: a select of items
  no longer shows the same rows`.
- **The retry ends as any commit does,** and may be discarded by a rule, a limit or a check. If one
  of its actions or selects fails, it prints just that `discarded:` line. Either way the transaction
  is over.
- **Rules that fail, pass a limit or don't settle are retried too,** if anything that they or the
  session had relied on by then has since changed. That conflict is printed, and not the failure. If
  nothing is stale, there's no retry.

## Checks

A check's condition is any bool expression. It has `row`, but no `old` or `new`. A row for which a
sum leaves 64 bits fails. After marketplace.txt, `delete themes;` prints:

    discarded: check has_theme fails for 2 rows in releases
      (id = 1, theme = "aurora", supported = true)
      (id = 2, theme = "aurora", supported = true)
      1. delete themes (id = "aurora", hidden = false)

- **At commit,** checks come last, once the rules have settled and no conflict was found. They judge
  all that's committed by now, with the transaction's net changes and its rules'. So a check may be
  untrue midway, and may fail for a row that nobody touched. What it reads never causes a conflict.
- **Only the first check that fails,** by name, is reported. The count is of all its failing rows,
  and the first 20 by key follow.
- **Defining a check** tries it on the stored rows. If any fails, it prints `refused:` and the rows
  as above, any earlier check of that name stays, and the script goes on. Otherwise it replaces that
  one. A check and a rule may share a name.
- **Dropping an unknown check** is a mistake, judged as if every definition before it were accepted.
  If it isn't there because it was refused, the drop does nothing.

## Limits to know about

- **A backup can be short unnoticed.** A log that has lost its end, as a partial copy has, opens
  without the commits that were there, and `dump` gives no warning of that. If `run` finds a torn
  end, it warns and moves that end to log.torn, but that keeps only the first 256 KB. If the cut
  left nothing torn, `run` gives no warning either.
- **`--changes` counts changes and not bytes.** A rule that runs away with large rows can use up the
  memory first, so give it a lower limit. With 4 KB of text in each row, it takes about 5 GB to
  reach the default.
- **A retry runs a key as it's written.** So a script that guesses a key made with `count`, and
  never selects it, can edit another session's row. Say that Bob inserts an order with the key
  `count(orders) + 1`, guesses that it's 2, and updates order 2. If Ann commits her own order 2
  first, his retry inserts order 3 and edits hers. Had he selected his own orders to learn the key,
  the retry would have been discarded.

## What's proved

The program is written in Stet, whose compiler proves claims about the code for every input. `stet
prove --thorough` proves those below, and `stet test --thorough --scripts` runs the tests.

The proofs don't rule out a panic or running out of memory. They also start from the engine being
asked to do something. That each command in a script asks for the right thing is only tested: for
example, that `commit` tries to commit, and that `commit or retry` asks for a retry.

### Transactions

- **A commit is stored whole.** It holds all that the session and its rules changed, and overwrites
  no change that they didn't see. Only a commit changes the stored rows, and only an accepted one is
  saved. It's saved by one append to the database's log file, and reported only afterwards. If the
  append fails, the data in memory is unchanged. That the append is all or nothing, survives a crash
  and is read back is only tested.
- **A transaction sees its snapshot and its own edits.** No other session's command or commit
  changes what it sees, or ends it. Once a query's values are worked out, it finds exactly the
  matching rows, each once. `count` and `exists` answer for just those rows, whatever they've
  remembered to save time. What a comparison takes for a match, and what's done with the rows that
  are found, are only tested.
- **Nothing is stored that relied on stale data.** Each query that's run and each write is noted as
  a read, for a session or a rule, and none is forgotten before the commit. A read is *stale* if a
  row that it matches, in the snapshot or now, differs between the two. A transaction with net
  changes, whose rules settle, is refused as a conflict just when a read is stale. So `exists` and
  `count` can conflict though their answer would be the same. A session with a stale read only has
  anything stored by a retry in which each of its selects, at its place, found just the rows that it
  had shown. Which queries an action reaches, the values in them, and printing a select's rows, are
  only tested.
- **A script with a mistake makes no database.** A run only opens or creates a database after
  finding that it's already there, or that the script parses. Telling whether it's there is only
  tested.

The compiler also keeps a query from going round the conflict check. A transaction can't be copied,
and by the limits in package.stet, the code that runs actions and rules can neither start another
nor read the stored rows itself.

### Rules

- **Edits that cancel out trigger nothing.** The net changes are exactly the rows that differ from
  the snapshot, each once. If there are none, no rule runs.
- **Each rule sees each net change once.** Every rule takes one turn a round, in priority order. On
  its turn, it fires at most once for each row of its table that differed from how it last saw it,
  or at first from the snapshot, and for nothing else. A firing goes from how the rule last saw the
  row to how the row is at that moment. The rule fires on just the kinds of change that it's defined
  `on`, and misses none of those that it sees. A rule's changes count just as a session's do. Only a
  failure cuts a turn or a round short. The order of ties, and that a turn goes by key, are only
  tested.
- **A rule is kept until it's replaced or dropped.** That it's saved and read back is only tested.
- **A commit waits for the rules to settle.** A transaction is accepted only when no rule has a
  change left to see, and none made a change in a round past `--rounds`. It's refused as unsettled
  only if one did. At most one round runs past that limit.
- **The rules keep to `--changes`.** The chain of causes never has more changes by rules than that
  limit, and that chain is all that an accepted commit stores. That a rule is only failed for the
  change that's one too many, and that the script goes on, are only tested.
- **Every effect leads back to an edit.** The chain of causes starts with the session's net changes.
  For an accepted commit, it leads each row, step by step, from how it's stored to how the commit
  leaves it. Every other change in it has causes that came before it, which are all the changes to
  the row that its rule fired on since the rule last saw it. Printing the chain is only tested.

### Checks

- **Checks stay true.** If every check is true of every stored row of its table, that's still so
  after any definition, and after any session's command or commit. A check is kept until it's
  replaced or dropped. Opening a database doesn't try its checks, so it's only tested that they're
  read back, and are true then, even after a crash.
- **Checks refuse no more than they must.** Trying a check changes no stored row, and adds nothing
  to a commit. A new check is refused just if a stored row fails it. If the checks were true, one
  only discards a transaction if it would be untrue of all that's committed with that transaction's
  net changes. It's the first such check by name, and the rows that are found are just those that
  fail it. Their order, and printing them, are only tested.

Here "true" is by the definition in src/meaning.stet. It uses the engine's own `=`, `<` and other
comparisons, so those are only tested, as is parsing the condition.

### Retries

- **A retried transaction is stored once at most.** A retry begins just when the first try ends in a
  conflict, or its rules fail or don't settle and a read so far is stale. Nothing of that try has
  been stored by then. No command makes more than two tries, or stores more than one commit. If a
  retry's action fails, nothing is stored. However it ends, the session's next command isn't
  skipped.
- **A retry is a new transaction.** A retry that reaches its commit began on what's stored now, and
  has run just the session's actions and selects since its `begin`, once each and in order. That
  commit can't meet a conflict, and all that's proved above holds for it too. That a retry does
  reach its commit unless one of them fails or shows other rows, and stores the same rows as sending
  them again, is only tested.

## What's only tested

Besides the parts named above, these rest on tests alone.

- Parsing, what actions and comparisons do, what a rule's `old`, `new` and `row` hold, the printed
  text and the exit codes are tried on examples.
- A script does the same whichever line ends it has, and stored definitions keep their meaning.
- Queries stay fast on large tables.
- Rows are visited and printed in key order, and the rest of a failed transaction is skipped.
- The right query is relied on, wherever it stands in a command or a rule. Each place is tried
  against each way for a row to join, leave or miss the answer.
- Commits match running one at a time. Verdicts, stored rows, and each firing's causes and effects
  are compared with a slow, plain model, on generated rules, checks and interleavings. So are the
  verdicts, exit code and dump of whole scripts, including those that retry.
- The files are read back after checkpoints, kills, power cuts and failing disks. Two runs at once,
  and a dump beside a run, are tried too.

It's checked at run time that definitions don't change under an open transaction, that a session's
transaction is open when it's used and isn't begun twice, that a row is kept under its own key, and
that conditions and sums get values of the right type.

## Size

Each run loads the whole database into memory, and indexes every column. With 500,000 rows, it opens
in half a second and takes 300 MB, and a commit of 200,000 deletes with 200,000 effects takes 4
seconds.

A rule that runs away with small rows takes 700 MB and about 2 seconds to reach the default limit,
even if it makes its keys with `count`. Some other queries can make it far slower, as listed below.

Each open transaction keeps its own copy of every row that others change. So updating 50,000 rows
takes 80 MB alone, but 2.6 GB while 100 transactions are open.

A transaction keeps its actions, and the rows that its selects showed, until it ends, in case it's
retried. One of 500,000 inserts takes 610 MB and about 2 seconds, or 640 MB and 3 seconds with a
retry.

### What queries cost

A query visits the rows that share its rarest `=` value, or the whole table if it has none. That
includes stored rows that the transaction has changed or deleted. There are two exceptions.

- **A `count` of a whole table, or with a single `=` clause,** takes the same time however many rows
  match. A transaction's first count of each table or column makes one pass over the rows that have
  been written since it began.
- **An `exists` stops at the first match,** and if it's asked again with the same values, it carries
  on from there. It starts again on the transaction's own rows after it writes to that table, and on
  the others after someone else commits to it.

So updating 100,000 jobs takes about a second if each firing inserts `log (id = count(log) + 1, …)`,
or asks `not exists(jobs where state = "new")`.

The limits count changes and rounds, and not time. **These can still make a runaway or a bulk edit
slow,** since a rule that visits all the rows on each firing costs the square of their number:

- A `count` with several clauses, or with a comparison other than `=`, unless it has a rare `=`
  value.
- An `exists` with such clauses that passes many rows before it finds a match, or finds none, if its
  values differ from one firing to the next or the rules keep writing to its table.
- The query of a `for`, an `update` or a `delete`, unless it has a rare `=` value.

### What checks cost

The times are for 50,000 themes and 250,000 releases.

- **If each query in a check has a clause `COLUMN = row.COLUMN`,** a commit only tries the rows that
  it changes, and those tied to them by such clauses, whatever the tables' sizes. A run of 2,000
  commits that each add a release, or delete a theme with its releases, takes 0.3 seconds without
  `has_theme` and 0.4 with it.
- **Any other check** may go through its whole table, which takes 0.2 seconds for the releases. It
  only does so for a commit that changes a table that it names.
- **Each row that's tried** runs its queries, at the cost above, but rows that ask the same thing
  share the answer. So `count(releases where theme = row.theme)` counts a theme's releases once.
  With `and id != row.id` it counts them for each one, which costs the square of their number.
- **Defining a check** tries every row, which takes 0.1 seconds for `has_theme`. Opening a database
  tries none.
