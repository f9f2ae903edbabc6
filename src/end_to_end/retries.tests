// What `commit or retry` retries, and how a retry can end.
import server/scenarios
import /src/main { expect_first_run }

test "a retry runs the rules afresh" with scenarios {
  script = `
    table themes (id text, hidden bool);
    table releases (id int, theme text);
    rule hide_theme on delete of releases when not exists(releases where theme = old.theme) { update themes set hidden = true where id = old.theme; }
    begin;
    insert themes (id = "aurora", hidden = false);
    insert releases (id = 1, theme = "aurora");
    insert releases (id = 2, theme = "aurora");
    commit;
    ann: begin;
    bob: begin;
    ann: delete releases where id = 1;
    bob: delete releases where id = 2;
    ann: commit or retry;
    bob: commit or retry;
    select themes;
    `

  output = `
    committed as #1
      1. insert themes (id = "aurora", hidden = false)
      2. insert releases (id = 1, theme = "aurora")
      3. insert releases (id = 2, theme = "aurora")
    ann: committed as #2
      1. delete releases (id = 1, theme = "aurora")
    bob: retrying: rule hide_theme relied on releases where theme = "aurora", but releases 1 has since changed
    bob: committed as #3
      1. delete releases (id = 2, theme = "aurora")
      round 1: hide_theme, because of 1
        2. update themes "aurora": hidden false -> true
    1 row in themes
      (id = "aurora", hidden = true)
    `

  expect_first_run(script, 0, output)
}

test "a retry works out its values afresh, and a select prints only once" with scenarios {
  script = `
    table items (name text, stock int);
    table orders (id int, item text);
    insert items (name = "pen", stock = 5);
    insert items (name = "ink", stock = 9);
    ann: begin;
    bob: begin;
    bob: select items where name = "ink";
    bob: update items set stock = stock - 2 where name = "pen";
    bob: insert orders (id = count(orders) + 1, item = "pen");
    ann: update items set stock = stock - 1 where name = "pen";
    ann: insert orders (id = count(orders) + 1, item = "pen");
    ann: commit;
    bob: commit or retry;
    `

  output = `
    committed as #1
      1. insert items (name = "pen", stock = 5)
    committed as #2
      1. insert items (name = "ink", stock = 9)
    bob: 1 row in items
      (name = "ink", stock = 9)
    ann: committed as #3
      1. update items "pen": stock 5 -> 4
      2. insert orders (id = 1, item = "pen")
    bob: retrying: the session relied on items where name = "pen", but items "pen" has since changed
    bob: committed as #4
      1. update items "pen": stock 4 -> 2
      2. insert orders (id = 2, item = "pen")
    `

  expect_first_run(script, 0, output)
}

test "a retry works out its conditions and loops afresh" with scenarios {
  script = `
    table t (id int, n int);
    table u (id int);
    insert t (id = 1, n = 0);
    ann: begin;
    ann: if not exists(t where id = 2) { insert t (id = 2, n = 7); }
    begin;
    for each in t { insert u (id = each.id); }
    bob: insert t (id = 2, n = 5);
    ann: commit or retry;
    commit or retry;
    `

  output = `
    committed as #1
      1. insert t (id = 1, n = 0)
    bob: committed as #2
      1. insert t (id = 2, n = 5)
    ann: retrying: the session relied on t where id = 2, but t 2 has since changed
    ann: committed with no net changes
    retrying: the session relied on all of t, but t 2 has since changed
    committed as #3
      1. insert u (id = 1)
      2. insert u (id = 2)
    `

  expect_first_run(script, 0, output)
}

test "a retry may be discarded by a check or by an action, and is then over" with scenarios {
  script = `
    table items (name text, stock int);
    check in_stock on items: row.stock >= 0;
    insert items (name = "pen", stock = 1);
    bob: begin;
    cy: begin;
    bob: update items set stock = stock - 1 where name = "pen";
    cy: insert items (name = "cap", stock = 1);
    cy: insert items (name = "ink", stock = 7);
    update items set stock = 0;
    insert items (name = "ink", stock = 2);
    bob: commit or retry;
    cy: commit or retry;
    cy: select items;
    `

  output = `
    committed as #1
      1. insert items (name = "pen", stock = 1)
    committed as #2
      1. update items "pen": stock 1 -> 0
    committed as #3
      1. insert items (name = "ink", stock = 2)
    bob: retrying: the session relied on items where name = "pen", but items "pen" has since changed
    bob: discarded: check in_stock fails for 1 row in items
      (name = "pen", stock = -1)
      1. update items "pen": stock 0 -> -1
    cy: retrying: the session relied on items where name = "ink", but items "ink" has since changed
    cy: discarded: items "ink" already exists
    cy: 2 rows in items
      (name = "ink", stock = 2)
      (name = "pen", stock = 0)
    `

  expect_first_run(script, 1, output)
}

test "each try has its own limits, and the word retry can be a name and a label" with scenarios {
  script = `
    table retry (id int);
    table total (id int, n int);
    insert total (id = 0, n = 0);
    rule retry on insert of retry { update total set n = n + 1 where id = 0; }
    retry: begin;
    retry: insert retry (id = 9);
    retry: rollback;
    retry: begin;
    retry: insert retry (id = 1);
    insert retry (id = 2);
    retry: commit or retry;
    `

  output = `
    committed as #1
      1. insert total (id = 0, n = 0)
    retry: rolled back
    committed as #2
      1. insert retry (id = 2)
      round 1: retry, because of 1
        2. update total 0: n 0 -> 1
    retry: retrying: rule retry relied on total where id = 0, but total 0 has since changed
    retry: committed as #3
      1. insert retry (id = 1)
      round 1: retry, because of 1
        2. update total 0: n 1 -> 2
    `

  expect_first_run(script, 0, output, command: "run db --rounds 1 --changes 1")
}

test "a failed check or action isn't retried, and nor is a plain commit" with scenarios {
  script = `
    table t (id int, n int);
    check small on t: row.n < 10;
    insert t (id = 1, n = 0);
    ann: begin;
    ann: insert t (id = 2, n = 10);
    ann: commit or retry;
    ann: begin;
    ann: insert t (id = 1, n = 1);
    ann: commit or retry;
    ann: begin;
    ann: update t set n = n + 1 where id = 1;
    update t set n = 3;
    ann: commit;
    ann: select t;
    `

  output = `
    committed as #1
      1. insert t (id = 1, n = 0)
    ann: discarded: check small fails for 1 row in t
      (id = 2, n = 10)
      1. insert t (id = 2, n = 10)
    ann: discarded: t 1 already exists
    ann: skipped, as the transaction was discarded
    committed as #2
      1. update t 1: n 0 -> 3
    ann: discarded: the session relied on t where id = 1, but t 1 has since changed
      1. update t 1: n 0 -> 1
    ann: 1 row in t
      (id = 1, n = 3)
    `

  expect_first_run(script, 1, output)
}

test "stale data is retried if a rule fails on it, but not if nothing was changed" with scenarios {
  script = `
    table t (id int);
    table log (id int);
    rule note on insert of t { insert log (id = new.id); }
    insert log (id = 1);
    ann: begin;
    bob: begin;
    ann: insert t (id = 1);
    bob: if not exists(log) { insert t (id = 2); }
    delete log;
    ann: commit or retry;
    bob: commit or retry;
    `

  output = `
    committed as #1
      1. insert log (id = 1)
    committed as #2
      1. delete log (id = 1)
    ann: retrying: rule note relied on log where id = 1, but log 1 has since changed
    ann: committed as #3
      1. insert t (id = 1)
      round 1: note, because of 1
        2. insert log (id = 1)
    bob: committed with no net changes
    `

  expect_first_run(script, 0, output)
}

test "a rule's fault is retried on request, if anything is stale" with scenarios {
  script = `
    table orders (id int);
    table holds (id int);
    insert holds (id = 1);
    insert holds (id = 2);
    rule hold on insert of orders { insert holds (id = new.id); }
    ann: begin;
    ann: insert orders (id = 1);
    bob: begin;
    bob: insert orders (id = 1);
    cy: begin;
    cy: insert orders (id = 2);
    delete holds where id = 1;
    ann: commit;
    bob: commit or retry;
    cy: commit or retry;
    `

  output = `
    committed as #1
      1. insert holds (id = 1)
    committed as #2
      1. insert holds (id = 2)
    committed as #3
      1. delete holds (id = 1)
    ann: discarded: rule hold failed on orders 1: holds 1 already exists
      1. insert orders (id = 1)
    bob: retrying: rule hold relied on holds where id = 1, but holds 1 has since changed
    bob: committed as #4
      1. insert orders (id = 1)
      round 1: hold, because of 1
        2. insert holds (id = 1)
    cy: discarded: rule hold failed on orders 2: holds 2 already exists
      1. insert orders (id = 2)
    `

  expect_first_run(script, 1, output)
}

test "rules that make too many changes on stale data are retried" with scenarios {
  script = `
    table themes (id int);
    table bundles (id int, theme int);
    rule clear on delete of themes { delete bundles where theme = old.id; }
    begin;
    insert themes (id = 1);
    insert bundles (id = 1, theme = 1);
    insert bundles (id = 2, theme = 1);
    commit;
    ann: begin;
    ann: delete themes;
    delete bundles where id = 2;
    ann: commit or retry;
    `

  output = `
    committed as #1
      1. insert themes (id = 1)
      2. insert bundles (id = 1, theme = 1)
      3. insert bundles (id = 2, theme = 1)
    committed as #2
      1. delete bundles (id = 2, theme = 1)
    ann: retrying: rule clear relied on bundles where theme = 1, but bundles 2 has since changed
    ann: committed as #3
      1. delete themes (id = 1)
      round 1: clear, because of 1
        2. delete bundles (id = 1, theme = 1)
    `

  expect_first_run(script, 0, output, "run db --changes 1")
}

test "rules that don't settle on stale data are retried once" with scenarios {
  script = `
    table goals (id int, n int);
    table t (id int, n int);
    insert goals (id = 1, n = 9);
    insert goals (id = 2, n = 9);
    rule climb on insert, update of t when exists(goals where id = new.id and n > new.n) { update t set n = (n + 1) where id = new.id; }
    ann: begin;
    ann: insert t (id = 1, n = 0);
    bob: begin;
    bob: insert t (id = 2, n = 0);
    update goals set n = 1 where id = 1;
    update goals set n = 8 where id = 2;
    ann: commit or retry;
    bob: commit or retry;
    `

  output = `
    committed as #1
      1. insert goals (id = 1, n = 9)
    committed as #2
      1. insert goals (id = 2, n = 9)
    committed as #3
      1. update goals 1: n 9 -> 1
    committed as #4
      1. update goals 2: n 9 -> 8
    ann: retrying: rule climb relied on goals where id = 1 and n > 0, but goals 1 has since changed
    ann: committed as #5
      1. insert t (id = 1, n = 0)
      round 1: climb, because of 1
        2. update t 1: n 0 -> 1
    bob: retrying: rule climb relied on goals where id = 2 and n > 0, but goals 2 has since changed
    bob: discarded: the rules didn't settle in 1 round
      1. insert t (id = 2, n = 0)
      round 1: climb, because of 1
        2. update t 2: n 0 -> 1
      round 2: climb, because of 2
        3. update t 2: n 1 -> 2
    `

  expect_first_run(script, 1, output, "run db --rounds 1")
}

test "a retry is discarded if a select is out of date" with scenarios {
  script = `
    table items (name text, stock int);
    insert items (name = "pen", stock = 3);
    bob: begin;
    bob: select items where name = "pen";
    ann: update items set stock = (stock - 3) where name = "pen";
    bob: update items set stock = 2 where name = "pen";
    bob: commit or retry;
    bob: select items;
    `

  output = `
    committed as #1
      1. insert items (name = "pen", stock = 3)
    bob: 1 row in items
      (name = "pen", stock = 3)
    ann: committed as #2
      1. update items "pen": stock 3 -> 0
    bob: retrying: the session relied on items where name = "pen", but items "pen" has since changed
    bob: discarded: a select of items no longer shows the same rows
    bob: 1 row in items
      (name = "pen", stock = 0)
    `

  expect_first_run(script, 1, output)
}

test "a retry repeats a select that found nothing, or showed its own edits" with scenarios {
  script = `
    table items (name text, stock int);
    table recalls (item text);
    insert items (name = "pen", stock = 9);
    bob: begin;
    bob: update items set stock = (stock - 1) where name = "pen";
    bob: select recalls where item = "pen";
    cy: begin;
    cy: update items set stock = 20 where name = "pen";
    cy: select items where name = "pen";
    cy: update items set stock = (stock - 1) where name = "pen";
    ann: update items set stock = (stock - 2) where name = "pen";
    ann: insert recalls (item = "pen");
    bob: commit or retry;
    cy: commit or retry;
    `

  output = `
    committed as #1
      1. insert items (name = "pen", stock = 9)
    bob: 0 rows in recalls
    cy: 1 row in items
      (name = "pen", stock = 20)
    ann: committed as #2
      1. update items "pen": stock 9 -> 7
    ann: committed as #3
      1. insert recalls (item = "pen")
    bob: retrying: the session relied on items where name = "pen", but items "pen" has since changed
    bob: discarded: a select of recalls no longer shows the same rows
    cy: retrying: the session relied on items where name = "pen", but items "pen" has since changed
    cy: committed as #4
      1. update items "pen": stock 7 -> 19
    `

  expect_first_run(script, 1, output)
}

test "a retry doesn't edit another's row by a key that a select showed" with scenarios {
  script = `
    table orders (id int, buyer text, item text);
    bob: begin;
    bob: insert orders (id = (count(orders) + 1), buyer = "bob", item = "pen");
    bob: select orders where buyer = "bob";
    bob: update orders set item = "ink" where id = 1;
    ann: insert orders (id = (count(orders) + 1), buyer = "ann", item = "pen");
    bob: commit or retry;
    select orders;
    `

  output = `
    bob: 1 row in orders
      (id = 1, buyer = "bob", item = "pen")
    ann: committed as #1
      1. insert orders (id = 1, buyer = "ann", item = "pen")
    bob: retrying: the session relied on all of orders, but orders 1 has since changed
    bob: discarded: a select of orders no longer shows the same rows
    1 row in orders
      (id = 1, buyer = "ann", item = "pen")
    `

  expect_first_run(script, 1, output)
}

test "a retry edits another's row by a key that was guessed and never selected" with scenarios {
  script = `
    table orders (id int, buyer text, item text);
    bob: begin;
    bob: insert orders (id = count(orders) + 1, buyer = "bob", item = "pen");
    bob: update orders set item = "ink" where id = 1;
    ann: insert orders (id = count(orders) + 1, buyer = "ann", item = "pen");
    bob: commit or retry;
    `

  output = `
    ann: committed as #1
      1. insert orders (id = 1, buyer = "ann", item = "pen")
    bob: retrying: the session relied on all of orders, but orders 1 has since changed
    bob: committed as #2
      1. update orders 1: item "pen" -> "ink"
      2. insert orders (id = 2, buyer = "bob", item = "pen")
    `

  expect_first_run(script, 0, output)
}

test "a select whose sum overflows in a retry fails as an action does" with scenarios {
  script = `
    table t (id int);
    ann: begin;
    ann: select t where id < 9223372036854775807 + count(t);
    ann: insert t (id = 2);
    insert t (id = 1);
    ann: commit or retry;
    ann: select t;
    `

  output = `
    ann: 0 rows in t
    committed as #1
      1. insert t (id = 1)
    ann: retrying: the session relied on all of t, but t 1 has since changed
    ann: discarded: a sum doesn't fit in 64 bits
    ann: 1 row in t
      (id = 1)
    `

  expect_first_run(script, 1, output)
}
