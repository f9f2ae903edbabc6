// When rules fire, what each firing sees, and the chain of causes that's printed.
import server/scenarios
import /src/main { expect_first_run, expect_run, with_empty_database, expect_run, with_marketplace }

test "rules fire on net changes, by priority and name, until they're replaced" with scenarios {
  first_script = `
    table t (id int, n int);
    table log (id int, what text);
    insert t (id = 1, n = 1);
    rule on_insert on insert of t { insert log (id = count(log) + 1, what = "insert"); }
    rule on_update on update of t { insert log (id = count(log) + 1, what = "update"); }
    rule on_delete on delete of t { insert log (id = count(log) + 1, what = "delete"); }
    begin;
    insert t (id = 2, n = 0);
    delete t where id = 2;
    update t set n = 5;
    update t set n = 1;
    commit;
    begin;
    delete t where id = 1;
    insert t (id = 1, n = 7);
    commit;
    `

  first_output = `
    committed as #1
      1. insert t (id = 1, n = 1)
    committed with no net changes
    committed as #2
      1. update t 1: n 1 -> 7
      round 1: on_update, because of 1
        2. insert log (id = 1, what = "update")
    `

  second_script = `
    drop rule on_delete;
    rule on_insert priority -1 on insert of t { insert log (id = count(log) + 1, what = "last"); }
    rule b on insert of t { update t set n = n + 1 where id = new.id; }
    rule a on insert of t { insert log (id = count(log) + 1, what = "first"); }
    begin;
    insert t (id = 3, n = 0);
    delete t where id = 1;
    commit;
    `

  second_output = `
    committed as #3
      1. delete t (id = 1, n = 7)
      2. insert t (id = 3, n = 0)
      round 1: a, because of 2
        3. insert log (id = 2, what = "first")
      round 1: b, because of 2
        4. update t 3: n 0 -> 1
      round 1: on_insert, because of 2, 4
        5. insert log (id = 3, what = "last")
    `

  with_empty_database(() => {
    expect_run(first_script, 0, first_output)
    expect_run(second_script, 0, second_output)
  })
}

test "every row that a loop changes is given a cause, and fires the next rule" with scenarios {
  script = `
    table t (id int);
    table log (id int);
    rule fill on delete of members { for each in releases { insert t (id = each.id); } }
    rule note on insert of t { insert log (id = new.id); }
    delete members;
    `

  output = `
    committed as #2
      1. delete members (id = 1, bundle = "starter", theme = "aurora")
      round 1: fill, because of 1
        2. insert t (id = 1)
        3. insert t (id = 2)
      round 1: note, because of 2
        4. insert log (id = 1)
      round 1: note, because of 3
        5. insert log (id = 2)
    `

  with_marketplace(() => expect_run(script, 0, output))
}

test "rows are fired on and printed in the order of their keys" with scenarios {
  script = `
    table names (name text);
    table turns (turn int, name text);
    rule number on insert of names { insert turns (turn = count(turns), name = new.name); }
    if true { insert names (name = "b"); insert names (name = "ab"); insert names (name = ""); }
    select names;
    `

  output = `
    committed as #2
      1. insert names (name = "")
      2. insert names (name = "ab")
      3. insert names (name = "b")
      round 1: number, because of 1
        4. insert turns (turn = 0, name = "")
      round 1: number, because of 2
        5. insert turns (turn = 1, name = "ab")
      round 1: number, because of 3
        6. insert turns (turn = 2, name = "b")
    3 rows in names
      (name = "")
      (name = "ab")
      (name = "b")
    `

  with_marketplace(() => expect_run(script, 0, output))
}

test "a rule that deletes duplicates keeps the first of two new ones" with scenarios {
  script = `
    table tags (id int, name text);
    table gone (id int);
    rule unique_name priority 1 on insert of tags { delete tags where name = new.name and id != new.id; }
    rule note_gone on delete of tags { insert gone (id = old.id); }
    begin;
    insert tags (id = 1, name = "dark");
    insert tags (id = 2, name = "dark");
    commit;
    select tags;
    `

  output = `
    committed as #1
      1. insert tags (id = 1, name = "dark")
      2. insert tags (id = 2, name = "dark")
      round 1: unique_name, because of 1
        3. delete tags (id = 2, name = "dark")
    1 row in tags
      (id = 1, name = "dark")
    `

  expect_first_run(script, 0, output)
}

test "of two new releases that are marked current, one stays so" with scenarios {
  script = `
    table releases (id int, current bool);
    rule one_current on insert, update of releases when new.current {
      update releases set current = false where id != new.id;
    }
    begin;
    insert releases (id = 1, current = true);
    insert releases (id = 2, current = true);
    commit;
    select releases;
    `

  output = `
    committed as #1
      1. insert releases (id = 1, current = true)
      2. insert releases (id = 2, current = true)
      round 1: one_current, because of 1
        3. update releases 2: current true -> false
    2 rows in releases
      (id = 1, current = true)
      (id = 2, current = false)
    `

  expect_first_run(script, 0, output)
}

test "a firing takes in what its rule did to the row earlier in the turn" with scenarios {
  script = `
    table tanks (id int, level int);
    begin;
    insert tanks (id = 1, level = 0);
    insert tanks (id = 2, level = 0);
    insert tanks (id = 3, level = 0);
    commit;
    rule pass_on on update of tanks {
      update tanks set level = level + new.level - old.level where id = new.id + 1;
    }
    update tanks set level = 5 where id < 3;
    `

  output = `
    committed as #1
      1. insert tanks (id = 1, level = 0)
      2. insert tanks (id = 2, level = 0)
      3. insert tanks (id = 3, level = 0)
    committed as #2
      1. update tanks 1: level 0 -> 5
      2. update tanks 2: level 0 -> 5
      round 1: pass_on, because of 1
        3. update tanks 2: level 5 -> 10
      round 1: pass_on, because of 2, 3
        4. update tanks 3: level 0 -> 10
    `

  expect_first_run(script, 0, output)
}

test "a rule isn't shown the delete of a row that it never saw" with scenarios {
  script = `
    table tags (id int, name text);
    table seen (id int, tag int);
    rule tidy on insert, delete of tags {
      insert seen (id = count(seen) + 1, tag = row.id);
      delete tags where name = row.name and id > row.id;
    }
    begin;
    insert tags (id = 1, name = "dark");
    insert tags (id = 2, name = "dark");
    insert tags (id = 3, name = "light");
    commit;
    `

  output = `
    committed as #1
      1. insert tags (id = 1, name = "dark")
      2. insert tags (id = 2, name = "dark")
      3. insert tags (id = 3, name = "light")
      round 1: tidy, because of 1
        4. insert seen (id = 1, tag = 1)
        5. delete tags (id = 2, name = "dark")
      round 1: tidy, because of 3
        6. insert seen (id = 2, tag = 3)
    `

  expect_first_run(script, 0, output)
}

test "a rule's fault is enough to exit with 1" with scenarios {
  script = `
    rule again on insert of bundles { insert bundles (id = new.id, hidden = true); }
    insert bundles (id = "b", hidden = false);
    `

  output = `
    discarded: rule again failed on bundles "b": bundles "b" already exists
      1. insert bundles (id = "b", hidden = false)
    `

  with_marketplace(() => expect_run(script, 1, output))
}
