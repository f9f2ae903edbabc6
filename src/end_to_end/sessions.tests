// What a session sees, what it relies on, and what's left of it after it fails.
import server/scenarios { run_command }
import /src/main { expect_first_run, expect_run, with_marketplace }

test "a session sees its snapshot and its own edits" with scenarios {
  script = `
    ann: begin;
    ann: delete releases where id = 1;
    delete releases where id = 2;
    ann: select releases;
    ann: rollback;
    ann: select releases;
    `

  output = `
    committed as #2
      1. delete releases (id = 2, theme = "aurora", supported = true)
    ann: 1 row in releases
      (id = 2, theme = "aurora", supported = true)
    ann: rolled back
    ann: 1 row in releases
      (id = 1, theme = "aurora", supported = true)
    `

  with_marketplace(() => expect_run(script, 0, output))
}

test "count and exists see the snapshot and the session's own edits" with scenarios {
  script = `
    table jobs (id int, state text);
    table tally (id int, total int, waiting int, busy bool);
    begin;
    insert jobs (id = 1, state = "new");
    insert jobs (id = 2, state = "new");
    insert jobs (id = 3, state = "new");
    commit;
    bob: begin;
    ann: begin;
    ann: delete jobs where id = 1;
    ann: update jobs set state = "done" where id = 2;
    ann: insert jobs (id = 4, state = "new");
    ann: insert jobs (id = 5, state = "new");
    ann: commit;
    bob: insert tally (id = 1, total = count(jobs), waiting = count(jobs where state = "new"), busy = exists(jobs where state = "new"));
    bob: delete jobs where id = 1;
    bob: insert jobs (id = 4, state = "done");
    bob: insert jobs (id = 6, state = "new");
    bob: delete jobs where id = 6;
    bob: update jobs set state = "done" where id = 3;
    bob: insert tally (id = 2, total = count(jobs), waiting = count(jobs where state = "new"), busy = exists(jobs where state = "new"));
    bob: delete jobs where id = 2;
    bob: insert tally (id = 3, total = count(jobs), waiting = count(jobs where state = "new"), busy = exists(jobs where state = "new"));
    bob: select tally;
    bob: rollback;
    insert tally (id = 4, total = count(jobs), waiting = count(jobs where state = "new"), busy = exists(jobs where state = "new"));
    `

  output = `
    committed as #1
      1. insert jobs (id = 1, state = "new")
      2. insert jobs (id = 2, state = "new")
      3. insert jobs (id = 3, state = "new")
    ann: committed as #2
      1. delete jobs (id = 1, state = "new")
      2. update jobs 2: state "new" -> "done"
      3. insert jobs (id = 4, state = "new")
      4. insert jobs (id = 5, state = "new")
    bob: 3 rows in tally
      (id = 1, total = 3, waiting = 3, busy = true)
      (id = 2, total = 3, waiting = 1, busy = true)
      (id = 3, total = 2, waiting = 0, busy = false)
    bob: rolled back
    committed as #3
      1. insert tally (id = 4, total = 4, waiting = 3, busy = true)
    `

  expect_first_run(script, 0, output)
}

test "every value in an update is worked out from the row as it was" with scenarios {
  script = `
    table t (id int, a int, b int);
    insert t (id = 1, a = 1, b = 2);
    update t set a = b, b = a;
    `

  with_marketplace(() => {
    expect run_command("run db", input: script).stdout.ends_with("t 1: a 1 -> 2, b 2 -> 1\n")
  })
}

test "a session that counted an empty table loses to an insert" with scenarios {
  script = `
    table t (id int, n int);
    table log (id int, n int);
    a: begin;
    a: insert log (id = 1, n = count(t));
    insert t (id = 1, n = 0);
    a: commit;
    select log;
    `

  output = `
    committed as #2
      1. insert t (id = 1, n = 0)
    a: discarded: the session relied on all of t, but t 1 has since changed
      1. insert log (id = 1, n = 0)
    0 rows in log
    `

  with_marketplace(() => expect_run(script, 1, output))
}

test "a select that found nothing is relied on until the commit" with scenarios {
  script = `
    ann: begin;
    ann: select themes where hidden = true;
    update themes set hidden = true;
    ann: delete releases where id = 1;
    ann: commit;
    `

  reason = `the session relied on themes where hidden = true, but themes "aurora" has since changed`
  with_marketplace(() => {
    refused = run_command("run db", input: script)
    expect refused.exit_code == 1 and refused.stdout.contains("ann: discarded: {reason}\n")
  })
}

test "a row that a rule didn't find is a conflict, unless it has gone again" with scenarios {
  script = `
    table themes (id text, hidden bool);
    table releases (id int, theme text);
    rule hide on delete of releases when not exists(releases where theme = old.theme) { update themes set hidden = true where id = old.theme; }
    begin;
    insert themes (id = "aurora", hidden = false);
    insert themes (id = "dusk", hidden = false);
    insert releases (id = 1, theme = "aurora");
    insert releases (id = 2, theme = "dusk");
    commit;
    ann: begin;
    ann: delete releases where id = 1;
    bob: begin;
    bob: delete releases where id = 2;
    cy: begin;
    cy: delete themes;
    insert releases (id = 3, theme = "aurora");
    insert releases (id = 4, theme = "dusk");
    delete releases where id = 4;
    ann: commit;
    bob: commit;
    select themes;
    `

  output = `
    committed as #1
      1. insert themes (id = "aurora", hidden = false)
      2. insert themes (id = "dusk", hidden = false)
      3. insert releases (id = 1, theme = "aurora")
      4. insert releases (id = 2, theme = "dusk")
    committed as #2
      1. insert releases (id = 3, theme = "aurora")
    committed as #3
      1. insert releases (id = 4, theme = "dusk")
    committed as #4
      1. delete releases (id = 4, theme = "dusk")
    ann: discarded: rule hide relied on releases where theme = "aurora", but releases 3 has since changed
      1. delete releases (id = 1, theme = "aurora")
      round 1: hide, because of 1
        2. update themes "aurora": hidden false -> true
    bob: committed as #5
      1. delete releases (id = 2, theme = "dusk")
      round 1: hide, because of 1
        2. update themes "dusk": hidden false -> true
    2 rows in themes
      (id = "aurora", hidden = false)
      (id = "dusk", hidden = true)
    cy: discarded: the script ended before its commit
    `

  expect_first_run(script, 1, output)
}

test "nothing is kept of a transaction that fails or is left open" with scenarios {
  script = `
    ann: begin;
    ann: delete members;
    ann: insert themes (id = "aurora", hidden = true);
    ann: delete members;
    ann: commit;
    ann: if true { delete members; insert themes (id = "aurora", hidden = true); }
    ann: select members where id = 9223372036854775807 + 1;
    ann: begin;
    ann: delete members;
    `

  output = `
    ann: discarded: themes "aurora" already exists
    ann: skipped, as the transaction was discarded
    ann: skipped, as the transaction was discarded
    ann: discarded: themes "aurora" already exists
    ann: discarded: a sum doesn't fit in 64 bits
    ann: discarded: the script ended before its commit
    `

  with_marketplace(() => {
    expect_run(script, 1, output)
    expect run_command("run db", input: "select members;").stdout.starts_with("1 row")
  })
}

test "a failed transaction is skipped up to its end, and no further" with scenarios {
  (label, ending) = (each("", "ann: "), each("commit", "commit or retry", "rollback"))
  script = """
    {label}begin;
    {label}insert themes (id = "aurora", hidden = true);
    {label}delete members;
    {label}{ending};
    {label}delete members;
    """

  output = """
    {label}discarded: themes "aurora" already exists
    {label}skipped, as the transaction was discarded
    {label}skipped, as the transaction was discarded
    {label}committed as #2
      1. delete members (id = 1, bundle = "starter", theme = "aurora")
    """

  with_marketplace(() => expect_run(script, 1, output))
}
