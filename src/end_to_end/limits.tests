// The limits on rounds, changes and nesting.
import server/scenarios { run_command }
import /src/main { expect_first_run, with_marketplace }

test "rules get 100 rounds by default" with scenarios {
  depth = each(100, 101)
  script = """
    table t (id int);
    rule next on insert of t when new.id < {depth} \{ insert t (id = new.id + 1); }
    insert t (id = 0);
    """

  verdict: Str = if depth == 100 { "committed as #2" } else { "didn't settle in 100 rounds" }
  with_marketplace(() => {
    expect run_command("run db", input: script).stdout.contains(verdict)
  })
}

test "the round limit can be chosen, and discards all that the rules did" with scenarios {
  script = `
    table t (id int);
    rule next on insert of t when new.id < 3 { insert t (id = new.id + 1); }
    insert t (id = 0);
    select t;
    `

  with_marketplace(() => {
    refused = run_command("run db --rounds 2", input: script)
    expect refused.exit_code == 1 and refused.stdout.ends_with("0 rows in t\n")
    accepted = run_command("run db --rounds 3", input: script)
    expect accepted.exit_code == 0 and accepted.stdout.contains("4 rows in t\n")
    expect run_command("run db --rounds 0").exit_code == 2
  })
}

test "the change that's one too many fails its rule, and the script goes on" with scenarios {
  script = `
    table themes (id int, hidden bool);
    table bundles (id int, theme int, hidden bool);
    begin;
    insert themes (id = 1, hidden = false);
    insert themes (id = 2, hidden = false);
    insert bundles (id = 1, theme = 1, hidden = false);
    insert bundles (id = 2, theme = 2, hidden = false);
    insert bundles (id = 3, theme = 2, hidden = false);
    insert bundles (id = 4, theme = 2, hidden = true);
    commit;
    rule hide on update of themes { update bundles set hidden = true where theme = new.id; }
    update themes set hidden = true;
    update themes set hidden = true where id = 2;
    update themes set hidden = true where id = 1;
    `

  output = `
    committed as #1
      1. insert themes (id = 1, hidden = false)
      2. insert themes (id = 2, hidden = false)
      3. insert bundles (id = 1, theme = 1, hidden = false)
      4. insert bundles (id = 2, theme = 2, hidden = false)
      5. insert bundles (id = 3, theme = 2, hidden = false)
      6. insert bundles (id = 4, theme = 2, hidden = true)
    discarded: rule hide failed on themes 2: the rules made more than 2 changes
      1. update themes 1: hidden false -> true
      2. update themes 2: hidden false -> true
      round 1: hide, because of 1
        3. update bundles 1: hidden false -> true
    committed as #2
      1. update themes 2: hidden false -> true
      round 1: hide, because of 1
        2. update bundles 2: hidden false -> true
        3. update bundles 3: hidden false -> true
    committed as #3
      1. update themes 1: hidden false -> true
      round 1: hide, because of 1
        2. update bundles 1: hidden false -> true
    `

  expect_first_run(script, 1, output, "run db --changes 2")
}

test "a runaway rule leaves the other sessions alone" with scenarios {
  script = `
    table t (id int);
    rule next on insert of t when new.id > 0 { insert t (id = new.id + 1); }
    ann: begin;
    ann: insert t (id = 0);
    bob: insert t (id = 1);
    ann: commit;
    select t;
    `

  output = `
    bob: discarded: rule next failed on t 2: the rules made more than 1 change
      1. insert t (id = 1)
      round 1: next, because of 1
        2. insert t (id = 2)
    ann: committed as #1
      1. insert t (id = 0)
    1 row in t
      (id = 0)
    `

  expect_first_run(script, 1, output, "run db --changes 1")
}

test "the limit on changes is at least 1" with scenarios {
  with_marketplace(() => {
    expect run_command("run db --changes {each("0", "-1", "many")}").exit_code == 2
  })
}

// The delete is `actions` deep, and its value is `values` deep.
fn nested_rule(actions: Int, values: Int) -> Text {
  delete = "delete bundles where hidden = {"(".repeat(values - 1)}false{")".repeat(values - 1)};"
  "rule r on delete of members {"\{ if true ".repeat(actions - 1)}\{ {delete} {"}".repeat(actions)}"
}

test "a rule that's nested to the limit is read back and fired" with scenarios {
  with_marketplace(() => {
    expect run_command("run db", input: nested_rule(201, 1)).exit_code == 2
    expect run_command("run db", input: nested_rule(1, 201)).exit_code == 2
    expect run_command("run db", input: nested_rule(200, 200)).exit_code == 0
    expect run_command("run db", input: "delete members;").stdout.contains("2. delete bundles")
  })
}
