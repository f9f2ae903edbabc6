// The scripts in examples/, which README.md shows.
import server/scenarios { run_command }
import /src/main { expect_run, with_marketplace }

const race: Str = embed "../../examples/race.txt"

test "a theme and its bundle are hidden when its last supported release goes" with scenarios {
  output = `
    committed as #2
      1. update releases 1: supported true -> false
      2. update releases 2: supported true -> false
      round 1: hide_theme, because of 1
        3. update themes "aurora": hidden false -> true
      round 1: hide_bundles, because of 3
        4. update bundles "starter": hidden false -> true
    `

  with_marketplace(() => expect_run("update releases set supported = false;", 0, output))
}

test "a rule's read loses a race, and the retry hides the theme and its bundle" with scenarios {
  output = `
    ann: committed as #2
      1. delete releases (id = 1, theme = "aurora", supported = true)
    bob: retrying: rule hide_theme relied on releases where theme = "aurora" and supported = true, but releases 1 has since changed
    bob: committed as #3
      1. update releases 2: supported true -> false
      round 1: hide_theme, because of 1
        2. update themes "aurora": hidden false -> true
      round 1: hide_bundles, because of 2
        3. update bundles "starter": hidden false -> true
    `

  with_marketplace(() => {
    expect_run(race, 0, output)
    expect_run("select bundles;", 0, "1 row in bundles\n  (id = \"starter\", hidden = true)")
  })
}

test "a plain commit that loses a race has to be sent again" with scenarios {
  script = `
    ann: begin;
    bob: begin;
    ann: delete releases where id = 1;
    bob: update releases set supported = false where id = 2;
    ann: commit;
    bob: commit;
    bob: update releases set supported = false where id = 2;
    `

  output = `
    ann: committed as #2
      1. delete releases (id = 1, theme = "aurora", supported = true)
    bob: discarded: rule hide_theme relied on releases where theme = "aurora" and supported = true, but releases 1 has since changed
      1. update releases 2: supported true -> false
    bob: committed as #3
      1. update releases 2: supported true -> false
      round 1: hide_theme, because of 1
        2. update themes "aurora": hidden false -> true
      round 1: hide_bundles, because of 2
        3. update bundles "starter": hidden false -> true
    `

  with_marketplace(() => {
    expect_run(script, 1, output)
    expect_run("select bundles;", 0, "1 row in bundles\n  (id = \"starter\", hidden = true)")
  })
}

test "the marketplace refuses a missing theme, and a bundle that shows a hidden one"
    with scenarios {
  (mistake, check) = each(
    (`insert releases (id = 3, theme = "aurroa", supported = true);`, "has_theme"),
    ("delete themes;", "lists_theme"),
    ("update bundles set hidden = false;", "stays_hidden"),
  )

  with_marketplace(() => {
    expect run_command("run db", input: "delete releases;").exit_code == 0
    before = run_command("dump db")
    refused = run_command("run db", input: mistake)
    expect refused.exit_code == 1 and refused.stdout.starts_with("discarded: check {check} fails")
    expect run_command("dump db") == before
  })
}
