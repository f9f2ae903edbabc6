// Defining and dropping checks, and how they judge a commit.
import server/scenarios { CommandResult, run_command }
import /src/main {
  expect_first_run, expect_run, with_empty_database, with_marketplace, with_no_database,
}

test "a check judges a whole transaction, on all that's committed by then" with scenarios {
  first_script = `
    table themes (id text);
    table releases (id int, theme text);
    check has_theme on releases: exists(themes where id = row.theme);
    insert releases (id = 9, theme = "aurroa");
    begin;
    insert releases (id = 2, theme = "aurora");
    insert releases (id = 1, theme = "aurora");
    insert themes (id = "aurora");
    commit;
    delete themes;
    select themes;
    `

  first_output = `
    discarded: check has_theme fails for 1 row in releases
      (id = 9, theme = "aurroa")
      1. insert releases (id = 9, theme = "aurroa")
    committed as #1
      1. insert themes (id = "aurora")
      2. insert releases (id = 1, theme = "aurora")
      3. insert releases (id = 2, theme = "aurora")
    discarded: check has_theme fails for 2 rows in releases
      (id = 1, theme = "aurora")
      (id = 2, theme = "aurora")
      1. delete themes (id = "aurora")
    1 row in themes
      (id = "aurora")
    `

  second_script = `
    insert themes (id = "dusk");
    ann: begin;
    bob: begin;
    ann: delete themes where id = "dusk";
    bob: insert releases (id = 3, theme = "dusk");
    bob: commit;
    ann: commit;
    bob: begin;
    cy: begin;
    bob: insert releases (id = 4, theme = "noon");
    cy: insert releases (id = 4, theme = "nowhere");
    insert themes (id = "noon");
    bob: commit;
    cy: commit;
    `

  second_output = `
    committed as #2
      1. insert themes (id = "dusk")
    bob: committed as #3
      1. insert releases (id = 3, theme = "dusk")
    ann: discarded: check has_theme fails for 1 row in releases
      (id = 3, theme = "dusk")
      1. delete themes (id = "dusk")
    committed as #4
      1. insert themes (id = "noon")
    bob: committed as #5
      1. insert releases (id = 4, theme = "noon")
    cy: discarded: the session relied on releases where id = 4, but releases 4 has since changed
      1. insert releases (id = 4, theme = "nowhere")
    `

  with_empty_database(() => {
    expect_run(first_script, 1, first_output)
    expect_run(second_script, 1, second_output)
  })
}

test "a rule may break or repair a check, and checks are dumped after rules" with scenarios {
  script = `
    table items (name text, stock int);
    table orders (id int, item text);
    check in_stock on items: row.stock >= 0;
    check has_item on orders: exists(items where name = row.item);
    rule take on insert of orders { update items set stock = stock - 1 where name = new.item; }
    rule has_item on delete of items { delete orders where item = old.name; }
    insert items (name = "pen", stock = 1);
    insert orders (id = 1, item = "pen");
    insert orders (id = 2, item = "pen");
    delete items where name = "pen";
    insert items (name = "ink", stock = 0);
    `

  output = `
    committed as #1
      1. insert items (name = "pen", stock = 1)
    committed as #2
      1. insert orders (id = 1, item = "pen")
      round 1: take, because of 1
        2. update items "pen": stock 1 -> 0
    discarded: check in_stock fails for 1 row in items
      (name = "pen", stock = -1)
      1. insert orders (id = 2, item = "pen")
      round 1: take, because of 1
        2. update items "pen": stock 0 -> -1
    committed as #3
      1. delete items (name = "pen", stock = 0)
      round 1: has_item, because of 1
        2. delete orders (id = 1, item = "pen")
    committed as #4
      1. insert items (name = "ink", stock = 0)
    `

  dumped = `
    table items (name text, stock int);
    table orders (id int, item text);
    begin;
    insert items (name = "ink", stock = 0);
    commit;
    rule has_item on delete of items { delete orders where item = old.name; }
    rule take on insert of orders { update items set stock = stock - 1 where name = new.item; }
    check has_item on orders: exists(items where name = row.item);
    check in_stock on items: row.stock >= 0;
    `

  with_empty_database(() => {
    expect_run(script, 1, output)
    expect run_command("dump db") == CommandResult { exit_code: 0, stdout: "{dumped}\n" }
  })
}

test "an overflow fails a row, and only the first failing check by name is reported"
    with scenarios {
  script = `
    table caps (id int, top int);
    table prices (id int, cents int);
    check with_fee on prices: row.cents + 30 > 0;
    check under_cap on caps: not exists(prices where cents > row.top);
    insert prices (id = 1, cents = 9223372036854775807);
    insert caps (id = 1, top = 500);
    insert prices (id = 1, cents = 9223372036854775807);
    insert prices (id = 1, cents = 500);
    `

  output = `
    discarded: check with_fee fails for 1 row in prices
      (id = 1, cents = 9223372036854775807)
      1. insert prices (id = 1, cents = 9223372036854775807)
    committed as #1
      1. insert caps (id = 1, top = 500)
    discarded: check under_cap fails for 1 row in caps
      (id = 1, top = 500)
      1. insert prices (id = 1, cents = 9223372036854775807)
    committed as #2
      1. insert prices (id = 1, cents = 500)
    `

  expect_first_run(script, 1, output)
}

test "a sum only fails a row if it's reached" with scenarios {
  sum = "row.id + 9223372036854775807"
  (condition, exit_code) = each(
    ("true or {sum} > 0", 0),
    ("not (false and {sum} > 0)", 0),
    ("{sum} > 0 or true", 1),
    ("not exists(releases where id = {sum})", 1),
  )

  with_marketplace(() => {
    expect run_command("run db", input: "check c on releases: {condition};").exit_code == exit_code
  })
}

test "a refused check counts all of its failing rows, and shows the first 20" with scenarios {
  (size, count) = each((22, "21 rows"), (1001, "1,000 rows"))
  inserts = List.filled_by(size, at => "insert seats (id = {at + 1})")
  script = """
    table seats (id int);
    begin; {inserts.reversed().join("; ")}; commit;
    check first on seats: row.id = 1;
    """

  output = """
    committed as #1
    {List.filled_by(size, at => "  {at + 1}. {inserts[at]}").join("\n")}
    refused: check first fails for {count} in seats
    {List.filled_by(20, at => "  (id = {at + 2})").join("\n")}
    """

  expect_first_run(script, 1, output)
}

test "a refused check leaves the earlier one, and dropping it does nothing" with scenarios {
  script = `
    table t (id int);
    insert t (id = 1);
    check b on t: row.id > 0;
    check b on t: row.id > 1;
    check c on t: false;
    drop check c;
    check a on t :  row.id<5 ;
    rule b on delete of t {}
    drop rule b;
    `

  dumped = `
    table t (id int);
    begin;
    insert t (id = 1);
    commit;
    check a on t :  row.id<5 ;
    check b on t: row.id > 0;

    `

  with_no_database(() => {
    expect run_command("run db", input: script).exit_code == 1
    expect run_command("dump db").stdout == dumped
    expect run_command("run restored", input: dumped).exit_code == 0
    expect run_command("dump restored").stdout == dumped
  })
}

test "a check that wasn't replaced judges commits until it's dropped" with scenarios {
  script = `
    table tags (id int, name text);
    begin;
    insert tags (id = 1, name = "dark");
    insert tags (id = 2, name = "dark");
    commit;
    check few on tags: count(tags where name = row.name) <= 2;
    check few on tags: count(tags where name = row.name) = 1;
    insert tags (id = 3, name = "dark");
    check low on tags: row.id < 2;
    drop check low;
    drop check few;
    insert tags (id = 3, name = "dark");
    `

  output = `
    committed as #1
      1. insert tags (id = 1, name = "dark")
      2. insert tags (id = 2, name = "dark")
    refused: check few fails for 2 rows in tags
      (id = 1, name = "dark")
      (id = 2, name = "dark")
    discarded: check few fails for 3 rows in tags
      (id = 1, name = "dark")
      (id = 2, name = "dark")
      (id = 3, name = "dark")
      1. insert tags (id = 3, name = "dark")
    refused: check low fails for 1 row in tags
      (id = 2, name = "dark")
    committed as #2
      1. insert tags (id = 3, name = "dark")
    `

  expect_first_run(script, 1, output)
}

test "the word check can be a name and a label" with scenarios {
  script = `
    table check (check int);
    rule check on delete of check { for check in check where check = old.check {} }
    check check on check: exists(check where check = row.check);
    check: insert check (check = 1);
    drop check check;
    `

  expect_first_run(script, 0, "check: committed as #1\n  1. insert check (check = 1)")
}
