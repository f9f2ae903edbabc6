// Helpers for the tests in end_to_end/, which run the real main on a simulated machine.
import json
import random
import server/scenarios {
  CommandResult, check_all_or_nothing, check_concurrent, read_file_bytes, run_command, write_file,
}
import ./model { Ending, Trigger }
import ./scripts { Caller, Script, Step }

pub const marketplace: Str = embed "../examples/marketplace.txt"
const race: Str = embed "../examples/race.txt"

pub fn with_no_database(scene: fn()) { scenarios.run(main, autostart: false, scene) }

// The run that creates a database says so on standard error, which `expect_run` doesn't allow.
pub fn with_empty_database(scene: fn()) {
  with_no_database(() => {
    expect run_command("run db").exit_code == 0
    scene()
  })
}

// Runs a scene with the marketplace already in the folder db.
pub fn with_marketplace(scene: fn()) {
  scenarios.run(main, autostart: false, files: [("marketplace.txt", marketplace)], () => {
    expect run_command("run db marketplace.txt").exit_code == 0
    scene()
  })
}

pub fn expect_run(script: Str, exit_code: Int, output: Str) {
  expect run_command("run db", input: script) == CommandResult { exit_code, stdout: "{output}\n" }
}

// Runs a script where there's no database yet.
pub fn expect_first_run(script: Str, exit_code: Int, output: Str, command: Str = "run db") {
  with_no_database(() => {
    ran = run_command(command, input: script)
    expect (ran.exit_code, ran.stdout) == (exit_code, "{output}\n")
  })
}

// The script follows a line that would edit the marketplace if any of it ran.
pub fn expect_refused(script: [u8], message: Str) {
  expect run_command("run db", input: concat(["delete members;\n", script]))
    == CommandResult { exit_code: 2, stderr: "settle: {message}\n" }
}

test "a rule's read loses a race, and the retry hides the theme and its bundle" with scenarios {
  output = `
    ann: committed as #2
      1. delete releases (id = 1, theme = "aurora", supported = true)
    bob: retrying: rule hide_theme relied on releases where theme = "aurora" and supported = true, but releases 1 has since changed
    bob: committed as #3
      1. update releases 2: supported true -> false
      round 1: hide_theme, because of 1
        2. update themes "aurora": hidden false -> true
      round 1: hide_bundles, because of 2
        3. update bundles "starter": hidden false -> true
    `

  with_marketplace(() => {
    expect_run(race, 0, output)
    expect_run("select bundles;", 0, "1 row in bundles\n  (id = \"starter\", hidden = true)")
  })
}

test "a plain commit that loses a race has to be sent again" with scenarios {
  script = `
    ann: begin;
    bob: begin;
    ann: delete releases where id = 1;
    bob: update releases set supported = false where id = 2;
    ann: commit;
    bob: commit;
    bob: update releases set supported = false where id = 2;
    `

  output = `
    ann: committed as #2
      1. delete releases (id = 1, theme = "aurora", supported = true)
    bob: discarded: rule hide_theme relied on releases where theme = "aurora" and supported = true, but releases 1 has since changed
      1. update releases 2: supported true -> false
    bob: committed as #3
      1. update releases 2: supported true -> false
      round 1: hide_theme, because of 1
        2. update themes "aurora": hidden false -> true
      round 1: hide_bundles, because of 2
        3. update bundles "starter": hidden false -> true
    `

  with_marketplace(() => {
    expect_run(script, 1, output)
    expect_run("select bundles;", 0, "1 row in bundles\n  (id = \"starter\", hidden = true)")
  })
}

fn expect_as_modeled(script: Script) {
  with_no_database(() => {
    limits = "--rounds {scripts.round_limit} --changes {scripts.change_limit}"
    ran = run_command("run db {limits}", input: script.source)
    expect ran.exit_code == script.exit_code

    headings = ran.stdout.lines().filter(line => not line.starts_with(" "))
    expect headings.size == script.headings.size
    for at, line in headings {
      expect Caller.all.first_where(caller => line.starts_with(caller.label))
        == script.headings[at].caller
      expect line.contains(script.headings[at].words)
    }

    dumped = run_command("dump db").stdout
    expect dumped.lines().filter(line => line.starts_with("insert")).map(line => "{line}")
      == script.inserts()
  })
}

test "interleaved sessions print, store and exit as the model says" (
  rules: List<Trigger>,
  steps: List<(Caller, Step)>,
) with scenarios {
  expect_as_modeled(Script.new(rules.first_items(3), steps))
}

test "long scripts, which reach every ending, do as the model says" with scenarios {
  var rng = random.new(1)
  drawn = List.filled_by(20, _ => Script.random(edit rng))
  for words in [
    "skipped", "already exists", "didn't settle", "failed on", "more than", "relied on", "ended",
  ] {
    expect drawn.any(script => script.headings.any(heading => heading.words.contains(words)))
  }

  expect_as_modeled(drawn[each(0..drawn.size)])
}

test "long scripts that define and drop checks do as the model says" with scenarios {
  var rng = random.new(1)
  drawn = List.filled_by(20, _ => Script.random_with_checks(edit rng))
  for words in ["refused: check", "discarded: check", "relied on"] {
    expect drawn.any(script => script.headings.any(heading => heading.words.contains(words)))
  }

  expect_as_modeled(drawn[each(0..drawn.size)])
}

test "retries, which reach every ending but a conflict, do as the model says" with scenarios {
  var rng = random.new(1)
  drawn = List.filled_by(100, _ => Script.random_with_retries(edit rng))
  endings = drawn.flat_map(script => script.retry_endings())
  for words in [
    "committed as", "no net changes", "already exists", "didn't settle", "failed on", "more than",
    "discarded: check", "no longer shows",
  ] {
    expect endings.any(ending => ending.contains(words))
  }

  for first in [Ending.conflict, :fault, :too_many_changes, :unsettled] {
    expect drawn.any(script => script.retried.has(first))
  }

  expect not endings.any(ending => ending.contains("relied on"))
  expect_as_modeled(drawn[each(0..drawn.size)])
}

test "none of a script runs if it has a mistake" with scenarios {
  with_marketplace(() => {
    expect_refused("ann: comit;", "line 2, column 6: expected a command")
    expect_refused("begin; ann: commit;", "line 2, column 8: this session has no transaction open")
    expect_refused("begin; begin;", "line 2, column 8: this session already has a transaction open")
    expect_refused(
      "begin; drop rule hide_theme;",
      "line 2, column 8: tables and rules can't change while a transaction is open",
    )
    expect_refused("if {"(".repeat(999)}", "line 2, column 204: this is nested too deeply")
    expect_refused([0xff], "the script isn't UTF-8")
    expect run_command("run db x")
      == CommandResult { exit_code: 2, stderr: "settle: \"x\": no such file or folder\n" }
    expect run_command("run db", input: "select members;").stdout.starts_with("1 row")
  })
}

test "a mistyped folder isn't left as an empty database" with scenarios {
  with_no_database(() => {
    refused = run_command("run shpo", input: "select tags;\n")
    expect refused.exit_code == 2 and refused.stdout == "" and refused.stderr.contains("tags")
    dumped = run_command("dump shpo")
    expect dumped.exit_code == 3 and dumped.stdout == "" and dumped.stderr.contains("database")
  })
}

// A creation that's cut short can leave a database's files there, but empty.
type Place = nowhere | under_missing_folder | among_other_files | half_created | in_database

// Sets the place up, and returns its folder.
fn Place.prepare(self) -> Str {
  match self {
    :nowhere => {}
    :under_missing_folder => return "shops/db"
    :among_other_files => write_file("db/notes.txt", "not a database")
    :half_created => write_file("db/log.0", "")
    :in_database => expect run_command("run db", input: marketplace).exit_code == 0
  }

  "db"
}

fn names_on_disk() -> List<Text> {
  scenarios.main_host().edit_disk(disk => (disk.files.keys() + disk.folders.keys()).sorted())
}

// Each has what's added to the command line, and what's added to the script.
const mistakes: List<(Text, List<u8>)> = [
  ("", copy "select tags;".bytes),
  ("", copy "comit;".bytes),
  ("", copy "table left (id text);".bytes),
  ("", copy "cat: commit;".bytes),
  ("", [0xff]),
  (" --changes 0", []),
  (" missing.txt", []),
]

test "a refused run creates nothing, and the same run without its mistake has a database" (
  place: Place,
  mistake: Size,
  rules: List<Trigger>,
  steps: List<(Caller, Step)>,
) with scenarios {
  (arguments, ending) = mistakes[mistake % mistakes.size]
  source = Script.new(rules.first_items(3), steps).source
  with_no_database(() => {
    folder = place.prepare()
    (names, dumped) = (names_on_disk(), run_command("dump {folder}"))
    expect run_command("run {folder}{arguments}", input: concat([source, ending])).exit_code == 2
    expect names_on_disk() == names and run_command("dump {folder}") == dumped

    expect run_command("run {folder}", input: source).exit_code <= 1
    expect run_command("dump {folder}").stdout.contains("table left")
  })
}

test "a dump makes the same database again" (name: Text, number: Int) with scenarios {
  script = """
    table odd (name text, number int);
    insert odd (name = {json.quote(name)}, number = {number});
    rule clear on insert of odd \{ delete odd; }
    """

  with_marketplace(() => {
    expect run_command("run db", input: script).exit_code == 0
    dumped = run_command("dump db")
    expect dumped.stdout.contains("insert odd (name = {json.quote(name)}, number = {number});")
    expect run_command("run restored", input: dumped.stdout).exit_code == 0
    expect run_command("dump restored") == dumped
  })
}

test "a database that's missing can't be dumped" with scenarios {
  stderr = "settle: other: there is no database here, or it has lost log.0 or log.1\n"
  with_marketplace(() => {
    expect run_command("dump other") == CommandResult { exit_code: 3, stderr }
  })
}

test "a dump doesn't deny that there's a database if one of its files is missing" with scenarios {
  (kept, lost) = each(("log.0", "log.1"), ("log.1", "log.0"))
  with_marketplace(() => {
    write_file("copy/{kept}", read_file_bytes("db/{kept}") else panic("a log has two files"))
    refused = run_command("dump copy")
    expect refused.exit_code == 3 and refused.stderr.contains(lost)
  })
}

test "a script runs on a database that has lost only its older file" with scenarios {
  with_marketplace(() => {
    scenarios.remove_file("db/log.1")
    expect run_command("run db", input: "select members;").stdout.starts_with("1 row")
  })
}

test "a file isn't taken for a missing database" with scenarios {
  with_marketplace(() => {
    expect run_command("run marketplace.txt", input: "select members;").exit_code == 3
  })
}

test "whatever fails, a commit and its effects are stored together or not at all" with scenarios {
  with_marketplace(() => {
    check_all_or_nothing("run db", input: "delete releases;", reads: ["dump db"])
  })
}

test "whatever fails, a rule is replaced or left as it was" with scenarios {
  with_marketplace(() => {
    check_all_or_nothing("run db", input: `rule hide_theme on delete of themes {}`, reads: [
      "dump db",
    ])
  })
}

test "two runs at once act as if one ran after the other" with scenarios {
  with_marketplace(() => {
    check_concurrent(
      "run db",
      "run db",
      reads: ["dump db"],
      busy: ["another run is using this database"],
      first_input: "delete releases where id = 1;",
      second_input: "delete releases where id = 2;",
    )
  })
}

test "two runs that both find no database act as if one ran after the other" with scenarios {
  second_input = each("table b (id int); insert b (id = 2);", "table a (id text);", "select a;")
  with_no_database(() => {
    check_concurrent(
      "run db",
      "run db",
      reads: ["dump db"],
      busy: ["another run is using this database"],
      first_input: "table a (id int); insert a (id = 1);",
      second_input: second_input,
    )
  })
}

// The last one is large enough to be followed by a checkpoint, which moves the log to another file.
fn each_kind_of_write() -> Text {
  each(
    "delete releases;",
    "drop rule hide_theme;",
    "insert themes (id = \"{"x".repeat(4 << 20)}\", hidden = false);",
  )
}

test "a dump succeeds whatever a run writes while it reads" with scenarios {
  set_time_limit(120s)
  script = each_kind_of_write()
  with_marketplace(() => {
    check_concurrent("dump db", "run db", reads: ["dump db"], second_input: script)
  })
}

test "a dump succeeds however far a run has got with a write" with scenarios {
  set_time_limit(120s)
  script = each_kind_of_write()
  with_marketplace(() => {
    check_concurrent("run db", "dump db", reads: ["dump db"], first_input: script)
  })
}

test "a damaged database is refused, and left as it is" with scenarios {
  with_marketplace(() => {
    var log = read_file_bytes("db/log.0") else panic("the log begins in log.0")
    log[log.find_bytes("hide_theme") else panic("the log has the rule")] = 'H'
    write_file("db/log.0", log)

    refused = run_command("run db", input: "delete releases;")
    expect refused.exit_code == 3 and refused.stderr.contains("damaged")
    expect read_file_bytes("db/log.0") == log
  })
}

test "a commit that the disk refuses stops the script, and says why" with scenarios {
  script = "insert bundles (id = \"{"x".repeat(100_000)}\", hidden = true); delete members;"
  is_full = each(true, false)
  with_marketplace(() => {
    before = run_command("dump db")
    scenarios.main_host().edit_disk(disk => {
      if is_full { disk.free_bytes = 0 } else { disk.max_file_size = 50_000 }
    })

    refused = run_command("run db", input: script)
    expect refused.exit_code == 3 and refused.stdout == ""
    expect refused.stderr.contains(if is_full { "full" } else { "large" })
    expect run_command("dump db") == before
  })
}

test "a commit whose sync fails isn't reported as stored, or as lost" with scenarios {
  syncs_to_open = 3
  with_marketplace(() => {
    scenarios.main_host().edit_disk(disk => disk.syncs_before_failure = syncs_to_open)
    stopped = run_command("run db", input: "delete members;")
    expect stopped.exit_code == 3 and stopped.stdout == ""
    expect stopped.stderr.ends_with("the last change may or may not be stored\n")
  })
}

test "a refused check counts all of its failing rows, and shows the first 20" with scenarios {
  (size, count) = each((22, "21 rows"), (1001, "1,000 rows"))
  inserts = List.filled_by(size, at => "insert seats (id = {at + 1})")
  script = """
    table seats (id int);
    begin; {inserts.reversed().join("; ")}; commit;
    check first on seats: row.id = 1;
    """

  output = """
    committed as #1
    {List.filled_by(size, at => "  {at + 1}. {inserts[at]}").join("\n")}
    refused: check first fails for {count} in seats
    {List.filled_by(20, at => "  (id = {at + 2})").join("\n")}
    """

  expect_first_run(script, 1, output)
}

test "a refused check leaves the earlier one, and dropping it does nothing" with scenarios {
  script = `
    table t (id int);
    insert t (id = 1);
    check b on t: row.id > 0;
    check b on t: row.id > 1;
    check c on t: false;
    drop check c;
    check a on t :  row.id<5 ;
    rule b on delete of t {}
    drop rule b;
    `

  dumped = `
    table t (id int);
    begin;
    insert t (id = 1);
    commit;
    check a on t :  row.id<5 ;
    check b on t: row.id > 0;

    `

  with_no_database(() => {
    expect run_command("run db", input: script).exit_code == 1
    expect run_command("dump db").stdout == dumped
    expect run_command("run restored", input: dumped).exit_code == 0
    expect run_command("dump restored").stdout == dumped
  })
}

test "none of a script runs if one of its checks has a mistake" with scenarios {
  (mistake, message) = each(
    ("check grows on items: row.stock >= old.stock;", "there is no row old here"),
    ("rule c on delete of items \{} drop check c;", "there is no check c"),
    ("check c on items: false; drop check c; drop check c;", "there is no check c"),
    ("ann: begin; check c on items: true;", "checks can't change while a transaction is open"),
    ("check c on items: true; begin; drop check c;", "can't change while a transaction is open"),
    ("ann: check c on items: true;", "expected a command"),
  )

  script = """
    table items (name text, stock int);
    insert items (name = "pen", stock = 1);
    {mistake}
    """

  with_no_database(() => {
    refused = run_command("run db", input: script)
    expect refused.exit_code == 2 and refused.stdout == "" and refused.stderr.contains(message)
  })
}

test "the word check can be a name and a label" with scenarios {
  script = `
    table check (check int);
    rule check on delete of check { for check in check where check = old.check {} }
    check check on check: exists(check where check = row.check);
    check: insert check (check = 1);
    drop check check;
    `

  expect_first_run(script, 0, "check: committed as #1\n  1. insert check (check = 1)")
}

test "whatever fails, a check is replaced or dropped, or else left as it was" with scenarios {
  script = each("check c on releases: row.supported;", "drop check c;")
  with_marketplace(() => {
    expect run_command("run db", input: "check c on themes: true;").exit_code == 0

    // The log moves between its two files, so after a crash and a second run it may be in either.
    check_all_or_nothing("run db", input: script, reads: ["dump db"], ignored_files: [
      "db/log.0", "db/log.1",
    ])
  })
}

test "a check judges a whole transaction, on all that's committed by then" with scenarios {
  first_script = `
    table themes (id text);
    table releases (id int, theme text);
    check has_theme on releases: exists(themes where id = row.theme);
    insert releases (id = 9, theme = "aurroa");
    begin;
    insert releases (id = 2, theme = "aurora");
    insert releases (id = 1, theme = "aurora");
    insert themes (id = "aurora");
    commit;
    delete themes;
    select themes;
    `

  first_output = `
    discarded: check has_theme fails for 1 row in releases
      (id = 9, theme = "aurroa")
      1. insert releases (id = 9, theme = "aurroa")
    committed as #1
      1. insert themes (id = "aurora")
      2. insert releases (id = 1, theme = "aurora")
      3. insert releases (id = 2, theme = "aurora")
    discarded: check has_theme fails for 2 rows in releases
      (id = 1, theme = "aurora")
      (id = 2, theme = "aurora")
      1. delete themes (id = "aurora")
    1 row in themes
      (id = "aurora")
    `

  second_script = `
    insert themes (id = "dusk");
    ann: begin;
    bob: begin;
    ann: delete themes where id = "dusk";
    bob: insert releases (id = 3, theme = "dusk");
    bob: commit;
    ann: commit;
    bob: begin;
    cy: begin;
    bob: insert releases (id = 4, theme = "noon");
    cy: insert releases (id = 4, theme = "nowhere");
    insert themes (id = "noon");
    bob: commit;
    cy: commit;
    `

  second_output = `
    committed as #2
      1. insert themes (id = "dusk")
    bob: committed as #3
      1. insert releases (id = 3, theme = "dusk")
    ann: discarded: check has_theme fails for 1 row in releases
      (id = 3, theme = "dusk")
      1. delete themes (id = "dusk")
    committed as #4
      1. insert themes (id = "noon")
    bob: committed as #5
      1. insert releases (id = 4, theme = "noon")
    cy: discarded: the session relied on releases where id = 4, but releases 4 has since changed
      1. insert releases (id = 4, theme = "nowhere")
    `

  with_empty_database(() => {
    expect_run(first_script, 1, first_output)
    expect_run(second_script, 1, second_output)
  })
}

test "a rule may break or repair a check, and checks are dumped after rules" with scenarios {
  script = `
    table items (name text, stock int);
    table orders (id int, item text);
    check in_stock on items: row.stock >= 0;
    check has_item on orders: exists(items where name = row.item);
    rule take on insert of orders { update items set stock = stock - 1 where name = new.item; }
    rule has_item on delete of items { delete orders where item = old.name; }
    insert items (name = "pen", stock = 1);
    insert orders (id = 1, item = "pen");
    insert orders (id = 2, item = "pen");
    delete items where name = "pen";
    insert items (name = "ink", stock = 0);
    `

  output = `
    committed as #1
      1. insert items (name = "pen", stock = 1)
    committed as #2
      1. insert orders (id = 1, item = "pen")
      round 1: take, because of 1
        2. update items "pen": stock 1 -> 0
    discarded: check in_stock fails for 1 row in items
      (name = "pen", stock = -1)
      1. insert orders (id = 2, item = "pen")
      round 1: take, because of 1
        2. update items "pen": stock 0 -> -1
    committed as #3
      1. delete items (name = "pen", stock = 0)
      round 1: has_item, because of 1
        2. delete orders (id = 1, item = "pen")
    committed as #4
      1. insert items (name = "ink", stock = 0)
    `

  dumped = `
    table items (name text, stock int);
    table orders (id int, item text);
    begin;
    insert items (name = "ink", stock = 0);
    commit;
    rule has_item on delete of items { delete orders where item = old.name; }
    rule take on insert of orders { update items set stock = stock - 1 where name = new.item; }
    check has_item on orders: exists(items where name = row.item);
    check in_stock on items: row.stock >= 0;
    `

  with_empty_database(() => {
    expect_run(script, 1, output)
    expect run_command("dump db") == CommandResult { exit_code: 0, stdout: "{dumped}\n" }
  })
}

test "a check that wasn't replaced judges commits until it's dropped" with scenarios {
  script = `
    table tags (id int, name text);
    begin;
    insert tags (id = 1, name = "dark");
    insert tags (id = 2, name = "dark");
    commit;
    check few on tags: count(tags where name = row.name) <= 2;
    check few on tags: count(tags where name = row.name) = 1;
    insert tags (id = 3, name = "dark");
    check low on tags: row.id < 2;
    drop check low;
    drop check few;
    insert tags (id = 3, name = "dark");
    `

  output = `
    committed as #1
      1. insert tags (id = 1, name = "dark")
      2. insert tags (id = 2, name = "dark")
    refused: check few fails for 2 rows in tags
      (id = 1, name = "dark")
      (id = 2, name = "dark")
    discarded: check few fails for 3 rows in tags
      (id = 1, name = "dark")
      (id = 2, name = "dark")
      (id = 3, name = "dark")
      1. insert tags (id = 3, name = "dark")
    refused: check low fails for 1 row in tags
      (id = 2, name = "dark")
    committed as #2
      1. insert tags (id = 3, name = "dark")
    `

  expect_first_run(script, 1, output)
}

test "an overflow fails a row, and only the first failing check by name is reported"
    with scenarios {
  script = `
    table caps (id int, top int);
    table prices (id int, cents int);
    check with_fee on prices: row.cents + 30 > 0;
    check under_cap on caps: not exists(prices where cents > row.top);
    insert prices (id = 1, cents = 9223372036854775807);
    insert caps (id = 1, top = 500);
    insert prices (id = 1, cents = 9223372036854775807);
    insert prices (id = 1, cents = 500);
    `

  output = `
    discarded: check with_fee fails for 1 row in prices
      (id = 1, cents = 9223372036854775807)
      1. insert prices (id = 1, cents = 9223372036854775807)
    committed as #1
      1. insert caps (id = 1, top = 500)
    discarded: check under_cap fails for 1 row in caps
      (id = 1, top = 500)
      1. insert prices (id = 1, cents = 9223372036854775807)
    committed as #2
      1. insert prices (id = 1, cents = 500)
    `

  expect_first_run(script, 1, output)
}

test "a sum only fails a row if it's reached" with scenarios {
  sum = "row.id + 9223372036854775807"
  (condition, exit_code) = each(
    ("true or {sum} > 0", 0),
    ("not (false and {sum} > 0)", 0),
    ("{sum} > 0 or true", 1),
    ("not exists(releases where id = {sum})", 1),
  )

  with_marketplace(() => {
    expect run_command("run db", input: "check c on releases: {condition};").exit_code == exit_code
  })
}

test "the marketplace refuses a missing theme, and a bundle that shows a hidden one"
    with scenarios {
  (mistake, check) = each(
    (`insert releases (id = 3, theme = "aurroa", supported = true);`, "has_theme"),
    ("delete themes;", "lists_theme"),
    ("update bundles set hidden = false;", "stays_hidden"),
  )

  with_marketplace(() => {
    expect run_command("run db", input: "delete releases;").exit_code == 0
    before = run_command("dump db")
    refused = run_command("run db", input: mistake)
    expect refused.exit_code == 1 and refused.stdout.starts_with("discarded: check {check} fails")
    expect run_command("dump db") == before
  })
}

test "a retry runs the rules afresh" with scenarios {
  script = `
    table themes (id text, hidden bool);
    table releases (id int, theme text);
    rule hide_theme on delete of releases when not exists(releases where theme = old.theme) { update themes set hidden = true where id = old.theme; }
    begin;
    insert themes (id = "aurora", hidden = false);
    insert releases (id = 1, theme = "aurora");
    insert releases (id = 2, theme = "aurora");
    commit;
    ann: begin;
    bob: begin;
    ann: delete releases where id = 1;
    bob: delete releases where id = 2;
    ann: commit or retry;
    bob: commit or retry;
    select themes;
    `

  output = `
    committed as #1
      1. insert themes (id = "aurora", hidden = false)
      2. insert releases (id = 1, theme = "aurora")
      3. insert releases (id = 2, theme = "aurora")
    ann: committed as #2
      1. delete releases (id = 1, theme = "aurora")
    bob: retrying: rule hide_theme relied on releases where theme = "aurora", but releases 1 has since changed
    bob: committed as #3
      1. delete releases (id = 2, theme = "aurora")
      round 1: hide_theme, because of 1
        2. update themes "aurora": hidden false -> true
    1 row in themes
      (id = "aurora", hidden = true)
    `

  expect_first_run(script, 0, output)
}

test "a retry works out its values afresh, and a select prints only once" with scenarios {
  script = `
    table items (name text, stock int);
    table orders (id int, item text);
    insert items (name = "pen", stock = 5);
    insert items (name = "ink", stock = 9);
    ann: begin;
    bob: begin;
    bob: select items where name = "ink";
    bob: update items set stock = stock - 2 where name = "pen";
    bob: insert orders (id = count(orders) + 1, item = "pen");
    ann: update items set stock = stock - 1 where name = "pen";
    ann: insert orders (id = count(orders) + 1, item = "pen");
    ann: commit;
    bob: commit or retry;
    `

  output = `
    committed as #1
      1. insert items (name = "pen", stock = 5)
    committed as #2
      1. insert items (name = "ink", stock = 9)
    bob: 1 row in items
      (name = "ink", stock = 9)
    ann: committed as #3
      1. update items "pen": stock 5 -> 4
      2. insert orders (id = 1, item = "pen")
    bob: retrying: the session relied on items where name = "pen", but items "pen" has since changed
    bob: committed as #4
      1. update items "pen": stock 4 -> 2
      2. insert orders (id = 2, item = "pen")
    `

  expect_first_run(script, 0, output)
}

test "a retry may be discarded by a check or by an action, and is then over" with scenarios {
  script = `
    table items (name text, stock int);
    check in_stock on items: row.stock >= 0;
    insert items (name = "pen", stock = 1);
    bob: begin;
    cy: begin;
    bob: update items set stock = stock - 1 where name = "pen";
    cy: insert items (name = "cap", stock = 1);
    cy: insert items (name = "ink", stock = 7);
    update items set stock = 0;
    insert items (name = "ink", stock = 2);
    bob: commit or retry;
    cy: commit or retry;
    cy: select items;
    `

  output = `
    committed as #1
      1. insert items (name = "pen", stock = 1)
    committed as #2
      1. update items "pen": stock 1 -> 0
    committed as #3
      1. insert items (name = "ink", stock = 2)
    bob: retrying: the session relied on items where name = "pen", but items "pen" has since changed
    bob: discarded: check in_stock fails for 1 row in items
      (name = "pen", stock = -1)
      1. update items "pen": stock 0 -> -1
    cy: retrying: the session relied on items where name = "ink", but items "ink" has since changed
    cy: discarded: items "ink" already exists
    cy: 2 rows in items
      (name = "ink", stock = 2)
      (name = "pen", stock = 0)
    `

  expect_first_run(script, 1, output)
}

test "a retry works out its conditions and loops afresh" with scenarios {
  script = `
    table t (id int, n int);
    table u (id int);
    insert t (id = 1, n = 0);
    ann: begin;
    ann: if not exists(t where id = 2) { insert t (id = 2, n = 7); }
    begin;
    for each in t { insert u (id = each.id); }
    bob: insert t (id = 2, n = 5);
    ann: commit or retry;
    commit or retry;
    `

  output = `
    committed as #1
      1. insert t (id = 1, n = 0)
    bob: committed as #2
      1. insert t (id = 2, n = 5)
    ann: retrying: the session relied on t where id = 2, but t 2 has since changed
    ann: committed with no net changes
    retrying: the session relied on all of t, but t 2 has since changed
    committed as #3
      1. insert u (id = 1)
      2. insert u (id = 2)
    `

  expect_first_run(script, 0, output)
}

test "a failed check or action isn't retried, and nor is a plain commit" with scenarios {
  script = `
    table t (id int, n int);
    check small on t: row.n < 10;
    insert t (id = 1, n = 0);
    ann: begin;
    ann: insert t (id = 2, n = 10);
    ann: commit or retry;
    ann: begin;
    ann: insert t (id = 1, n = 1);
    ann: commit or retry;
    ann: begin;
    ann: update t set n = n + 1 where id = 1;
    update t set n = 3;
    ann: commit;
    ann: select t;
    `

  output = `
    committed as #1
      1. insert t (id = 1, n = 0)
    ann: discarded: check small fails for 1 row in t
      (id = 2, n = 10)
      1. insert t (id = 2, n = 10)
    ann: discarded: t 1 already exists
    ann: skipped, as the transaction was discarded
    committed as #2
      1. update t 1: n 0 -> 3
    ann: discarded: the session relied on t where id = 1, but t 1 has since changed
      1. update t 1: n 0 -> 1
    ann: 1 row in t
      (id = 1, n = 3)
    `

  expect_first_run(script, 1, output)
}

test "each try has its own limits, and the word retry can be a name and a label" with scenarios {
  script = `
    table retry (id int);
    table total (id int, n int);
    insert total (id = 0, n = 0);
    rule retry on insert of retry { update total set n = n + 1 where id = 0; }
    retry: begin;
    retry: insert retry (id = 9);
    retry: rollback;
    retry: begin;
    retry: insert retry (id = 1);
    insert retry (id = 2);
    retry: commit or retry;
    `

  output = `
    committed as #1
      1. insert total (id = 0, n = 0)
    retry: rolled back
    committed as #2
      1. insert retry (id = 2)
      round 1: retry, because of 1
        2. update total 0: n 0 -> 1
    retry: retrying: rule retry relied on total where id = 0, but total 0 has since changed
    retry: committed as #3
      1. insert retry (id = 1)
      round 1: retry, because of 1
        2. update total 0: n 1 -> 2
    `

  expect_first_run(script, 0, output, command: "run db --rounds 1 --changes 1")
}

test "a retry with no transaction open, or misspelled, is a mistake" with scenarios {
  with_marketplace(() => {
    not_open = "this session has no transaction open"
    expect_refused("ann: commit or retry;", "line 2, column 1: {not_open}")
    expect_refused("begin; commit or retry; commit;", "line 2, column 25: {not_open}")
    expect_refused("begin; commit or;", "line 2, column 17: expected retry")
    expect_refused("begin; commit or retrying;", "line 2, column 18: expected retry")
  })
}

test "a select whose sum overflows in a retry fails as an action does" with scenarios {
  script = `
    table t (id int);
    ann: begin;
    ann: select t where id < 9223372036854775807 + count(t);
    ann: insert t (id = 2);
    insert t (id = 1);
    ann: commit or retry;
    ann: select t;
    `

  output = `
    ann: 0 rows in t
    committed as #1
      1. insert t (id = 1)
    ann: retrying: the session relied on all of t, but t 1 has since changed
    ann: discarded: a sum doesn't fit in 64 bits
    ann: 1 row in t
      (id = 1)
    `

  expect_first_run(script, 1, output)
}

test "stale data is retried if a rule fails on it, but not if nothing was changed" with scenarios {
  script = `
    table t (id int);
    table log (id int);
    rule note on insert of t { insert log (id = new.id); }
    insert log (id = 1);
    ann: begin;
    bob: begin;
    ann: insert t (id = 1);
    bob: if not exists(log) { insert t (id = 2); }
    delete log;
    ann: commit or retry;
    bob: commit or retry;
    `

  output = `
    committed as #1
      1. insert log (id = 1)
    committed as #2
      1. delete log (id = 1)
    ann: retrying: rule note relied on log where id = 1, but log 1 has since changed
    ann: committed as #3
      1. insert t (id = 1)
      round 1: note, because of 1
        2. insert log (id = 1)
    bob: committed with no net changes
    `

  expect_first_run(script, 0, output)
}

test "a retry is discarded if a select is out of date" with scenarios {
  script = `
    table items (name text, stock int);
    insert items (name = "pen", stock = 3);
    bob: begin;
    bob: select items where name = "pen";
    ann: update items set stock = (stock - 3) where name = "pen";
    bob: update items set stock = 2 where name = "pen";
    bob: commit or retry;
    bob: select items;
    `

  output = `
    committed as #1
      1. insert items (name = "pen", stock = 3)
    bob: 1 row in items
      (name = "pen", stock = 3)
    ann: committed as #2
      1. update items "pen": stock 3 -> 0
    bob: retrying: the session relied on items where name = "pen", but items "pen" has since changed
    bob: discarded: a select of items no longer shows the same rows
    bob: 1 row in items
      (name = "pen", stock = 0)
    `

  expect_first_run(script, 1, output)
}

test "a retry repeats a select that found nothing, or showed its own edits" with scenarios {
  script = `
    table items (name text, stock int);
    table recalls (item text);
    insert items (name = "pen", stock = 9);
    bob: begin;
    bob: update items set stock = (stock - 1) where name = "pen";
    bob: select recalls where item = "pen";
    cy: begin;
    cy: update items set stock = 20 where name = "pen";
    cy: select items where name = "pen";
    cy: update items set stock = (stock - 1) where name = "pen";
    ann: update items set stock = (stock - 2) where name = "pen";
    ann: insert recalls (item = "pen");
    bob: commit or retry;
    cy: commit or retry;
    `

  output = `
    committed as #1
      1. insert items (name = "pen", stock = 9)
    bob: 0 rows in recalls
    cy: 1 row in items
      (name = "pen", stock = 20)
    ann: committed as #2
      1. update items "pen": stock 9 -> 7
    ann: committed as #3
      1. insert recalls (item = "pen")
    bob: retrying: the session relied on items where name = "pen", but items "pen" has since changed
    bob: discarded: a select of recalls no longer shows the same rows
    cy: retrying: the session relied on items where name = "pen", but items "pen" has since changed
    cy: committed as #4
      1. update items "pen": stock 7 -> 19
    `

  expect_first_run(script, 1, output)
}

test "a retry doesn't edit another's row by a key that a select showed" with scenarios {
  script = `
    table orders (id int, buyer text, item text);
    bob: begin;
    bob: insert orders (id = (count(orders) + 1), buyer = "bob", item = "pen");
    bob: select orders where buyer = "bob";
    bob: update orders set item = "ink" where id = 1;
    ann: insert orders (id = (count(orders) + 1), buyer = "ann", item = "pen");
    bob: commit or retry;
    select orders;
    `

  output = `
    bob: 1 row in orders
      (id = 1, buyer = "bob", item = "pen")
    ann: committed as #1
      1. insert orders (id = 1, buyer = "ann", item = "pen")
    bob: retrying: the session relied on all of orders, but orders 1 has since changed
    bob: discarded: a select of orders no longer shows the same rows
    1 row in orders
      (id = 1, buyer = "ann", item = "pen")
    `

  expect_first_run(script, 1, output)
}

test "a rule's fault is retried on request, if anything is stale" with scenarios {
  script = `
    table orders (id int);
    table holds (id int);
    insert holds (id = 1);
    insert holds (id = 2);
    rule hold on insert of orders { insert holds (id = new.id); }
    ann: begin;
    ann: insert orders (id = 1);
    bob: begin;
    bob: insert orders (id = 1);
    cy: begin;
    cy: insert orders (id = 2);
    delete holds where id = 1;
    ann: commit;
    bob: commit or retry;
    cy: commit or retry;
    `

  output = `
    committed as #1
      1. insert holds (id = 1)
    committed as #2
      1. insert holds (id = 2)
    committed as #3
      1. delete holds (id = 1)
    ann: discarded: rule hold failed on orders 1: holds 1 already exists
      1. insert orders (id = 1)
    bob: retrying: rule hold relied on holds where id = 1, but holds 1 has since changed
    bob: committed as #4
      1. insert orders (id = 1)
      round 1: hold, because of 1
        2. insert holds (id = 1)
    cy: discarded: rule hold failed on orders 2: holds 2 already exists
      1. insert orders (id = 2)
    `

  expect_first_run(script, 1, output)
}

test "rules that don't settle on stale data are retried once" with scenarios {
  script = `
    table goals (id int, n int);
    table t (id int, n int);
    insert goals (id = 1, n = 9);
    insert goals (id = 2, n = 9);
    rule climb on insert, update of t when exists(goals where id = new.id and n > new.n) { update t set n = (n + 1) where id = new.id; }
    ann: begin;
    ann: insert t (id = 1, n = 0);
    bob: begin;
    bob: insert t (id = 2, n = 0);
    update goals set n = 1 where id = 1;
    update goals set n = 8 where id = 2;
    ann: commit or retry;
    bob: commit or retry;
    `

  output = `
    committed as #1
      1. insert goals (id = 1, n = 9)
    committed as #2
      1. insert goals (id = 2, n = 9)
    committed as #3
      1. update goals 1: n 9 -> 1
    committed as #4
      1. update goals 2: n 9 -> 8
    ann: retrying: rule climb relied on goals where id = 1 and n > 0, but goals 1 has since changed
    ann: committed as #5
      1. insert t (id = 1, n = 0)
      round 1: climb, because of 1
        2. update t 1: n 0 -> 1
    bob: retrying: rule climb relied on goals where id = 2 and n > 0, but goals 2 has since changed
    bob: discarded: the rules didn't settle in 1 round
      1. insert t (id = 2, n = 0)
      round 1: climb, because of 1
        2. update t 2: n 0 -> 1
      round 2: climb, because of 2
        3. update t 2: n 1 -> 2
    `

  expect_first_run(script, 1, output, "run db --rounds 1")
}

test "a bare CR ends a comment" with scenarios {
  script = "table t (id int, s text);\r\ntable u (id int);\r# a comment\r"
    + "rule copy on insert of t \{ # another\r  insert u (id = new.id);\r}\r"
    + "insert t (id = 1, s = \"a\\rb\");\rselect u;\r"

  output = `
    committed as #1
      1. insert t (id = 1, s = "a\rb")
      round 1: copy, because of 1
        2. insert u (id = 1)
    1 row in u
      (id = 1)
    `

  expect_first_run(script, 0, output)
}

test "a mistake has the same line and column after any line end" with scenarios {
  end = each("\n", "\r\n", "\r")
  with_marketplace(() => {
    expect_refused("# note{end}{end}ann: comit;", "line 4, column 6: expected a command")
    expect_refused("if \"a{end}\" = \"\" \{}", "line 2, column 4: this text has no closing quote")
  })
}

table LineEnd | characters: Str {
  lf          | "\n"
  cr_lf       | "\r\n"
  cr          | "\r"
}

// Runs the script on a new database, dumps it, and then tries its rules and checks in later runs.
fn all_effects(folder: Str, script: Str) -> List<CommandResult> {
  expect run_command("run {folder}").exit_code == 0
  [
    run_command("run {folder}", input: script),
    run_command("dump {folder}"),
    run_command("run {folder}", input: "delete releases;"),
    run_command("run {folder}", input: "delete themes;"),
  ]
}

// The extra line break may be anywhere, so it often makes a mistake.
test "a script does the same whichever line ends it has" (
  ends: [LineEnd; 5],
  extra_break: u16?,
  has_comments: Bool,
) with scenarios {
  var source: Text = marketplace
  if extra_break is some(at) { source.insert(Int(at) % source.size, "\n") }

  // No line is empty, or its LF would join a CR before it.
  comment: Str = if has_comments { " # A comment." } else { " " }
  var plain = "", mixed = ""
  for at, line in source.lines() {
    plain += "{line}{comment}\n"
    mixed += "{line}{comment}{ends[at % ends.size].characters}"
  }

  with_no_database(() => {
    expect all_effects("mixed", mixed) == all_effects("plain", plain)
  })
}
