// Helpers for the tests in end_to_end/, which run the real main on a simulated machine.
import json
import random
import server/scenarios {
  CommandResult, check_all_or_nothing, check_concurrent, read_file_bytes, run_command, write_file,
}
import ./model { Ending, Trigger }
import ./scripts { Caller, Script, Step }

pub const marketplace: Str = embed "../examples/marketplace.txt"
const race: Str = embed "../examples/race.txt"

pub fn with_no_database(scene: fn()) { scenarios.run(main, autostart: false, scene) }

// The run that creates a database says so on standard error, which `expect_run` doesn't allow.
pub fn with_empty_database(scene: fn()) {
  with_no_database(() => {
    expect run_command("run db").exit_code == 0
    scene()
  })
}

// Runs a scene with the marketplace already in the folder db.
pub fn with_marketplace(scene: fn()) {
  scenarios.run(main, autostart: false, files: [("marketplace.txt", marketplace)], () => {
    expect run_command("run db marketplace.txt").exit_code == 0
    scene()
  })
}

pub fn expect_run(script: Str, exit_code: Int, output: Str) {
  expect run_command("run db", input: script) == CommandResult { exit_code, stdout: "{output}\n" }
}

// Runs a script where there's no database yet.
pub fn expect_first_run(script: Str, exit_code: Int, output: Str, command: Str = "run db") {
  with_no_database(() => {
    ran = run_command(command, input: script)
    expect (ran.exit_code, ran.stdout) == (exit_code, "{output}\n")
  })
}

// The script follows a line that would edit the marketplace if any of it ran.
pub fn expect_refused(script: [u8], message: Str) {
  expect run_command("run db", input: concat(["delete members;\n", script]))
    == CommandResult { exit_code: 2, stderr: "settle: {message}\n" }
}

test "a rule's read loses a race, and the retry hides the theme and its bundle" with scenarios {
  output = `
    ann: committed as #2
      1. delete releases (id = 1, theme = "aurora", supported = true)
    bob: retrying: rule hide_theme relied on releases where theme = "aurora" and supported = true, but releases 1 has since changed
    bob: committed as #3
      1. update releases 2: supported true -> false
      round 1: hide_theme, because of 1
        2. update themes "aurora": hidden false -> true
      round 1: hide_bundles, because of 2
        3. update bundles "starter": hidden false -> true
    `

  with_marketplace(() => {
    expect_run(race, 0, output)
    expect_run("select bundles;", 0, "1 row in bundles\n  (id = \"starter\", hidden = true)")
  })
}

test "a plain commit that loses a race has to be sent again" with scenarios {
  script = `
    ann: begin;
    bob: begin;
    ann: delete releases where id = 1;
    bob: update releases set supported = false where id = 2;
    ann: commit;
    bob: commit;
    bob: update releases set supported = false where id = 2;
    `

  output = `
    ann: committed as #2
      1. delete releases (id = 1, theme = "aurora", supported = true)
    bob: discarded: rule hide_theme relied on releases where theme = "aurora" and supported = true, but releases 1 has since changed
      1. update releases 2: supported true -> false
    bob: committed as #3
      1. update releases 2: supported true -> false
      round 1: hide_theme, because of 1
        2. update themes "aurora": hidden false -> true
      round 1: hide_bundles, because of 2
        3. update bundles "starter": hidden false -> true
    `

  with_marketplace(() => {
    expect_run(script, 1, output)
    expect_run("select bundles;", 0, "1 row in bundles\n  (id = \"starter\", hidden = true)")
  })
}

fn expect_as_modeled(script: Script) {
  with_no_database(() => {
    limits = "--rounds {scripts.round_limit} --changes {scripts.change_limit}"
    ran = run_command("run db {limits}", input: script.source)
    expect ran.exit_code == script.exit_code

    headings = ran.stdout.lines().filter(line => not line.starts_with(" "))
    expect headings.size == script.headings.size
    for at, line in headings {
      expect Caller.all.first_where(caller => line.starts_with(caller.label))
        == script.headings[at].caller
      expect line.contains(script.headings[at].words)
    }

    dumped = run_command("dump db").stdout
    expect dumped.lines().filter(line => line.starts_with("insert")).map(line => "{line}")
      == script.inserts()
  })
}

test "interleaved sessions print, store and exit as the model says" (
  rules: List<Trigger>,
  steps: List<(Caller, Step)>,
) with scenarios {
  expect_as_modeled(Script.new(rules.first_items(3), steps))
}

test "long scripts, which reach every ending, do as the model says" with scenarios {
  var rng = random.new(1)
  drawn = List.filled_by(20, _ => Script.random(edit rng))
  for words in [
    "skipped", "already exists", "didn't settle", "failed on", "more than", "relied on", "ended",
  ] {
    expect drawn.any(script => script.headings.any(heading => heading.words.contains(words)))
  }

  expect_as_modeled(drawn[each(0..drawn.size)])
}

test "long scripts that define and drop checks do as the model says" with scenarios {
  var rng = random.new(1)
  drawn = List.filled_by(20, _ => Script.random_with_checks(edit rng))
  for words in ["refused: check", "discarded: check", "relied on"] {
    expect drawn.any(script => script.headings.any(heading => heading.words.contains(words)))
  }

  expect_as_modeled(drawn[each(0..drawn.size)])
}

test "retries, which reach every ending but a conflict, do as the model says" with scenarios {
  var rng = random.new(1)
  drawn = List.filled_by(100, _ => Script.random_with_retries(edit rng))
  endings = drawn.flat_map(script => script.retry_endings())
  for words in [
    "committed as", "no net changes", "already exists", "didn't settle", "failed on", "more than",
    "discarded: check", "no longer shows",
  ] {
    expect endings.any(ending => ending.contains(words))
  }

  for first in [Ending.conflict, :fault, :too_many_changes, :unsettled] {
    expect drawn.any(script => script.retried.has(first))
  }

  expect not endings.any(ending => ending.contains("relied on"))
  expect_as_modeled(drawn[each(0..drawn.size)])
}

test "none of a script runs if it has a mistake" with scenarios {
  with_marketplace(() => {
    expect_refused("ann: comit;", "line 2, column 6: expected a command")
    expect_refused("begin; ann: commit;", "line 2, column 8: this session has no transaction open")
    expect_refused("begin; begin;", "line 2, column 8: this session already has a transaction open")
    expect_refused(
      "begin; drop rule hide_theme;",
      "line 2, column 8: tables and rules can't change while a transaction is open",
    )
    expect_refused("if {"(".repeat(999)}", "line 2, column 204: this is nested too deeply")
    expect_refused([0xff], "the script isn't UTF-8")
    expect run_command("run db x")
      == CommandResult { exit_code: 2, stderr: "settle: \"x\": no such file or folder\n" }
    expect run_command("run db", input: "select members;").stdout.starts_with("1 row")
  })
}

test "a mistyped folder isn't left as an empty database" with scenarios {
  with_no_database(() => {
    refused = run_command("run shpo", input: "select tags;\n")
    expect refused.exit_code == 2 and refused.stdout == "" and refused.stderr.contains("tags")
    dumped = run_command("dump shpo")
    expect dumped.exit_code == 3 and dumped.stdout == "" and dumped.stderr.contains("database")
  })
}

// A creation that's cut short can leave a database's files there, but empty.
type Place = nowhere | under_missing_folder | among_other_files | half_created | in_database

// Sets the place up, and returns its folder.
fn Place.prepare(self) -> Str {
  match self {
    :nowhere => {}
    :under_missing_folder => return "shops/db"
    :among_other_files => write_file("db/notes.txt", "not a database")
    :half_created => write_file("db/log.0", "")
    :in_database => expect run_command("run db", input: marketplace).exit_code == 0
  }

  "db"
}

fn names_on_disk() -> List<Text> {
  scenarios.main_host().edit_disk(disk => (disk.files.keys() + disk.folders.keys()).sorted())
}

// Each has what's added to the command line, and what's added to the script.
const mistakes: List<(Text, List<u8>)> = [
  ("", copy "select tags;".bytes),
  ("", copy "comit;".bytes),
  ("", copy "table left (id text);".bytes),
  ("", copy "cat: commit;".bytes),
  ("", [0xff]),
  (" --changes 0", []),
  (" missing.txt", []),
]

test "a refused run creates nothing, and the same run without its mistake has a database" (
  place: Place,
  mistake: Size,
  rules: List<Trigger>,
  steps: List<(Caller, Step)>,
) with scenarios {
  (arguments, ending) = mistakes[mistake % mistakes.size]
  source = Script.new(rules.first_items(3), steps).source
  with_no_database(() => {
    folder = place.prepare()
    (names, dumped) = (names_on_disk(), run_command("dump {folder}"))
    expect run_command("run {folder}{arguments}", input: concat([source, ending])).exit_code == 2
    expect names_on_disk() == names and run_command("dump {folder}") == dumped

    expect run_command("run {folder}", input: source).exit_code <= 1
    expect run_command("dump {folder}").stdout.contains("table left")
  })
}

test "a dump makes the same database again" (name: Text, number: Int) with scenarios {
  script = """
    table odd (name text, number int);
    insert odd (name = {json.quote(name)}, number = {number});
    rule clear on insert of odd \{ delete odd; }
    """

  with_marketplace(() => {
    expect run_command("run db", input: script).exit_code == 0
    dumped = run_command("dump db")
    expect dumped.stdout.contains("insert odd (name = {json.quote(name)}, number = {number});")
    expect run_command("run restored", input: dumped.stdout).exit_code == 0
    expect run_command("dump restored") == dumped
  })
}

test "a database that's missing can't be dumped" with scenarios {
  stderr = "settle: other: there is no database here, or it has lost log.0 or log.1\n"
  with_marketplace(() => {
    expect run_command("dump other") == CommandResult { exit_code: 3, stderr }
  })
}

test "a dump doesn't deny that there's a database if one of its files is missing" with scenarios {
  (kept, lost) = each(("log.0", "log.1"), ("log.1", "log.0"))
  with_marketplace(() => {
    write_file("copy/{kept}", read_file_bytes("db/{kept}") else panic("a log has two files"))
    refused = run_command("dump copy")
    expect refused.exit_code == 3 and refused.stderr.contains(lost)
  })
}

test "a script runs on a database that has lost only its older file" with scenarios {
  with_marketplace(() => {
    scenarios.remove_file("db/log.1")
    expect run_command("run db", input: "select members;").stdout.starts_with("1 row")
  })
}

test "a file isn't taken for a missing database" with scenarios {
  with_marketplace(() => {
    expect run_command("run marketplace.txt", input: "select members;").exit_code == 3
  })
}

test "whatever fails, a commit and its effects are stored together or not at all" with scenarios {
  with_marketplace(() => {
    check_all_or_nothing("run db", input: "delete releases;", reads: ["dump db"])
  })
}

test "whatever fails, a rule is replaced or left as it was" with scenarios {
  with_marketplace(() => {
    check_all_or_nothing("run db", input: `rule hide_theme on delete of themes {}`, reads: [
      "dump db",
    ])
  })
}

test "two runs at once act as if one ran after the other" with scenarios {
  with_marketplace(() => {
    check_concurrent(
      "run db",
      "run db",
      reads: ["dump db"],
      busy: ["another run is using this database"],
      first_input: "delete releases where id = 1;",
      second_input: "delete releases where id = 2;",
    )
  })
}

test "two runs that both find no database act as if one ran after the other" with scenarios {
  second_input = each("table b (id int); insert b (id = 2);", "table a (id text);", "select a;")
  with_no_database(() => {
    check_concurrent(
      "run db",
      "run db",
      reads: ["dump db"],
      busy: ["another run is using this database"],
      first_input: "table a (id int); insert a (id = 1);",
      second_input: second_input,
    )
  })
}

// The last one is large enough to be followed by a checkpoint, which moves the log to another file.
fn each_kind_of_write() -> Text {
  each(
    "delete releases;",
    "drop rule hide_theme;",
    "insert themes (id = \"{"x".repeat(4 << 20)}\", hidden = false);",
  )
}

test "a dump succeeds whatever a run writes while it reads" with scenarios {
  set_time_limit(120s)
  script = each_kind_of_write()
  with_marketplace(() => {
    check_concurrent("dump db", "run db", reads: ["dump db"], second_input: script)
  })
}

test "a dump succeeds however far a run has got with a write" with scenarios {
  set_time_limit(120s)
  script = each_kind_of_write()
  with_marketplace(() => {
    check_concurrent("run db", "dump db", reads: ["dump db"], first_input: script)
  })
}

test "a damaged database is refused, and left as it is" with scenarios {
  with_marketplace(() => {
    var log = read_file_bytes("db/log.0") else panic("the log begins in log.0")
    log[log.find_bytes("hide_theme") else panic("the log has the rule")] = 'H'
    write_file("db/log.0", log)

    refused = run_command("run db", input: "delete releases;")
    expect refused.exit_code == 3 and refused.stderr.contains("damaged")
    expect read_file_bytes("db/log.0") == log
  })
}

test "a commit that the disk refuses stops the script, and says why" with scenarios {
  script = "insert bundles (id = \"{"x".repeat(100_000)}\", hidden = true); delete members;"
  is_full = each(true, false)
  with_marketplace(() => {
    before = run_command("dump db")
    scenarios.main_host().edit_disk(disk => {
      if is_full { disk.free_bytes = 0 } else { disk.max_file_size = 50_000 }
    })

    refused = run_command("run db", input: script)
    expect refused.exit_code == 3 and refused.stdout == ""
    expect refused.stderr.contains(if is_full { "full" } else { "large" })
    expect run_command("dump db") == before
  })
}

test "a commit whose sync fails isn't reported as stored, or as lost" with scenarios {
  syncs_to_open = 3
  with_marketplace(() => {
    scenarios.main_host().edit_disk(disk => disk.syncs_before_failure = syncs_to_open)
    stopped = run_command("run db", input: "delete members;")
    expect stopped.exit_code == 3 and stopped.stdout == ""
    expect stopped.stderr.ends_with("the last change may or may not be stored\n")
  })
}

test "none of a script runs if one of its checks has a mistake" with scenarios {
  (mistake, message) = each(
    ("check grows on items: row.stock >= old.stock;", "there is no row old here"),
    ("rule c on delete of items \{} drop check c;", "there is no check c"),
    ("check c on items: false; drop check c; drop check c;", "there is no check c"),
    ("ann: begin; check c on items: true;", "checks can't change while a transaction is open"),
    ("check c on items: true; begin; drop check c;", "can't change while a transaction is open"),
    ("ann: check c on items: true;", "expected a command"),
  )

  script = """
    table items (name text, stock int);
    insert items (name = "pen", stock = 1);
    {mistake}
    """

  with_no_database(() => {
    refused = run_command("run db", input: script)
    expect refused.exit_code == 2 and refused.stdout == "" and refused.stderr.contains(message)
  })
}

test "whatever fails, a check is replaced or dropped, or else left as it was" with scenarios {
  script = each("check c on releases: row.supported;", "drop check c;")
  with_marketplace(() => {
    expect run_command("run db", input: "check c on themes: true;").exit_code == 0

    // The log moves between its two files, so after a crash and a second run it may be in either.
    check_all_or_nothing("run db", input: script, reads: ["dump db"], ignored_files: [
      "db/log.0", "db/log.1",
    ])
  })
}

test "the marketplace refuses a missing theme, and a bundle that shows a hidden one"
    with scenarios {
  (mistake, check) = each(
    (`insert releases (id = 3, theme = "aurroa", supported = true);`, "has_theme"),
    ("delete themes;", "lists_theme"),
    ("update bundles set hidden = false;", "stays_hidden"),
  )

  with_marketplace(() => {
    expect run_command("run db", input: "delete releases;").exit_code == 0
    before = run_command("dump db")
    refused = run_command("run db", input: mistake)
    expect refused.exit_code == 1 and refused.stdout.starts_with("discarded: check {check} fails")
    expect run_command("dump db") == before
  })
}

test "a retry with no transaction open, or misspelled, is a mistake" with scenarios {
  with_marketplace(() => {
    not_open = "this session has no transaction open"
    expect_refused("ann: commit or retry;", "line 2, column 1: {not_open}")
    expect_refused("begin; commit or retry; commit;", "line 2, column 25: {not_open}")
    expect_refused("begin; commit or;", "line 2, column 17: expected retry")
    expect_refused("begin; commit or retrying;", "line 2, column 18: expected retry")
  })
}

test "a bare CR ends a comment" with scenarios {
  script = "table t (id int, s text);\r\ntable u (id int);\r# a comment\r"
    + "rule copy on insert of t \{ # another\r  insert u (id = new.id);\r}\r"
    + "insert t (id = 1, s = \"a\\rb\");\rselect u;\r"

  output = `
    committed as #1
      1. insert t (id = 1, s = "a\rb")
      round 1: copy, because of 1
        2. insert u (id = 1)
    1 row in u
      (id = 1)
    `

  expect_first_run(script, 0, output)
}

test "a mistake has the same line and column after any line end" with scenarios {
  end = each("\n", "\r\n", "\r")
  with_marketplace(() => {
    expect_refused("# note{end}{end}ann: comit;", "line 4, column 6: expected a command")
    expect_refused("if \"a{end}\" = \"\" \{}", "line 2, column 4: this text has no closing quote")
  })
}

table LineEnd | characters: Str {
  lf          | "\n"
  cr_lf       | "\r\n"
  cr          | "\r"
}

// Runs the script on a new database, dumps it, and then tries its rules and checks in later runs.
fn all_effects(folder: Str, script: Str) -> List<CommandResult> {
  expect run_command("run {folder}").exit_code == 0
  [
    run_command("run {folder}", input: script),
    run_command("dump {folder}"),
    run_command("run {folder}", input: "delete releases;"),
    run_command("run {folder}", input: "delete themes;"),
  ]
}

// The extra line break may be anywhere, so it often makes a mistake.
test "a script does the same whichever line ends it has" (
  ends: [LineEnd; 5],
  extra_break: u16?,
  has_comments: Bool,
) with scenarios {
  var source: Text = marketplace
  if extra_break is some(at) { source.insert(Int(at) % source.size, "\n") }

  // No line is empty, or its LF would join a CR before it.
  comment: Str = if has_comments { " # A comment." } else { " " }
  var plain = "", mixed = ""
  for at, line in source.lines() {
    plain += "{line}{comment}\n"
    mixed += "{line}{comment}{ends[at % ends.size].characters}"
  }

  with_no_database(() => {
    expect all_effects("mixed", mixed) == all_effects("plain", plain)
  })
}
