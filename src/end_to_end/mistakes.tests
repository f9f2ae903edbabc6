// A script or a command line that has a mistake runs nothing, and creates nothing.
import server/scenarios { CommandResult, run_command, write_file }
import /src/main { expect_refused, marketplace, with_marketplace, with_no_database }
import /src/model { Trigger }
import /src/scripts { Caller, Script, Step }

test "none of a script runs if it has a mistake" with scenarios {
  with_marketplace(() => {
    expect_refused("ann: comit;", "line 2, column 6: expected a command")
    expect_refused("begin; ann: commit;", "line 2, column 8: this session has no transaction open")
    expect_refused("begin; begin;", "line 2, column 8: this session already has a transaction open")
    expect_refused(
      "begin; drop rule hide_theme;",
      "line 2, column 8: tables and rules can't change while a transaction is open",
    )
    expect_refused("if {"(".repeat(999)}", "line 2, column 204: this is nested too deeply")
    expect_refused([0xff], "the script isn't UTF-8")
    expect run_command("run db x")
      == CommandResult { exit_code: 2, stderr: "settle: \"x\": no such file or folder\n" }
    expect run_command("run db", input: "select members;").stdout.starts_with("1 row")
  })
}

test "none of a script runs if one of its checks has a mistake" with scenarios {
  (mistake, message) = each(
    ("check grows on items: row.stock >= old.stock;", "there is no row old here"),
    ("rule c on delete of items \{} drop check c;", "there is no check c"),
    ("check c on items: false; drop check c; drop check c;", "there is no check c"),
    ("ann: begin; check c on items: true;", "checks can't change while a transaction is open"),
    ("check c on items: true; begin; drop check c;", "can't change while a transaction is open"),
    ("ann: check c on items: true;", "expected a command"),
  )

  script = """
    table items (name text, stock int);
    insert items (name = "pen", stock = 1);
    {mistake}
    """

  with_no_database(() => {
    refused = run_command("run db", input: script)
    expect refused.exit_code == 2 and refused.stdout == "" and refused.stderr.contains(message)
  })
}

test "a retry with no transaction open, or misspelled, is a mistake" with scenarios {
  with_marketplace(() => {
    not_open = "this session has no transaction open"
    expect_refused("ann: commit or retry;", "line 2, column 1: {not_open}")
    expect_refused("begin; commit or retry; commit;", "line 2, column 25: {not_open}")
    expect_refused("begin; commit or;", "line 2, column 17: expected retry")
    expect_refused("begin; commit or retrying;", "line 2, column 18: expected retry")
  })
}

test "a mistyped folder isn't left as an empty database" with scenarios {
  with_no_database(() => {
    refused = run_command("run shpo", input: "select tags;\n")
    expect refused.exit_code == 2 and refused.stdout == "" and refused.stderr.contains("tags")
    dumped = run_command("dump shpo")
    expect dumped.exit_code == 3 and dumped.stdout == "" and dumped.stderr.contains("database")
  })
}

// A creation that's cut short can leave a database's files there, but empty.
type Place = nowhere | under_missing_folder | among_other_files | half_created | in_database

// Sets the place up, and returns its folder.
fn Place.prepare(self) -> Str {
  match self {
    :nowhere => {}
    :under_missing_folder => return "shops/db"
    :among_other_files => write_file("db/notes.txt", "not a database")
    :half_created => write_file("db/log.0", "")
    :in_database => expect run_command("run db", input: marketplace).exit_code == 0
  }

  "db"
}

fn names_on_disk() -> List<Text> {
  scenarios.main_host().edit_disk(disk => (disk.files.keys() + disk.folders.keys()).sorted())
}

// Each has what's added to the command line, and what's added to the script.
const mistakes: List<(Text, List<u8>)> = [
  ("", copy "select tags;".bytes),
  ("", copy "comit;".bytes),
  ("", copy "table left (id text);".bytes),
  ("", copy "cat: commit;".bytes),
  ("", [0xff]),
  (" --changes 0", []),
  (" missing.txt", []),
]

test "a refused run creates nothing, and the same run without its mistake has a database" (
  place: Place,
  mistake: Size,
  rules: List<Trigger>,
  steps: List<(Caller, Step)>,
) with scenarios {
  (arguments, ending) = mistakes[mistake % mistakes.size]
  source = Script.new(rules.first_items(3), steps).source
  with_no_database(() => {
    folder = place.prepare()
    (names, dumped) = (names_on_disk(), run_command("dump {folder}"))
    expect run_command("run {folder}{arguments}", input: concat([source, ending])).exit_code == 2
    expect names_on_disk() == names and run_command("dump {folder}") == dumped

    expect run_command("run {folder}", input: source).exit_code <= 1
    expect run_command("dump {folder}").stdout.contains("table left")
  })
}
