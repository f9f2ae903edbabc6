// A script's lines may end at LF, CR LF or a bare CR.
import server/scenarios { CommandResult, run_command }
import /src/main {
  expect_first_run, expect_refused, expect_run, marketplace, with_empty_database, with_marketplace,
  with_no_database,
}

test "a bare CR ends a comment" with scenarios {
  script = "table t (id int, s text);\r\ntable u (id int);\r# a comment\r"
    + "rule copy on insert of t \{ # another\r  insert u (id = new.id);\r}\r"
    + "insert t (id = 1, s = \"a\\rb\");\rselect u;\r"

  output = `
    committed as #1
      1. insert t (id = 1, s = "a\rb")
      round 1: copy, because of 1
        2. insert u (id = 1)
    1 row in u
      (id = 1)
    `

  expect_first_run(script, 0, output)
}

test "a definition is dumped with LF, whichever line ends it had" with scenarios {
  script = "table tags (name text);\r\n"
    + "rule plain on insert of tags when new.name = \"#\" \{ # not a tag\r"
    + "  delete tags where name = \"#\";\r\n}\r"
    + "check named on tags: # never empty\r  row.name != \"\";\rinsert tags (name = \"#dark\");\r"

  dumped = `
    table tags (name text);
    begin;
    insert tags (name = "#dark");
    commit;
    rule plain on insert of tags when new.name = "#" { # not a tag
      delete tags where name = "#";
    }
    check named on tags: # never empty
      row.name != "";
    `

  with_empty_database(() => {
    expect_run(script, 0, "committed as #1\n  1. insert tags (name = \"#dark\")")
    expect run_command("dump db") == CommandResult { exit_code: 0, stdout: "{dumped}\n" }
    expect run_command("run db", input: "delete tags;\r# a note\r\r  ann: comit;\r")
      == CommandResult { exit_code: 2, stderr: "settle: line 4, column 8: expected a command\n" }
  })
}

test "a mistake has the same line and column after any line end" with scenarios {
  end = each("\n", "\r\n", "\r")
  with_marketplace(() => {
    expect_refused("# note{end}{end}ann: comit;", "line 4, column 6: expected a command")
    expect_refused("if \"a{end}\" = \"\" \{}", "line 2, column 4: this text has no closing quote")
  })
}

table LineEnd | characters: Str {
  lf          | "\n"
  cr_lf       | "\r\n"
  cr          | "\r"
}

// Runs the script on a new database, dumps it, and then tries its rules and checks in later runs.
fn all_effects(folder: Str, script: Str) -> List<CommandResult> {
  expect run_command("run {folder}").exit_code == 0
  [
    run_command("run {folder}", input: script),
    run_command("dump {folder}"),
    run_command("run {folder}", input: "delete releases;"),
    run_command("run {folder}", input: "delete themes;"),
  ]
}

// The extra line break may be anywhere, so it often makes a mistake.
test "a script does the same whichever line ends it has" (
  ends: [LineEnd; 5],
  extra_break: u16?,
  has_comments: Bool,
) with scenarios {
  var source: Text = marketplace
  if extra_break is some(at) { source.insert(Int(at) % source.size, "\n") }

  // No line is empty, or its LF would join a CR before it.
  comment: Str = if has_comments { " # A comment." } else { " " }
  var plain = "", mixed = ""
  for at, line in source.lines() {
    plain += "{line}{comment}\n"
    mixed += "{line}{comment}{ends[at % ends.size].characters}"
  }

  with_no_database(() => {
    expect all_effects("mixed", mixed) == all_effects("plain", plain)
  })
}
