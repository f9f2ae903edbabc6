// What `dump` prints, even if a file is lost or a run is writing.
import json
import server/scenarios {
  CommandResult, check_concurrent, read_file_bytes, run_command, write_file,
}
import /src/main { with_marketplace }

test "a dump makes the same database again" (name: Text, number: Int) with scenarios {
  script = """
    table odd (name text, number int);
    insert odd (name = {json.quote(name)}, number = {number});
    rule clear on insert of odd \{ delete odd; }
    """

  with_marketplace(() => {
    expect run_command("run db", input: script).exit_code == 0
    dumped = run_command("dump db")
    expect dumped.stdout.contains("insert odd (name = {json.quote(name)}, number = {number});")
    expect run_command("run restored", input: dumped.stdout).exit_code == 0
    expect run_command("dump restored") == dumped
  })
}

test "a database that's missing can't be dumped" with scenarios {
  stderr = "settle: other: there is no database here, or it has lost log.0 or log.1\n"
  with_marketplace(() => {
    expect run_command("dump other") == CommandResult { exit_code: 3, stderr }
  })
}

test "a dump doesn't deny that there's a database if one of its files is missing" with scenarios {
  (kept, lost) = each(("log.0", "log.1"), ("log.1", "log.0"))
  with_marketplace(() => {
    write_file("copy/{kept}", read_file_bytes("db/{kept}") else panic("a log has two files"))
    refused = run_command("dump copy")
    expect refused.exit_code == 3 and refused.stderr.contains(lost)
  })
}

// The last one is large enough to be followed by a checkpoint, which moves the log to another file.
fn each_kind_of_write() -> Text {
  each(
    "delete releases;",
    "drop rule hide_theme;",
    "insert themes (id = \"{"x".repeat(4 << 20)}\", hidden = false);",
  )
}

test "a dump succeeds whatever a run writes while it reads" with scenarios {
  set_time_limit(120s)
  script = each_kind_of_write()
  with_marketplace(() => {
    check_concurrent("dump db", "run db", reads: ["dump db"], second_input: script)
  })
}

test "a dump succeeds however far a run has got with a write" with scenarios {
  set_time_limit(120s)
  script = each_kind_of_write()
  with_marketplace(() => {
    check_concurrent("run db", "dump db", reads: ["dump db"], first_input: script)
  })
}
