// Lost and damaged files, crashes, failing disks, and two runs at once.
import server/scenarios {
  check_all_or_nothing, check_concurrent, read_file_bytes, run_command, write_file,
}
import /src/main { with_marketplace, with_no_database }

test "a script runs on a database that has lost only its older file" with scenarios {
  with_marketplace(() => {
    scenarios.remove_file("db/log.1")
    expect run_command("run db", input: "select members;").stdout.starts_with("1 row")
  })
}

test "a file isn't taken for a missing database" with scenarios {
  with_marketplace(() => {
    expect run_command("run marketplace.txt", input: "select members;").exit_code == 3
  })
}

test "a damaged database is refused, and left as it is" with scenarios {
  with_marketplace(() => {
    var log = read_file_bytes("db/log.0") else panic("the log begins in log.0")
    log[log.find_bytes("hide_theme") else panic("the log has the rule")] = 'H'
    write_file("db/log.0", log)

    refused = run_command("run db", input: "delete releases;")
    expect refused.exit_code == 3 and refused.stderr.contains("damaged")
    expect read_file_bytes("db/log.0") == log
  })
}

test "whatever fails, a commit and its effects are stored together or not at all" with scenarios {
  with_marketplace(() => {
    check_all_or_nothing("run db", input: "delete releases;", reads: ["dump db"])
  })
}

test "whatever fails, a rule is replaced or left as it was" with scenarios {
  with_marketplace(() => {
    check_all_or_nothing("run db", input: `rule hide_theme on delete of themes {}`, reads: [
      "dump db",
    ])
  })
}

test "whatever fails, a check is replaced or dropped, or else left as it was" with scenarios {
  script = each("check c on releases: row.supported;", "drop check c;")
  with_marketplace(() => {
    expect run_command("run db", input: "check c on themes: true;").exit_code == 0

    // The log moves between its two files, so after a crash and a second run it may be in either.
    check_all_or_nothing("run db", input: script, reads: ["dump db"], ignored_files: [
      "db/log.0", "db/log.1",
    ])
  })
}

test "a commit that the disk refuses stops the script, and says why" with scenarios {
  script = "insert bundles (id = \"{"x".repeat(100_000)}\", hidden = true); delete members;"
  is_full = each(true, false)
  with_marketplace(() => {
    before = run_command("dump db")
    scenarios.main_host().edit_disk(disk => {
      if is_full { disk.free_bytes = 0 } else { disk.max_file_size = 50_000 }
    })

    refused = run_command("run db", input: script)
    expect refused.exit_code == 3 and refused.stdout == ""
    expect refused.stderr.contains(if is_full { "full" } else { "large" })
    expect run_command("dump db") == before
  })
}

test "a commit whose sync fails isn't reported as stored, or as lost" with scenarios {
  syncs_to_open = 3
  with_marketplace(() => {
    scenarios.main_host().edit_disk(disk => disk.syncs_before_failure = syncs_to_open)
    stopped = run_command("run db", input: "delete members;")
    expect stopped.exit_code == 3 and stopped.stdout == ""
    expect stopped.stderr.ends_with("the last change may or may not be stored\n")
  })
}

test "two runs at once act as if one ran after the other" with scenarios {
  with_marketplace(() => {
    check_concurrent(
      "run db",
      "run db",
      reads: ["dump db"],
      busy: ["another run is using this database"],
      first_input: "delete releases where id = 1;",
      second_input: "delete releases where id = 2;",
    )
  })
}

test "two runs that both find no database act as if one ran after the other" with scenarios {
  second_input = each("table b (id int); insert b (id = 2);", "table a (id text);", "select a;")
  with_no_database(() => {
    check_concurrent(
      "run db",
      "run db",
      reads: ["dump db"],
      busy: ["another run is using this database"],
      first_input: "table a (id int); insert a (id = 1);",
      second_input: second_input,
    )
  })
}
