import error
import system { FakeDisk }
import ./fixtures { catalog_of }
import ./report
import ./samples { id_of, row_of }

with Fs, Disk, FileInfo, FileControl = FakeDisk.new()

fn expect_saved(state: Database) {
  loaded = load("db")
  expect loaded.catalog.tables == state.catalog.tables
  expect loaded.catalog.rules == state.catalog.rules
  expect loaded.catalog.checks == state.catalog.checks
  expect loaded.stored.contents() == state.stored.contents()
  expect loaded.last_commit == state.last_commit
}

fn fill(number: Int, row_count: Size, value: Int?) -> Commit {
  writes =
    List.filled_by(row_count, key => Write { id: id_of(key), row: value.map(n => row_of(key, n)) })
  Commit { number, writes }
}

test "definitions and commits are read back, with or without checkpoints" {
  var (storage, state) = open("db")
  storage.log.set_checkpoint_size(each(1, 1 << 30))
  for source in [
    "table t (id int, n int);",
    "rule a on insert of t \{ # A comment.\n delete t; }",
    `rule b priority 2 on update of t when new.n = 1 {}`,
    `rule c on delete of t {}`,
    "drop rule c;",
    "check b on t: row.n > 0 # A comment.\n;",
    "check a on t: true;",
    "check a on t: exists(t where id = row.id);",
    "check c on t: true;",
    "drop check c;",
  ] {
    storage.define(edit state, parser.parse_definition(source, state.catalog))
    expect_saved(state)
  }

  for commit in [fill(1, 2500, 1), fill(2, 500, none), fill(3, 2500, 2), fill(4, 5000, none)] {
    storage.commit(edit state, commit)
    expect_saved(state)
  }
}

test "checkpoints keep the files from growing with the history" {
  var (storage, state) = open("db")
  storage.log.set_checkpoint_size(1)
  for number in 1..=200 { storage.commit(edit state, fill(number, 100, number)) }

  expect_saved(state)
  commit_size = bytes.encode(Record.commit(fill(1, 100, 1))).size
  expect Fs.files.values().sum(file => file.size) < 50 * commit_size
}

test "a commit that can't be saved isn't applied" {
  var (storage, state) = open("db")
  storage.commit(edit state, fill(1, 1, 1))
  Fs.free_bytes = 0
  expect storage.commit(edit state, fill(2, 50_000, 2)) fails error.Error { cause: :full, .. }
  expect state.last_commit == 1 and state.stored.get(id_of(0)) == row_of(0, 1)
  expect_saved(state)
}

// Commits until the disk fails, and returns the number of the last commit that was confirmed.
fn commit_until_failure(changes_left: Int) -> Int {
  var (storage, state) = open("db")
  storage.log.set_checkpoint_size(1)
  storage.commit(edit state, fill(1, 1100, 1))
  Disk.power_loss_after = changes_left
  for number in 2..100 {
    storage.commit(edit state, fill(number, 1100, number)) catch _ { return number - 1 }
  }

  panic("the power should have failed")
}

test "a power cut among checkpoints loses no confirmed commit, and tears none" {
  confirmed = commit_until_failure(each(0..30))
  Disk.restart(each(0..4))

  (_, state) = open("db")
  expect confirmed <= state.last_commit <= confirmed + 1
  expect state.stored.contents().size == 1100
  expect state.stored.contents().all((_, row) => row[1] == :int(state.last_commit))
}

fn save_record(record: [u8]) {
  var (storage, _) = open("db")
  storage.log.append(record)
}

test "a whole record that can't be understood is refused, and not skipped" {
  unreadable: List<u8> = [0xff]
  save_record(each(unreadable, bytes.encode(Record.definition("view v;"))))
  expect load("db") fails error.Error { cause: :damaged, .. }
  expect open("db") fails error.Error { cause: :damaged, .. }
}

// Earlier versions stored a definition with any bare CR in it, and that didn't end a comment.
test "a stored definition with a bare CR keeps its meaning, even through a dump" {
  end = each("\n", "\r\n", "\r\r\n")
  for source in [
    "table t (id text # a\r, hidden int{end});",
    "rule r on insert of t\r\{ # a\r delete t; # b\r delete t;{end}}",
    "check c on t: row.id != \"#\\r\"\r# a\r and false{end};",
  ] {
    save_record(bytes.encode(Record.definition(source)))
  }

  loaded = load("db")
  restored = catalog_of(report.dump(loaded))
  for known in [loaded.catalog.duplicate(), restored] {
    expect known.tables[0].columns.size == 1 and known.rules[0].body.is_empty()
    expect known.checks[0].condition == :compare(:field(0, 0), :unequal, :literal(:text("#\r")))
  }
}
