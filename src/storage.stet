// Keeps a database in a folder, as a write-ahead log with checkpoints. A commit is one record,
// which is what makes it atomic, and it's synced before any session can see it.
import backoff
import bytes { Bytes }
import io
import server/wal
import ./database { Commit, Database, Write }
import ./parser
import ./syntax { Definition }

// A definition is saved as its source, so the parser has to go on accepting what it once did.
type Record = definition(Text) | commit(Commit)
Record is Bytes { is_saved = true }

const rows_per_checkpoint_record = 1000
const max_load_attempts = 10

pub unique type Storage { log: wal.BlockingLog }

// Returns true if `open` would make a new database. A creation that was cut short may have left
// empty files.
pub fn is_missing(folder: Path) -> Bool {
  entries = io.list(folder) catch e {
    if e.reason is :missing { return true }
    if e.reason is :not_folder | :denied { return false }  // `open` will refuse it, and say why.
    fail e.no_effect_error()
  }

  not entries.any(entry => entry.name is "log.0" | "log.1" and entry.stat.size > 0)
}

// Creates the folder if it's missing, and keeps other writers out until the program ends.
pub fn open(folder: Path) -> (Storage, Database) {
  var loaded = Database.new()
  log = wal.open_blocking(folder, "log", record => replay(edit loaded, record))
  (Storage { log }, loaded)
}

// Loads a database without locking or changing its files. A run's checkpoint can replace the file
// that's being read, and then it starts again.
pub fn load(folder: Path) -> Database {
  backoff.retry(() => load_once(folder), e => e.cause is :busy, max_load_attempts, 10ms)
}

fn load_once(folder: Path) -> Database {
  var loaded = Database.new()
  wal.read(folder, "log", record => replay(edit loaded, record))
  loaded
}

// Returns false if the record can't be read, which the log reports as damage.
fn replay(edit state: Database, record: [u8]) -> Bool {
  match bytes.try_decode<Record>(record) else return false {
    :definition(source) => {
      definition = parser.parse_definition(source, state.catalog) catch _ { return false }
      state.define(definition)
    }
    :commit(commit) => state.apply(commit)
  }

  true
}

pub fn Storage.define(edit self, edit state: Database, definition: Definition) {
  @log.append(bytes.encode(Record.definition(definition.source())))
  state.define(definition)
  @log.checkpoint_if_due(put => write_checkpoint(state, put))
}

pub fn Storage.commit(edit self, edit state: Database, commit: Commit) {
  claim if succeeds { wal.BlockingLog.append returned _ }
  claim before wal.BlockingLog.append(_, record) { record == bytes.encode(Record.commit(commit)) }
  claim wal.BlockingLog.append.calls.size <= 1
  claim if fails { identical(state, old state) }
  claim if succeeds {
    Database.apply(commit: commit) returned _ and state.last_commit == commit.number
  }

  @log.append(bytes.encode(Record.commit(commit)))
  state.apply(commit)
  @log.checkpoint_if_due(put => write_checkpoint(state, put))
}

fn write_checkpoint(state: Database, put: fn([u8])) {
  for defined in state.catalog.tables { put(bytes.encode(Record.definition(defined.source))) }
  for rule in state.catalog.rules { put(bytes.encode(Record.definition(rule.source))) }

  number = state.last_commit
  var writes = List<Write>()
  for id, row in state.stored.contents() {
    writes.push(Write { id, row })
    if writes.size == rows_per_checkpoint_record {
      put(bytes.encode(Record.commit(Commit { number, writes: replace(edit writes, []) })))
    }
  }

  // This is written even if it's empty, to keep the commit number.
  put(bytes.encode(Record.commit(Commit { number, writes })))

  // These come last, since a check needn't be true of just some of the rows.
  for check in state.catalog.checks { put(bytes.encode(Record.definition(check.source))) }
}
