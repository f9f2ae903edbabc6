// A transaction's view of the data, what it has read, and whether that still stands.
//
// Taking a snapshot copies nothing. A transaction reads the stored rows through two layers: the old
// versions of rows that others have changed since it began, and above those its own writes.
import ./filters { Filter }
import ./rows { Rows }
import ./values { Change, Row, RowId }

// Rows that stand in for those below them. An id that's covered but has no row reads as missing.
type Layer { rows: Rows, covered: Set<RowId> }

fn Layer.new() -> Layer { Layer { rows: Rows.new(), covered: Set() } }

fn Layer.set(edit self, id: RowId, take row: Row?) {
  @covered.add(id)
  @rows.set(id, row)
}

pub type Reader = session | rule(name: Text)

// Another commit has changed the row `id`, which matched `filter` before that or does now.
pub data Conflict { reader: Reader, filter: Filter, id: RowId }

// `reads` has each question that was asked, and who asked it first.
pub type Transaction { displaced: Layer, written: Layer, pub readonly reads: Map<Filter, Reader> }

pub fn Transaction.new() -> Transaction {
  Transaction { displaced: Layer.new(), written: Layer.new(), reads: Map() }
}

// Returns the row as it was when the transaction began.
fn Transaction.original(self, stored: Rows, id: RowId) -> read Row? {
  if @displaced.covered.has(id) { @displaced.rows.get(id) } else { stored.get(id) }
}

// Returns the row as the transaction has left it.
fn Transaction.current(self, stored: Rows, id: RowId) -> read Row? {
  if @written.covered.has(id) { @written.rows.get(id) } else { @original(stored, id) }
}

// Returns the rows that match, in the order of their keys.
//
// Every public way to see or change a row notes a read, so that none can miss the conflict check.
pub fn Transaction.find(
  edit self,
  stored: Rows,
  filter: Filter,
  reader: Reader,
) -> List<(RowId, Row)> {
  @note_read(filter, reader)
  var found = @written.rows.find(filter)
  found += @displaced.rows.find(filter).filter(id => not @written.covered.has(id))
  found += stored.find(filter).filter(id => not @covers(id))
  found.sort_with((first, second) => first.is_before(second))
  found.map(id => (id, copy @current(stored, id) else panic("a row that was found exists")))
}

pub fn Transaction.exists(edit self, stored: Rows, filter: Filter, reader: Reader) -> Bool {
  @note_read(filter, reader)
  @written.rows.find_one(filter, _ => true) is not none
    or @displaced.rows.find_one(filter, id => not @written.covered.has(id)) is not none
    or stored.find_one(filter, id => not @covers(id)) is not none
}

fn Transaction.covers(self, id: RowId) -> Bool {
  @written.covered.has(id) or @displaced.covered.has(id)
}

// Inserts or replaces the row, or deletes it if it's none. A write relies on the row that it
// replaces, so it counts as a read too, and two writes of one row conflict.
pub fn Transaction.write(edit self, stored: Rows, id: RowId, row: Row?, writer: Reader) -> Change {
  @note_read(Filter.by_key(id), writer)
  change = Change { id, before: @current(stored, id), after: row }
  @written.set(id, row)
  change
}

fn Transaction.note_read(edit self, filter: Filter, reader: Reader) {
  if not @reads.has(filter) { @reads[filter] = reader }
}

// Keeps the snapshot as it is. Call this before another commit changes a stored row.
pub fn Transaction.preserve(edit self, stored: Rows, id: RowId) {
  if not @displaced.covered.has(id) { @displaced.set(id, stored.get(id)) }
}

// Returns how the rows now differ from the snapshot, however they got there, by table and key.
pub fn Transaction.net_changes(self, stored: Rows) -> List<Change> {
  var changes = List<Change>()
  for id in @written.covered {
    change = Change { id, before: @original(stored, id), after: @current(stored, id) }
    if change.before != change.after { changes.push(change) }
  }

  changes.sort_with((first, second) => first.id.is_before(second.id))
  changes
}

// Returns the earliest read whose rows differ between the snapshot and what's stored now.
pub fn Transaction.find_conflict(self, stored: Rows) -> Conflict? {
  // Both versions of the changed rows are indexed, so that a read needn't be tried on each one.
  var were = Rows.new(), are = Rows.new()
  for id in @displaced.covered {
    if @displaced.rows.get(id) == stored.get(id) { continue }
    were.set(id, @displaced.rows.get(id))
    are.set(id, stored.get(id))
  }

  for filter, reader in @reads {
    changed = were.find_one(filter, _ => true) else are.find_one(filter, _ => true)
    if changed is some(id) { return Conflict { reader, filter, id } }
  }

  none
}
