// A transaction's view of the data.
//
// Taking a snapshot copies nothing. A transaction reads the stored rows through two layers: the old
// versions of rows that others have changed since it began, and above those its own writes.
import ./filters { Filter }
import ./rows { Rows }
import ./values { Change, Row, RowId }

// Rows that stand in for those below them. An id that's covered but has no row reads as missing.
type Layer { rows: Rows, covered: Set<RowId> }

fn Layer.new() -> Layer { Layer { rows: Rows.new(), covered: Set() } }

fn Layer.set(edit self, id: RowId, take row: Row?) {
  @covered.add(id)
  @rows.set(id, row)
}

pub type Transaction { displaced: Layer, written: Layer }

pub fn Transaction.new() -> Transaction {
  Transaction { displaced: Layer.new(), written: Layer.new() }
}

// Returns the row as it was when the transaction began.
pub fn Transaction.original(self, stored: Rows, id: RowId) -> read Row? {
  if @displaced.covered.has(id) { @displaced.rows.get(id) } else { stored.get(id) }
}

// Returns the row as the transaction has left it.
pub fn Transaction.current(self, stored: Rows, id: RowId) -> read Row? {
  if @written.covered.has(id) { @written.rows.get(id) } else { @original(stored, id) }
}

// Returns the ids of the rows that match, in the order of their keys.
pub fn Transaction.find(self, stored: Rows, filter: Filter) -> List<RowId> {
  var found = @written.rows.find(filter)
  found += @displaced.rows.find(filter).filter(id => not @written.covered.has(id))
  found += stored.find(filter).filter(id => not @covers(id))
  found.sort_with((first, second) => first.is_before(second))
  found
}

pub fn Transaction.exists(self, stored: Rows, filter: Filter) -> Bool {
  @written.rows.find_one(filter, _ => true) is not none
    or @displaced.rows.find_one(filter, id => not @written.covered.has(id)) is not none
    or stored.find_one(filter, id => not @covers(id)) is not none
}

fn Transaction.covers(self, id: RowId) -> Bool {
  @written.covered.has(id) or @displaced.covered.has(id)
}

// Inserts or replaces the row, or deletes it if it's none.
pub fn Transaction.write(edit self, id: RowId, take row: Row?) { @written.set(id, row) }

// Keeps the snapshot as it is. Call this before another commit changes a stored row.
pub fn Transaction.preserve(edit self, stored: Rows, id: RowId) {
  if not @displaced.covered.has(id) { @displaced.set(id, stored.get(id)) }
}

// Returns how the rows now differ from the snapshot, however they got there, by table and key.
pub fn Transaction.net_changes(self, stored: Rows) -> List<Change> {
  var changes = List<Change>()
  for id in @written.covered {
    change = Change { id, before: @original(stored, id), after: @current(stored, id) }
    if change.before != change.after { changes.push(change) }
  }

  changes.sort_with((first, second) => first.id.is_before(second.id))
  changes
}
