// How a transaction sees the stored rows.
//
// Taking a snapshot copies nothing. A transaction reads the stored rows through two layers: the old
// versions of rows that others have changed since it began, and above those its own writes.
import ./filters { Filter }
import ./rows { Bucket, Rows }
import ./values { Change, Row, RowId, TableId }

// Rows that stand in for those below them. An id that's covered but has no row reads as missing.
pub type Layer { pub readonly rows: Rows, pub readonly covered: Set<RowId> }
  claim every id: RowId { @covered.has(id) or @rows.get(id) is none }

fn Layer.new() -> Layer { Layer { rows: Rows.new(), covered: Set() } }

// It covers that row, which is the only change since `earlier`.
pub spec fn Layer.has_only_set(self, id: RowId, earlier: Layer) -> Bool {
  @rows.has_only_set(id, @rows.get(id), earlier.rows) and every other: RowId {
    @covered.has(other) == (other == id or earlier.covered.has(other))
  }
}

fn Layer.set(edit self, id: RowId, take row: Row?) {
  claim @has_only_set(id, old self)

  @covered.add(id)
  @rows.set(id, row)
}

pub type Layers { pub readonly displaced: Layer, pub readonly written: Layer }

// The row in the transaction's snapshot, and in its view, which has its own writes too.
pub spec fn Layers.snapshot(self, stored: Rows, id: RowId) -> Row? {
  if @displaced.covered.has(id) { @displaced.rows.get(id) } else { stored.get(id) }
}

pub spec fn Layers.view(self, stored: Rows, id: RowId) -> Row? {
  if @written.covered.has(id) { @written.rows.get(id) } else { @snapshot(stored, id) }
}

// The change is all that has happened to the view since `earlier`.
pub spec fn Layers.has_only_made(self, change: Change, stored: Rows, earlier: Layers) -> Bool {
  earlier.view(stored, change.id) == change.before
    and @view(stored, change.id) == change.after
    and every other: RowId {
      other == change.id or @view(stored, other) == earlier.view(stored, other)
    }
}

pub spec fn Layers.has_same_view(
  self,
  stored: Rows,
  earlier: Layers,
  earlier_stored: Rows,
) -> Bool {
  every id: RowId { @view(stored, id) == earlier.view(earlier_stored, id) }
}

// The bucket's rows as they show through the layer, given those below it.
spec fn Layer.members(self, bucket: Bucket, below: [RowId]) -> [RowId] {
  opaque

  claim if below.all_distinct(id => id) { result.all_distinct(id => id) }
  claim every id: RowId {
    result.has(id) == if @covered.has(id) { bucket.holds(id, @rows.get(id)) } else { below.has(id) }
  }

  @rows.members(bucket) + below.filter(id => not @covered.has(id))
}

pub spec fn Layers.members(self, stored: Rows, bucket: Bucket) -> [RowId] {
  claim result.all_distinct(id => id)
  claim every id: RowId { result.has(id) == bucket.holds(id, @view(stored, id)) }

  @written.members(bucket, @displaced.members(bucket, stored.members(bucket)))
}

pub fn Layers.new() -> Layers { Layers { displaced: Layer.new(), written: Layer.new() } }

// Keeps just the writes, which then lie directly on the stored rows.
pub fn Layers.rebased(take self) -> Layers { Layers { displaced: Layer.new(), written: @written } }

// Returns the row as it was when the transaction began.
fn Layers.original(self, stored: Rows, id: RowId) -> read Row? {
  if @displaced.covered.has(id) { @displaced.rows.get(id) } else { stored.get(id) }
}

// Returns the row as the transaction has left it.
pub fn Layers.current(self, stored: Rows, id: RowId) -> read Row? {
  if @written.covered.has(id) { @written.rows.get(id) } else { @original(stored, id) }
}

pub fn Layers.covered_in(self, table_id: TableId) -> List<RowId> {
  claim result.all_distinct(id => id)
  claim every id: RowId { result.has(id) == (id.table_id == table_id and @covers(id)) }

  own = @written.covered.filter(id => id.table_id == table_id)
  own.union(@displaced.covered.filter(id => id.table_id == table_id)).into_list()
}

pub fn Layers.covers(self, id: RowId) -> Bool {
  @written.covered.has(id) or @displaced.covered.has(id)
}

// Returns the rows of the view that match, in the order of their keys.
pub fn Layers.find(self, stored: Rows, filter: Filter) -> List<(RowId, Row)> {
  claim result.all_distinct(entry => entry.0)
  claim every entry in result {
    @view(stored, entry.0) == entry.1 and filter.matches(entry.0, entry.1)
  }

  claim every id: RowId {
    if filter.selects(id, @view(stored, id)) {
      any entry in result { entry.0 == id }
    }
  }

  var found = @written.rows.find(filter)
  found += @displaced.rows.find(filter).filter(id => not @written.covered.has(id))
  prove found.all_distinct(id => id)
  found += stored.find(filter).filter(id => not @covers(id))
  prove found.all_distinct(id => id)
  found.sort_with((first, second) => first.is_before(second))
  prove found.all_distinct(id => id)
  found.map(id => (id, copy @current(stored, id) else panic("a row that was found exists")))
}

pub fn Layers.write(edit self, stored: Rows, id: RowId, row: Row?) -> Change {
  change = Change { id, before: @current(stored, id), after: row }
  @written.set(id, row)
  change
}

// Gives the snapshot its own copy of a stored row. Returns false if it already had one.
pub fn Layers.preserve(edit self, stored: Rows, id: RowId) -> Bool {
  if @displaced.covered.has(id) { return false }
  @displaced.set(id, stored.get(id))
  true
}

// Returns how the rows now differ from the snapshot, however they got there, by table and key.
pub fn Layers.net_changes(self, stored: Rows) -> List<Change> {
  claim every change in result {
    change.before == @snapshot(stored, change.id)
      and change.after == @view(stored, change.id)
      and change.before != change.after
  }

  claim every id: RowId {
    if @view(stored, id) != @snapshot(stored, id) {
      any change in result { change.id == id }
    }
  }

  claim result.all_distinct(change => change.id)

  var changes = List<Change>()
  for id in @written.covered {
    invariant every change in changes { not _rest.has(change.id) }
    invariant every other: RowId {
      if not _rest.has(other) and @view(stored, other) != @snapshot(stored, other) {
        any change in changes { change.id == other }
      }
    }

    change = Change { id, before: @original(stored, id), after: @current(stored, id) }
    if change.before != change.after { changes.push(change) }
  }

  changes.sort_with((first, second) => first.id.is_before(second.id))
  changes
}

// Returns the rows that have changed since the snapshot, as they were and as they are. They're
// indexed, so that a read needn't be tried on each one.
pub fn Layers.changed_rows(self, stored: Rows) -> (Rows, Rows) {
  claim every id: RowId {
    if @snapshot(stored, id) == stored.get(id) {
      result.0.get(id) is none and result.1.get(id) is none
    } else {
      result.0.get(id) == @snapshot(stored, id) and result.1.get(id) == stored.get(id)
    }
  }

  var were = Rows.new(), are = Rows.new()
  for id in @displaced.covered {
    invariant every other: RowId {
      if _rest.has(other) or @snapshot(stored, other) == stored.get(other) {
        were.get(other) is none and are.get(other) is none
      } else {
        were.get(other) == @snapshot(stored, other) and are.get(other) == stored.get(other)
      }
    }

    if @displaced.rows.get(id) == stored.get(id) { continue }
    were.set(id, @displaced.rows.get(id))
    are.set(id, stored.get(id))
  }

  (were, are)
}
