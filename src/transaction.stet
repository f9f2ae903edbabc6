// A transaction: what it sees, what it has read, and whether that still stands.
import ./bookmarks { Bookmarks }
import ./filters { Filter }
import ./layers { Layers }
import ./meaning { count_of }
import ./rows { Rows }
import ./tallies { Tallies }
import ./values { Change, Row, RowId, leads }

// Who asked a question. A check only reads what's stored by now, so it never has a conflict.
pub type Reader = session | rule(name: Text) | check

// Another commit has changed the row `id`, which matched `filter` before that or does now.
pub data Conflict { reader: Reader, filter: Filter, id: RowId }

// `reads` has each question that was asked, and who asked it first. The type is unique, so that
// nobody can ask a copy, or put an earlier one back, and so lose a read. `tallies` and `bookmarks`
// are caches, which speed up `count` and `exists`.
pub unique type Transaction {
  layers: Layers,
  pub readonly reads: Map<Filter, Reader>,
  tallies: Tallies = Tallies.new(),
  bookmarks: Bookmarks = Bookmarks.new(),
}
  // Nothing that a transaction does changes its snapshot. `preserve` claims that for itself.
  claim every method except [preserve] {
    every stored: Rows, id: RowId { @snapshot(stored, id) == (old self).snapshot(stored, id) }
  }

  // Every write counts as a read, and no read is forgotten.
  claim every id in @layers.written.covered { @reads.has(Filter.by_key(id)) }
  claim every method {
    every filter, _ in old @reads { @reads.has(filter) }
  }

// The row in the transaction's snapshot, and in its view, which has its own writes too.
pub spec fn Transaction.snapshot(self, stored: Rows, id: RowId) -> Row? {
  @layers.snapshot(stored, id)
}

pub spec fn Transaction.view(self, stored: Rows, id: RowId) -> Row? { @layers.view(stored, id) }

// Its view has just the rows of `world`.
pub spec fn Transaction.shows(self, stored: Rows, world: Rows) -> Bool {
  every id: RowId { @view(stored, id) == world.get(id) }
}

// `world` is all that's stored by now, with the transaction's net changes.
pub spec fn Transaction.would_leave(self, stored: Rows, world: Rows) -> Bool {
  every id: RowId {
    row = @view(stored, id)
    world.get(id) == if row == @snapshot(stored, id) { stored.get(id) } else { row }
  }
}

pub spec fn Transaction.changes_nothing(self, stored: Rows) -> Bool {
  every id: RowId { @view(stored, id) == @snapshot(stored, id) }
}

// It has the snapshot of `earlier`, and all of its reads.
pub spec fn Transaction.continues(self, earlier: Transaction) -> Bool {
  identical(@layers.displaced, earlier.layers.displaced)
    and every filter, _ in earlier.reads { @reads.has(filter) }
}

pub spec fn Transaction.has_only_read_since(self, earlier: Transaction) -> Bool {
  @continues(earlier) and identical(@layers.written, earlier.layers.written)
}

// The changes are all that took each row from the snapshot to the view.
pub spec fn Transaction.is_explained_by(self, stored: Rows, changes: [Change]) -> Bool {
  every id: RowId { leads(changes, id, @snapshot(stored, id), @view(stored, id)) }
}

// The snapshot has its own copy of the row, so it no longer depends on what's stored.
pub spec fn Transaction.has_preserved(self, id: RowId) -> Bool { @layers.displaced.covered.has(id) }

// The row has changed since the snapshot, and the filter selects one version or the other.
pub spec fn Transaction.has_missed(self, stored: Rows, filter: Filter, id: RowId) -> Bool {
  @snapshot(stored, id) != stored.get(id)
    and (filter.selects(id, @snapshot(stored, id)) or filter.selects(id, stored.get(id)))
}

// Every read would give the same answer on what's stored now.
pub spec fn Transaction.is_up_to_date(self, stored: Rows) -> Bool {
  every filter, _ in @reads {
    every id: RowId { not @has_missed(stored, filter, id) }
  }
}

// Both caches are true of these stored rows. A transaction doesn't hold those rows, so this can't
// be a claim of its type, and each function that's given both has to pass it on.
pub spec fn Transaction.caches_agree_with(self, stored: Rows) -> Bool {
  opaque

  @tallies.agree_with(@layers, stored) and @bookmarks.agree_with(@layers, stored)
}

pub fn Transaction.new() -> Transaction {
  claim every stored: Rows { result.caches_agree_with(stored) }
  claim every stored: Rows, id: RowId {
    result.snapshot(stored, id) == stored.get(id) and result.view(stored, id) == stored.get(id)
  }

  Transaction { layers: Layers.new(), reads: Map() }
}

// Returns the rows that match, in the order of their keys.
//
// Every public way to see or change a row notes a read, so that none can miss the conflict check.
pub fn Transaction.find(
  edit self,
  stored: Rows,
  filter: Filter,
  reader: Reader,
) -> List<(RowId, Row)> {
  claim @reads.has(filter)
  claim if (old self).caches_agree_with(stored) { @caches_agree_with(stored) }
  claim result.all_distinct(entry => entry.0)
  claim every entry in result {
    @view(stored, entry.0) == entry.1 and filter.matches(entry.0, entry.1)
  }

  claim every id: RowId {
    if filter.selects(id, @view(stored, id)) {
      any entry in result { entry.0 == id }
    }
  }

  @note_read(filter, reader)
  @layers.find(stored, filter)
}

pub fn Transaction.exists(edit self, stored: Rows, filter: Filter, reader: Reader) -> Bool {
  proved require @caches_agree_with(stored)
  claim @reads.has(filter) and @caches_agree_with(stored)
  claim result == any id: RowId { filter.selects(id, @view(stored, id)) }

  @note_read(filter, reader)
  @bookmarks.exists(@layers, stored, filter)
}

// If the rows that match are a whole bucket, it counts them without visiting any.
pub fn Transaction.count(edit self, stored: Rows, filter: Filter, reader: Reader) -> Int {
  proved require @caches_agree_with(stored)
  claim @reads.has(filter) and @caches_agree_with(stored)
  claim every world: Rows {
    if @shows(stored, world) { result == count_of(filter, world) }
  }

  bucket = rows.exact_bucket(filter) else {
    found = @find(stored, filter, reader)
    prove every world: Rows {
      if @shows(stored, world) { found.size == count_of(filter, world) }
    } by {
      meaning.is_count(found.map(entry => entry.0), filter, world)
    }

    return found.size
  }

  prove every world: Rows {
    if @shows(stored, world) {
      @layers.members(stored, bucket).size == count_of(filter, world)
    }
  } by {
    meaning.is_count(@layers.members(stored, bucket), filter, world)
  }

  @note_read(filter, reader)
  @tallies.count(@layers, stored, bucket)
}

// Inserts or replaces the row, or deletes it if it's none. A write relies on the row that it
// replaces, so it counts as a read too, and two writes of one row conflict.
pub fn Transaction.write(edit self, stored: Rows, id: RowId, row: Row?, writer: Reader) -> Change {
  proved require @caches_agree_with(stored)
  claim @caches_agree_with(stored)
  claim result.id == id and result.before == (old self).view(stored, id) and result.after == row
  claim @view(stored, id) == row
  claim every other: RowId {
    other == id or @view(stored, other) == (old self).view(stored, other)
  }

  @note_read(Filter.by_key(id), writer)
  change = @layers.write(stored, id, row)
  @bookmarks.note_write(id)
  @tallies.note_write(change)
  change
}

pub fn Transaction.note_read(edit self, filter: Filter, reader: Reader) {
  claim every stored: Rows {
    @caches_agree_with(stored) == (old self).caches_agree_with(stored)
  }

  if not @reads.has(filter) { @reads[filter] = reader }
}

// Keeps the snapshot as it is. Call this before another commit changes a stored row to `row`.
pub fn Transaction.preserve(edit self, stored: Rows, id: RowId, row: Row?) {
  proved require @caches_agree_with(stored)
  claim @has_preserved(id)
  claim every later: Rows {
    if later.has_only_set(id, row, stored) { @caches_agree_with(later) }
  }

  claim every other: RowId {
    @snapshot(stored, other) == (old self).snapshot(stored, other)
  }

  if @layers.preserve(stored, id) { @bookmarks.note_displaced(id) }
  @bookmarks.note_commit(id)
  @tallies.note_commit(stored, id, row)
}

// Gives up the snapshot, and so shows the stored rows as they would be with the writes.
pub fn Transaction.rebased(take self) -> Transaction {
  claim every stored: Rows { result.caches_agree_with(stored) }
  claim every stored: Rows, id: RowId { result.snapshot(stored, id) == stored.get(id) }
  claim every stored: Rows, world: Rows {
    if (old self).is_up_to_date(stored) and (old self).would_leave(stored, world) {
      result.shows(stored, world)
    }
  }

  Transaction { layers: @layers.rebased(), reads: @reads }
}

// Returns how the rows now differ from the snapshot, however they got there, by table and key.
pub fn Transaction.net_changes(self, stored: Rows) -> List<Change> {
  claim every change in result {
    change.before == @snapshot(stored, change.id)
      and change.after == @view(stored, change.id)
      and change.before != change.after
  }

  claim every id: RowId {
    if @view(stored, id) != @snapshot(stored, id) {
      any change in result { change.id == id }
    }
  }

  claim result.all_distinct(change => change.id)
  claim @is_explained_by(stored, result)

  changes = @layers.net_changes(stored)
  prove every id: RowId { leads(changes, id, @snapshot(stored, id), @view(stored, id)) } by {
    values.leads_directly(changes, id, @snapshot(stored, id), @view(stored, id))
  }

  changes
}

// Returns the earliest read whose rows differ between the snapshot and what's stored now.
pub fn Transaction.find_conflict(self, stored: Rows) -> Conflict? {
  claim if result is none { @is_up_to_date(stored) }
  claim if result is some(conflict) {
    @reads.has(conflict.filter) and @has_missed(stored, conflict.filter, conflict.id)
  }

  (were, are) = @layers.changed_rows(stored)
  for filter, reader in @reads {
    changed = were.find_one(filter) else are.find_one(filter)
    if changed is some(id) { return Conflict { reader, filter, id } }
  }

  none
}

// A transaction that's up to date never overwrites a change that it didn't see.
pub proof fn no_update_is_lost(work: Transaction, stored: Rows, id: RowId) {
  require work.is_up_to_date(stored)
  claim work.view(stored, id) == work.snapshot(stored, id)
    or stored.get(id) == work.snapshot(stored, id)
}
