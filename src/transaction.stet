// A transaction's view of the data, what it has read, and whether that still stands.
//
// Taking a snapshot copies nothing. A transaction reads the stored rows through two layers: the old
// versions of rows that others have changed since it began, and above those its own writes.
import ./bookmarks { Bookmarks }
import ./filters { Filter }
import ./meaning { count_of }
import ./rows { Bucket, Rows }
import ./tally { Grouping, Tally, grouping_of }
import ./values { Change, Row, RowId, TableId, leads }

// Rows that stand in for those below them. An id that's covered but has no row reads as missing.
type Layer { rows: Rows, covered: Set<RowId> }
  claim every id: RowId { @covered.has(id) or @rows.get(id) is none }

fn Layer.new() -> Layer { Layer { rows: Rows.new(), covered: Set() } }

fn Layer.set(edit self, id: RowId, take row: Row?) {
  @covered.add(id)
  @rows.set(id, row)
}

// How far `exists` has got in each layer, and in the stored rows. A row that's covered stays so,
// and needn't be looked at again.
data Searches {
  written: Bookmarks = Bookmarks.new(),
  displaced: Bookmarks = Bookmarks.new(),
  stored: Bookmarks = Bookmarks.new(),
}

pub type Reader = session | rule(name: Text)

// Another commit has changed the row `id`, which matched `filter` before that or does now.
pub data Conflict { reader: Reader, filter: Filter, id: RowId }

// `reads` has each question that was asked, and who asked it first. The type is unique, so that
// nobody can ask a copy, or put an earlier one back, and so lose a read. `tallies` has the
// groupings that it has counted by.
pub unique type Transaction {
  displaced: Layer,
  written: Layer,
  pub readonly reads: Map<Filter, Reader>,
  tallies: Map<Grouping, Tally> = Map(),
  searches: Searches = Searches {},
}
  // Nothing that a transaction does changes its snapshot. `preserve` claims that for itself.
  claim every method except [preserve] {
    every stored: Rows, id: RowId { @snapshot(stored, id) == (old self).snapshot(stored, id) }
  }

  // Every write counts as a read, and no read is forgotten.
  claim every id in @written.covered { @reads.has(Filter.by_key(id)) }
  claim every method {
    every filter, _ in old @reads { @reads.has(filter) }
  }

// The row in the transaction's snapshot, and in its view, which has its own writes too.
pub spec fn Transaction.snapshot(self, stored: Rows, id: RowId) -> Row? {
  if @displaced.covered.has(id) { @displaced.rows.get(id) } else { stored.get(id) }
}

pub spec fn Transaction.view(self, stored: Rows, id: RowId) -> Row? {
  if @written.covered.has(id) { @written.rows.get(id) } else { @snapshot(stored, id) }
}

// Its view has just the rows of `world`.
pub spec fn Transaction.shows(self, stored: Rows, world: Rows) -> Bool {
  every id: RowId { @view(stored, id) == world.get(id) }
}

// `world` is all that's stored by now, with the transaction's net changes.
pub spec fn Transaction.would_leave(self, stored: Rows, world: Rows) -> Bool {
  every id: RowId {
    row = @view(stored, id)
    world.get(id) == if row == @snapshot(stored, id) { stored.get(id) } else { row }
  }
}

pub spec fn Transaction.changes_nothing(self, stored: Rows) -> Bool {
  every id: RowId { @view(stored, id) == @snapshot(stored, id) }
}

// It has the snapshot of `earlier`, and all of its reads.
pub spec fn Transaction.continues(self, earlier: Transaction) -> Bool {
  identical(@displaced, earlier.displaced)
    and every filter, _ in earlier.reads { @reads.has(filter) }
}

pub spec fn Transaction.has_only_read_since(self, earlier: Transaction) -> Bool {
  @continues(earlier) and identical(@written, earlier.written)
}

// The changes are all that took each row from the snapshot to the view.
pub spec fn Transaction.is_explained_by(self, stored: Rows, changes: [Change]) -> Bool {
  every id: RowId { leads(changes, id, @snapshot(stored, id), @view(stored, id)) }
}

// The snapshot has its own copy of the row, so it no longer depends on what's stored.
pub spec fn Transaction.has_preserved(self, id: RowId) -> Bool { @displaced.covered.has(id) }

// The row has changed since the snapshot, and the filter selects one version or the other.
pub spec fn Transaction.has_missed(self, stored: Rows, filter: Filter, id: RowId) -> Bool {
  @snapshot(stored, id) != stored.get(id)
    and (filter.selects(id, @snapshot(stored, id)) or filter.selects(id, stored.get(id)))
}

// Every read would give the same answer on what's stored now.
pub spec fn Transaction.is_up_to_date(self, stored: Rows) -> Bool {
  every filter, _ in @reads {
    every id: RowId { not @has_missed(stored, filter, id) }
  }
}

// The bucket's rows as they show through the layer, given those below it.
spec fn Layer.members(self, bucket: Bucket, below: [RowId]) -> [RowId] {
  opaque

  claim if below.all_distinct(id => id) { result.all_distinct(id => id) }
  claim every id: RowId {
    result.has(id) == if @covered.has(id) { bucket.holds(id, @rows.get(id)) } else { below.has(id) }
  }

  @rows.members(bucket) + below.filter(id => not @covered.has(id))
}

spec fn Transaction.members(self, stored: Rows, bucket: Bucket) -> [RowId] {
  claim result.all_distinct(id => id)
  claim every id: RowId { result.has(id) == bucket.holds(id, @view(stored, id)) }

  @written.members(bucket, @displaced.members(bucket, stored.members(bucket)))
}

spec fn Transaction.surplus(self, stored: Rows, bucket: Bucket) -> Int {
  @members(stored, bucket).size - stored.members(bucket).size
}

spec fn Transaction.has_true_tallies(self, stored: Rows) -> Bool {
  every bucket: Bucket {
    if @tallies.get(grouping_of(bucket)) is some(counted) {
      counted.grouping == grouping_of(bucket)
        and counted.surplus(bucket) == @surplus(stored, bucket)
    }
  }
}

spec fn Transaction.only_skips_covered(self, stored: Rows) -> Bool {
  every filter: Filter, id: RowId {
    not @searches.written.skips(@written.rows, filter, id)
      and (@written.covered.has(id) or not @searches.displaced.skips(@displaced.rows, filter, id))
      and (@covers(id) or not @searches.stored.skips(stored, filter, id))
  }
}

// What it remembers to speed up `count` and `exists` is true of these stored rows.
pub spec fn Transaction.caches_agree_with(self, stored: Rows) -> Bool {
  opaque

  @has_true_tallies(stored) and @only_skips_covered(stored)
}

pub fn Transaction.new() -> Transaction {
  claim every stored: Rows { result.caches_agree_with(stored) }
  claim every stored: Rows, id: RowId {
    result.snapshot(stored, id) == stored.get(id) and result.view(stored, id) == stored.get(id)
  }

  Transaction { displaced: Layer.new(), written: Layer.new(), reads: Map() }
}

// Returns the row as it was when the transaction began.
fn Transaction.original(self, stored: Rows, id: RowId) -> read Row? {
  if @displaced.covered.has(id) { @displaced.rows.get(id) } else { stored.get(id) }
}

// Returns the row as the transaction has left it.
fn Transaction.current(self, stored: Rows, id: RowId) -> read Row? {
  if @written.covered.has(id) { @written.rows.get(id) } else { @original(stored, id) }
}

// Returns the rows that match, in the order of their keys.
//
// Every public way to see or change a row notes a read, so that none can miss the conflict check.
pub fn Transaction.find(
  edit self,
  stored: Rows,
  filter: Filter,
  reader: Reader,
) -> List<(RowId, Row)> {
  claim @reads.has(filter)
  claim if (old self).caches_agree_with(stored) { @caches_agree_with(stored) }
  claim result.all_distinct(entry => entry.0)
  claim every entry in result {
    @view(stored, entry.0) == entry.1 and filter.matches(entry.0, entry.1)
  }

  claim every id: RowId {
    if filter.selects(id, @view(stored, id)) {
      any entry in result { entry.0 == id }
    }
  }

  @note_read(filter, reader)
  var found = @written.rows.find(filter)
  found += @displaced.rows.find(filter).filter(id => not @written.covered.has(id))
  prove found.all_distinct(id => id)
  found += stored.find(filter).filter(id => not @covers(id))
  prove found.all_distinct(id => id)
  found.sort_with((first, second) => first.is_before(second))
  prove found.all_distinct(id => id)
  found.map(id => (id, copy @current(stored, id) else panic("a row that was found exists")))
}

pub fn Transaction.exists(edit self, stored: Rows, filter: Filter, reader: Reader) -> Bool {
  proved require @caches_agree_with(stored)
  claim @reads.has(filter) and @caches_agree_with(stored)
  claim result == any id: RowId { filter.selects(id, @view(stored, id)) }

  @note_read(filter, reader)
  @searches.written.has_match(@written.rows, filter, _ => true)
    or @searches.displaced.has_match(@displaced.rows, filter, id => not @written.covered.has(id))
    or @searches.stored.has_match(
      stored,
      filter,
      id => not (@written.covered.has(id) or @displaced.covered.has(id)),
    )
}

// If the rows that match are a whole bucket, it counts them without visiting any.
pub fn Transaction.count(edit self, stored: Rows, filter: Filter, reader: Reader) -> Int {
  proved require @caches_agree_with(stored)
  claim @reads.has(filter) and @caches_agree_with(stored)
  claim every world: Rows {
    if @shows(stored, world) { result == count_of(filter, world) }
  }

  bucket = rows.exact_bucket(filter) else {
    found = @find(stored, filter, reader)
    prove every world: Rows {
      if @shows(stored, world) { found.size == count_of(filter, world) }
    } by {
      meaning.is_count(found.map(entry => entry.0), filter, world)
    }

    return found.size
  }

  prove every world: Rows {
    if @shows(stored, world) { @members(stored, bucket).size == count_of(filter, world) }
  } by {
    meaning.is_count(@members(stored, bucket), filter, world)
  }

  @note_read(filter, reader)
  grouping = grouping_of(bucket)
  if not @tallies.has(grouping) { @tallies[grouping] = @tally_by(stored, grouping) }
  stored.size_of(bucket) + @tallies[grouping].surplus(bucket)
}

fn Transaction.tally_by(self, stored: Rows, grouping: Grouping) -> Tally {
  claim result.grouping == grouping
  claim every bucket: Bucket {
    if grouping_of(bucket) == grouping { result.surplus(bucket) == @surplus(stored, bucket) }
  }

  var counted = Tally.new(grouping)
  ids = @covered_in(grouping.table_id)
  for at, id in ids {
    invariant counted.grouping == grouping
    invariant every bucket: Bucket {
      if grouping_of(bucket) == grouping {
        counted.surplus(bucket)
          == ids[..at].count(done => @members(stored, bucket).has(done))
            - ids[..at].count(done => stored.members(bucket).has(done))
      }
    }

    counted.shift(id, stored.get(id), @current(stored, id))
  }

  prove every bucket: Bucket {
    if grouping_of(bucket) == grouping { counted.surplus(bucket) == @surplus(stored, bucket) }
  } by {
    values.sizes_differ_by(@members(stored, bucket), stored.members(bucket), ids)
  }

  counted
}

fn Transaction.covered_in(self, table_id: TableId) -> List<RowId> {
  claim result.all_distinct(id => id)
  claim every id: RowId { result.has(id) == (id.table_id == table_id and @covers(id)) }

  own = @written.covered.filter(id => id.table_id == table_id)
  own.union(@displaced.covered.filter(id => id.table_id == table_id)).into_list()
}

fn Transaction.covers(self, id: RowId) -> Bool {
  @written.covered.has(id) or @displaced.covered.has(id)
}

// Inserts or replaces the row, or deletes it if it's none. A write relies on the row that it
// replaces, so it counts as a read too, and two writes of one row conflict.
pub fn Transaction.write(edit self, stored: Rows, id: RowId, row: Row?, writer: Reader) -> Change {
  proved require @caches_agree_with(stored)
  claim @caches_agree_with(stored)
  claim result.id == id and result.before == (old self).view(stored, id) and result.after == row
  claim @view(stored, id) == row
  claim every other: RowId {
    other == id or @view(stored, other) == (old self).view(stored, other)
  }

  @note_read(Filter.by_key(id), writer)
  change = Change { id, before: @current(stored, id), after: row }
  @written.set(id, row)
  @searches.written.forget(id.table_id)
  for _, edit counted in @tallies { counted.shift(id, change.before, row) }
  prove every bucket: Bucket {
    @surplus(stored, bucket)
      == (old self).surplus(stored, bucket)
        - Int(bucket.holds(id, change.before))
        + Int(bucket.holds(id, row))
  } by {
    values.sizes_differ_by(@members(stored, bucket), (old self).members(stored, bucket), [id])
  }

  prove @only_skips_covered(stored)
  change
}

pub fn Transaction.note_read(edit self, filter: Filter, reader: Reader) {
  claim every stored: Rows {
    @caches_agree_with(stored) == (old self).caches_agree_with(stored)
  }

  if not @reads.has(filter) { @reads[filter] = reader }
}

// Keeps the snapshot as it is. Call this before another commit changes a stored row to `row`.
pub fn Transaction.preserve(edit self, stored: Rows, id: RowId, row: Row?) {
  proved require @caches_agree_with(stored)
  claim @has_preserved(id)
  claim every later: Rows {
    if later.has_only_set(id, row, stored) { @caches_agree_with(later) }
  }

  claim every other: RowId {
    @snapshot(stored, other) == (old self).snapshot(stored, other)
  }

  if not @displaced.covered.has(id) {
    @displaced.set(id, stored.get(id))
    @searches.displaced.forget(id.table_id)
  }

  @searches.stored.forget(id.table_id)
  for _, edit counted in @tallies { counted.shift(id, row, stored.get(id)) }
  prove every later: Rows, bucket: Bucket {
    if later.has_only_set(id, row, stored) {
      @surplus(later, bucket)
        == (old self).surplus(stored, bucket)
          - Int(bucket.holds(id, row))
          + Int(bucket.holds(id, stored.get(id)))
    }
  } by {
    values.same_size(@members(later, bucket), (old self).members(stored, bucket))
    values.sizes_differ_by(later.members(bucket), stored.members(bucket), [id])
  }

  prove every later: Rows {
    if later.has_only_set(id, row, stored) { @has_true_tallies(later) }
  }

  prove every later: Rows {
    if later.has_only_set(id, row, stored) { @only_skips_covered(later) }
  }
}

// Gives up the snapshot, and so shows the stored rows as they would be with the writes.
pub fn Transaction.rebased(take self) -> Transaction {
  claim every stored: Rows { result.caches_agree_with(stored) }
  claim every stored: Rows, id: RowId { result.snapshot(stored, id) == stored.get(id) }
  claim every stored: Rows, world: Rows {
    if (old self).is_up_to_date(stored) and (old self).would_leave(stored, world) {
      result.shows(stored, world)
    }
  }

  Transaction { displaced: Layer.new(), written: @written, reads: @reads }
}

// Returns how the rows now differ from the snapshot, however they got there, by table and key.
pub fn Transaction.net_changes(self, stored: Rows) -> List<Change> {
  claim every change in result {
    change.before == @snapshot(stored, change.id)
      and change.after == @view(stored, change.id)
      and change.before != change.after
  }

  claim every id: RowId {
    if @view(stored, id) != @snapshot(stored, id) {
      any change in result { change.id == id }
    }
  }

  claim result.all_distinct(change => change.id)
  claim @is_explained_by(stored, result)

  var changes = List<Change>()
  for id in @written.covered {
    invariant changes.all_distinct(change => change.id)
    invariant every change in changes { not _rest.has(change.id) }
    invariant every other: RowId {
      if not _rest.has(other) and @view(stored, other) != @snapshot(stored, other) {
        any change in changes { change.id == other }
      }
    }

    change = Change { id, before: @original(stored, id), after: @current(stored, id) }
    if change.before != change.after { changes.push(change) }
  }

  changes.sort_with((first, second) => first.id.is_before(second.id))
  prove every id: RowId { leads(changes, id, @snapshot(stored, id), @view(stored, id)) } by {
    values.leads_directly(changes, id, @snapshot(stored, id), @view(stored, id))
  }

  changes
}

// Returns the earliest read whose rows differ between the snapshot and what's stored now.
pub fn Transaction.find_conflict(self, stored: Rows) -> Conflict? {
  claim if result is none { @is_up_to_date(stored) }
  claim if result is some(conflict) {
    @reads.has(conflict.filter) and @has_missed(stored, conflict.filter, conflict.id)
  }

  (were, are) = @changed_rows(stored)
  for filter, reader in @reads {
    changed = were.find_one(filter) else are.find_one(filter)
    if changed is some(id) { return Conflict { reader, filter, id } }
  }

  none
}

// Returns the rows that have changed since the snapshot, as they were and as they are. They're
// indexed, so that a read needn't be tried on each one.
fn Transaction.changed_rows(self, stored: Rows) -> (Rows, Rows) {
  claim every id: RowId {
    if @snapshot(stored, id) == stored.get(id) {
      result.0.get(id) is none and result.1.get(id) is none
    } else {
      result.0.get(id) == @snapshot(stored, id) and result.1.get(id) == stored.get(id)
    }
  }

  var were = Rows.new(), are = Rows.new()
  for id in @displaced.covered {
    invariant every other: RowId {
      if _rest.has(other) or @snapshot(stored, other) == stored.get(other) {
        were.get(other) is none and are.get(other) is none
      } else {
        were.get(other) == @snapshot(stored, other) and are.get(other) == stored.get(other)
      }
    }

    if @displaced.rows.get(id) == stored.get(id) { continue }
    were.set(id, @displaced.rows.get(id))
    are.set(id, stored.get(id))
  }

  (were, are)
}

// A transaction that's up to date never overwrites a change that it didn't see.
pub proof fn no_update_is_lost(work: Transaction, stored: Rows, id: RowId) {
  require work.is_up_to_date(stored)
  claim work.view(stored, id) == work.snapshot(stored, id)
    or stored.get(id) == work.snapshot(stored, id)
}
