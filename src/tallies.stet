// Lets a transaction count a bucket's rows without visiting them. It keeps a running surplus for
// each bucket, which is the rows that the transaction sees less those that are stored.
import ./layers { Layers }
import ./rows { Bucket, Rows }
import ./values { Change, Row, RowId, TableId }

// It only has the groupings that have been counted by, so that a write costs nothing for the
// others.
pub type Tallies { by_grouping: Map<Grouping, Tally> = Map() }

spec fn surplus_in(layers: Layers, stored: Rows, bucket: Bucket) -> Int {
  layers.members(stored, bucket).size - stored.members(bucket).size
}

// Every surplus is right.
pub spec fn Tallies.agree_with(self, layers: Layers, stored: Rows) -> Bool {
  opaque

  every bucket: Bucket {
    if @by_grouping.get(grouping_of(bucket)) is some(tally) {
      tally.grouping == grouping_of(bucket)
        and tally.surplus(bucket) == surplus_in(layers, stored, bucket)
    }
  }
}

pub fn Tallies.new() -> Tallies {
  claim every layers: Layers, stored: Rows { result.agree_with(layers, stored) }

  Tallies {}
}

pub fn Tallies.count(edit self, layers: Layers, stored: Rows, bucket: Bucket) -> Int {
  proved require @agree_with(layers, stored)
  claim @agree_with(layers, stored) and result == layers.members(stored, bucket).size

  grouping = grouping_of(bucket)
  if not @by_grouping.has(grouping) { @by_grouping[grouping] = Tally.new(grouping, layers, stored) }
  stored.size_of(bucket) + @by_grouping[grouping].surplus(bucket)
}

// Call this for each of the transaction's own writes.
pub fn Tallies.note_write(edit self, change: Change) {
  claim every earlier: Layers, later: Layers, stored: Rows {
    if (old self).agree_with(earlier, stored) and later.has_only_made(change, stored, earlier) {
      @agree_with(later, stored)
    }
  } by {
    write_shifts_surplus(earlier, later, stored, change)
  }

  for _, edit tally in @by_grouping { tally.shift(change.id, change.before, change.after) }
}

// Call this before another commit changes a stored row to `row`.
pub fn Tallies.note_commit(edit self, stored: Rows, id: RowId, row: Row?) {
  claim every earlier: Layers, later: Layers, committed: Rows {
    if (old self).agree_with(earlier, stored)
        and committed.has_only_set(id, row, stored)
        and later.has_same_view(committed, earlier, stored) {
      @agree_with(later, committed)
    }
  } by {
    commit_shifts_surplus(earlier, later, stored, committed, id, row)
  }

  for _, edit tally in @by_grouping { tally.shift(id, row, stored.get(id)) }
}

// A way to put a table's rows in buckets: by one column, or else all together.
data Grouping { table_id: TableId, column: Size? }

fn grouping_of(bucket: Bucket) -> Grouping {
  match bucket {
    :whole(table_id) => Grouping { table_id, column: none }
    :cell(table_id, column, _) => Grouping { table_id, column }
  }
}

fn Grouping.bucket_for(self, id: RowId, row: Row?) -> Bucket? {
  claim every bucket: Bucket {
    (result == bucket) == (grouping_of(bucket) == self and bucket.holds(id, row))
  }

  if id.table_id != @table_id { return none }
  cells = try row
  column = @column else return :whole(@table_id)
  :cell(@table_id, column, if column == 0 { id.key } else { try cells.get(column) })
}

type Tally { grouping: Grouping, by_bucket: Map<Bucket, Int> = Map() }

fn Tally.new(grouping: Grouping, layers: Layers, stored: Rows) -> Tally {
  claim result.grouping == grouping
  claim every bucket: Bucket {
    if grouping_of(bucket) == grouping {
      result.surplus(bucket) == surplus_in(layers, stored, bucket)
    }
  }

  var counted = Tally { grouping }
  ids = layers.covered_in(grouping.table_id)
  for at, id in ids {
    invariant counted.grouping == grouping
    invariant every bucket: Bucket {
      if grouping_of(bucket) == grouping {
        counted.surplus(bucket)
          == ids[..at].count(done => layers.members(stored, bucket).has(done))
            - ids[..at].count(done => stored.members(bucket).has(done))
      }
    }

    counted.shift(id, stored.get(id), layers.current(stored, id))
  }

  prove every bucket: Bucket {
    if grouping_of(bucket) == grouping {
      counted.surplus(bucket) == surplus_in(layers, stored, bucket)
    }
  } by {
    values.sizes_differ_by(layers.members(stored, bucket), stored.members(bucket), ids)
  }

  counted
}

fn Tally.surplus(self, bucket: Bucket) -> Int { @by_bucket.get(bucket) else 0 }

// Counts one version of a row out, and another in.
fn Tally.shift(edit self, id: RowId, from: Row?, to: Row?) {
  claim @grouping == old @grouping
  claim every bucket: Bucket {
    if grouping_of(bucket) == @grouping {
      @surplus(bucket)
        == (old self).surplus(bucket) - Int(bucket.holds(id, from)) + Int(bucket.holds(id, to))
    }
  }

  if @grouping.bucket_for(id, from) is some(bucket) { @by_bucket.get_or_insert(bucket, 0) -= 1 }
  if @grouping.bucket_for(id, to) is some(bucket) { @by_bucket.get_or_insert(bucket, 0) += 1 }
}

proof fn write_shifts_surplus(earlier: Layers, later: Layers, stored: Rows, change: Change) {
  require later.has_only_made(change, stored, earlier)
  claim every bucket: Bucket {
    surplus_in(later, stored, bucket)
      == surplus_in(earlier, stored, bucket)
        - Int(bucket.holds(change.id, change.before))
        + Int(bucket.holds(change.id, change.after))
  } by {
    values.sizes_differ_by(later.members(stored, bucket), earlier.members(stored, bucket), [
      change.id,
    ])
  }
}

proof fn commit_shifts_surplus(
  earlier: Layers,
  later: Layers,
  stored: Rows,
  committed: Rows,
  id: RowId,
  row: Row?,
) {
  require committed.has_only_set(id, row, stored)
    and later.has_same_view(committed, earlier, stored)
  claim every bucket: Bucket {
    surplus_in(later, committed, bucket)
      == surplus_in(earlier, stored, bucket)
        - Int(bucket.holds(id, row))
        + Int(bucket.holds(id, stored.get(id)))
  } by {
    values.same_size(later.members(committed, bucket), earlier.members(stored, bucket))
    values.sizes_differ_by(committed.members(bucket), stored.members(bucket), [id])
  }
}
