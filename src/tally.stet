// A running count, for each bucket, of the rows that a transaction sees less those that are stored.
import ./rows { Bucket }
import ./values { Row, RowId, TableId }

// A way to put a table's rows in buckets: by one column, or else all together.
pub data Grouping { table_id: TableId, column: Size? }

pub fn grouping_of(bucket: Bucket) -> Grouping {
  match bucket {
    :whole(table_id) => Grouping { table_id, column: none }
    :cell(table_id, column, _) => Grouping { table_id, column }
  }
}

fn Grouping.bucket_for(self, id: RowId, row: Row?) -> Bucket? {
  claim every bucket: Bucket {
    (result == bucket) == (grouping_of(bucket) == self and bucket.holds(id, row))
  }

  if id.table_id != @table_id { return none }
  cells = try row
  column = @column else return :whole(@table_id)
  :cell(@table_id, column, if column == 0 { id.key } else { try cells.get(column) })
}

// It only covers the buckets of one grouping, so that a write costs nothing for the others.
pub type Tally { pub readonly grouping: Grouping, by_bucket: Map<Bucket, Int> = Map() }

pub fn Tally.new(grouping: Grouping) -> Tally { Tally { grouping } }

pub fn Tally.surplus(self, bucket: Bucket) -> Int { @by_bucket.get(bucket) else 0 }

// Counts one version of a row out, and another in.
pub fn Tally.shift(edit self, id: RowId, from: Row?, to: Row?) {
  claim @grouping == old @grouping
  claim every bucket: Bucket {
    if grouping_of(bucket) == @grouping {
      @surplus(bucket)
        == (old self).surplus(bucket) - Int(bucket.holds(id, from)) + Int(bucket.holds(id, to))
    }
  }

  if @grouping.bucket_for(id, from) is some(bucket) { @by_bucket.get_or_insert(bucket, 0) -= 1 }
  if @grouping.bucket_for(id, to) is some(bucket) { @by_bucket.get_or_insert(bucket, 0) += 1 }
}
