// A set of rows from any tables, with an index on every column.
import ./filters { Filter }
import ./values { Row, RowId, TableId, Value }

// The rows of a table, or those of them that have one value in one column.
type Bucket = whole(TableId) | cell(TableId, Size, Value)

pub type Rows {
  pub readonly by_id: Map<RowId, Row> = Map(),
  index: Map<Bucket, Set<Value>> = Map(),
}

pub fn Rows.new() -> Rows { Rows {} }

pub fn Rows.get(self, id: RowId) -> read Row? { @by_id.get(id) }

// Inserts or replaces the row, or deletes it if it's none.
pub fn Rows.set(edit self, id: RowId, take row: Row?) {
  if @by_id.swap_remove(id) is some(replaced) {
    for bucket in buckets_of(id, replaced) {
      edit keys = @index[bucket]
      keys.swap_remove(id.key)
      if keys.is_empty() { @index.swap_remove(bucket) }
    }
  }

  added = take row else return
  for bucket in buckets_of(id, added) { @index.get_or_insert(bucket, Set()).add(id.key) }
  @by_id[id] = added
}

fn buckets_of(id: RowId, row: Row) -> List<Bucket> {
  List.filled_by(row.size + 1, column => {
    if column < row.size {
      Bucket.cell(id.table_id, column, row[column])
    } else {
      :whole(id.table_id)
    }
  })
}

// Returns the ids of the rows that match, in no particular order.
pub fn Rows.find(self, filter: Filter) -> List<RowId> {
  var found = List<RowId>()
  keys = @index.get(@smallest_bucket(filter)) else return found
  for key in keys {
    id = RowId { table_id: filter.table_id, key }
    if filter.matches(id, @by_id[id]) { found.push(id) }
  }

  found
}

// Returns the id of any one row that matches and is wanted, without looking for the others.
pub fn Rows.find_one(self, filter: Filter, is_wanted: fn(RowId) -> Bool) -> RowId? {
  for key in try @index.get(@smallest_bucket(filter)) {
    id = RowId { table_id: filter.table_id, key }
    if is_wanted(id) and filter.matches(id, @by_id[id]) { return id }
  }

  none
}

// Returns the smallest bucket that is sure to hold every match.
fn Rows.smallest_bucket(self, filter: Filter) -> Bucket {
  var smallest = Bucket.whole(filter.table_id)
  for condition in filter.conditions {
    if condition.comparison is not :equal { continue }
    bucket = Bucket.cell(filter.table_id, condition.column, condition.value)
    if @size_of(bucket) < @size_of(smallest) { smallest = bucket }
  }

  smallest
}

fn Rows.size_of(self, bucket: Bucket) -> Size { @index.get(bucket)?.size else 0 }
