// A set of rows from any tables, with an index on every column.
import ./filters { Filter }
import ./values { Row, RowId, TableId, Value }

// The rows of a table, or those of them that have one value in one column.
pub type Bucket = whole(TableId) | cell(TableId, Size, Value)

pub spec fn Bucket.table_id(self) -> TableId {
  match self {
    :whole(table_id) | :cell(table_id, _, _) => table_id
  }
}

pub spec fn Bucket.holds(self, id: RowId, row: Row?) -> Bool {
  row is some(cells) and belongs(id, cells, self)
}

// Returns the bucket that holds just the rows that match, if there is one.
pub fn exact_bucket(filter: Filter) -> Bucket? {
  claim if result is some(bucket) {
    every id: RowId, row: Row? { bucket.holds(id, row) == filter.selects(id, row) }
  }

  match filter.conditions {
    [] => :whole(filter.table_id)
    [only] if only.comparison is :equal => :cell(filter.table_id, only.column, only.value)
    else => none
  }
}

// The keys of the rows in each bucket.
type Index = Map<Bucket, Set<Value>>

pub type Rows { by_id: Map<RowId, Row> = Map(), index: Index = Map() }
  claim every id, row in @by_id { row.first() == id.key }

  // Every row is in each of its buckets.
  claim every id, row in @by_id {
    every bucket: Bucket {
      if belongs(id, row, bucket) { lists(@index, bucket, id.key) }
    }
  }

  // A bucket has no other keys.
  claim every id: RowId, bucket: Bucket {
    if id.table_id == bucket.table_id() and lists(@index, bucket, id.key) {
      bucket.holds(id, @by_id.get(id))
    }
  }

spec fn belongs(id: RowId, row: Row, bucket: Bucket) -> Bool {
  match bucket {
    :whole(table_id) => table_id == id.table_id
    :cell(table_id, column, value) => table_id == id.table_id
      and (if column == 0 { id.key == value } else { column < row.size and row[column] == value })
  }
}

spec fn lists(index: Index, bucket: Bucket, key: Value) -> Bool {
  index.get(bucket) is some(keys) and keys.has(key)
}

pub fn Rows.new() -> Rows {
  claim result.by_id.is_empty()

  Rows {}
}

pub fn Rows.get(self, id: RowId) -> read Row? {
  claim if result is some(row) { row.first() == id.key }

  @by_id.get(id)
}

// This is a method and not a public field, so that package.stet can limit who reads it.
pub fn Rows.contents(self) -> read Map<RowId, Row> { @by_id }

// That row is the only change since `earlier`, and every other table's rows keep their order.
pub spec fn Rows.has_only_set(self, id: RowId, row: Row?, earlier: Rows) -> Bool {
  @get(id) == row
    and every other: RowId { other == id or @get(other) == earlier.get(other) }
    and every bucket: Bucket, position: Size, other: RowId {
      other.table_id == id.table_id
        or @lies_ahead(bucket, position, other) == earlier.lies_ahead(bucket, position, other)
    }
}

// Inserts or replaces the row, or deletes it if it's none.
pub fn Rows.set(edit self, id: RowId, take row: Row?) {
  require row is not some(cells) or cells.first() == id.key
  claim @has_only_set(id, old row, old self)

  if @by_id.swap_remove(id) is some(replaced) {
    unlist(edit @index, buckets_of(id, replaced), id.key)
  }

  added = take row else return
  list(edit @index, buckets_of(id, added), id.key)
  @by_id[id] = added
}

spec fn has_only_changed(buckets: [Bucket], before: Index, after: Index) -> Bool {
  every bucket: Bucket {
    buckets.has(bucket) or identical(after.get(bucket), before.get(bucket))
  }
}

fn list(edit index: Index, buckets: [Bucket], key: Value) {
  claim has_only_changed(buckets, old index, index)
  claim every bucket: Bucket, other: Value {
    lists(index, bucket, other)
      == (lists(old index, bucket, other) or (other == key and buckets.has(bucket)))
  }

  for bucket in buckets { index.get_or_insert(bucket, Set()).add(key) }
}

fn unlist(edit index: Index, buckets: [Bucket], key: Value) {
  claim has_only_changed(buckets, old index, index)
  claim every bucket: Bucket, other: Value {
    lists(index, bucket, other)
      == (lists(old index, bucket, other) and not (other == key and buckets.has(bucket)))
  }

  for bucket in buckets {
    edit keys = index[bucket]
    keys.swap_remove(key)
    if keys.is_empty() { index.swap_remove(bucket) }
  }
}

fn buckets_of(id: RowId, row: Row) -> List<Bucket> {
  claim every bucket: Bucket { result.has(bucket) == belongs(id, row, bucket) }

  var buckets: List<Bucket> = [:whole(id.table_id), :cell(id.table_id, 0, id.key)]
  for column in 1..row.size { buckets.push(:cell(id.table_id, column, row[column])) }

  buckets
}

// Returns the ids of the rows that match, in no particular order.
pub fn Rows.find(self, filter: Filter) -> List<RowId> {
  claim every id: RowId { result.has(id) == filter.selects(id, @get(id)) }
  claim result.all_distinct(id => id)

  var found = List<RowId>()
  keys = @index.get(@smallest_bucket(filter)) else return found
  for key in keys {
    invariant every id: RowId {
      found.has(id) == (filter.selects(id, @get(id)) and not _rest.has(id.key))
    }

    id = RowId { table_id: filter.table_id, key }
    if filter.matches(id, @by_id[id]) { found.push(id) }
  }

  found
}

// Returns the id of any one row that matches, without looking for the others.
pub fn Rows.find_one(self, filter: Filter) -> RowId? {
  claim if result is some(id) { filter.selects(id, @get(id)) }
  claim if result is none {
    every id: RowId { not filter.selects(id, @get(id)) }
  }

  var position: Size = 0
  @find_from(@smallest_bucket(filter), edit position, filter, _ => true)
}

// The row is in the bucket, at `start` or after it.
pub spec fn Rows.lies_ahead(self, bucket: Bucket, start: Size, id: RowId) -> Bool {
  id.table_id == bucket.table_id()
    and @index.get(bucket) is some(keys)
    and keys.position(id.key) is some(position)
    and position >= start
}

// Moves on through the bucket to a row that matches and is wanted, and returns that row's id.
pub fn Rows.find_from(
  self,
  bucket: Bucket,
  edit position: Size,
  filter: Filter,
  is_wanted: fn(RowId) -> Bool,
) -> RowId? {
  claim if result is some(id) { filter.selects(id, @get(id)) and is_wanted(id) }
  claim every id: RowId {
    if filter.selects(id, @get(id)) and is_wanted(id) and @lies_ahead(bucket, old position, id) {
      result is not none and @lies_ahead(bucket, position, id)
    }
  }

  keys = try @index.get(bucket)
  while position < keys.size {
    id = RowId { table_id: filter.table_id, key: keys.key_at(position) }
    if is_wanted(id) and filter.matches(id, @by_id[id]) { return id }
    position += 1
  }

  none
}

// Returns the smallest bucket that is sure to hold every match.
pub fn Rows.smallest_bucket(self, filter: Filter) -> Bucket {
  claim every id, row in @by_id {
    if filter.matches(id, row) { belongs(id, row, result) }
  }

  claim every id: RowId {
    if filter.selects(id, @get(id)) { @lies_ahead(result, 0, id) }
  }

  var smallest = Bucket.whole(filter.table_id)
  for condition in filter.conditions {
    if condition.comparison is not :equal { continue }
    bucket = Bucket.cell(filter.table_id, condition.column, condition.value)
    if @size_of(bucket) < @size_of(smallest) { smallest = bucket }
  }

  smallest
}

pub spec fn Rows.members(self, bucket: Bucket) -> [RowId] {
  opaque

  claim result.all_distinct(id => id)
  claim every id: RowId { result.has(id) == bucket.holds(id, @get(id)) }

  @by_id.keys().filter(id => bucket.holds(id, @get(id)))
}

pub fn Rows.size_of(self, bucket: Bucket) -> Size {
  claim result == @members(bucket).size

  keys = @index.get(bucket) else {
    proof values.same_size([], @members(bucket))
    return 0
  }

  proof values.same_size(
    keys.keys().map(key => RowId { table_id: bucket.table_id(), key }),
    @members(bucket),
  )
  keys.size
}
