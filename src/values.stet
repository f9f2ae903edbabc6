// The data that the engine stores: values, rows, and changes to rows.

pub type Value = int(Int) | text(Text) | bool(Bool)

// Values of one type are ordered as usual. Scripts can't compare values of two types.
pub fn Value.is_below(self, other: Value) -> Bool {
  match self {
    :int(left) => other is :int(right) and left < right
    :text(left) => other is :text(right) and left < right
    :bool(left) => other is :bool(right) and left < right
  }
}

// A value for each of a table's columns. The first one is the row's key. It's frozen so that
// snapshots and changes can share it.
pub type Row = Frozen<List<Value>>

// A table's position in the catalog.
pub type TableId = Size

pub data RowId { table_id: TableId, key: Value }

pub fn RowId.is_before(self, other: RowId) -> Bool {
  if @table_id == other.table_id { @key.is_below(other.key) } else { @table_id < other.table_id }
}

// A row that doesn't exist is none, so an insert has no `before` and a delete has no `after`.
pub data Change { id: RowId, before: Row?, after: Row? }

pub type Event = insert | update | delete

pub fn Change.event(self) -> Event {
  claim match result {
    :insert => @before is none
    :update => @before is not none and @after is not none
    :delete => @before is not none and @after is none
  }

  if @before is none { :insert } else if @after is none { :delete } else { :update }
}

// Returns the new row, or the old one if it was deleted.
pub fn Change.row(self) -> Row {
  @after else @before else panic("a change has a row on one side")
}

// The changes are the whole story of how the row got from `from` to `to`. Each of its changes is a
// real one, and starts where the one before left off.
pub spec fn leads(changes: [Change], id: RowId, from: Row?, to: Row?) -> Bool {
  last = changes.last() else return from == to
  earlier = changes[..changes.size - 1]
  if last.id != id { return leads(earlier, id, from, to) }
  last.after == to and last.before != to and leads(earlier, id, from, last.before)
}

// One story can carry on where another ends.
pub proof fn leads_on(
  first: [Change],
  second: [Change],
  id: RowId,
  from: Row?,
  midway: Row?,
  to: Row?,
) {
  claim if leads(first, id, from, midway) and leads(second, id, midway, to) {
    leads(first + second, id, from, to)
  }
}

// Where no row is listed twice, a row's story is its one change, or else that nothing happened.
pub proof fn leads_directly(changes: [Change], id: RowId, from: Row?, to: Row?) {
  require changes.all_distinct(change => change.id)
  claim every change in changes {
    if change.id == id and change.before == from and change.after == to and from != to {
      leads(changes, id, from, to)
    }
  }

  claim if from == to and every change in changes { change.id != id } {
    leads(changes, id, from, to)
  }
}

// Two lists of the same ids, each once, are as long as each other.
pub proof fn same_size(first: [RowId], second: [RowId]) {
  require first.all_distinct(id => id) and second.all_distinct(id => id)
  require every id: RowId { first.has(id) == second.has(id) }
  claim first.size == second.size

  pigeonhole(first, id => id, second)
  pigeonhole(second, id => id, first)
}

// If they only differ in some of the ids, those account for the difference in their sizes.
pub proof fn sizes_differ_by(first: [RowId], second: [RowId], ids: [RowId]) {
  require first.all_distinct(id => id)
    and second.all_distinct(id => id)
    and ids.all_distinct(id => id)
  require every id: RowId { ids.has(id) or first.has(id) == second.has(id) }
  claim first.size - second.size == ids.count(id => first.has(id)) - ids.count(id => second.has(id))

  same_size(
    first + ids.filter(id => not first.has(id)),
    second + ids.filter(id => not second.has(id)),
  )
}
