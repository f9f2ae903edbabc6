import random
import ./filters { Comparison, Condition }
import ./samples { Bit, Search, Write, id_of, row_of, with_value }

type Step = mine(Write) | theirs(Write)

fn put(edit plain: Map<RowId, Row>, write: Write) {
  if write.row() is some(row) { plain[write.id()] = row } else { plain.swap_remove(write.id()) }
}

fn Transaction.put(edit self, stored: Rows, id: RowId, row: Row?) {
  _ = @write(stored, id, row, :session)
}

// Stores a row as another transaction's commit would.
fn Transaction.miss(edit self, edit stored: Rows, id: RowId, row: Row?) {
  @preserve(stored, id, row)
  stored.set(id, row)
}

test "a transaction acts like a full copy of the data" (
  start: List<Write>,
  steps: List<Step>,
  search: Search,
) {
  var stored = Rows.new(), snapshot = Map<RowId, Row>()
  for write in start {
    stored.set(write.id(), write.row())
    put(edit snapshot, write)
  }

  var transaction = Transaction.new(), plain = copy snapshot
  filter = search.filter()
  for step in steps {
    match step {
      :mine(write) => {
        transaction.put(stored, write.id(), write.row())
        put(edit plain, write)
      }
      :theirs(write) => transaction.miss(edit stored, write.id(), write.row())
    }

    matching = plain.filter((id, row) => filter.matches(id, row)).keys()
    expect transaction.find(stored, filter, :session).map(found => found.0)
      == matching.sorted_by(id => "{id.key}")
    expect transaction.exists(stored, filter, :session) == not matching.is_empty()
    expect transaction.count(stored, filter, :session) == matching.size
  }

  for change in transaction.net_changes(stored) {
    expect change.before == snapshot.get(change.id) and change.before != change.after
    if change.after is some(row) {
      snapshot[change.id] = row
    } else {
      snapshot.swap_remove(change.id)
    }
  }

  expect snapshot == plain
}

test "a count is right whenever it's first asked, and whatever else is counted" {
  var rng = random.new(each(0..20)), stored = Rows.new(), plain = Map<RowId, Row>()
  var transaction = Transaction.new()
  for _ in 0..500 {
    write = Write {
      table_id: rng.below(2),
      key: rng.below(3),
      value: if rng.below(4) == 0 { none } else { rng.below(3) },
    }

    match rng.below(20) {
      0 => {
        transaction = Transaction.new()
        plain = copy stored.contents()
      }
      1..=6 => {
        transaction.put(stored, write.id(), write.row())
        put(edit plain, write)
      }
      7..=12 => transaction.miss(edit stored, write.id(), write.row())
      else => {
        conditions = List.filled(rng.below(2), (Bit(rng.below(2)), Comparison.equal, write.key))
        filter = Search { table_id: write.table_id, conditions }.filter()
        expect transaction.count(stored, filter, :session)
          == plain.count((id, row) => filter.matches(id, row))
      }
    }
  }
}

// A row of three columns, or none. Few rows have a 1 in both of the last two.
fn random_row(edit rng: random.Rng, key: Int) -> Row? {
  if rng.below(8) == 0 { return none }
  first = rng.below(2)
  Frozen.of([:int(key), :int(first), :int(if rng.below(30) == 0 { 1 } else { 1 - first })])
}

// Each layer gets enough rows that its searches are remembered.
test "exists is right however the rows have changed since it was last asked" {
  var rng = random.new(each(0..20)), stored = Rows.new()
  for key in 0..80 { stored.set(id_of(key), random_row(edit rng, key)) }

  var transaction = Transaction.new(), plain = copy stored.contents()
  conditions = [1, 2].map(column => Condition { column, comparison: :equal, value: :int(1) })
  filter = Filter { table_id: 0, conditions }
  for _ in 0..300 {
    key = rng.below(80)
    (id, row) = (id_of(key), random_row(edit rng, key))
    if rng.below(2) == 0 {
      transaction.miss(edit stored, id, row)
    } else {
      transaction.put(stored, id, row)
      if row is some(cells) { plain[id] = cells } else { plain.swap_remove(id) }
    }

    expect transaction.exists(stored, filter, :session)
      == plain.any((other, cells) => filter.matches(other, cells))
  }
}

test "edits reduce to net changes" {
  var stored = Rows.new(), transaction = Transaction.new()
  for key in 1..=3 { stored.set(id_of(key), row_of(key, 0)) }

  transaction.put(stored, id_of(5), row_of(5, 1))  // Inserted and updated.
  transaction.put(stored, id_of(5), row_of(5, 2))
  transaction.put(stored, id_of(4), row_of(4, 1))  // Inserted and deleted.
  transaction.put(stored, id_of(4), none)
  transaction.put(stored, id_of(3), row_of(3, 1))  // Updated and put back.
  transaction.put(stored, id_of(3), row_of(3, 0))
  transaction.put(stored, id_of(2), none)  // Deleted and inserted.
  transaction.put(stored, id_of(2), row_of(2, 7))
  transaction.put(stored, id_of(1), row_of(1, 1))  // Updated and deleted.
  transaction.put(stored, id_of(1), none)

  expect transaction.net_changes(stored) == [
    Change { id: id_of(1), before: row_of(1, 0), after: none },
    Change { id: id_of(2), before: row_of(2, 0), after: row_of(2, 7) },
    Change { id: id_of(5), before: none, after: row_of(5, 2) },
  ]
}

// Row 1 holds 10 and row 2 holds 20. A rule looks for 10s, and then others store these values.
fn conflict_after(commits: [(Int, Int?)]) -> Conflict? {
  var stored = Rows.new(), transaction = Transaction.new()
  for key in 1..=2 { stored.set(id_of(key), row_of(key, key * 10)) }
  _ = transaction.find(stored, with_value(10), :rule("tens"))
  for (key, value) in commits {
    transaction.miss(edit stored, id_of(key), value.map(number => row_of(key, number)))
  }

  transaction.find_conflict(stored)
}

test "a read conflicts with a row that leaves or joins its answer" {
  expect conflict_after([(1, 11)])
    == Conflict { reader: :rule("tens"), filter: with_value(10), id: id_of(1) }
  expect conflict_after([(1, none)])?.id == id_of(1)
  expect conflict_after([(2, 10)])?.id == id_of(2)
  expect conflict_after([(3, 10)])?.id == id_of(3)
}

test "a read doesn't conflict with other rows, or with changes that were undone" {
  expect conflict_after([(2, 21), (3, 30)]) is none
  expect conflict_after([(1, 11), (1, 10)]) is none
  expect conflict_after([(3, 10), (3, none)]) is none
}

test "two inserts of one key conflict" {
  var stored = Rows.new(), transaction = Transaction.new()
  transaction.put(stored, id_of(1), row_of(1, 1))
  transaction.miss(edit stored, id_of(1), row_of(1, each(1, 2)))
  expect transaction.find_conflict(stored)?.id == id_of(1)
}
