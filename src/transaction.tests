import ./samples { Search, Write, id_of, row_of }

type Step = mine(Write) | theirs(Write)

fn put(edit plain: Map<RowId, Row>, write: Write) {
  if write.row() is some(row) { plain[write.id()] = row } else { plain.swap_remove(write.id()) }
}

// Stores a row as another transaction's commit would.
fn Transaction.miss(edit self, edit stored: Rows, id: RowId, row: Row?) {
  @preserve(stored, id)
  stored.set(id, row)
}

test "a transaction acts like a full copy of the data" (
  start: List<Write>,
  steps: List<Step>,
  search: Search,
) {
  var stored = Rows.new(), snapshot = Map<RowId, Row>()
  for write in start {
    stored.set(write.id(), write.row())
    put(edit snapshot, write)
  }

  var transaction = Transaction.new(), plain = copy snapshot
  filter = search.filter()
  for step in steps {
    match step {
      :mine(write) => {
        transaction.write(write.id(), write.row())
        put(edit plain, write)
      }
      :theirs(write) => transaction.miss(edit stored, write.id(), write.row())
    }

    matching = plain.filter((id, row) => filter.matches(id, row)).keys()
    expect transaction.find(stored, filter) == matching.sorted_by(id => "{id.key}")
    expect transaction.exists(stored, filter) == not matching.is_empty()
  }

  for change in transaction.net_changes(stored) {
    expect change.before == snapshot.get(change.id) and change.before != change.after
    if change.after is some(row) {
      snapshot[change.id] = row
    } else {
      snapshot.swap_remove(change.id)
    }
  }

  expect snapshot == plain
}

test "edits reduce to net changes" {
  var stored = Rows.new(), transaction = Transaction.new()
  for key in 1..=3 { stored.set(id_of(key), row_of(key, 0)) }

  transaction.write(id_of(5), row_of(5, 1))  // Inserted and updated.
  transaction.write(id_of(5), row_of(5, 2))
  transaction.write(id_of(4), row_of(4, 1))  // Inserted and deleted.
  transaction.write(id_of(4), none)
  transaction.write(id_of(3), row_of(3, 1))  // Updated and put back.
  transaction.write(id_of(3), row_of(3, 0))
  transaction.write(id_of(2), none)  // Deleted and inserted.
  transaction.write(id_of(2), row_of(2, 7))
  transaction.write(id_of(1), row_of(1, 1))  // Updated and deleted.
  transaction.write(id_of(1), none)

  expect transaction.net_changes(stored) == [
    Change { id: id_of(1), before: row_of(1, 0), after: none },
    Change { id: id_of(2), before: row_of(2, 0), after: row_of(2, 7) },
    Change { id: id_of(5), before: none, after: row_of(5, 2) },
  ]
}
