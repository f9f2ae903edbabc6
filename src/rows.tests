import ./samples { Search, Write, id_of, row_of }

test "the index finds what a scan does" (writes: List<Write>, search: Search) {
  var rows = Rows.new(), plain = Map<RowId, Row>()
  filter = search.filter()
  for write in writes {
    rows.set(write.id(), write.row())
    if write.row() is some(row) { plain[write.id()] = row } else { plain.swap_remove(write.id()) }

    expect rows.get(write.id()) == write.row()
    matching = plain.filter((id, row) => filter.matches(id, row)).keys()
    found = rows.find(filter)
    expect found.size == matching.size and Set.of(found) == Set.of(matching)
  }
}

test "a deleted row leaves nothing in the index" {
  var rows = Rows.new()
  rows.set(id_of(1), row_of(1, 5))
  rows.set(id_of(1), row_of(1, 6))
  rows.set(id_of(1), none)
  expect rows.index.is_empty()
}
