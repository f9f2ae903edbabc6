// Remembers how far each search of some rows has got, so that asking again carries on from there.
import ./filters { Filter }
import ./rows { Bookmark, Rows }
import ./values { RowId, TableId }

// A shorter search costs less to repeat than to remember.
const min_rows_passed = 8

pub type Bookmarks { by_table: Map<TableId, Map<Filter, Bookmark>> = Map() }

// The row matches, but a search for the filter would start past it.
pub spec fn Bookmarks.skips(self, searched: Rows, filter: Filter, id: RowId) -> Bool {
  filter.selects(id, searched.get(id))
    and @by_table.get(filter.table_id)?.get(filter) is some(bookmark)
    and not searched.lies_ahead(bookmark, id)
}

pub fn Bookmarks.new() -> Bookmarks { Bookmarks {} }

// Returns whether any row matches and is wanted. A row that wasn't wanted must never be wanted
// again.
pub fn Bookmarks.has_match(
  edit self,
  searched: Rows,
  filter: Filter,
  is_wanted: fn(RowId) -> Bool,
) -> Bool {
  claim if result {
    any id: RowId { filter.selects(id, searched.get(id)) and is_wanted(id) }
  }

  claim every id: RowId {
    if filter.selects(id, searched.get(id)) and is_wanted(id) {
      result or (old self).skips(searched, filter, id)
    }
  }

  claim every other: Filter, id: RowId {
    if @skips(searched, other, id) and is_wanted(id) { (old self).skips(searched, other, id) }
  }

  var bookmark = copy @by_table.get(filter.table_id)?.get(filter) else searched.start_of(filter)
  found = searched.find_from(edit bookmark, filter, is_wanted)
  if bookmark.position >= min_rows_passed {
    @by_table.get_or_insert(filter.table_id, Map())[filter] = bookmark
  }

  found is not none
}

// Call this whenever one of the table's rows changes, since that can move the others.
pub fn Bookmarks.forget(edit self, table_id: TableId) {
  claim every searched: Rows, filter: Filter, id: RowId {
    @skips(searched, filter, id)
      == (id.table_id != table_id and (old self).skips(searched, filter, id))
  }

  // Every commit calls this for every open transaction, and few of those have any bookmarks.
  if not @by_table.is_empty() { @by_table.swap_remove(table_id) }
}
