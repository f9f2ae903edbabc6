// Remembers how far each search of some rows has got, so that asking again carries on from there.
import ./filters { Filter }
import ./rows { Bookmark, Rows }
import ./values { RowId, TableId }

// A shorter search costs less to repeat than to remember.
const min_rows_passed = 8

pub type Bookmarks { by_table: Map<TableId, Map<Filter, Bookmark>> = Map() }

pub fn Bookmarks.new() -> Bookmarks { Bookmarks {} }

// Returns whether any row matches and is wanted. A row that wasn't wanted must never be wanted
// again.
pub fn Bookmarks.has_match(
  edit self,
  searched: Rows,
  filter: Filter,
  is_wanted: fn(RowId) -> Bool,
) -> Bool {
  var bookmark = copy @by_table.get(filter.table_id)?.get(filter) else searched.start_of(filter)
  found = searched.find_from(edit bookmark, filter, is_wanted)
  if bookmark.position >= min_rows_passed {
    @by_table.get_or_insert(filter.table_id, Map())[filter] = bookmark
  }

  found is not none
}

// Call this whenever one of the table's rows changes, since that can move the others.
pub fn Bookmarks.forget(edit self, table_id: TableId) {
  // Every commit calls this for every open transaction, and few of those have any bookmarks.
  if not @by_table.is_empty() { @by_table.swap_remove(table_id) }
}
