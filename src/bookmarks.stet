// Lets a transaction's `exists` carry on from where it last stopped.
//
// A search passes the rows that don't match, and those that a higher layer covers. A row that's
// covered stays so, and so none of them needs another look until their own layer's table changes.
import ./filters { Filter }
import ./layers { Layers }
import ./rows { Bucket, Rows }
import ./values { Row, RowId, TableId }

// A shorter search costs less to repeat than to remember.
const min_rows_passed = 8

// There is a shelf for each layer, and one for the stored rows.
pub type Bookmarks {
  written: Shelf = Shelf {},
  displaced: Shelf = Shelf {},
  stored: Shelf = Shelf {},
}

type Shelf { by_table: Map<TableId, Map<Filter, Bookmark>> = Map() }

// A search goes through one bucket, and has passed `position` of its rows.
data Bookmark { bucket: Bucket, position: Size }

// No search would start past a match that the transaction can see.
pub spec fn Bookmarks.agree_with(self, layers: Layers, stored: Rows) -> Bool {
  opaque

  every filter: Filter, id: RowId {
    not @written.skips(layers.written.rows, filter, id)
      and (layers.written.covered.has(id)
        or not @displaced.skips(layers.displaced.rows, filter, id))
      and (layers.covers(id) or not @stored.skips(stored, filter, id))
  }
}

pub fn Bookmarks.new() -> Bookmarks {
  claim every layers: Layers, stored: Rows { result.agree_with(layers, stored) }

  Bookmarks {}
}

pub fn Bookmarks.exists(edit self, layers: Layers, stored: Rows, filter: Filter) -> Bool {
  proved require @agree_with(layers, stored)
  claim @agree_with(layers, stored)
  claim result == any id: RowId { filter.selects(id, layers.view(stored, id)) }

  @written.has_match(layers.written.rows, filter, _ => true)
    or @displaced.has_match(layers.displaced.rows, filter, id => not layers.written.covered.has(id))
    or @stored.has_match(stored, filter, id => not layers.covers(id))
}

// Call this for each of the transaction's own writes.
pub fn Bookmarks.note_write(edit self, id: RowId) {
  claim every earlier: Layers, later: Layers, stored: Rows {
    if (old self).agree_with(earlier, stored)
        and later.written.has_only_set(id, earlier.written)
        and identical(later.displaced, earlier.displaced) {
      @agree_with(later, stored)
    }
  }

  @written.forget(id.table_id)
}

// Call this when the snapshot gets its own copy of a row.
pub fn Bookmarks.note_displaced(edit self, id: RowId) {
  claim every earlier: Layers, later: Layers, stored: Rows {
    if (old self).agree_with(earlier, stored)
        and later.displaced.has_only_set(id, earlier.displaced)
        and identical(later.written, earlier.written) {
      @agree_with(later, stored)
    }
  }

  @displaced.forget(id.table_id)
}

// Call this when another commit changes a stored row.
pub fn Bookmarks.note_commit(edit self, id: RowId) {
  claim every layers: Layers, stored: Rows, committed: Rows, row: Row? {
    if (old self).agree_with(layers, stored) and committed.has_only_set(id, row, stored) {
      @agree_with(layers, committed)
    }
  }

  @stored.forget(id.table_id)
}

// The row matches, but a search for the filter would start past it.
spec fn Shelf.skips(self, searched: Rows, filter: Filter, id: RowId) -> Bool {
  filter.selects(id, searched.get(id))
    and @by_table.get(filter.table_id)?.get(filter) is some(bookmark)
    and not searched.lies_ahead(bookmark.bucket, bookmark.position, id)
}

// Returns whether any row matches and is wanted. A row that wasn't wanted must never be wanted
// again.
fn Shelf.has_match(
  edit self,
  searched: Rows,
  filter: Filter,
  is_wanted: fn(RowId) -> Bool,
) -> Bool {
  claim if result {
    any id: RowId { filter.selects(id, searched.get(id)) and is_wanted(id) }
  }

  claim every id: RowId {
    if filter.selects(id, searched.get(id)) and is_wanted(id) {
      result or (old self).skips(searched, filter, id)
    }
  }

  claim every other: Filter, id: RowId {
    if @skips(searched, other, id) and is_wanted(id) { (old self).skips(searched, other, id) }
  }

  var bookmark = copy @by_table.get(filter.table_id)?.get(filter)
    else Bookmark { bucket: searched.smallest_bucket(filter), position: 0 }
  found = searched.find_from(bookmark.bucket, edit bookmark.position, filter, is_wanted)
  if bookmark.position >= min_rows_passed {
    @by_table.get_or_insert(filter.table_id, Map())[filter] = bookmark
  }

  found is not none
}

// Call this whenever one of the table's rows changes, since that can move the others.
fn Shelf.forget(edit self, table_id: TableId) {
  claim every searched: Rows, filter: Filter, id: RowId {
    @skips(searched, filter, id)
      == (id.table_id != table_id and (old self).skips(searched, filter, id))
  }

  // Every commit calls this for every open transaction, and few of those have any bookmarks.
  if not @by_table.is_empty() { @by_table.swap_remove(table_id) }
}
