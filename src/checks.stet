// Finds the rows that fail a check.
import ./filters { Condition, Filter }
import ./interpreter
import ./rows { Rows }
import ./syntax { Check, Query }
import ./transaction { Transaction }
import ./values { Change, Row, RowId, TableId }

// Trying this many filters on a row costs about as much as trying a check on it.
const max_narrow_filters = 32

// `failing` has all the rows that the check isn't true of, by key.
pub data Violation { name: Text, table_id: TableId, failing: List<(RowId, Row)> }

// Tries a check on every row of its table.
pub fn try_in_full(edit work: Transaction, stored: Rows, check: Check) -> Violation? {
  try_on(edit work, stored, check, Set.of([Filter { table_id: check.table_id, conditions: [] }]))
}

// Returns the first check that the transaction's changes make untrue. All were true without them.
pub fn first_broken(edit work: Transaction, stored: Rows, checks: [Check]) -> Violation? {
  if checks.is_empty() { return none }  // This saves listing the changes.

  changes = work.net_changes(stored)
  for check in checks {
    violation = try_on(edit work, stored, check, suspects(check, changes))
    if violation is not none { return violation }
  }

  none
}

// Tries a check on the rows that any of the filters match.
fn try_on(edit work: Transaction, stored: Rows, check: Check, filters: Set<Filter>) -> Violation? {
  var candidates = Map<RowId, Row>()
  for filter in filters {
    for (id, row) in work.find(stored, filter, :session) { candidates[id] = row }
  }

  var failing = interpreter.failing_rows(edit work, stored, check.condition, candidates)
  if failing.is_empty() { return none }
  failing.sort_with((first, second) => first.0.is_before(second.0))
  Violation { name: check.name, table_id: check.table_id, failing }
}

// Returns filters for the rows that may now fail the check: those that have changed, and those for
// which one of its queries may match a changed row, as that was or as it is.
fn suspects(check: Check, changes: [Change]) -> Set<Filter> {
  var filters = Set<Filter>()
  for change in changes {
    if change.id.table_id == check.table_id { filters.add(Filter.by_key(change.id)) }
  }

  for query in check.condition.queries() {
    changed = versions(changes, query.table_id)

    // Many rows can share a filter if it only has `=`, so that the same rows aren't gone through
    // for each of them.
    is_narrow = changed.size <= max_narrow_filters
    for row in changed { filters.add(tied_to(row, query, check.table_id, is_narrow)) }
  }

  filters
}

// Returns the table's changed rows, both as they were and as they are.
fn versions(changes: [Change], table_id: TableId) -> List<Row> {
  var found = List<Row>()
  for change in changes {
    if change.id.table_id != table_id { continue }
    if change.before is some(row) { found.push(row) }
    if change.after is some(row) { found.push(row) }
  }

  found
}

// Turns a check's query around, to find the rows for which it may match `changed`. It goes by each
// clause `COLUMN = row.COLUMN`, and for a narrow filter by those with other comparisons too.
fn tied_to(changed: Row, query: Query, table_id: TableId, is_narrow: Bool) -> Filter {
  var conditions = List<Condition>()
  for clause in query.clauses {
    if clause.value is :field(_, column) and (is_narrow or clause.comparison is :equal) {
      comparison = clause.comparison.swapped()
      conditions.push(Condition { column, comparison, value: changed[clause.column] })
    }
  }

  Filter { table_id, conditions }
}
