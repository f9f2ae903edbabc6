// Finds the rows that fail a check.
import ./filters { Condition, Filter }
import ./interpreter
import ./meaning { may_match, value_of }
import ./rows { Rows }
import ./syntax { Check, Query }
import ./transaction { Transaction }
import ./values { Change, Row, RowId, TableId }

// Trying this many filters on a row costs about as much as trying a check on it.
const max_narrow_filters = 32

// `failing` has all the rows that the check isn't true of, by key.
pub data Violation { name: Text, table_id: TableId, failing: List<(RowId, Row)> }

pub spec fn fails_for(check: Check, world: Rows, id: RowId) -> Bool {
  id.table_id == check.table_id
    and world.get(id) is some(row)
    and value_of(check.condition, [row], world) != :bool(true)
}

pub spec fn holds(check: Check, world: Rows) -> Bool {
  every id: RowId { not fails_for(check, world, id) }
}

pub spec fn all_hold(checks: [Check], world: Rows) -> Bool {
  every check in checks { holds(check, world) }
}

// The check is untrue, and these are just the rows that fail it, each once.
pub spec fn Violation.is_of(self, check: Check, world: Rows) -> Bool {
  not holds(check, world)
    and @name == check.name
    and @table_id == check.table_id
    and @failing.all_distinct(entry => entry.0)
    and every id: RowId, row: Row {
      @failing.has((id, row)) == (world.get(id) == row and fails_for(check, world, id))
    }
}

pub spec fn Violation.is_first_of(self, checks: [Check], world: Rows) -> Bool {
  any at in 0..checks.size { @is_of(checks[at], world) and all_hold(checks[..at], world) }
}

spec fn covers(filters: Set<Filter>, id: RowId, row: Row?) -> Bool {
  any filter in filters { filter.selects(id, row) }
}

spec fn covers_failures(filters: Set<Filter>, check: Check, world: Rows) -> Bool {
  every filter in filters { filter.table_id == check.table_id } and every id: RowId {
    if fails_for(check, world, id) { covers(filters, id, world.get(id)) }
  }
}

spec fn lists_differences(changes: [Change], before: Rows, after: Rows) -> Bool {
  every id: RowId {
    before.get(id) == after.get(id) or any change in changes {
      change.id == id and change.before == before.get(id) and change.after == after.get(id)
    }
  }
}

// Tries a check on every row of its table.
pub fn try_in_full(edit work: Transaction, stored: Rows, check: Check) -> Violation? {
  proved require work.caches_agree_with(stored)
  claim every world: Rows {
    if (old work).shows(stored, world) {
      if result is some(violation) { violation.is_of(check, world) } else { holds(check, world) }
    }
  }

  try_on(edit work, stored, check, Set.of([Filter { table_id: check.table_id, conditions: [] }]))
}

// Returns the first check that the transaction's changes make untrue. All were true without them.
pub fn first_broken(edit work: Transaction, stored: Rows, checks: [Check]) -> Violation? {
  proved require work.caches_agree_with(stored)
  proved require every id: RowId { work.snapshot(stored, id) == stored.get(id) }
  claim every world: Rows {
    if all_hold(checks, stored) and (old work).shows(stored, world) {
      if result is some(violation) {
        violation.is_first_of(checks, world)
      } else {
        all_hold(checks, world)
      }
    }
  }

  if checks.is_empty() { return none }  // This saves listing the changes.

  changes = work.net_changes(stored)
  prove every world: Rows {
    if work.shows(stored, world) { lists_differences(changes, stored, world) }
  }

  for at, check in checks {
    invariant every world: Rows {
      if all_hold(checks, stored) and (old work).shows(stored, world) {
        all_hold(checks[..at], world)
      }
    }

    violation = try_on(edit work, stored, check, suspects(check, changes))
    if violation is not none { return violation }
  }

  none
}

// Tries a check on the rows that any of the filters match.
fn try_on(edit work: Transaction, stored: Rows, check: Check, filters: Set<Filter>) -> Violation? {
  proved require work.caches_agree_with(stored)
  claim work.caches_agree_with(stored)
  claim work.has_only_read_since(old work)
  claim every world: Rows {
    if (old work).shows(stored, world) and covers_failures(filters, check, world) {
      if result is some(violation) { violation.is_of(check, world) } else { holds(check, world) }
    }
  }

  candidates = find_all(edit work, stored, filters)
  var failing = interpreter.failing_rows(edit work, stored, check.condition, candidates)
  if failing.is_empty() { return none }
  failing.sort_with((first, second) => first.0.is_before(second.0))
  Violation { name: check.name, table_id: check.table_id, failing }
}

fn find_all(edit work: Transaction, stored: Rows, filters: Set<Filter>) -> Map<RowId, Row> {
  proved require work.caches_agree_with(stored)
  claim work.caches_agree_with(stored)
  claim work.has_only_read_since(old work)
  claim every id: RowId {
    row = (old work).view(stored, id)
    result.get(id) == if covers(filters, id, row) { row } else { none }
  }

  var found = Map<RowId, Row>()
  for filter in filters {
    invariant every id, row in found {
      (old work).view(stored, id) == row and covers(filters, id, row)
    }

    invariant every done in filters {
      _rest.has(done) or every id: RowId {
        if done.selects(id, (old work).view(stored, id)) { found.has(id) }
      }
    }

    matches = work.find(stored, filter, :check)
    spec earlier = found
    for at, entry in matches {
      invariant every id, _ in earlier { found.has(id) }
      invariant every done in matches[..at] { found.has(done.0) }

      found[entry.0] = entry.1
    }
  }

  found
}

// Returns filters for the rows that may now fail the check: those that have changed, and those for
// which one of its queries may match a changed row, as that was or as it is.
fn suspects(check: Check, changes: [Change]) -> Set<Filter> {
  claim every filter in result { filter.table_id == check.table_id }
  claim every before: Rows, after: Rows {
    if holds(check, before) and lists_differences(changes, before, after) {
      covers_failures(result, check, after)
    }
  } by {
    others_still_pass(check, changes, result, before, after)
  }

  var filters = Set<Filter>()
  for change in changes {
    if change.id.table_id == check.table_id { filters.add(Filter.by_key(change.id)) }
  }

  for query in check.condition.queries() { add_tied(edit filters, check.table_id, changes, query) }

  filters
}

fn add_tied(edit filters: Set<Filter>, table_id: TableId, changes: [Change], query: Query) {
  claim every filter in old filters { filters.has(filter) }
  claim every filter in filters { (old filters).has(filter) or filter.table_id == table_id }
  claim covers_tied(filters, table_id, changes, query)

  changed = versions(changes, query.table_id)

  // Many rows can share a filter if it only has `=`, so that the same rows aren't gone through for
  // each of them.
  is_narrow = changed.size <= max_narrow_filters
  for at, row in changed {
    invariant every done in changed[..at] {
      any filter in filters { takes_in(filter, table_id, query, done) }
    }

    filters.add(tied_to(row, query, table_id, is_narrow))
  }
}

// Returns the table's changed rows, both as they were and as they are.
fn versions(changes: [Change], table_id: TableId) -> List<Row> {
  claim every change in changes {
    if change.id.table_id == table_id {
      (change.before is not some(was) or result.has(was))
        and (change.after is not some(now) or result.has(now))
    }
  }

  var found = List<Row>()
  for change in changes {
    if change.id.table_id != table_id { continue }
    if change.before is some(row) { found.push(row) }
    if change.after is some(row) { found.push(row) }
  }

  found
}

// Turns a check's query around, to find the rows for which it may match `changed`. It goes by each
// clause `COLUMN = row.COLUMN`, and for a narrow filter by those with other comparisons too.
fn tied_to(changed: Row, query: Query, table_id: TableId, is_narrow: Bool) -> Filter {
  claim result.table_id == table_id and takes_in(result, table_id, query, changed)

  var conditions = List<Condition>()
  for clause in query.clauses {
    if clause.value is :field(_, column) and (is_narrow or clause.comparison is :equal) {
      comparison = clause.comparison.swapped()
      conditions.push(Condition { column, comparison, value: changed[clause.column] })
    }
  }

  Filter { table_id, conditions }
}

// The filter matches every row of the table for which the query may match `changed`.
spec fn takes_in(filter: Filter, table_id: TableId, query: Query, changed: Row) -> Bool {
  every id: RowId, row: Row {
    if id.table_id == table_id and row.first() == id.key and may_match(query, row, changed) {
      filter.matches(id, row)
    }
  }
}

spec fn covers_changed(filters: Set<Filter>, table_id: TableId, changes: [Change]) -> Bool {
  every change in changes {
    change.id.table_id != table_id or filters.has(Filter.by_key(change.id))
  }
}

spec fn covers_tied(
  filters: Set<Filter>,
  table_id: TableId,
  changes: [Change],
  query: Query,
) -> Bool {
  every change in changes {
    every changed: Row {
      if change.id.table_id == query.table_id
          and (change.before == changed or change.after == changed) {
        any filter in filters { takes_in(filter, table_id, query, changed) }
      }
    }
  }
}

// A row that hasn't changed, and isn't tied to one that has, passes as it did before.
proof fn others_still_pass(
  check: Check,
  changes: [Change],
  filters: Set<Filter>,
  before: Rows,
  after: Rows,
) {
  require holds(check, before) and lists_differences(changes, before, after)
  require covers_changed(filters, check.table_id, changes)
  require every query: Query {
    if check.condition.has_query(query) { covers_tied(filters, check.table_id, changes, query) }
  }

  claim every id: RowId {
    if fails_for(check, after, id) { covers(filters, id, after.get(id)) }
  } by {
    if after.get(id) is some(row) { meaning.keeps_value(check.condition, row, before, after) }
  }
}
