// Finds the rows that fail a check.
import ./filters { Filter }
import ./interpreter
import ./rows { Rows }
import ./syntax { Check }
import ./transaction { Transaction }
import ./values { Change, Row, RowId, TableId }

// `failing` has all the rows that the check isn't true of, by key.
pub data Violation { name: Text, table_id: TableId, failing: List<(RowId, Row)> }

// Tries a check on every row of its table.
pub fn try_in_full(edit work: Transaction, stored: Rows, check: Check) -> Violation? {
  candidates = work.find(stored, Filter { table_id: check.table_id, conditions: [] }, :session)
  failing = interpreter.failing_rows(edit work, stored, check.condition, candidates)
  if failing.is_empty() { return none }
  Violation { name: check.name, table_id: check.table_id, failing }
}

// Returns the first check that the transaction's changes make untrue. All were true without them.
pub fn first_broken(edit work: Transaction, stored: Rows, checks: [Check]) -> Violation? {
  if checks.is_empty() { return none }  // This saves listing the changes.

  changes = work.net_changes(stored)
  for check in checks {
    if not may_break(changes, check) { continue }
    if try_in_full(edit work, stored, check) is some(violation) { return violation }
  }

  none
}

fn may_break(changes: [Change], check: Check) -> Bool {
  named = check.condition.queries().map(query => query.table_id) + [check.table_id]
  changes.any(change => named.has(change.id.table_id))
}
