// Finds the rows that fail a check.
import ./filters { Filter }
import ./interpreter
import ./rows { Rows }
import ./syntax { Check }
import ./transaction { Transaction }
import ./values { Row, RowId, TableId }

// `failing` has all the rows that the check isn't true of, by key.
pub data Violation { name: Text, table_id: TableId, failing: List<(RowId, Row)> }

// Tries a check on every row of its table.
pub fn try_in_full(edit work: Transaction, stored: Rows, check: Check) -> Violation? {
  candidates = work.find(stored, Filter { table_id: check.table_id, conditions: [] }, :session)
  failing = interpreter.failing_rows(edit work, stored, check.condition, candidates)
  if failing.is_empty() { return none }
  Violation { name: check.name, table_id: check.table_id, failing }
}
