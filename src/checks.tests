import random
import ./filters { Comparison }
import ./fixtures { catalog_of }
import ./model { pick }
import ./samples { row_of }

// Parses a check on the first of three tables.
fn check_of(condition: Str) -> Check {
  tables = "table a (id int, n int); table b (id int, n int); table c (id int, n int);"
  catalog_of("{tables} check c on a: {condition};").checks[0]
}

fn random_query(edit rng: random.Rng, depth: Int) -> Text {
  var text: Text = pick(edit rng, ["a", "b"])
  for at in 0..rng.below(4) {
    comparison = if rng.below(2) == 0 { Comparison.equal } else { pick(edit rng, Comparison.all) }
    text += if at == 0 { " where " } else { " and " }
    text += "{pick(edit rng, ["id", "n"])} {comparison.symbol} {random_number(edit rng, depth)}"
  }

  text
}

fn random_number(edit rng: random.Rng, depth: Int) -> Text {
  match rng.below(if depth == 0 { 4 } else { 7 }) {
    0 => "{rng.below(4)}"
    1..=3 => pick(edit rng, ["row.id", "row.n"])
    4 => "{random_number(edit rng, depth - 1)} {pick(edit rng, ["- 1", "+ 9223372036854775805"])}"
    else => "count({random_query(edit rng, depth - 1)})"
  }
}

fn random_condition(edit rng: random.Rng, depth: Int) -> Text {
  match rng.below(if depth == 0 { 2 } else { 5 }) {
    0 => "exists({random_query(edit rng, depth)})"
    1 => "{random_number(edit rng, 2)} <= {random_number(edit rng, 2)}"
    2 => "not {random_condition(edit rng, depth - 1)}"
    3 => "({random_condition(edit rng, depth - 1)} and {random_condition(edit rng, depth - 1)})"
    else => "({random_condition(edit rng, depth - 1)} or {random_condition(edit rng, depth - 1)})"
  }
}

// Tries each row by itself.
fn failing_in(stored: Rows, check: Check) -> List<(RowId, Row)> {
  var work = Transaction.new()
  all = work.find(stored, Filter { table_id: 0, conditions: [] }, :session)
  all.flat_map(entry => {
    interpreter.failing_rows(edit work, stored, check.condition, Map.of_pairs([entry]))
  })
}

test "a commit fails just the rows that trying every row does" (seed: u64) {
  var rng = random.new(seed)

  // The larger commits are often too large for narrow filters.
  for (key_count, max_writes) in [(4, 3), (30, 120)] {
    check = check_of(random_condition(edit rng, 2))
    var stored = Rows.new()
    for _ in 0..20 {
      var work = Transaction.new(), would_be = copy stored
      for _ in 0..=rng.below(max_writes) {
        key = rng.below(key_count)
        id = RowId { table_id: rng.below(2), key: :int(key) }
        row: Row? = if rng.below(4) == 0 { none } else { row_of(key, rng.below(key_count)) }
        _ = work.write(stored, id, row, :session)
        would_be.set(id, row)
      }

      failing = first_broken(edit work, stored, [check])?.failing else []
      expect failing == failing_in(would_be, check)
      if failing.is_empty() { stored = would_be }
    }
  }
}

// Returns which of the rows 0 to 9 are tried, if each holds half its key, after inserts that
// hold 3.
fn tried(condition: Str, table_id: TableId, insert_count: Size = 1) -> List<Int> {
  changes = List.filled_by(insert_count, key => {
    Change { id: RowId { table_id, key: :int(key) }, before: none, after: row_of(key, 3) }
  })

  filters = suspects(check_of(condition), changes)
  List.filled_by(10, key => key).filter(key => {
    filters.any(filter => filter.matches(samples.id_of(key), row_of(key, key / 2)))
  })
}

test "a commit only tries the rows that it changes, and those tied to them" {
  expect tried("exists(b where n = row.n)", 0) == [0]
  expect tried("exists(b where n = row.n)", 1, each(1, 100)) == [6, 7]
  expect tried("exists(b where id > 0 and n = (row.id))", 1) == [3]
  expect tried("exists(b where n > row.id)", 1) == [0, 1, 2]
  expect tried("exists(b where n = row.n + 1)", 1).size == 10
  expect tried("exists(b where n = row.n + 1)", 2).is_empty()
}
