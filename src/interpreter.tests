import ./fixtures { action_of, catalog_of }
import ./samples { id_of, row_of }

// Runs an action where the rows 1, 2 and 3 hold 10, 20 and 30, and returns each key and value.
fn after(source: Str) -> List<(Int, Int)> {
  known = catalog_of("table t (id int, n int);")
  var stored = Rows.new(), work = Transaction.new()
  for key in 1..=3 { stored.set(id_of(key), row_of(key, key * 10)) }

  perform(edit work, stored, action_of(source, known))
  select(edit work, stored, Query { table_id: 0, clauses: [] }).map(row => {
    [:int(key), :int(value)] = row.value else panic("t has two int columns")
    (key, value)
  })
}

test "rows are inserted, updated and deleted" {
  expect after("insert t (n = 5, id = -1);") == [(-1, 5), (1, 10), (2, 20), (3, 30)]
  expect after("update t set n = n - id + 100 where n >= 20;") == [(1, 10), (2, 118), (3, 127)]
  expect after("delete t where id != 2 and n < 30;") == [(2, 20), (3, 30)]
  expect after("delete t where id > 1 and n <= 20;") == [(1, 10), (3, 30)]
}

test "an update works out every row before it writes any" {
  expect after("update t set n = count(t where n > 5);") == [(1, 3), (2, 3), (3, 3)]
}

test "a loop visits the rows that matched when it began" {
  expect after(`for r in t where n > 20 { insert t (id = r.id + 1, n = r.n); }`)
    == [(1, 10), (2, 20), (3, 30), (4, 30)]
  expect after(
    `for r in t { if exists(t where n > r.n) { delete t where id = r.id; } else { update t set n = 0; } }`
  ) == [(3, 0)]
}

test "a loop's row hides an outer one of the same name, until the loop ends" {
  inner = `for r in t where id = r.id + 1 { update t set n = 0 where id = r.id; }`
  expect after("for r in t where id = 1 \{ {inner} delete t where id = r.id; }")
    == [(2, 0), (3, 30)]
}

test "a key that's taken and a sum that's too large are faults" {
  expect after("insert t (id = 2, n = 0);") fails Fault.duplicate_key(RowId {
    table_id: 0,
    key: :int(2),
  })

  expect after("update t set n = n + 9223372036854775790;") fails Fault.overflow
  expect after("update t set n = -9223372036854775808 - id;") fails Fault.overflow
}

fn is_true(condition: Str) -> Bool { after("if {condition} \{ delete t; }").is_empty() }

test "values of each type are compared as usual" {
  (low, high) = each(
    ("-9223372036854775808", "9223372036854775807"),
    ("9", "10"),
    (`""`, `"a"`),
    (`"10"`, `"9"`),
    (`"z"`, `"é"`),
    ("false", "true"),
  )

  symbols = ["=", "!=", "<", "<=", ">", ">="]
  expect symbols.filter(symbol => is_true("{low} {symbol} {high}")) == ["!=", "<", "<="]
  expect symbols.filter(symbol => is_true("{high} {symbol} {low}")) == ["!=", ">", ">="]
  expect symbols.filter(symbol => is_true("{low} {symbol} {low}")) == ["=", "<=", ">="]
}

test "conditions are combined as usual" {
  (left, right) = (each(false, true), each(false, true))
  expect is_true("{left} and {right}") == (left and right)
  expect is_true("{left} or {right}") == (left or right)
  expect is_true("not {left}") == not left
}
