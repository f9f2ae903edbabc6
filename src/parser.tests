import tasks
import ./fixtures { action_of, catalog_of }

const marketplace: [u8] = embed "../examples/marketplace.txt"

fn shop() -> Catalog { catalog_of("table items (name text, count int, sold bool);") }

fn condition(source: Str) -> Expression {
  var parser = Parser.new(source, shop())
  expression = parser.expression(:bool)
  parser.input.expect_end()
  expression
}

fn error_of<T: Owned>(parse: fn() -> T fails scan.ParseError | TooDeep) -> Text? {
  _ = parse() catch scan.ParseError(e) { return "{e.column}: {e.message}" }
  none
}

fn condition_error(source: Str) -> Text? { error_of(() => condition(source)) }
fn action_error(source: Str) -> Text? { error_of(() => action_of(source, shop())) }
fn definition_error(source: Str) -> Text? { error_of(() => parse_definition(source, shop())) }

test "operators bind as usual" {
  expect condition("true or not 1 + 2 <= 3 and false")
    == condition("true or ((not ((1 + 2) <= 3)) and false)")
  expect condition("true or true and false") != condition("(true or true) and false")
}

test "a query's names are resolved" {
  clause = Clause { column: 0, comparison: :unequal, value: :literal(:text("a\"#é")) }
  expect condition(`exists(items where name != "a\"#\u00e9")  # A comment.`)
    == :exists(Query { table_id: 0, clauses: [clause] })
}

test "a mistake in an expression is reported where it is" {
  expect condition_error("1 + 1") == "1: expected bool, but this is int"
  expect condition_error(`1 = "1"`) == "5: expected int, but this is text"
  expect condition_error("true + 1 = 2") == "1: expected int, but this is bool"
  expect condition_error("true and") == "9: expected a value"
  expect condition_error("9223372036854775808 > 0") == "1: expected a 64-bit integer"
  expect condition_error("-9223372036854775808 < 0") is none
  expect condition_error(`"a\"`) == "1: this text has no closing quote"
  expect condition_error(`"\q" = ""`) == "1: this text has a bad escape or a control character"
  expect condition_error(`"\ud800" = ""`) == "1: this text has half of a surrogate pair"
  expect condition_error(`"\ud83d\ude00" = "\\ud800"`) is none
  expect condition_error("exists(item)") == "8: there is no table item"
  expect condition_error("max(items) = 1") == "1: expected exists or count"
  expect condition_error("exists(items where size = 1)") == "20: items has no column size"
  expect condition_error("exists(items where sold)") == "24: expected a comparison"
  expect condition_error("exists(items where name = pen)") == "27: expected a value"
  expect condition_error("new.sold") == "1: there is no row new here"
}

test "deep nesting is refused" {
  expect condition(each("(", "not ", "count(items where count = ").repeat(10_000)) fails TooDeep {}

  (source, known) = ("if true \{".repeat(10_000), shop())
  var parser = Parser.new(source, known)
  expect parser.action() fails TooDeep {}
}

test "a mistake in an action is reported where it is" {
  expect action_error(`insert items (name = "a", sold = true);`) == "38: count needs a value"
  expect action_error("insert items (count = 1, count = 2);")
    == "26: this column already has a value"
  expect action_error(`update items set name = "b";`)
    == "18: a key can't be updated, so delete the row and insert another"
  expect action_error("update items set count = 1 where count = count;") == "42: expected a value"
  expect action_error("if true \{ for i in items \{} if i.sold \{} }")
    == "32: there is no row i here"
}

test "a mistake in a table is reported where it is" {
  expect definition_error("table items (name text);")
    == "7: there is already a different table items"
  expect definition_error("table t (a int, a int);") == "17: there is already a column a"
  expect definition_error("table t (a float);") == "12: expected int, text or bool"
  expect definition_error("table t ();") == "10: expected a name"
}

test "a mistake in a rule is reported where it is" {
  expect definition_error(`rule r on insert of items when old.sold {}`)
    == "32: a rule on insert has no old row, so use row"
  expect definition_error(`rule r on update, delete of items when new.sold {}`)
    == "40: a rule on delete has no new row, so use row"
  expect definition_error(`rule r on change of items {}`) == "11: expected insert, update or delete"
  expect definition_error("drop rule r;") == "11: there is no rule r"
}

test "a mistake in a check is reported where it is" {
  expect definition_error("check c on items: old.sold;") == "19: there is no row old here"
  expect definition_error("check c on items: new.sold;") == "19: there is no row new here"
  expect definition_error("check c on items: sold;") == "19: expected a value"
  expect definition_error("check c on items: row.count;") == "19: expected bool, but this is int"
  expect definition_error("check c on item: true;") == "12: there is no table item"
  expect definition_error("drop check c;") == "12: there is no check c"
  expect definition_error("drop table items;") == "6: expected rule or check"
}

// Changes one byte of a script, or cuts the script there.
test "a damaged script is parsed or refused, with no hang or panic" (position: u16, new_byte: u8?) {
  var script = copy marketplace
  index = Int(position) % script.size
  if new_byte is some(byte) { script[index] = byte } else { script.truncate(index) }
  _ = tasks.isolated(limits: tasks.Limits { cpu: :total(1s), memory: 1 << 28 }, () => {
    error_of(() => parse_script(script.utf8_lossy(), Catalog.new()))
  })
}

test "a script may have a byte-order mark and CR LF" {
  expect parse_script("\u{feff}begin;\r\ncommit;\r\n", shop())
    == parse_script("begin; commit;", shop())
}
