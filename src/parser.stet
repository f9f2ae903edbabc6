// Parses a script, resolves its names and checks its types, all in one pass.
part parse_actions, parse_definitions, parse_expressions, parse_script

import json
import scan
import ./catalog { Catalog }
import ./filters { Comparison }
import ./line_ends
import ./syntax {
  Action, Assignment, Check, Clause, Column, Command, Definition, Expression, Query, Rule,
  Statement, Table, Term, Type,
}
import ./values { Event, TableId }

const digits = ascii_set("0123456789")
const name_bytes = ascii_set_where(byte => byte is 'a'..='z' | 'A'..='Z' | '0'..='9' | '_')

// Deeper nesting is refused, since parsing and running it could overflow the stack.
pub const max_nesting = 200

// A row that expressions can read, unless one of its rule's events doesn't have that row.
data Variable { name: Text, table_id: TableId, missing_on: Event? = none }

// `catalog` includes what the script has defined so far.
type Parser { input: scan.Scanner, catalog: read Catalog, variables: List<Variable> = [] }

fn Parser.new(source: Str, known: Catalog) -> Parser {
  Parser { input: scanner(source), catalog: known }
}

fn scanner(source: Str) -> scan.Scanner { scan.new(source, scan.Comments { line: "#" }) }

// Returns where the next token starts, for an error that's only noticed after it.
fn Parser.mark(edit self) -> Size {
  _ = @input.skip_to_token()
  @input.offset()
}

fn Parser.eat_keyword(edit self, keyword: Str) -> Bool { @input.eat_keyword(keyword, name_bytes) }

fn Parser.expect_keyword(edit self, keyword: Str) {
  if not @eat_keyword(keyword) { fail @input.error("expected {keyword}") }
}

fn Parser.name(edit self) -> Text {
  start = @mark()
  name = @input.eat_word(name_bytes)
  if name.is_empty() or name[0].is_digit() or name is "true" | "false" | "not" {
    fail @input.error_at(start, "expected a name")
  }

  name
}

// Consumes a name and the token after it, or nothing unless both are there.
fn Parser.eat_name_before(edit self, token: Str) -> Text? {
  var ahead = copy @input
  name: Text = ahead.eat_word(name_bytes)
  if name.is_empty() or not ahead.eat_token(token) { return none }
  @input = ahead
  name
}

fn Parser.table_name(edit self) -> TableId {
  start = @mark()
  name = @name()
  @catalog.find_table(name) else fail @input.error_at(start, "there is no table {name}")
}

fn Parser.column_name(edit self, table_id: TableId) -> (Size, Type) {
  start = @mark()
  name = @name()
  owner = @catalog.tables[table_id]
  column = owner.columns.find_where(each => each.name == name)
    else fail @input.error_at(start, "{owner.name} has no column {name}")
  (column, owner.columns[column].value_type)
}

fn Parser.number(edit self) -> Int {
  start = @mark()
  _ = @input.eat("-")
  @input.skip_while(digits)
  @input.text_since(start).to_int() else fail @input.error_at(start, "expected a 64-bit integer")
}

// Text is quoted and escaped as in JSON.
fn Parser.text(edit self) -> Text {
  start = @mark()
  @input.expect_token("\"")
  while not @input.eat("\"") {
    _ = @input.eat("\\")
    if @input.next() is none | some('\n') {
      fail @input.error_at(start, "this text has no closing quote")
    }
  }

  quoted = @input.text_since(start)
  if json.has_lone_surrogate(quoted) {
    fail @input.error_at(start, "this text has half of a surrogate pair")
  }

  json.try_decode<Text>(quoted)
    else fail @input.error_at(start, "this text has a bad escape or a control character")
}
