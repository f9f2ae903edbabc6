part of parser

pub fn parse_definition(source: Str, known: Catalog) -> Definition {
  var parser = Parser.new(source, known)
  definition = parser.definition() else fail parser.input.error("expected a definition")
  parser.input.expect_end()
  definition
}

// Returns none, having consumed nothing, if no definition comes next.
fn Parser.definition(edit self) -> Definition? {
  if @eat_keyword("table") { return :add_table(@table_definition()) }
  none
}

// NAME (COLUMN TYPE, ...);
fn Parser.table_definition(edit self) -> Table {
  start = @mark()
  var defined = Table { name: @name(), columns: [] }
  @input.expect_token("(")
  loop {
    defined.columns.push(@column_definition(defined.columns))
    if not @input.eat_token(",") { break }
  }

  @input.expect_token(")")
  @input.expect_token(";")
  if @catalog.tables.any(other => other.name == defined.name and other != defined) {
    fail @input.error_at(start, "there is already a different table {defined.name}")
  }

  defined
}

fn Parser.column_definition(edit self, earlier: [Column]) -> Column {
  start = @mark()
  name = @name()
  if earlier.any(column => column.name == name) {
    fail @input.error_at(start, "there is already a column {name}")
  }

  for value_type in Type.all {
    if @eat_keyword(value_type.name) { return Column { name, value_type } }
  }

  fail @input.error("expected int, text or bool")
}
