part of parser

// Parses a stored definition, which mustn't be normalized first. line_ends.stet says why.
pub fn parse_definition(source: Str, known: Catalog) -> Definition {
  var parser = Parser.new(source, known)
  definition = parser.definition() else fail parser.input.error("expected a definition")
  parser.input.expect_end()
  definition
}

// Returns none, having consumed nothing, if no definition comes next.
fn Parser.definition(edit self) -> Definition? {
  if @eat_keyword("table") { return :add_table(@table_definition()) }
  if @eat_keyword("rule") { return :add_rule(@rule_definition()) }
  if @eat_keyword("check") { return :add_check(@check_definition()) }
  if not @eat_keyword("drop") { return none }

  if @eat_keyword("rule") { return :drop_rule(@dropped_rule()) }
  if @eat_keyword("check") { return :drop_check(@dropped_check()) }
  fail @input.error("expected rule or check")
}

// NAME (COLUMN TYPE, ...);
fn Parser.table_definition(edit self) -> Table {
  start = @mark()
  name = @name()
  var columns = List<Column>()
  @input.expect_token("(")
  loop {
    columns.push(@column_definition(columns))
    if not @input.eat_token(",") { break }
  }

  @input.expect_token(")")
  @input.expect_token(";")
  if @catalog.tables.any(other => other.name == name and other.columns != columns) {
    fail @input.error_at(start, "there is already a different table {name}")
  }

  Table { name, columns, source: "table {@input.text_since(start)}" }
}

fn Parser.column_definition(edit self, earlier: [Column]) -> Column {
  start = @mark()
  name = @name()
  if earlier.any(column => column.name == name) {
    fail @input.error_at(start, "there is already a column {name}")
  }

  for value_type in Type.all {
    if @eat_keyword(value_type.name) { return Column { name, value_type } }
  }

  fail @input.error("expected int, text or bool")
}

// NAME [priority NUMBER] on EVENT, ... of TABLE [when CONDITION] { ... }
fn Parser.rule_definition(edit self) -> Rule {
  start = @mark()
  name = @name()
  priority = if @eat_keyword("priority") { @number() } else { 0 }
  @expect_keyword("on")
  var events: List<Event> = [@event()]
  while @input.eat_token(",") { events.push(@event()) }
  @expect_keyword("of")
  table_id = @table_name()

  @variables = [
    Variable { name: "old", table_id, missing_on: events.first_where(event => event is :insert) },
    Variable { name: "new", table_id, missing_on: events.first_where(event => event is :delete) },
    Variable { name: "row", table_id },
  ]

  var body = List<Action>()
  if @eat_keyword("when") {
    condition = @expression(:bool)
    body.push(:branch(condition, @block(), []))
  } else {
    body = @block()
  }

  @variables.clear()
  Rule { name, priority, events, table_id, body, source: "rule {@input.text_since(start)}" }
}

fn Parser.event(edit self) -> Event {
  for event in Event.all {
    if @eat_keyword(event.name) { return event }
  }

  fail @input.error("expected insert, update or delete")
}

// NAME;
fn Parser.dropped_rule(edit self) -> Text {
  start = @mark()
  name = @name()
  if not @catalog.rules.any(rule => rule.name == name) {
    fail @input.error_at(start, "there is no rule {name}")
  }

  @input.expect_token(";")
  name
}

// NAME on TABLE: CONDITION;
fn Parser.check_definition(edit self) -> Check {
  start = @mark()
  name = @name()
  @expect_keyword("on")
  table_id = @table_name()
  @input.expect_token(":")

  @variables = [Variable { name: "row", table_id }]
  condition = @expression(:bool)
  @variables.clear()
  @input.expect_token(";")
  Check { name, table_id, condition, source: "check {@input.text_since(start)}" }
}

// NAME;
fn Parser.dropped_check(edit self) -> Text {
  start = @mark()
  name = @name()
  if not @catalog.has_check(name) { fail @input.error_at(start, "there is no check {name}") }
  @input.expect_token(";")
  name
}
