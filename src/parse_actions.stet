part of parser

// Returns none, having consumed nothing, if no action comes next.
fn Parser.action(edit self) -> Action? {
  max_depth max_nesting

  if @eat_keyword("for") { return @for_action() }
  if @eat_keyword("if") { return @if_action() }

  action = if @eat_keyword("insert") {
    @insert_action()
  } else if @eat_keyword("update") {
    @update_action()
  } else if @eat_keyword("delete") {
    Action.delete(@query())
  } else {
    return none
  }

  @input.expect_token(";")
  action
}

fn Parser.block(edit self) -> List<Action> {
  @input.expect_token("\{")
  var actions = List<Action>()
  while not @input.eat_token("}") {
    actions.push(@action() else fail @input.error("expected insert, update, delete, for, if or }"))
  }

  actions
}

// TABLE (COLUMN = VALUE, ...)
fn Parser.insert_action(edit self) -> Action {
  table_id = @table_name()
  @input.expect_token("(")
  assignments = @assignments(table_id)
  end = @mark()
  @input.expect_token(")")

  var values = List<Expression>()
  for position, column in @catalog.tables[table_id].columns {
    assignment = assignments.first_where(each => each.column == position)
      else fail @input.error_at(end, "{column.name} needs a value")
    values.push(assignment.value)
  }

  :insert(table_id, values)
}

// TABLE set COLUMN = VALUE, ... [where ...]
fn Parser.update_action(edit self) -> Action {
  table_id = @table_name()
  @expect_keyword("set")
  start = @mark()
  @variables.push(Variable { name: "", table_id })
  assignments = @assignments(table_id)
  _ = @variables.pop()
  if assignments.any(each => each.column == 0) {
    fail @input.error_at(start, "a key can't be updated, so delete the row and insert another")
  }

  :update(@clauses(table_id), assignments)
}

fn Parser.assignments(edit self, table_id: TableId) -> List<Assignment> {
  var assignments = List<Assignment>()
  loop {
    start = @mark()
    (column, value_type) = @column_name(table_id)
    if assignments.any(each => each.column == column) {
      fail @input.error_at(start, "this column already has a value")
    }

    @input.expect_token("=")
    assignments.push(Assignment { column, value: @expression(value_type) })
    if not @input.eat_token(",") { return assignments }
  }
}

// VARIABLE in TABLE [where ...] { ... }
fn Parser.for_action(edit self) -> Action {
  name = @name()
  @expect_keyword("in")
  query = @query()
  @variables.push(Variable { name, table_id: query.table_id })
  body = @block()
  _ = @variables.pop()
  :for_each(query, body)
}

// CONDITION { ... } [else { ... }]
fn Parser.if_action(edit self) -> Action {
  condition = @expression(:bool)
  if_true = @block()
  :branch(condition, if_true, if @eat_keyword("else") { @block() } else { [] })
}
