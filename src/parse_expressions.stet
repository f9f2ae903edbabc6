// From the loosest to the tightest, the operators are: or, and, not, comparisons, + and -.
part of parser

// An expression, its type, and where it starts in the script.
data Typed { expression: Expression, value_type: Type, start: Size }

fn Parser.as_type(self, take found: Typed, wanted: Type) -> Expression {
  if found.value_type != wanted {
    fail @input.error_at(found.start, "expected {wanted.name}, but this is {found.value_type.name}")
  }

  found.expression
}

fn Parser.expression(edit self, wanted: Type) -> Expression {
  found = @disjunction()
  @as_type(found, wanted)
}

fn Parser.disjunction(edit self) -> Typed {
  var parts: List<Typed> = [@conjunction()]
  while @eat_keyword("or") { parts.push(@conjunction()) }
  @join(parts, all => :any_of(all))
}

fn Parser.conjunction(edit self) -> Typed {
  var parts: List<Typed> = [@negation()]
  while @eat_keyword("and") { parts.push(@negation()) }
  @join(parts, all => :all_of(all))
}

fn Parser.join(self, parts: [Typed], combine: fn([Expression]) -> Expression) -> Typed {
  if parts is [only] { return only }
  expression = combine(parts.map(each => @as_type(each, :bool)))
  Typed { expression, value_type: :bool, start: parts[0].start }
}

fn Parser.negation(edit self) -> Typed {
  max_depth max_nesting

  start = @mark()
  if not @eat_keyword("not") { return @comparison() }
  negated = @negation()
  Typed { expression: :negation(@as_type(negated, :bool)), value_type: :bool, start }
}

fn Parser.comparison(edit self) -> Typed {
  left = @sum()
  comparison = @eat_comparison() else return left
  right = @sum()
  expression = Expression.compare(left.expression, comparison, @as_type(right, left.value_type))
  Typed { expression, value_type: :bool, start: left.start }
}

fn Parser.eat_comparison(edit self) -> Comparison? {
  for comparison in Comparison.all {
    if @input.eat_token(comparison.symbol) { return comparison }
  }

  none
}

fn Parser.sum(edit self) -> Typed {
  first = @operand()
  if @input.skip_to_token() is not some('+' | '-') { return first }

  var terms: List<Term> = [Term { is_subtracted: false, value: @as_type(first, :int) }]
  while @input.skip_to_token() is some('+' | '-') {
    is_subtracted = @input.next() == '-'
    operand = @operand()
    terms.push(Term { is_subtracted, value: @as_type(operand, :int) })
  }

  Typed { expression: :sum(terms), value_type: :int, start: first.start }
}

fn Parser.operand(edit self) -> Typed {
  max_depth max_nesting

  start = @mark()
  if @input.eat("(") {
    inner = @disjunction()
    @input.expect_token(")")
    return Typed { ..inner, start }
  }

  (expression, value_type) = @atom()
  Typed { expression, value_type, start }
}

fn Parser.atom(edit self) -> (Expression, Type) {
  match @input.peek_byte() {
    some('"') => return (:literal(:text(@text())), :text)
    some('-' | '0'..='9') => return (:literal(:int(@number())), :int)
    some(byte) if name_bytes.has(byte) => {}
    else => fail @input.error("expected a value")
  }

  if @eat_keyword("true") { return (:literal(:bool(true)), :bool) }
  if @eat_keyword("false") { return (:literal(:bool(false)), :bool) }

  start = @mark()
  function = @eat_name_before("(") else return @field()
  if function is not "exists" | "count" { fail @input.error_at(start, "expected exists or count") }
  query = @query()
  @input.expect_token(")")
  if function == "exists" { (:exists(query), :bool) } else { (:count(query), :int) }
}

// VARIABLE.COLUMN, or just COLUMN for the row that's being updated, whose variable has no name.
fn Parser.field(edit self) -> (Expression, Type) {
  start = @mark()
  name = @eat_name_before(".") else ""
  variable = @variables.find_last_where(each => each.name == name) else fail @input.error_at(
    start,
    if name == "" { "expected a value" } else { "there is no row {name} here" },
  )

  if @variables[variable].missing_on is some(event) {
    fail @input.error_at(start, "a rule on {event.name} has no {name} row, so use row")
  }

  (column, value_type) = @column_name(@variables[variable].table_id)
  (:field(variable, column), value_type)
}

fn Parser.query(edit self) -> Query {
  table_id = @table_name()
  @clauses(table_id)
}

// [where COLUMN COMPARISON VALUE and ...]
fn Parser.clauses(edit self, table_id: TableId) -> Query {
  var clauses = List<Clause>()
  while @eat_keyword(if clauses.is_empty() { "where" } else { "and" }) {
    (column, value_type) = @column_name(table_id)
    comparison = @eat_comparison() else fail @input.error("expected a comparison")
    value = @sum()
    clauses.push(Clause { column, comparison, value: @as_type(value, value_type) })
  }

  Query { table_id, clauses }
}
