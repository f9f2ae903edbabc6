// What an expression means, for claims to use. A `world` is a plain set of rows, with no snapshot
// and no remembered answers.
import ./filters { Condition, Filter }
import ./rows { Rows }
import ./syntax { Expression, Query, Term }
import ./values { Row, RowId, Value }

// It's none if a sum that's reached leaves 64 bits, or if the parser would have refused it.
pub spec fn value_of(expression: Expression, variables: [Row], world: Rows) -> Value? {
  match expression {
    :literal(value) => value
    :field(variable, column) => (try variables.get(variable)).get(column)
    :sum(terms) => :int(try total_of(terms, variables, world))
    :compare(left, comparison, right) => {
      left_value = try value_of(left, variables, world)
      :bool(comparison.holds(left_value, try value_of(right, variables, world)))
    }
    :negation(negated) => {
      some(:bool(truth)) = value_of(negated, variables, world) else return none
      :bool(not truth)
    }
    :all_of(parts) => :bool(try joined(parts, false, variables, world))
    :any_of(parts) => :bool(try joined(parts, true, variables, world))
    :exists(query) => :bool(count_of(try filter_of(query, variables, world), world) > 0)
    :count(query) => :int(count_of(try filter_of(query, variables, world), world))
  }
}

pub spec fn total_of(terms: [Term], variables: [Row], world: Rows) -> Int? {
  if any term in terms { value_of(term.value, variables, world) is not some(:int(_)) } {
    return none
  }

  total = terms.sum(term => signed(term, value_of(term.value, variables, world)))
  if Int.min_value() <= total <= Int.max_value() { total } else { none }
}

pub spec fn signed(term: Term, value: Value?) -> Int {
  some(:int(number)) = value else return 0
  if term.is_subtracted { -number } else { number }
}

// The parts are taken in order, up to the first that's `decisive`.
pub spec fn joined(parts: [Expression], decisive: Bool, variables: [Row], world: Rows) -> Bool? {
  at = parts.find_where(each => value_of(each, variables, world) != :bool(not decisive))
    else return not decisive
  if value_of(parts[at], variables, world) == :bool(decisive) { decisive } else { none }
}

pub spec fn filter_of(query: Query, variables: [Row], world: Rows) -> Filter? {
  if any clause in query.clauses { value_of(clause.value, variables, world) is none } {
    return none
  }

  conditions = query.clauses.map(clause => {
    value = value_of(clause.value, variables, world) else Value.int(0)
    Condition { column: clause.column, comparison: clause.comparison, value }
  })

  Filter { table_id: query.table_id, conditions }
}

spec fn matching(filter: Filter, world: Rows) -> [RowId] {
  claim result.all_distinct(id => id) and result.size <= world.contents().size
  claim every id: RowId { result.has(id) == filter.selects(id, world.get(id)) }

  world.contents().keys().filter(id => filter.selects(id, world.get(id)))
}

pub spec fn count_of(filter: Filter, world: Rows) -> Size {
  claim (result > 0) == any id: RowId { filter.selects(id, world.get(id)) }

  matching(filter, world).size
}

// Any list that has just the matching rows, each once, gives their count.
pub proof fn is_count(ids: [RowId], filter: Filter, world: Rows) {
  require ids.all_distinct(id => id)
  require every id: RowId { ids.has(id) == filter.selects(id, world.get(id)) }
  claim ids.size == count_of(filter, world)

  values.same_size(ids, matching(filter, world))
}

// `other` passes each of the query's clauses that compare it with a column of `row`.
pub spec fn may_match(query: Query, row: Row, other: Row?) -> Bool {
  other is some(cells) and every clause in query.clauses {
    if clause.value is :field(_, column) {
      clause.column < cells.size
        and column < row.size
        and clause.comparison.holds(cells[clause.column], row[column])
    }
  }
}

// When it's asked for `row`, the query matches no row that differs between the two worlds.
pub spec fn is_undisturbed(query: Query, row: Row, before: Rows, after: Rows) -> Bool {
  every id: RowId {
    if id.table_id == query.table_id and before.get(id) != after.get(id) {
      not may_match(query, row, before.get(id)) and not may_match(query, row, after.get(id))
    }
  }
}

// This is why a check needn't be tried again on every row.
pub proof fn keeps_value(expression: Expression, row: Row, before: Rows, after: Rows) {
  require every query: Query {
    if expression.has_query(query) { is_undisturbed(query, row, before, after) }
  }

  claim value_of(expression, [row], before) == value_of(expression, [row], after)

  if expression is :sum(terms) {
    prove every term in terms {
      value_of(term.value, [row], before) == value_of(term.value, [row], after)
    } by {
      keeps_value(term.value, row, before, after)
    }

    prove total_of(terms, [row], before) == total_of(terms, [row], after)
  }

  if expression is :compare(left, _, right) {
    keeps_value(left, row, before, after)
    keeps_value(right, row, before, after)
  }

  if expression is :negation(negated) { keeps_value(negated, row, before, after) }
  if expression is :all_of(parts) | :any_of(parts) {
    prove every each in parts {
      value_of(each, [row], before) == value_of(each, [row], after)
    } by {
      keeps_value(each, row, before, after)
    }

    prove every decisive: Bool {
      joined(parts, decisive, [row], before) == joined(parts, decisive, [row], after)
    }
  }

  if expression is :exists(query) | :count(query) {
    prove every clause in query.clauses {
      value_of(clause.value, [row], before) == value_of(clause.value, [row], after)
    } by {
      keeps_value(clause.value, row, before, after)
    }

    prove filter_of(query, [row], before) == filter_of(query, [row], after)
    prove expression.has_query(query)
    if filter_of(query, [row], before) is some(filter) {
      keeps_count(query, filter, row, before, after)
    }
  }
}

proof fn keeps_count(query: Query, filter: Filter, row: Row, before: Rows, after: Rows) {
  require filter_of(query, [row], before) == filter and is_undisturbed(query, row, before, after)
  claim count_of(filter, before) == count_of(filter, after)

  // So no row that matched has changed.
  prove every id: RowId {
    if filter.selects(id, before.get(id)) { may_match(query, row, before.get(id)) }
  }

  // Nor has any row that matches now.
  prove every id: RowId {
    if filter.selects(id, after.get(id)) { may_match(query, row, after.get(id)) }
  }

  is_count(matching(filter, before), filter, after)
}
