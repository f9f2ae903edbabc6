// What an expression means, for claims to use. A `world` is a plain set of rows, with no snapshot
// and no remembered answers.
import ./filters { Condition, Filter }
import ./rows { Rows }
import ./syntax { Expression, Query, Term }
import ./values { Row, RowId, Value }

// It's none if a sum that's reached leaves 64 bits, or if the parser would have refused it.
pub spec fn value_of(expression: Expression, variables: [Row], world: Rows) -> Value? {
  match expression {
    :literal(value) => value
    :field(variable, column) => (try variables.get(variable)).get(column)
    :sum(terms) => :int(try total_of(terms, variables, world))
    :compare(left, comparison, right) => {
      left_value = try value_of(left, variables, world)
      :bool(comparison.holds(left_value, try value_of(right, variables, world)))
    }
    :negation(negated) => {
      some(:bool(truth)) = value_of(negated, variables, world) else return none
      :bool(not truth)
    }
    :all_of(parts) => :bool(try joined(parts, false, variables, world))
    :any_of(parts) => :bool(try joined(parts, true, variables, world))
    :exists(query) => :bool(count_of(try filter_of(query, variables, world), world) > 0)
    :count(query) => :int(count_of(try filter_of(query, variables, world), world))
  }
}

pub spec fn total_of(terms: [Term], variables: [Row], world: Rows) -> Int? {
  if any term in terms { value_of(term.value, variables, world) is not some(:int(_)) } {
    return none
  }

  total = terms.sum(term => signed(term, value_of(term.value, variables, world)))
  if Int.min_value() <= total <= Int.max_value() { total } else { none }
}

pub spec fn signed(term: Term, value: Value?) -> Int {
  some(:int(number)) = value else return 0
  if term.is_subtracted { -number } else { number }
}

// The parts are taken in order, up to the first that's `decisive`.
pub spec fn joined(parts: [Expression], decisive: Bool, variables: [Row], world: Rows) -> Bool? {
  at = parts.find_where(each => value_of(each, variables, world) != :bool(not decisive))
    else return not decisive
  if value_of(parts[at], variables, world) == :bool(decisive) { decisive } else { none }
}

pub spec fn filter_of(query: Query, variables: [Row], world: Rows) -> Filter? {
  if any clause in query.clauses { value_of(clause.value, variables, world) is none } {
    return none
  }

  conditions = query.clauses.map(clause => {
    value = value_of(clause.value, variables, world) else Value.int(0)
    Condition { column: clause.column, comparison: clause.comparison, value }
  })

  Filter { table_id: query.table_id, conditions }
}

spec fn matching(filter: Filter, world: Rows) -> [RowId] {
  claim result.all_distinct(id => id) and result.size <= world.contents().size
  claim every id: RowId { result.has(id) == filter.selects(id, world.get(id)) }

  world.contents().keys().filter(id => filter.selects(id, world.get(id)))
}

pub spec fn count_of(filter: Filter, world: Rows) -> Size {
  claim (result > 0) == any id: RowId { filter.selects(id, world.get(id)) }

  matching(filter, world).size
}

// Any list that has just the matching rows, each once, gives their count.
pub proof fn is_count(ids: [RowId], filter: Filter, world: Rows) {
  require ids.all_distinct(id => id)
  require every id: RowId { ids.has(id) == filter.selects(id, world.get(id)) }
  claim ids.size == count_of(filter, world)

  pigeonhole(ids, id => id, matching(filter, world))
  pigeonhole(matching(filter, world), id => id, ids)
}
