// A filter is a query whose values have been worked out. It's plain data, so a transaction can
// remember what it asked, and later test other people's changes against the question itself.
import ./values { Row, RowId, TableId, Value }

// A symbol comes before any that it begins with, since the parser tries them in order.
pub table Comparison | symbol: Str {
  equal              | "="
  unequal            | "!="
  at_most            | "<="
  at_least           | ">="
  less               | "<"
  greater            | ">"
}

pub fn Comparison.holds(self, left: Value, right: Value) -> Bool {
  match self {
    :equal => left == right
    :unequal => left != right
    :at_most => not right.is_below(left)
    :at_least => not left.is_below(right)
    :less => left.is_below(right)
    :greater => right.is_below(left)
  }
}

// Returns the comparison that says the same with its sides swapped.
pub fn Comparison.swapped(self) -> Comparison {
  match self {
    :equal | :unequal => self
    :at_most => :at_least
    :at_least => :at_most
    :less => :greater
    :greater => :less
  }
}

pub data Condition { column: Size, comparison: Comparison, value: Value }

// The key is read from the id, so that a filter by key matches every version of its row.
pub fn Condition.accepts(self, id: RowId, row: Row) -> Bool {
  if @column == 0 { return @comparison.holds(id.key, @value) }
  @column < row.size and @comparison.holds(row[@column], @value)
}

pub data Filter { table_id: TableId, conditions: List<Condition> }

pub fn Filter.by_key(id: RowId) -> Filter {
  Filter {
    table_id: id.table_id,
    conditions: [Condition { column: 0, comparison: :equal, value: id.key }],
  }
}

pub fn Filter.matches(self, id: RowId, row: Row) -> Bool {
  id.table_id == @table_id and @conditions.all(condition => condition.accepts(id, row))
}

pub spec fn Filter.selects(self, id: RowId, row: Row?) -> Bool {
  row is some(found) and @matches(id, found)
}
