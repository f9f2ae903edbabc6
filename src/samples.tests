// Generated rows and filters, drawn from so few values that they often overlap.
import ./filters { Comparison, Condition, Filter }
import ./values { Row, RowId }

pub type Small = Int where 0 <= it <= 2
pub type Bit = Int where 0 <= it <= 1

// Gives a row of two columns its second value, or deletes the row.
pub data Write { table_id: Bit, key: Small, value: Small? }

pub fn Write.id(self) -> RowId { RowId { table_id: @table_id, key: :int(@key) } }
pub fn Write.row(self) -> Row? { row_of(@key, try @value) }

pub data Search { table_id: Bit, conditions: List<(Bit, Comparison, Small)> }

pub fn Search.filter(self) -> Filter {
  conditions = @conditions.first_items(2)
    .map(((column, comparison, value)) => { Condition { column, comparison, value: :int(value) } })

  Filter { table_id: @table_id, conditions }
}

pub fn id_of(key: Int) -> RowId { RowId { table_id: 0, key: :int(key) } }
pub fn row_of(key: Int, value: Int) -> Row { Frozen.of([:int(key), :int(value)]) }

pub fn with_value(value: Int) -> Filter {
  Filter {
    table_id: 0,
    conditions: [Condition { column: 1, comparison: :equal, value: :int(value) }],
  }
}
