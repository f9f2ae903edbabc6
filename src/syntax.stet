// A script after parsing. Names have become positions, and every type has been checked.
import ./filters { Comparison }
import ./values { Event, TableId, Value }

pub type Type = int | text | bool

pub data Column { name: Text, value_type: Type }

// The first column is the key.
pub data Table { name: Text, columns: List<Column>, source: Text }

pub type Expression =
  | literal(Value)
  | field(variable: Size, column: Size)  // Variables are numbered from the outermost.
  | sum(List<Term>)
  | compare(Expression, Comparison, Expression)
  | negation(Expression)
  | all_of(List<Expression>)
  | any_of(List<Expression>)
  | exists(Query)
  | count(Query)

pub data Term { is_subtracted: Bool, value: Expression }

// A clause's value can't depend on the row that's tested, which is what lets it become a Filter.
pub data Query { table_id: TableId, clauses: List<Clause> }
pub data Clause { column: Size, comparison: Comparison, value: Expression }

pub spec fn Expression.has_query(self, wanted: Query) -> Bool {
  match self {
    :literal(_) | :field(_, _) => false
    :sum(terms) => any term in terms { term.value.has_query(wanted) }
    :compare(left, _, right) => left.has_query(wanted) or right.has_query(wanted)
    :negation(negated) => negated.has_query(wanted)
    :all_of(parts) | :any_of(parts) => any each in parts { each.has_query(wanted) }
    :exists(query) | :count(query) => query == wanted
      or any clause in query.clauses { clause.value.has_query(wanted) }
  }
}

// Returns all of its queries, including those in another's clauses.
pub fn Expression.queries(self) -> List<Query> {
  claim every query: Query { result.has(query) == @has_query(query) }

  match self {
    :literal(_) | :field(_, _) => []
    :sum(terms) => terms.flat_map(term => term.value.queries())
    :compare(left, _, right) => left.queries() + right.queries()
    :negation(negated) => negated.queries()
    :all_of(parts) | :any_of(parts) => parts.flat_map(each => each.queries())
    :exists(query) | :count(query) =>
      query.clauses.flat_map(clause => clause.value.queries()) + [query]
  }
}

pub type Action =
  | insert(TableId, values: List<Expression>)  // There is a value for each column, in order.
  | update(Query, List<Assignment>)
  | delete(Query)
  | for_each(Query, body: List<Action>)
  | branch(Expression, if_true: List<Action>, if_false: List<Action>)

pub data Assignment { column: Size, value: Expression }

// A `when` condition is part of the body, as a branch around the rest.
pub data Rule {
  name: Text,
  priority: Int,
  events: List<Event>,
  table_id: TableId,
  body: List<Action>,
  source: Text,
}

// The condition has to be true of every row of the table, which is its only variable.
pub data Check { name: Text, table_id: TableId, condition: Expression, source: Text }

pub type Definition =
  | add_table(Table)
  | add_rule(Rule)
  | drop_rule(name: Text)
  | add_check(Check)
  | drop_check(name: Text)

pub fn Definition.source(self) -> Text {
  match self {
    :add_table(added) => added.source
    :add_rule(added) => added.source
    :drop_rule(name) => "drop rule {name};"
    :add_check(added) => added.source
    :drop_check(name) => "drop check {name};"
  }
}

pub type Command = begin | commit | commit_or_retry | rollback | select(Query) | perform(Action)

pub fn Command.ends_transaction(self) -> Bool { self is :commit | :commit_or_retry | :rollback }

// The session of a command with no label is "".
pub type Statement = define(Definition) | command(session: Text, Command)
