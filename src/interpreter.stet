// Runs a session's commands, a rule's actions and a check's condition in a transaction.
import ./filters { Condition, Filter }
import ./meaning { count_of, filter_of, joined, signed, total_of, value_of }
import ./rows { Rows }
import ./syntax { Action, Assignment, Expression, Query, Rule, Term }
import ./transaction { Reader, Transaction }
import ./values { Change, Row, RowId, Value, leads }

pub type ChangeLimit = Int where it >= 1

// The rules may make `limit` changes in a commit, and have made `used` before these actions.
pub data Allowance { limit: ChangeLimit, used: Size }

pub type Fault = duplicate_key(RowId) | overflow | too_many_changes(ChangeLimit)

// The query is among the transaction's reads, with some value for each of its clauses.
pub spec fn has_asked(work: Transaction, query: Query) -> Bool {
  any filter, _ in work.reads { stands_for(filter, query) }
}

spec fn stands_for(filter: Filter, query: Query) -> Bool {
  filter.table_id == query.table_id
    and filter.conditions.size == query.clauses.size
    and every at, clause in query.clauses {
      filter.conditions[at].column == clause.column
        and filter.conditions[at].comparison == clause.comparison
    }
}

// Runs a session's action. After a fault, it may be partly done, so the transaction has to be
// discarded.
pub fn perform(edit work: Transaction, stored: Rows, action: Action) {
  proved require work.caches_agree_with(stored)
  claim work.caches_agree_with(stored)
  claim work.continues(old work)

  var context = Context.for_session(stored)
  context.perform(edit work, action)
}

// Runs a rule's body, and returns the changes that it made, in order. After a fault, some of them
// are still in the transaction, so it has to be discarded.
pub fn run_rule(
  edit work: Transaction,
  stored: Rows,
  rule: Rule,
  take variables: List<Row>,
  allowance: Allowance,
) -> List<Change> {
  proved require work.caches_agree_with(stored)
  claim work.caches_agree_with(stored)
  claim work.continues(old work)
  claim if succeeds {
    every id: RowId {
      leads(result, id, (old work).view(stored, id), work.view(stored, id))
    }
  }

  claim if succeeds and allowance.used <= allowance.limit {
    allowance.used + result.size <= allowance.limit
  }

  claim if succeeds { Context.perform_all(actions: rule.body) returned _ }

  var context = Context.for_rule(stored, rule.name, variables, allowance)
  context.perform_all(edit work, rule.body)
  context.effects
}

pub fn select(edit work: Transaction, stored: Rows, query: Query) -> List<Row> {
  proved require work.caches_agree_with(stored)
  claim work.caches_agree_with(stored)
  claim work.has_only_read_since(old work)
  claim if succeeds { has_asked(work, query) }

  var context = Context.for_session(stored)
  context.find(edit work, query).map(((_, row)) => copy row)
}

// Returns the rows that a check's condition isn't true of, including those for which it overflows.
pub fn failing_rows(
  edit work: Transaction,
  stored: Rows,
  condition: Expression,
  candidates: Map<RowId, Row>,
) -> List<(RowId, Row)> {
  proved require work.caches_agree_with(stored)
  claim work.caches_agree_with(stored)
  claim work.has_only_read_since(old work)
  claim result.all_distinct(entry => entry.0)
  claim every world: Rows, id: RowId, row: Row {
    if work.shows(stored, world) {
      result.has((id, row))
        == (candidates.get(id) == row and value_of(condition, [row], world) != :bool(true))
    }
  }

  var context = Context.for_check(stored)
  var failing = List<(RowId, Row)>()
  for id, row in candidates {
    invariant every world: Rows {
      if work.shows(stored, world) { context.sees(work, world) }
    }

    invariant every entry in failing { not _rest.has(entry.0) }
    invariant every world: Rows, other: RowId, cells: Row {
      if work.shows(stored, world) {
        failing.has((other, cells))
          == (not _rest.has(other)
            and candidates.get(other) == cells
            and value_of(condition, [cells], world) != :bool(true))
      }
    }

    context.variables = [row]
    passes = context.is_true(edit work, condition) catch _ { false }
    if not passes { failing.push((id, row)) }
  }

  failing
}

// Asks how many rows match, or else whether any does.
data Question { filter: Filter, is_count: Bool }

// Only a rule has a limit on its changes. Only a check keeps its answers, since many of its rows
// may ask the same question, and it writes nothing that would make them stale.
type Role = session | rule(Allowance) | check(answers: Map<Question, Value>)

// Its reads are put down to `reader`, and `effects` has its changes so far.
type Context {
  stored: read Rows,
  role: Role,
  reader: Reader,
  variables: List<Row> = [],
  effects: List<Change> = [],
}

fn Context.for_session(stored: Rows) -> Context {
  Context { stored, role: :session, reader: :session }
}

fn Context.for_rule(
  stored: Rows,
  take name: Text,
  take variables: List<Row>,
  allowance: Allowance,
) -> Context {
  Context { stored, role: :rule(allowance), reader: :rule(name), variables }
}

fn Context.for_check(stored: Rows) -> Context {
  Context { stored, role: :check(Map()), reader: :check }
}

spec fn Question.answer_in(self, world: Rows) -> Value {
  count = count_of(@filter, world)
  if @is_count { :int(count) } else { :bool(count > 0) }
}

// The transaction shows `world`, and so does every answer that has been kept.
spec fn Context.sees(self, work: Transaction, world: Rows) -> Bool {
  work.shows(@stored, world)
    and if @role is :check(known) {
      every question, answer in known { answer == question.answer_in(world) }
    }
}

// Only reads and true answers have been added since `earlier` and `earlier_work`.
spec fn Context.has_only_asked(
  self,
  work: Transaction,
  earlier: Context,
  earlier_work: Transaction,
) -> Bool {
  identical(self, Context { ..earlier, role: @role })
    and (identical(@role, earlier.role) or (@role is :check(_) and earlier.role is :check(_)))
    and work.caches_agree_with(@stored)
    and every world: Rows {
      if earlier.sees(earlier_work, world) { @sees(work, world) }
    }
}

spec fn Role.allowance(self) -> Allowance? {
  if self is :rule(given) { given } else { none }
}

spec fn Context.is_over_limit(self) -> Bool {
  @role is :rule(given) and given.used + @effects.size > given.limit
}

// It has the allowance of `earlier`, and if that was within it, so is this.
spec fn Context.has_kept_to_limit(self, earlier: Context) -> Bool {
  @role.allowance() == earlier.role.allowance()
    and (earlier.is_over_limit() or not @is_over_limit())
}

// The effects have kept up with all that was done to the transaction since `earlier_work`.
spec fn Context.has_recorded(
  self,
  work: Transaction,
  earlier: Context,
  earlier_work: Transaction,
) -> Bool {
  identical(@stored, earlier.stored)
    and work.continues(earlier_work)
    and work.caches_agree_with(@stored)
    and every id: RowId, start: Row? {
      if leads(earlier.effects, id, start, earlier_work.view(@stored, id)) {
        leads(@effects, id, start, work.view(@stored, id))
      }
    }
}

fn Context.perform_all(edit self, edit work: Transaction, actions: [Action]) {
  proved require work.caches_agree_with(@stored)
  claim @has_recorded(work, old self, old work)
  claim if succeeds { @has_kept_to_limit(old self) }

  for action in actions { @perform(edit work, action) }
}

fn Context.perform(edit self, edit work: Transaction, action: Action) {
  proved require work.caches_agree_with(@stored)
  claim @has_recorded(work, old self, old work)
  claim if succeeds { @has_kept_to_limit(old self) }
  claim if succeeds and action is :update(query, _) | :delete(query) | :for_each(query, _) {
    has_asked(work, query)
  }

  match action {
    :insert(table_id, values) => {
      row = Frozen.of(values.map(value => @evaluate(edit work, value)))
      id = RowId { table_id, key: row[0] }
      if work.exists(@stored, Filter.by_key(id), @reader) { fail Fault.duplicate_key(id) }
      @write(edit work, id, row)
    }
    :update(query, assignments) => @update(edit work, query, assignments)
    :delete(query) => for (id, _) in @find(edit work, query) { @write(edit work, id, none) }
    :for_each(query, body) => for (_, row) in @find(edit work, query) {
      @variables.push(row)
      @perform_all(edit work, body)
      _ = @variables.pop()
    }
    :branch(condition, if_true, if_false) => {
      is_true = @is_true(edit work, condition)
      @perform_all(edit work, if is_true { if_true } else { if_false })
    }
  }
}

// Every new row is worked out before any is written, so the order of the keys doesn't matter.
fn Context.update(edit self, edit work: Transaction, query: Query, assignments: [Assignment]) {
  proved require work.caches_agree_with(@stored)
  claim @has_recorded(work, old self, old work)
  claim if succeeds { @has_kept_to_limit(old self) }
  claim if succeeds { has_asked(work, query) }

  var updated = @find(edit work, query)
  for edit entry in updated {
    var cells = copy entry.1.value
    @variables.push(entry.1)
    for assignment in assignments {
      cells[assignment.column] = @evaluate(edit work, assignment.value)
    }

    _ = @variables.pop()
    entry.1 = Frozen.of(cells)
  }

  for (id, row) in updated { @write(edit work, id, row) }
}

fn Context.write(edit self, edit work: Transaction, id: RowId, row: Row?) {
  proved require work.caches_agree_with(@stored)
  claim @has_recorded(work, old self, old work)
  claim if succeeds { @has_kept_to_limit(old self) }
  claim fails == (row != (old work).view(@stored, id) and @is_over_limit())

  change = work.write(@stored, id, row, @reader)
  if change.before == change.after { return }
  @effects.push(change)
  if @role is :rule(given) and @effects.size > given.limit - given.used {
    fail Fault.too_many_changes(given.limit)
  }
}

fn Context.find(edit self, edit work: Transaction, query: Query) -> List<(RowId, Row)> {
  proved require work.caches_agree_with(@stored)
  claim work.has_only_read_since(old work) and @has_only_asked(work, old self, old work)
  claim if succeeds { has_asked(work, query) }

  filter = @filter_for(edit work, query)
  work.find(@stored, filter, @reader)
}

fn Context.filter_for(edit self, edit work: Transaction, query: Query) -> Filter {
  proved require work.caches_agree_with(@stored)
  claim work.has_only_read_since(old work) and @has_only_asked(work, old self, old work)
  claim every world: Rows {
    if (old self).sees(old work, world) {
      meant = filter_of(query, @variables, world)
      if succeeds { meant == result } else { meant is none }
    }
  }

  claim if succeeds { stands_for(result, query) }

  conditions = query.clauses.map(clause => {
    Condition {
      column: clause.column,
      comparison: clause.comparison,
      value: @evaluate(edit work, clause.value),
    }
  })

  Filter { table_id: query.table_id, conditions }
}

fn Context.evaluate(edit self, edit work: Transaction, expression: Expression) -> Value {
  proved require work.caches_agree_with(@stored)
  claim work.has_only_read_since(old work) and @has_only_asked(work, old self, old work)
  claim every world: Rows {
    if (old self).sees(old work, world) {
      meant = value_of(expression, @variables, world)
      if succeeds { meant == result } else { meant is none }
    }
  }

  claim if succeeds and expression is :exists(query) | :count(query) { has_asked(work, query) }

  match expression {
    :literal(value) => value
    :field(variable, column) => @variables[variable][column]
    :sum(terms) => :int(@add_up(edit work, terms))
    :compare(left, comparison, right) => {
      left_value = @evaluate(edit work, left)
      :bool(comparison.holds(left_value, @evaluate(edit work, right)))
    }
    :negation(negated) => :bool(not @is_true(edit work, negated))
    :all_of(parts) => :bool(@join(edit work, parts, decisive: false))
    :any_of(parts) => :bool(@join(edit work, parts, decisive: true))
    :exists(query) | :count(query) => {
      filter = @filter_for(edit work, query)
      @ask(edit work, Question { filter, is_count: expression is :count(_) })
    }
  }
}

fn Context.ask(edit self, edit work: Transaction, question: Question) -> Value {
  proved require work.caches_agree_with(@stored)
  claim work.has_only_read_since(old work) and @has_only_asked(work, old self, old work)
  claim work.reads.has(question.filter)
  claim every world: Rows {
    if (old self).sees(old work, world) { result == question.answer_in(world) }
  }

  if @role is :check(known) and known.get(question) is some(answer) {
    work.note_read(question.filter, @reader)
    return answer
  }

  answer: Value = if question.is_count {
    :int(work.count(@stored, question.filter, @reader))
  } else {
    :bool(work.exists(@stored, question.filter, @reader))
  }

  if edit @role is :check(known) { known[question] = answer }
  answer
}

fn Context.is_true(edit self, edit work: Transaction, condition: Expression) -> Bool {
  proved require work.caches_agree_with(@stored)
  claim work.has_only_read_since(old work) and @has_only_asked(work, old self, old work)
  claim every world: Rows {
    if (old self).sees(old work, world) {
      meant = value_of(condition, @variables, world)
      if succeeds { meant == :bool(result) } else { meant is none }
    }
  }

  :bool(truth) = @evaluate(edit work, condition) else panic("the parser checks a condition's type")
  truth
}

fn Context.join(edit self, edit work: Transaction, parts: [Expression], decisive: Bool) -> Bool {
  proved require work.caches_agree_with(@stored)
  claim work.has_only_read_since(old work) and @has_only_asked(work, old self, old work)
  claim every world: Rows {
    if (old self).sees(old work, world) {
      meant = joined(parts, decisive, @variables, world)
      if succeeds { meant == result } else { meant is none }
    }
  }

  for each in parts {
    if @is_true(edit work, each) == decisive { return decisive }
  }

  not decisive
}

fn Context.add_up(edit self, edit work: Transaction, terms: [Term]) -> Int {
  proved require work.caches_agree_with(@stored)
  claim work.has_only_read_since(old work) and @has_only_asked(work, old self, old work)
  claim every world: Rows {
    if (old self).sees(old work, world) {
      meant = total_of(terms, @variables, world)
      if succeeds { meant == result } else { meant is none }
    }
  }

  var total: i128 = 0
  for at, term in terms {
    invariant every world: Rows {
      if (old self).sees(old work, world) {
        total == terms[..at].sum(
          each => signed(each, value_of(each.value, (old self).variables, world))
        )
          and every each in terms[..at] {
            value_of(each.value, (old self).variables, world) is some(:int(_))
          }
      }
    }

    :int(number) = @evaluate(edit work, term.value) else panic("the parser checks a term's type")
    if term.is_subtracted { total -= number } else { total += number }
  }

  Int.of(total) else fail Fault.overflow
}
