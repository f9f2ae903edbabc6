// The text that's printed. Values, rows and filters are spelled as they are in a script.
import json
import ./catalog { Catalog }
import ./checks { Violation }
import ./database { Database, Outcome, Verdict }
import ./filters { Filter }
import ./interpreter { Fault }
import ./line_ends
import ./syntax { Table }
import ./trail { Trail }
import ./transaction { Conflict }
import ./values { Change, Row, RowId, Value }

const max_runaway_lines = 20
const max_failing_rows = 20

pub fn selection(owner: Table, found: [Row]) -> Text {
  var text = "{count_text(owner, found.size)}\n"
  for row in found { text += "  {row_text(owner, row)}\n" }
  text
}

// The verdict, and then the chain of causes, which for a discarded transaction is what was tried.
pub fn commit(names: Catalog, outcome: Outcome) -> Text {
  chain = if outcome.verdict is :failed(:fault(_, _, :too_many_changes(_)), _) {
    start_of_chain(names, outcome.history)
  } else {
    chain_of_causes(names, outcome.history, outcome.history.changes.size)
  }

  "{verdict_text(names, outcome.verdict)}\n{chain}"
}

pub fn retry(names: Catalog, conflict: Conflict) -> Text {
  "retrying: {conflict_text(names, conflict)}\n"
}

pub fn refusal(names: Catalog, violation: Violation) -> Text {
  "refused: {violation_text(names, violation)}\n"
}

// A script that makes the same database. The rules come after the rows, so that they don't fire.
pub fn dump(state: Database) -> Text {
  var text = ""
  for owner in state.catalog.tables { text += "{line_ends.respell(owner.source)}\n" }

  text += "begin;\n"
  var ids = state.stored.contents().keys()
  ids.sort_with((first, second) => first.is_before(second))
  for id in ids {
    owner = state.catalog.tables[id.table_id]
    text += "insert {owner.name} {row_text(owner, state.stored.contents()[id])};\n"
  }

  text += "commit;\n"
  for rule in state.catalog.rules { text += "{line_ends.respell(rule.source)}\n" }
  for check in state.catalog.checks { text += "{line_ends.respell(check.source)}\n" }
  text
}

pub fn fault_text(names: Catalog, fault: Fault) -> Text {
  match fault {
    :duplicate_key(id) => "{id_text(names, id)} already exists"
    :overflow => "a sum doesn't fit in 64 bits"
    :too_many_changes(limit) => {
      noun: Str = if limit == 1 { "change" } else { "changes" }
      "the rules made more than {limit} {noun}"  // with_noun would put commas in the number.
    }
  }
}

pub fn stale_select_text(owner: Table) -> Text {
  "a select of {owner.name} no longer shows the same rows"
}

fn verdict_text(names: Catalog, verdict: Verdict) -> Text {
  match verdict {
    :accepted(accepted) => "committed as #{accepted.number}"
    :unchanged => "committed with no net changes"
    :conflict(conflict) => "discarded: {conflict_text(names, conflict)}"
    :violation(violation) => "discarded: {violation_text(names, violation)}"
    :failed(:unsettled(limit), _) =>
      "discarded: the rules didn't settle in {limit.with_noun("round", "rounds")}"
    :failed(:fault(rule, trigger, fault), _) =>
      "discarded: rule {rule} failed on {id_text(names, trigger)}: {fault_text(names, fault)}"
  }
}

fn conflict_text(names: Catalog, conflict: Conflict) -> Text {
  reader: Text = match conflict.reader {
    :session => "the session"
    :rule(name) => "rule {name}"
    :check => "a check"
  }

  changed = id_text(names, conflict.id)
  "{reader} relied on {filter_text(names, conflict.filter)}, but {changed} has since changed"
}

fn violation_text(names: Catalog, violation: Violation) -> Text {
  owner = names.tables[violation.table_id]
  var text = "check {violation.name} fails for {count_text(owner, violation.failing.size)}"
  for (_, row) in violation.failing.first_items(max_failing_rows) {
    text += "\n  {row_text(owner, row)}"
  }

  text
}

fn count_text(owner: Table, row_count: Size) -> Text {
  "{row_count.with_noun("row", "rows")} in {owner.name}"
}

// Each change takes a line, so there's no need to write out more changes than lines.
fn start_of_chain(names: Catalog, history: Trail) -> Text {
  chain = chain_of_causes(names, history, max_runaway_lines)
  chain.lines().first_items(max_runaway_lines).map(line => "{line}\n").join("")
}

// The chain as far as its first `change_count` changes.
fn chain_of_causes(names: Catalog, history: Trail, change_count: Size) -> Text {
  var text = numbered_changes(names, history, 0, min(history.edit_count, change_count), "  ")
  for firing in history.firings {
    if firing.start >= change_count { break }
    causes = firing.causes.map(position => "{position + 1}").join(", ")
    text += "  round {firing.round}: {firing.rule}, because of {causes}\n"
    text += numbered_changes(names, history, firing.start, min(firing.end, change_count), "    ")
  }

  text
}

fn numbered_changes(names: Catalog, history: Trail, start: Size, end: Size, indent: Str) -> Text {
  var text = ""
  for position in start..end {
    text += "{indent}{position + 1}. {change_text(names, history.changes[position])}\n"
  }

  text
}

fn change_text(names: Catalog, change: Change) -> Text {
  owner = names.tables[change.id.table_id]
  if change.before is some(before) and change.after is some(after) {
    return "update {id_text(names, change.id)}: {difference_text(owner, before, after)}"
  }

  "{change.event().name} {owner.name} {row_text(owner, change.row())}"
}

fn difference_text(owner: Table, before: Row, after: Row) -> Text {
  var differences = List<Text>()
  for position, column in owner.columns {
    if before[position] == after[position] { continue }
    differences.push(
      "{column.name} {value_text(before[position])} -> {value_text(after[position])}"
    )
  }

  differences.join(", ")
}

fn filter_text(names: Catalog, filter: Filter) -> Text {
  owner = names.tables[filter.table_id]
  conditions = filter.conditions.map(condition => {
    column = owner.columns[condition.column]
    "{column.name} {condition.comparison.symbol} {value_text(condition.value)}"
  })

  if conditions.is_empty() {
    "all of {owner.name}"
  } else {
    "{owner.name} where {conditions.join(" and ")}"
  }
}

fn row_text(owner: Table, row: Row) -> Text {
  cells = List.filled_by(
    row.size,
    position => "{owner.columns[position].name} = {value_text(row[position])}",
  )
  "({cells.join(", ")})"
}

fn id_text(names: Catalog, id: RowId) -> Text {
  "{names.tables[id.table_id].name} {value_text(id.key)}"
}

fn value_text(value: Value) -> Text {
  match value {
    :int(number) => "{number}"
    :text(text) => json.quote(text)
    :bool(truth) => "{truth}"
  }
}
