// Writes the model's operations and rules as script.
import ./model { Constraint, Edit, Operation, Side, Trigger }

pub fn definitions(rules: [Trigger], checks: [Constraint] = []) -> Text {
  var sources = Side.all.map(side => "table {side.name} (id int, n int);")
  for number, rule in rules {
    head = "rule r{number} priority {rule.priority} on {rule.events.source} of {rule.watched.name}"
    sources.push("{head} \{ {source_of(rule.operation, rule.target, "row.id", "row.n")} }")
  }

  for number, constraint in checks { sources.push(check(number, constraint)) }
  sources.join("\n")
}

pub fn check(number: Int, constraint: Constraint) -> Text {
  (ours, theirs) = (constraint.side.name, constraint.side.other().name)
  condition: Text = match constraint.demand {
    :small_sum => "row.id + row.n < 4"
    :unique_value => "count({ours} where n = row.n) = 1"
    :names_a_key => "exists({theirs} where id = row.n)"
    :not_exceeded => "not exists({theirs} where n > row.n)"
    :count_is_key => "exists({ours} where id = count({theirs} where n = row.n))"
  }

  "check c{number} on {ours}: {condition};"
}

// The edit is a single action, so that it's one transaction if it stands alone.
pub fn action(change: Edit) -> Text {
  "if true \{ {source_of(change.operation, change.side, "{change.key}", "{change.value}")} }"
}

fn source_of(operation: Operation, side: Side, key: Str, value: Str) -> Text {
  insert = "insert {side.name} (id = {key}, n = {value});"
  by_key = "{side.name} where id = {key}"
  by_value = "{side.name} where n = {value}"
  match operation {
    :put => "if exists({by_key}) \{ {update(side, key, value)} } else \{ {insert} }"
    :bump =>
      "{update(side, key, "n + 1")} if exists({by_key} and n = 3) \{ {update(side, key, "0")} }"
    :delete_by_value => "delete {by_value};"
    :insert_if_new_value => "if not exists({by_value}) \{ {insert} }"
    :put_count => source_of(:put, side, key, "count({by_value} and id != {key})")
    :replace_value => "update {side.name} set n = {key} where n = {value};"
    :copy_by_value =>
      "for held in {by_value} \{ {source_of(:put, side.other(), "held.id", "held.n")} }"
  }
}

fn update(side: Side, key: Str, value: Str) -> Text {
  "update {side.name} set n = {value} where id = {key};"
}
