import ./fixtures { action_of, catalog_of }

// Makes the edits in empty tables and settles. Returns the round and the rule of each firing.
fn firings(
  rules: [Str],
  edits: [Str],
  limit: RoundLimit = 10,
  changes: ChangeLimit = 100,
) -> List<Text> {
  known = catalog_of("table t (id int, n int); table log (id int, n int); {rules.join("\n")}")
  stored = Rows.new()
  var work = Transaction.new()
  for source in edits {
    interpreter.perform(edit work, stored, action_of(source, known))
  }

  var history = Trail.new(work.net_changes(stored))
  settle(edit work, edit history, stored, known.rules, Limits { rounds: limit, changes })
  history.firings.map(firing => "{firing.round} {firing.rule}")
}

// A rule that changes something every time that it fires.
fn logger(name: Str, priority: Int = 0, events: Str = "insert, update, delete") -> Text {
  "rule {name} priority {priority} on {events} of t \{ insert log (id = count(log), n = row.n); }"
}

const insert_one = "insert t (id = 1, n = 0);"
const count_to_3 = `rule up on insert, update of t when new.n < 3 { update t set n = n + 1; }`

test "rules fire by priority, and then by name" {
  rules = [logger("low", -1), logger("b"), logger("high", 5), logger("a")]
  expect firings(rules, [insert_one]) == ["1 high", "1 a", "1 b", "1 low"]
}

test "a rule can be replaced or dropped" {
  rules = [logger("a", 2), logger("b", 1), logger("c"), logger("a"), "drop rule c;"]
  expect firings(rules, [insert_one]) == ["1 b", "1 a"]
}

test "a row that's inserted and deleted triggers nothing" {
  expect firings([logger("all")], [insert_one, "delete t;"]).is_empty()

  undo = `rule undo priority 1 on insert of t { delete t; }`
  expect firings([undo, logger("late")], [insert_one]) == ["1 undo"]
}

test "a rule that saw an insert sees a later rule delete the row" {
  undo = `rule undo on insert of t { delete t; }`
  expect firings([undo, logger("early", 1)], [insert_one]) == ["1 early", "1 undo", "2 early"]
}

test "a rule on delete fires if its last turn came while the row existed" {
  undo = `rule undo priority 1 on insert of t { delete t; }`
  rules = [logger("refund", 2, "delete"), undo, logger("take", 0, "insert")]
  expect firings(rules, [insert_one]) == ["1 undo", "2 refund"]
}

test "a rule with the highest priority hides the session's new row, but not a rule's" {
  reject = `rule reject priority 9 on insert of t { delete t; }`
  expect firings([reject, logger("refund", 2, "delete"), logger("take", 0, "insert")], [insert_one])
    == ["1 reject"]

  place = `rule place priority 5 on insert of log when new.id = 9 { insert t (id = 1, n = 0); }`
  expect firings([reject, place, logger("all")], ["insert log (id = 9, n = 0);"])
    == ["1 place", "1 all", "2 reject", "2 all"]
}

test "a rule doesn't fire on a row that it has deleted earlier in the same turn" {
  only = `rule only on insert of t { delete t where n = new.n and id != new.id; }`
  expect firings([only], [insert_one, "insert t (id = 2, n = 0);"]) == ["1 only"]
}

test "several edits of a row are one event" {
  rules = [logger("inserts", events: "insert"), logger("others", events: "update, delete")]
  expect firings(rules, [insert_one, "update t set n = 1;", "update t set n = 2;"]) == ["1 inserts"]
}

test "rules may use all of their rounds, and no more" {
  expect firings([count_to_3], [insert_one], limit: 3) == ["1 up", "2 up", "3 up"]
  expect firings([count_to_3], [insert_one], limit: 2) fails RuleFailure.unsettled(2)
}

test "a rule that undoes its own change triggers nothing, but uses a round" {
  scratch = `rule scratch priority 1 on insert of log { update t set n = 1; update t set n = 0; }`
  expect firings([scratch, logger("all")], [insert_one], limit: 2) == ["1 all", "2 scratch"]
  expect firings([scratch, logger("all")], [insert_one], limit: 1) fails RuleFailure.unsettled(1)
}

test "old and new are the two ends of the net change" {
  twice = `rule twice on insert of t { update t set n = 1; update t set n = 2; }`
  ends = `rule ends priority 1 on update of t when old.n = 0 and new.n = 2 { delete t; }`
  expect firings([twice, ends], [insert_one]) == ["1 twice", "2 ends"]
}

test "a write that changes nothing triggers nothing" {
  expect firings(
    [`rule same on insert, update of t { update t set n = 7; }`],
    [insert_one],
    limit: 1,
  ) == ["1 same"]
}

test "a rule's fault says which rule it was" {
  again = `rule again on insert of t { insert t (id = new.id, n = 0); }`
  expect firings([again], [insert_one]) fails RuleFailure.fault("again", _, :duplicate_key(_))
}

test "the rules share their limit on changes, and the session's don't count" {
  (rules, edits) = ([logger("a"), logger("b")], [insert_one, "insert t (id = 2, n = 0);"])
  expect firings(rules, edits, changes: 4).size == 4
  expect firings(rules, edits, changes: 3) fails RuleFailure.fault("b", _, :too_many_changes(3))
}

test "a change that's undone counts against the limit, and a write that changes nothing doesn't" {
  body = "update t set n = 1; update t set n = 0; update t set n = 0;"
  rules = ["rule scratch on insert of t \{ {body} }"]
  expect firings(rules, [insert_one], changes: 2) == ["1 scratch"]
  expect firings(rules, [insert_one], changes: 1) fails RuleFailure.fault(
    _,
    _,
    :too_many_changes(1),
  )
}

test "the change that's one too many stops its firing at once" {
  body = "update t set n = 1; update t set n = 2; insert t (id = 1, n = 0);"
  rules = ["rule late on insert of t \{ {body} }"]
  expect firings(rules, [insert_one], changes: 1) fails RuleFailure.fault(
    _,
    _,
    :too_many_changes(1),
  )
  expect firings(rules, [insert_one], changes: 2) fails RuleFailure.fault(_, _, :duplicate_key(_))
}
