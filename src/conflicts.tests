// Tries each way to read, by a session and by a rule, against each way to change what was read.
import ./database { Database, Verdict }
import ./parser
import ./samples { id_of, with_value }
import ./transaction { Conflict, Reader }
import ./triggers { Limits }

const setup = `
  table t (id int, n int);
  table log (id int, n int);
  table edits (id int);
  begin;
  insert t (id = 1, n = 10);
  insert t (id = 2, n = 20);
  insert log (id = 1, n = 10);
  commit;
  `

// Each of these asks for the rows of t that hold 10, from a different place in the grammar.
const reading_actions: List<Text> = [
  `if exists(t where n = 10) {}`,
  `if not exists(t where n = 10) {}`,
  `if true and exists(t where n = 10) {}`,
  `if false or exists(t where n = 10) {}`,
  `if count(t where n = 10) > 5 {}`,
  `if 5 > 1 - count(t where n = 10) {}`,
  `insert log (id = 2, n = count(t where n = 10));`,
  `update log set n = count(t where n = 10);`,
  `delete log where n = count(t where n = 10);`,
  `update t set n = n where n = 10;`,
  `delete t where n = 10;`,
  `for each in t where n = 10 {}`,
  `for entry in log { for each in t where n = entry.n {} }`,
  `if false {} else { for each in t where n = 10 {} }`,
]

// What another session commits meanwhile, and the key of the row that joins or leaves the answer.
const interruptions: List<(Text, Int?)> = [
  ("insert t (id = 3, n = 10);", 3),
  ("update t set n = 10 where id = 2;", 2),
  ("update t set n = 11 where id = 1;", 1),
  ("delete t where id = 1;", 1),
  ("insert t (id = 3, n = 30);", none),
  ("update t set n = 21 where id = 2;", none),
  ("delete t where id = 2;", none),
]

// Runs a script whose every command is in a transaction, and returns its last commit's verdict.
fn last_verdict(script: Str) -> Verdict {
  var state = Database.new(), verdict = Verdict.unchanged
  for statement in parser.parse_script(script, state.catalog) {
    match statement {
      :define(definition) => state.define(definition)
      :command(session, :begin) => state.begin(session)
      :command(session, :select(query)) => _ = state.select(session, query)
      :command(session, :perform(action)) => state.perform(session, action)
      :command(session, :rollback) => state.roll_back(session)
      :command(_, :commit_or_retry) => panic("a retry would hide the verdict")
      :command(session, :commit) => {
        verdict = state.finish(session, Limits { rounds: 10, changes: 100 }).verdict
        if verdict is :accepted(commit) { state.apply(commit) }
      }
    }
  }

  verdict
}

// Ann runs the command and makes an edit, and then each interruption is committed before she is.
fn expect_reliance(reader: Reader, command: Str = "", rule: Str = "") {
  (interruption, changed) = interruptions[each(0..interruptions.size)]
  script = """
    {setup} {rule}
    ann: begin; {command} ann: insert edits (id = 1);
    bob: begin; bob: {interruption} bob: commit;
    ann: commit;
    """

  verdict = last_verdict(script)
  if changed is some(key) {
    expect verdict == :conflict(Conflict { reader, filter: with_value(10), id: id_of(key) })
  } else {
    expect verdict is :accepted(_)
  }
}

test "a session relies on just the rows that its action asked for" {
  expect_reliance(:session, command: "ann: {each(reading_actions)}")
}

test "a session relies on just the rows that its select asked for" {
  query = each("t where n = 10", "log where n = count(t where n = 10)")
  expect_reliance(:session, command: "ann: select {query};")
}

test "a rule relies on just the rows that its body asked for" {
  expect_reliance(:rule("r"), rule: "rule r on insert of edits \{ {each(reading_actions)} }")
}

test "a rule relies on its condition, whether that's true or false" {
  condition = each("exists(t where n = 10)", "count(t where n = 10) = 5")
  expect_reliance(:rule("r"), rule: "rule r on insert of edits when {condition} \{}")
}

test "a query that's never reached isn't relied on" {
  action = each(
    `if false and exists(t) {}`,
    `if true or exists(t) {}`,
    `if false { delete t; }`,
    `for entry in log where n = 0 { delete t; }`,
    `update log set n = count(t) where n = 0;`,
  )

  script = """
    {setup}
    ann: begin; ann: {action} ann: insert edits (id = 1);
    bob: begin; bob: delete t; bob: commit;
    ann: commit;
    """

  expect last_verdict(script) is :accepted(_)
}
