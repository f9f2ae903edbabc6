import ./fixtures { action_of, database_of }
import ./samples { id_of, row_of }

const definitions = `
  table themes (id int, hidden int);
  table releases (id int, theme int);
  rule hide on delete of releases when not exists(releases where theme = old.theme) {
    update themes set hidden = 1 where id = old.theme;
  }
  `

// A theme's `hidden` is 0 or 1. Theme 1 has the releases 1 and 2, and theme 2 has release 3.
fn marketplace() -> Database {
  var database = database_of(definitions)
  for id in 1..=2 {
    database.run("setup", "insert themes (id = {id}, hidden = 0);")
  }

  for (id, theme) in [(1, 1), (2, 1), (3, 2)] {
    database.run("setup", "insert releases (id = {id}, theme = {theme});")
  }

  expect database.commit("setup") is :accepted(_)
  database
}

fn Database.run(edit self, session: Str, source: Str) {
  if not @open.has(session) { @begin(session) }
  @perform(session, action_of(source, @catalog))
}

fn Database.commit(edit self, session: Str) -> Verdict {
  outcome = @finish(session, Limits { rounds: 10, changes: 100 })
  if outcome.verdict is :accepted(commit) { @apply(commit) }
  outcome.verdict
}

test "a commit holds the edits and their effects together" {
  var database = marketplace()
  database.run("ann", "delete releases where id = 3;")
  expect database.commit("ann") == :accepted(Commit {
    number: 2,
    writes: [
      Write { id: id_of(2), row: row_of(2, 1) },
      Write { id: RowId { table_id: 1, key: :int(3) }, row: none },
    ],
  })
}

test "two sessions can't each leave the last release to the other" {
  var database = marketplace()
  database.run("ann", "delete releases where id = 1;")
  database.run("bob", "delete releases where id = 2;")
  database.run("cat", "delete releases where id = 3;")
  expect database.commit("ann") is :accepted(_)
  expect database.commit("bob") is :conflict(Conflict { reader: :rule("hide"), .. })
  expect database.commit("cat") is :accepted(_)
  expect database.stored.get(id_of(1)) == row_of(1, 0)

  database.run("bob", "delete releases where id = 2;")
  expect database.commit("bob") is :accepted(_)
  expect database.stored.get(id_of(1)) == row_of(1, 1)
}

test "a theme isn't hidden if it gained a release meanwhile" {
  var database = marketplace()
  database.run("ann", "delete releases where id = 3;")
  database.run("bob", "insert releases (id = 4, theme = 2);")
  expect database.commit("bob") is :accepted(_)
  expect database.commit("ann") is :conflict(_)
  expect database.stored.get(id_of(2)) == row_of(2, 0)
}

test "a rule's write conflicts with a session's, whichever commits first" {
  var database = marketplace()
  database.run("ann", "delete releases where id = 3;")
  database.run("bob", "delete themes where id = 2;")
  (first, second) = each(("ann", "bob"), ("bob", "ann"))
  expect database.commit(first) is :accepted(_)
  expect database.commit(second) is :conflict(_)
}

test "a transaction with no net changes never conflicts" {
  var database = marketplace()
  database.run("ann", "insert releases (id = 4, theme = 9);")
  database.run("ann", "delete releases where id = 4;")
  database.run("bob", "insert releases (id = 4, theme = 2);")
  expect database.commit("bob") is :accepted(_)
  expect database.commit("ann") is :unchanged
}
