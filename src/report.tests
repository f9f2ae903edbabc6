import ./fixtures { action_of, database_of }
import ./triggers { Limits }

const definitions = `
  table t (id text, n int, m int);
  rule up priority 1 on insert, update of t when new.n < 2 { update t set n = n + 1; }
  rule mark on insert of t { update t set m = m + 1; }
  `

fn report_of(action: Str) -> Text {
  var state = database_of(definitions)
  state.begin("ann")
  state.perform("ann", action_of(action, state.catalog))
  outcome = state.finish("ann", Limits { rounds: 1, changes: 100 })
  commit(state.catalog, outcome)
}

test "a firing names every change that went into the one it saw" {
  expect report_of(`insert t (id = "a\n", n = 1, m = 0);`) == `
    committed as #1
      1. insert t (id = "a\n", n = 1, m = 0)
      round 1: up, because of 1
        2. update t "a\n": n 1 -> 2
      round 1: mark, because of 1, 2
        3. update t "a\n": m 0 -> 1

    `
}

test "a discarded transaction shows why, and what was tried" {
  expect report_of(`insert t (id = "a", n = 0, m = 0);`) == `
    discarded: the rules didn't settle in 1 round
      1. insert t (id = "a", n = 0, m = 0)
      round 1: up, because of 1
        2. update t "a": n 0 -> 1
      round 1: mark, because of 1, 2
        3. update t "a": m 0 -> 1
      round 2: up, because of 2, 3
        4. update t "a": n 1 -> 2

    `

  expect report_of(`insert t (id = "a", n = 2, m = 9223372036854775807);`) == `
    discarded: rule mark failed on t "a": a sum doesn't fit in 64 bits
      1. insert t (id = "a", n = 2, m = 9223372036854775807)

    `
}

// A rule deletes each of the new rows, and on the last one it goes on to overflow.
fn lines_of_failure(row_count: Int, changes: Int) -> List<Text> {
  overflow = "if new.id = {row_count} and new.id + 9223372036854775807 > 0 \{}"
  rule = "rule r on insert of t \{ delete t where id = new.id; {overflow} }"
  var state = database_of("table t (id int); {rule}")
  state.begin("ann")
  for id in 1..=row_count {
    state.perform("ann", action_of("insert t (id = {id});", state.catalog))
  }

  outcome = state.finish("ann", Limits { rounds: 1, changes })
  commit(state.catalog, outcome).lines().map(line => "{line}")
}

test "too many changes cut the chain to its first 20 lines, and no other failure does" {
  row_count = each(2..=22)
  whole = lines_of_failure(row_count, changes: row_count)
  expect whole[0].ends_with("64 bits") and whole[1..].size == 3 * row_count - 2

  cut = lines_of_failure(row_count, changes: row_count - 1)
  expect cut[0].contains("more than") and cut[1..] == whole[1..].first_items(20)
}
