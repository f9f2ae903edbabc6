import ./database { Database }
import ./parser
import ./triggers { Limits }

const definitions: List<Text> = [
  "table t (id text, n int, m int);",
  `rule up priority 1 on insert, update of t when new.n < 2 { update t set n = n + 1; }`,
  `rule mark on insert of t { update t set m = m + 1; }`,
]

fn report_of(action: Str) -> Text {
  var state = Database.new()
  for source in definitions { state.define(parser.parse_definition(source, state.catalog)) }
  state.begin("ann")
  state.perform("ann", parser.parse_action(action, state.catalog))
  outcome = state.finish("ann", Limits { rounds: 1, changes: 100 })
  commit(state.catalog, outcome)
}

test "a firing names every change that went into the one it saw" {
  expect report_of(`insert t (id = "a\n", n = 1, m = 0);`) == `
    committed as #1
      1. insert t (id = "a\n", n = 1, m = 0)
      round 1: up, because of 1
        2. update t "a\n": n 1 -> 2
      round 1: mark, because of 1, 2
        3. update t "a\n": m 0 -> 1

    `
}

test "a discarded transaction shows why, and what was tried" {
  expect report_of(`insert t (id = "a", n = 0, m = 0);`) == `
    discarded: the rules didn't settle in 1 round
      1. insert t (id = "a", n = 0, m = 0)
      round 1: up, because of 1
        2. update t "a": n 0 -> 1
      round 1: mark, because of 1, 2
        3. update t "a": m 0 -> 1
      round 2: up, because of 2, 3
        4. update t "a": n 1 -> 2

    `

  expect report_of(`insert t (id = "a", n = 2, m = 9223372036854775807);`) == `
    discarded: rule mark failed on t "a": a sum doesn't fit in 64 bits
      1. insert t (id = "a", n = 2, m = 9223372036854775807)

    `
}
