// Gives a transaction that relied on stale data its second try.
import ./database { Database, Outcome }
import ./syntax { Action, Query }
import ./triggers { Limits }
import ./values { Row, TableId }

// Something that a session did in its transaction.
pub type Step = perform(Action) | select(Query, shown: List<Row>)

// A select of the table would show other rows than it did.
pub data StaleSelect { table_id: TableId }

// Each select among the steps has been worked out again, and has shown the same rows.
pub spec fn has_confirmed(steps: [Step]) -> Bool {
  every step in steps {
    if step is :select(query, shown) {
      any Database.select(query: asked) returned found { asked == query and found == shown }
    }
  }
}

// Takes the steps in a new transaction, and finishes that. Nothing is stored yet. If a step fails,
// the transaction is left open, and has to be discarded.
pub fn run(edit state: Database, session: Str, take steps: List<Step>, limits: Limits) -> Outcome {
  // It's a new transaction on what's stored now, which takes just the same steps, in order.
  claim Database.begin.calls.size <= 1
  claim never uses Database.perform except [repeat]
  claim before repeat(begun, repeater, given) {
    repeat never called
      and repeater == session
      and given == old steps
      and begun.has_just_begun(session)
  }

  // It's finished with nothing in between, so it can't meet another conflict.
  claim before Database.finish(repeated, finished, _) {
    finished == session
      and repeat returned _
      and has_confirmed(old steps)
      and Database.perform never failed _
      and identical(repeated.stored, (old state).stored)
  }

  claim every Database.finish returned outcome { outcome.verdict is not :conflict(_) }

  // A step that fails ends it, with nothing to store.
  claim Database.finish.calls.size == if succeeds { 1 } else { 0 }

  state.begin(session)
  repeat(edit state, session, steps)
  state.finish(session, limits)
}

spec fn steps_taken() -> Int { Database.perform.calls.size + Database.select.calls.size }

// If the latest step was a select, it showed the same rows.
spec fn may_go_on(steps: [Step]) -> Bool {
  if steps.get(steps_taken() - 1) is some(:select(_, shown)) {
    last Database.select returned found and found == shown
  }
}

fn repeat(edit state: Database, session: Str, take steps: List<Step>) {
  claim state.has_left_others(session, old state)
  claim identical(state.stored, (old state).stored)
    and identical(state.catalog, (old state).catalog)
  claim if (old state).has_fresh_snapshot(session) { state.has_fresh_snapshot(session) }

  // It takes just the steps, once each and in order.
  claim before Database.perform(_, performer, next) {
    performer == session
      and (old steps).get(steps_taken()) == Step.perform(next)
      and may_go_on(old steps)
  }

  claim before Database.select(_, selector, next) {
    selector == session
      and (old steps).get(steps_taken()) is some(:select(query, _))
      and query == next
      and may_go_on(old steps)
  }

  claim if succeeds {
    steps_taken() == (old steps).size and may_go_on(old steps) and has_confirmed(old steps)
  }

  claim if succeeds { Database.perform never failed _ }

  for at, step in take steps {
    invariant steps_taken() == at and may_go_on(old steps)

    match step {
      :perform(action) => state.perform(session, action)
      :select(query, shown) => if state.select(session, query) != shown {
        fail StaleSelect { table_id: query.table_id }
      }
    }
  }
}
