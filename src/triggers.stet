// Fires rules on a transaction's net changes, and on their own, until nothing changes.
import ./interpreter { Allowance, ChangeLimit, Fault }
import ./rows { Rows }
import ./syntax { Rule }
import ./trail { NetChange, Position, Trail }
import ./transaction { Transaction }
import ./values { Change, Row, RowId, leads }

pub type RoundLimit = Int where it >= 1

// How much all the rules together may do in one commit.
pub data Limits { rounds: RoundLimit, changes: ChangeLimit }

// `trigger` is the row whose change the rule was firing on.
pub type RuleFailure = unsettled(RoundLimit) | fault(rule: Text, trigger: RowId, Fault)

// The change is how a row now differs from when the rule last looked, and is one of its events.
pub spec fn is_due(
  work: Transaction,
  history: Trail,
  stored: Rows,
  rule: Rule,
  change: Change,
) -> Bool {
  change.id.table_id == rule.table_id
    and rule.events.has(change.event())
    and change.before == history.last_seen(rule.name, change.id, work.snapshot(stored, change.id))
    and change.after == work.view(stored, change.id)
    and change.before != change.after
}

// The row isn't as the rule last saw it.
spec fn differs(work: Transaction, history: Trail, stored: Rows, rule: Rule, id: RowId) -> Bool {
  history.last_seen(rule.name, id, work.snapshot(stored, id)) != work.view(stored, id)
}

// The change is how the rule's picture of a row moved between two trails, and is one of its events.
spec fn is_step(
  work: Transaction,
  earlier: Trail,
  later: Trail,
  stored: Rows,
  rule: Rule,
  change: Change,
) -> Bool {
  initial = work.snapshot(stored, change.id)
  change.id.table_id == rule.table_id
    and rule.events.has(change.event())
    and change.before == earlier.last_seen(rule.name, change.id, initial)
    and change.after == later.last_seen(rule.name, change.id, initial)
    and change.before != change.after
}

// No change is left that some rule hasn't been shown.
pub spec fn is_settled(history: Trail, rules: [Rule]) -> Bool {
  every rule in rules { has_seen_up_to(history, rule, history.changes.size) }
}

spec fn has_seen_up_to(history: Trail, rule: Rule, position: Int) -> Bool {
  every id: RowId {
    id.table_id != rule.table_id or history.seen_by(rule.name, id) >= position
  }
}

// Once they've settled, every rule has seen each row as the transaction leaves it.
pub proof fn nothing_is_due(work: Transaction, history: Trail, stored: Rows, rules: [Rule]) {
  require work.is_explained_by(stored, history.changes) and is_settled(history, rules)
  claim every rule in rules {
    every change: Change { not is_due(work, history, stored, rule, change) }
  }
}

// The rules have to be in the order that they fire. What they read and write goes into `work`, just
// as the session's reads and writes did.
pub fn settle(
  edit work: Transaction,
  edit history: Trail,
  stored: Rows,
  rules: [Rule],
  limits: Limits,
) {
  proved require work.caches_agree_with(stored)
  proved require work.is_explained_by(stored, history.changes) and history.is_unread()
  claim work.caches_agree_with(stored)
  claim work.continues(old work) and history.extends(old history)
  claim if succeeds { work.is_explained_by(stored, history.changes) }
  claim if succeeds { is_settled(history, rules) }
  claim if succeeds and (old history).firings.is_empty() {
    every firing in history.firings { firing.round <= limits.rounds }
  }

  // However it ends, the rules have made no more changes than the limit.
  claim if (old history).effect_count() <= limits.changes {
    history.effect_count() <= limits.changes
  }

  // Rounds are numbered as they run, and the one past the limit only checks that nothing changes.
  claim before run_round(rules: order, round: round) {
    identical(order, rules) and round == run_round.calls.size + 1 and round <= limits.rounds + 1
  }

  // It gives up only if the rules needed another round.
  claim if fails RuleFailure.unsettled(_) {
    any firing in history.firings { firing.round > limits.rounds }
  }

  // No change is marked as seen, and no rule runs, outside that rule's turn.
  claim never uses take_turn except [run_round]
  claim never uses Trail.take_unseen except [take_turn]
  claim never uses Trail.catch_up except [take_turn]
  claim never uses interpreter.run_rule except [take_turn]
  claim never uses interpreter.perform

  var rounds = 0
  loop {
    invariant rounds <= limits.rounds

    // Every firing so far is in a round that has been counted against the limit.
    invariant if (old history).firings.is_empty() {
      every firing in history.firings { firing.round <= rounds }
    }

    size = history.changes.size
    run_round(edit work, edit history, stored, rules, rounds + 1, limits.changes)
    if history.changes.size == size { return }
    if rounds == limits.rounds { fail RuleFailure.unsettled(limits.rounds) }
    rounds += 1
  }
}

// Any new firing is in this round and has changed something, and any new change has such a firing.
spec fn has_grown(before: Trail, after: Trail, round: Int) -> Bool {
  after.changes.size >= before.changes.size
    and (after.changes.size == before.changes.size
      or any firing in after.firings { firing.round == round })
    and every firing in after.firings {
      before.firings.has(firing)
        or (firing.round == round and after.changes.size > before.changes.size)
    }
}

fn run_round(
  edit work: Transaction,
  edit history: Trail,
  stored: Rows,
  rules: [Rule],
  round: Int,
  limit: ChangeLimit,
) {
  proved require work.caches_agree_with(stored)
  proved require work.is_explained_by(stored, history.changes)
  claim work.caches_agree_with(stored)

  // Every rule takes one turn, in order.
  claim before take_turn(rule: next) {
    rules.get(take_turn.calls.size) is some(rule) and identical(next, rule)
  }

  claim if succeeds { take_turn.calls.size == rules.size }

  for rule in rules {
    take_turn(edit work, edit history, stored, rule, round, limit)
  }
}

spec fn lists(listed: [NetChange], id: RowId) -> Bool {
  any net in listed { net.change.id == id }
}

// Goes through the rows that differ from how the rule last saw them, and takes each as it is on
// reaching it. What the rule does to any other row, or to one that it has passed, waits a turn.
fn take_turn(
  edit work: Transaction,
  edit history: Trail,
  stored: Rows,
  rule: Rule,
  round: Int,
  limit: ChangeLimit,
) {
  proved require work.caches_agree_with(stored)
  proved require work.is_explained_by(stored, history.changes)
  claim work.caches_agree_with(stored)
  claim work.continues(old work) and history.extends(old history)
  claim if succeeds { work.is_explained_by(stored, history.changes) }
  claim has_grown(old history, history, round)
  claim if (old history).effect_count() <= limit { history.effect_count() <= limit }

  // Each firing starts from its row as it is at that moment.
  claim before fire(work: now, change: change) { change.after == now.view(stored, change.id) }

  // It fires only on its own events, from how it last saw the row, and at most once for each row.
  claim before fire(work: now, change: change) {
    is_due(now, old history, stored, rule, change)
      and differs(old work, old history, stored, rule, change.id)
      and every fire(change: done) returned _ { done.id != change.id }
  }

  // It has fired on just the steps from how it saw the rows before to how it has seen them now.
  claim if succeeds {
    every change: Change {
      (fire(change: change) returned _) == is_step(work, old history, history, stored, rule, change)
    }
  }

  // A firing's effects are put down to this rule, and to just the changes of the row that it fired
  // on since it last saw that row.
  claim before Trail.add_firing(so_far, name, _, causes, _) {
    last fire(change: change) returned _ and name == rule.name and every cause: Position {
      causes.has(cause)
        == (cause >= (old history).seen_by(rule.name, change.id)
          and so_far.changes.get(cause)?.id == change.id)
    }
  }

  // It has seen all that came before the turn, and the rows that it didn't go through as they were
  // then. No other rule has seen anything.
  claim has_seen_up_to(history, rule, (old history).changes.size)
  claim every id: RowId {
    if id.table_id == rule.table_id and not differs(old work, old history, stored, rule, id) {
      history.last_seen(rule.name, id, work.snapshot(stored, id)) == (old work).view(stored, id)
    }
  }

  claim every other: Text, id: RowId {
    (other == rule.name and id.table_id == rule.table_id)
      or history.seen_by(other, id) == (old history).seen_by(other, id)
  }

  spec began = history.changes.size
  differing = history.take_unseen(rule.name, rule.table_id)
  spec unseen = differing
  prove every listed in unseen {
    differs(old work, old history, stored, rule, listed.change.id)
  }

  for at, listed in take differing {
    invariant work.is_explained_by(stored, history.changes)

    // It has seen the rows that it hasn't reached as they were when the turn began.
    invariant every id: RowId {
      if id.table_id == rule.table_id and not lists(unseen[..at], id) {
        trail.skips(history.changes, id, began, history.seen_by(rule.name, id))
      }
    }

    invariant every id: RowId {
      if id.table_id == rule.table_id and not lists(unseen[..at], id) {
        history.last_seen(rule.name, id, work.snapshot(stored, id)) == (old work).view(stored, id)
      }
    }

    invariant every fire(change: done) returned _ {
      lists(unseen[..at], done.id) and is_step(work, old history, history, stored, rule, done)
    }

    invariant every change: Change {
      if lists(unseen[..at], change.id)
          and is_step(work, old history, history, stored, rule, change) {
        fire(change: change) returned _
      }
    }

    spec row = listed.change.id
    prove not lists(unseen[..at], row)
    net = history.catch_up(rule.name, listed)
    proof trail.adds_up_to_the_difference(
      old history,
      history,
      rule.name,
      net,
      work.snapshot(stored, row),
      work.view(stored, row),
    )
    prove history.last_seen(rule.name, row, work.snapshot(stored, row)) == net.change.after
    if net.change.before == net.change.after or not rule.events.has(net.change.event()) { continue }
    spec earlier = work
    allowance = Allowance { limit, used: history.effect_count() }
    effects = fire(edit work, stored, rule, net.change, allowance)
    prove every id: RowId {
      leads(history.changes + effects, id, work.snapshot(stored, id), work.view(stored, id))
    } by {
      values.leads_on(
        history.changes,
        effects,
        id,
        work.snapshot(stored, id),
        earlier.view(stored, id),
        work.view(stored, id),
      )
    }

    history.add_firing(rule.name, round, net.positions, effects)
  }
}

// Runs the rule's body on one net change, and returns its effects.
fn fire(
  edit work: Transaction,
  stored: Rows,
  rule: Rule,
  change: Change,
  allowance: Allowance,
) -> List<Change> {
  proved require work.caches_agree_with(stored)
  claim work.caches_agree_with(stored)
  claim if succeeds {
    interpreter.run_rule.calls.size == 1 and interpreter.run_rule(rule: rule) returned _
  }

  interpreter.run_rule(edit work, stored, rule, variables_for(change), allowance) catch fault {
    fail RuleFailure.fault(rule.name, change.id, fault)
  }
}

// Returns a rule's variables: old, new and row. The parser hides `old` from a rule that fires on
// inserts, and `new` from one that fires on deletes, so what stands in for those is never read.
fn variables_for(change: Change) -> List<Row> {
  row = change.row()
  [change.before else row, row, row]
}
