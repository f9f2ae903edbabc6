// Fires rules on a transaction's net changes, and on their own, until nothing changes.
import ./interpreter { Fault }
import ./rows { Rows }
import ./syntax { Rule }
import ./trail { Trail }
import ./transaction { Transaction }
import ./values { Change, Row, RowId, leads }

pub type RoundLimit = Int where it >= 1

// `trigger` is the row whose change the rule was firing on.
pub type RuleFailure = unsettled(RoundLimit) | fault(rule: Text, trigger: RowId, Fault)

// No change is left that some rule hasn't been shown.
pub spec fn is_settled(history: Trail, rules: [Rule]) -> Bool {
  every rule in rules { history.seen_by(rule.name) == history.changes.size }
}

// The rules have to be in the order that they fire. What they read and write goes into `work`, just
// as the session's reads and writes did.
pub fn settle(
  edit work: Transaction,
  edit history: Trail,
  stored: Rows,
  rules: [Rule],
  limit: RoundLimit,
) {
  proved require work.is_explained_by(stored, history.changes)
  claim work.continues(old work) and history.extends(old history)
  claim if succeeds { work.is_explained_by(stored, history.changes) }
  claim if succeeds { is_settled(history, rules) }
  claim if succeeds and (old history).firings.is_empty() {
    every firing in history.firings { firing.round <= limit }
  }

  var rounds = 0
  loop {
    invariant rounds <= limit
    invariant if (old history).firings.is_empty() {
      every firing in history.firings { firing.round <= rounds }
    }

    size = history.changes.size
    for rule in rules { take_turn(edit work, edit history, stored, rule, rounds + 1) }
    if history.changes.size == size { return }
    if rounds == limit { fail RuleFailure.unsettled(limit) }
    rounds += 1
  }
}

// Any new firing is in this round, and has changed something.
spec fn has_grown(before: Trail, after: Trail, round: Int) -> Bool {
  after.changes.size >= before.changes.size and every firing in after.firings {
    before.firings.has(firing)
      or (firing.round == round and after.changes.size > before.changes.size)
  }
}

// Fires the rule on each net change since its last turn. It sees its own effects in its next turn.
fn take_turn(edit work: Transaction, edit history: Trail, stored: Rows, rule: Rule, round: Int) {
  proved require work.is_explained_by(stored, history.changes)
  claim work.continues(old work) and history.extends(old history)
  claim if succeeds { work.is_explained_by(stored, history.changes) }
  claim has_grown(old history, history, round)

  for net in history.take_unseen(rule.name, rule.table_id) {
    if not rule.events.has(net.change.event()) { continue }
    spec earlier = work
    effects = interpreter.perform(
      edit work,
      stored,
      :rule(rule.name),
      rule.body,
      variables_for(net.change),
    ) catch fault {
      fail RuleFailure.fault(rule.name, net.change.id, fault)
    }

    prove every id: RowId {
      leads(history.changes + effects, id, work.snapshot(stored, id), work.view(stored, id))
    } by {
      values.leads_on(
        history.changes,
        effects,
        id,
        work.snapshot(stored, id),
        earlier.view(stored, id),
        work.view(stored, id),
      )
    }

    history.add_firing(rule.name, round, net.positions, effects)
  }
}

// Returns a rule's variables: old, new and row. The parser hides `old` from a rule that fires on
// inserts, and `new` from one that fires on deletes, so what stands in for those is never read.
fn variables_for(change: Change) -> List<Row> {
  row = change.row()
  [change.before else row, row, row]
}
