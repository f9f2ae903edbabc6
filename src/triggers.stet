// Fires rules on a transaction's net changes, and on their own, until nothing changes.
import ./interpreter { Fault }
import ./rows { Rows }
import ./syntax { Rule }
import ./trail { Trail }
import ./transaction { Transaction }
import ./values { Change, Row, RowId }

pub type RoundLimit = Int where it >= 1

// `trigger` is the row whose change the rule was firing on.
pub type RuleFailure = unsettled(RoundLimit) | fault(rule: Text, trigger: RowId, Fault)

// The rules have to be in the order that they fire. What they read and write goes into `work`, just
// as the session's reads and writes did.
pub fn settle(
  edit work: Transaction,
  edit history: Trail,
  stored: Rows,
  rules: [Rule],
  limit: RoundLimit,
) {
  var rounds = 0
  loop {
    size = history.changes.size
    for rule in rules { take_turn(edit work, edit history, stored, rule, rounds + 1) }
    if history.changes.size == size { return }
    if rounds == limit { fail RuleFailure.unsettled(limit) }
    rounds += 1
  }
}

// Fires the rule on each net change since its last turn. It sees its own effects in its next turn.
fn take_turn(edit work: Transaction, edit history: Trail, stored: Rows, rule: Rule, round: Int) {
  for net in history.take_unseen(rule.name, rule.table_id) {
    if not rule.events.has(net.change.event()) { continue }
    effects = interpreter.perform(
      edit work,
      stored,
      :rule(rule.name),
      rule.body,
      variables_for(net.change),
    ) catch fault {
      fail RuleFailure.fault(rule.name, net.change.id, fault)
    }

    history.add_firing(rule.name, round, net.positions, effects)
  }
}

// Returns a rule's variables: old, new and row. The parser hides `old` from a rule that fires on
// inserts, and `new` from one that fires on deletes, so what stands in for those is never read.
fn variables_for(change: Change) -> List<Row> {
  row = change.row()
  [change.before else row, row, row]
}
