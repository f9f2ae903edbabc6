// Every change of one commit in order, with its causes, and how far each rule has read.
import ./values { Change, RowId, TableId }

// A change's place in the trail.
pub type Position = Size

// A rule fired on the net change of those at `causes`, and made those from `start` up to `end`.
pub data Firing { rule: Text, round: Int, causes: List<Position>, start: Position, end: Position }

// What the changes at `positions`, which are all to one row, add up to.
pub data NetChange { change: Change, positions: List<Position> }

// The first `edit_count` changes are the session's, and the firings made the rest.
pub type Trail {
  pub readonly changes: List<Change>,
  pub readonly edit_count: Size,
  pub readonly firings: List<Firing> = [],
  seen: Map<Text, Position> = Map(),
}

pub fn Trail.new(take edits: List<Change>) -> Trail {
  Trail { edit_count: edits.size, changes: edits }
}

// Returns the position of the first change that the rule hasn't been shown.
pub fn Trail.seen_by(self, rule: Str) -> Position { @seen.get(rule) else 0 }

// Returns the table's net changes since the rule last asked, in the order of their keys.
pub fn Trail.take_unseen(edit self, rule: Str, table_id: TableId) -> List<NetChange> {
  start = @seen_by(rule)
  @seen[rule] = @changes.size

  var unseen = merge(@changes, start, table_id).values()
  unseen.retain(net => net.change.before != net.change.after)
  unseen.sort_with((first, second) => first.change.id.is_before(second.change.id))
  unseen
}

// Adds up the table's changes from `start` on, for each row.
fn merge(changes: [Change], start: Position, table_id: TableId) -> Map<RowId, NetChange> {
  var merged = Map<RowId, NetChange>()
  for position in start..changes.size {
    change = changes[position]
    if change.id.table_id != table_id { continue }
    edit net = merged.get_or_insert(change.id, NetChange { change, positions: [] })
    net.change.after = change.after
    net.positions.push(position)
  }

  merged
}

// A firing that changed nothing isn't a cause of anything, and is left out.
pub fn Trail.add_firing(
  edit self,
  rule: Str,
  round: Int,
  causes: [Position],
  take effects: List<Change>,
) {
  if effects.is_empty() { return }
  start = @changes.size
  @changes.append(effects)
  @firings.push(Firing { rule, round, causes, start, end: @changes.size })
}
