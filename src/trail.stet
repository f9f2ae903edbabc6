// Every change of one commit in order, with its causes, and how far each rule has read.
import ./values { Change, Row, RowId, TableId, leads }

// A change's place in the trail.
pub type Position = Size

// A rule fired on the net change of those at `causes`, and made those from `start` up to `end`.
pub data Firing { rule: Text, round: Int, causes: List<Position>, start: Position, end: Position }

// What the changes at `positions`, which are all to one row, add up to.
pub data NetChange { change: Change, positions: List<Position> }

// The changes to a table that a rule hasn't seen: those in `rows`, and all from `position` on.
data Backlog { position: Position = 0, rows: Map<RowId, NetChange> = Map() }

// The first `edit_count` changes are the session's, and the firings made the rest.
pub type Trail {
  pub readonly changes: List<Change>,
  pub readonly edit_count: Size,
  pub readonly firings: List<Firing> = [],
  backlogs: Map<(Text, TableId), Backlog> = Map(),
}
  claim @edit_count <= @changes.size
  claim every key, backlog in @backlogs { backlog.is_kept_for(@changes, key.1) }

  // Every change is the session's, or has causes that came before it. So each leads back to an
  // edit.
  claim every position in @edit_count..@changes.size {
    any firing in @firings { firing.start <= position < firing.end }
  }
  claim every firing in @firings {
    firing.causes.size > 0 and every cause in firing.causes { cause < firing.start }
  }

// From `start` on, these are the first and the last change to one row.
pub spec fn spans(changes: [Change], start: Int, first: Int, last: Int) -> Bool {
  0 <= start <= first <= last < changes.size
    and changes[first].id == changes[last].id
    and every position in start..changes.size {
      if changes[position].id == changes[first].id { first <= position <= last }
    }
}

// `net` goes from how its row was at `start` to how it is now, and lists just that row's changes.
pub spec fn sums_up(changes: [Change], start: Int, net: NetChange) -> Bool {
  first = net.positions.first() else return false
  last = net.positions.last() else return false
  spans(changes, start, first, last)
    and net.change.id == changes[first].id
    and net.change.before == changes[first].before
    and net.change.after == changes[last].after
    and every position in net.positions {
      first <= position <= last and changes[position].id == net.change.id
    }
    and every position in first..=last {
      changes[position].id != net.change.id or net.positions.has(position)
    }
}

// No change from `start` up to `end` is to the row.
pub spec fn skips(changes: [Change], id: RowId, start: Int, end: Int) -> Bool {
  0 <= start <= end <= changes.size and every position in start..end { changes[position].id != id }
}

// The difference is listed if it's a real one, and nothing else is listed for its row.
pub spec fn shows(listed: [NetChange], difference: Change) -> Bool {
  (difference.before == difference.after or any net in listed { net.change.id == difference.id })
    and every net in listed { net.change.id != difference.id or net.change == difference }
}

// The session's own changes.
pub spec fn Trail.edits(self) -> [Change] { @changes[..@edit_count] }

// How many changes the rules have made.
pub fn Trail.effect_count(self) -> Size { @changes.size - @edit_count }

// It has only been added to since it was `earlier`.
pub spec fn Trail.extends(self, earlier: Trail) -> Bool {
  @edit_count == earlier.edit_count and earlier.changes.is_prefix_of(@changes)
}

pub fn Trail.new(take edits: List<Change>) -> Trail {
  Trail { edit_count: edits.size, changes: edits }
}

// Each of its rows is in the table, and sums up that row's latest changes before `position`.
spec fn Backlog.is_kept_for(self, changes: [Change], table_id: TableId) -> Bool {
  @position <= changes.size and every id, net in @rows {
    net.change.id == id
      and id.table_id == table_id
      and sums_up(changes[..@position], @start_of(id), net)
  }
}

spec fn Backlog.start_of(self, id: RowId) -> Position {
  net = @rows.get(id) else return @position
  net.positions.first() else @position
}

// The rule has seen the row's changes before this position, and none from it on.
pub spec fn Trail.seen_by(self, rule: Text, id: RowId) -> Position {
  claim result <= @changes.size

  backlog = @backlogs.get((rule, id.table_id)) else return 0
  backlog.start_of(id)
}

// Every rule's first turn is still to come, and will start from the snapshot.
pub spec fn Trail.is_unread(self) -> Bool {
  every rule: Text, id: RowId { @seen_by(rule, id) == 0 }
}

// The row as the rule last saw it, if it was `initial` in the snapshot.
pub spec fn Trail.last_seen(self, rule: Text, id: RowId, initial: Row?) -> Row? {
  row_after(@changes[..@seen_by(rule, id)], id, initial)
}

spec fn row_after(changes: [Change], id: RowId, initial: Row?) -> Row? {
  claim every now: Row? {
    if leads(changes, id, initial, now) { result == now }
  }

  last = changes.last() else return initial
  if last.id == id { last.after } else { row_after(changes[..changes.size - 1], id, initial) }
}

// Begins a rule's turn. Returns how its table's rows differ from how it last saw them, by key.
pub fn Trail.take_unseen(edit self, rule: Text, table_id: TableId) -> List<NetChange> {
  // The rule is shown only real net changes, all of them, and each of them once.
  claim every net in result {
    sums_up(@changes, (old self).seen_by(rule, net.change.id), net)
      and net.change.id.table_id == table_id
      and net.change.before != net.change.after
  }

  claim every id: RowId, first: Int, last: Int {
    if spans(@changes, (old self).seen_by(rule, id), first, last)
        and @changes[first].id == id
        and id.table_id == table_id
        and @changes[first].before != @changes[last].after {
      any net in result { net.change.id == id }
    }
  }

  claim every i in 0..result.size {
    every j in 0..i { result[i].change.id != result[j].change.id }
  }

  // So it's shown just how each row differs from when it last looked.
  claim every id: RowId, initial: Row?, now: Row? {
    if id.table_id == table_id and leads(@changes, id, initial, now) {
      shows(result, Change { id, before: (old self).last_seen(rule, id, initial), after: now })
    }
  } by {
    spans_the_difference(@changes, (old self).seen_by(rule, id), id, initial, now)
  }

  // It has now seen the whole table, and no other rule misses anything.
  claim every other: Text, id: RowId {
    @seen_by(other, id)
      == if other == rule and id.table_id == table_id {
        @changes.size
      } else {
        (old self).seen_by(other, id)
      }
  }

  var backlog = @backlogs.put((rule, table_id), Backlog { position: @changes.size }) else Backlog {}
  backlog.merge(@changes, table_id)

  var unseen = backlog.rows.values()
  unseen.retain(net => net.change.before != net.change.after)
  unseen.sort_with((first, second) => first.change.id.is_before(second.change.id))
  unseen
}

// The rule's turn has reached a row that `take_unseen` gave it. Returns that net change with what
// has been done to the row since, which may leave no difference at all.
pub fn Trail.catch_up(edit self, rule: Text, take net: NetChange) -> NetChange {
  spec row = (old net).change.id
  spec since = (old self).seen_by(rule, row)
  claim result.change.id == row
  claim every start: Int, end: Int {
    if skips(@changes, row, end, since) and sums_up(@changes[..end], start, old net) {
      sums_up(@changes, start, result)
    }
  }

  // It has now seen that row, and no other change.
  claim @seen_by(rule, row) == @changes.size
  claim every id: RowId {
    if id.table_id == row.table_id and id != row {
      skips(@changes, id, (old self).seen_by(rule, id), @seen_by(rule, id))
    }
  }

  claim every id: RowId, initial: Row? {
    if id.table_id == row.table_id and id != row {
      @last_seen(rule, id, initial) == (old self).last_seen(rule, id, initial)
    }
  } by {
    skipping_keeps_row(@changes, id, (old self).seen_by(rule, id), @seen_by(rule, id), initial)
  }

  claim every other: Text, id: RowId {
    (other == rule and id.table_id == row.table_id)
      or @seen_by(other, id) == (old self).seen_by(other, id)
  }

  id = net.change.id
  edit backlog = @backlogs.get_or_insert((rule, id.table_id), Backlog {})
  backlog.merge(@changes, id.table_id)

  later = backlog.rows.swap_remove(id) else return net
  NetChange {
    change: Change { ..net.change, after: later.change.after },
    positions: net.positions + later.positions,
  }
}

// Adds the table's changes from `position` on to their rows.
fn Backlog.merge(edit self, changes: [Change], table_id: TableId) {
  proved require @is_kept_for(changes, table_id)
  claim @position == changes.size and @is_kept_for(changes, table_id)
  claim every id: RowId {
    id.table_id != table_id or skips(changes, id, (old self).start_of(id), @start_of(id))
  }

  claim every id, net in @rows { sums_up(changes, (old self).start_of(id), net) }

  for position in @position..changes.size {
    invariant every id, known in @rows {
      known.change.id == id
        and id.table_id == table_id
        and sums_up(changes[..position], (old self).start_of(id), known)
    }

    invariant every id: RowId {
      id.table_id != table_id
        or @rows.has(id)
        or skips(changes, id, (old self).start_of(id), position)
    }

    change = changes[position]
    if change.id.table_id != table_id { continue }
    edit net = @rows.get_or_insert(change.id, NetChange { change, positions: [] })
    net.change.after = change.after
    net.positions.push(position)
  }

  @position = changes.size
}

// A firing that changed nothing isn't a cause of anything, and is left out.
pub fn Trail.add_firing(
  edit self,
  rule: Str,
  round: Int,
  causes: [Position],
  take effects: List<Change>,
) {
  proved require causes.size > 0 and every cause in causes { cause < @changes.size }
  claim @changes == old @changes + old effects
  claim every other: Text, id: RowId { @seen_by(other, id) == (old self).seen_by(other, id) }
  claim every other: Text, id: RowId, initial: Row? {
    @last_seen(other, id, initial) == (old self).last_seen(other, id, initial)
  }

  claim if (old effects).is_empty() {
    @firings == old @firings
  } else {
    @firings
      == old @firings
        + [Firing { rule, round, causes, start: (old @changes).size, end: @changes.size }]
  }

  if effects.is_empty() { return }
  start = @changes.size
  @changes.append(effects)
  @firings.push(Firing { rule, round, causes, start, end: @changes.size })
}

// From `start` on, a row's first change starts as the row was then, and its last ends as it is now.
proof fn spans_the_difference(changes: [Change], start: Int, id: RowId, initial: Row?, now: Row?) {
  require 0 <= start <= changes.size and leads(changes, id, initial, now)

  spec was = row_after(changes[..start], id, initial)
  claim every first: Int, last: Int {
    if spans(changes, start, first, last) and changes[first].id == id {
      changes[first].before == was and changes[last].after == now
    }
  }

  claim was == now or any position in start..changes.size { changes[position].id == id }

  if changes.last() is some(latest) {
    earlier = changes[..changes.size - 1]
    spans_the_difference(
      earlier,
      min(start, earlier.size),
      id,
      initial,
      if latest.id == id { latest.before } else { now },
    )
  }
}

proof fn skipping_keeps_row(changes: [Change], id: RowId, start: Int, end: Int, initial: Row?) {
  claim if skips(changes, id, start, end) {
    row_after(changes[..end], id, initial) == row_after(changes[..start], id, initial)
  }

  if 0 <= start < end { skipping_keeps_row(changes, id, start, end - 1, initial) }
}

// What a rule hadn't seen of a row in `earlier` adds up to how the row has come to differ.
pub proof fn adds_up_to_the_difference(
  earlier: Trail,
  later: Trail,
  rule: Text,
  net: NetChange,
  initial: Row?,
  now: Row?,
) {
  require later.extends(earlier) and leads(later.changes, net.change.id, initial, now)
  require sums_up(later.changes, earlier.seen_by(rule, net.change.id), net)
  claim net.change.before == earlier.last_seen(rule, net.change.id, initial)
  claim net.change.after == now

  id = net.change.id
  spans_the_difference(later.changes, earlier.seen_by(rule, id), id, initial, now)
}
