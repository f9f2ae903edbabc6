// The engine's state in memory: its definitions, its rows and its open transactions.
//
// A commit takes two calls, so that it can be saved in between. `finish` decides it and changes no
// stored row, and `apply` makes it visible.
import ./catalog { Catalog }
import ./checks { Violation }
import ./interpreter
import ./rows { Rows }
import ./syntax { Action, Check, Definition, Query }
import ./trail { Trail }
import ./transaction { Conflict, Transaction }
import ./triggers { Limits, RuleFailure }
import ./values { Change, Row, RowId, leads }

// A row that's none is deleted.
pub data Write { id: RowId, row: Row? }

// Commits are numbered from 1, over the whole life of a database.
pub data Commit { number: Int, writes: List<Write> }

pub spec fn Commit.touches(self, id: RowId) -> Bool {
  any write in @writes { write.id == id }
}

// The commit has all that the session and the rules changed, and undoes nobody else's work.
spec fn Commit.is_all_of(self, work: Transaction, stored: Rows) -> Bool {
  every id: RowId {
    work.view(stored, id) == work.snapshot(stored, id) or @touches(id)
  }
    and every write in @writes {
      write.row == work.view(stored, write.id)
        and stored.get(write.id) == work.snapshot(stored, write.id)
    }
}

// Applying the commit to the stored rows leaves `world`.
pub spec fn Commit.leaves(self, stored: Rows, world: Rows) -> Bool {
  every id: RowId {
    if @touches(id) {
      any write in @writes { write.id == id and world.get(id) == write.row }
    } else {
      world.get(id) == stored.get(id)
    }
  }
}

// Applying the commit to the stored rows does just what the changes do.
pub spec fn Commit.is_explained_by(self, stored: Rows, changes: [Change]) -> Bool {
  every write in @writes { leads(changes, write.id, stored.get(write.id), write.row) }
    and every id: RowId { @touches(id) or cancel_out(changes, id) }
}

pub spec fn cancel_out(changes: [Change], id: RowId) -> Bool {
  any row: Row? { leads(changes, id, row, row) }
}

pub type Verdict =
  | accepted(Commit)
  | unchanged
  | failed(RuleFailure, Conflict?)  // The rules may have failed because a read was stale.
  | conflict(Conflict)
  | violation(Violation)

pub fn Verdict.stale_read(self) -> Conflict? {
  match self {
    :conflict(conflict) => conflict
    :failed(_, conflict) => conflict
    :accepted(_) | :unchanged | :violation(_) => none
  }
}

pub data Outcome { verdict: Verdict, history: Trail }

// `open` has each session's transaction, by the session's name.
pub type Database {
  pub readonly catalog: Catalog,
  pub readonly stored: Rows,
  pub readonly last_commit: Int = 0,
  pub readonly open: Map<Text, Transaction> = Map(),
}
  claim every _, work in @open { work.caches_agree_with(@stored) }

  // Only a commit changes the stored rows.
  claim every method except [apply] {
    identical(@stored, old @stored) and @last_commit == old @last_commit
  }

  // Only a definition changes the tables, the rules and the checks.
  claim every method except [define] { identical(@catalog, old @catalog) }

pub spec fn Database.passes_checks(self) -> Bool { checks.all_hold(@catalog.checks, @stored) }

// No other session's transaction has begun, changed or ended.
pub spec fn Database.has_left_others(self, session: Str, earlier: Database) -> Bool {
  every other: Text {
    other == session or identical(@open.get(other), earlier.open.get(other))
  }
}

// The session is open just if it was in `earlier`, and then it sees and relies on the same things.
pub spec fn Database.has_kept(self, session: Str, earlier: Database) -> Bool {
  work = earlier.open.get(session) else return not @open.has(session)
  @open.get(session) is some(kept) and identical(kept.reads, work.reads) and every id: RowId {
    kept.view(@stored, id) == work.view(earlier.stored, id)
      and kept.snapshot(@stored, id) == work.snapshot(earlier.stored, id)
  }
}

// The session's transaction is open, and sees just what's stored.
pub spec fn Database.has_just_begun(self, session: Str) -> Bool {
  @open.get(session) is some(work) and every id: RowId {
    work.snapshot(@stored, id) == @stored.get(id) and work.view(@stored, id) == @stored.get(id)
  }
}

// The session's transaction is open, and nothing has changed since it began.
pub spec fn Database.has_fresh_snapshot(self, session: Str) -> Bool {
  @open.get(session) is some(work)
    and every id: RowId { work.snapshot(@stored, id) == @stored.get(id) }
}

pub fn Database.new() -> Database { Database { catalog: Catalog.new(), stored: Rows.new() } }

// A new check has to pass this before it's defined. One that's read back from a file already has.
pub fn Database.try_check(self, check: Check) -> Violation? {
  claim (result is none) == checks.holds(check, @stored)
  claim if result is some(violation) { violation.is_of(check, @stored) }

  var trial = Transaction.new()
  checks.try_in_full(edit trial, @stored, check)
}

pub fn Database.define(edit self, definition: Definition) {
  // Definitions aren't part of a snapshot, so they mustn't change under one.
  require @open.is_empty()
  claim @catalog.has_applied(definition, old @catalog)

  @catalog.apply(definition)
}

pub fn Database.begin(edit self, session: Str) {
  require not @open.has(session)
  claim @has_left_others(session, old self) and @has_just_begun(session)

  @open[session] = Transaction.new()
}

pub fn Database.select(edit self, session: Str, query: Query) -> List<Row> {
  require @open.has(session)
  claim @has_left_others(session, old self)
  claim @open.get(session) is some(work) and work.has_only_read_since((old @open)[session])
  claim if succeeds { interpreter.has_asked(@open[session], query) }

  interpreter.select(edit @open[session], @stored, query)
}

// After a fault, the action may be partly done, so the transaction has to be rolled back.
pub fn Database.perform(edit self, session: Str, action: Action) {
  require @open.has(session)
  claim @has_left_others(session, old self)
  claim @open.get(session) is some(work) and work.continues((old @open)[session])

  interpreter.perform(edit @open[session], @stored, action)
}

pub fn Database.roll_back(edit self, session: Str) {
  claim @has_left_others(session, old self) and not @open.has(session)

  _ = @open.swap_remove(session)
}

// Ends the session's transaction, runs the rules on it, validates it and tries the checks. If it's
// accepted, it has to be applied before any other transaction is finished.
pub fn Database.finish(edit self, session: Str, limits: Limits) -> Outcome {
  require @open.has(session)
  spec edited = (old @open)[session]
  claim @has_left_others(session, old self) and not @open.has(session)

  // The trail starts with the session's net changes, and if there are none, no rule runs.
  claim result.history.edits() == edited.net_changes(@stored)
  claim if edited.changes_nothing(@stored) {
    result.verdict is :unchanged and triggers.settle never called
  } else {
    triggers.settle.calls.size == 1
  }

  // The rules never make more changes than the limit.
  claim result.history.changes.size <= edited.net_changes(@stored).size + limits.changes

  // It fails only if the rules do. Otherwise they have settled, within the limit on rounds.
  claim before triggers.settle(rules: rules, limits: given) {
    identical(rules, (old self).catalog.rules[..]) and given == limits
  }

  claim if result.verdict is :failed(failure, _) {
    any triggers.settle failed cause { cause == failure }
  } else {
    triggers.settle never failed _
      and triggers.is_settled(result.history, @catalog.rules)
      and every firing in result.history.firings { firing.round <= limits.rounds }
  }

  // It's a conflict just when something that the session or the rules read no longer stands.
  claim if result.verdict is :accepted(_) { edited.is_up_to_date(@stored) }
  claim if (old self).has_fresh_snapshot(session) { result.verdict is not :conflict(_) }
  claim every triggers.settle(work: settled) returned _ {
    settled.continues(edited)
      and settled.is_explained_by(@stored, result.history.changes)
      and (result.verdict is :conflict(_)) == not settled.is_up_to_date(@stored)
  }

  // If the rules fail, it has a conflict too just when something that was read by then is stale.
  claim every triggers.settle(work: stopped) failed _ {
    stopped.continues(edited)
      and result.verdict is :failed(_, conflict)
      and (conflict is none) == stopped.is_up_to_date(@stored)
  }

  // A commit is whole, has nothing that lacks a cause, and overwrites no change that it didn't see.
  claim if result.verdict is :accepted(commit) {
    commit.is_explained_by(@stored, result.history.changes) and commit.number == @last_commit + 1
  }

  claim if result.verdict is :unchanged {
    every id: RowId { cancel_out(result.history.changes, id) }
  }

  // No commit makes a check untrue, and a check only refuses a transaction that would.
  claim if @passes_checks() and result.verdict is :accepted(commit) {
    every world: Rows {
      if commit.leaves(@stored, world) { checks.all_hold(@catalog.checks, world) }
    }
  }

  claim if @passes_checks() and result.verdict is :violation(violation) {
    every triggers.settle(work: settled) returned _ {
      every world: Rows {
        if settled.would_leave(@stored, world) { violation.is_first_of(@catalog.checks, world) }
      }
    }
  }

  work = @open.swap_remove(session) else panic("only an open transaction is finished")
  var history = Trail.new(work.net_changes(@stored))

  // This step saves a long search.
  prove history.changes.is_empty() == edited.changes_nothing(@stored)
  verdict = @decide(work, edit history, limits)
  Outcome { verdict, history }
}

// The rules come first, then conflicts and then checks, and the first to object gives the verdict.
fn Database.decide(self, take work: Transaction, edit history: Trail, limits: Limits) -> Verdict {
  proved require work.caches_agree_with(@stored)
  proved require work.is_explained_by(@stored, history.changes) and history.is_unread()
  claim history.extends(old history)
  claim every triggers.settle(work: settled) returned _ {
    match result {
      :accepted(commit) => commit.is_all_of(settled, @stored)
      :unchanged => settled.changes_nothing(@stored)
      :failed(_, _) | :conflict(_) | :violation(_) => true
    }
  }

  // With no net changes it has only read its snapshot, which was consistent when it began.
  if history.changes.is_empty() { return :unchanged }

  triggers.settle(edit work, edit history, @stored, @catalog.rules, limits) catch failure {
    return :failed(failure, work.find_conflict(@stored))
  }

  // This comes after the rules, so that it covers what they read and wrote.
  if work.find_conflict(@stored) is some(conflict) { return :conflict(conflict) }

  commit = @commit_for(work) else return :unchanged
  if @find_violation(work) is some(violation) { return :violation(violation) }

  :accepted(commit)
}

// Returns the commit that would store the transaction, or none if it has no net changes.
fn Database.commit_for(self, work: Transaction) -> Commit? {
  proved require work.is_up_to_date(@stored)
  claim (result is none) == work.changes_nothing(@stored)
  claim if result is some(commit) {
    commit.is_all_of(work, @stored) and commit.number == @last_commit + 1
  }

  claim if result is some(commit) {
    every world: Rows {
      if commit.leaves(@stored, world) { work.would_leave(@stored, world) }
    }
  }

  writes = work.net_changes(@stored).map(change => Write { id: change.id, row: change.after })
  if writes.is_empty() { return none }
  Commit { number: @last_commit + 1, writes }
}

// Checks judge what would be stored, and not the snapshot. So their reads are never stale.
fn Database.find_violation(self, take work: Transaction) -> Violation? {
  var trial = work.rebased()
  checks.first_broken(edit trial, @stored, @catalog.checks)
}

pub fn Database.apply(edit self, commit: Commit) {
  claim commit.leaves(old @stored, @stored)

  // No open transaction notices, or forgets what it has read.
  claim every session: Text { @has_kept(session, old self) }

  for write in commit.writes {
    for _, edit work in @open { work.preserve(@stored, write.id, write.row) }
    @stored.set(write.id, write.row)
  }

  @last_commit = commit.number
}
