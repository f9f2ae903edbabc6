// Runs a script's statements in order, and prints what happens to each session.
import io
import ./catalog { Catalog }
import ./checks
import ./database { Database, Outcome }
import ./interpreter { Fault }
import ./parser
import ./report
import ./retry { StaleSelect, Step, has_confirmed }
import ./storage { Storage }
import ./syntax { Action, Command, Definition, Query, Statement }
import ./triggers { Limits }

unique type Runner {
  files: Storage,
  state: Database,
  limits: Limits,
  has_discarded_or_refused: Bool = false,
}

// Where a session stands between its commands.
type Standing =
  | idle                     // Each command is a transaction by itself.
  | open(steps: List<Step>)  // The steps since its `begin` are kept, in case it's retried.
  | discarded                // Its transaction has failed, and is skipped up to its end.

// Idle sessions are left out, so that they take no memory.
type Sessions { by_name: Map<Text, Standing> = Map() }

spec fn Sessions.standing_of(self, session: Text) -> Standing { @by_name.get(session) else :idle }

// The database has a transaction for the session just if the session is open.
spec fn Runner.agrees_with(self, session: Str, standing: Standing) -> Bool {
  @state.open.has(session) == (standing is :open(_))
}

// Its steps are those that it had in `before`, and the command's.
spec fn Standing.has_noted(self, command: Command, before: Standing) -> Bool {
  :open(kept) = self else return false
  if command is :begin { return kept.is_empty() }

  :open(earlier) = before else return false
  match command {
    :perform(action) => kept == earlier + [Step.perform(action)]
    :select(query) => kept.last() is some(step)
      and step is :select(asked, _)
      and asked == query
      and kept == earlier + [step]
    else => false
  }
}

// None of the session's reads is stale, or else its retry has confirmed all that it was shown.
spec fn Runner.may_store(self, session: Str, standing: Standing, command: Command) -> Bool {
  if @state.open.get(session) is some(work) {
    work.is_up_to_date(@state.stored)
      or (command is :commit_or_retry and standing is :open(steps) and has_confirmed(steps))
  }
}

// Returns false if any transaction was discarded, or any check refused.
pub fn run(folder: Path, script: Str, limits: Limits) -> Bool {
  claim never uses Storage.commit except [Runner.conclude]
  claim never uses Runner.conclude except [Runner.dispatch]
  claim never uses Database.define except [Runner.define, storage.open]
  claim never uses Database.finish except [Runner.commit, Runner.commit_or_retry]
  claim never uses Database.apply except [Storage.commit, storage.open]
  claim before Database.finish(_, _, given) { given == limits }

  // A missing database is only created for a script that has no mistake.
  claim never uses files except [storage.is_missing, storage.open, Storage.define, Storage.commit]
  claim before storage.open(_) {
    storage.is_missing returned false or parser.parse_script(source: script) returned _
  }

  var checked: List<Statement>? = none
  if storage.is_missing(folder) { checked = parser.parse_script(script, Catalog.new()) }
  (files, state) = storage.open(folder)

  // Another run may have created the database meanwhile, and then its tables count.
  if not state.catalog.tables.is_empty() { checked = none }
  statements = take checked else parser.parse_script(script, state.catalog)

  var runner = Runner { files, state, limits }
  var sessions = Sessions {}
  for statement in take statements {
    invariant every session: Text { runner.agrees_with(session, sessions.standing_of(session)) }

    match take statement {
      :define(definition) => runner.define(definition)
      :command(session, command) => runner.run_in_session(edit sessions, session, command)
    }
  }

  for session in runner.state.open.keys().sorted() {
    runner.discard(session, "the script ended before its commit")
  }

  not runner.has_discarded_or_refused
}

fn Runner.define(edit self, definition: Definition) {
  claim if (old @state).passes_checks() { @state.passes_checks() }
  claim identical(@state.stored, (old @state).stored)

  // A check is kept just if the stored rows pass it. Otherwise nothing is saved or replaced.
  claim if definition is :add_check(check) {
    if checks.holds(check, @state.stored) {
      fails or @state.catalog.checks.has(check)
    } else {
      identical(@state, old @state) and @has_discarded_or_refused and Storage.define never called
    }
  }

  if definition is :add_check(check) and @state.try_check(check) is some(violation) {
    @has_discarded_or_refused = true
    return say("", report.refusal(@state.catalog, violation))
  }

  // The check was refused. Its drop mustn't be saved, since that couldn't be read back.
  if definition is :drop_check(name) and not @state.catalog.has_check(name) { return }

  @files.define(edit @state, definition)
}

// Lends a command its own session's standing, so that nothing below this can change another's.
fn Runner.run_in_session(
  edit self,
  edit sessions: Sessions,
  take session: Text,
  take command: Command,
) {
  proved require @agrees_with(session, sessions.standing_of(session))
  claim every other: Text {
    other == old session or sessions.standing_of(other) == (old sessions).standing_of(other)
  }

  // The session's next command starts from where this one leaves it.
  claim before Runner.run_command(standing: lent) {
    lent == (old sessions).standing_of(old session)
  }

  claim every Runner.run_command(standing: left) returned _ {
    left == sessions.standing_of(old session)
  }

  var standing = sessions.by_name.swap_remove(session) else :idle
  @run_command(session, edit standing, command)
  if standing is not :idle { sessions.by_name[session] = standing }
}

fn Runner.run_command(edit self, session: Str, edit standing: Standing, take command: Command) {
  proved require @agrees_with(session, standing)
  claim @agrees_with(session, standing)
  claim if (old @state).passes_checks() { @state.passes_checks() }

  // Whatever one session does, every other goes on as it was.
  claim every other: Text { other == session or @state.has_kept(other, old @state) }

  // A transaction lasts from its begin to its commit or rollback.
  claim if (old standing) is not :discarded {
    match command {
      :begin => @state.has_just_begun(session)
      :commit | :commit_or_retry | :rollback => not @state.open.has(session)
      else => (old @state).open.has(session) or not @state.open.has(session)
    }
  }

  // A command inside a transaction carries that transaction on, or else discards it.
  claim if command is :select(_) | :perform(_) and (old @state).open.get(session) is some(earlier) {
    standing is :discarded or (@state.open.get(session) is some(work) and work.continues(earlier))
  }

  // A command is dispatched once at most, and nothing else acts or commits. So the claims of
  // `dispatch` about those calls cover the whole command.
  claim never uses Database.perform except [Runner.dispatch]
  claim never uses Database.finish except [Runner.dispatch]
  claim never uses Storage.commit except [Runner.dispatch]
  claim before Runner.dispatch(runner, name, stood, given) {
    Runner.dispatch never called
      and identical(runner, old self)
      and name == session
      and identical(stood, old standing)
      and given == command
  }

  // A transaction's steps are all kept for its retry, in order, and no others are.
  claim if succeeds and standing is :open(_) { standing.has_noted(command, old standing) }

  // Whatever becomes of a retry, the session's next command isn't skipped.
  claim if command.ends_transaction() { standing is :idle }

  // A fault ends the transaction, and none of the rest of it is run.
  claim if Runner.dispatch failed Fault(_) { not @state.open.has(session) }
  claim if (old standing) is :discarded { Runner.dispatch never called }

  if standing is :discarded {
    // The rest of a failed transaction mustn't run as if each edit stood by itself.
    if command.ends_transaction() { standing = :idle }
    return say(session, "skipped, as the transaction was discarded\n")
  }

  @dispatch(session, edit standing, command) catch Fault(fault) {
    if standing is :open(_) { standing = :discarded }
    @discard(session, report.fault_text(@state.catalog, fault))
  }
}

// After a fault, the database still has the transaction, which has to be discarded.
fn Runner.dispatch(edit self, session: Str, edit standing: Standing, take command: Command) {
  proved require @agrees_with(session, standing)

  // Only the session's own commit, or its action outside a transaction, finishes one.
  claim before Database.finish(_, finished, _) {
    finished == session
      and (command is :commit | :commit_or_retry
        or (command is :perform(_) and not (old @state).open.has(session)))
  }

  // Only what was accepted is stored.
  claim before Storage.commit(_, _, saved) {
    last Database.finish returned decided and decided.verdict == :accepted(saved)
  }

  // Nothing is stored twice, and only `commit or retry` gets a second try.
  claim Storage.commit.calls.size <= 1
  claim Database.finish.calls.size <= if command is :commit_or_retry { 2 } else { 1 }

  // Nothing is stored if the session relied on data that has since changed. A retry works out its
  // actions afresh, but can't take back what a select has shown.
  claim before Storage.commit(_, _, _) { (old self).may_store(session, old standing, command) }

  // A retry is given just the session's own steps.
  claim before retry.run(steps: given) { (old standing) is :open(kept) and kept == given }

  // A half-done action is never committed.
  claim if Database.perform failed _ {
    fails Fault
      and Storage.commit never called
      and (command is :commit_or_retry or Database.finish never called)
  }

  match take command {
    :begin => {
      @state.begin(session)
      standing = :open([])
    }
    :select(query) => @select(session, edit standing, query)
    :perform(action) => @perform(session, edit standing, action)
    :commit => {
      standing = :idle
      @commit(session)
    }
    :commit_or_retry => {
      :open(steps) = replace(edit standing, :idle) else panic("the parser checks that it has begun")
      @commit_or_retry(session, steps)
    }
    :rollback => {
      standing = :idle
      @state.roll_back(session)
      say(session, "rolled back\n")
    }
  }
}

fn Runner.select(edit self, session: Str, edit standing: Standing, query: Query) {
  // The rows that are kept for a retry are those that were printed.
  claim if succeeds and (old standing) is :open(_) {
    last report.selection(found: printed) returned _
      and standing is :open(kept)
      and kept.last() is some(:select(_, shown))
      and shown == printed
  }

  if standing is :idle { @state.begin(session) }
  found = @state.select(session, query)
  if standing is :idle { @state.roll_back(session) }
  say(session, report.selection(@state.catalog.tables[query.table_id], found))
  if edit standing is :open(steps) { steps.push(:select(query, found)) }
}

fn Runner.perform(edit self, session: Str, edit standing: Standing, take action: Action) {
  if standing is :idle { @state.begin(session) }
  @state.perform(session, action)
  if edit standing is :open(steps) { steps.push(:perform(action)) } else { @commit(session) }
}

fn Runner.commit(edit self, session: Str) {
  claim Database.finish.calls.size == 1

  outcome = @state.finish(session, @limits)
  @conclude(session, outcome)
}

fn Runner.commit_or_retry(edit self, session: Str, take steps: List<Step>) {
  claim Database.finish called

  // It retries just after a stale read, with the session's steps, and with nothing stored.
  claim before retry.run(state, retried, given, _) {
    last Database.finish returned first
      and first.verdict is :conflict(_) | :failed(_, some(_))
      and retried == session
      and given == old steps
      and Storage.commit never called
      and identical(state.stored, (old @state).stored)
  }

  claim if succeeds {
    retry.run called
      or every Database.finish returned first {
        first.verdict is not :conflict(_) | :failed(_, some(_))
      }
  }

  // A retry isn't a discard, but if one of its steps fails, nothing is stored.
  claim before Runner.conclude(runner, _, _) {
    runner.has_discarded_or_refused == old @has_discarded_or_refused
  }

  claim if retry.run failed _ { Storage.commit never called }

  outcome = @state.finish(session, @limits)
  conflict = outcome.verdict.stale_read() else return @conclude(session, outcome)
  say(session, report.retry(@state.catalog, conflict))

  // The first try's changes may be large, so they're freed before the second makes its own.
  _ = take outcome
  retried = retry.run(edit @state, session, steps, @limits) catch StaleSelect(stale) {
    return @discard(session, report.stale_select_text(@state.catalog.tables[stale.table_id]))
  }

  @conclude(session, retried)
}

// Stores a finished transaction if it was accepted, and reports it either way.
fn Runner.conclude(edit self, session: Str, outcome: Outcome) {
  // Nobody is told of a commit until it has been stored.
  claim before report.commit(_, reported) {
    reported.verdict is not :accepted(_) or Storage.commit returned _
  }

  match outcome.verdict {
    :accepted(commit) => @files.commit(edit @state, commit)
    :unchanged => {}
    :failed(_, _) | :conflict(_) | :violation(_) => @has_discarded_or_refused = true
  }

  say(session, report.commit(@state.catalog, outcome))
}

fn Runner.discard(edit self, session: Str, reason: Str) {
  claim @state.has_left_others(session, old @state) and not @state.open.has(session)
  claim identical(@state.stored, (old @state).stored)
  claim identical(@state.catalog, (old @state).catalog)

  @state.roll_back(session)
  @has_discarded_or_refused = true
  say(session, "discarded: {reason}\n")
}

// This isn't buffered, so that after a kill the output shows how far the script got.
fn say(session: Str, lines: Str) {
  io.write_stdout(if session == "" { lines } else { "{session}: {lines}" })
}
