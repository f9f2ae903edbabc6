// Runs a script's statements in order, and prints what happens to each session.
import io
import ./catalog { Catalog }
import ./checks
import ./database { Database, Outcome }
import ./interpreter { Fault }
import ./parser
import ./report
import ./retry { StaleSelect, Step, has_confirmed }
import ./storage { Storage }
import ./syntax { Action, Command, Definition, Query, Statement }
import ./triggers { Limits }

// `discarded` has the sessions whose transaction failed before its commit or rollback. `steps` has
// those so far of each transaction that a `begin` has opened, in case it's retried.
unique type Runner {
  files: Storage,
  state: Database,
  limits: Limits,
  discarded: Set<Text> = Set(),
  steps: Map<Text, List<Step>> = Map(),
  has_discarded_or_refused: Bool = false,
}

// Every other session has the steps that it had in `earlier`.
spec fn Runner.has_kept_other_steps(self, session: Str, earlier: Runner) -> Bool {
  every other: Text {
    other == session or identical(@steps.get(other), earlier.steps.get(other))
  }
}

// The session's steps are those that it had in `before`, and the command's.
spec fn Runner.has_noted(self, session: Str, command: Command, before: Runner) -> Bool {
  if command is :begin {
    @steps.get(session) is some(kept) and kept.is_empty()
  } else if before.steps.get(session) is some(earlier) {
    @steps.get(session) is some(kept) and match command {
      :perform(action) => kept == earlier + [Step.perform(action)]
      :select(query) => kept.last() is some(step)
        and step is :select(asked, _)
        and asked == query
        and kept == earlier + [step]
      else => kept == earlier
    }
  }
}

// None of the session's reads is stale, or else its retry has confirmed all that it was shown.
spec fn Runner.may_store(self, session: Str, command: Command) -> Bool {
  if @state.open.get(session) is some(work) {
    work.is_up_to_date(@state.stored)
      or (command is :commit_or_retry and @steps.get(session) is some(kept) and has_confirmed(kept))
  }
}

// Returns false if any transaction was discarded, or any check refused.
pub fn run(folder: Path, script: Str, limits: Limits) -> Bool {
  claim never uses Storage.commit except [Runner.conclude]
  claim never uses Runner.conclude except [Runner.dispatch]
  claim never uses Database.define except [Runner.define, storage.open]
  claim never uses Database.finish except [Runner.commit, Runner.commit_or_retry]
  claim never uses Database.apply except [Storage.commit, storage.open]
  claim before Database.finish(_, _, given) { given == limits }

  // A missing database is only created for a script that has no mistake.
  claim never uses files except [storage.is_missing, storage.open, Storage.define, Storage.commit]
  claim before storage.open(_) {
    storage.is_missing returned false or parser.parse_script(source: script) returned _
  }

  var checked: List<Statement>? = none
  if storage.is_missing(folder) { checked = parser.parse_script(script, Catalog.new()) }
  (files, state) = storage.open(folder)

  // Another run may have created the database meanwhile, and then its tables count.
  if not state.catalog.tables.is_empty() { checked = none }
  statements = take checked else parser.parse_script(script, state.catalog)

  var runner = Runner { files, state, limits }
  for statement in take statements {
    match take statement {
      :define(definition) => runner.define(definition)
      :command(session, command) => runner.run_command(session, command)
    }
  }

  for session in runner.state.open.keys().sorted() {
    runner.discard(session, "the script ended before its commit")
  }

  not runner.has_discarded_or_refused
}

fn Runner.define(edit self, definition: Definition) {
  claim if (old @state).passes_checks() { @state.passes_checks() }
  claim identical(@state.stored, (old @state).stored)

  // A check is kept just if the stored rows pass it. Otherwise nothing is saved or replaced.
  claim if definition is :add_check(check) {
    if checks.holds(check, @state.stored) {
      fails or @state.catalog.checks.has(check)
    } else {
      identical(@state, old @state) and @has_discarded_or_refused and Storage.define never called
    }
  }

  if definition is :add_check(check) and @state.try_check(check) is some(violation) {
    @has_discarded_or_refused = true
    return say("", report.refusal(@state.catalog, violation))
  }

  // The check was refused. Its drop mustn't be saved, since that couldn't be read back.
  if definition is :drop_check(name) and not @state.catalog.has_check(name) { return }

  @files.define(edit @state, definition)
}

fn Runner.run_command(edit self, session: Str, take command: Command) {
  claim if (old @state).passes_checks() { @state.passes_checks() }

  // Whatever one session does, every other goes on as it was.
  claim every other: Text {
    if other != session {
      @state.has_kept(other, old @state) and @discarded.has(other) == (old @discarded).has(other)
    }
  }

  // A transaction lasts from its begin to its commit or rollback.
  claim if not (old @discarded).has(session) {
    match command {
      :begin => @state.has_just_begun(session)
      :commit | :commit_or_retry | :rollback => not @state.open.has(session)
      else => (old @state).open.has(session) or not @state.open.has(session)
    }
  }

  // A command inside a transaction carries that transaction on, or else discards it.
  claim if command is :select(_) | :perform(_) and (old @state).open.get(session) is some(earlier) {
    @discarded.has(session) or (@state.open.get(session) is some(work) and work.continues(earlier))
  }

  // A command is dispatched once at most, and nothing else acts or commits. So the claims of
  // `dispatch` about those calls cover the whole command.
  claim never uses Database.perform except [Runner.dispatch]
  claim never uses Database.finish except [Runner.dispatch]
  claim never uses Storage.commit except [Runner.dispatch]
  claim before Runner.dispatch(runner, name, given) {
    Runner.dispatch never called
      and identical(runner, old self)
      and name == session
      and given == command
  }

  // A transaction's steps are all kept for its retry, in order, and no others are.
  claim @has_kept_other_steps(session, old self)

  claim if succeeds and @state.open.has(session) and not (old @discarded).has(session) {
    @has_noted(session, command, old self)
  }

  // Whatever becomes of a retry, the session's next command isn't skipped.
  claim if command.ends_transaction() { not @discarded.has(session) }

  // A fault ends the transaction, and none of the rest of it is run.
  claim if Runner.dispatch failed Fault(_) { not @state.open.has(session) }
  claim if (old @discarded).has(session) { Runner.dispatch never called }

  if @discarded.has(session) {
    // The rest of a failed transaction mustn't run as if each edit stood by itself.
    if command.ends_transaction() { @discarded.swap_remove(session) }
    return say(session, "skipped, as the transaction was discarded\n")
  }

  has_more_to_come = @state.open.has(session) and not command.ends_transaction()
  @dispatch(session, command) catch Fault(fault) {
    if has_more_to_come { @discarded.add(session) }
    @discard(session, report.fault_text(@state.catalog, fault))
  }
}

fn Runner.dispatch(edit self, session: Str, take command: Command) {
  claim if (old @state).passes_checks() { @state.passes_checks() }
  claim every other: Text { other == session or @state.has_kept(other, old @state) }
  claim @has_kept_other_steps(session, old self)
  claim if command is :begin { @state.has_just_begun(session) }
  claim if command.ends_transaction() { fails Fault or not @state.open.has(session) }
  claim if command is :select(_) | :perform(_) and not (old @state).open.has(session) {
    fails Fault or not @state.open.has(session)
  }

  claim if command is :select(_) | :perform(_) and (old @state).open.get(session) is some(earlier) {
    @state.open.get(session) is some(work) and work.continues(earlier)
  }

  claim if succeeds and @state.open.has(session) { @has_noted(session, command, old self) }

  claim before Database.finish(_, finished, _) {
    finished == session
      and (command is :commit | :commit_or_retry
        or (command is :perform(_) and not (old @state).open.has(session)))
  }

  // Only what was accepted is stored.
  claim before Storage.commit(_, _, saved) {
    last Database.finish returned decided and decided.verdict == :accepted(saved)
  }

  // Nothing is stored twice, and only `commit or retry` gets a second try.
  claim Storage.commit.calls.size <= 1
  claim Database.finish.calls.size <= if command is :commit_or_retry { 2 } else { 1 }

  // Nothing is stored if the session relied on data that has since changed. A retry works out its
  // actions afresh, but can't take back what a select has shown.
  claim before Storage.commit(_, _, _) { (old self).may_store(session, command) }

  // A half-done action is never committed.
  claim if Database.perform failed _ {
    fails Fault
      and Storage.commit never called
      and (command is :commit_or_retry or Database.finish never called)
  }

  match take command {
    :begin => {
      @state.begin(session)
      @steps[session] = []
    }
    :select(query) => @select(session, query)
    :perform(action) => @perform(session, action)
    :commit => @commit(session)
    :commit_or_retry => @commit_or_retry(session)
    :rollback => {
      @roll_back(session)
      say(session, "rolled back\n")
    }
  }
}

fn Runner.select(edit self, session: Str, query: Query) {
  // The rows that are kept for a retry are those that were printed.
  claim if succeeds and (old @state).open.has(session) {
    last report.selection(found: printed) returned _
      and @steps.get(session)?.last() is some(:select(_, shown))
      and shown == printed
  }

  stands_alone = @begin_if_needed(session)
  found = @state.select(session, query)
  if stands_alone { @state.roll_back(session) }
  say(session, report.selection(@state.catalog.tables[query.table_id], found))
  if not stands_alone { @steps[session].push(:select(query, found)) }
}

fn Runner.perform(edit self, session: Str, take action: Action) {
  stands_alone = @begin_if_needed(session)
  @state.perform(session, action)
  if stands_alone { @commit(session) } else { @steps[session].push(:perform(action)) }
}

// A command outside a transaction gets one of its own. Returns true if that's so.
fn Runner.begin_if_needed(edit self, session: Str) -> Bool {
  if @state.open.has(session) { return false }
  @state.begin(session)
  true
}

fn Runner.commit(edit self, session: Str) {
  @steps.swap_remove(session)
  outcome = @state.finish(session, @limits)
  @conclude(session, outcome)
}

fn Runner.commit_or_retry(edit self, session: Str) {
  // It retries just after a stale read, with the session's steps, and with nothing stored.
  claim before retry.run(state, retried, steps, _) {
    last Database.finish returned first
      and first.verdict is :conflict(_) | :failed(_, some(_))
      and retried == session
      and (old @steps).get(session) is some(kept)
      and kept == steps
      and Storage.commit never called
      and identical(state.stored, (old @state).stored)
  }

  claim if succeeds {
    retry.run called
      or every Database.finish returned first {
        first.verdict is not :conflict(_) | :failed(_, some(_))
      }
  }

  // A retry isn't a discard, but if one of its steps fails, nothing is stored.
  claim before Runner.conclude(runner, _, _) {
    runner.has_discarded_or_refused == old @has_discarded_or_refused
  }

  claim if retry.run failed _ { Storage.commit never called }

  steps = @steps.swap_remove(session) else panic("the parser checks that it has begun")
  outcome = @state.finish(session, @limits)
  conflict = outcome.verdict.stale_read() else return @conclude(session, outcome)
  say(session, report.retry(@state.catalog, conflict))

  // The first try's changes may be large, so they're freed before the second makes its own.
  _ = take outcome
  retried = retry.run(edit @state, session, steps, @limits) catch StaleSelect(stale) {
    return @discard(session, report.stale_select_text(@state.catalog.tables[stale.table_id]))
  }

  @conclude(session, retried)
}

// Stores a finished transaction if it was accepted, and reports it either way.
fn Runner.conclude(edit self, session: Str, outcome: Outcome) {
  // Nobody is told of a commit until it has been stored.
  claim before report.commit(_, reported) {
    reported.verdict is not :accepted(_) or Storage.commit returned _
  }

  match outcome.verdict {
    :accepted(commit) => @files.commit(edit @state, commit)
    :unchanged => {}
    :failed(_, _) | :conflict(_) | :violation(_) => @has_discarded_or_refused = true
  }

  say(session, report.commit(@state.catalog, outcome))
}

fn Runner.roll_back(edit self, session: Str) {
  @state.roll_back(session)
  @steps.swap_remove(session)
}

fn Runner.discard(edit self, session: Str, reason: Str) {
  claim @state.has_left_others(session, old @state) and not @state.open.has(session)
  claim identical(@state.stored, (old @state).stored)
  claim identical(@state.catalog, (old @state).catalog)
  claim @has_kept_other_steps(session, old self)

  @roll_back(session)
  @has_discarded_or_refused = true
  say(session, "discarded: {reason}\n")
}

// This isn't buffered, so that after a kill the output shows how far the script got.
fn say(session: Str, lines: Str) {
  io.write_stdout(if session == "" { lines } else { "{session}: {lines}" })
}
