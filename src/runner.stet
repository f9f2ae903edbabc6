// Runs a script's statements in order, and prints what happens to each session.
import io
import ./catalog { Catalog }
import ./checks
import ./database { Database }
import ./interpreter { Fault }
import ./parser
import ./report
import ./storage { Storage }
import ./syntax { Action, Command, Definition, Query, Statement }
import ./triggers { Limits }
import ./values { Row }

// Something that a session did in its transaction.
type Step = perform(Action) | select(Query, shown: List<Row>)

// `discarded` has the sessions whose transaction failed before its commit or rollback. `steps` has
// those so far of each transaction that a `begin` has opened, in case it's retried.
unique type Runner {
  files: Storage,
  state: Database,
  limits: Limits,
  discarded: Set<Text> = Set(),
  steps: Map<Text, List<Step>> = Map(),
  has_lost_work: Bool = false,
}

// Every other session has the steps that it had in `earlier`.
spec fn Runner.has_kept_other_steps(self, session: Str, earlier: Runner) -> Bool {
  every other: Text {
    other == session or identical(@steps.get(other), earlier.steps.get(other))
  }
}

// The session's steps are those that it had in `before`, and the command's.
spec fn Runner.has_noted(self, session: Str, command: Command, before: Runner) -> Bool {
  if command is :begin {
    @steps.get(session) is some(kept) and kept.is_empty()
  } else if before.steps.get(session) is some(earlier) {
    @steps.get(session) is some(kept) and match command {
      :perform(action) => kept == earlier + [Step.perform(action)]
      :select(query) => kept.last() is some(step)
        and step is :select(asked, _)
        and asked == query
        and kept == earlier + [step]
      else => kept == earlier
    }
  }
}

// Each select among the steps has been worked out again, and has shown the same rows.
spec fn has_confirmed(steps: [Step]) -> Bool {
  every step in steps {
    if step is :select(query, shown) {
      any Database.select(query: asked) returned found { asked == query and found == shown }
    }
  }
}

// None of the session's reads is stale, or else its retry has confirmed all that it was shown.
spec fn Runner.may_store(self, session: Str, command: Command) -> Bool {
  if @state.open.get(session) is some(work) {
    work.is_up_to_date(@state.stored)
      or (command is :commit_or_retry and @steps.get(session) is some(kept) and has_confirmed(kept))
  }
}

// Returns false if any transaction was discarded, or any check refused.
pub fn run(folder: Path, script: Str, limits: Limits) -> Bool {
  claim never uses Storage.commit except [Runner.commit]
  claim never uses Database.define except [Runner.define, storage.open]
  claim never uses Database.finish except [Runner.commit]
  claim never uses Database.apply except [Storage.commit, storage.open]
  claim before Database.finish(_, _, given) { given == limits }

  // A missing database is only created for a script that has no mistake.
  claim never uses files except [storage.is_missing, storage.open, Storage.define, Storage.commit]
  claim before storage.open(_) {
    storage.is_missing returned false or parser.parse_script(source: script) returned _
  }

  var checked: List<Statement>? = none
  if storage.is_missing(folder) { checked = parser.parse_script(script, Catalog.new()) }
  (files, state) = storage.open(folder)

  // Another run may have created the database meanwhile, and then its tables count.
  if not state.catalog.tables.is_empty() { checked = none }
  statements = take checked else parser.parse_script(script, state.catalog)

  var runner = Runner { files, state, limits }
  for statement in take statements {
    match take statement {
      :define(definition) => runner.define(definition)
      :command(session, command) => runner.run_command(session, command)
    }
  }

  for session in runner.state.open.keys().sorted() {
    runner.discard(session, "the script ended before its commit")
  }

  not runner.has_lost_work
}

fn Runner.define(edit self, definition: Definition) {
  claim if (old @state).passes_checks() { @state.passes_checks() }
  claim identical(@state.stored, (old @state).stored)

  // A check is kept just if the stored rows pass it. Otherwise nothing is saved or replaced.
  claim if definition is :add_check(check) {
    if checks.holds(check, @state.stored) {
      fails or @state.catalog.checks.has(check)
    } else {
      identical(@state, old @state) and @has_lost_work and Storage.define never called
    }
  }

  if definition is :add_check(check) and @state.try_check(check) is some(violation) {
    @has_lost_work = true
    return say("", report.refusal(@state.catalog, violation))
  }

  // The check was refused. Its drop mustn't be saved, since that couldn't be read back.
  if definition is :drop_check(name) and not @state.catalog.has_check(name) { return }

  @files.define(edit @state, definition)
}

fn Runner.run_command(edit self, session: Str, take command: Command) {
  claim if (old @state).passes_checks() { @state.passes_checks() }

  // Whatever one session does, every other goes on as it was.
  claim every other: Text {
    if other != session {
      @state.has_kept(other, old @state) and @discarded.has(other) == (old @discarded).has(other)
    }
  }

  // A transaction lasts from its begin to its commit or rollback.
  claim if not (old @discarded).has(session) {
    match command {
      :begin => @state.has_just_begun(session)
      :commit | :commit_or_retry | :rollback => not @state.open.has(session)
      else => (old @state).open.has(session) or not @state.open.has(session)
    }
  }

  // A command inside a transaction carries that transaction on, or else discards it.
  claim if command is :select(_) | :perform(_) and (old @state).open.get(session) is some(earlier) {
    @discarded.has(session) or (@state.open.get(session) is some(work) and work.continues(earlier))
  }

  // A command is dispatched once at most, and nothing else acts or commits. So the claims of
  // `dispatch` about those calls cover the whole command.
  claim never uses Database.perform except [Runner.dispatch]
  claim never uses Database.finish except [Runner.dispatch]
  claim never uses Storage.commit except [Runner.dispatch]
  claim before Runner.dispatch(runner, name, given) {
    Runner.dispatch never called
      and identical(runner, old self)
      and name == session
      and given == command
  }

  // A transaction's steps are all kept for its retry, in order, and no others are.
  claim @has_kept_other_steps(session, old self)

  claim if succeeds and @state.open.has(session) and not (old @discarded).has(session) {
    @has_noted(session, command, old self)
  }

  // Whatever becomes of a retry, the session's next command isn't skipped.
  claim if command.ends_transaction() { not @discarded.has(session) }

  // A fault ends the transaction, and none of the rest of it is run.
  claim if Runner.dispatch failed Fault(_) { not @state.open.has(session) }
  claim if (old @discarded).has(session) { Runner.dispatch never called }

  if @discarded.has(session) {
    // The rest of a failed transaction mustn't run as if each edit stood by itself.
    if command.ends_transaction() { @discarded.swap_remove(session) }
    return say(session, "skipped, as the transaction was discarded\n")
  }

  has_more_to_come = @state.open.has(session) and not command.ends_transaction()
  @dispatch(session, command) catch Fault(fault) {
    if has_more_to_come { @discarded.add(session) }
    @discard(session, report.fault_text(@state.catalog, fault))
  }
}

fn Runner.dispatch(edit self, session: Str, take command: Command) {
  claim if (old @state).passes_checks() { @state.passes_checks() }
  claim every other: Text { other == session or @state.has_kept(other, old @state) }
  claim @has_kept_other_steps(session, old self)
  claim if command is :begin { @state.has_just_begun(session) }
  claim if command.ends_transaction() { fails Fault or not @state.open.has(session) }
  claim if command is :select(_) | :perform(_) and not (old @state).open.has(session) {
    fails Fault or not @state.open.has(session)
  }

  claim if command is :select(_) | :perform(_) and (old @state).open.get(session) is some(earlier) {
    @state.open.get(session) is some(work) and work.continues(earlier)
  }

  claim if succeeds and @state.open.has(session) { @has_noted(session, command, old self) }

  claim before Database.finish(_, finished, _) {
    finished == session
      and (command is :commit | :commit_or_retry
        or (command is :perform(_) and not (old @state).open.has(session)))
  }

  // Nothing is stored twice, and only `commit or retry` gets a second try.
  claim Storage.commit.calls.size <= 1
  claim Database.finish.calls.size <= if command is :commit_or_retry { 2 } else { 1 }

  // Nothing is stored if the session relied on data that has since changed. A retry works out its
  // actions afresh, but can't take back what a select has shown.
  claim before Storage.commit(_, _, _) { (old self).may_store(session, command) }

  // A half-done action is never committed.
  claim if Database.perform failed _ {
    fails Fault
      and Storage.commit never called
      and (command is :commit_or_retry or Database.finish never called)
  }

  match take command {
    :begin => {
      @state.begin(session)
      @steps[session] = []
    }
    :select(query) => @select(session, query)
    :perform(action) => @perform(session, action)
    :commit => _ = @commit(session)
    :commit_or_retry => @commit_or_retry(session)
    :rollback => {
      @roll_back(session)
      say(session, "rolled back\n")
    }
  }
}

fn Runner.select(edit self, session: Str, query: Query) {
  // The rows that are kept for a retry are those that were printed.
  claim if succeeds and (old @state).open.has(session) {
    last report.selection(found: printed) returned _
      and @steps.get(session)?.last() is some(:select(_, shown))
      and shown == printed
  }

  stands_alone = @begin_if_needed(session)
  found = @state.select(session, query)
  if stands_alone { @state.roll_back(session) }
  say(session, report.selection(@state.catalog.tables[query.table_id], found))
  if not stands_alone { @steps[session].push(:select(query, found)) }
}

fn Runner.perform(edit self, session: Str, take action: Action) {
  stands_alone = @begin_if_needed(session)
  @state.perform(session, action)
  if stands_alone { _ = @commit(session) } else { @steps[session].push(:perform(action)) }
}

// A command outside a transaction gets one of its own. Returns true if that's so.
fn Runner.begin_if_needed(edit self, session: Str) -> Bool {
  if @state.open.has(session) { return false }
  @state.begin(session)
  true
}

fn Runner.commit_or_retry(edit self, session: Str) {
  claim if (old @state).passes_checks() { @state.passes_checks() }
  claim fails Fault or not @state.open.has(session)
  claim @has_kept_other_steps(session, old self)
  claim every other: Text { other == session or @state.has_kept(other, old @state) }
  claim before Database.finish(_, finished, _) { finished == session }
  claim Database.finish.calls.size <= 2 and Storage.commit.calls.size <= 1
  claim if Database.perform failed _ { fails Fault and Storage.commit never called }
  claim before Storage.commit(_, _, _) { (old self).may_store(session, :commit_or_retry) }

  // It retries just after a stale read, with the session's steps, and with nothing stored or lost.
  claim before Runner.retry(runner, retried, steps) {
    last Database.finish returned first
      and first.verdict is :conflict(_) | :failed(_, some(_))
      and retried == session
      and (old @steps).get(session) is some(kept)
      and kept == steps
      and Storage.commit never called
      and identical(runner.state.stored, (old @state).stored)
      and runner.has_lost_work == old @has_lost_work
  }

  claim if succeeds {
    Runner.retry called
      or every Database.finish returned first {
        first.verdict is not :conflict(_) | :failed(_, some(_))
      }
  }

  steps = @steps.swap_remove(session) else panic("the parser checks that it has begun")
  if @commit(session, may_retry: true) is :to_retry { @retry(session, steps) }
}

// After a fault, the transaction is left open, and has to be discarded.
fn Runner.retry(edit self, session: Str, take steps: List<Step>) {
  claim if (old @state).passes_checks() { @state.passes_checks() }
  claim fails Fault or not @state.open.has(session)
  claim @has_kept_other_steps(session, old self)
  claim every other: Text { other == session or @state.has_kept(other, old @state) }

  // It's a new transaction on what's stored now, which takes just the same steps, in order.
  claim Database.begin.calls.size <= 1
  claim never uses Database.perform except [repeat]
  claim before repeat(state, repeater, given) {
    repeat never called
      and repeater == session
      and given == old steps
      and state.has_just_begun(session)
  }

  // It's committed with nothing in between, so it can't meet another conflict.
  claim before Database.finish(state, finished, _) {
    finished == session
      and repeat returned _
      and has_confirmed(old steps)
      and Database.perform never failed _
      and identical(state.stored, (old @state).stored)
  }

  claim every Database.finish returned outcome { outcome.verdict is not :conflict(_) }
  claim Database.finish.calls.size <= 1 and Storage.commit.calls.size <= 1

  // A step that fails ends it, with nothing stored.
  claim if Database.perform failed _ { fails Fault and Storage.commit never called }
  claim if fails Fault { Storage.commit never called }

  @state.begin(session)
  repeat(edit @state, session, steps)
  _ = @commit(session)
}

spec fn steps_taken() -> Int { Database.perform.calls.size + Database.select.calls.size }

// If the latest step was a select, it showed the same rows.
spec fn may_go_on(steps: [Step]) -> Bool {
  if steps.get(steps_taken() - 1) is some(:select(_, shown)) {
    last Database.select returned found and found == shown
  }
}

fn repeat(edit state: Database, session: Str, take steps: List<Step>) {
  claim state.has_left_others(session, old state)
  claim identical(state.stored, (old state).stored)
    and identical(state.catalog, (old state).catalog)
  claim if (old state).has_fresh_snapshot(session) { state.has_fresh_snapshot(session) }

  // It takes just the steps, once each and in order.
  claim before Database.perform(_, performer, next) {
    performer == session
      and (old steps).get(steps_taken()) == Step.perform(next)
      and may_go_on(old steps)
  }

  claim before Database.select(_, selector, next) {
    selector == session
      and (old steps).get(steps_taken()) is some(:select(query, _))
      and query == next
      and may_go_on(old steps)
  }

  claim if succeeds {
    steps_taken() == (old steps).size and may_go_on(old steps) and has_confirmed(old steps)
  }

  claim if succeeds { Database.perform never failed _ }

  for at, step in take steps {
    invariant steps_taken() == at and may_go_on(old steps)

    match step {
      :perform(action) => state.perform(session, action)
      :select(query, shown) => if state.select(session, query) != shown {
        fail Fault.stale_select(query.table_id)
      }
    }
  }
}

type Ending = over | to_retry

fn Runner.commit(edit self, session: Str, may_retry: Bool = false) -> Ending {
  claim not @state.open.has(session)
  claim if (old @state).passes_checks() { @state.passes_checks() }
  claim every other: Text { other == session or @state.has_kept(other, old @state) }

  claim Database.finish.calls.size == 1 and Storage.commit.calls.size <= 1
  claim before Storage.commit(_, _, _) { (old self).may_store(session, :commit) }
  claim every Database.finish returned decided {
    if (old @state).has_fresh_snapshot(session) { decided.verdict is not :conflict(_) }
  }

  // Only what was accepted is stored, and nobody is told of a commit until it has been.
  claim before Storage.commit(_, _, saved) {
    last Database.finish returned decided and decided.verdict == :accepted(saved)
  }

  claim before report.commit(_, reported) {
    reported.verdict is not :accepted(_) or Storage.commit returned _
  }

  @steps.swap_remove(session)
  outcome = @state.finish(session, @limits)
  if may_retry and outcome.verdict.stale_read() is some(conflict) {
    say(session, report.retry(@state.catalog, conflict))
    return :to_retry
  }

  match outcome.verdict {
    :accepted(commit) => @files.commit(edit @state, commit)
    :unchanged => {}
    :failed(_, _) | :conflict(_) | :violation(_) => @has_lost_work = true
  }

  say(session, report.commit(@state.catalog, outcome))
  :over
}

fn Runner.roll_back(edit self, session: Str) {
  @state.roll_back(session)
  @steps.swap_remove(session)
}

fn Runner.discard(edit self, session: Str, reason: Str) {
  claim @state.has_left_others(session, old @state) and not @state.open.has(session)
  claim identical(@state.stored, (old @state).stored)
  claim identical(@state.catalog, (old @state).catalog)
  claim @has_kept_other_steps(session, old self)

  @roll_back(session)
  @has_lost_work = true
  say(session, "discarded: {reason}\n")
}

// This isn't buffered, so that after a kill the output shows how far the script got.
fn say(session: Str, lines: Str) {
  io.write_stdout(if session == "" { lines } else { "{session}: {lines}" })
}
