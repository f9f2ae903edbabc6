// Writes a script of interleaved sessions, and works out by the model what it should print and
// store.
import random
import ./model { Constraint, Digit, Edit, Ending, Session, Side, Trigger, World, pick }
import ./sources

pub const round_limit = 2
pub const change_limit = 6

pub table Caller | label: Str {
  ann            | "ann: "
  bob            | "bob: "
  unlabeled      | ""
}

// A step that would be a mistake, such as a second begin, is left out of the script.
pub type Step =
  | begin
  | make(Edit)
  | select(Side, value: Digit)
  | select_all(Side)
  | commit
  | commit_or_retry
  | rollback

// A line that isn't indented has to be for this caller, and to contain these words.
pub data Heading { caller: Caller, words: Text }

// A transaction is in `open` until it ends, and is none there once it has been discarded.
// `declared` has the checks that there would be if none had been refused.
pub type Script {
  pub readonly source: Text,
  pub readonly headings: List<Heading> = [],
  pub readonly retried: List<Ending> = [],  // How the try before each retry ended.
  pub readonly exit_code: Int = 0,
  rules: List<Trigger>,
  checks: Map<Int, Constraint> = Map(),
  declared: Set<Int> = Set(),
  world: World = Map(),
  open: Map<Caller, Session?> = Map(),
  commit_count: Int = 0,
}

pub fn Script.new(rules: [Trigger], steps: [(Caller, Step)]) -> Script {
  var script = Script { source: sources.definitions(rules), rules }
  for (caller, step) in steps { script.add(caller, step) }

  for caller in [Caller.unlabeled, :ann, :bob] {
    if script.open.get(caller) is some(some(_)) { script.lose(caller, "the script ended") }
  }

  script
}

pub fn Script.random(edit rng: random.Rng) -> Script {
  rules = List.filled_by(3, _ => Trigger.random(edit rng))
  Script.new(rules, random_steps(edit rng, 300))
}

// Sessions keep racing, and then commit or retry.
pub fn Script.random_with_retries(edit rng: random.Rng) -> Script {
  var script = Script.new(List.filled_by(1 + rng.below(4), _ => Trigger.random(edit rng)), [])
  script.define_check(0, Constraint.random(edit rng))
  for _ in 0..30 {
    for caller in Caller.all { script.add(caller, :begin) }
    for (caller, step) in random_steps(edit rng, 12) {
      script.add(caller, step)
      if rng.below(8) == 0 { script.add(caller, :select_all(pick(edit rng, Side.all))) }
    }

    for caller in Caller.all { script.add(caller, :commit_or_retry) }
  }

  script
}

// It stops every so often, with no transaction open, to define or drop a check.
pub fn Script.random_with_checks(edit rng: random.Rng) -> Script {
  var script = Script.new([Trigger.random(edit rng)], [])
  for _ in 0..15 {
    for (caller, step) in random_steps(edit rng, 20) { script.add(caller, step) }
    for caller in Caller.all { script.add(caller, :commit) }
    script.define_check(rng.below(3), Constraint.random(edit rng))
    script.drop_check(rng.below(3))
  }

  script
}

fn random_steps(edit rng: random.Rng, count: Size) -> List<(Caller, Step)> {
  List.filled_by(count, _ => {
    change = Edit.random(edit rng)
    others: List<Step> = [
      :begin,
      :begin,
      :select(change.side, change.value),
      :commit,
      :commit,
      :rollback,
    ]
    step = if rng.below(2) == 0 { Step.make(change) } else { pick(edit rng, others) }
    (pick(edit rng, Caller.all), step)
  })
}

// The words of the line that follows each retry's first.
pub fn Script.retry_endings(self) -> List<Text> {
  var endings = List<Text>()
  for at, heading in @headings {
    if heading.words == "retrying: " { endings.push(@headings[at + 1].words) }
  }

  endings
}

// The inserts that a dump should have afterwards, in order.
pub fn Script.inserts(self) -> List<Text> {
  var lines = List<Text>()
  for side in Side.all {
    for key in 0..3 {
      if @world.get((side, key)) is some(value) {
        lines.push("insert {side.name} (id = {key}, n = {value});")
      }
    }
  }

  lines
}

fn Script.add(edit self, caller: Caller, step: Step) {
  was_open = @open.has(caller)
  is_end = step is :commit | :commit_or_retry | :rollback
  if (step is :begin and was_open) or (is_end and not was_open) { return }
  @source += "\n{caller.label}{source_of(step)}"

  var session = (@open.swap_remove(caller) else some(Session.new(@world))) else {
    if not is_end { @open[caller] = none }
    return @say(caller, "skipped")
  }

  match step {
    :begin => {}
    :make(change) => if not session.make(change) {
      if was_open { @open[caller] = none }
      return @lose(caller, "already exists")
    }
    :select(side, value) =>
      @say(caller, "{session.select(side, value).size.with_noun("row", "rows")} in {side.name}")
    :select_all(side) =>
      @say(caller, "{session.select_all(side).size.with_noun("row", "rows")} in {side.name}")
    :commit => return @commit(caller, session)
    :commit_or_retry => return @commit_or_retry(caller, session)
    :rollback => return @say(caller, "rolled back")
  }

  if was_open or step is :begin {
    @open[caller] = session
  } else if step is :make(_) {
    @commit(caller, session)
  }
}

fn Script.define_check(edit self, number: Int, check: Constraint) {
  @source += "\n{sources.check(number, check)}"
  @declared.add(number)
  if failure_of(number, check, @world) is some(words) {
    return @lose(:unlabeled, "refused: {words}")
  }

  @checks[number] = check
}

fn Script.drop_check(edit self, number: Int) {
  if not @declared.swap_remove(number) { return }
  @source += "\ndrop check c{number};"
  @checks.swap_remove(number)
}

fn failure_of(number: Int, check: Constraint, world: World) -> Text? {
  count = check.failing_keys(world).size
  if count == 0 { return none }
  "check c{number} fails for {count.with_noun("row", "rows")} in {check.side.name}"
}

fn source_of(step: Step) -> Text {
  match step {
    :begin => "begin;"
    :make(change) => sources.action(change)
    :select(side, value) => "select {side.name} where n = {value};"
    :select_all(side) => "select {side.name};"
    :commit => "commit;"
    :commit_or_retry => "commit or retry;"
    :rollback => "rollback;"
  }
}

// If the first try had net changes and relied on stale data, however it ended, it's as if the
// caller sent the same requests in a new transaction, and gave up as soon as a select showed
// anything else.
fn Script.commit_or_retry(edit self, caller: Caller, session: Session) {
  var trial = copy session
  ending = trial.commit(@world, @rules, @checks.values(), round_limit, change_limit)
  if session.view == session.snapshot or not trial.is_stale(@world) {
    return @commit(caller, session)
  }

  @retried.push(ending)
  @say(caller, "retrying: ")
  var again = Session.new(@world)
  for request in session.requests {
    match request {
      :make(change) => if not again.make(change) { return @lose(caller, "already exists") }
      :select(side, value, _) => _ = again.select(side, value)
      :select_all(side, _) => _ = again.select_all(side)
    }

    if request is :select(side, _, _) | :select_all(side, _) and again.requests.last() != request {
      return @lose(caller, "discarded: a select of {side.name} no longer shows the same rows")
    }
  }

  @commit(caller, again)
}

fn Script.commit(edit self, caller: Caller, take session: Session) {
  match session.commit(@world, @rules, @checks.values(), round_limit, change_limit) {
    :stored => {
      @world = session.stored_in(@world)
      @commit_count += 1
      @say(caller, "committed as #{@commit_count}")
    }
    :unchanged => @say(caller, "committed with no net changes")
    :unsettled => @lose(caller, "didn't settle")
    :fault => @lose(caller, "failed on")
    :too_many_changes => @lose(caller, "made more than {change_limit} changes")
    :conflict => @lose(caller, "relied on")
    :violation => {
      would_be = session.stored_in(@world)
      failures =
        @checks.keys().sorted().filter_map(number => failure_of(number, @checks[number], would_be))
      @lose(caller, "discarded: {failures[0]}")
    }
  }
}

fn Script.say(edit self, caller: Caller, words: Str) { @headings.push(Heading { caller, words }) }

fn Script.lose(edit self, caller: Caller, words: Str) {
  @exit_code = 1
  @say(caller, words)
}
