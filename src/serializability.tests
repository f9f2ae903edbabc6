// Runs generated rules, checks and interleaved sessions on both the engine and the model.
import random
import ./database { Database, Verdict }
import ./fixtures { action_of, database_of }
import ./interpreter { ChangeLimit }
import ./model { Constraint, Difference, Digit, Edit, Ending, Fired, Session, Side, Trigger, World }
import ./sources
import ./syntax { Clause, Query }
import ./trail { Trail }
import ./triggers { Limits }
import ./values { Change, Value }

const round_limit = 3
const no_limit = 1_000_000

// A limit on changes that generated rules often reach.
type TightLimit = Int where 1 <= it <= 8

type Step =
  | make(session: Digit, Edit)
  | select(session: Digit, Side, value: Digit)
  | commit(session: Digit)

fn ending_of(verdict: Verdict) -> Ending {
  match verdict {
    :accepted(_) => :stored
    :unchanged => :unchanged
    :failed(:unsettled(_), _) => :unsettled
    :failed(:fault(_, _, :too_many_changes(_)), _) => :too_many_changes
    :failed(:fault(_, _, _), _) => :fault
    :conflict(_) => :conflict
    :violation(_) => :violation
  }
}

fn world_of(engine: Database) -> World {
  Map.of_pairs(engine.stored.contents().map((id, row) => {
    [:int(key), :int(value)] = row.value else panic("both tables have two int columns")
    ((Side.all[id.table_id], key), value)
  }))
}

fn number_in(value: Value) -> Int {
  :int(number) = value else panic("both tables have two int columns")
  number
}

fn difference_of(change: Change) -> Difference {
  Difference {
    place: (Side.all[change.id.table_id], number_in(change.id.key)),
    was: change.before.map(row => number_in(row[1])),
    now: change.after.map(row => number_in(row[1])),
  }
}

fn replay(edit world: World, changes: [Change]) {
  for change in changes {
    Difference { place, was, now } = difference_of(change)
    expect world.get(place) == was and was != now
    if now is some(value) { world[place] = value } else { world.swap_remove(place) }
  }
}

// Follows the chain of causes from the snapshot, and describes each firing as the model does.
fn firings_in(history: Trail, snapshot: World) -> List<Fired> {
  var world = copy snapshot
  replay(edit world, history.changes[..history.edit_count])
  history.firings.map(firing => {
    causes = firing.causes.map(position => difference_of(history.changes[position]))
    expect causes.all(cause => cause.place == causes[0].place)
    replay(edit world, history.changes[firing.start..firing.end])
    Fired {
      round: firing.round,
      rule: firing.rule.trim_prefix("r").to_int() else panic("rules are named by their numbers"),
      cause: Difference { ..causes[causes.size - 1], was: causes[0].was },
      because_of: firing.causes.map(position => Int(position)),
      after: world,
    }
  })
}

type Pair {
  rules: List<Trigger>,
  checks: List<Constraint>,
  engine: Database,
  change_limit: ChangeLimit,
  world: World = Map(),
  sessions: Map<Text, Session> = Map(),
  endings: List<Ending> = [],
}

fn Pair.begin_if_needed(edit self, name: Str) {
  if @sessions.has(name) { return }
  @engine.begin(name)
  @sessions[name] = Session.new(@world)
}

fn Pair.select(edit self, name: Str, side: Side, value: Int) {
  @begin_if_needed(name)
  clause = Clause { column: 1, comparison: :equal, value: :literal(:int(value)) }
  found = @engine.select(name, Query { table_id: Int(side), clauses: [clause] })
  expect found.map(row => number_in(row[0])) == @sessions[name].select(side, value)
}

fn Pair.make(edit self, name: Str, change: Edit) {
  @begin_if_needed(name)
  action = action_of(sources.action(change), @engine.catalog)
  if @sessions[name].make(change) { return @engine.perform(name, action) }

  expect @engine.perform(name, action) fails :duplicate_key(_)
  @engine.roll_back(name)
  @sessions.swap_remove(name)
}

fn Pair.commit(edit self, name: Str) {
  var session = @sessions.swap_remove(name) else return
  ending = session.commit(@world, @rules, @checks, round_limit, @change_limit)
  outcome = @engine.finish(name, Limits { rounds: round_limit, changes: @change_limit })
  expect ending_of(outcome.verdict) == ending
  expect firings_in(outcome.history, session.snapshot) == session.firings

  if outcome.verdict is :accepted(commit) {
    @engine.apply(commit)

    // The result has to be that of making the same edits now, with nobody else about.
    var alone = Session.new(@world)
    for request in session.requests {
      if request is :make(change) { expect alone.make(change) }
    }

    expect alone.commit(@world, @rules, @checks, round_limit, @change_limit) is :stored
    @world = alone.view
  }

  if outcome.verdict is :violation(violation) {
    would_be = session.stored_in(@world)
    number = @checks.find_where(check => not check.failing_keys(would_be).is_empty())
      else panic("the model found a violation too")
    check = @checks[number]
    expect violation.name == "c{number}"
    expect violation.failing.map(((_, row)) => (number_in(row[0]), number_in(row[1])))
      == check.failing_keys(would_be).map(key => (key, would_be[(check.side, key)]))
  }

  expect world_of(@engine) == @world
  expect @checks.all(check => check.failing_keys(@world).is_empty())
  @endings.push(ending)
}

fn compare(
  rules: [Trigger],
  checks: [Constraint],
  steps: [Step],
  change_limit: ChangeLimit,
) -> List<Ending> {
  engine = database_of(sources.definitions(rules, checks))
  var pair = Pair { rules, checks, engine, change_limit }
  for step in steps {
    match step {
      :make(session, change) => pair.make("s{session}", change)
      :select(session, side, value) => pair.select("s{session}", side, value)
      :commit(session) => pair.commit("s{session}")
    }
  }

  pair.endings
}

test "the engine agrees with the model" (
  rules: List<Trigger>,
  steps: List<Step>,
  tight_limit: TightLimit,
) {
  // With one digit in each rule's name, ties by name are ties by number, as the model has them.
  for limit in [Int(tight_limit), no_limit] { _ = compare(rules.first_items(10), [], steps, limit) }
}

test "the engine agrees with the model when there are checks" (
  rules: List<Trigger>,
  checks: List<Constraint>,
  steps: List<Step>,
) {
  _ = compare(rules.first_items(3), checks.first_items(3), steps, no_limit)
}

test "the engine agrees with the model in long runs, which reach every ending" {
  check_count = each(0, 2)
  var rng = random.new(1), endings = List<Ending>()
  for _ in 0..300 {
    rules = List.filled_by(4, _ => Trigger.random(edit rng))
    checks = List.filled_by(check_count, _ => Constraint.random(edit rng))
    steps = List.filled_by(100, _ => {
      if rng.below(3) == 0 { return Step.commit(rng.below(3)) }
      change = Edit.random(edit rng)
      if rng.below(8) == 0 { return Step.select(rng.below(3), change.side, change.value) }
      Step.make(rng.below(3), change)
    })

    for limit in [1 + rng.below(8), no_limit] { endings += compare(rules, checks, steps, limit) }
  }

  for ending in Ending.all {
    if ending is :violation and check_count == 0 { continue }
    expect endings.count(each => each == ending) >= 50
  }
}
