// A slow, plain engine, written from the spec. It shares no code with the real one. A snapshot is a
// full copy, and a rule finds net changes by comparing the data with its own copy from last time.
import random

pub fn pick<T: Copy>(edit rng: random.Rng, choices: [T]) -> T { choices[rng.below(choices.size)] }

pub type Digit = Int where 0 <= it <= 2
pub type Side = left | right

pub fn Side.other(self) -> Side {
  if self is :left { :right } else { :left }
}

// Each of two tables maps keys to values.
pub type World = Map<(Side, Int), Int>

// What a session or a rule does to a table, given a key and a value.
pub type Operation =
  | put
  | bump
  | delete_by_value
  | insert_if_new_value
  | put_count      // The key's row gets the number of other rows that hold the value.
  | replace_value  // Every row that holds the value gets the key in its place.
  | copy_by_value  // Every row that holds the value is put in the other table.

pub data Edit { operation: Operation, side: Side, key: Digit, value: Digit }

pub fn Edit.random(edit rng: random.Rng) -> Edit {
  Edit {
    operation: pick(edit rng, Operation.all),
    side: pick(edit rng, Side.all),
    key: rng.below(3),
    value: rng.below(3),
  }
}

pub table Events | source: Str {
  inserts        | "insert"
  updates        | "update"
  deletes        | "delete"
  everything     | "insert, update, delete"
}

pub data Trigger {
  priority: Digit,
  events: Events,
  watched: Side,
  operation: Operation,
  target: Side,
}

pub fn Trigger.random(edit rng: random.Rng) -> Trigger {
  Trigger {
    priority: rng.below(3),
    events: pick(edit rng, Events.all),
    watched: pick(edit rng, Side.all),
    operation: pick(edit rng, Operation.all),
    target: pick(edit rng, Side.all),
  }
}

// What a check asks of each row.
pub type Demand =
  | small_sum  // Its key and value add up to less than 4.
  | unique_value
  | names_a_key   // Its value is a key of the other table.
  | not_exceeded  // The other table has no greater value.
  | count_is_key  // The number of the other table's rows that hold its value is a key of its own.

pub data Constraint { side: Side, demand: Demand }

pub fn Constraint.random(edit rng: random.Rng) -> Constraint {
  Constraint { side: pick(edit rng, Side.all), demand: pick(edit rng, Demand.all) }
}

pub fn Constraint.failing_keys(self, world: World) -> List<Int> {
  ours = [0, 1, 2].filter_map(key => copy world.get((@side, key)))
  theirs = [0, 1, 2].filter_map(key => copy world.get((@side.other(), key)))
  [0, 1, 2].filter(key => {
    value = world.get((@side, key)) else return false
    match @demand {
      :small_sum => key + value >= 4
      :unique_value => ours.count(held => held == value) > 1
      :names_a_key => not world.has((@side.other(), value))
      :not_exceeded => theirs.any(held => held > value)
      :count_is_key => not world.has((@side, theirs.count(held => held == value)))
    }
  })
}

pub type Ending = stored | unchanged | unsettled | fault | too_many_changes | conflict | violation

type Read = key(Side, Int) | value(Side, Int) | whole(Side)

// A row, and its value before and after.
pub data Difference { place: (Side, Int), was: Int?, now: Int? }

// A firing that changed something, and the data as it left it. Changes are numbered from 0.
pub data Fired { round: Int, rule: Int, cause: Difference, because_of: List<Int>, after: World }

// How a rule last saw a row, and how many changes had been made by then.
data Sighting { value: Int?, change_count: Int }

// What a session asked for. A select has the rows that it showed.
pub type Request =
  | make(Edit)
  | select(Side, value: Int, shown: World)
  | select_all(Side, shown: World)

// `changed` has the row of each change so far. A commit starts it again from the net changes, and
// its rules stop as soon as there are more than `max_changed`.
pub type Session {
  pub readonly snapshot: World,
  pub readonly view: World,
  reads: List<Read> = [],
  changed: List<(Side, Int)> = [],
  max_changed: Int? = none,
  pub readonly requests: List<Request> = [],
  pub readonly firings: List<Fired> = [],
}

pub fn Session.new(world: World) -> Session { Session { snapshot: world, view: world } }

// Returns false if it inserts a key that's taken.
pub fn Session.make(edit self, change: Edit) -> Bool {
  @requests.push(:make(change))
  @operate(change.operation, change.side, change.key, change.value)
}

// Returns the keys of the rows that hold the value.
pub fn Session.select(edit self, side: Side, value: Int) -> List<Int> {
  @requests.push(:select(side, value, answer(@view, :value(side, value))))
  @holders(side, value)
}

pub fn Session.select_all(edit self, side: Side) -> World {
  @rely_on(:whole(side))
  shown = answer(@view, :whole(side))
  @requests.push(:select_all(side, shown))
  shown
}

fn Session.is_over_limit(self) -> Bool { @max_changed is some(most) and @changed.size > most }

fn Session.rely_on(edit self, read: Read) {
  if not @is_over_limit() { @reads.push(read) }
}

pub fn Session.is_stale(self, world: World) -> Bool {
  @reads.any(read => answer(@snapshot, read) != answer(world, read))
}

fn Session.holders(edit self, side: Side, value: Int) -> List<Int> {
  @rely_on(:value(side, value))
  [0, 1, 2].filter(key => @view.get((side, key)) == value)
}

fn Session.operate(edit self, operation: Operation, side: Side, key: Int, value: Int) -> Bool {
  match operation {
    :put => @put(side, key, value)
    :bump => {
      @rely_on(:key(side, key))
      if @view.get((side, key)) is some(held) { @put(side, key, held + 1) }
      if @view.get((side, key)) == 3 { @put(side, key, 0) }
    }
    :delete_by_value => for holder in @holders(side, value) { @put(side, holder, none) }
    :insert_if_new_value => if @holders(side, value).is_empty() {
      @rely_on(:key(side, key))
      if @view.has((side, key)) { return false }
      @put(side, key, value)
    }
    :put_count => {
      holders = @holders(side, value)
      @put(side, key, holders.count(holder => holder != key))
    }
    :replace_value => for holder in @holders(side, value) { @put(side, holder, key) }
    :copy_by_value => for holder in @holders(side, value) { @put(side.other(), holder, value) }
  }

  true
}

fn Session.put(edit self, side: Side, key: Int, value: Int?) {
  @rely_on(:key(side, key))
  if @view.get((side, key)) == value { return }
  @changed.push((side, key))
  if value is some(held) { @view[(side, key)] = held } else { @view.swap_remove((side, key)) }
}

pub fn Session.commit(
  edit self,
  world: World,
  rules: [Trigger],
  checks: [Constraint],
  round_limit: Int,
  change_limit: Int,
) -> Ending {
  if @view == @snapshot { return :unchanged }

  places = Side.all.flat_map(side => [0, 1, 2].map(key => (side, key)))
  @changed = places.filter(place => @view.get(place) != @snapshot.get(place))
  @max_changed = @changed.size + change_limit
  var last_seen = rules.map(rule => {
    [0, 1, 2].map(key => Sighting { value: @snapshot.get((rule.watched, key)), change_count: 0 })
  })

  order = List.filled_by(rules.size, number => number).sorted_by(number => -rules[number].priority)
  for round in 1..=round_limit + 1 {
    for number in order {
      failure = @take_turn(rules[number], round, number, edit last_seen[number])
      if failure is some(ending) { return ending }
    }
  }

  if @firings.any(firing => firing.round > round_limit) { return :unsettled }
  if @is_stale(world) { return :conflict }
  if checks.any(check => not check.failing_keys(@stored_in(world)).is_empty()) { return :violation }
  if @view == @snapshot { :unchanged } else { :stored }
}

// All that's committed by now, with the session's net changes and its rules'.
pub fn Session.stored_in(self, take world: World) -> World {
  world.retain((place, _) => @view.has(place) or not @snapshot.has(place))
  for place, value in @view {
    if @snapshot.get(place) != value { world[place] = value }
  }

  world
}

fn Session.look(self, side: Side, key: Int) -> Sighting {
  Sighting { value: @view.get((side, key)), change_count: @changed.size }
}

// Returns how the commit ends if the rule fails.
fn Session.take_turn(
  edit self,
  rule: Trigger,
  round: Int,
  number: Int,
  edit last_seen: List<Sighting>,
) -> Ending? {
  differing = [0, 1, 2].filter(key => @view.get((rule.watched, key)) != last_seen[key].value)
  for key in 0..3 {
    if not differing.has(key) { last_seen[key] = @look(rule.watched, key) }
  }

  for key in differing {
    place = (rule.watched, key)
    earlier = replace(edit last_seen[key], @look(rule.watched, key))
    (was, now) = (earlier.value, last_seen[key].value)
    event = if was is none { "insert" } else if now is none { "delete" } else { "update" }
    if was == now or not rule.events.source.contains(event) { continue }

    change_count = @changed.size
    because_of = List
      .filled_by(change_count, at => at)
      .filter(at => at >= earlier.change_count and @changed[at] == place)
    value = now else was else panic("the row differs")
    if not @operate(rule.operation, rule.target, key, value) { return :fault }
    if @is_over_limit() { return :too_many_changes }
    if @changed.size > change_count {
      cause = Difference { place, was, now }
      @firings.push(Fired { round, rule: number, cause, because_of, after: @view })
    }
  }

  none
}

fn answer(world: World, read: Read) -> World {
  world.filter(
    ((side, key), value) => [Read.key(side, key), :value(side, value), :whole(side)].has(read)
  )
}
