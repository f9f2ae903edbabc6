// A slow, plain engine, written from the spec. It shares no code with the real one. A snapshot is a
// full copy, and a rule finds net changes by comparing the data with its own copy from last time.
import random

pub type Digit = Int where 0 <= it <= 2
pub type Side = left | right

pub fn Side.other(self) -> Side {
  if self is :left { :right } else { :left }
}

// Each of two tables maps keys to values.
pub type World = Map<(Side, Int), Int>

// What a session or a rule does to a table, given a key and a value.
pub type Operation =
  | put
  | bump
  | delete_by_value
  | insert_if_new_value
  | put_count      // The key's row gets the number of other rows that hold the value.
  | replace_value  // Every row that holds the value gets the key in its place.
  | copy_by_value  // Every row that holds the value is put in the other table.

pub data Edit { operation: Operation, side: Side, key: Digit, value: Digit }

pub table Events | source: Str {
  inserts        | "insert"
  updates        | "update"
  deletes        | "delete"
  everything     | "insert, update, delete"
}

pub data Trigger {
  priority: Digit,
  events: Events,
  watched: Side,
  operation: Operation,
  target: Side,
}

pub fn pick<T: Copy>(edit rng: random.Rng, choices: [T]) -> T { choices[rng.below(choices.size)] }

pub fn Trigger.random(edit rng: random.Rng) -> Trigger {
  Trigger {
    priority: rng.below(3),
    events: pick(edit rng, Events.all),
    watched: pick(edit rng, Side.all),
    operation: pick(edit rng, Operation.all),
    target: pick(edit rng, Side.all),
  }
}

pub type Ending = stored | unchanged | unsettled | fault | conflict

type Read = key(Side, Int) | value(Side, Int)

// A row, and its value before and after.
pub data Difference { place: (Side, Int), was: Int?, now: Int? }

// A firing that changed something, and the data as it left it.
pub data Fired { round: Int, rule: Int, cause: Difference, after: World }

pub type Session {
  pub readonly snapshot: World,
  pub readonly view: World,
  reads: List<Read> = [],
  pub readonly edits: List<Edit> = [],
  pub readonly firings: List<Fired> = [],
}

pub fn Session.new(world: World) -> Session { Session { snapshot: world, view: world } }

// Returns false if it inserts a key that's taken.
pub fn Session.make(edit self, change: Edit) -> Bool {
  @edits.push(change)
  @operate(change.operation, change.side, change.key, change.value)
}

// Returns the keys of the rows that hold the value.
pub fn Session.select(edit self, side: Side, value: Int) -> List<Int> {
  @reads.push(:value(side, value))
  [0, 1, 2].filter(key => @view.get((side, key)) == value)
}

fn Session.operate(edit self, operation: Operation, side: Side, key: Int, value: Int) -> Bool {
  match operation {
    :put => @put(side, key, value)
    :bump => {
      @reads.push(:key(side, key))
      if edit @view.get((side, key)) is some(held) { held = (held + 1) % 3 }
    }
    :delete_by_value => for holder in @select(side, value) { @view.swap_remove((side, holder)) }
    :insert_if_new_value => if @select(side, value).is_empty() {
      @reads.push(:key(side, key))
      return @view.put((side, key), value) is none
    }
    :put_count => {
      holders = @select(side, value)
      @put(side, key, holders.count(holder => holder != key))
    }
    :replace_value => for holder in @select(side, value) { @put(side, holder, key) }
    :copy_by_value => for holder in @select(side, value) { @put(side.other(), holder, value) }
  }

  true
}

fn Session.put(edit self, side: Side, key: Int, value: Int) {
  @reads.push(:key(side, key))
  @view[(side, key)] = value
}

pub fn Session.commit(edit self, world: World, rules: [Trigger], limit: Int) -> Ending {
  if @view == @snapshot { return :unchanged }

  var last_seen = List.filled(rules.size, @snapshot)
  order = List.filled_by(rules.size, number => number).sorted_by(number => -rules[number].priority)
  for round in 1..=limit + 1 {
    for number in order {
      before = replace(edit last_seen[number], copy @view)
      if not @fire(rules[number], round, number, before, last_seen[number]) { return :fault }
    }
  }

  if @firings.any(firing => firing.round > limit) { return :unsettled }
  if @reads.any(read => answer(@snapshot, read) != answer(world, read)) { return :conflict }
  if @view == @snapshot { :unchanged } else { :stored }
}

fn Session.fire(
  edit self,
  rule: Trigger,
  round: Int,
  number: Int,
  before: World,
  after: World,
) -> Bool {
  for key in 0..3 {
    (was, now) = (before.get((rule.watched, key)), after.get((rule.watched, key)))
    event = if was is none { "insert" } else if now is none { "delete" } else { "update" }
    if was == now or not rule.events.source.contains(event) { continue }

    untouched = copy @view
    value = now else was else panic("the row differs")
    if not @operate(rule.operation, rule.target, key, value) { return false }
    if @view != untouched {
      cause = Difference { place: (rule.watched, key), was, now }
      @firings.push(Fired { round, rule: number, cause, after: @view })
    }
  }

  true
}

fn answer(world: World, read: Read) -> World {
  world.filter(((side, key), value) => read == :key(side, key) or read == :value(side, value))
}
