import ./samples { Small, id_of, row_of }
import ./values { Row }

fn change_of(key: Int, before: Int?, after: Int?) -> Change {
  Change {
    id: id_of(key),
    before: before.map(value => row_of(key, value)),
    after: after.map(value => row_of(key, value)),
  }
}

test "each rule sees the net change since its own last turn" {
  var trail = Trail.new([change_of(1, none, 5)])
  expect trail.take_unseen("early", 0)
    == [NetChange { change: change_of(1, none, 5), positions: [0] }]
  expect trail.take_unseen("early", 0).is_empty()

  trail.add_firing("early", 1, [0], [change_of(1, 5, 6)])
  expect trail.take_unseen("early", 0) == [NetChange { change: change_of(1, 5, 6), positions: [1] }]
  expect trail.take_unseen("late", 0)
    == [NetChange { change: change_of(1, none, 6), positions: [0, 1] }]
  expect trail.take_unseen("elsewhere", 1).is_empty()

  trail.add_firing("late", 1, [0, 1], [change_of(1, 6, none)])
  expect trail.take_unseen("last", 0).is_empty()
}

test "a turn takes in changes to the rows ahead of it, and leaves the rest for the next" {
  var trail = Trail.new([change_of(1, none, 5), change_of(2, none, 5)])
  listed = trail.take_unseen("rule", 0)
  expect trail.catch_up("rule", listed[0]) == listed[0]

  trail.add_firing("rule", 1, [0], [change_of(1, 5, 6), change_of(2, 5, 6), change_of(3, none, 6)])
  expect trail.catch_up("rule", listed[1])
    == NetChange { change: change_of(2, none, 6), positions: [1, 3] }

  trail.add_firing("rule", 1, [1, 3], [change_of(1, 6, 7), change_of(2, 6, 7)])
  expect trail.take_unseen("rule", 0) == [
    NetChange { change: change_of(1, 5, 7), positions: [2, 5] },
    NetChange { change: change_of(2, 6, 7), positions: [6] },
    NetChange { change: change_of(3, none, 6), positions: [4] },
  ]
}

type Step = write(key: Small, value: Small?) | look(rule: Small)

test "a rule that applies what it's shown keeps an exact copy of the table" (steps: List<Step>) {
  var trail = Trail.new([change_of(0, none, 0)])
  var values: List<Int?> = [0, none, none]
  var copies = List.filled(3, Map<RowId, Row>())
  for step in steps {
    match step {
      :write(key, value) => {
        trail.add_firing("writer", 1, [0], [change_of(key, values[key], value)])
        values[key] = value
      }
      :look(rule) => {
        edit known = copies[rule]
        for net in trail.take_unseen("{rule}", 0) {
          change = net.change
          expect known.get(change.id) == change.before and change.before != change.after
          if change.after is some(row) {
            known[change.id] = row
          } else {
            known.swap_remove(change.id)
          }
        }

        for key, value in values {
          expect known.get(id_of(key)) == value.map(number => row_of(key, number))
        }
      }
    }
  }
}
