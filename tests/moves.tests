import reversible {
  Fault, Mismatch, Refusal, Step, Tape, add, constant, event, insert, move, remove, repeat_while,
  state, the_end, when,
}
import ./factory_helpers { Factory, Order, Station, queue, rush_job, undo, with_queues }
import ./helpers { Outcome, fault_of, refusal_of, round_trip, tape_of }

const numbers = state("numbers")
const pass_on = move(queue(event("from")), 0, queue(event("to")), the_end)
const stations = with_queues([[1, 2], [3], []])

test "a job is passed to another station or to the same one, and nothing is saved" {
  (to, ids): (Int, List<List<Int>>) = each((1, [[2], [3, 1], []]), (0, [[2, 1], [3], []]))
  expect round_trip([pass_on], stations, Order { from: 0, to })
    == Outcome { state: with_queues(ids), bits: 0 }
}

test "passing from an empty queue or to no station is a fault" {
  expect fault_of([pass_on], stations, Order { from: 2, to: 0 })
    == Fault.out_of_range("state.stations[event.from].queue")
  expect fault_of([pass_on], stations, Order { from: 0, to: 3 })
    == Fault.out_of_range("state.stations[event.to].queue")
}

test "a job that's moved keeps all that it holds" {
  start = Factory { jobs: [rush_job], stations: [Station { queue: [] }] }
  expect round_trip([move(state("jobs"), the_end, queue(0), 0)], start)
    == Outcome { state: Factory { stations: [Station { queue: [rush_job] }] }, bits: 0 }
}

test "within one list, the second position is where the item ends up" {
  (from, to) = (each(-1..=4), each(-1..=4))
  start = Factory { numbers: [10, 11, 12, 13] }
  step = move(numbers, from, numbers, to)
  if 0 <= from < 4 and 0 <= to < 4 {
    var expected = copy start
    item = expected.numbers.remove(from)
    expected.numbers.insert(to, item)
    expect round_trip([step], start) == Outcome { state: expected, bits: 0 }
  } else {
    expect fault_of([step], start) == Fault.out_of_range("state.numbers")
  }
}

test "a choice is saved only if it reads one of the move's lists" {
  (number, bits) = each(
    (queue(0).size(), 1),
    (queue(1).size(), 1),
    (queue(1).at(0).field("id"), 1),
    (queue(event("to")).size(), 1),
    (queue(2).size(), 0),
    (state("stations").size(), 0),
    (state("stations").at(0).field("served"), 0),
  )

  step = when(number.is_above(each(-1, 0)), [move(queue(0), 0, queue(1), the_end)])
  expect round_trip([step], stations).bits == bits
}

test "a position or an index is saved if it reads either list" {
  grid = state("grid")
  (step, bits) = each(
    (move(numbers, grid.at(0).at(0), grid.at(0), 0), 8),
    (move(numbers, 0, grid.at(0), numbers.at(0)), 1),
    (move(grid.at(numbers.at(0)), 0, numbers, 0), 1),
    (move(numbers, numbers.at(1), grid.at(numbers.at(0)), grid.at(0).size()), 8 + 1 + 8),
    (move(numbers, grid.size(), grid.at(0), grid.size()), 0),
  )

  expect round_trip([step], Factory { numbers: [0, 1], grid: [[1]] }).bits == bits
}

test "a loop can move a whole queue" {
  drain = repeat_while(queue(0).size().is_above(0), [move(queue(0), 0, queue(2), the_end)])
  expect round_trip([drain], stations) == Outcome { state: with_queues([[], [3], [1, 2]]), bits: 9 }
}

test "a run that fails takes back its list steps, and keeps a zero's sign" {
  (first, second) = (state("levels").at(0), state("levels").at(1))
  steps: List<Step> = [remove(first, 0), move(first, 0, second, 0), insert(first, 0, 1.5)]
  start = Factory { levels: [[-0.0, 2.5], []] }
  expect round_trip(steps, start).state == Factory { levels: [[1.5], [2.5]] }
  expect fault_of(steps + [add(state("counter"), constant(1).divided_by(0))], start)
    == Fault.division_by_zero
}

test "both lists have to be changeable, and have one type of item" {
  (a, b) = each((numbers, event("route")), (event("route"), numbers))
  expect refusal_of<Factory>(move(a, 0, b, 0)) == Refusal.writes_event("event.route")
  (from, to) = each(
    (numbers, state("pair")),
    (state("pair"), numbers),
    (numbers, state("levels").at(0)),
    (state("grid"), state("pairs")),
    (state("jobs"), state("stations")),
    (state("memos"), state("memos")),
  )

  expect refusal_of<Factory>(move(from, 0, to, 0)) is some(:wrong_type(_, _))
}

test "going backward, an impossible position is a mismatch" {
  step = each(
    move(queue(0), 0, queue(2), the_end),
    move(queue(0), 3, queue(1), 0),
    move(queue(0), 2, queue(0), 0),
    move(queue(3), the_end, queue(1), 0),
    move(queue(0), queue(0).size(), queue(1), 0),
  )

  expect undo(step, stations, each(Tape.new(), tape_of([-1]))) fails Mismatch {}
}
