import reversible {
  Expr, Fault, Mismatch, Refusal, Step, Tape, constant, event, for_each, insert, record, set, state,
  the_end,
}
import ./factory_helpers { Factory, Job, Order, Station, queue, rush_job, undo }
import ./helpers { Outcome, fault_of, refusal_of, round_trip, tape_of }

const numbers = state("numbers")
const jobs = state("jobs")

// They needn't be in the order that Job has them.
const job_fields: List<(Text, Expr)> = [
  ("route", event("route")),
  ("id", state("counter")),
  ("is_urgent", constant(true)),
]

test "an insertion shifts the later items up, and saves nothing" {
  (step, expected): (Step, List<Int>) = each(
    (insert(numbers, 0, 7), [7, 4, 9]),
    (insert(numbers, 1, 7), [4, 7, 9]),
    (insert(numbers, 2, 7), [4, 9, 7]),
    (insert(numbers, the_end, 7), [4, 9, 7]),
    (insert(numbers, 0, numbers.at(numbers.size().minus(1)).plus(1)), [10, 4, 9]),
  )

  expect round_trip([step], Factory { numbers: [4, 9] })
    == Outcome { state: Factory { numbers: expected }, bits: 0 }
}

test "a position that's out of range is a fault" {
  position = each(3, -1, Int.min_value(), Int.max_value())
  expect fault_of([insert(numbers, position, 7)], Factory { numbers: [4, 9] })
    == Fault.out_of_range("state.numbers")
}

test "a position that reads its own list is saved" {
  (first, expected, bits): (Int, List<Int>, Int) = each((1, [1, 7, 9], 8), (0, [7, 0, 9], 1))
  expect round_trip([insert(numbers, numbers.at(0), 7)], Factory { numbers: [first, 9] })
    == Outcome { state: Factory { numbers: expected }, bits }
}

test "a job can be made from its fields or copied whole, and neither saves anything" {
  step = insert(jobs, the_end, each(record(job_fields), event("job")))
  expect round_trip([step], Factory { counter: 5 }, Order { route: [6, 0, 7], job: rush_job })
    == Outcome { state: Factory { counter: 5, jobs: [rush_job] }, bits: 0 }
}

test "a new record that breaks its own rule is a fault" {
  steps = [insert(numbers, 0, 1), insert(jobs, the_end, record(job_fields))]
  expect fault_of(steps, Factory { counter: -1 }) == Fault.breaks_rule("state.jobs")
}

test "a list or an array can be copied from the state" {
  start = Factory { pair: [3, 4], jobs: [rush_job, Job { id: 1 }], grid: [[], [2, 8]] }
  steps = [
    insert(state("pairs"), 0, state("pair")),
    insert(state("grid"), 0, state("grid").at(1)),
    insert(state("stations"), 0, record([("queue", jobs), ("served", jobs.size())])),
    insert(state("flags"), 0, jobs.at(0).field("is_urgent")),
  ]

  stations = [Station { queue: start.jobs, served: 2 }]
  factory = Factory {
    ..start,
    pairs: [[3, 4]],
    grid: [[2, 8], [], [2, 8]],
    stations,
    flags: [true],
  }

  expect round_trip(steps, start) == Outcome { state: factory, bits: 0 }
}

test "an item that can't be worked out is a fault" {
  expect fault_of([insert(jobs, 0, jobs.at(0))], Factory {}) == Fault.out_of_range("state.jobs[0]")
  expect fault_of([insert(numbers, 0, constant(1).divided_by(0))], Factory {})
    == Fault.division_by_zero
}

test "a counted loop that grows its list saves its bound" {
  double = for_each(0, numbers.size(), i => [insert(numbers, the_end, numbers.at(i))])
  expect round_trip([double], Factory { numbers: [5, 0, 7] })
    == Outcome { state: Factory { numbers: [5, 0, 7, 5, 0, 7] }, bits: 9 }
}

test "a list that can't be changed is refused" {
  expect refusal_of<Factory>(insert(event("route"), 0, 1)) == Refusal.writes_event("event.route")
  expect refusal_of<Factory>(insert(state("pair"), 0, 1)) is some(:wrong_type("state.pair", _))
  expect refusal_of<Factory>(insert(state("memos"), 0, state("memos").at(0)))
    is some(:wrong_type("state.memos", _))
}

test "an item of the wrong type is refused" {
  (list, item) = each(
    (numbers, constant(1.0)),
    (numbers, numbers),
    (numbers, the_end),
    (numbers, record([])),
    (jobs, constant(1)),
    (jobs, state("stations").at(0)),
    (jobs, state("memos").at(0)),
    (state("grid"), state("pair")),
    (state("grid"), state("flags")),
    (state("grid"), record([])),
    (state("pairs"), numbers),
  )

  expect refusal_of<Factory>(insert(list, 0, item)) is some(:wrong_type(name, _))
    and name == "{item}"
  expect refusal_of<Factory>(set(state("counter"), record([]))) is some(:wrong_type(_, _))
}

test "a record has to give each field once, with a value of its type" {
  (fields, message): (List<(Text, Expr)>, Text) = each(
    (copy job_fields[1..], "has to be a record that gives `route` exactly once"),
    (job_fields + [("id", constant(1))], "has to be a record that gives `id` exactly once"),
    (job_fields + [("owner", constant(1))], ".owner doesn't exist"),
    (job_fields[1..] + [("route", state("flags"))], "state.flags has to be of type List<Int>"),
  )

  expect refusal_of<Factory>(insert(jobs, 0, record(fields))) is some(refusal)
    and "{refusal}".ends_with(message)
}

test "going backward, a position with no item is a mismatch" {
  step = each(
    insert(numbers, 1, 7),
    insert(jobs, the_end, event("job")),
    insert(queue(0), 0, event("job")),
  )
  expect undo(step, Factory { numbers: [7] }, Tape.new()) fails Mismatch {}
  expect undo(insert(numbers, numbers.size(), 7), Factory { numbers: [7] }, tape_of([
    each(-1, 1),
  ])) fails Mismatch {}
}
