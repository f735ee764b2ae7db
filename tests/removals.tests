import reversible {
  Fault, Mismatch, Refusal, Step, add, event, remove, repeat_while, set, state, the_end, when,
}
import ./factory_helpers { Factory, Job, Memo, queue, rush_job, undo, with_queues }
import ./helpers { Outcome, fault_of, refusal_of, round_trip, tape_of }

const numbers = state("numbers")

test "a removal shifts the later items down, and saves its own" {
  (step, left, bits): (Step, List<Int>, Int) = each(
    (remove(numbers, 0), [0, 7], 10),
    (remove(numbers, 1), [5, 7], 1),
    (remove(numbers, the_end), [5, 0], 10),
    (remove(numbers, numbers.size().minus(2)), [5, 7], 1 + 8),
  )

  expect round_trip([step], Factory { numbers: [5, 0, 7] })
    == Outcome { state: Factory { numbers: left }, bits }
}

test "removing a job saves each of its values, and its route's size" {
  expect round_trip([remove(state("jobs"), 0)], Factory { jobs: [rush_job] })
    == Outcome { state: Factory {}, bits: 41 }
}

test "an item can be a Bool, a float, a list or an array" {
  start = Factory { flags: [true], levels: [[0.0], [-0.0]], grid: [[5]], pairs: [[1, 3]] }
  (list, bits) = each(
    (state("flags"), 1),
    (state("levels").at(0), 1),
    (state("levels").at(1), 70),
    (state("grid"), 8 + 10),
    (state("pairs"), 8 + 9),
  )

  expect round_trip([remove(list, 0)], start).bits == bits
}

test "a list's index is saved only if the removal may change it" {
  grid = state("grid")
  start = Factory { counter: 1, grid: [[9], [1, 0]] }
  (index, bits) = each((grid.at(1).at(0), 8), (state("counter"), 0), (grid.size().minus(1), 0))
  expect round_trip([remove(grid.at(index), 0)], start)
    == Outcome { state: Factory { counter: 1, grid: [[9], [0]] }, bits: 8 + bits }
}

test "a loop can drain a list" {
  drain = repeat_while(numbers.size().is_above(0), [remove(numbers, the_end)])
  expect round_trip([drain], Factory { numbers: [5, 0, 7] })
    == Outcome { state: Factory {}, bits: 30 }
}

test "a loop on a size is endless if it only writes cells, or changes other lists" {
  step = each(
    set(queue(0).at(0).field("id"), 1),
    remove(queue(1), 0),
    remove(queue(0).at(0).field("route"), 0),
  )
  expect refusal_of<Factory>(repeat_while(queue(0).size().is_above(0), [step]))
    is some(:endless_loop(_))
}

test "a removal counts as changing everything inside its list's items" {
  step = when(queue(1).at(0).field("route").size().equals(0), [remove(state("stations"), the_end)])
  expect round_trip([step], with_queues([[], [3], []])).bits == 2 + 1
}

test "a position that's out of range is a fault, and so is an empty list" {
  position = each(-1, 2, Int.min_value(), Int.max_value())
  expect fault_of([remove(numbers, 0), remove(numbers, position)], Factory { numbers: [5, 0, 7] })
    == Fault.out_of_range("state.numbers")
  expect fault_of([remove(numbers, the_end)], Factory {}) == Fault.out_of_range("state.numbers")
  expect fault_of([remove(queue(position), 0)], with_queues([[1], [2]])) is some(:out_of_range(_))
}

test "only a list in the state can be changed, and only if steps can name all that it holds" {
  expect refusal_of<Factory>(remove(event("route"), 0)) == Refusal.writes_event("event.route")
  name = each("pair", "counter", "memos")
  expect refusal_of<Factory>(remove(state(name), 0)) is some(:wrong_type(list, _))
    and list == "state.{name}"
}

test "a list inside an item that holds text can be changed" {
  start = Factory { memos: [Memo { text: "oil the press", marks: [0] }] }
  expect round_trip([remove(state("memos").at(0).field("marks"), 0)], start).state.memos
    == [Memo { text: "oil the press", marks: [] }]
}

test "a position is an Int or the end, and the end is nothing else" {
  step = each(remove(numbers, true), remove(numbers, the_end.minus(1)), add(numbers.at(the_end), 1))
  expect refusal_of<Factory>(step) is some(:wrong_type(_, _))
}

test "going backward, an impossible position, size or item is a mismatch" {
  jobs = state("jobs")
  expect undo(remove(jobs, 0), Factory {}, tape_of([0, 0, 4])).jobs == [Job { id: 4 }]
  (step, entries): (Step, List<Int>) = each(
    (remove(jobs, 1), [0, 0, 4]),
    (remove(jobs, jobs.size()), [0, 0, 4, -1]),
    (remove(queue(0), the_end), [0, 0, 4]),
    (remove(jobs, 0), [-1, 0, 4]),
    (remove(jobs, 0), [1 << 40, 0, 4]),
    (remove(jobs, 0), [0, 0, -4]),
    (remove(jobs, 0), []),
    (remove(state("levels").at(0), 0), [-1]),
  )

  expect undo(step, Factory {}, tape_of(entries)) fails Mismatch {}
}
