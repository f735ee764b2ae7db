// Swaps of two whole records.

import reversible {
  Fault, Mismatch, Procedure, Refusal, Tape, call, constant, event, for_each, set, state, swap,
  when,
}
import ./helpers { Outcome, Sample, fault_of, refusal_of, round_trip }

data Job { id: Int, is_urgent: Bool = false, route: List<Int> = [] }
data Chore { id: Int = 0, is_urgent: Bool = false, route: List<Int> = [] }
data Press { running: Job }
data Reading { count: Int = 0, level: F64 = 0.0 }
data Memo { text: Text }

const first = Job { id: 1, route: [4] }
const second = Job { id: 2, is_urgent: true }
const third = Job { id: 3, route: [6, 0, 7] }
const ninth = Job { id: 9, route: [5, 5] }

data Shop {
  count: Int = 0,
  queue: List<Job> = [first, second, third],
  done: List<Job> = [],
  machine: Press = Press { running: ninth },
  chore: Chore = Chore {},
  morning: Reading = Reading {},
  evening: Reading = Reading {},
  readings: [Reading; 2] = [Reading {}, Reading {}],
  memos: List<Memo> = [],
}

data Order { i: Int = 0, j: Int = 0, job: Job = first }

Shop is Sample {
  Event = Order

  fn usual_event() -> Order { Order {} }

  fn float_bits(self) -> List<u64> {
    ([@morning, @evening].list() + @readings).map(reading => reading.level.bits())
  }
}

const count = state("count")
const queue = state("queue")
const running = state("machine").field("running")
const job_i = queue.at(event("i"))
const job_j = queue.at(event("j"))

test "two jobs of a queue change places, with their routes" {
  order = each(Order { i: 0, j: 2 }, Order { i: 2, j: 0 })
  expect round_trip([swap(job_i, job_j)], Shop {}, order)
    == Outcome { state: Shop { queue: [third, second, first] }, bits: 0 }
}

test "a job that's swapped with itself stays as it is" {
  step = each(swap(job_i, job_j), swap(job_i, job_i), swap(running, running))
  expect round_trip([step], Shop {}, Order { i: 1, j: 1 }) == Outcome { state: Shop {}, bits: 0 }
}

test "an index that's out of range is a fault" {
  (i, j, place) = each((0, 3, "j"), (-1, 0, "i"), (3, 3, "i"))
  expect fault_of([swap(job_i, job_j)], Shop {}, Order { i, j })
    == Fault.out_of_range("state.queue[event.{place}]")

  var shop = Shop {}, tape = Tape.new()
  expect Procedure<Shop, Order>.new([swap(job_i, job_j)])
    .backward(edit shop, Order { i, j }, edit tape) fails Mismatch {}
  expect shop == Shop {}
}

test "a field changes places with an item" {
  step = each(swap(running, queue.at(1)), swap(queue.at(1), running))
  shop = Shop { queue: [first, ninth, third], machine: Press { running: second } }
  expect round_trip([step], Shop {}) == Outcome { state: shop, bits: 0 }
}

test "a zero keeps its sign, in two fields or in an array" {
  (low, high) = (Reading { count: 1, level: -0.0 }, Reading { count: 2, level: 2.5 })
  (step, start, expected) = each(
    (
      swap(state("morning"), state("evening")),
      Shop { morning: low, evening: high },
      Shop { morning: high, evening: low },
    ),
    (
      swap(state("readings").at(0), state("readings").at(1)),
      Shop { readings: [low, high] },
      Shop { readings: [high, low] },
    ),
  )
  outcome = round_trip([step], start)
  expect outcome == Outcome { state: expected, bits: 0 }
  expect outcome.state.float_bits() == expected.float_bits()
}

test "a counted loop reverses a queue" {
  fourth = Job { id: 4, is_urgent: true, route: [8, 9] }
  end = each(constant(2), queue.size().divided_by(2))
  step = for_each(0, end, i => [swap(queue.at(i), queue.at(constant(3).minus(i)))])
  expect round_trip([step], Shop { queue: [first, second, third, fourth] })
    == Outcome { state: Shop { queue: [fourth, third, second, first] }, bits: 0 }
}

test "a swap is taken back when a later step fails" {
  steps = [swap(queue.at(0), queue.at(2)), set(count, count.divided_by(0))]
  expect fault_of(steps, Shop {}) == Fault.division_by_zero
}

test "two types, a text, or bare lists and arrays are refused" {
  (a, b, culprit) = each(
    (job_i, count, "state.count"),
    (count, job_i, "state.queue[event.i]"),
    (job_i, state("chore"), "state.chore"),
    (job_i, queue, "state.queue"),
    (job_i, constant(1), "1"),
    (state("memos").at(0), state("memos").at(1), "state.memos[0]"),
    (queue, state("done"), "state.queue"),
    (state("readings"), state("readings"), "state.readings"),
  )
  expect refusal_of<Shop>(swap(a, b)) is some(:wrong_type(place, _)) and place == culprit
}

test "the event's job can't be swapped, and no job can be overwritten" {
  step = each(swap(job_i, event("job")), swap(event("job"), job_i))
  expect refusal_of<Shop>(step) == Refusal.writes_event("event.job")
  expect refusal_of<Shop>(set(running, job_i)) is some(:wrong_type("state.machine.running", _))
}

test "a choice is saved only if it may read something inside one of the records" {
  (number, bits) = each(
    (running.field("id"), 1),
    (queue.at(0).field("route").size(), 1),
    (job_i.field("route").at(0), 1),
    (queue.at(1).field("id"), 0),
    (queue.size(), 0),
  )
  outcome = round_trip([when(number.is_above(0), [swap(running, queue.at(0))])], Shop {})
  expect outcome.state.machine.running == first and outcome.bits == bits
}

fn only_for_one(ids: [Int]) -> Int {
  if ids[0] == 1 { 1 } else { panic("called with {ids}, which the handler doesn't do") }
}

test "a swap is refused by the run in which it changes its own index" {
  id = job_j.field("id")
  index = each(id, call(only_for_one, [id]), job_j.field("route").at(0).minus(3))
  step = swap(job_i, queue.at(index))
  expect round_trip([step], Shop {}, Order { i: 2 })
    == Outcome { state: Shop { queue: [first, third, second] }, bits: 0 }
  expect fault_of([set(count, 5), step], Shop {}, Order { i: 0 }) is some(:changes_own_operand(_))
}

test "an index can read one of the records, if the other gives the same index" {
  step = swap(running, queue.at(running.field("id").remainder(3).plus(event("i"))))
  expect round_trip([step], Shop {}, Order { i: 2 }).state.machine.running == third
  expect fault_of([step], Shop {}, Order { i: 0 }) is some(:changes_own_operand(_))
}
