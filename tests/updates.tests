import reversible {
  Fault, Procedure, Refusal, Tape, add, call, event, set, state, subtract, swap, toggle,
}
import ./helpers { Outcome, Pick, World, build, fault_of, round_trip }

const x = state("x")
const y = state("y")
const items = state("items")
const item_i = items.at(event("i"))
const item_j = items.at(event("j"))

test "additions, swaps and toggles save nothing" {
  steps = [add(x, y.times(2)), subtract(y, 10), swap(x, items.at(1)), toggle(state("is_on"))]
  outcome = round_trip(steps, World { x: 1, y: 3, items: [4, 5] })
  expect outcome == Outcome { state: World { x: 5, y: -7, items: [4, 7], is_on: true }, bits: 0 }
}

test "the lowest Int can be subtracted, though it can't be negated" {
  expect round_trip([subtract(x, Int.min_value())], World { x: -1 }).state.x == Int.max_value()
}

test "an addition that overflows is a fault" {
  steps = [set(y, 9), each(add(x, 1), subtract(x, -1))]
  expect fault_of(steps, World { x: Int.max_value() }) == Fault.overflow
}

test "a step that names its target as an operand is refused when it's built" {
  step = each(
    add(x, x),
    subtract(x, y.plus(x)),
    add(x, items.at(x)),
    swap(x, items.at(x)),
    swap(items.at(x), x),
  )
  expect build(step) fails Refusal.changes_own_operand("state.x")
  expect build(add(item_i, item_i)) fails Refusal.changes_own_operand("state.items[event.i]")
}

test "one item can be added to another, but not to itself" {
  start = World { items: [1, 20] }
  outcome = round_trip([add(item_i, item_j)], start, Pick { i: 0, j: 1 })
  expect outcome == Outcome { state: World { items: [21, 20] }, bits: 0 }

  fault = fault_of([set(x, 9), add(item_i, item_j)], start, Pick { i: 1, j: 1 })
  expect fault == Fault.changes_own_operand("state.items[event.i]")
}

test "a step is refused by the run in which it changes its own index" {
  step = add(items.at(items.at(0)), each(1, 100))
  expect fault_of([step], World { items: [1, 0] }) is none
  expect fault_of([step], World { items: [0, 1] })
    == Fault.changes_own_operand("state.items[state.items[0]]")
}

fn share(heads: [Int]) -> Int { 100 / heads[0] }

test "a step that changes what it gave a function is refused, without calling that again" {
  steps = [set(x, 9), subtract(item_i, call(share, [item_j]))]
  start = World { items: [10, 10] }
  expect round_trip(steps, start, Pick { i: 0, j: 1 }).state.items == [0, 10]
  expect fault_of(steps, start, Pick { i: 0, j: 0 })
    == Fault.changes_own_operand("state.items[event.i]")
}

test "an item can be swapped with itself" {
  start = World { items: [1, 2] }
  expect round_trip([swap(item_i, item_j)], start, Pick { i: 1, j: 1 }).state == start
}

test "targets have to be of the right type" {
  expect build(add(state("level"), 0.5)) fails Refusal.wrong_type("state.level", "an Int")
  expect build(swap(x, state("is_on"))) fails Refusal.wrong_type("state.is_on", "an Int")
  expect build(toggle(x)) fails Refusal.wrong_type("state.x", "a Bool")
  expect build(swap(x, event("i"))) fails Refusal.writes_event("event.i")
}

data Doors { is_inner_open: Bool, is_outer_open: Bool } where not (is_inner_open and is_outer_open)

test "undoing a swap keeps a rule that the swap kept" {
  var doors = Doors { is_inner_open: true, is_outer_open: false }, tape = Tape.new()
  procedure = Procedure<Doors, Pick>.new([swap(state("is_inner_open"), state("is_outer_open"))])
  procedure.forward(edit doors, Pick {}, edit tape)
  expect doors.is_outer_open
  procedure.backward(edit doors, Pick {}, edit tape)
  expect doors.is_inner_open
}
