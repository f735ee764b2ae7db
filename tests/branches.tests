import reversible {
  Expr, Fault, Refusal, add, call, constant, event, set, state, subtract, swap, toggle, when,
}
import ./helpers { Outcome, Pick, World, build, fault_of, round_trip }

const x = state("x")
const y = state("y")
const is_on = state("is_on")
const items = state("items")

test "a choice isn't saved if the branch leaves its condition alone" {
  steps = [when(x.is_above(0), [add(y, x)], otherwise: [toggle(is_on)])]
  expect round_trip(steps, World { x: 5 }) == Outcome { state: World { x: 5, y: 5 }, bits: 0 }
  expect round_trip(steps, World {}) == Outcome { state: World { is_on: true }, bits: 0 }
}

test "a choice is saved if either side may change the condition" {
  step = each(when(x.is_above(0), [subtract(x, 1)]), when(x.is_at_most(0), [], [subtract(x, 1)]))

  // Both runs end with the same state, so only the tape can tell them apart.
  expect round_trip([step], World { x: each(0, 1) }) == Outcome { state: World {}, bits: 1 }
}

test "a write in an inner branch counts for the outer one" {
  steps = [when(x.equals(0), [when(is_on, [swap(y, x)])])]
  expect round_trip(steps, World { y: 3, is_on: true }).bits == 1
}

test "steps before and after a branch don't make it save" {
  steps = [add(x, 1), when(x.equals(1), [add(y, 1)]), add(x, 1)]
  expect round_trip(steps, World {}) == Outcome { state: World { x: 2, y: 1 }, bits: 0 }
}

test "a condition on the event or on a list's size is never saved" {
  condition = each(event("i").equals(0), items.size().is_above(0))
  expect round_trip([when(condition, [add(items.at(0), 1)])], World { items: [0] }).bits == 0
}

test "a condition on an item is saved only if that item or its index may change" {
  (written, bits) =
    each((items.at(x), 1), (items.at(y), 1), (x, 1), (items.at(x.plus(1)), 0), (y, 0))

  steps = [when(items.at(x).equals(0), [add(written, 1)])]
  expect round_trip(steps, World { items: [0, 5] }).bits == bits
}

test "a choice on the top of a stack isn't saved for a write to the item below it" {
  top = items.size().minus(1)
  steps = [when(items.at(top).equals(0), [add(items.at(top.minus(1)), 1)])]
  outcome = round_trip(steps, World { items: [0, 0] })
  expect outcome == Outcome { state: World { items: [1, 0] }, bits: 0 }
}

test "a neighbor's index doesn't hide a write, once the index has moved" {
  steps = [when(items.at(x).equals(0), [subtract(x, 1), add(items.at(x.plus(1)), 1), add(x, 1)])]
  expect round_trip(steps, World { x: 1, items: [0, 0] }).state.items == [0, 1]
}

test "a fault inside a branch takes back what came before it" {
  steps = [set(y, 1), when(x.equals(0), [set(x, 7), add(items.at(x), 1)])]
  expect fault_of(steps, World {}) == Fault.out_of_range("state.items[state.x]")
}

expect build(when(x, [])) fails Refusal.wrong_type("state.x", "a Bool")

// Each of these is sometimes in range, for the events below.
fn places() -> List<Expr> {
  i = event("i")
  indexes = [constant(0), constant(1), i, i.plus(1), constant(1).plus(i), i.minus(1), event("j")]
  [x, y] + indexes.map(index => items.at(index))
}

test "a choice is saved exactly when some event lets the branch change what it read" {
  condition = each(places()).equals(0)
  step = add(each(places()), 1)
  start = World { items: [0, 0, 0] }
  var can_change = false, bits = Set<Int>()
  for i in -1..3 {
    for j in 0..3 {
      branch = when(condition, [step])
      if fault_of([branch], start, Pick { i, j }) is not none { continue }
      bits.add(round_trip([branch], start, Pick { i, j }).bits)
      still_holds = round_trip([step, set(is_on, condition)], start, Pick { i, j }).state.is_on
      if not still_holds { can_change = true }
    }
  }

  expect bits.keys() == [if can_change { 1 } else { 0 }]
}

fn one_if_positive(_values: [Int], zero: F64) -> Int {
  if 1.0 / zero > 0.0 { 1 } else { 0 }
}

test "functions that compare equal aren't trusted to give the same index" {
  read_index = call(one_if_positive(_, 0.0), [])
  written_index = call(one_if_positive(_, -0.0), []).plus(1)
  steps = [when(items.at(read_index).equals(0), [add(items.at(written_index), 1)])]
  expect round_trip(steps, World { items: [0, 0] }).state.items == [0, 1]
}
