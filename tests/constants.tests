// Arithmetic on constants in an index counts as its value, in what's saved and what's refused.

import reversible {
  Expr, Fault, Refusal, Step, add, call, constant, event, repeat_while, state, when,
}
import ./helpers { Outcome, Pick, World, build, fault_of, round_trip }

const items = state("items")
const i = event("i")
const width = constant(8)

fn branch(tested: Expr, written: Expr) -> Step {
  when(items.at(tested).is_above(0), [add(items.at(written), 1)])
}

fn ones() -> World { World { items: List.filled(1000, 1) } }
fn first(values: [Int]) -> Int { values[0] }

test "a choice is only saved if the constants come to the item that's tested" {
  (tested, written, item, bits) = each(
    (i, i.plus(width.plus(1)), 29, 0),
    (i, width.plus(1).plus(i), 29, 0),
    (i, i.minus(width.minus(1)), 13, 0),
    (i, i.plus(width.times(2)), 36, 0),
    (i, i.plus(width.divided_by(2)), 24, 0),
    (i, i.plus(width.remainder(3)), 22, 0),
    (constant(0), width.times(2), 16, 0),
    (i, i.plus(width.minus(8)), 20, 1),
  )

  var world = ones()
  world.items[item] = 2
  expect round_trip([branch(tested, written)], ones(), Pick { i: 20 }) == Outcome { world, bits }
}

test "a loop that only writes a neighbor of what it tests is refused" {
  step = repeat_while(items.at(i).is_above(1), [add(items.at(i.plus(width.plus(1))), 1)])
  expect build(step) fails Refusal.endless_loop(_)
}

test "constants that have no value are only a fault of the run that reaches them" {
  (offset, fault) = each(
    (width.divided_by(0), Fault.division_by_zero),
    (width.remainder(width.minus(8)).times(0), Fault.division_by_zero),
    (width.plus(Int.max_value()).minus(Int.max_value()), Fault.overflow),
    (constant(Int.min_value()).divided_by(-1), Fault.overflow),
  )

  steps = [branch(i, i.plus(offset))]
  expect fault_of(steps, World { items: [1, 1] }) == fault
  expect round_trip(steps, World { items: [0, 1] }).world.items == [0, 1]
}

test "a call is never a constant" {
  expect round_trip([branch(i, i.plus(call(first, [width]).plus(1)))], ones()).bits == 1
}
