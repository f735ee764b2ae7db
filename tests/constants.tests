// Arithmetic on constants in an index counts as its value, in what's saved and what's refused.

import reversible {
  Expr, Fault, Refusal, Step, add, call, constant, event, for_each, invertible, repeat_while, set,
  state, when,
}
import ./helpers { Outcome, Pick, World, build, fault_of, round_trip }

const items = state("items")
const i = event("i")
const width = constant(8)

fn branch(tested: Expr, written: Expr) -> Step {
  when(items.at(tested).is_above(0), [add(items.at(written), 1)])
}

fn ones() -> World { World { items: List.filled(1000, 1) } }
fn first(values: [Int]) -> Int { values[0] }

test "a choice is only saved if the constants come to the item that's tested" {
  (tested, written, item, bits) = each(
    (i, i.plus(width.plus(1)), 29, 0),
    (i, width.plus(1).plus(i), 29, 0),
    (i, i.minus(width.minus(1)), 13, 0),
    (i, i.plus(width.times(2)), 36, 0),
    (i, i.plus(width.divided_by(2)), 24, 0),
    (i, i.plus(width.remainder(3)), 22, 0),
    (constant(0), width.times(2), 16, 0),
    (i, i.plus(width.minus(8)), 20, 1),
  )

  var world = ones()
  world.items[item] = 2
  expect round_trip([branch(tested, written)], ones(), Pick { i: 20 })
    == Outcome { state: world, bits }
}

test "a loop that only writes a neighbor of what it tests is refused" {
  step = repeat_while(items.at(i).is_above(1), [add(items.at(i.plus(width.plus(1))), 1)])
  expect build(step) fails Refusal.endless_loop(_)
}

test "constants that have no value are only a fault of the run that reaches them" {
  (offset, fault) = each(
    (width.divided_by(0), Fault.division_by_zero),
    (width.remainder(width.minus(8)).times(0), Fault.division_by_zero),
    (width.plus(Int.max_value()).minus(Int.max_value()), Fault.overflow),
    (constant(Int.min_value()).divided_by(-1), Fault.overflow),
  )

  steps = [branch(i, i.plus(offset))]
  expect fault_of(steps, World { items: [1, 1] }) == fault
  expect round_trip(steps, World { items: [0, 1] }).state.items == [0, 1]
}

test "a call is never a constant" {
  expect round_trip([branch(i, i.plus(call(first, [width]).plus(1)))], ones()).bits == 1
}

type Operator = plus | minus | times | divided_by | remainder
type Small = Int where -3 <= it <= 3

data Operation { operator: Operator, number: Small, is_on_the_left: Bool }

// An expression of constants, and its value in plain code.
data Formula { expr: Expr, value: Int }

fn plain(value: Int) -> Formula { Formula { expr: constant(value), value } }

// It's none for a division by zero.
fn joined(a: Formula, operator: Operator, b: Formula) -> Formula? {
  match operator {
    :plus => Formula { expr: a.expr.plus(b.expr), value: a.value + b.value }
    :minus => Formula { expr: a.expr.minus(b.expr), value: a.value - b.value }
    :times => Formula { expr: a.expr.times(b.expr), value: a.value * b.value }
    :divided_by | :remainder if b.value == 0 => none
    :divided_by => Formula { expr: a.expr.divided_by(b.expr), value: a.value / b.value }
    :remainder => Formula { expr: a.expr.remainder(b.expr), value: a.value % b.value }
  }
}

fn reverse_all(edit values: [Int], _operands: [Int]) { values.reverse() }

// Steps whose cost depends on whether two places are one. The numbers are in each part of an index.
fn steps_on(a: Expr, b: Expr) -> List<Step> {
  pairs = [
    (a, b),
    (i.plus(a), b.plus(i)),
    (i.minus(a), i.minus(b)),
    (i.times(a).remainder(7).plus(7), i.times(b).remainder(7).plus(8)),
    (items.at(i.plus(a)), items.at(i.plus(b)).plus(1)),
  ]

  pairs.flat_map(((one, other)) => {
    (tested, written) = (items.at(one), items.at(other))
    [
      when(tested.is_above(0), [add(written, 1)]),
      for_each(0, tested, _ => [add(written, 1)]),
      repeat_while(tested.is_above(1), [add(written, 1)]),
      add(written, tested),
      set(items.at(tested), written),
      invertible([tested, written], [], reverse_all, reverse_all),
    ]
  })
}

fn ending(step: Step) -> Text {
  pick = Pick { i: 500 }
  build(step) catch refusal { return "refused: {refusal}" }
  if fault_of([step], ones(), pick) is some(fault) { return "fault: {fault}" }
  outcome = round_trip([step], ones(), pick)
  "{outcome.bits} bits, and a 2 at {outcome.state.items.find(2) else -1}"
}

test "any arithmetic on constants is saved and refused as its value is" (
  start: Small,
  operations: [Operation; 3],
  is_apart: Bool,
) {
  var formula = plain(start)
  for Operation { operator, number, is_on_the_left } in operations {
    (a, b) = if is_on_the_left { (plain(number), formula) } else { (formula, plain(number)) }
    formula = joined(a, operator, b) else continue
  }

  other = constant(if is_apart { formula.value + 1 } else { formula.value })
  expect steps_on(formula.expr, other).map(ending)
    == steps_on(constant(formula.value), other).map(ending)
}
