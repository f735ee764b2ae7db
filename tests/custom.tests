import reversible { Expr, Fault, Refusal, Step, call, event, invertible, set, state }
import ./helpers { Outcome, Pick, World, build, fault_of, round_trip }

const x = state("x")
const y = state("y")
const items = state("items")

// Moves a point of a lattice, as (x, y) to (y, x + y * k).
fn shear(edit point: [Int], operands: [Int]) {
  point[0] += point[1] * operands[0]
  point.swap(0, 1)
}

fn unshear(edit point: [Int], operands: [Int]) {
  point.swap(0, 1)
  point[0] -= point[1] * operands[0]
}

fn sheared(a: Expr, b: Expr, k: Expr) -> Step { invertible([a, b], [k], shear, unshear) }

fn halve(edit values: [Int], _operands: [Int]) { values[0] /= 2 }
fn double(edit values: [Int], _operands: [Int]) { values[0] *= 2 }
fn first(values: [Int]) -> Int { values[0] }

test "a custom step saves nothing" {
  outcome = round_trip([sheared(x, y, event("i"))], World { x: 1, y: 2 }, Pick { i: 10 })
  expect outcome == Outcome { state: World { x: 2, y: 21 }, bits: 0 }
}

test "a custom step that names a target twice, or as an operand, is refused when it's built" {
  step = each(sheared(x, y, x), sheared(y, x, call(first, [x])), sheared(x, x, y))
  expect build(step) fails Refusal.changes_own_operand("state.x")
}

test "a custom step is refused by the run in which its places turn out to be the same" {
  item_i = items.at(event("i"))
  item_j = items.at(event("j"))
  start = World { x: 2, y: 2, items: [3, 4] }
  step = each(sheared(item_i, item_j, x), sheared(item_i, y, item_j))
  expect round_trip([step], start, Pick { i: 0, j: 1 }).bits == 0
  expect fault_of([step], start, Pick { i: 1, j: 1 }) is some(:changes_own_operand(_))
}

fn add_to_each(edit values: [Int], operands: [Int]) {
  for edit value in values { value += operands[0] }
}

fn subtract_from_each(edit values: [Int], operands: [Int]) {
  for edit value in values { value -= operands[0] }
}

test "two targets can't be one cell, even if their results agree or nothing changes" {
  targets = [items.at(event("i")), items.at(event("j"))]
  step = invertible(targets, [x], add_to_each, subtract_from_each)
  start = World { x: each(1, 0), items: [0, 0, 0] }
  expect round_trip([step], start, Pick { i: 0, j: 1 }).state.items == [start.x, start.x, 0]
  expect fault_of([set(y, 5), step], start, Pick { i: 0, j: 0 })
    == Fault.changes_own_operand("state.items[event.i] and state.items[event.j]")
}

test "a step with many targets is refused exactly when two of them are one cell" {
  (i, j) = (each(0..3), each(0..3))
  targets = [items.at(event("i")), y, items.at(2), items.at(event("j"))]
  step = invertible(targets, [x], add_to_each, subtract_from_each)
  fault = fault_of([step], World { x: 1, items: [0, 0, 0] }, Pick { i, j })
  if i == j or i == 2 or j == 2 {
    expect fault is some(:changes_own_operand(_))
  } else {
    expect fault is none
  }
}

test "a run is refused if the backward function wouldn't undo it" {
  steps = [set(y, 1), invertible([x], [], halve, double)]
  expect round_trip(steps, World { x: 6 }).state.x == 3
  expect fault_of(steps, World { x: 7 }) == Fault.not_inverse("state.x")
}

test "a custom step is for Ints" {
  expect build(sheared(x, state("is_on"), y)) fails Refusal.wrong_type("state.is_on", "an Int")
  expect build(sheared(x, y, state("level"))) fails Refusal.wrong_type("state.level", "an Int")
}
