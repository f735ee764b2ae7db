import reversible {
  Expr, Fault, Mismatch, Procedure, Refusal, Step, Tape, add, for_each, repeat_while, sequence, set,
  state, subtract, when,
}
import ./helpers { Outcome, Pick, World, build, fault_of, round_trip, tape_of }

const x = state("x")
const y = state("y")
const items = state("items")

test "a running total saves nothing" {
  steps = [for_each(1, items.size(), i => [add(items.at(i), items.at(i.minus(1)))])]
  outcome = round_trip(steps, World { items: [1, 2, 3, 4] })
  expect outcome == Outcome { state: World { items: [1, 3, 6, 10] }, bits: 0 }
}

test "a range that's empty or backward runs nothing" {
  expect round_trip([for_each(3, each(3, 0), _ => [add(x, 1)])], World {}).state == World {}
}

test "bounds are worked out once, and saved if the body may change them" {
  steps = [for_each(x, y, i => [add(x, i), add(y, 100)])]
  outcome = round_trip(steps, World { x: -1, y: 3 })
  expect outcome.state == World { x: 1, y: 403 } and outcome.bits > 0
}

fn add_repeatedly(amount: Expr, times: Int) -> Step { for_each(0, times, _ => [add(x, amount)]) }

test "an outer counter keeps its meaning inside a helper's loop" {
  steps = [for_each(10, 12, i => [when(i.is_above(0), [add_repeatedly(i, 3)])])]
  expect round_trip(steps, World {}).state.x == 63
}

test "an inner loop's bounds can use the outer counter" {
  steps = [for_each(0, 4, i => [for_each(0, i, j => [add(items.at(j), i)])])]
  expect round_trip(steps, World { items: [0, 0, 0] }).state.items == [6, 5, 3]
}

test "a while loop saves one count, and not a bit for each pass" {
  steps = [repeat_while(x.is_at_least(7), [subtract(x, 7), add(y, 1)])]
  expect round_trip(steps, World { x: 7003 })
    == Outcome { state: World { x: 3, y: 1000 }, bits: 17 }
  expect round_trip(steps, World { x: 3 }).bits == 1
}

test "a loop's writes count for a branch around it" {
  step = each(for_each(0, 1, _ => [add(x, 1)]), repeat_while(x.is_below(1), [add(x, 1)]))
  expect round_trip([when(x.equals(0), [step])], World {}).state.x == 1
}

test "a while loop that could never end is refused" {
  expect build(repeat_while(x.is_above(0), [add(y, 1)])) fails Refusal.endless_loop("(state.x > 0)")
}

test "a fault in a later pass takes back the earlier ones" {
  step = each(
    for_each(0, 5, i => [set(y, i), set(items.at(i), 9)]),
    repeat_while(x.is_below(5), [set(y, x), set(items.at(x), 9), add(x, 1)]),
    repeat_while(items.at(x).is_above(0), [for_each(0, 2, i => [add(y, i)]), add(x, 1)]),
  )

  expect fault_of([step], World { items: [1, 2, 3] }) is some(:out_of_range(_))
}

test "undoing a loop before a later run is a mismatch if that run saved a negative number" {
  climb = Procedure<World, Pick>.new([repeat_while(x.is_below(3), [add(x, 1)])])
  raise = Procedure<World, Pick>.new([set(y, 500)])
  var world = World {}, tape = Tape.new()
  climb.forward(edit world, Pick {}, edit tape)
  raise.forward(edit world, Pick {}, edit tape)
  if each(true, false) {
    expect climb.backward(edit world, Pick {}, edit tape) fails Mismatch {}
  }

  raise.backward(edit world, Pick {}, edit tape)
  climb.backward(edit world, Pick {}, edit tape)
  expect world == World {} and tape.is_empty()
}

// An entry is an i8 because a loop really does undo as many passes as it's told to.
test "a while loop only accepts a tape that a run of it could have left" (entries: [i8; 2]) {
  var tape = tape_of(entries[..each(0..=2)].map(entry => Int(entry)))
  step = each(
    count_down(x),
    sequence([count_down(x), count_down(y)]),
    when(y.equals(each(0, 1)), [count_down(x)], otherwise: [count_down(items.at(0))]),
    for_each(0, 2, i => [count_down(items.at(i))]),
  )

  procedure = Procedure<World, Pick>.new([step])
  given = copy tape
  var world = World { items: [0, 0] }
  procedure.backward(edit world, Pick {}, edit tape) catch Mismatch(_) { return }
  procedure.forward(edit world, Pick {}, edit tape)
  expect tape == given and world == World { items: [0, 0] }
}

fn count_down(number: Expr) -> Step { repeat_while(number.is_above(0), [subtract(number, 1)]) }
