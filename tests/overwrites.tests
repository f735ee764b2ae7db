import reversible { Cells, Fault, Mismatch, Procedure, Refusal, Tape, event, sequence, set, state }
import ./helpers { Outcome, Pick, World, build, fault_of, round_trip, tape_of }

const x = state("x")
const y = state("y")
const items = state("items")

test "an overwrite is undone, whatever it destroyed" (before: Int, after: Int) {
  outcome = round_trip([set(x, after)], World { x: before })
  expect outcome.state == World { x: after } and outcome.bits <= 70
}

test "a small change to a large number saves little" {
  start = World { x: 1_000_000_000_000 }
  expect round_trip([set(x, 1_000_000_000_000)], start).bits == 1
  expect round_trip([set(x, 1_000_000_000_003)], start).bits == 9
}

test "a Bool saves one bit" (before: Bool, after: Bool) {
  outcome = round_trip([set(state("is_on"), after)], World { is_on: before })
  expect outcome == Outcome { state: World { is_on: after }, bits: 1 }
}

test "a float comes back to the last bit" {
  level = state("level")
  start = World { level: each(0.1, -0.0, 1e300, F64.infinity()) }
  expect round_trip([set(level, level.plus(1e17))], start).state.level == start.level + 1e17
}

test "a NaN can be written and overwritten" {
  (before, after) = each((0.0 / 0.0, 1.5), (1.5, 0.0 / 0.0), (-0.0, -(0.0 / 0.0)))
  procedure = Procedure<World, Pick>.new([set(state("level"), after)])
  var world = World { level: before }, tape = Tape.new()
  procedure.forward(edit world, Pick {}, edit tape)
  expect world.level.bits() == after.bits()
  procedure.backward(edit world, Pick {}, edit tape)
  expect world.level.bits() == before.bits() and tape.is_empty()
}

test "steps run in order, and are undone in the opposite order" {
  steps = [set(x, y), sequence([set(y, 5), sequence([]), set(x, x.times(y))])]
  expect round_trip(steps, World { x: 1, y: 2 }).state == World { x: 10, y: 5 }
}

test "an index that the overwrite leaves alone isn't saved" {
  outcome = round_trip([set(items.at(x), 7)], World { x: 1, items: [0, 7] })
  expect outcome.bits == 1
}

test "an overwrite may move its own target" {
  outcome = round_trip([set(items.at(items.at(0)), 2)], World { items: [0, 8, 9] })
  expect outcome.state.items == [2, 8, 9]
}

data Grid { rows: List<List<Int>> }

test "an overwrite that saves two indexes gets each back at its own level" {
  rows = state("rows")
  top = rows.at(0)
  procedure = Procedure<Grid, Pick>.new([set(rows.at(top.at(0)).at(top.at(1)), 9)])
  start = Grid { rows: [[0, 1], [2, 3]] }
  var grid = copy start, tape = Tape.new()
  procedure.forward(edit grid, Pick {}, edit tape)
  expect grid == Grid { rows: [[0, 9], [2, 3]] }
  procedure.backward(edit grid, Pick {}, edit tape)
  expect grid == start and tape.is_empty()
}

test "a run that fails takes back its earlier steps" {
  steps = [set(x, 1), set(y, 2), set(items.at(event("i")), 3)]
  fault = fault_of(steps, World { items: [0] }, Pick { i: each(-1, 1) })
  expect fault == Fault.out_of_range("state.items[event.i]")
}

test "only a cell of the state can be written, and only with its own type" {
  expect build(set(event("i"), 1)) fails Refusal.writes_event("event.i")
  expect build(set(x, true)) fails Refusal.wrong_type("true", "an Int")
  expect build(
    set(each(items, items.size(), x.plus(1), state("label")), 1)
  ) fails Refusal.wrong_type(_, _)
}

test "going back past the first run is a mismatch" {
  var world = World {}, tape = Tape.new()
  procedure = Procedure<World, Pick>.new([set(x, 1)])
  expect procedure.backward(edit world, Pick {}, edit tape) fails Mismatch {}
}

test "going back with an event that finds no such item is a mismatch" {
  var world = World { items: [0] }, tape = Tape.new()
  procedure = Procedure<World, Pick>.new([set(items.at(event("i")), 1)])
  procedure.forward(edit world, Pick { i: 0 }, edit tape)
  expect procedure.backward(edit world, Pick { i: 1 }, edit tape) fails Mismatch {}
}

test "undoing in the wrong order is a mismatch if no float fits what's on the tape" {
  drain = Procedure<World, Pick>.new([set(state("level"), 0.0)])
  var world = World { level: 1.0 }, tape = Tape.new()
  drain.forward(edit world, Pick {}, edit tape)
  Procedure<World, Pick>.new([set(x, 1)]).forward(edit world, Pick {}, edit tape)
  expect drain.backward(edit world, Pick {}, edit tape) fails Mismatch {}
}

test "going back on any tape is a mismatch, or gives a state that would have left that tape" (
  entries: [Int; 2],
  number: Int,
  is_on: Bool,
  level: F64,
) {
  var tape = tape_of(entries[..each(0..=2)])
  step = each(set(x, number), set(state("is_on"), is_on), set(state("level"), level))
  procedure = Procedure<World, Pick>.new([step])
  given = copy tape
  var world = World { x: number, is_on, level }
  procedure.backward(edit world, Pick {}, edit tape) catch Mismatch(_) { return }
  procedure.forward(edit world, Pick {}, edit tape)
  expect tape == given
}

data Span { low: Int, high: Int } where low <= high

test "undoing a run, or taking back one that fails, keeps a rule that the run kept" {
  (low, high) = (state("low"), state("high"))
  steps = [set(high, 20), set(low, 10), set(high, high.divided_by(event("i")))]
  procedure = Procedure<Span, Pick>.new(steps)
  start = Span { low: 0, high: 1 }
  var span = copy start, tape = Tape.new()
  expect procedure.forward(edit span, Pick { i: 0 }, edit tape) fails Fault.division_by_zero
  expect span == start

  procedure.forward(edit span, Pick { i: 2 }, edit tape)
  expect span == Span { low: 10, high: 10 }
  procedure.backward(edit span, Pick { i: 2 }, edit tape)
  expect span == start and tape.is_empty()
}

type Safe { code: Int }

Safe is Cells { may read, edit }

test "a record can lend its private fields" {
  var safe = Safe { code: 1234 }, tape = Tape.new()
  procedure = Procedure<Safe, Pick>.new([set(state("code"), event("i"))])
  procedure.forward(edit safe, Pick { i: 7 }, edit tape)
  expect safe.code == 7
  procedure.backward(edit safe, Pick { i: 7 }, edit tape)
  expect safe.code == 1234
}
