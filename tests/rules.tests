// Steps with several targets, on records whose `where` would be false halfway through one.

import reversible {
  Expr, Fault, Mismatch, Procedure, Tape, Value, add, event, insert, invertible, move, remove,
  state, swap, the_end,
}
import sim
import tasks
import ./helpers { Pick }

data Tour { stops: List<Int>, x: Int = 0 } where stops.sum() == 6

const first_tour = Tour { stops: [2, 0, 3, 1] }

fn stop(index: any Value) -> Expr { state("stops").at(index) }

test "items of a list with a fixed total can be swapped" {
  (pick, expected) = each((Pick { i: 0, j: 3 }, [1, 0, 3, 2]), (Pick { i: 2, j: 2 }, [2, 0, 3, 1]))
  procedure = Procedure<Tour, Pick>.new([swap(stop(event("i")), stop(event("j")))])
  var tour = first_tour, tape = Tape.new()
  procedure.forward(edit tour, pick, edit tape)
  expect tour.stops == expected and tape.is_empty()
  procedure.backward(edit tour, pick, edit tape)
  expect tour == first_tour and tape.is_empty()
}

test "such a swap is taken back when a later step fails" {
  steps = [swap(stop(0), stop(3)), add(state("x"), event("i").divided_by(event("j")))]
  procedure = Procedure<Tour, Pick>.new(steps)
  var tour = first_tour, tape = Tape.new()
  expect procedure.forward(edit tour, Pick { i: 1, j: 0 }, edit tape) fails Fault.division_by_zero
  expect tour == first_tour and tape.is_empty()
}

test "such a swap is taken back when it changes its own index" {
  procedure = Procedure<Tour, Pick>.new([swap(stop(event("i")), stop(stop(0)))])
  var tour = first_tour, tape = Tape.new()
  expect procedure.forward(edit tour, Pick { i: 0 }, edit tape) fails Fault.changes_own_operand(_)
  expect tour == first_tour and tape.is_empty()
}

test "a step whose finished result breaks the rule still panics" {
  sim.allow_panics(1)
  step = each(
    swap(stop(0), state("x")),
    invertible([stop(0), stop(3)], [], negate, negate),
    insert(state("stops"), 0, 1),
    remove(state("stops"), 0),
  )
  procedure = Procedure<Tour, Pick>.new([step])
  expect tasks.isolated(() => {
    var tour = first_tour, tape = Tape.new()
    procedure.forward(edit tour, Pick {}, edit tape)
  }) fails tasks.StopReport { reason: :panic, .. }
}

fn negate(edit values: [Int], _operands: [Int]) {
  for edit value in values { value = -value }
}

data Shares { parts: [Int; 2] } where parts[0] + parts[1] == 100

test "items of an array with a fixed total can be swapped" {
  procedure = Procedure<Shares, Pick>.new([swap(state("parts").at(0), state("parts").at(1))])
  var shares = Shares { parts: [30, 70] }, tape = Tape.new()
  procedure.forward(edit shares, Pick {}, edit tape)
  expect shares.parts == [70, 30] and tape.is_empty()
  procedure.backward(edit shares, Pick {}, edit tape)
  expect shares.parts == [30, 70] and tape.is_empty()
}

data Units { free: Int, busy: Int }
data Pool { units: Units } where units.free + units.busy == 10
data Depot { pools: List<Pool> }
data Request { pool: Int, amount: Int }

fn pool(free: Int, busy: Int) -> Pool { Pool { units: Units { free, busy } } }

fn occupy(edit units: [Int], amounts: [Int]) {
  units[0] -= amounts[0]
  units[1] += amounts[0]
}

fn release(edit units: [Int], amounts: [Int]) { occupy(edit units, [-amounts[0]]) }

test "a custom step can move units between two cells with a fixed total" {
  units = state("pools").at(event("pool")).field("units")
  step = invertible([units.field("free"), units.field("busy")], [event("amount")], occupy, release)
  procedure = Procedure<Depot, Request>.new([step])
  request = Request { pool: 1, amount: 3 }
  var depot = Depot { pools: [pool(10, 0), pool(6, 4)] }, tape = Tape.new()
  procedure.forward(edit depot, request, edit tape)
  expect depot.pools == [pool(10, 0), pool(3, 7)] and tape.is_empty()
  procedure.backward(edit depot, request, edit tape)
  expect depot.pools == [pool(10, 0), pool(6, 4)] and tape.is_empty()
}

test "an item of a list with a fixed total can be moved" {
  procedure =
    Procedure<Tour, Pick>.new([move(state("stops"), event("i"), state("stops"), event("j"))])
  var tour = first_tour, tape = Tape.new()
  procedure.forward(edit tour, Pick { i: 0, j: 2 }, edit tape)
  expect tour.stops == [0, 3, 2, 1] and tape.is_empty()
  procedure.backward(edit tour, Pick { i: 0, j: 2 }, edit tape)
  expect tour == first_tour and tape.is_empty()

  expect procedure.forward(edit tour, Pick { i: 0, j: 4 }, edit tape) fails Fault.out_of_range(_)
  expect procedure.backward(edit tour, Pick { i: 4, j: 0 }, edit tape) fails Mismatch {}
  expect tour == first_tour and tape.is_empty()
}

data Lanes { main: List<Int>, sides: [List<Int>; 2], spares: List<List<Int>> }
data Yard { lanes: Lanes } where lanes.all().join([]).sorted() == [0, 1, 2, 3, 4]
data Harbor { yards: List<[Yard; 1]> }

fn Lanes.all(self) -> List<List<Int>> { [@main, @sides[0], @sides[1], @spares[0], @spares[1]] }

fn lane(yard: Expr, number: Int) -> Expr {
  lanes = state("yards").at(yard).at(0).field("lanes")
  match number {
    0 => lanes.field("main")
    1 | 2 => lanes.field("sides").at(number - 1)
    else => lanes.field("spares").at(number - 3)
  }
}

test "no record sees a move half done, if one of its fields holds both lists" {
  (from, to) = (each(0..5), each(0..5))
  start = Harbor {
    yards: [[Yard { lanes: Lanes { main: [0], sides: [[1], [2]], spares: [[3], [4]] } }]],
  }

  // Only a run can tell that they're in the same yard.
  step = move(lane(event("i"), from), 0, lane(event("j"), to), the_end)
  procedure = Procedure<Harbor, Pick>.new([step])
  var harbor = copy start, tape = Tape.new()
  procedure.forward(edit harbor, Pick {}, edit tape)
  expect harbor.yards[0][0].lanes.all()[to].last() == from
  procedure.backward(edit harbor, Pick {}, edit tape)
  expect harbor == start

  failing = Procedure<Harbor, Pick>.new([step, remove(lane(event("i").plus(1), from), 0)])
  expect failing.forward(edit harbor, Pick {}, edit tape) fails Fault.out_of_range(_)
  expect harbor == start and tape.is_empty()
}

data Crew { on_duty: List<Int>, resting: List<Int> } where not on_duty.is_empty()

test "a move to a bad position is a fault, even if taking its item would break a rule" {
  procedure = Procedure<Crew, Pick>.new([move(state("on_duty"), 0, state("resting"), 1)])
  var crew = Crew { on_duty: [1], resting: [] }, tape = Tape.new()
  expect procedure.forward(edit crew, Pick {}, edit tape) fails Fault.out_of_range("state.resting")
  expect crew == Crew { on_duty: [1], resting: [] }
}

// Neither rule would hold halfway through swapping two bookings field by field.
data Booking { start: Int, end: Int } where end == start + 1
data Diary { next: Booking, days: [List<Booking>; 2], spares: [Booking; 2] }
data Desk { diary: Diary } where diary.starts().sorted() == [0, 1, 2, 3, 4, 5]
data Office { desks: List<[Desk; 1]> }

fn Diary.starts(self) -> List<Int> {
  ([@next].list() + @days[0] + @days[1] + @spares).map(booking => booking.start)
}

fn office(starts: [Int]) -> Office {
  all = starts.map(start => Booking { start, end: start + 1 })
  diary = Diary { next: all[0], days: [[all[1], all[2]], [all[3]]], spares: [all[4], all[5]] }
  Office { desks: [[Desk { diary }]] }
}

fn booking(desk: Expr, number: Int) -> Expr {
  diary = state("desks").at(desk).at(0).field("diary")
  match number {
    0 => diary.field("next")
    1..=3 => diary.field("days").at(number / 3).at((number - 1) % 2)
    else => diary.field("spares").at(number - 4)
  }
}

test "no record sees a swap of records half done, if one of its fields holds both" {
  (a, b) = (each(0..6), each(0..6))
  before = [0, 1, 2, 3, 4, 5]
  var after = copy before
  after.swap(a, b)

  // Only a run can tell that they're at the same desk.
  step = swap(booking(event("i"), a), booking(event("j"), b))
  procedure = Procedure<Office, Pick>.new([step])
  var changed = office(before), tape = Tape.new()
  procedure.forward(edit changed, Pick {}, edit tape)
  expect changed == office(after) and tape.is_empty()
  procedure.backward(edit changed, Pick {}, edit tape)
  expect changed == office(before)

  beyond = booking(event("i").plus(1), 0)
  failing = Procedure<Office, Pick>.new([step, swap(beyond, beyond)])
  expect failing.forward(edit changed, Pick {}, edit tape) fails Fault.out_of_range(_)
  expect changed == office(before) and tape.is_empty()
}

data Door { is_open: Bool }
data Airlock { inner: Door, outer: Door } where not (inner.is_open and outer.is_open)

test "undoing a swap of records keeps a rule that the swap kept" {
  start = Airlock { inner: Door { is_open: true }, outer: Door { is_open: false } }
  procedure = Procedure<Airlock, Pick>.new([swap(state("inner"), state("outer"))])
  var airlock = copy start, tape = Tape.new()
  procedure.forward(edit airlock, Pick {}, edit tape)
  expect airlock.outer.is_open
  procedure.backward(edit airlock, Pick {}, edit tape)
  expect airlock == start
}
