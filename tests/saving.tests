// Compares what's saved and refused with brute force. For each pair of places, one that's read and
// one that's written, something should be saved exactly when some event makes them the same cell.

import reversible {
  Expr, Procedure, Step, Tape, add, constant, event, for_each, repeat_while, set, state, when,
}
import ./helpers { Pick, Sample, World, round_trip }

data Bin { low: Int = 0, high: Int = 0, slots: [Int; 3] = [0, 0, 0] }
data Depot { total: Int = 0, bins: List<Bin> = [Bin {}, Bin {}, Bin {}], seen: Int = 0 }

Depot is Sample {
  Event = Pick

  fn usual_event() -> Pick { Pick {} }
  fn float_bits(self) -> List<u64> { [] }
}

const total = state("total")

fn bin(index: Expr) -> Expr { state("bins").at(index) }

fn places() -> List<Expr> {
  (i, j) = (event("i"), event("j"))
  [total] + [constant(0), i, i.plus(1)].flat_map(index => {
    slots = bin(index).field("slots")
    fields = ["low", "high"].map(name => bin(index).field(name))
    fields + [constant(0), constant(1), j, j.plus(1)].map(slot => slots.at(slot))
  })
}

// These are enough to make any two indexes above equal, if they can be.
const picks = [-1, 0, 1].flat_map(i => [-1, 0, 1].map(j => Pick { i, j }))

fn can_be_one_cell(a: Expr, b: Expr) -> Bool { picks.any(pick => is_one_cell(a, b, pick)) }

fn is_one_cell(a: Expr, b: Expr, pick: Pick) -> Bool {
  probe = Procedure<Depot, Pick>.new([add(a, 1), set(state("seen"), b)])
  var depot = Depot {}, tape = Tape.new()
  probe.forward(edit depot, pick, edit tape) catch :out_of_range(_) { return false }
  depot.seen == 1
}

fn bits_saved(step: Step) -> Int { round_trip([step], Depot {}).bits }

// What these numbers take on the tape.
const bits_for_zero = 1
const bits_for_minus_one = 7
const bits_for_one = 8

test "a choice or a bound is saved exactly when the body can write what it reads" {
  read_place = each(places())
  for written in places() {
    body = [add(written, 1)]
    steps = [
      when(read_place.equals(0), body),
      when(read_place.equals(0), [], otherwise: body),
      for_each(read_place, 1, _ => body.list()),
      for_each(0, read_place.plus(1), _ => body.list()),
    ]

    is_needed = can_be_one_cell(written, read_place)
    expect steps.map(bits_saved)
      == if is_needed { [1, 1, bits_for_zero, bits_for_one] } else { [0, 0, 0, 0] }
  }
}

test "a while loop is refused exactly when its body can't write what it reads" {
  read_place = each(places())
  for written in places() {
    steps = [repeat_while(read_place.equals(0), [add(written, 1)])]
    if can_be_one_cell(written, read_place) {
      expect Procedure<Depot, Pick>.new(steps) succeeds
    } else {
      expect Procedure<Depot, Pick>.new(steps) fails :endless_loop(_)
    }
  }
}

test "an addition is refused when built just if it names one place twice, or else by the run" {
  target = each(places())
  for operand in places() {
    if "{target}" == "{operand}" {
      expect Procedure<Depot, Pick>.new([add(target, operand)]) fails :changes_own_operand(_)
      continue
    }

    procedure = Procedure<Depot, Pick>.new([add(operand, 1), add(target, operand)])
    var depot = Depot {}, tape = Tape.new()
    if is_one_cell(target, operand, Pick {}) {
      expect procedure.forward(edit depot, Pick {}, edit tape) fails :changes_own_operand(_)
    } else {
      procedure.forward(edit depot, Pick {}, edit tape)
      expect tape.is_empty()
      procedure.backward(edit depot, Pick {}, edit tape)
    }

    expect depot == Depot {}
  }
}

test "an overwrite saves just those of its indexes that it may move" {
  // The target is a slot, so it may be the one that an index reads, and can't be any other place.
  indexes = [
    (bin(constant(0)).field("slots").at(0), bits_for_zero),
    (bin(constant(0)).field("low"), 0),
    (total, 0),
    (event("i"), 0),
  ]

  (outer, outer_bits) = each(indexes)
  (inner, inner_bits) = each(indexes)
  step = set(bin(outer).field("slots").at(inner), 1)
  expect bits_saved(step) == bits_for_minus_one + outer_bits + inner_bits
}

test "an index differs from itself plus one, whatever it's made of" {
  index = each(
    total.times(2),
    event("i").minus(event("j")),
    bin(event("i")).field("high"),
    state("bins").size().remainder(3),
  )

  condition = bin(index).field("low").equals(0)
  expect bits_saved(when(condition, [add(bin(index.plus(1)).field("low"), 1)])) == 0
  expect bits_saved(when(condition, [add(bin(index.plus(0)).field("low"), 1)])) == 1
}

type Nudge = Int where -2 <= it <= 2
type Shift = plus(Nudge) | minus(Nudge) | added_to(Nudge)

fn shifted(start: Expr, shifts: [Shift]) -> Expr {
  var index = start
  for shift in shifts {
    index = match shift {
      :plus(n) => index.plus(Int(n))
      :minus(n) => index.minus(Int(n))
      :added_to(n) => constant(Int(n)).plus(index)
    }
  }

  index
}

test "an index is one item however its constants are added" (
  reading: [Shift; 3],
  writing: [Shift; 3],
) {
  start = each(constant(6), event("i").plus(6), state("x").plus(6), event("i").times(2).plus(6))
  read_place = state("items").at(shifted(start, reading[..each(0..=3)]))
  written = state("items").at(shifted(start, writing))
  steps = [when(read_place.equals(0), [add(written, 1)]), add(state("y"), read_place)]
  outcome = round_trip(steps, World { items: List.filled(13, 0) })

  // y is 1 just if the branch wrote the item that it read.
  expect outcome.bits == outcome.state.y
}

test "a counter differs from itself plus one, but not from another counter plus one" {
  slots = bin(constant(0)).field("slots")
  own = for_each(1, 2, i => [when(slots.at(i).equals(0), [add(slots.at(i.plus(1)), 1)])])
  other = for_each(1, 2, i => [
    when(slots.at(i).equals(0), [for_each(0, 1, j => [add(slots.at(j.plus(1)), 1)])]),
  ])

  expect bits_saved(own) == 0 and bits_saved(other) == 1
}
