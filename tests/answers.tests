// Whole answers as a user sees them, down to the words of each message.

import reversible {
  Expr, Fault, add, call, constant, event, insert, invertible, record, repeat_while, set, state,
  the_end,
}
import ./helpers { Outcome, Pick, Sample, fault_of, refusal_of, round_trip }

data Span { low: Int, high: Int } where low <= high
data Chart { n: Int = 0, items: List<Int> = [], spans: List<Span> = [] }

Chart is Sample {
  Event = Pick

  fn usual_event() -> Pick { Pick {} }
  fn float_bits(self) -> List<u64> { [] }
}

const n = state("n")
const items = state("items")
const spans = state("spans")

fn printed(fault: Fault?) -> Text? { "{try fault}" }
fn span(high: Expr, low: Expr) -> Expr { record([("high", high), ("low", low)]) }

fn total(values: [Int]) -> Int { values.sum() }
fn flip(edit values: [Int], _operands: [Int]) { values.reverse() }
fn halve(edit values: [Int], _operands: [Int]) { values[0] /= 2 }
fn double(edit values: [Int], _operands: [Int]) { values[0] *= 2 }

test "an operand may read its own target, so long as its value stays the same" {
  steps = [add(items.at(event("i")), items.at(event("j")).divided_by(10))]
  expect round_trip(steps, Chart { items: [15] })
    == Outcome { state: Chart { items: [16] }, bits: 0 }
  expect printed(fault_of(steps, Chart { items: [19] }))
    == "an invertible step on state.items[event.i] changes its own operand"
}

test "an insertion works out its position, and then its fields as their type declares them" {
  undefined = constant(1).divided_by(0)
  item = span(high: undefined, low: constant(Int.max_value()).plus(1))
  expect printed(fault_of([insert(spans, the_end, item)], Chart {}))
    == "a result doesn't fit in an Int"
  expect printed(fault_of([insert(spans, undefined, item)], Chart {}))
    == "an Int is divided by zero"
}

test "a wide step can't change a call's arguments, even if it keeps their sum" {
  half = 4000
  summed = List.filled_by(half, k => items.at(event("i").plus(k)))
  steps = [invertible(List.filled_by(half, k => items.at(k)), [call(total, summed)], flip, flip)]
  start = Chart { items: List.filled_by(2 * half, k => k) }
  flipped = Chart { items: start.items[..half].reversed() + start.items[half..] }
  expect round_trip(steps, start, Pick { i: half }) == Outcome { state: flipped, bits: 0 }
  expect fault_of(steps, start, Pick { i: 0 }) is some(:changes_own_operand(_))
}

test "a fault names its place" {
  (step, message) = each(
    (add(items.at(constant(8).plus(1)), 1), "an index is out of range in state.items[9]"),
    (
      insert(spans, the_end, span(high: constant(1), low: constant(2))),
      "a new record for state.spans breaks its own rule",
    ),
    (
      invertible([n], [], halve, double),
      "the backward function of a step on state.n doesn't undo its forward one",
    ),
  )

  expect printed(fault_of([step], Chart { n: 7 })) == message
}

test "a refusal names its expression" {
  (step, message) = each(
    (set(event("i"), 1), "event.i is part of the event, which can only be read"),
    (repeat_while(n.is_above(0), []), "nothing in a loop can change its condition, (state.n > 0)"),
    (add(n, n), "an invertible step on state.n changes its own operand"),
  )

  expect refusal_of<Chart>(step) is some(refusal) and "{refusal}" == message
}

test "a procedure with no steps changes nothing and saves nothing" {
  expect round_trip([], Chart { items: [3] }) == Outcome { state: Chart { items: [3] }, bits: 0 }
}
