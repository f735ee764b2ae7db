// A user's function may panic on arguments that their handler never gives it. So the functions here
// panic on any but their own, and the steps are drawn so that they often write what those came
// from.

import random { Rng }
import reversible { Expr, Fault, Refusal, add, call, constant, state, swap }
import ./helpers { World, fault_of, round_trip }

const item_count = 3

fn only_for(given: [Int], expected: [Int; 2], answer: Int) -> Int {
  if given != expected[..] { panic("called with {given}, which the handler doesn't do") }
  answer
}

// An expression, and its value before the step, which is always an index of the items.
data Known { expression: Expr, value: Int }

fn random_known(edit rng: Rng, items: [Int], depth: Int) -> Known {
  value = rng.below(item_count)
  if depth == 0 { return Known { expression: constant(value), value } }

  (a, b) =
    (random_known(edit rng, items, depth - 1), random_known(edit rng, items, rng.below(depth)))
  match rng.below(4) {
    0 | 1 => Known { expression: item_at(a), value: items[a.value] }
    2 => Known {
      expression: a.expression.plus(b.expression).remainder(item_count),
      value: (a.value + b.value) % item_count,
    }
    else => Known {
      expression: call(only_for(_, [a.value, b.value], value), [a.expression, b.expression]),
      value,
    }
  }
}

fn item_at(index: Known) -> Expr { state("items").at(index.expression) }

test "a function only gets the arguments that plain code would give it" (seed: Int) {
  var rng = random.new(seed)
  items = List.filled_by(item_count, _ => rng.below(item_count))
  (a, b) = (random_known(edit rng, items, rng.below(4)), random_known(edit rng, items, 3))

  var added = copy items, swapped = copy items
  added[a.value] += b.value
  swapped.swap(a.value, b.value)
  (step, expected) =
    each((add(item_at(a), b.expression), added), (swap(item_at(a), item_at(b)), swapped))

  fault = fault_of([step], World { items }) catch Refusal.changes_own_operand(_) { return }
  if fault is none {
    expect round_trip([step], World { items }).state.items == expected
  } else {
    expect fault is some(:changes_own_operand(_)) and expected != items
  }
}
