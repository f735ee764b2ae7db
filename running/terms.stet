// Expressions whose names and types have been checked, and how to work out their values.

import ../cells { Cells }
import ../planning/syntax { Operator, Root }
import ../problems { Fault }
import ../specs/meaning { View, are_in_scope, is_in_scope, value_of, values_of }
import ../state/words { Kind, from_bool, from_float, to_bool, to_float }

pub type Term =
  | constant(Int)
  | counter(level: Int)  // The outermost loop is level 0.
  | load(Place)
  | binary(Operator, Kind, Term, Term)  // The kind is that of both sides.
  | negation(Term)
  | to_float(Term)
  | call(fn([Int]) -> Int, List<Term>)

// A field's position is a constant in the path. The name is only for messages.
pub data Place { root: Root, path: List<Term>, name: Text }

// A new item is a list of these, in the order of its fields. A record adds nothing of its own when
// it's packed, so the list needn't say how they're nested.
pub type Piece = value(Kind, Term) | copy_of(Place)

// Returns a term's value as a word. The stack begins with the loops' counters. The rest is room
// for paths and arguments, and is as it was afterward, unless the call fails.
pub fn evaluate<S: Cells, E: Cells>(term: Term, state: S, event: E, edit stack: List<Int>) -> Int
    fails Fault {
  claim if succeeds { stack == old stack } else { (old stack).is_prefix_of(stack) }
  claim every depth in 0..=old stack.size {
    if is_in_scope(term, depth) {
      value = value_of(term, View { state, event, counters: (old stack)[..depth] })
      if succeeds { value == result } else { value is none }
    }
  }

  match term {
    :constant(word) => word
    :counter(level) => stack[level]
    :load(place) => {
      start = stack.size
      push_values(place.path, state, event, edit stack)
      found = match place.root {
        :state => state.load(stack[start..])
        :event => event.load(stack[start..])
      }

      stack.truncate(start)
      found else fail Fault.out_of_range(place.name)
    }
    :binary(operator, kind, left, right) => {
      first = evaluate(left, state, event, edit stack)
      if is_settled_by(operator, first) { return first }
      second = evaluate(right, state, event, edit stack)
      combine(operator, kind, first, second)
    }
    :negation(value) => from_bool(not to_bool(evaluate(value, state, event, edit stack)))
    :to_float(value) => from_float(F64(evaluate(value, state, event, edit stack)))
    :call(function, arguments) => {
      start = stack.size
      push_values(arguments, state, event, edit stack)
      word = function(stack[start..])
      stack.truncate(start)
      word
    }
  }
}

// Without `inline`, a step takes up to a sixth longer.
pub inline fn push_values<S: Cells, E: Cells>(
  terms: [Term],
  state: S,
  event: E,
  edit stack: List<Int>,
) fails Fault {
  claim (old stack).is_prefix_of(stack)
  claim if succeeds { stack.size == old stack.size + terms.size }
  claim every depth in 0..=old stack.size {
    if are_in_scope(terms, depth) {
      values = values_of(terms, View { state, event, counters: (old stack)[..depth] })
      if succeeds { values == stack[old stack.size..] } else { values is none }
    }
  }

  for _done, term in terms {
    invariant (old stack).is_prefix_of(stack) and stack.size == old stack.size + _done
    invariant every depth in 0..=old stack.size {
      if are_in_scope(terms, depth) {
        every i in 0.._done {
          value_of(terms[i], View { state, event, counters: (old stack)[..depth] })
            == stack[old stack.size + i]
        }
      }
    }

    // Most are fields' positions, which aren't worth a call.
    word = if term is :constant(known) { known } else { evaluate(term, state, event, edit stack) }
    stack.push(word)
  }
}

// The right side is then skipped, so that the left can guard an index or a division in it.
pub fn is_settled_by(operator: Operator, left: Int) -> Bool {
  (operator == :and_also and not to_bool(left)) or (operator == :or_else and to_bool(left))
}

pub fn combine(operator: Operator, kind: Kind, left: Int, right: Int) -> Int fails Fault {
  if kind == :float {
    on_floats(operator, to_float(left), to_float(right))
  } else {
    on_ints(operator, left, right)
  }
}

// This serves for Bools too, whose words are 0 and 1.
pub fn on_ints(operator: Operator, left: Int, right: Int) -> Int fails Fault {
  match operator {
    :plus => left.checked_add(right) else fail Fault.overflow
    :minus => left.checked_sub(right) else fail Fault.overflow
    :times => left.checked_mul(right) else fail Fault.overflow
    :divided_by | :remainder if right == 0 => fail Fault.division_by_zero
    :divided_by => left.checked_div(right) else fail Fault.overflow
    :remainder => if right == -1 { 0 } else { left % right }
    :equals => from_bool(left == right)
    :is_below => from_bool(left < right)
    :is_at_most => from_bool(left <= right)
    :is_above => from_bool(left > right)
    :is_at_least => from_bool(left >= right)
    :and_also => left & right
    :or_else => left | right
  }
}

fn on_floats(operator: Operator, left: F64, right: F64) -> Int {
  match operator {
    :plus => from_float(left + right)
    :minus => from_float(left - right)
    :times => from_float(left * right)
    :divided_by => from_float(left / right)
    :equals => from_bool(left == right)
    :is_below => from_bool(left < right)
    :is_at_most => from_bool(left <= right)
    :is_above => from_bool(left > right)
    :is_at_least => from_bool(left >= right)
    :remainder | :and_also | :or_else => panic("the scope refuses these for floats")
  }
}
