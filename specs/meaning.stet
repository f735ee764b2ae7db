// What a term's value is, for claims. `terms.evaluate` is proved to work out just this.

import ../cells { Cells }
import ../planning/syntax { Operator }
import ../running/terms { Term, combine, is_settled_by }
import ../state/words { Kind, are_words, from_bool, from_float, is_word }

// All that a term can read, at one moment of a run.
pub spec data View<S: Cells, E: Cells> { state: S, event: E, counters: List<Int> }

// It's none if working it out is a fault.
pub spec fn value_of<S: Cells, E: Cells>(term: Term, view: View<S, E>) -> Int? {
  match term {
    :constant(word) => word
    :counter(level) => view.counters.get(level)
    :load(place) => {
      path = try all_of(place.path.map(key => value_of(key, view)))
      if not are_words(path) { return none }
      match place.root {
        :state => view.state.word_at(path)
        :event => view.event.word_at(path)
      }
    }
    :binary(operator, kind, left, right) => {
      first = try value_of(left, view)
      if not is_word(first) { return none }
      if is_settled_by(operator, first) { return first }
      second = try value_of(right, view)
      if is_word(second) { combined(operator, kind, first, second) } else { none }
    }
    :negation(value) => from_bool((try value_of(value, view)) == 0)
    :to_float(value) => {
      word = try value_of(value, view)
      if is_word(word) { from_float(F64(word)) } else { none }
    }
    :call(_, arguments) => {
      words = try all_of(arguments.map(argument => value_of(argument, view)))
      if are_words(words) { called(term, words) } else { none }
    }
  }
}

pub inline spec fn values_of<S: Cells, E: Cells>(terms: [Term], view: View<S, E>) -> List<Int>? {
  all_of(terms.map(term => value_of(term, view)))
}

pub spec fn all_of(values: [Int?]) -> List<Int>? {
  opaque

  claim (result is none) == any i in 0..values.size { values[i] is none }
  claim if result is some(words) {
    words.size == values.size and every i in 0..values.size { values[i] == words[i] }
  }

  if values.any(value => value is none) { none } else { values.map(value => value else 0) }
}

// To a proof, these two are none if the code that they call panics.
fn combined(operator: Operator, kind: Kind, left: Int, right: Int) -> Int? {
  combine(operator, kind, left, right) catch _ { return none }
}

fn called(term: Term, arguments: [Int]) -> Int? {
  :call(function, _) = term else return none
  function(arguments)
}

// Whether a term only names the counters of the outermost `depth` loops.
pub spec fn is_in_scope(term: Term, depth: Int) -> Bool {
  match term {
    :constant(_) => true
    :counter(level) => level < depth
    :load(place) => every key in place.path { is_in_scope(key, depth) }
    :binary(_, _, left, right) => is_in_scope(left, depth) and is_in_scope(right, depth)
    :negation(value) | :to_float(value) => is_in_scope(value, depth)
    :call(_, arguments) => every argument in arguments { is_in_scope(argument, depth) }
  }
}

pub inline spec fn are_in_scope(terms: [Term], depth: Int) -> Bool {
  every term in terms { is_in_scope(term, depth) }
}
