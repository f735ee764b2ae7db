// Why it's safe not to save a term that the writes spare: it keeps its value.

import ../cells { Cells }
import ../planning/footprint { all_spare, are_apart, are_distinct, base_of, offset_of, spares }
import ../planning/plan { Action, all_leave, are_all_apart, spares_inputs }
import ../running/terms { Place, Term }
import ../specs/meaning { View, is_in_scope, value_of, values_of }
import ../specs/rewinding { Context, keeps_term, keeps_terms }
import ../specs/updates { are_separate, keeps_inputs, path_in, paths_of }

// Whether the state differs from the view's only at or inside what the places name in that view.
pub spec fn differs_only_at<S: Cells, E: Cells>(
  places: [Place],
  view: View<S, E>,
  state: S,
) -> Bool {
  every path: List<Int> {
    state.word_at(path) == view.state.word_at(path)
      or any place in places { covers(place, view, path) }
  }
}

inline spec fn covers<S: Cells, E: Cells>(place: Place, view: View<S, E>, path: [Int]) -> Bool {
  values_of(place.path, view) is some(written) and written.is_prefix_of(path)
}

pub proof fn spared_term_is_kept<S: Cells, E: Cells>(
  term: Term,
  writes: [Place],
  view: View<S, E>,
  state: S,
) {
  require all_spare(writes, term), differs_only_at(writes, view, state)

  claim value_of(term, View { ..view, state }) == value_of(term, view)

  after = View { ..view, state }
  match term {
    :constant(_) | :counter(_) => {}
    :load(place) => {
      prove every key in place.path { value_of(key, after) == value_of(key, view) } by {
        spared_term_is_kept(key, writes, view, state)
      }

      prove values_of(place.path, after) == values_of(place.path, view)
      if place.root == :state and values_of(place.path, view) is some(path) {
        prove every written in writes { not covers(written, view, path) } by {
          apart_places_differ(written, place, view)
        }
      }
    }
    :binary(_, _, left, right) => {
      spared_term_is_kept(left, writes, view, state)
      spared_term_is_kept(right, writes, view, state)
    }
    :negation(value) | :to_float(value) => spared_term_is_kept(value, writes, view, state)
    :call(_, arguments) => {
      prove every argument in arguments {
        value_of(argument, after) == value_of(argument, view)
      } by {
        spared_term_is_kept(argument, writes, view, state)
      }
    }
  }
}

pub proof fn every_spared_term_is_kept<S: Cells, E: Cells>(
  writes: [Place],
  view: View<S, E>,
  state: S,
) {
  require differs_only_at(writes, view, state)

  claim every term: Term {
    if all_spare(writes, term) {
      value_of(term, View { ..view, state }) == value_of(term, view)
    }
  } by {
    spared_term_is_kept(term, writes, view, state)
  }
}

proof fn spared_terms_are_kept<S: Cells, E: Cells>(
  terms: [Term],
  writes: [Place],
  view: View<S, E>,
  state: S,
) {
  require every term in terms { all_spare(writes, term) }, differs_only_at(writes, view, state)

  claim values_of(terms, View { ..view, state }) == values_of(terms, view)

  prove every term in terms {
    value_of(term, View { ..view, state }) == value_of(term, view)
  } by {
    spared_term_is_kept(term, writes, view, state)
  }
}

pub proof fn spared_inputs_are_kept<S: Cells, E: Cells>(
  targets: [Place],
  operands: [Term],
  view: View<S, E>,
  state: S,
) {
  require spares_inputs(targets, operands), differs_only_at(targets, view, state)

  claim keeps_inputs(targets, operands, view, state)

  spared_terms_are_kept(operands, targets, view, state)
  spared_paths_are_kept(targets, targets.size, view, state)
}

proof fn spared_paths_are_kept<S: Cells, E: Cells>(
  targets: [Place],
  count: Int,
  view: View<S, E>,
  state: S,
) {
  require spares_inputs(targets, []), differs_only_at(targets, view, state)
  require 0 <= count <= targets.size

  claim paths_of(targets, count, View { ..view, state }) == paths_of(targets, count, view)

  if count > 0 {
    spared_paths_are_kept(targets, count - 1, view, state)
    spared_terms_are_kept(targets[count - 1].path, targets, view, state)
  }
}

pub proof fn apart_targets_are_separate<S: Cells, E: Cells>(targets: [Place], view: View<S, E>) {
  require are_all_apart(targets)

  claim if paths_of(targets, targets.size, view) is some(paths) { are_separate(targets, paths) }

  if paths_of(targets, targets.size, view) is some(paths) {
    prove every j in 0..targets.size {
      every i in 0..j { path_in(targets, paths, i) != path_in(targets, paths, j) }
    } by {
      apart_places_differ(targets[i], targets[j], view)
    }
  }
}

// If places are called apart, then at any one moment the second is neither the first nor inside it.
pub proof fn apart_places_differ<S: Cells, E: Cells>(a: Place, b: Place, view: View<S, E>) {
  require are_apart(a, b)

  claim if values_of(b.path, view) is some(path) { not covers(a, view, path) }

  if a.path.size <= b.path.size {
    prove every level in 0..a.path.size {
      if are_distinct(a.path[level], b.path[level]) and value_of(a.path[level], view) is some(key) {
        value_of(b.path[level], view) != key
      }
    } by {
      // The two keys have the same base, so they differ as their offsets do.
      is_base_plus_offset(a.path[level], view)
      is_base_plus_offset(b.path[level], view)
    }
  }
}

proof fn is_base_plus_offset<S: Cells, E: Cells>(key: Term, view: View<S, E>) {
  claim if value_of(key, view) is some(value) {
    value_of(base_of(key), view) == value - offset_of(key)
  }
}

// What one pass of a counted loop keeps is also kept as it's seen from outside the loop.
pub proof fn kept_outside_the_loop<S: Cells, E: Cells>(
  body: [Action],
  context: Context<E>,
  counter: Int,
  before: S,
  after: S,
) {
  require keeps_terms(body, context.with_counter(counter), before, after)

  claim keeps_terms(body, context, before, after)

  prove every term: Term {
    if all_leave(body, term) { keeps_term(term, context, before, after) }
  } by {
    inner_counter_is_ignored(term, context.view(before), counter)
    inner_counter_is_ignored(term, context.view(after), counter)
  }
}

proof fn inner_counter_is_ignored<S: Cells, E: Cells>(term: Term, view: View<S, E>, counter: Int) {
  require is_in_scope(term, view.counters.size)

  claim ignores_counter(term, view, counter)

  match term {
    :constant(_) | :counter(_) => {}
    :load(place) => {
      prove every key in place.path { ignores_counter(key, view, counter) } by {
        inner_counter_is_ignored(key, view, counter)
      }
    }
    :binary(_, _, left, right) => {
      inner_counter_is_ignored(left, view, counter)
      inner_counter_is_ignored(right, view, counter)
    }
    :negation(value) | :to_float(value) => inner_counter_is_ignored(value, view, counter)
    :call(_, arguments) => {
      prove every argument in arguments { ignores_counter(argument, view, counter) } by {
        inner_counter_is_ignored(argument, view, counter)
      }
    }
  }
}

inline spec fn ignores_counter<S: Cells, E: Cells>(
  term: Term,
  view: View<S, E>,
  counter: Int,
) -> Bool {
  is_in_scope(term, view.counters.size + 1)
    and value_of(term, View { ..view, counters: view.counters + [counter] }) == value_of(term, view)
}
