// Why a step on a list finds its way back: it changes nothing outside its lists, and a move's item
// is where the backward run looks for it.

import ../cells { Cells }
import ../planning/plan { Action, Insertion, Recalled, Slot, is_sound, leaves }
import ../running/list_sites { Site }
import ../running/terms { Term }
import ../specs/list_steps { is_carried, keeps_the_others, shifted_up }
import ../specs/meaning { View, value_of, values_of }
import ../specs/rewinding { gives_unsaved_keys }
import ../state/words { are_words }
import ./sparing { differs_only_at, every_spared_term_is_kept }

pub spec fn gives_keys<S: Cells, E: Cells>(
  view: View<S, E>,
  keys: [Recalled],
  words: [Int],
) -> Bool {
  keys.size == words.size and every level, key in keys { value_of(key.term, view) == words[level] }
}

pub proof fn splice_keeps_terms<S: Cells, E: Cells>(
  action: Action,
  slot: Slot,
  keys: [Int],
  path: [Int],
  view: View<S, E>,
  state: S,
) {
  require action is :insert(Insertion { slot: own, .. }) | :remove(own) and identical(own, slot)
  require is_sound(action, view.counters.size), gives_keys(view, slot.keys, keys)
  require keeps_the_others(view.state, path, state) or keeps_the_others(state, path, view.state)
  require path[..path.size - 1] == keys[..slot.list.path.size]

  claim keeps_what_it_leaves(action, view, state)
  claim gives_unsaved_keys(View { ..view, state }, slot.keys, keys)

  keys_begin_with_the_list(slot, keys, view)

  // Nothing outside the list has changed.
  prove differs_only_at([slot.list], view, state)
  every_spared_term_is_kept([slot.list], view, state)
}

pub proof fn move_keeps_terms<S: Cells, E: Cells>(
  from: Slot,
  to: Slot,
  from_keys: [Int],
  to_keys: [Int],
  taken: [Int],
  put: [Int],
  view: View<S, E>,
  state: S,
) {
  require is_sound(:move(from, to), view.counters.size)
  require gives_keys(view, from.keys, from_keys), gives_keys(view, to.keys, to_keys)
  require is_carried(view.state, taken, put, state)
  require taken[..taken.size - 1] == from_keys[..from.list.path.size]

  // If the second list has shifted, it's inside the first.
  require put[..put.size - 1] == to_keys[..to.list.path.size]
    or taken[..taken.size - 1].is_prefix_of(put[..put.size - 1])

  claim keeps_what_it_leaves(:move(from, to), view, state)
  claim gives_unsaved_keys(View { ..view, state }, from.keys, from_keys)
  claim gives_unsaved_keys(View { ..view, state }, to.keys, to_keys)

  keys_begin_with_the_list(from, from_keys, view)
  keys_begin_with_the_list(to, to_keys, view)  // This is its path from before the move.

  // Nothing outside the two lists has changed.
  prove differs_only_at([from.list, to.list], view, state)
  every_spared_term_is_kept([from.list, to.list], view, state)
}

pub proof fn move_is_found_again<S: Cells>(
  source: Site,
  destination: Site,
  taken: [Int],
  put: [Int],
  before: S,
  after: S,
) {
  require source.path_in(before, :take_out) == taken, destination.path_after(taken, before) == put
  require is_carried(before, taken, put, after)

  claim destination.path_in(after, :take_out) == put
  claim source.path_after(put, after) == taken

  prove taken[..taken.size - 1] == source.list and put[..put.size - 1] == destination.list
  prove are_words(shifted_up(source.list, put))
}

proof fn keys_begin_with_the_list<S: Cells, E: Cells>(slot: Slot, keys: [Int], view: View<S, E>) {
  require slot.begins_with_its_list(), gives_keys(view, slot.keys, keys)

  claim values_of(slot.list.path, view) == keys[..slot.list.path.size]
}

inline spec fn keeps_what_it_leaves<S: Cells, E: Cells>(
  action: Action,
  view: View<S, E>,
  state: S,
) -> Bool {
  every term: Term {
    if leaves(action, term) {
      value_of(term, View { ..view, state }) == value_of(term, view)
    }
  }
}
