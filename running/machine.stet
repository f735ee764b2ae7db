// Runs actions forward and backward. An action that fails on its way forward has changed nothing.

part branches, list_steps, loops, operand_checks, overwrites, record_swaps, updates

import ../cells { Cells }
import ../planning/footprint
import ../planning/plan {
  Action, Branch, ForEach, Insertion, OperandCheck, Overwrite, Recalled, RecordSwap, Slot, Update,
  While, are_sound, inputs_are_in_scope, is_sound,
}
import ../problems { Fault, Mismatch }
import ../proofs/list_steps {
  gives_keys, move_is_found_again, move_keeps_terms, splice_keeps_terms,
}
import ../proofs/sparing {
  differs_only_at, every_spared_term_is_kept, kept_outside_the_loop, spared_inputs_are_kept,
}
import ../specs/meaning { View, is_in_scope, value_of }
import ../specs/record_swaps { have_changed_places, swapped_back }
import ../specs/rewinding {
  Context, Snapshot, before_action, before_actions, before_insert, before_move, before_passes,
  before_range, before_record_swap, before_remove, before_update, gives_unsaved_keys, has_run,
  have_run, keeps_terms, recalled_int, recalled_path, recalled_site,
}
import ../specs/updates {
  are_separate, changed, frame_in, frame_of, is_reversible, keeps_shared_cells, path_in, path_start,
  paths_of, words_at,
}
import ../state/batches { is_stored, stored_back }
import ../state/words { Kind, from_bool, to_bool }
import ../tape { RanOut, Tape }
import ./changes { Direction }
import ./list_sites { Site }
import ./terms { Piece, Place, Term, evaluate, push_values }

// Enough for most procedures, so that a run allocates once.
const usual_stack_size = 32

// One run. Between actions, the stack has just the counters of the loops that are under way.
// Above those is room for an action's paths and values.
pub type Machine<S: Cells, E: Cells> { event: read E, stack: List<Int> }

pub fn Machine.new(event: read E) -> Machine<S, E> {
  var stack = List<Int>()
  stack.reserve(usual_stack_size)
  Machine { event, stack }
}

pub fn Machine.run(edit self, actions: [Action], edit state: S, edit tape: Tape) fails Fault {
  spec context = (old self).context()
  spec entry = Snapshot { state: old state, tape: old tape }

  claim @stack == old @stack
  claim if are_sound(actions, @stack.size) {
    now = Snapshot { state, tape }
    if succeeds {
      have_run(actions, actions.size, context, entry, now)
    } else {
      identical(now, entry)
    }
  }

  base = @stack.size
  for done, action in actions {
    invariant @stack == old @stack
    invariant if are_sound(actions, base) {
      have_run(actions, done, context, entry, Snapshot { state, tape })
    }

    match action {
      :overwrite(overwrite) => @run_overwrite(overwrite, edit state, edit tape)
      :update(update) => @run_update(update, edit state)
      :record_swap(records) => @run_record_swap(records, edit state)
      :insert(insertion) => @run_insert(insertion, edit state, edit tape)
      :remove(slot) => @run_remove(slot, edit state, edit tape)
      :move(from, to) => @run_move(from, to, edit state, edit tape)
      :branch(branch) => @run_branch(branch, edit state, edit tape)
      :for_each(counted) => @run_for_each(counted, edit state, edit tape)
      :repeat_while(repeated) => @run_while(repeated, edit state, edit tape)
    } catch fault {
      @stack.truncate(base)
      proof rewinding.later_actions_are_ignored(actions, done, done, context, Snapshot {
        state,
        tape,
      })

      @take_back(actions[..done], edit state, edit tape)
      fail fault
    }
  }
}

// Only fails if the state, the event or the tape isn't what a run of the actions left.
pub fn Machine.undo(edit self, actions: [Action], edit state: S, edit tape: Tape)
    fails Fault | RanOut | Mismatch {
  spec context = (old self).context()
  spec entry = Snapshot { state: old state, tape: old tape }

  claim if succeeds { @stack == old @stack }
  claim if are_sound(actions, old @stack.size)
      and before_actions(actions, actions.size, context, entry) is some(earlier) {
    succeeds and identical(Snapshot { state, tape }, earlier)
  }

  for _left, action in reverse actions {
    invariant @stack == old @stack
    invariant if are_sound(actions, @stack.size)
        and before_actions(actions, actions.size, context, entry) is some(earlier) {
      identical(before_actions(actions, _left, context, Snapshot { state, tape }), some(earlier))
    }

    spec later = Snapshot { state, tape }
    match action {
      :overwrite(overwrite) => @undo_overwrite(overwrite, edit state, edit tape)
      :update(update) => @undo_update(update, edit state)
      :record_swap(records) => @undo_record_swap(records, edit state)
      :insert(insertion) => @undo_insert(insertion, edit state, edit tape)
      :remove(slot) => @undo_remove(slot, edit state, edit tape)
      :move(from, to) => @undo_move(from, to, edit state, edit tape)
      :branch(branch) => @undo_branch(branch, edit state, edit tape)
      :for_each(counted) => @undo_for_each(counted, edit state, edit tape)
      :repeat_while(repeated) => @undo_while(repeated, edit state, edit tape)
    }

    // Saying this once keeps the search from going through the invariant for each sort of action.
    prove if is_sound(action, old @stack.size)
        and before_action(action, context, later) is some(earlier) {
      identical(Snapshot { state, tape }, earlier)
    }
  }
}

fn Machine.take_back(edit self, actions: [Action], edit state: S, edit tape: Tape) {
  spec context = (old self).context()
  spec entry = Snapshot { state: old state, tape: old tape }

  claim @stack == old @stack
  claim if are_sound(actions, old @stack.size)
      and before_actions(actions, actions.size, context, entry) is some(earlier) {
    identical(Snapshot { state, tape }, earlier)
  }

  @undo(actions, edit state, edit tape) catch _ {
    panic("actions that have just run can be undone")
  }
}

// The rest is shared by several sorts of action.

// Saves those words of a path that can't be worked out again.
inline fn save_keys<S: Cells, E: Cells>(keys: [Recalled], path: [Int], edit tape: Tape) {
  claim tape.size_in_bits() <= (old tape).size_in_bits() + most_bits_for(keys)
  claim every view: View<S, E> {
    if gives_unsaved_keys(view, keys, path) {
      recalled_path(keys, keys.size, view, tape) == (path, old tape)
    }
  }

  for level, key in reverse keys {
    invariant tape.size_in_bits() <= (old tape).size_in_bits() + most_bits_for(keys[level..])
    invariant every view: View<S, E> {
      every full: Tape {
        if gives_unsaved_keys(view, keys, path)
            and recalled_path(keys, level, view, full) == (path[..level], tape) {
          recalled_path(keys, keys.size, view, full) == (path, old tape)
        }
      }
    }

    if key.is_saved { tape.push_int(path[level]) }
  }
}

inline spec fn most_bits_for(keys: [Recalled]) -> Int { 70 * keys.count(key => key.is_saved) }

// Pushes the path that `save_keys` was given onto the stack.
inline fn Machine.recall_keys(edit self, keys: [Recalled], state: S, edit tape: Tape) {
  spec start = old @stack.size
  spec view = (old self).context().view(state)
  spec are_in_scope = every key in keys { is_in_scope(key.term, start) }

  claim if succeeds { (old @stack).is_prefix_of(@stack) }
  claim if are_in_scope {
    recalled = recalled_path(keys, keys.size, view, old tape)
    if succeeds { recalled == (@stack[start..], tape) } else { recalled is none }
  }

  for _level, key in keys {
    invariant (old @stack).is_prefix_of(@stack)
    invariant if are_in_scope {
      recalled_path(keys, _level, view, old tape) == (@stack[start..], tape)
    }

    proof rewinding.path_needs_each_key(keys, _level + 1, keys.size, view, old tape)
    word = @recall_int(key, state, edit tape)
    @stack.push(word)
  }
}

fn Machine.holds(edit self, condition: Term, state: S) -> Bool {
  claim if succeeds { @stack == old @stack } else { (old @stack).is_prefix_of(@stack) }
  claim if is_in_scope(condition, old @stack.size) {
    value = value_of(condition, (old self).context().view(state))
    if succeeds { value is some(word) and result == (word != 0) } else { value is none }
  }

  to_bool(evaluate(condition, state, @event, edit @stack))
}

fn Machine.recall_int(edit self, number: Recalled, state: S, edit tape: Tape) -> Int {
  claim if succeeds { @stack == old @stack }
  claim every depth in 0..=old @stack.size {
    if is_in_scope(number.term, depth) {
      recalled_int(number, (old self).view(state, depth), old tape)
        == if succeeds { some((result, tape)) } else { none }
    }
  }

  if number.is_saved { tape.pop_int() } else { evaluate(number.term, state, @event, edit @stack) }
}

fn load<S: Cells>(state: S, place: Place, path: [Int]) -> Int {
  state.load(path) else fail Fault.out_of_range(place.name)
}

// What a term sees, when `depth` counted loops are under way.
pub inline spec fn Machine.view(self, state: S, depth: Int) -> View<S, E> {
  require 0 <= depth <= @stack.size

  View<S, E> { state, event: @event, counters: @stack[..depth] }
}

// Between actions, the whole stack is counters.
pub inline spec fn Machine.context(self) -> Context<E> {
  Context<E> { event: @event, counters: @stack }
}
