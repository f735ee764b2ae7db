// Runs actions forward and backward. An action that fails on its way forward has changed nothing.

part exchanges, lists, operand_checks, updates

import ./batches { is_stored, stored_back }
import ./cells { Cells }
import ./changes { Direction }
import ./footprint
import ./frames {
  are_separate, changed, frame_in, frame_of, is_reversible, state_before, keeps_shared_cells,
  path_in, path_start, paths_of, words_at,
}
import ./meaning { View, is_in_scope, value_of }
import ./plan {
  Action, Branch, ForEach, Insertion, OperandCheck, Overwrite, Recalled, RecordSwap, Slot, Update,
  While, are_sound, inputs_are_in_scope, is_sound,
}
import ./problems { Fault, Mismatch }
import ./proofs/sparing {
  differs_only_at, every_spared_term_is_kept, kept_outside_the_loop, spared_inputs_are_kept,
}
import ./proofs/splicing { gives_keys, move_is_found_again, move_keeps_terms, splice_keeps_terms }
import ./rewinding {
  Context, Snapshot, before_action, before_actions, before_insert, before_move, before_passes,
  before_range, before_record_swap, before_remove, gives_unsaved_keys, has_run, have_run,
  keeps_terms, recalled_int, recalled_path, recalled_site,
}
import ./sites { Site }
import ./state/words { Kind, from_bool, to_bool }
import ./swapping { have_changed_places, swapped_back }
import ./tape { RanOut, Tape }
import ./terms { Piece, Place, Term, evaluate, push_values }

// Enough for most procedures, so that a run allocates once.
const usual_stack_size = 32

// One run. Between actions, the stack has just the counters of the loops that are under way.
// Above those is room for an action's paths and values.
pub type Machine<S: Cells, E: Cells> { event: read E, stack: List<Int> }

pub fn Machine.new(event: read E) -> Machine<S, E> {
  var stack = List<Int>()
  stack.reserve(usual_stack_size)
  Machine { event, stack }
}

pub fn Machine.run(edit self, actions: [Action], edit state: S, edit tape: Tape) fails Fault {
  spec context = (old self).context()
  spec entry = Snapshot { state: old state, tape: old tape }

  claim @stack == old @stack
  claim if are_sound(actions, @stack.size) {
    now = Snapshot { state, tape }
    if succeeds {
      have_run(actions, actions.size, context, entry, now)
    } else {
      identical(now, entry)
    }
  }

  base = @stack.size
  for done, action in actions {
    invariant @stack == old @stack
    invariant if are_sound(actions, base) {
      have_run(actions, done, context, entry, Snapshot { state, tape })
    }

    match action {
      :overwrite(overwrite) => @run_overwrite(overwrite, edit state, edit tape)
      :update(update) => @run_update(update, edit state)
      :record_swap(records) => @run_record_swap(records, edit state)
      :insert(insertion) => @run_insert(insertion, edit state, edit tape)
      :remove(slot) => @run_remove(slot, edit state, edit tape)
      :move(from, to) => @run_move(from, to, edit state, edit tape)
      :branch(branch) => @run_branch(branch, edit state, edit tape)
      :for_each(counted) => @run_for_each(counted, edit state, edit tape)
      :repeat_while(repeated) => @run_while(repeated, edit state, edit tape)
    } catch fault {
      @stack.truncate(base)
      proof rewinding.later_actions_are_ignored(actions, done, done, context, Snapshot {
        state,
        tape,
      })

      @take_back(actions[..done], edit state, edit tape)
      fail fault
    }
  }
}

// Only fails if the state, the event or the tape isn't what a run of the actions left.
pub fn Machine.undo(edit self, actions: [Action], edit state: S, edit tape: Tape)
    fails Fault | RanOut | Mismatch {
  spec context = (old self).context()
  spec entry = Snapshot { state: old state, tape: old tape }

  claim if succeeds { @stack == old @stack }
  claim if are_sound(actions, old @stack.size)
      and before_actions(actions, actions.size, context, entry) is some(earlier) {
    succeeds and identical(Snapshot { state, tape }, earlier)
  }

  for _left, action in reverse actions {
    invariant @stack == old @stack
    invariant if are_sound(actions, @stack.size)
        and before_actions(actions, actions.size, context, entry) is some(earlier) {
      identical(before_actions(actions, _left, context, Snapshot { state, tape }), some(earlier))
    }

    spec later = Snapshot { state, tape }
    match action {
      :overwrite(overwrite) => @undo_overwrite(overwrite, edit state, edit tape)
      :update(update) => @undo_update(update, edit state)
      :record_swap(records) => @undo_record_swap(records, edit state)
      :insert(insertion) => @undo_insert(insertion, edit state, edit tape)
      :remove(slot) => @undo_remove(slot, edit state, edit tape)
      :move(from, to) => @undo_move(from, to, edit state, edit tape)
      :branch(branch) => @undo_branch(branch, edit state, edit tape)
      :for_each(counted) => @undo_for_each(counted, edit state, edit tape)
      :repeat_while(repeated) => @undo_while(repeated, edit state, edit tape)
    }

    // Saying this once keeps the search from going through the invariant for each sort of action.
    prove if is_sound(action, old @stack.size)
        and before_action(action, context, later) is some(earlier) {
      identical(Snapshot { state, tape }, earlier)
    }
  }
}

fn Machine.take_back(edit self, actions: [Action], edit state: S, edit tape: Tape) {
  spec context = (old self).context()
  spec entry = Snapshot { state: old state, tape: old tape }

  claim @stack == old @stack
  claim if are_sound(actions, old @stack.size)
      and before_actions(actions, actions.size, context, entry) is some(earlier) {
    identical(Snapshot { state, tape }, earlier)
  }

  @undo(actions, edit state, edit tape) catch _ {
    panic("actions that have just run can be undone")
  }
}

fn Machine.run_branch(edit self, branch: Branch, edit state: S, edit tape: Tape) fails Fault {
  spec context = (old self).context()
  spec entry = Snapshot { state: old state, tape: old tape }

  claim if succeeds { @stack == old @stack } else { (old @stack).is_prefix_of(@stack) }
  claim if is_sound(:branch(branch), old @stack.size) {
    now = Snapshot { state, tape }
    if succeeds { has_run(:branch(branch), context, entry, now) } else { identical(now, entry) }
  }

  choice = @holds(branch.condition.term, state)
  @run(if choice { branch.then } else { branch.otherwise }, edit state, edit tape)
  if branch.condition.is_saved { tape.push_bool(choice) }
}

fn Machine.undo_branch(edit self, branch: Branch, edit state: S, edit tape: Tape)
    fails Fault | RanOut | Mismatch {
  spec context = (old self).context()
  spec entry = Snapshot { state: old state, tape: old tape }

  claim if succeeds { @stack == old @stack }
  claim if is_sound(:branch(branch), old @stack.size)
      and before_action(:branch(branch), context, entry) is some(earlier) {
    succeeds and identical(Snapshot { state, tape }, earlier)
  }

  choice = if branch.condition.is_saved {
    tape.pop_bool()
  } else {
    @holds(branch.condition.term, state)
  }

  @undo(if choice { branch.then } else { branch.otherwise }, edit state, edit tape)
}

fn Machine.run_for_each(edit self, counted: ForEach, edit state: S, edit tape: Tape) fails Fault {
  spec context = (old self).context()
  spec entry = Snapshot { state: old state, tape: old tape }

  claim if succeeds { @stack == old @stack } else { (old @stack).is_prefix_of(@stack) }
  claim if is_sound(:for_each(counted), old @stack.size) {
    now = Snapshot { state, tape }
    if succeeds { has_run(:for_each(counted), context, entry, now) } else { identical(now, entry) }
  }

  start = evaluate(counted.start.term, state, @event, edit @stack)
  end = evaluate(counted.end.term, state, @event, edit @stack)
  level = @stack.size
  @stack.push(start)
  for counter in start..end {
    invariant @stack.size == level + 1 and @stack[..level] == old @stack
    invariant if are_sound(counted.body, level + 1) {
      identical(
        before_range(counted.body, start, counter, context, Snapshot { state, tape }),
        some(entry),
      ) and keeps_terms(counted.body, context, old state, state)
    }

    @stack[level] = counter
    spec previous = state
    @run(counted.body, edit state, edit tape) catch fault {
      for done in reverse start..counter {
        invariant if are_sound(counted.body, level + 1) {
          identical(
            before_range(counted.body, start, done, context, Snapshot { state, tape }),
            some(entry),
          )
        }

        @stack[level] = done
        prove @stack == old @stack + [done]
        @take_back(counted.body, edit state, edit tape)
      }

      fail fault
    }

    proof if are_sound(counted.body, level + 1) {
      kept_outside_the_loop(counted.body, context, counter, previous, state)
    }
  }

  @stack.truncate(level)
  if counted.start.is_saved { tape.push_int(start) }
  if counted.end.is_saved { tape.push_int(end) }
}

fn Machine.undo_for_each(edit self, counted: ForEach, edit state: S, edit tape: Tape)
    fails Fault | RanOut | Mismatch {
  spec context = (old self).context()
  spec entry = Snapshot { state: old state, tape: old tape }

  claim if succeeds { @stack == old @stack }
  claim if is_sound(:for_each(counted), old @stack.size)
      and before_action(:for_each(counted), context, entry) is some(earlier) {
    succeeds and identical(Snapshot { state, tape }, earlier)
  }

  end = @recall_int(counted.end, state, edit tape)
  start = @recall_int(counted.start, state, edit tape)
  level = @stack.size
  @stack.push(end)
  spec recalled = Snapshot { state, tape }
  for counter in reverse start..end {
    invariant @stack.size == level + 1 and @stack[..level] == old @stack
    invariant if are_sound(counted.body, level + 1)
        and before_range(counted.body, start, end, context, recalled) is some(earlier) {
      identical(
        before_range(counted.body, start, counter, context, Snapshot { state, tape }),
        some(earlier),
      )
    }

    @stack[level] = counter
    prove @stack == old @stack + [counter]
    @undo(counted.body, edit state, edit tape)
  }

  @stack.truncate(level)
}

fn Machine.run_while(edit self, repeated: While, edit state: S, edit tape: Tape) fails Fault {
  spec context = (old self).context()
  spec entry = Snapshot { state: old state, tape: old tape }

  claim if succeeds { @stack == old @stack } else { (old @stack).is_prefix_of(@stack) }
  claim if is_sound(:repeat_while(repeated), old @stack.size) {
    now = Snapshot { state, tape }
    if succeeds {
      has_run(:repeat_while(repeated), context, entry, now)
    } else {
      identical(now, entry)
    }
  }

  base = @stack.size
  var passes = 0
  {
    while @holds(repeated.condition, state) {
      invariant @stack == old @stack and passes >= 0
      invariant if are_sound(repeated.body, base) {
        identical(
          before_passes(repeated.body, passes, context, Snapshot { state, tape }),
          some(entry),
        ) and keeps_terms(repeated.body, context, old state, state)
      }

      @run(repeated.body, edit state, edit tape)
      passes += 1
    }
  } catch fault {
    @stack.truncate(base)
    for _left in reverse 0..passes {
      invariant @stack == old @stack
      invariant if are_sound(repeated.body, base) {
        identical(
          before_passes(repeated.body, _left, context, Snapshot { state, tape }),
          some(entry),
        )
      }

      @take_back(repeated.body, edit state, edit tape)
    }

    fail fault
  }

  tape.push_int(passes)
}

fn Machine.undo_while(edit self, repeated: While, edit state: S, edit tape: Tape)
    fails Fault | RanOut | Mismatch {
  spec context = (old self).context()
  spec entry = Snapshot { state: old state, tape: old tape }

  claim if succeeds { @stack == old @stack }
  claim if is_sound(:repeat_while(repeated), old @stack.size)
      and before_action(:repeat_while(repeated), context, entry) is some(earlier) {
    succeeds and identical(Snapshot { state, tape }, earlier)
  }

  passes = tape.pop_int()
  if passes < 0 {
    tape.push_int(passes)  // No loop saved this, so it's left for the step that did.
    fail Mismatch {}
  }

  spec recalled = Snapshot { state, tape }
  for _left in reverse 0..passes {
    invariant @stack == old @stack
    invariant if are_sound(repeated.body, @stack.size)
        and before_passes(repeated.body, passes, context, recalled) is some(earlier) {
      identical(
        before_passes(repeated.body, _left, context, Snapshot { state, tape }),
        some(earlier),
      )
    }

    @undo(repeated.body, edit state, edit tape)
  }
}

fn Machine.run_overwrite(edit self, overwrite: Overwrite, edit state: S, edit tape: Tape) {
  spec context = (old self).context()
  spec entry = Snapshot { state: old state, tape: old tape }

  claim if succeeds { @stack == old @stack } else { (old @stack).is_prefix_of(@stack) }
  claim if is_sound(:overwrite(overwrite), old @stack.size) {
    now = Snapshot { state, tape }
    if succeeds {
      has_run(:overwrite(overwrite), context, entry, now)
    } else {
      identical(now, entry)
    }
  }

  start = @stack.size
  new_word = evaluate(overwrite.value, state, @event, edit @stack)
  push_values(overwrite.target.path, state, @event, edit @stack)
  path = @stack[start..]
  old_word = overwrite.kind.checked(load(state, overwrite.target, path))
  state.store(path, new_word)
  spec is_planned = is_sound(:overwrite(overwrite), start)
  spec view = context.view(state)
  prove if is_planned {
    meaning.values_of(overwrite.target.path, context.view(old state)) == path
  }

  proof if is_planned {
    every_spared_term_is_kept([overwrite.target], context.view(old state), state)
  }

  prove if is_planned {
    every level, key in overwrite.keys { key.is_saved or value_of(key.term, view) == path[level] }
  }

  // A difference is meant to wrap, since undoing it wraps back.
  if overwrite.kind == :bool {
    tape.push_bool(to_bool(old_word))
  } else {
    tape.push_int(old_word -% new_word)
  }

  save_keys<S, E>(overwrite.keys, path, edit tape)
  @stack.truncate(start)
}

fn Machine.undo_overwrite(edit self, overwrite: Overwrite, edit state: S, edit tape: Tape) {
  spec context = (old self).context()
  spec entry = Snapshot { state: old state, tape: old tape }

  claim if succeeds { @stack == old @stack }
  claim if is_sound(:overwrite(overwrite), old @stack.size)
      and before_action(:overwrite(overwrite), context, entry) is some(earlier) {
    succeeds and identical(Snapshot { state, tape }, earlier)
  }

  start = @stack.size
  @recall_keys(overwrite.keys, state, edit tape)
  path = @stack[start..]
  new_word = load(state, overwrite.target, path)
  old_word = if overwrite.kind == :bool {
    from_bool(tape.pop_bool())
  } else {
    new_word +% tape.pop_int()
  }

  if not overwrite.kind.holds(old_word) { fail Mismatch {} }
  state.store(path, old_word)
  @stack.truncate(start)
}

// Saves those words of a path that can't be worked out again.
inline fn save_keys<S: Cells, E: Cells>(keys: [Recalled], path: [Int], edit tape: Tape) {
  claim tape.size_in_bits() <= (old tape).size_in_bits() + most_bits_for(keys)
  claim every view: View<S, E> {
    if gives_unsaved_keys(view, keys, path) {
      recalled_path(keys, keys.size, view, tape) == (path, old tape)
    }
  }

  for level, key in reverse keys {
    invariant tape.size_in_bits() <= (old tape).size_in_bits() + most_bits_for(keys[level..])
    invariant every view: View<S, E> {
      every full: Tape {
        if gives_unsaved_keys(view, keys, path)
            and recalled_path(keys, level, view, full) == (path[..level], tape) {
          recalled_path(keys, keys.size, view, full) == (path, old tape)
        }
      }
    }

    if key.is_saved { tape.push_int(path[level]) }
  }
}

inline spec fn most_bits_for(keys: [Recalled]) -> Int { 70 * keys.count(key => key.is_saved) }

// Pushes the path that `save_keys` was given onto the stack.
inline fn Machine.recall_keys(edit self, keys: [Recalled], state: S, edit tape: Tape) {
  spec start = old @stack.size
  spec view = (old self).context().view(state)
  spec are_in_scope = every key in keys { is_in_scope(key.term, start) }

  claim if succeeds { (old @stack).is_prefix_of(@stack) }
  claim if are_in_scope {
    recalled = recalled_path(keys, keys.size, view, old tape)
    if succeeds { recalled == (@stack[start..], tape) } else { recalled is none }
  }

  for _level, key in keys {
    invariant (old @stack).is_prefix_of(@stack)
    invariant if are_in_scope {
      recalled_path(keys, _level, view, old tape) == (@stack[start..], tape)
    }

    proof rewinding.path_needs_each_key(keys, _level + 1, keys.size, view, old tape)
    word = @recall_int(key, state, edit tape)
    @stack.push(word)
  }
}

fn Machine.holds(edit self, condition: Term, state: S) -> Bool {
  claim if succeeds { @stack == old @stack } else { (old @stack).is_prefix_of(@stack) }
  claim if is_in_scope(condition, old @stack.size) {
    value = value_of(condition, (old self).context().view(state))
    if succeeds { value is some(word) and result == (word != 0) } else { value is none }
  }

  to_bool(evaluate(condition, state, @event, edit @stack))
}

fn Machine.recall_int(edit self, number: Recalled, state: S, edit tape: Tape) -> Int {
  claim if succeeds { @stack == old @stack }
  claim every depth in 0..=old @stack.size {
    if is_in_scope(number.term, depth) {
      recalled_int(number, (old self).view(state, depth), old tape)
        == if succeeds { some((result, tape)) } else { none }
    }
  }

  if number.is_saved { tape.pop_int() } else { evaluate(number.term, state, @event, edit @stack) }
}

fn load<S: Cells>(state: S, place: Place, path: [Int]) -> Int {
  state.load(path) else fail Fault.out_of_range(place.name)
}

// What a term sees, when `depth` counted loops are under way.
pub inline spec fn Machine.view(self, state: S, depth: Int) -> View<S, E> {
  require 0 <= depth <= @stack.size

  View<S, E> { state, event: @event, counters: @stack[..depth] }
}

// Between actions, the whole stack is counters.
pub inline spec fn Machine.context(self) -> Context<E> {
  Context<E> { event: @event, counters: @stack }
}
