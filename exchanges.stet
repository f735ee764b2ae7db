// Runs the swaps of two whole records.

part of machine

fn Machine.run_exchange(edit self, update: Update, edit state: S) {
  spec before = (old self).view(old state, old @stack.size)
  spec is_planned = is_sound(:exchange(update), old @stack.size)

  claim if succeeds { @stack == old @stack } else { (old @stack).is_prefix_of(@stack) }
  claim if is_planned and fails { identical(state, old state) }
  claim if is_planned and succeeds {
    identical(before_exchange(update, View { ..before, state }), some(old state))
  }

  claim if is_planned and succeeds {
    every term: Term {
      if footprint.all_spare(update.targets, term) {
        value_of(term, View { ..before, state }) == value_of(term, before)
      }
    }
  }

  // A swap that's accepted has changed none of its indexes.
  claim if is_planned and succeeds { frames.keeps_inputs(update, before, state) }

  // Each place holds what the other held, and nothing else has changed.
  claim if is_planned and succeeds {
    meaning.values_of(update.targets[0].path, before) is some(a)
      and meaning.values_of(update.targets[1].path, before) is some(b)
      and have_changed_places(old state, a, b, state)
  }

  start = @stack.size
  @push_paths(update.targets, state)
  given: List<Int> = if update.needs_check { @evaluate_all(update.arguments, state) } else { [] }
  exchange(update.targets, @stack[start..], :forward, edit state)

  // Only the two records have changed, so a term that reads nothing inside them hasn't.
  proof if is_planned {
    prove differs_only_at(update.targets, before, state)
    every_spared_term_is_kept(update.targets, before, state)
  }

  // The arguments come first, since a user's function may panic on any that it wasn't given before.
  if update.needs_check
      and not (@still_have(update.arguments, given, state)
        and @are_paths_current(update.targets, start, state)) {
    exchange(update.targets, @stack[start..], :backward, edit state)
    fail Fault.changes_own_operand(names_of(update.targets))
  }

  proof if is_planned and not update.needs_check { spared_inputs_are_kept(update, before, state) }
  @stack.truncate(start)
}

fn Machine.undo_exchange(edit self, update: Update, edit state: S) {
  claim if succeeds { @stack == old @stack }
  claim if is_sound(:exchange(update), old @stack.size)
      and before_exchange(update, (old self).view(old state, old @stack.size)) is some(earlier) {
    succeeds and identical(state, earlier)
  }

  start = @stack.size
  @push_paths(update.targets, state)
  exchange(update.targets, @stack[start..], :backward, edit state)
  @stack.truncate(start)
}

// Whether the backward run would find the same paths as those that begin at `start`.
fn Machine.are_paths_current(edit self, targets: [Place], start: Int, state: S) -> Bool {
  claim @stack == old @stack
  claim if result
      and 0 <= start <= @stack.size
      and every target in targets { meaning.are_in_scope(target.path, start) } {
    paths_of(targets, targets.size, @view(state, start)) == @stack[start..]
  }

  end = @stack.size
  is_same = {
    @push_paths(targets, state)
    @stack[start..end] == @stack[end..]
  } catch Fault(_) {
    false
  }

  @stack.truncate(end)
  is_same
}

// `paths` has those of the two targets, end to end.
fn exchange<S: Cells>(targets: [Place], paths: [Int], direction: Direction, edit state: S) {
  claim if fails { identical(state, old state) }
  claim if targets.size == 2 and paths.size == path_start(targets, 2) {
    (first, second) = (path_in(targets, paths, 0), path_in(targets, paths, 1))
    match direction {
      :forward => fails
        or (have_changed_places(old state, first, second, state)
          and identical(swapped_back(first, second, state), some(old state)))
      :backward => swapped_back(first, second, old state) is not some(earlier)
        or (succeeds and identical(state, earlier))
    }
  }

  (a, b) = (paths[..targets[0].path.size], paths[targets[0].path.size..])
  (a_copy, b_copy) = (packed_copy(state, targets[0], a), packed_copy(state, targets[1], b))
  if a == b { return }

  // In a tree, one record may be inside the other, and would have nowhere to go.
  if a.starts_with(b) { fail Fault.out_of_range(targets[0].name) }
  if b.starts_with(a) { fail Fault.out_of_range(targets[1].name) }

  // Going backward takes the opposite order, so that a `where` around the two only meets values
  // that it has met before.
  match direction {
    :forward => state.swap_records(a, b, (a_copy, b_copy))
    :backward => state.swap_records(b, a, (b_copy, a_copy))
  }
}

fn packed_copy<S: Cells>(state: S, place: Place, path: [Int]) -> Tape {
  claim state.packed_at(path) == if succeeds { some(result) } else { none }

  var packed = Tape.new()
  if not state.pack_part(path, edit packed) { fail Fault.out_of_range(place.name) }
  packed
}
