// Runs the swaps of two whole records.

part of machine

fn Machine.run_record_swap(edit self, records: RecordSwap, edit state: S) {
  spec before = (old self).view(old state, old @stack.size)
  spec is_planned = is_sound(:record_swap(records), old @stack.size)

  claim if succeeds { @stack == old @stack } else { (old @stack).is_prefix_of(@stack) }
  claim if is_planned and fails { identical(state, old state) }
  claim if is_planned and succeeds {
    identical(before_record_swap(records, View { ..before, state }), some(old state))
  }

  claim if is_planned and succeeds {
    every term: Term {
      if footprint.all_spare(records.targets, term) {
        value_of(term, View { ..before, state }) == value_of(term, before)
      }
    }
  }

  // A swap that's accepted has changed none of its indexes.
  claim if is_planned and succeeds { updates.keeps_inputs(records.targets, [], before, state) }

  // Each place holds what the other held, and nothing else has changed.
  claim if is_planned and succeeds {
    meaning.values_of(records.targets[0].path, before) is some(a)
      and meaning.values_of(records.targets[1].path, before) is some(b)
      and have_changed_places(old state, a, b, state)
  }

  start = @stack.size
  @push_paths(records.targets, state)
  given = @begin_check(records.check, state)
  swap_targets(records.targets, @stack[start..], :forward, edit state)

  // Only the two records have changed, so a term that reads nothing inside them hasn't.
  proof if is_planned {
    prove differs_only_at(records.targets, before, state)
    every_spared_term_is_kept(records.targets, before, state)
  }

  @finish_check(records.check, given, records.targets, [], start, state) catch fault {
    swap_targets(records.targets, @stack[start..], :backward, edit state)
    fail fault
  }

  proof if is_planned and not records.check.is_needed {
    spared_inputs_are_kept(records.targets, [], before, state)
  }

  @stack.truncate(start)
}

fn Machine.undo_record_swap(edit self, records: RecordSwap, edit state: S) {
  claim if succeeds { @stack == old @stack }
  claim if is_sound(:record_swap(records), old @stack.size)
      and before_record_swap(records, (old self).view(old state, old @stack.size))
        is some(earlier) {
    succeeds and identical(state, earlier)
  }

  start = @stack.size
  @push_paths(records.targets, state)
  swap_targets(records.targets, @stack[start..], :backward, edit state)
  @stack.truncate(start)
}

// `paths` has those of the two targets, end to end.
fn swap_targets<S: Cells>(targets: [Place], paths: [Int], direction: Direction, edit state: S) {
  claim if fails { identical(state, old state) }
  claim if targets.size == 2 and paths.size == path_start(targets, 2) {
    (first, second) = (path_in(targets, paths, 0), path_in(targets, paths, 1))
    match direction {
      :forward => fails
        or (have_changed_places(old state, first, second, state)
          and identical(swapped_back(first, second, state), some(old state)))
      :backward => swapped_back(first, second, old state) is not some(earlier)
        or (succeeds and identical(state, earlier))
    }
  }

  (a, b) = (paths[..targets[0].path.size], paths[targets[0].path.size..])
  (a_copy, b_copy) = (packed_copy(state, targets[0], a), packed_copy(state, targets[1], b))
  if a == b { return }

  // In a tree, one record may be inside the other, and would have nowhere to go.
  if a.starts_with(b) { fail Fault.out_of_range(targets[0].name) }
  if b.starts_with(a) { fail Fault.out_of_range(targets[1].name) }

  // Going backward takes the opposite order, so that a `where` around the two only meets values
  // that it has met before.
  match direction {
    :forward => state.swap_records(a, b, (a_copy, b_copy))
    :backward => state.swap_records(b, a, (b_copy, a_copy))
  }
}

fn packed_copy<S: Cells>(state: S, place: Place, path: [Int]) -> Tape {
  claim state.packed_at(path) == if succeeds { some(result) } else { none }

  var packed = Tape.new()
  if not state.pack_part(path, edit packed) { fail Fault.out_of_range(place.name) }
  packed
}
