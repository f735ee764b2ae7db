// Runs the swaps of two whole records.

part of machine

fn Machine.run_exchange(edit self, update: Update, edit state: S) {
  start = @stack.size
  @push_paths(update.targets, state)
  given: List<Int> = if update.needs_check { @evaluate_all(update.arguments, state) } else { [] }
  exchange(update.targets, @stack[start..], :forward, edit state)

  // The arguments come first, since a user's function may panic on any that it wasn't given before.
  if update.needs_check
      and not (@still_have(update.arguments, given, state)
        and @are_paths_current(update.targets, start, state)) {
    exchange(update.targets, @stack[start..], :backward, edit state)
    fail Fault.changes_own_operand(names_of(update.targets))
  }

  @stack.truncate(start)
}

fn Machine.undo_exchange(edit self, update: Update, edit state: S) {
  start = @stack.size
  @push_paths(update.targets, state)
  exchange(update.targets, @stack[start..], :backward, edit state)
  @stack.truncate(start)
}

// Whether the backward run would find the same paths as those that begin at `start`.
fn Machine.are_paths_current(edit self, targets: [Place], start: Int, state: S) -> Bool {
  end = @stack.size
  is_same = {
    @push_paths(targets, state)
    @stack[start..end] == @stack[end..]
  } catch Fault(_) {
    false
  }

  @stack.truncate(end)
  is_same
}

// `paths` has those of the two targets, end to end.
fn exchange<S: Cells>(targets: [Place], paths: [Int], direction: Direction, edit state: S) {
  (a, b) = (paths[..targets[0].path.size], paths[targets[0].path.size..])
  (a_copy, b_copy) = (packed_copy(state, targets[0], a), packed_copy(state, targets[1], b))
  if a == b { return }

  // In a tree, one record may be inside the other, and would have nowhere to go.
  if a.starts_with(b) { fail Fault.out_of_range(targets[0].name) }
  if b.starts_with(a) { fail Fault.out_of_range(targets[1].name) }

  // In the opposite order, a `where` around the two only meets values that it has met before.
  match direction {
    :forward => state.swap_records(a, b, (a_copy, b_copy))
    :backward => state.swap_records(b, a, (b_copy, a_copy))
  }
}

fn packed_copy<S: Cells>(state: S, place: Place, path: [Int]) -> Tape {
  var packed = Tape.new()
  if not state.pack_part(path, edit packed) { fail Fault.out_of_range(place.name) }
  packed
}
