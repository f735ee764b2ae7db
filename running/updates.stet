// Runs the invertible steps on cells: additions, swaps, toggles and custom steps.

part of machine

fn Machine.run_update(edit self, update: Update, edit state: S) {
  spec before = (old self).view(old state, old @stack.size)
  spec is_planned = update.is_safe() and update.is_in_scope(old @stack.size)

  claim if succeeds { @stack == old @stack } else { (old @stack).is_prefix_of(@stack) }
  claim if is_planned and fails { identical(state, old state) }
  claim if is_planned and succeeds {
    identical(before_update(update, View { ..before, state }), some(old state))
  }

  claim if is_planned and succeeds {
    every term: Term {
      if footprint.all_spare(update.targets, term) {
        value_of(term, View { ..before, state }) == value_of(term, before)
      }
    }
  }

  // A step that's accepted has changed none of its operands, and none of its targets' indexes.
  claim if is_planned and succeeds {
    updates.keeps_inputs(update.targets, update.operands, before, state)
  }

  // A custom step that's accepted has a different cell for each target.
  claim if is_planned and succeeds and update.change is :custom(_, _) {
    paths_of(update.targets, update.targets.size, before) is some(paths)
      and are_separate(update.targets, paths)
  }

  start = @stack.size
  @push_frame(update, state)
  spec found = frame_in(update, @stack, start)
  prove if is_planned { found is not none and found == frame_of(update, before) }
  prove if is_planned {
    found is some(was)
      and paths_of(update.targets, update.targets.size, before) == was.paths
      and words_at(update.targets, was.paths, state) == was.values
  }

  proof if is_planned and plan.are_all_apart(update.targets) {
    sparing.apart_targets_are_separate(update.targets, before)
  }

  given = @begin_check(update.check, state)
  @apply_forward(update, start)
  @store_frame(update, start, :forward, edit state)
  spec stored = frame_in(update, @stack, start)

  // Only the targets' cells have changed, so a term that reads none of them hasn't.
  proof if is_planned {
    prove differs_only_at(update.targets, before, state)
    every_spared_term_is_kept(update.targets, before, state)
  }

  // The new values are in place, and storing back the old ones would restore the state.
  prove if is_planned {
    found is some(was)
      and stored is some(now)
      and words_at(update.targets, was.paths, state) == now.values
      and identical(stored_back(update.targets, was.paths, was.values, state), old state)
  }

  // The backward run finds the same frame, so long as no operand or index has changed.
  proof if is_planned and found is some(was) and stored is some(now) {
    updates.frame_follows_inputs(update, before, state, was, now)
  }

  @finish_check(update.check, given, update.targets, update.operands, start, state) catch fault {
    @apply(update, :backward)
    @store_frame(update, start, :backward, edit state)
    fail fault
  }

  proof if is_planned and not update.check.is_needed {
    spared_inputs_are_kept(update.targets, update.operands, before, state)
  }

  @stack.truncate(start)
}

fn Machine.undo_update(edit self, update: Update, edit state: S) {
  claim if succeeds { @stack == old @stack }
  claim if update.is_in_scope(old @stack.size)
      and before_update(update, (old self).view(old state, old @stack.size)) is some(earlier) {
    succeeds and identical(state, earlier)
  }

  start = @stack.size
  @push_frame(update, state)
  @apply(update, :backward)
  @store_frame(update, start, :backward, edit state)
  @stack.truncate(start)
}

// A frame is all that an update works from: its targets' paths, its operands, and its targets'
// values.
fn Machine.push_frame(edit self, update: Update, state: S) {
  spec start = old @stack.size

  claim (old @stack).is_prefix_of(@stack)
  claim if succeeds { frame_in(update, @stack, start) is not none }
  claim every depth in 0..=start {
    if update.is_in_scope(depth) {
      frame = frame_of(update, (old self).view(state, depth))
      fails == (frame is none) and (fails or frame == frame_in(update, @stack, start))
    }
  }

  var at = @stack.size
  @push_paths(update.targets, state)
  spec paths = @stack[start..]
  push_values(update.operands, state, @event, edit @stack)
  spec inputs = @stack
  for _index, target in update.targets {
    invariant inputs.is_prefix_of(@stack) and @stack.size == inputs.size + _index
    invariant at == start + path_start(update.targets, _index)
    invariant every i in 0.._index {
      state.word_at(path_in(update.targets, paths, i)) == @stack[inputs.size + i]
    }

    prove @stack[at..at + target.path.size] == path_in(update.targets, paths, _index)
    word = load(state, target, @stack[at..at + target.path.size])
    @stack.push(word)
    at += target.path.size
  }
}

// Changes the values of the frame that's on top of the stack.
fn Machine.apply(edit self, update: Update, direction: Direction) {
  spec top = old @stack.size - update.targets.size
  spec inputs = (old @stack)[top - update.operands.size..top]

  claim @stack.size == old @stack.size and @stack[..top] == (old @stack)[..top]
  claim changed(update.change, direction, (old @stack)[top..], inputs)
    == if succeeds { some(@stack[top..]) } else { none }

  values = @stack.size - update.targets.size
  operands = values - update.operands.size
  update.change.apply(direction, edit @stack[values..], @stack[operands..values])
}

// Goes forward as `apply` does, but refuses a custom step that couldn't be undone.
fn Machine.apply_forward(edit self, update: Update, start: Int) {
  spec found = frame_in(update, old @stack, start)

  claim (old @stack)[..old @stack.size - update.targets.size].is_prefix_of(@stack)
  claim if succeeds
      and update.change is :custom(_, _)
      and update.check.is_needed
      and found is some(frame) {
    are_separate(update.targets, frame.paths)
  }

  claim if succeeds
      and update.change.takes(update.targets.size)
      and found is some(frame)
      and (update.change is not :custom(_, _) or are_separate(update.targets, frame.paths)) {
    frame_in(update, @stack, start) is some(after) and is_reversible(update, frame, after)
  }

  if update.change is not :custom(_, _) { return @apply(update, :forward) }
  paths_end = @stack.size - update.targets.size - update.operands.size
  if update.check.is_needed and has_repeat(update.targets, @stack[start..paths_end]) {
    fail Fault.changes_own_operand(names_of(update.targets))
  }

  @apply_and_verify(update)
}

// Goes forward as `apply` does, and then tries going backward on a copy.
fn Machine.apply_and_verify(edit self, update: Update) {
  spec top = old @stack.size - update.targets.size
  spec inputs = (old @stack)[top - update.operands.size..top]

  claim (old @stack)[..top].is_prefix_of(@stack)
  claim if succeeds {
    @stack.size == old @stack.size
      and changed(update.change, :backward, @stack[top..], inputs) == (old @stack)[top..]
  }

  end = @stack.size
  values = end - update.targets.size
  operands = values - update.operands.size
  @push_copy(values, end)
  update.change.apply(:forward, edit @stack[values..end], @stack[operands..values])

  trial = @stack.size
  @push_copy(values, end)
  spec results = @stack[values..end]
  update.change.apply(:backward, edit @stack[trial..], @stack[..trial][operands..values])
  prove changed(update.change, :backward, results, inputs) == @stack[trial..]
  if @stack[trial..] != @stack[end..trial] { fail Fault.not_inverse(names_of(update.targets)) }
  @stack.truncate(end)
}

fn Machine.push_copy(edit self, start: Int, end: Int) {
  claim if 0 <= start <= end <= old @stack.size { @stack == old @stack + (old @stack)[start..end] }

  for at in start..end { @stack.push(@stack[at]) }
}

// Stores the values of the frame that begins at `start`.
inline fn Machine.store_frame(
  self,
  update: Update,
  start: Int,
  direction: Direction,
  edit state: S,
) {
  claim if frame_in(update, @stack, start) is some(frame) {
    match direction {
      :forward => is_stored(update.targets, frame.paths, frame.values, old state, state)
      :backward =>
        identical(state, stored_back(update.targets, frame.paths, frame.values, old state))
    }
  }

  values = @stack.size - update.targets.size
  paths = @stack[start..values - update.operands.size]
  batches.store(edit state, update.targets, paths, @stack[values..], direction)
}

// Up to this many targets, comparing each pair is quicker than filling a set.
const few_targets = 16

// Whether two targets are one cell. `paths` has theirs, end to end.
fn has_repeat(targets: [Place], paths: [Int]) -> Bool {
  claim result == not are_separate(targets, paths)

  if targets.size > few_targets { return has_repeat_among_many(targets, paths) }

  var at = 0
  for index, target in targets {
    if has_path(targets[..index], paths, paths[at..at + target.path.size]) { return true }
    at += target.path.size
  }

  false
}

fn has_repeat_among_many(targets: [Place], paths: [Int]) -> Bool {
  claim result == not are_separate(targets, paths)

  var seen = Set<[Int]>(), at = 0
  for _index, target in targets {
    invariant at == path_start(targets, _index)
    invariant every path: List<Int> {
      seen.has(path) == any i in 0.._index { path_in(targets, paths, i) == path }
    }

    invariant every j in 0.._index {
      every i in 0..j { path_in(targets, paths, i) != path_in(targets, paths, j) }
    }

    if not seen.put(paths[at..at + target.path.size]) { return true }
    at += target.path.size
  }

  false
}

fn has_path(targets: [Place], paths: [Int], path: [Int]) -> Bool {
  claim result == any i in 0..targets.size { path_in(targets, paths, i) == path }

  var at = 0
  for target in targets {
    if paths[at..at + target.path.size] == path { return true }
    at += target.path.size
  }

  false
}
