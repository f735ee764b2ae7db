// Runs the invertible steps.

part of machine

fn Machine.run_update(edit self, update: Update, edit state: S) {
  start = @stack.size
  @push_frame(update, state)
  @apply_forward(update, start)
  @store_forward(update, start, edit state)
  if update.needs_check and not @is_frame_current(update, start, state) {
    @apply(update, :backward)
    @store_backward(update, start, edit state)
    fail Fault.changes_own_operand(names_of(update.targets))
  }

  @stack.truncate(start)
}

fn Machine.undo_update(edit self, update: Update, edit state: S) {
  start = @stack.size
  @push_frame(update, state)
  @apply(update, :backward)
  @store_backward(update, start, edit state)
  @stack.truncate(start)
}

// A frame is all that an update works from: its targets' paths, its operands, and its targets'
// values.
fn Machine.push_frame(edit self, update: Update, state: S) {
  var at = @stack.size
  for target in update.targets { push_values(target.path, state, @event, edit @stack) }
  push_values(update.operands, state, @event, edit @stack)
  for target in update.targets {
    word = load(state, target, @stack[at..at + target.path.size])
    @stack.push(word)
    at += target.path.size
  }
}

// Changes the values of the frame that's on top of the stack.
fn Machine.apply(edit self, update: Update, direction: Direction) {
  values = @stack.size - update.targets.size
  operands = values - update.operands.size
  update.change.apply(direction, edit @stack[values..], @stack[operands..values])
}

// Goes forward as `apply` does, but refuses a custom step that couldn't be undone.
fn Machine.apply_forward(edit self, update: Update, start: Int) {
  if update.change is not :custom(_, _) { return @apply(update, :forward) }
  paths_end = @stack.size - update.targets.size - update.operands.size
  if update.needs_check and has_repeat(update.targets, @stack[start..paths_end]) {
    fail Fault.changes_own_operand(names_of(update.targets))
  }

  @apply_and_verify(update)
}

// Goes forward as `apply` does, and then tries going backward on a copy.
fn Machine.apply_and_verify(edit self, update: Update) {
  end = @stack.size
  values = end - update.targets.size
  operands = values - update.operands.size
  @push_copy(values, end)
  update.change.apply(:forward, edit @stack[values..end], @stack[operands..values])

  trial = @stack.size
  @push_copy(values, end)
  update.change.apply(:backward, edit @stack[trial..], @stack[..trial][operands..values])
  if @stack[trial..] != @stack[end..trial] { fail Fault.not_inverse(names_of(update.targets)) }
  @stack.truncate(end)
}

fn Machine.push_copy(edit self, start: Int, end: Int) {
  for at in start..end { @stack.push(@stack[at]) }
}

// Stores the values of the frame that begins at `start`.
fn Machine.store_forward(self, update: Update, start: Int, edit state: S) {
  values = @stack.size - update.targets.size
  var at = start
  for index, target in update.targets {
    state.store(@stack[at..at + target.path.size], @stack[values + index])
    at += target.path.size
  }
}

// Stores them in the opposite order, so that a record's `where` only meets values that it has met
// before.
fn Machine.store_backward(self, update: Update, _start: Int, edit state: S) {
  values = @stack.size - update.targets.size
  var end = values - update.operands.size
  for index, target in reverse update.targets {
    state.store(@stack[end - target.path.size..end], @stack[values + index])
    end -= target.path.size
  }
}

// Whether the backward run would find the same frame as the one that begins at `start`.
fn Machine.is_frame_current(edit self, update: Update, start: Int, state: S) -> Bool {
  end = @stack.size

  // It didn't fail before the update, so a fault means that something it reads has changed.
  is_same = {
    @push_frame(update, state)
    @stack[start..end] == @stack[end..]
  } catch Fault(_) {
    false
  }

  @stack.truncate(end)
  is_same
}

// Whether two targets are one cell. `paths` has theirs, end to end.
fn has_repeat(targets: [Place], paths: [Int]) -> Bool {
  var at = 0
  for index, target in targets {
    if has_path(targets[..index], paths, paths[at..at + target.path.size]) { return true }
    at += target.path.size
  }

  false
}

fn has_path(targets: [Place], paths: [Int], path: [Int]) -> Bool {
  var at = 0
  for target in targets {
    if paths[at..at + target.path.size] == path { return true }
    at += target.path.size
  }

  false
}

fn names_of(places: [Place]) -> Text { places.map(place => place.name).join(" and ") }
