// Runs actions forward and backward. An action that fails on its way forward has changed nothing.

import ./cells { Cells, Kind, from_bool, to_bool }
import ./changes { Direction }
import ./plan { Action, Branch, ForEach, Overwrite, Recalled, Update, While }
import ./problems { Fault }
import ./tape { RanOut, Tape }
import ./terms { Place, Term, evaluate, push_values }

// Enough for most procedures, so that a run allocates once.
const usual_stack_size = 32

// One run. Between actions, the stack has just the counters of the loops that are under way.
// Above those is room for an action's paths and values.
pub type Machine<S: Cells, E: Cells> { event: read E, stack: List<Int> }

pub fn Machine.new(event: read E) -> Machine<S, E> {
  var stack = List<Int>()
  stack.reserve(usual_stack_size)
  Machine { event, stack }
}

pub fn Machine.run(edit self, actions: [Action], edit state: S, edit tape: Tape) fails Fault {
  base = @stack.size
  for done, action in actions {
    match action {
      :overwrite(overwrite) => @run_overwrite(overwrite, edit state, edit tape)
      :update(update) => @run_update(update, edit state)
      :branch(branch) => @run_branch(branch, edit state, edit tape)
      :for_each(counted) => @run_for_each(counted, edit state, edit tape)
      :repeat_while(repeated) => @run_while(repeated, edit state, edit tape)
    } catch fault {
      @stack.truncate(base)
      @take_back(actions[..done], edit state, edit tape)
      fail fault
    }
  }
}

// Only fails if the state, the event or the tape isn't what a run of the actions left.
pub fn Machine.undo(edit self, actions: [Action], edit state: S, edit tape: Tape)
    fails Fault | RanOut {
  for action in reverse actions {
    match action {
      :overwrite(overwrite) => @undo_overwrite(overwrite, edit state, edit tape)
      :update(update) => @undo_update(update, edit state)
      :branch(branch) => @undo_branch(branch, edit state, edit tape)
      :for_each(counted) => @undo_for_each(counted, edit state, edit tape)
      :repeat_while(repeated) => @undo_while(repeated, edit state, edit tape)
    }
  }
}

fn Machine.take_back(edit self, actions: [Action], edit state: S, edit tape: Tape) {
  @undo(actions, edit state, edit tape) catch _ {
    panic("actions that have just run can be undone")
  }
}

fn Machine.run_branch(edit self, branch: Branch, edit state: S, edit tape: Tape) fails Fault {
  choice = @holds(branch.condition.term, state)
  @run(if choice { branch.then } else { branch.otherwise }, edit state, edit tape)
  if branch.condition.is_saved { tape.push_bool(choice) }
}

fn Machine.undo_branch(edit self, branch: Branch, edit state: S, edit tape: Tape)
    fails Fault | RanOut {
  choice = if branch.condition.is_saved {
    tape.pop_bool()
  } else {
    @holds(branch.condition.term, state)
  }

  @undo(if choice { branch.then } else { branch.otherwise }, edit state, edit tape)
}

fn Machine.run_for_each(edit self, counted: ForEach, edit state: S, edit tape: Tape) fails Fault {
  start = evaluate(counted.start.term, state, @event, edit @stack)
  end = evaluate(counted.end.term, state, @event, edit @stack)
  level = @stack.size
  @stack.push(start)
  for counter in start..end {
    @stack[level] = counter
    @run(counted.body, edit state, edit tape) catch fault {
      for done in reverse start..counter {
        @stack[level] = done
        @take_back(counted.body, edit state, edit tape)
      }

      fail fault
    }
  }

  @stack.truncate(level)
  if counted.start.is_saved { tape.push_int(start) }
  if counted.end.is_saved { tape.push_int(end) }
}

fn Machine.undo_for_each(edit self, counted: ForEach, edit state: S, edit tape: Tape)
    fails Fault | RanOut {
  end = @recall_int(counted.end, state, edit tape)
  start = @recall_int(counted.start, state, edit tape)
  level = @stack.size
  @stack.push(end)
  for counter in reverse start..end {
    @stack[level] = counter
    @undo(counted.body, edit state, edit tape)
  }

  @stack.truncate(level)
}

fn Machine.run_while(edit self, repeated: While, edit state: S, edit tape: Tape) fails Fault {
  base = @stack.size
  var passes = 0
  {
    while @holds(repeated.condition, state) {
      @run(repeated.body, edit state, edit tape)
      passes += 1
    }
  } catch fault {
    @stack.truncate(base)
    for _ in 0..passes { @take_back(repeated.body, edit state, edit tape) }
    fail fault
  }

  tape.push_int(passes)
}

fn Machine.undo_while(edit self, repeated: While, edit state: S, edit tape: Tape)
    fails Fault | RanOut {
  passes = tape.pop_int()
  for _ in 0..passes { @undo(repeated.body, edit state, edit tape) }
}

fn Machine.run_overwrite(edit self, overwrite: Overwrite, edit state: S, edit tape: Tape) {
  start = @stack.size
  new_word = evaluate(overwrite.value, state, @event, edit @stack)
  push_values(overwrite.target.path, state, @event, edit @stack)
  path = @stack[start..]
  old_word = load(state, overwrite.target, path)
  state.store(path, new_word)

  // A difference is meant to wrap, since undoing it wraps back.
  if overwrite.kind == :bool {
    tape.push_bool(to_bool(old_word))
  } else {
    tape.push_int(old_word -% new_word)
  }

  for level, key in reverse overwrite.keys {
    if key.is_saved { tape.push_int(path[level]) }
  }

  @stack.truncate(start)
}

fn Machine.undo_overwrite(edit self, overwrite: Overwrite, edit state: S, edit tape: Tape) {
  start = @stack.size
  for key in overwrite.keys {
    word = @recall_int(key, state, edit tape)
    @stack.push(word)
  }

  path = @stack[start..]
  new_word = load(state, overwrite.target, path)
  old_word = if overwrite.kind == :bool {
    from_bool(tape.pop_bool())
  } else {
    new_word +% tape.pop_int()
  }

  state.store(path, old_word)
  @stack.truncate(start)
}

fn Machine.run_update(edit self, update: Update, edit state: S) {
  start = @stack.size
  @push_frame(update, state)
  if update.change is :custom(_, _) {
    if update.needs_check and has_repeat(update.targets, @stack[start..]) {
      fail Fault.changes_own_operand(names_of(update.targets))
    }

    @apply_and_verify(update)
  } else {
    @apply(update, :forward)
  }

  @store(update, :forward, start, edit state)
  if update.needs_check and not @is_frame_current(update, start, state) {
    @apply(update, :backward)
    @store(update, :backward, start, edit state)
    fail Fault.changes_own_operand(names_of(update.targets))
  }

  @stack.truncate(start)
}

fn Machine.undo_update(edit self, update: Update, edit state: S) {
  start = @stack.size
  @push_frame(update, state)
  @apply(update, :backward)
  @store(update, :backward, start, edit state)
  @stack.truncate(start)
}

// A frame is all that an update works from: its targets' paths, its operands, and its targets'
// values.
fn Machine.push_frame(edit self, update: Update, state: S) {
  var at = @stack.size
  for target in update.targets { push_values(target.path, state, @event, edit @stack) }
  push_values(update.operands, state, @event, edit @stack)
  for target in update.targets {
    word = load(state, target, @stack[at..at + target.path.size])
    @stack.push(word)
    at += target.path.size
  }
}

// Changes the values of the frame that's on top of the stack.
fn Machine.apply(edit self, update: Update, direction: Direction) {
  values = @stack.size - update.targets.size
  operands = values - update.operands.size
  update.change.apply(direction, edit @stack[values..], @stack[operands..values])
}

// Goes forward as `apply` does, and then tries going backward on a copy.
fn Machine.apply_and_verify(edit self, update: Update) {
  end = @stack.size
  values = end - update.targets.size
  operands = values - update.operands.size
  @push_copy(values, end)
  update.change.apply(:forward, edit @stack[values..end], @stack[operands..values])

  trial = @stack.size
  @push_copy(values, end)
  update.change.apply(:backward, edit @stack[trial..], @stack[..trial][operands..values])
  if @stack[trial..] != @stack[end..trial] { fail Fault.not_inverse(names_of(update.targets)) }
  @stack.truncate(end)
}

fn Machine.push_copy(edit self, start: Int, end: Int) {
  for at in start..end { @stack.push(@stack[at]) }
}

// Stores the values of the frame that begins at `start`. Going backward stores them in the opposite
// order, so that a record's `where` only meets values that it has met before.
fn Machine.store(self, update: Update, direction: Direction, start: Int, edit state: S) {
  values = @stack.size - update.targets.size
  if direction == :forward {
    var at = start
    for index, target in update.targets {
      state.store(@stack[at..at + target.path.size], @stack[values + index])
      at += target.path.size
    }
  } else {
    var end = values - update.operands.size
    for index, target in reverse update.targets {
      state.store(@stack[end - target.path.size..end], @stack[values + index])
      end -= target.path.size
    }
  }
}

// Whether the backward run would find the same frame as the one that begins at `start`.
fn Machine.is_frame_current(edit self, update: Update, start: Int, state: S) -> Bool {
  end = @stack.size

  // It didn't fail before the update, so a fault means that something it reads has changed.
  is_same = {
    @push_frame(update, state)
    @stack[start..end] == @stack[end..]
  } catch Fault(_) {
    false
  }

  @stack.truncate(end)
  is_same
}

fn Machine.holds(edit self, condition: Term, state: S) -> Bool {
  to_bool(evaluate(condition, state, @event, edit @stack))
}

fn Machine.recall_int(edit self, number: Recalled, state: S, edit tape: Tape) -> Int {
  if number.is_saved { tape.pop_int() } else { evaluate(number.term, state, @event, edit @stack) }
}

fn load<S: Cells>(state: S, place: Place, path: [Int]) -> Int {
  state.load(path) else fail Fault.out_of_range(place.name)
}

// Whether two targets are one cell. `frame` begins with their paths.
fn has_repeat(targets: [Place], frame: [Int]) -> Bool {
  var at = 0
  for index, target in targets {
    if has_path(targets[..index], frame, frame[at..at + target.path.size]) { return true }
    at += target.path.size
  }

  false
}

fn has_path(targets: [Place], frame: [Int], path: [Int]) -> Bool {
  var at = 0
  for target in targets {
    if frame[at..at + target.path.size] == path { return true }
    at += target.path.size
  }

  false
}

fn names_of(places: [Place]) -> Text { places.map(place => place.name).join(" and ") }
