// Refuses a run in which an update or a swap of records changes its own operand or index.

part of machine

// Goes before the step writes anything, and returns what its calls were given.
inline fn Machine.begin_check(edit self, check: OperandCheck, state: S) -> List<Int> {
  claim if succeeds { @stack == old @stack } else { (old @stack).is_prefix_of(@stack) }

  if check.is_needed { @evaluate_all(check.arguments, state) } else { [] }
}

// Goes after the step has written its targets. The inputs that it worked from have to be on the
// stack, from `start`. If this fails, the step has to take back what it wrote.
inline fn Machine.finish_check(
  edit self,
  check: OperandCheck,
  given: [Int],
  targets: [Place],
  operands: [Term],
  start: Int,
  state: S,
) fails Fault {
  claim @stack == old @stack
  claim if succeeds and check.is_needed { @has_inputs(targets, operands, start, state) }

  // The arguments come first, since a user's function may panic on any that it wasn't given before.
  if check.is_needed
      and not (@still_have(check.arguments, given, state)
        and @are_inputs_current(targets, operands, start, state)) {
    fail Fault.changes_own_operand(names_of(targets))
  }
}

fn Machine.evaluate_all(edit self, terms: [Term], state: S) -> List<Int> {
  claim if succeeds { @stack == old @stack } else { (old @stack).is_prefix_of(@stack) }

  var values = List<Int>()
  for term in terms { values.push(evaluate(term, state, @event, edit @stack)) }
  values
}

// Whether the terms have kept their values. It works out none after the first that hasn't.
fn Machine.still_have(edit self, terms: [Term], values: [Int], state: S) -> Bool {
  claim @stack == old @stack

  end = @stack.size
  for index, term in terms {
    value = evaluate(term, state, @event, edit @stack) catch _ {
      @stack.truncate(end)
      return false
    }

    if value != values[index] { return false }
  }

  true
}

// Whether the backward run would find the same paths and operands as those that begin at `start`.
inline fn Machine.are_inputs_current(
  edit self,
  targets: [Place],
  operands: [Term],
  start: Int,
  state: S,
) -> Bool {
  claim @stack == old @stack
  claim if result { @has_inputs(targets, operands, start, state) }

  end = @stack.size

  // They didn't fail before the step, so a fault means that something they read has changed.
  is_same = {
    @push_paths(targets, state)
    push_values(operands, state, @event, edit @stack)
    @stack[start..end].starts_with(@stack[end..])
  } catch Fault(_) {
    false
  }

  @stack.truncate(end)
  is_same
}

fn Machine.push_paths(edit self, targets: [Place], state: S) {
  spec start = old @stack.size

  claim (old @stack).is_prefix_of(@stack)
  claim if succeeds { @stack.size == start + path_start(targets, targets.size) }
  claim every depth in 0..=start {
    if every target in targets { meaning.are_in_scope(target.path, depth) } {
      paths = paths_of(targets, targets.size, (old self).view(state, depth))
      if succeeds { paths == @stack[start..] } else { paths is none }
    }
  }

  for _index, target in targets {
    invariant (old @stack).is_prefix_of(@stack)
      and @stack.size == start + path_start(targets, _index)
    invariant every depth in 0..=start {
      if every place in targets { meaning.are_in_scope(place.path, depth) } {
        paths_of(targets, _index, (old self).view(state, depth)) == @stack[start..]
      }
    }

    push_values(target.path, state, @event, edit @stack)
  }
}

fn names_of(places: [Place]) -> Text { places.map(place => place.name).join(" and ") }

// The rest is for claims.

// Whether the stack has, from `start`, the paths and then the operands that a state gives.
inline spec fn Machine.has_inputs(
  self,
  targets: [Place],
  operands: [Term],
  start: Int,
  state: S,
) -> Bool {
  if not (0 <= start <= @stack.size and inputs_are_in_scope(targets, operands, start)) {
    return true
  }

  paths_end = start + path_start(targets, targets.size)
  paths_end + operands.size <= @stack.size
    and paths_of(targets, targets.size, @view(state, start)) == @stack[start..paths_end]
    and meaning.values_of(operands, @view(state, start))
      == @stack[paths_end..paths_end + operands.size]
}
