// Runs the counted loops and the while loops.

part of machine

fn Machine.run_for_each(edit self, counted: ForEach, edit state: S, edit tape: Tape) fails Fault {
  spec context = (old self).context()
  spec entry = Snapshot { state: old state, tape: old tape }

  claim if succeeds { @stack == old @stack } else { (old @stack).is_prefix_of(@stack) }
  claim if is_sound(:for_each(counted), old @stack.size) {
    now = Snapshot { state, tape }
    if succeeds { has_run(:for_each(counted), context, entry, now) } else { identical(now, entry) }
  }

  start = evaluate(counted.start.term, state, @event, edit @stack)
  end = evaluate(counted.end.term, state, @event, edit @stack)
  level = @stack.size
  @stack.push(start)
  for counter in start..end {
    invariant @stack.size == level + 1 and @stack[..level] == old @stack
    invariant if are_sound(counted.body, level + 1) {
      identical(
        before_range(counted.body, start, counter, context, Snapshot { state, tape }),
        some(entry),
      ) and keeps_terms(counted.body, context, old state, state)
    }

    @stack[level] = counter
    spec previous = state
    @run(counted.body, edit state, edit tape) catch fault {
      for done in reverse start..counter {
        invariant if are_sound(counted.body, level + 1) {
          identical(
            before_range(counted.body, start, done, context, Snapshot { state, tape }),
            some(entry),
          )
        }

        @stack[level] = done
        prove @stack == old @stack + [done]
        @take_back(counted.body, edit state, edit tape)
      }

      fail fault
    }

    proof if are_sound(counted.body, level + 1) {
      kept_outside_the_loop(counted.body, context, counter, previous, state)
    }
  }

  @stack.truncate(level)
  if counted.start.is_saved { tape.push_int(start) }
  if counted.end.is_saved { tape.push_int(end) }
}

fn Machine.undo_for_each(edit self, counted: ForEach, edit state: S, edit tape: Tape)
    fails Fault | RanOut | Mismatch {
  spec context = (old self).context()
  spec entry = Snapshot { state: old state, tape: old tape }

  claim if succeeds { @stack == old @stack }
  claim if is_sound(:for_each(counted), old @stack.size)
      and before_action(:for_each(counted), context, entry) is some(earlier) {
    succeeds and identical(Snapshot { state, tape }, earlier)
  }

  end = @recall_int(counted.end, state, edit tape)
  start = @recall_int(counted.start, state, edit tape)
  level = @stack.size
  @stack.push(end)
  spec recalled = Snapshot { state, tape }
  for counter in reverse start..end {
    invariant @stack.size == level + 1 and @stack[..level] == old @stack
    invariant if are_sound(counted.body, level + 1)
        and before_range(counted.body, start, end, context, recalled) is some(earlier) {
      identical(
        before_range(counted.body, start, counter, context, Snapshot { state, tape }),
        some(earlier),
      )
    }

    @stack[level] = counter
    prove @stack == old @stack + [counter]
    @undo(counted.body, edit state, edit tape)
  }

  @stack.truncate(level)
}

fn Machine.run_while(edit self, repeated: While, edit state: S, edit tape: Tape) fails Fault {
  spec context = (old self).context()
  spec entry = Snapshot { state: old state, tape: old tape }

  claim if succeeds { @stack == old @stack } else { (old @stack).is_prefix_of(@stack) }
  claim if is_sound(:repeat_while(repeated), old @stack.size) {
    now = Snapshot { state, tape }
    if succeeds {
      has_run(:repeat_while(repeated), context, entry, now)
    } else {
      identical(now, entry)
    }
  }

  base = @stack.size
  var passes = 0
  {
    while @holds(repeated.condition, state) {
      invariant @stack == old @stack and passes >= 0
      invariant if are_sound(repeated.body, base) {
        identical(
          before_passes(repeated.body, passes, context, Snapshot { state, tape }),
          some(entry),
        ) and keeps_terms(repeated.body, context, old state, state)
      }

      @run(repeated.body, edit state, edit tape)
      passes += 1
    }
  } catch fault {
    @stack.truncate(base)
    for _left in reverse 0..passes {
      invariant @stack == old @stack
      invariant if are_sound(repeated.body, base) {
        identical(
          before_passes(repeated.body, _left, context, Snapshot { state, tape }),
          some(entry),
        )
      }

      @take_back(repeated.body, edit state, edit tape)
    }

    fail fault
  }

  tape.push_int(passes)
}

fn Machine.undo_while(edit self, repeated: While, edit state: S, edit tape: Tape)
    fails Fault | RanOut | Mismatch {
  spec context = (old self).context()
  spec entry = Snapshot { state: old state, tape: old tape }

  claim if succeeds { @stack == old @stack }
  claim if is_sound(:repeat_while(repeated), old @stack.size)
      and before_action(:repeat_while(repeated), context, entry) is some(earlier) {
    succeeds and identical(Snapshot { state, tape }, earlier)
  }

  passes = tape.pop_int()
  if passes < 0 {
    tape.push_int(passes)  // No loop saved this, so it's left for the step that did.
    fail Mismatch {}
  }

  spec recalled = Snapshot { state, tape }
  for _left in reverse 0..passes {
    invariant @stack == old @stack
    invariant if are_sound(repeated.body, @stack.size)
        and before_passes(repeated.body, passes, context, recalled) is some(earlier) {
      identical(
        before_passes(repeated.body, _left, context, Snapshot { state, tape }),
        some(earlier),
      )
    }

    @undo(repeated.body, edit state, edit tape)
  }
}
