// Runs the overwrites, which `set` makes.

part of machine

// Without `inline`, an overwrite takes a few percent longer.
inline fn Machine.run_overwrite(edit self, overwrite: Overwrite, edit state: S, edit tape: Tape) {
  spec context = (old self).context()
  spec entry = Snapshot { state: old state, tape: old tape }

  claim if succeeds { @stack == old @stack } else { (old @stack).is_prefix_of(@stack) }
  claim if is_sound(:overwrite(overwrite), old @stack.size) {
    now = Snapshot { state, tape }
    if succeeds {
      has_run(:overwrite(overwrite), context, entry, now)
    } else {
      identical(now, entry)
    }
  }

  start = @stack.size
  new_word = evaluate(overwrite.value, state, @event, edit @stack)
  push_values(overwrite.target.path, state, @event, edit @stack)
  path = @stack[start..]
  old_word = overwrite.kind.checked(load(state, overwrite.target, path))
  state.store(path, new_word)
  spec is_planned = is_sound(:overwrite(overwrite), start)
  spec view = context.view(state)
  prove if is_planned {
    meaning.values_of(overwrite.target.path, context.view(old state)) == path
  }

  proof if is_planned {
    every_spared_term_is_kept([overwrite.target], context.view(old state), state)
  }

  prove if is_planned {
    every level, key in overwrite.keys { key.is_saved or value_of(key.term, view) == path[level] }
  }

  // A difference is meant to wrap, since undoing it wraps back.
  if overwrite.kind == :bool {
    tape.push_bool(to_bool(old_word))
  } else {
    tape.push_int(old_word -% new_word)
  }

  save_keys<S, E>(overwrite.keys, path, edit tape)
  @stack.truncate(start)
}

fn Machine.undo_overwrite(edit self, overwrite: Overwrite, edit state: S, edit tape: Tape) {
  spec context = (old self).context()
  spec entry = Snapshot { state: old state, tape: old tape }

  claim if succeeds { @stack == old @stack }
  claim if is_sound(:overwrite(overwrite), old @stack.size)
      and before_action(:overwrite(overwrite), context, entry) is some(earlier) {
    succeeds and identical(Snapshot { state, tape }, earlier)
  }

  start = @stack.size
  @recall_keys(overwrite.keys, state, edit tape)
  path = @stack[start..]
  new_word = load(state, overwrite.target, path)
  old_word = if overwrite.kind == :bool {
    from_bool(tape.pop_bool())
  } else {
    new_word +% tape.pop_int()
  }

  if not overwrite.kind.holds(old_word) { fail Mismatch {} }
  state.store(path, old_word)
  @stack.truncate(start)
}
