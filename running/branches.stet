// Runs the branches, which `when` makes.

part of machine

fn Machine.run_branch(edit self, branch: Branch, edit state: S, edit tape: Tape) fails Fault {
  spec context = (old self).context()
  spec entry = Snapshot { state: old state, tape: old tape }

  claim if succeeds { @stack == old @stack } else { (old @stack).is_prefix_of(@stack) }
  claim if is_sound(:branch(branch), old @stack.size) {
    now = Snapshot { state, tape }
    if succeeds { has_run(:branch(branch), context, entry, now) } else { identical(now, entry) }
  }

  choice = @holds(branch.condition.term, state)
  @run(if choice { branch.then } else { branch.otherwise }, edit state, edit tape)
  if branch.condition.is_saved { tape.push_bool(choice) }
}

fn Machine.undo_branch(edit self, branch: Branch, edit state: S, edit tape: Tape)
    fails Fault | RanOut | Mismatch {
  spec context = (old self).context()
  spec entry = Snapshot { state: old state, tape: old tape }

  claim if succeeds { @stack == old @stack }
  claim if is_sound(:branch(branch), old @stack.size)
      and before_action(:branch(branch), context, entry) is some(earlier) {
    succeeds and identical(Snapshot { state, tape }, earlier)
  }

  choice = if branch.condition.is_saved {
    tape.pop_bool()
  } else {
    @holds(branch.condition.term, state)
  }

  @undo(if choice { branch.then } else { branch.otherwise }, edit state, edit tape)
}
