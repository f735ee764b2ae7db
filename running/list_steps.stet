// Runs the steps that change which items a list has.

part of machine

fn Machine.run_insert(edit self, insertion: Insertion, edit state: S, edit tape: Tape) {
  spec context = (old self).context()
  spec entry = Snapshot { state: old state, tape: old tape }
  spec action = Action.insert(insertion)
  spec is_planned = is_sound(action, old @stack.size)

  claim if succeeds { @stack == old @stack } else { (old @stack).is_prefix_of(@stack) }
  claim if fails { identical(Snapshot { state, tape }, entry) }
  claim if is_planned and succeeds { has_run(action, context, entry, Snapshot { state, tape }) }

  // The item isn't saved.
  claim tape.size_in_bits() <= (old tape).size_in_bits() + most_bits_for(insertion.slot.keys)

  slot = insertion.slot
  keys = @evaluate_keys(slot.keys, state)
  var item = @pack_pieces(insertion.item, state)
  path = slot.site(keys).locate(:put_in, state) else fail Fault.out_of_range(slot.list.name)
  if not state.splice_item(path, :put_in, edit item) { fail Fault.breaks_rule(slot.list.name) }
  if not item.is_empty() {
    panic("an item is checked against its list's type when it's compiled")
  }

  proof if is_planned {
    splice_keeps_terms(action, slot, keys, path, context.view(old state), state)
  }

  save_keys<S, E>(slot.keys, keys, edit tape)

  // The backward run finds the same site, and takes out the same item.
  proof if is_planned {
    prove recalled_site(slot, context.view(state), tape) == (slot.site(keys), old tape)
    prove slot.site(keys).path_in(state, :take_out) == path and item == Tape.new()
    prove identical(before_insert(slot, context, Snapshot { state, tape }), some(entry))
  }
}

fn Machine.undo_insert(edit self, insertion: Insertion, edit state: S, edit tape: Tape) {
  spec context = (old self).context()
  spec entry = Snapshot { state: old state, tape: old tape }

  claim if succeeds { @stack == old @stack }
  claim if is_sound(:insert(insertion), old @stack.size)
      and before_action(:insert(insertion), context, entry) is some(earlier) {
    succeeds and identical(Snapshot { state, tape }, earlier)
  }

  site = @recall_site(insertion.slot, state, edit tape)
  path = site.locate(:take_out, state) else fail Mismatch {}
  var discarded = Tape.new()
  _ = state.splice_item(path, :take_out, edit discarded)
}

fn Machine.run_remove(edit self, slot: Slot, edit state: S, edit tape: Tape) {
  spec context = (old self).context()
  spec entry = Snapshot { state: old state, tape: old tape }
  spec action = Action.remove(slot)
  spec is_planned = is_sound(action, old @stack.size)

  claim if succeeds { @stack == old @stack } else { (old @stack).is_prefix_of(@stack) }
  claim if fails { identical(Snapshot { state, tape }, entry) }
  claim if is_planned and succeeds { has_run(action, context, entry, Snapshot { state, tape }) }

  keys = @evaluate_keys(slot.keys, state)
  path = slot.site(keys).locate(:take_out, state) else fail Fault.out_of_range(slot.list.name)
  _ = state.splice_item(path, :take_out, edit tape)
  proof if is_planned {
    splice_keeps_terms(action, slot, keys, path, context.view(old state), state)
  }

  save_keys<S, E>(slot.keys, keys, edit tape)
}

fn Machine.undo_remove(edit self, slot: Slot, edit state: S, edit tape: Tape) {
  spec context = (old self).context()
  spec entry = Snapshot { state: old state, tape: old tape }

  claim if succeeds { @stack == old @stack }
  claim if is_sound(:remove(slot), old @stack.size)
      and before_action(:remove(slot), context, entry) is some(earlier) {
    succeeds and identical(Snapshot { state, tape }, earlier)
  }

  path = @recall_site(slot, state, edit tape).locate(:put_in, state) else fail Mismatch {}
  if not state.splice_item(path, :put_in, edit tape) { fail Mismatch {} }
}

fn Machine.run_move(edit self, from: Slot, to: Slot, edit state: S, edit tape: Tape) {
  spec context = (old self).context()
  spec entry = Snapshot { state: old state, tape: old tape }
  spec action = Action.move(from, to)
  spec is_planned = is_sound(action, old @stack.size)

  claim if succeeds { @stack == old @stack } else { (old @stack).is_prefix_of(@stack) }
  claim if fails { identical(Snapshot { state, tape }, entry) }
  claim if is_planned and succeeds { has_run(action, context, entry, Snapshot { state, tape }) }

  // The item isn't saved.
  claim tape.size_in_bits()
    <= (old tape).size_in_bits() + most_bits_for(from.keys) + most_bits_for(to.keys)

  from_keys = @evaluate_keys(from.keys, state)
  to_keys = @evaluate_keys(to.keys, state)
  source = from.site(from_keys)
  taken = source.locate(:take_out, state) else fail Fault.out_of_range(from.list.name)
  destination = to.site(to_keys).after_taking(source) else fail Fault.out_of_range(to.list.name)
  put = destination.locate_after(taken, state) else fail Fault.out_of_range(to.list.name)
  state.carry_item(taken, put)
  proof move_is_found_again(source, destination, taken, put, old state, state)
  proof if is_planned {
    move_keeps_terms(from, to, from_keys, to_keys, taken, put, context.view(old state), state)
  }

  save_keys<S, E>(from.keys, from_keys, edit tape)
  spec between = tape
  save_keys<S, E>(to.keys, to_keys, edit tape)

  // The backward run finds the same two sites.
  proof if is_planned {
    prove recalled_site(to, context.view(state), tape) == (to.site(to_keys), between)
    prove recalled_site(from, context.view(state), between) == (source, old tape)
    prove identical(before_move(from, to, context, Snapshot { state, tape }), some(entry))
  }
}

fn Machine.undo_move(edit self, from: Slot, to: Slot, edit state: S, edit tape: Tape) {
  spec context = (old self).context()
  spec entry = Snapshot { state: old state, tape: old tape }

  claim if succeeds { @stack == old @stack }
  claim if is_sound(:move(from, to), old @stack.size)
      and before_action(:move(from, to), context, entry) is some(earlier) {
    succeeds and identical(Snapshot { state, tape }, earlier)
  }

  named = @recall_site(to, state, edit tape)
  source = @recall_site(from, state, edit tape)
  destination = named.after_taking(source) else fail Mismatch {}
  taken = destination.locate(:take_out, state) else fail Mismatch {}
  put = source.locate_after(taken, state) else fail Mismatch {}
  state.carry_item(taken, put)
}

// Returns a spare tape that holds a new item. Its terms are worked out first to last, and then its
// pieces are packed last to first.
fn Machine.pack_pieces(edit self, pieces: [Piece], state: S) -> Tape {
  claim if succeeds { @stack == old @stack } else { (old @stack).is_prefix_of(@stack) }

  start = @stack.size
  for piece in pieces {
    match piece {
      :value(_, term) => {
        word = evaluate(term, state, @event, edit @stack)
        @stack.push(word)
      }
      :copy_of(place) => push_values(place.path, state, @event, edit @stack)
    }
  }

  var item = Tape.new(), end = @stack.size
  for piece in reverse pieces {
    match piece {
      :value(kind, _) => {
        end -= 1
        if kind == :bool {
          item.push_bool(to_bool(@stack[end]))
        } else {
          item.push_int(@stack[end])
        }
      }
      :copy_of(place) => {
        path = @stack[end - place.path.size..end]
        end -= path.size
        is_found = match place.root {
          :state => state.pack_part(path, edit item)
          :event => @event.pack_part(path, edit item)
        }

        if not is_found { fail Fault.out_of_range(place.name) }
      }
    }
  }

  @stack.truncate(start)
  item
}

fn Machine.evaluate_keys(edit self, keys: [Recalled], state: S) -> List<Int> {
  claim if succeeds { @stack == old @stack } else { (old @stack).is_prefix_of(@stack) }
  claim if succeeds and every key in keys { is_in_scope(key.term, old @stack.size) } {
    gives_keys((old self).context().view(state), keys, result)
  }

  var words = List<Int>()
  for key in keys { words.push(evaluate(key.term, state, @event, edit @stack)) }
  words
}

fn Machine.recall_site(edit self, slot: Slot, state: S, edit tape: Tape) -> Site {
  claim if succeeds { @stack == old @stack }
  claim if slot.is_in_scope(old @stack.size) {
    recalled = recalled_site(slot, (old self).context().view(state), old tape)
    if succeeds { recalled == (result, tape) } else { recalled is none }
  }

  start = @stack.size
  @recall_keys(slot.keys, state, edit tape)
  site = slot.site(@stack[start..])
  @stack.truncate(start)
  site
}
