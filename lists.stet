// Runs the steps that change which items a list has.

part of machine

fn Machine.run_insert(edit self, slot: Slot, pieces: [Piece], edit state: S, edit tape: Tape) {
  keys = @evaluate_keys(slot.keys, state)
  var item = @pack_pieces(pieces, state)
  path = slot.site(keys).locate(:put_in, state) else fail Fault.out_of_range(slot.list.name)
  if not state.splice_item(path, :put_in, edit item) { fail Fault.breaks_rule(slot.list.name) }
  save_keys<S, E>(slot.keys, keys, edit tape)
}

fn Machine.undo_insert(edit self, slot: Slot, edit state: S, edit tape: Tape) {
  path = @recall_site(slot, state, edit tape).locate(:take_out, state) else fail Mismatch {}
  var discarded = Tape.new()
  _ = state.splice_item(path, :take_out, edit discarded)
}

fn Machine.run_remove(edit self, slot: Slot, edit state: S, edit tape: Tape) {
  keys = @evaluate_keys(slot.keys, state)
  path = slot.site(keys).locate(:take_out, state) else fail Fault.out_of_range(slot.list.name)
  _ = state.splice_item(path, :take_out, edit tape)
  save_keys<S, E>(slot.keys, keys, edit tape)
}

fn Machine.undo_remove(edit self, slot: Slot, edit state: S, edit tape: Tape) {
  path = @recall_site(slot, state, edit tape).locate(:put_in, state) else fail Mismatch {}
  if not state.splice_item(path, :put_in, edit tape) { fail Mismatch {} }
}

fn Machine.run_move(edit self, from: Slot, to: Slot, edit state: S, edit tape: Tape) {
  from_keys = @evaluate_keys(from.keys, state)
  to_keys = @evaluate_keys(to.keys, state)
  source = from.site(from_keys)
  taken = source.locate(:take_out, state) else fail Fault.out_of_range(from.list.name)
  destination = to.site(to_keys).after_taking(source) else fail Fault.out_of_range(to.list.name)
  put = destination.locate_after(taken, state) else fail Fault.out_of_range(to.list.name)
  state.carry_item(taken, put)
  save_keys<S, E>(from.keys, from_keys, edit tape)
  save_keys<S, E>(to.keys, to_keys, edit tape)
}

fn Machine.undo_move(edit self, from: Slot, to: Slot, edit state: S, edit tape: Tape) {
  named = @recall_site(to, state, edit tape)
  source = @recall_site(from, state, edit tape)
  destination = named.after_taking(source) else fail Mismatch {}
  taken = destination.locate(:take_out, state) else fail Mismatch {}
  put = source.locate_after(taken, state) else fail Mismatch {}
  state.carry_item(taken, put)
}

// Returns a spare tape that holds a new item. Its terms are worked out first to last, and then its
// pieces are packed last to first.
fn Machine.pack_pieces(edit self, pieces: [Piece], state: S) -> Tape {
  start = @stack.size
  for piece in pieces {
    match piece {
      :value(_, term) => {
        word = evaluate(term, state, @event, edit @stack)
        @stack.push(word)
      }
      :copy_of(place) => push_values(place.path, state, @event, edit @stack)
    }
  }

  var item = Tape.new(), end = @stack.size
  for piece in reverse pieces {
    match piece {
      :value(kind, _) => {
        end -= 1
        if kind == :bool {
          item.push_bool(to_bool(@stack[end]))
        } else {
          item.push_int(@stack[end])
        }
      }
      :copy_of(place) => {
        path = @stack[end - place.path.size..end]
        end -= path.size
        is_found = match place.root {
          :state => state.pack_part(path, edit item)
          :event => @event.pack_part(path, edit item)
        }

        if not is_found { fail Fault.out_of_range(place.name) }
      }
    }
  }

  @stack.truncate(start)
  item
}

fn Machine.evaluate_keys(edit self, keys: [Recalled], state: S) -> List<Int> {
  var words = List<Int>()
  for key in keys { words.push(evaluate(key.term, state, @event, edit @stack)) }
  words
}

fn Machine.recall_site(edit self, slot: Slot, state: S, edit tape: Tape) -> Site {
  start = @stack.size
  @recall_keys(slot.keys, state, edit tape)
  site = slot.site(@stack[start..])
  @stack.truncate(start)
  site
}
