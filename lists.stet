// Runs the steps that change which items a list has.

part of machine

fn Machine.run_remove(edit self, slot: Slot, edit state: S, edit tape: Tape) {
  keys = @evaluate_keys(slot.keys, state)
  path = slot.site(keys).locate(:take_out, state) else fail Fault.out_of_range(slot.list.name)
  _ = state.splice_item(path, :take_out, edit tape)
  save_keys<S, E>(slot.keys, keys, edit tape)
}

fn Machine.undo_remove(edit self, slot: Slot, edit state: S, edit tape: Tape) {
  path = @recall_site(slot, state, edit tape).locate(:put_in, state) else fail Mismatch {}
  if not state.splice_item(path, :put_in, edit tape) { fail Mismatch {} }
}

fn Machine.evaluate_keys(edit self, keys: [Recalled], state: S) -> List<Int> {
  var words = List<Int>()
  for key in keys { words.push(evaluate(key.term, state, @event, edit @stack)) }
  words
}

fn Machine.recall_site(edit self, slot: Slot, state: S, edit tape: Tape) -> Site {
  start = @stack.size
  @recall_keys(slot.keys, state, edit tape)
  site = slot.site(@stack[start..])
  @stack.truncate(start)
  site
}
