// What going backward gives, for claims. The machine is proved to go backward just like this, and
// to go forward to a snapshot that this leads back from. Each function is none where it can't go
// on.

import ../cells { Cells }
import ../planning/plan { Action, Overwrite, Recalled, RecordSwap, Slot, Update, all_leave, leaves }
import ../running/list_sites { Site }
import ../running/terms { Term }
import ../state/batches { stored_back }
import ../state/words { are_words, from_bool }
import ../tape { Tape }
import ./meaning { View, is_in_scope, value_of, values_of }
import ./record_swaps { swapped_back }
import ./updates { changed, frame_of }

// What a run changes.
pub spec data Snapshot<S: Cells> { state: S, tape: Tape }

// What an action can only read.
pub spec data Context<E: Cells> { event: E, counters: List<Int> }

pub inline spec fn Context.view<E: Cells, S: Cells>(self, state: S) -> View<S, E> {
  View<S, E> { state, event: @event, counters: @counters }
}

pub inline spec fn Context.with_counter(self, counter: Int) -> Context<E> {
  Context<E> { event: @event, counters: @counters + [counter] }
}

// What a forward run of an action guarantees. Going backward from its end leads to its entry, and
// each term that it's said to leave alone has kept its value.
pub spec fn has_run<S: Cells, E: Cells>(
  action: Action,
  context: Context<E>,
  entry: Snapshot<S>,
  now: Snapshot<S>,
) -> Bool {
  identical(before_action(action, context, now), some(entry)) and every term: Term {
    if leaves(action, term) { keeps_term(term, context, entry.state, now.state) }
  }
}

// The same, for the first `count` actions.
pub spec fn have_run<S: Cells, E: Cells>(
  actions: [Action],
  count: Int,
  context: Context<E>,
  entry: Snapshot<S>,
  now: Snapshot<S>,
) -> Bool {
  identical(before_actions(actions, count, context, now), some(entry))
    and keeps_terms(actions, context, entry.state, now.state)
}

pub spec fn keeps_terms<S: Cells, E: Cells>(
  actions: [Action],
  context: Context<E>,
  before: S,
  after: S,
) -> Bool {
  every term: Term {
    if all_leave(actions, term) { keeps_term(term, context, before, after) }
  }
}

pub inline spec fn keeps_term<S: Cells, E: Cells>(
  term: Term,
  context: Context<E>,
  before: S,
  after: S,
) -> Bool {
  not is_in_scope(term, context.counters.size)
    or value_of(term, context.view(after)) == value_of(term, context.view(before))
}

// Undoes the first `count` actions, last first.
pub spec fn before_actions<S: Cells, E: Cells>(
  actions: [Action],
  count: Int,
  context: Context<E>,
  now: Snapshot<S>,
) -> Snapshot<S>? {
  decreases (weight_of_all(actions), 1, max(count, 0))

  if not 0 < count <= actions.size { return now }
  before_actions(actions, count - 1, context, try before_action(actions[count - 1], context, now))
}

pub spec fn before_action<S: Cells, E: Cells>(
  action: Action,
  context: Context<E>,
  now: Snapshot<S>,
) -> Snapshot<S>? {
  decreases (weight(action), 0, 0)

  match action {
    :overwrite(overwrite) => before_overwrite(overwrite, context, now)
    :update(update) => Snapshot { ..now, state: try before_update(update, context.view(now.state)) }
    :record_swap(records) => Snapshot {
      ..now,
      state: try before_record_swap(records, context.view(now.state)),
    }
    :insert(insertion) => before_insert(insertion.slot, context, now)
    :remove(slot) => before_remove(slot, context, now)
    :move(from, to) => before_move(from, to, context, now)
    :branch(branch) => {
      (choice, tape) = try recalled_choice(branch.condition, context.view(now.state), now.tape)
      if choice {
        before_actions(branch.then, branch.then.size, context, Snapshot { ..now, tape })
      } else {
        before_actions(branch.otherwise, branch.otherwise.size, context, Snapshot { ..now, tape })
      }
    }
    :for_each(counted) => {
      (end, rest) = try recalled_int(counted.end, context.view(now.state), now.tape)
      (start, tape) = try recalled_int(counted.start, context.view(now.state), rest)
      before_range(counted.body, start, end, context, Snapshot { ..now, tape })
    }
    :repeat_while(repeated) => {
      (passes, tape) = try now.tape.last_int()
      if passes < 0 { return none }
      before_passes(repeated.body, passes, context, Snapshot { ..now, tape })
    }
  }
}

pub spec fn before_range<S: Cells, E: Cells>(
  body: [Action],
  start: Int,
  end: Int,
  context: Context<E>,
  now: Snapshot<S>,
) -> Snapshot<S>? {
  decreases (weight_of_all(body), 2, max(end - start, 0))

  if end <= start { return now }
  earlier = try before_actions(body, body.size, context.with_counter(end - 1), now)
  before_range(body, start, end - 1, context, earlier)
}

pub spec fn before_passes<S: Cells, E: Cells>(
  body: [Action],
  passes: Int,
  context: Context<E>,
  now: Snapshot<S>,
) -> Snapshot<S>? {
  decreases (weight_of_all(body), 2, max(passes, 0))

  if passes <= 0 { return now }
  before_passes(body, passes - 1, context, try before_actions(body, body.size, context, now))
}

pub spec fn before_overwrite<S: Cells, E: Cells>(
  overwrite: Overwrite,
  context: Context<E>,
  now: Snapshot<S>,
) -> Snapshot<S>? {
  opaque

  (path, rest) =
    try recalled_path(overwrite.keys, overwrite.keys.size, context.view(now.state), now.tape)
  word = try now.state.word_at(path)
  if overwrite.kind == :bool {
    (was, tape) = try rest.last_bool()
    return Snapshot { state: now.state.with_word(path, from_bool(was)), tape }
  }

  (difference, tape) = try rest.last_int()
  was = Int.wrap(word + difference)
  if overwrite.kind.holds(was) {
    Snapshot { state: now.state.with_word(path, was), tape }
  } else {
    none
  }
}

pub spec fn before_update<S: Cells, E: Cells>(update: Update, view: View<S, E>) -> S? {
  frame = try frame_of(update, view)
  values = try changed(update.change, :backward, frame.values, frame.operands)
  if values.size != update.targets.size { return none }
  stored_back(update.targets, frame.paths, values, view.state)
}

pub spec fn before_record_swap<S: Cells, E: Cells>(records: RecordSwap, view: View<S, E>) -> S? {
  opaque

  [a, b] = records.targets
  swapped_back(try values_of(a.path, view), try values_of(b.path, view), view.state)
}

pub spec fn before_insert<S: Cells, E: Cells>(
  slot: Slot,
  context: Context<E>,
  now: Snapshot<S>,
) -> Snapshot<S>? {
  opaque

  (site, tape) = try recalled_site(slot, context.view(now.state), now.tape)
  (state, _) = try now.state.spliced(try site.path_in(now.state, :take_out), :take_out, Tape.new())
  Snapshot { state, tape }
}

pub spec fn before_remove<S: Cells, E: Cells>(
  slot: Slot,
  context: Context<E>,
  now: Snapshot<S>,
) -> Snapshot<S>? {
  opaque

  (site, rest) = try recalled_site(slot, context.view(now.state), now.tape)
  (state, tape) = try now.state.spliced(try site.path_in(now.state, :put_in), :put_in, rest)
  Snapshot { state, tape }
}

pub spec fn before_move<S: Cells, E: Cells>(
  from: Slot,
  to: Slot,
  context: Context<E>,
  now: Snapshot<S>,
) -> Snapshot<S>? {
  opaque

  (named, rest) = try recalled_site(to, context.view(now.state), now.tape)
  (source, tape) = try recalled_site(from, context.view(now.state), rest)
  taken = try (try named.after_taking(source)).path_in(now.state, :take_out)
  state = try now.state.carried(taken, try source.path_after(taken, now.state))
  Snapshot { state, tape }
}

// How many actions there are in a tree, which is why the recursion above ends.
spec fn weight(action: Action) -> Int {
  claim result > 0

  match action {
    :overwrite(_) | :update(_) | :record_swap(_) | :insert(_) | :remove(_) | :move(_, _) => 1
    :branch(branch) => 1 + weight_of_all(branch.then) + weight_of_all(branch.otherwise)
    :for_each(counted) => 1 + weight_of_all(counted.body)
    :repeat_while(repeated) => 1 + weight_of_all(repeated.body)
  }
}

spec fn weight_of_all(actions: [Action]) -> Int {
  claim result >= 0

  actions.sum(action => weight(action))
}

pub spec fn gives_unsaved_keys<S: Cells, E: Cells>(
  view: View<S, E>,
  keys: [Recalled],
  path: [Int],
) -> Bool {
  keys.size == path.size
    and every level, key in keys { key.is_saved or value_of(key.term, view) == path[level] }
}

// These give a value, and what's left of the tape.

pub spec fn recalled_path<S: Cells, E: Cells>(
  keys: [Recalled],
  count: Int,
  view: View<S, E>,
  tape: Tape,
) -> (List<Int>, Tape)? {
  if not 0 < count <= keys.size { return ([], tape) }
  (path, rest) = try recalled_path(keys, count - 1, view, tape)
  (key, left) = try recalled_int(keys[count - 1], view, rest)
  (path + [key], left)
}

pub spec fn recalled_site<S: Cells, E: Cells>(
  slot: Slot,
  view: View<S, E>,
  tape: Tape,
) -> (Site, Tape)? {
  (keys, rest) = try recalled_path(slot.keys, slot.keys.size, view, tape)
  if are_words(keys) { (slot.site(keys), rest) } else { none }
}

pub spec fn recalled_int<S: Cells, E: Cells>(
  number: Recalled,
  view: View<S, E>,
  tape: Tape,
) -> (Int, Tape)? {
  if number.is_saved { tape.last_int() } else { (try value_of(number.term, view), tape) }
}

pub spec fn recalled_choice<S: Cells, E: Cells>(
  condition: Recalled,
  view: View<S, E>,
  tape: Tape,
) -> (Bool, Tape)? {
  if condition.is_saved {
    tape.last_bool()
  } else {
    ((try value_of(condition.term, view)) != 0, tape)
  }
}

pub proof fn path_needs_each_key<S: Cells, E: Cells>(
  keys: [Recalled],
  few: Int,
  count: Int,
  view: View<S, E>,
  tape: Tape,
) {
  require 0 <= few <= count <= keys.size

  claim if recalled_path(keys, few, view, tape) is none {
    recalled_path(keys, count, view, tape) is none
  }

  if few < count { path_needs_each_key(keys, few, count - 1, view, tape) }
}

pub proof fn later_actions_are_ignored<S: Cells, E: Cells>(
  actions: [Action],
  end: Int,
  count: Int,
  context: Context<E>,
  now: Snapshot<S>,
) {
  require 0 <= count <= end <= actions.size

  claim identical(
    before_actions(actions[..end], count, context, now),
    before_actions(actions, count, context, now),
  )

  if count > 0 and before_action(actions[count - 1], context, now) is some(earlier) {
    later_actions_are_ignored(actions, end, count - 1, context, earlier)
  }
}
