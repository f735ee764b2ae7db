// Compiles statements into actions, which say what each run has to save.

import ../cells { Cells }
import ../problems { Refusal }
import ../running/changes { Change }
import ../running/list_sites { Site }
import ../running/terms { Piece, Place, Term }
import ../specs/meaning { are_in_scope, is_in_scope }
import ../specs/outline
import ../state/words { Kind }
import ./footprint {
  all_spare, are_apart, borrowed, call_arguments, each_spares, may_change_each_other,
  may_change_places, may_change_term, reads_of_all, spares,
}
import ./scope { Scope }
import ./syntax { Node, Statement }

pub type Action =
  | overwrite(Overwrite)
  | update(Update)
  | record_swap(RecordSwap)
  | insert(Insertion)
  | remove(Slot)
  | move(from: Slot, to: Slot)
  | branch(Branch)
  | for_each(ForEach)
  | repeat_while(While)

// A term that the backward run needs too. It's saved if the action may change it, and otherwise
// it's worked out again.
pub data Recalled { term: Term, is_saved: Bool }

// `keys` is the target's path. An overwrite can move its own target, as `next[next[0]] = 0` can.
pub data Overwrite { target: Place, keys: List<Recalled>, kind: Kind, value: Term }

// An invertible step on cells.
pub data Update { change: Change, targets: List<Place>, operands: List<Term>, check: OperandCheck }

pub data RecordSwap { targets: [Place; 2], check: OperandCheck }

// An update or a swap of records needs a check if only a run can tell whether it changes an operand
// or an index. What it passes to a `call` is an operand too, and `arguments` has any that it may
// change.
pub data OperandCheck { is_needed: Bool, arguments: List<Term> }

// Where an item is taken or put. `keys` is the list's path, and then the position unless that's the
// end.
pub data Slot { list: Place, keys: List<Recalled> }

pub fn Slot.site(self, keys: [Int]) -> Site {
  Site { list: keys.first_items(@list.path.size), position: keys.get(@list.path.size) }
}

pub data Insertion { slot: Slot, item: List<Piece> }

pub data Branch { condition: Recalled, then: List<Action>, otherwise: List<Action> }

pub data ForEach { start: Recalled, end: Recalled, body: List<Action> }
pub data While { condition: Term, body: List<Action> }

pub fn compile<S: Cells, E: Cells>(statement: Statement, scope: Scope<S, E>) -> List<Action>
    fails Refusal {
  claim if succeeds { are_sound(result, scope.counters.size) }

  // No step is lost, added or made into another sort, however long its list and however deep.
  claim if succeeds {
    outline.of_actions(result) == outline.of_statement(statement)
  }

  match statement {
    :sequence(statements) => statements.flat_map(inner => compile(inner, scope))
    :overwrite(target, value) => {
      (place, kind) = scope.target(target)
      keys = plan_keys(place.path, [place])
      [:overwrite(Overwrite { target: place, keys, kind, value: scope.term(value, kind) })]
    }
    :update(:swap, [a, b], _) if scope.is_record(a) => {
      targets = scope.target_records(a, b)
      check = plan_check(targets, [], is_custom: false)
      [:record_swap(RecordSwap { targets, check })]
    }
    :update(change, targets, operands) => {
      kind = change.kind() else scope.target(targets[0]).1
      places = targets.map(target => scope.target_of_kind(target, kind))
      terms = operands.map(operand => scope.term(operand, :int))

      // The package's own proof does without these, but a user's for their own types may not.
      proof {
        prove every place in places { place.root == :state }
        prove every place in places { are_in_scope(place.path, scope.counters.size) }
        prove are_in_scope(terms, scope.counters.size)
      }

      [:update(plan_update(change, places, terms))]
    }
    :insert(list, position, item) => {
      place = scope.target_list(list)
      slot = plan_slot(place, position, [place], scope)
      [:insert(Insertion { slot, item: scope.new_item(item, place) })]
    }
    :remove(list, position) => {
      place = scope.target_list(list)
      [:remove(plan_slot(place, position, [place], scope))]
    }
    :move(from, from_position, to, to_position) => {
      source = scope.target_list(from)
      destination = scope.target_list_like(to, source)
      writes: [read Place; 2] = [source, destination]
      taken = plan_slot(source, from_position, writes, scope)
      [:move(taken, plan_slot(destination, to_position, writes, scope))]
    }
    :branch(condition, then, otherwise) => {
      term = scope.term(condition, :bool)
      [:branch(plan_branch(term, compile(then, scope), compile(otherwise, scope)))]
    }
    :for_each(counter, start, end, body) => {
      actions = compile(body, scope.with_counter(counter))
      [:for_each(plan_for_each(scope.term(start, :int), scope.term(end, :int), actions))]
    }
    :repeat_while(condition, body) => {
      term = scope.term(condition, :bool)
      actions = compile(body, scope)
      if not may_change_term(writes_of(actions), term) { fail Refusal.endless_loop("{condition}") }
      [:repeat_while(While { condition: term, body: actions })]
    }
  }
}

fn plan_update(take change: Change, take targets: List<Place>, take operands: List<Term>) -> Update
    fails Refusal {
  require change.takes(targets.size)

  claim if succeeds and every target in targets { target.root == :state } {
    identical(result.targets, targets) and identical(result.operands, operands) and result.is_safe()
  }

  check = plan_check(targets, operands, is_custom: change is :custom(_, _))
  Update { change, targets, operands, check }
}

// A custom step reads each of its targets to work out the others, so they're operands too.
fn plan_check(targets: [Place], operands: [Term], is_custom: Bool) -> OperandCheck fails Refusal {
  claim if succeeds and not result.is_needed and every target in targets { target.root == :state } {
    spares_inputs(targets, operands) and (not is_custom or are_all_apart(targets))
  }

  inputs = operands + targets.flat_map(target => target.path)
  places = reads_of_all(inputs)
  refuse_named_targets(targets, places, is_custom)
  writes = borrowed(targets)
  if may_change_places(writes, borrowed(places)) {
    OperandCheck { is_needed: true, arguments: arguments_to_check(writes, inputs) }
  } else {
    OperandCheck { is_needed: is_custom and may_change_each_other(writes), arguments: [] }
  }
}

// Refuses a target that's among the places that its step reads, or else one that's repeated.
fn refuse_named_targets(targets: [Place], places: [Place], refuses_repeats: Bool) fails Refusal {
  // A place can't be a key, since it may hold a function. But equal places have the same name.
  var by_name = Map<Str, List<read Place>>(), repeated: Str? = none
  for target in targets {
    edit namesakes = by_name.get_or_insert(target.name, [])
    if namesakes.has(target) {
      repeated = repeated else target.name
    } else {
      namesakes.push(target)
    }
  }

  for place in places {
    if by_name.get(place.name) is some(namesakes) and namesakes.has(place) {
      fail Refusal.changes_own_operand(place.name)
    }
  }

  if refuses_repeats and repeated is some(name) { fail Refusal.changes_own_operand(name) }
}

// Comparing this many pairs of places takes about a tenth of a second.
const many_pairs = 10_000_000

// Those arguments of the inputs' calls that the writes may change. Checking any other only wastes a
// run's time.
//
// This needs an answer for each argument, so splitting the places saves it nothing. Picking among
// 100,000 arguments for as many targets would take 100 s, so they're all kept past `many_pairs`.
fn arguments_to_check(writes: [read Place], inputs: [Term]) -> List<Term> {
  arguments = inputs.flat_map(call_arguments)
  if writes.size * (arguments.size + reads_of_all(arguments).size) > many_pairs { return arguments }

  arguments.filter(argument => may_change_term(writes, argument))
}

fn plan_slot<S: Cells, E: Cells>(
  list: Place,
  position: Node,
  writes: [read Place],
  scope: Scope<S, E>,
) -> Slot fails Refusal {
  claim if succeeds and are_in_scope(list.path, scope.counters.size) {
    identical(result.list, list)
      and result.begins_with_its_list()
      and result.is_in_scope(scope.counters.size)
      and every key in result.keys { key.is_saved == not each_spares(writes, key.term) }
  }

  terms = if position is :the_end { list.path } else { list.path + [scope.term(position, :int)] }
  Slot { list, keys: plan_keys(terms, writes) }
}

fn plan_keys(terms: [Term], writes: [read Place]) -> List<Recalled> {
  terms.map(term => recalled(term, writes))
}

fn plan_branch(
  take condition: Term,
  take then: List<Action>,
  take otherwise: List<Action>,
) -> Branch {
  // `otherwise` may be a long else-if chain, so it's only gone through if `then` doesn't settle it.
  var choice = recalled(condition, writes_of(then))
  if not choice.is_saved { choice = recalled(take choice.term, writes_of(otherwise)) }
  Branch { condition: choice, then, otherwise }
}

fn plan_for_each(take start: Term, take end: Term, take body: List<Action>) -> ForEach {
  writes = writes_of(body)
  ForEach { start: recalled(start, writes), end: recalled(end, writes), body }
}

fn recalled(take term: Term, writes: [read Place]) -> Recalled {
  Recalled { is_saved: may_change_term(writes, term), term }
}

fn writes_of(actions: [Action]) -> List<read Place> {
  claim every term: Term { each_spares(result, term) == all_leave(actions, term) }

  var writes = List<read Place>()
  push_writes(actions, edit writes)
  writes
}

// This runs once for each level around an action, so it gathers the targets without copying them.
fn push_writes(actions: [Action], edit writes: List<read Place>) {
  from actions

  claim every term: Term {
    each_spares(writes, term) == (each_spares(old writes, term) and all_leave(actions, term))
  }

  for _done, action in actions {
    invariant every term: Term {
      each_spares(writes, term)
        == (each_spares(old writes, term) and all_leave(actions[.._done], term))
    }

    match action {
      :overwrite(overwrite) => writes.push(overwrite.target)
      :update(update) => writes.append(borrowed(update.targets))
      :record_swap(records) => writes.append(borrowed(records.targets))
      :insert(Insertion { slot, .. }) | :remove(slot) => writes.push(slot.list)
      :move(from, to) => {
        writes.push(from.list)
        writes.push(to.list)
      }
      :branch(branch) => {
        push_writes(branch.then, edit writes)
        push_writes(branch.otherwise, edit writes)
      }
      :for_each(counted) => push_writes(counted.body, edit writes)
      :repeat_while(repeated) => push_writes(repeated.body, edit writes)
    }
  }
}

// The rest is for claims.

// Whether every place that an action may write is apart from all that a term reads.
pub spec fn leaves(action: Action, term: Term) -> Bool {
  match action {
    :overwrite(overwrite) => spares(overwrite.target, term)
    :update(update) => all_spare(update.targets, term)
    :record_swap(records) => all_spare(records.targets, term)
    :insert(Insertion { slot, .. }) | :remove(slot) => spares(slot.list, term)
    :move(from, to) => spares(from.list, term) and spares(to.list, term)
    :branch(branch) => all_leave(branch.then, term) and all_leave(branch.otherwise, term)
    :for_each(counted) => all_leave(counted.body, term)
    :repeat_while(repeated) => all_leave(repeated.body, term)
  }
}

pub spec fn all_leave(actions: [Action], term: Term) -> Bool {
  every action in actions { leaves(action, term) }
}

// What the machine relies on in an action that's inside `depth` counted loops. Each term is in
// scope, and is saved exactly when the action may change it.
pub spec fn is_sound(action: Action, depth: Int) -> Bool {
  match action {
    :overwrite(overwrite) => overwrite.keys.size == overwrite.target.path.size
      and every level, key in overwrite.keys {
        identical(key.term, overwrite.target.path[level]) and key.suits(action, depth)
      }
    :update(update) => update.is_safe() and update.is_in_scope(depth)
    :record_swap(records) => records.is_safe() and inputs_are_in_scope(records.targets, [], depth)
    :insert(Insertion { slot, .. }) | :remove(slot) => slot.suits(action, depth)
    :move(from, to) => from.suits(action, depth) and to.suits(action, depth)
    :branch(branch) => branch.condition.suits(action, depth)
      and are_sound(branch.then, depth)
      and are_sound(branch.otherwise, depth)
    :for_each(counted) => counted.start.suits(action, depth)
      and counted.end.suits(action, depth)
      and are_sound(counted.body, depth + 1)
    :repeat_while(repeated) => are_sound(repeated.body, depth)
  }
}

pub spec fn are_sound(actions: [Action], depth: Int) -> Bool {
  every action in actions { is_sound(action, depth) }
}

spec fn Recalled.suits(self, action: Action, depth: Int) -> Bool {
  is_in_scope(@term, depth) and @is_saved == not leaves(action, @term)
}

spec fn Slot.suits(self, action: Action, depth: Int) -> Bool {
  @begins_with_its_list() and every key in @keys { key.suits(action, depth) }
}

pub spec fn Slot.begins_with_its_list(self) -> Bool {
  @keys.size >= @list.path.size
    and every level, term in @list.path { identical(@keys[level].term, term) }
}

pub spec fn Slot.is_in_scope(self, depth: Int) -> Bool {
  every key in @keys { is_in_scope(key.term, depth) }
}

pub spec fn Update.is_in_scope(self, depth: Int) -> Bool {
  inputs_are_in_scope(@targets, @operands, depth)
}

// A step's inputs are its targets' paths and its operands.
pub inline spec fn inputs_are_in_scope(targets: [Place], operands: [Term], depth: Int) -> Bool {
  are_in_scope(operands, depth) and every target in targets { are_in_scope(target.path, depth) }
}

// A step only goes unchecked if no run of it can change an operand.
pub spec fn Update.is_safe(self) -> Bool {
  @change.takes(@targets.size)
    and (@check.is_needed
      or (spares_inputs(@targets, @operands)
        and (@change is not :custom(_, _) or are_all_apart(@targets))))
}

spec fn RecordSwap.is_safe(self) -> Bool { @check.is_needed or spares_inputs(@targets, []) }

pub spec fn spares_inputs(targets: [Place], operands: [Term]) -> Bool {
  (every operand in operands { all_spare(targets, operand) }) and every target in targets {
    every key in target.path { all_spare(targets, key) }
  }
}

pub spec fn are_all_apart(targets: [Place]) -> Bool {
  every j in 0..targets.size {
    every i in 0..j { are_apart(targets[i], targets[j]) }
  }
}
