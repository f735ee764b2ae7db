// Compiles statements into actions, which say what each run has to save.

import ./cells { Cells, Kind }
import ./changes { Change }
import ./footprint { may_change, reads }
import ./problems { Refusal }
import ./scope { Scope }
import ./syntax { Node, Statement }
import ./terms { Place, Term }

pub type Action =
  | overwrite(Overwrite)
  | update(Update)
  | branch(Branch)
  | for_each(ForEach)
  | repeat_while(While)

// A term that the backward run needs too. It's saved if the action may change it, and otherwise
// it's worked out again.
pub data Recalled { term: Term, is_saved: Bool }

// `keys` is the target's path. An overwrite can move its own target, as `next[next[0]] = 0` can.
pub data Overwrite { target: Place, keys: List<Recalled>, kind: Kind, value: Term }

// An invertible step. It needs a check if only a run can tell whether it changes an operand.
pub data Update { change: Change, targets: List<Place>, operands: List<Term>, needs_check: Bool }

pub data Branch { condition: Recalled, then: List<Action>, otherwise: List<Action> }

pub data ForEach { start: Recalled, end: Recalled, body: List<Action> }
pub data While { condition: Term, body: List<Action> }

pub fn compile<S: Cells, E: Cells>(statement: Statement, scope: Scope<S, E>) -> List<Action>
    fails Refusal {
  match statement {
    :sequence(statements) => statements.flat_map(inner => compile(inner, scope))
    :overwrite(target, value) => {
      (place, kind) = scope.target(target)
      writes = [place]
      keys = place.path.map(key => recalled(key, writes))
      [:overwrite(Overwrite { target: place, keys, kind, value: scope.term(value, kind) })]
    }
    :update(change, targets, operands) => {
      kind = change.kind() else scope.target(targets[0]).1
      places = targets.map(target => scope.target_of_kind(target, kind))
      [:update(plan_update(change, places, operands.map(operand => scope.term(operand, :int))))]
    }
    :branch(condition, then, otherwise) => {
      term = scope.term(condition, :bool)
      [:branch(plan_branch(term, compile(then, scope), compile(otherwise, scope)))]
    }
    :for_each(counter, start, end, body) => {
      actions = compile(body, scope.with_counter(counter))
      [:for_each(plan_for_each(scope.term(start, :int), scope.term(end, :int), actions))]
    }
    :repeat_while(condition, body) => {
      term = scope.term(condition, :bool)
      actions = compile(body, scope)
      if not may_change(writes_of(actions), term) { fail Refusal.endless_loop("{condition}") }
      [:repeat_while(While { condition: term, body: actions })]
    }
  }
}

fn plan_update(take change: Change, take targets: List<Place>, take operands: List<Term>) -> Update
    fails Refusal {
  inputs = operands + targets.flat_map(target => target.path)
  for place in inputs.flat_map(reads) {
    if targets.has(place) { fail Refusal.changes_own_operand(place.name) }
  }

  var needs_check = inputs.any(input => may_change(targets, input))

  // A custom step reads each of its targets to work out the others, so they're operands too.
  if change is :custom(_, _) {
    for index, target in targets {
      earlier = targets[..index]
      if earlier.has(target) { fail Refusal.changes_own_operand(target.name) }
      if may_change(earlier, :load(target)) { needs_check = true }
    }
  }

  Update { change, targets, operands, needs_check }
}

fn plan_branch(condition: Term, take then: List<Action>, take otherwise: List<Action>) -> Branch {
  Branch { condition: recalled(condition, writes_of(then) + writes_of(otherwise)), then, otherwise }
}

fn plan_for_each(start: Term, end: Term, take body: List<Action>) -> ForEach {
  writes = writes_of(body)
  ForEach { start: recalled(start, writes), end: recalled(end, writes), body }
}

fn writes_of(actions: [Action]) -> List<Place> {
  actions.flat_map(action => match action {
    :overwrite(overwrite) => [overwrite.target]
    :update(update) => update.targets
    :branch(branch) => writes_of(branch.then) + writes_of(branch.otherwise)
    :for_each(counted) => writes_of(counted.body)
    :repeat_while(repeated) => writes_of(repeated.body)
  })
}

fn recalled(term: Term, writes: [Place]) -> Recalled {
  Recalled { term, is_saved: may_change(writes, term) }
}
