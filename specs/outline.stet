// The sorts of a procedure's steps, in order and with their nesting, for claims. Compiling is
// proved to keep that.

import ../planning/plan { Action }
import ../planning/syntax { Statement }

// `end` closes a loop's body, or one side of a branch.
pub spec type Mark =
  | overwrite
  | update
  | insert
  | remove
  | move
  | branch
  | for_each
  | repeat_while
  | end

pub spec fn of_statement(statement: Statement) -> List<Mark> {
  match statement {
    :sequence(statements) => statements.flat_map(inner => of_statement(inner))
    :overwrite(_, _) => [:overwrite]
    :update(_, _, _) => [:update]
    :insert(_, _, _) => [:insert]
    :remove(_, _) => [:remove]
    :move(_, _, _, _) => [:move]
    :branch(_, then, otherwise) =>
      [Mark.branch] + of_statement(then) + [:end] + of_statement(otherwise) + [:end]
    :for_each(_, _, _, body) => [Mark.for_each] + of_statement(body) + [:end]
    :repeat_while(_, body) => [Mark.repeat_while] + of_statement(body) + [:end]
  }
}

pub spec fn of_actions(actions: [Action]) -> List<Mark> {
  actions.flat_map(action => of_action(action))
}

spec fn of_action(action: Action) -> List<Mark> {
  match action {
    :overwrite(_) => [:overwrite]
    :update(_) | :record_swap(_) => [:update]
    :insert(_) => [:insert]
    :remove(_) => [:remove]
    :move(_, _) => [:move]
    :branch(branch) =>
      [Mark.branch] + of_actions(branch.then) + [:end] + of_actions(branch.otherwise) + [:end]
    :for_each(counted) => [Mark.for_each] + of_actions(counted.body) + [:end]
    :repeat_while(repeated) => [Mark.repeat_while] + of_actions(repeated.body) + [:end]
  }
}
