// The steps that a procedure is made of, and the ways to join them. Nothing is checked until
// `Procedure.new`, so a Step can be kept, and used in any number of procedures.

part of reversible

pub type Step { statement: Statement }

pub fn sequence(steps: [Step]) -> Step { Step { statement: statement_of(steps) } }

// Runs one list of steps or the other. The choice takes one bit, which is only saved if a step in
// either list may change what the condition reads.
pub fn when(condition: Expr, then: [Step], otherwise: [Step] = []) -> Step {
  Step { statement: :branch(condition.node, statement_of(then), statement_of(otherwise)) }
}

// Runs the body with a counter that goes from `start` up to, but not including, `end`. Those are
// worked out once, and each is only saved if the body may change what it reads.
pub fn for_each(start: any Value, end: any Value, body: pure fn(Expr) -> List<Step>) -> Step {
  // The counter's id has to differ from that of each loop inside, even one that a helper has built.
  // So the body is built twice, the first time just to see how deep those go. That doubles with
  // each level of these loops, which NOTES.md accepts as a limit.
  id = statement_of(body(counter(0))).counter_depth() + 1
  Step { statement: :for_each(id, node_of(start), node_of(end), statement_of(body(counter(id)))) }
}

fn counter(id: Int) -> Expr { Expr { node: :counter(id) } }

// Runs the body for as long as the condition holds, and saves how many times that was. It's refused
// if the body can't change the condition, since it would then never end once it had begun.
pub fn repeat_while(condition: Expr, body: [Step]) -> Step {
  Step { statement: :repeat_while(condition.node, statement_of(body)) }
}

// An ordinary overwrite. It saves a bit for a Bool. For a number it saves the difference from the
// old value, which takes 1 bit if there's none, and at most 70.
pub fn set(target: Expr, value: any Value) -> Step {
  Step { statement: :overwrite(target.node, node_of(value)) }
}

// The steps below destroy nothing, so they save nothing. That's only so if a step leaves its
// operands alone, which include the indexes of its targets and the arguments of any `call`. One
// that doesn't is refused: when the procedure is built if it names the same place twice, and
// otherwise by the run in which it happens.

// These two are for Ints. Adding floats rounds, so write that with `set`.
pub fn add(target: Expr, amount: any Value) -> Step { update(:add, [target], [amount.expr()]) }

pub fn subtract(target: Expr, amount: any Value) -> Step {
  update(:subtract, [target], [amount.expr()])
}

// Exchanges two cells, or two whole records, of the same type. A record may hold whatever a list's
// item may, and the step counts as changing everything inside it.
pub fn swap(a: Expr, b: Expr) -> Step { update(:swap, [a, b], []) }

// Flips a Bool.
pub fn toggle(target: Expr) -> Step { update(:toggle, [target], []) }

// A step of your own, on Ints. Each function changes the targets' values, and is given the
// operands' too, in the order that they're listed here. It sees nothing else of the state.
//
// Every forward run tries `backward` on the new values, and is a Fault if that doesn't give the
// old.
pub fn invertible(
  targets: [Expr],
  operands: [Expr],
  take forward: fn(edit [Int], [Int]),
  take backward: fn(edit [Int], [Int]),
) -> Step {
  update(:custom(forward, backward), targets, operands)
}

// The steps below change a list's size, and count as changing everything inside its items. They
// work out every position, index and value before they change anything. Like `set`, they save a
// position or a list's index only if they may change what it reads, and `the_end` is never saved.

// Puts in a new item, which isn't saved. It's a value, a `record`, or a copy of a record, a list or
// an array in the state or the event.
pub fn insert(list: Expr, position: any Value, item: any Value) -> Step {
  Step { statement: :insert(list.node, node_of(position), node_of(item)) }
}

// Takes out an item, and saves each value in it and the size of each list in it.
pub fn remove(list: Expr, position: any Value) -> Step {
  Step { statement: :remove(list.node, node_of(position)) }
}

// Takes an item out of one list, and puts it into another with the same type of item, or into the
// same list. It ends up at `to_position`, and isn't saved.
pub fn move(from: Expr, from_position: any Value, to: Expr, to_position: any Value) -> Step {
  Step { statement: :move(from.node, node_of(from_position), to.node, node_of(to_position)) }
}

fn update(take change: Change, targets: [Expr], operands: [Expr]) -> Step {
  Step { statement: :update(change, nodes(targets), nodes(operands)) }
}

fn statement_of(steps: [Step]) -> Statement { :sequence(steps.map(step => step.statement)) }
