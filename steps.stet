// The steps that a procedure is made of, and the ways to join them. Nothing is checked until
// `Procedure.new`, so a Step can be kept, and used in any number of procedures.

part of reversible

pub type Step { statement: Statement }

pub fn sequence(steps: [Step]) -> Step { Step { statement: statement_of(steps) } }

// An ordinary overwrite. It saves a bit for a Bool. For a number it saves the difference from the
// old value, which takes 1 bit if there's none, and at most 70.
pub fn set(target: Expr, value: any Value) -> Step {
  Step { statement: :overwrite(target.node, node_of(value)) }
}

fn statement_of(steps: [Step]) -> Statement { :sequence(steps.map(step => step.statement)) }
