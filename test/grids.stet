// Builds, runs and undoes steps that name 100,000 cells. That only ends in time if their places
// aren't compared pair by pair.

import reversible { Expr, Procedure, Step, Tape, add, call, invertible, state, when }

const count = 100_000
const time_limit = 10s

data Grid {
  items: List<Int> = List.filled_by(count, k => k),
  ones: List<Int> = List.filled(count, 1),
  zeros: List<Int> = List.filled(count, 0),
}

data Tick {}

fn flip(edit values: [Int], _operands: [Int]) { values.reverse() }
fn total(values: [Int]) -> Int { values.sum() }

fn all_of(list: Str) -> List<Expr> { List.filled_by(count, k => state(list).at(k)) }

fn branch(tested: [Expr], written: [Expr]) -> Step {
  when(call(total, tested).is_above(0), written.map(cell => add(cell, 1)))
}

data Problem { step: Text, why: Text }

// The step has to give a grid, save nothing, and be undone.
fn check(name: Str, step: Step, expected: Grid) {
  var grid = Grid {}, tape = Tape.new()
  started = Clock.monotonic()
  procedure = Procedure<Grid, Tick>.new([step])
  procedure.forward(edit grid, Tick {}, edit tape)
  if grid != expected { fail Problem { step: name, why: "it gave the wrong grid" } }
  if not tape.is_empty() { fail Problem { step: name, why: "it saved something" } }

  procedure.backward(edit grid, Tick {}, edit tape)
  taken = Clock.monotonic() - started
  if grid != Grid {} { fail Problem { step: name, why: "it wasn't undone" } }
  if taken > time_limit { fail Problem { step: name, why: "it took {taken}" } }
  Console.print("{name}: {taken}")
}

fn main() {
  reversed = Grid { items: List.filled_by(count, k => count - 1 - k) }
  check("reversal", invertible(all_of("items"), [], flip, flip), reversed)
  check("branch", branch(all_of("ones"), all_of("zeros")), Grid { zeros: List.filled(count, 1) })
}
