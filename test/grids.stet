// Builds, runs and undoes steps that name 100,000 cells. That only ends in time if their places
// aren't compared pair by pair.

import random
import reversible { Expr, Procedure, Step, Tape, add, call, event, invertible, state, when }

const count = 100_000
const width = 250
const time_limit = 10s

data Pair { one: Int = 1, zero: Int = 0 }

data Grid {
  items: List<Int> = List.filled_by(count, k => k),
  ones: List<Int> = List.filled(count, 1),
  zeros: List<Int> = List.filled(count, 0),
  rows: List<List<Int>> = List.filled(count / width, List.filled(width, 1)),
  pairs: List<Pair> = List.filled(count, Pair {}),
  shelves: List<[Int; 2]> = List.filled(count, [0, 0]),
  start: Int = 0,
}

data Tick { i: Int = 0, j: Int = 0 }

fn flip(edit values: [Int], _operands: [Int]) { values.reverse() }
fn total(values: [Int]) -> Int { values.sum() }

fn all_of(list: Str) -> List<Expr> { List.filled_by(count, k => state(list).at(k)) }

fn branch(tested: [Expr], written: [Expr]) -> Step {
  when(call(total, tested).is_above(0), written.map(cell => add(cell, 1)))
}

data Problem { step: Text, why: Text }

// The step has to give a grid, save nothing, and be undone.
fn check(name: Str, step: Step, expected: Grid) {
  var grid = Grid {}, tape = Tape.new()
  started = Clock.monotonic()
  procedure = Procedure<Grid, Tick>.new([step])
  procedure.forward(edit grid, Tick {}, edit tape)
  if grid != expected { fail Problem { step: name, why: "it gave the wrong grid" } }
  if not tape.is_empty() { fail Problem { step: name, why: "it saved something" } }

  procedure.backward(edit grid, Tick {}, edit tape)
  taken = Clock.monotonic() - started
  if grid != Grid {} { fail Problem { step: name, why: "it wasn't undone" } }
  if taken > time_limit { fail Problem { step: name, why: "it took {taken}" } }
  Console.print("{name}: {taken}")
}

// Ways to name all the ones of a list or of the rows, which show that no two are the same cell.
type Naming = in_order | from_event | from_state | by_row | by_shifted_row

fn Naming.cell(self, k: Int) -> Expr {
  match self {
    :in_order => state("ones").at(k)
    :from_event => state("ones").at(event("i").plus(k))
    :from_state => state("ones").at(state("start").plus(k))
    :by_row => state("rows").at(k / width).at(k % width)
    :by_shifted_row => state("rows").at(event("i").plus(k / width)).at(event("j").plus(k % width))
  }
}

// One step takes all the cells. Another tests the first half of them, and adds to the second.
fn check_naming(naming: Naming, order: [Int]) {
  cells = order.map(k => naming.cell(k))
  check("{naming.name} reversal", invertible(cells, all_of("zeros"), flip, flip), Grid {})

  var expected = Grid {}
  for k in order[count / 2..] {
    if naming is :by_row | :by_shifted_row {
      expected.rows[k / width][k % width] = 2
    } else {
      expected.ones[k] = 2
    }
  }

  check("{naming.name} branch", branch(cells[..count / 2], cells[count / 2..]), expected)
}

// In these, only a run can tell which items the indexes name.
fn check_unknown_indexes() {
  looked_up = all_of("items")
  called = looked_up.map(index => call(total, [index]))
  for (name, indexes) in [("looked up", looked_up), ("called", called)] {
    ones = indexes.map(index => state("pairs").at(index).field("one"))
    zeros = indexes.map(index => state("pairs").at(index).field("zero"))
    check("{name} reversal", invertible(ones, [], flip, flip), Grid {})
    check("{name} branch", branch(ones, zeros), Grid {
      pairs: List.filled(count, Pair { zero: 1 }),
    })
  }

  shifted = List.filled_by(count, k => Naming.from_event.cell(k))
  check("wide operand", invertible(all_of("ones"), [call(total, shifted)], flip, flip), Grid {})

  // Each argument may be just one of the targets.
  fronts = all_of("shelves").map(shelf => shelf.at(event("i")))
  backs = all_of("shelves").map(shelf => shelf.at(1))
  check("paired operand", invertible(fronts, [call(total, backs)], flip, flip), Grid {})
}

fn main() {
  reversed = Grid { items: List.filled_by(count, k => count - 1 - k) }
  check("reversal", invertible(all_of("items"), [], flip, flip), reversed)
  check("branch", branch(all_of("ones"), all_of("zeros")), Grid { zeros: List.filled(count, 1) })

  var order = List.filled_by(count, k => k), rng = random.new(1)
  for naming in Naming.all { check_naming(naming, order) }
  rng.shuffle(edit order)
  for naming in Naming.all { check_naming(naming, order) }
  check_unknown_indexes()
}
