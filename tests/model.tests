// Runs random handlers both as procedures and in a plain model, which shares no code with the
// package. A board is small, so that places often turn out to be the same.

import random { Rng }
import reversible {
  Expr, Procedure, Step, Tape, add, call, constant, event, for_each, invertible, repeat_while, set,
  state, subtract, swap, when,
}

const cell_count = 4
const max_passes = 5

// Only while loops touch `passes`, which is how they all end.
data Board { scalars: [Int; 2], cells: List<Int>, passes: Int }
data Move { at: Int }

type Spot = scalar(Int) | cell(Number)

type Number =
  | fixed(Int)
  | moved_at
  | counter(Int)
  | value(Spot)
  | sum(Number, Int)
  | wrapped(Number)

type Line =
  | assign(Spot, Number)
  | increase(Spot, Number)
  | decrease(Spot, Number)
  | exchange(Spot, Spot)
  | mix(Spot, Spot, Number)
  | if_below(Number, Number, List<Line>, List<Line>)
  | count(Number, Number, List<Line>)
  | while_below(Number, Number, List<Line>)

fn random_spot(edit rng: Rng, loops: Int) -> Spot {
  if rng.chance(0.55) { :scalar(rng.below(2)) } else { :cell(random_index(edit rng, loops)) }
}

// It's usually in range.
fn random_index(edit rng: Rng, loops: Int) -> Number {
  match rng.below(8) {
    0 | 1 => :fixed(rng.below(cell_count))
    2 => random_number(edit rng, loops)
    else => :wrapped(random_number(edit rng, loops))
  }
}

fn random_number(edit rng: Rng, loops: Int) -> Number {
  match rng.below(7) {
    0 => :fixed(rng.below(4))
    1 => :moved_at
    2 if loops > 0 => :counter(rng.below(loops))
    3 => :sum(random_number(edit rng, loops), rng.below(3) - 1)
    else => :value(random_spot(edit rng, loops))
  }
}

fn random_lines(edit rng: Rng, loops: Int, depth: Int) -> List<Line> {
  List.filled_by(rng.below(3) + 1, _ => random_line(edit rng, loops, depth))
}

fn random_line(edit rng: Rng, loops: Int, depth: Int) -> Line {
  (spot, other) = (random_spot(edit rng, loops), random_spot(edit rng, loops))
  (a, b) = (random_number(edit rng, loops), random_number(edit rng, loops))
  match rng.below(if depth == 0 { 6 } else { 11 }) {
    0 | 1 => :assign(spot, a)
    2 => :increase(spot, a)
    3 => :decrease(spot, a)
    4 => :exchange(spot, other)
    5 => :mix(spot, other, a)
    6 => :count(:wrapped(a), :wrapped(b), random_lines(edit rng, loops + 1, depth - 1))
    7 => :while_below(a, b, random_lines(edit rng, loops, depth - 1))
    else => {
      then = random_lines(edit rng, loops, depth - 1)
      :if_below(
        a,
        b,
        then,
        if rng.chance(0.5) { [] } else { random_lines(edit rng, loops, depth - 1) },
      )
    }
  }
}

// The lines as steps of a procedure.

fn wrap(values: [Int]) -> Int { values[0].floor_mod(cell_count) }

fn mix(edit pair: [Int], operands: [Int]) { (pair[0], pair[1]) = (pair[1], pair[0] ^ operands[0]) }

fn unmix(edit pair: [Int], operands: [Int]) {
  (pair[0], pair[1]) = (pair[1] ^ operands[0], pair[0])
}

fn Spot.expr(self, counters: [Expr]) -> Expr {
  match self {
    :scalar(index) => state("scalars").at(index)
    :cell(index) => state("cells").at(index.expr(counters))
  }
}

fn Number.expr(self, counters: [Expr]) -> Expr {
  match self {
    :fixed(n) => constant(n)
    :moved_at => event("at")
    :counter(level) => counters[level]
    :value(spot) => spot.expr(counters)
    :sum(base, n) => if n < 0 { base.expr(counters).minus(-n) } else { base.expr(counters).plus(n) }
    :wrapped(number) => call(wrap, [number.expr(counters)])
  }
}

fn steps_of(lines: [Line], counters: [Expr]) -> List<Step> {
  lines.map(line => match line {
    :assign(spot, n) => set(spot.expr(counters), n.expr(counters))
    :increase(spot, n) => add(spot.expr(counters), n.expr(counters))
    :decrease(spot, n) => subtract(spot.expr(counters), n.expr(counters))
    :exchange(a, b) => swap(a.expr(counters), b.expr(counters))
    :mix(a, b, n) =>
      invertible([a.expr(counters), b.expr(counters)], [n.expr(counters)], mix, unmix)
    :if_below(a, b, then, otherwise) => {
      condition = a.expr(counters).is_below(b.expr(counters))
      when(condition, steps_of(then, counters), steps_of(otherwise, counters))
    }
    :count(a, b, body) =>
      for_each(a.expr(counters), b.expr(counters), i => steps_of(body, counters + [i]))
    :while_below(a, b, body) => {
      passes = state("passes")
      condition = passes.is_below(max_passes).and_also(a.expr(counters).is_below(b.expr(counters)))
      repeat_while(condition, [add(passes, 1)] + steps_of(body, counters))
    }
  })
}

// The lines as plain code. The memory is the scalars followed by the cells.

data Model { memory: List<Int>, passes: Int, at: Int, counters: List<Int> = [] }
data Stopped {}

fn Model.address(self, spot: Spot) -> Int fails Stopped {
  match spot {
    :scalar(index) => index
    :cell(number) => {
      index = @value(number)
      if not 0 <= index < cell_count { fail Stopped {} }
      2 + index
    }
  }
}

fn Model.value(self, number: Number) -> Int fails Stopped {
  match number {
    :fixed(n) => n
    :moved_at => @at
    :counter(level) => @counters[level]
    :value(spot) => @memory[@address(spot)]
    :sum(base, n) => @value(base).checked_add(n) else fail Stopped {}
    :wrapped(inner) => @value(inner).floor_mod(cell_count)
  }
}

// What an invertible line has to leave alone.
fn Model.operands(self, line: Line) -> List<Int> {
  match line {
    :increase(spot, n) | :decrease(spot, n) => [@address(spot), @value(n)]
    :exchange(a, b) => [@address(a), @address(b)]
    :mix(a, b, n) => [@address(a), @address(b), @value(n)]
    else => []
  }
}

fn Model.run(edit self, lines: [Line]) fails Stopped {
  for line in lines {
    operands = @operands(line)
    @run_line(line)
    if @operands(line) != operands { fail Stopped {} }
  }
}

fn Model.run_line(edit self, line: Line) fails Stopped {
  match line {
    :assign(spot, n) => @put(spot, @value(n))
    :increase(spot, n) => @put(spot, @value(:value(spot)).checked_add(@value(n)))
    :decrease(spot, n) => @put(spot, @value(:value(spot)).checked_sub(@value(n)))
    :exchange(a, b) => {
      (i, j) = (@address(a), @address(b))
      @memory.swap(i, j)
    }
    :mix(a, b, n) => {
      (i, j, key) = (@address(a), @address(b), @value(n))
      if i == j { fail Stopped {} }  // Each target is an operand of the other.
      (@memory[i], @memory[j]) = (@memory[j], @memory[i] ^ key)
    }
    :if_below(a, b, then, otherwise) => @run(if @value(a) < @value(b) { then } else { otherwise })
    :count(a, b, body) => {
      (start, end) = (@value(a), @value(b))
      for counter in start..end {
        @counters.push(counter)
        @run(body)
        _ = @counters.pop()
      }
    }
    :while_below(a, b, body) => while @passes < max_passes and @value(a) < @value(b) {
      @passes += 1
      @run(body)
    }
  }
}

fn Model.put(edit self, spot: Spot, value: Int?) {
  address = @address(spot)
  @memory[address] = value else fail Stopped {}
}

// The board after the lines have run, or none if they can't.
fn expected_board(lines: [Line], board: Board, move: Move) -> Board? {
  var model = Model {
    memory: board.scalars.list() + board.cells,
    passes: board.passes,
    at: move.at,
  }

  model.run(lines) catch _ { return none }
  Board {
    scalars: [model.memory[0], model.memory[1]],
    cells: model.memory[2..],
    passes: model.passes,
  }
}

data Run { procedure: Procedure<Board, Move>, move: Move, board: Board, tape: Tape }

// Runs random handlers on one board and one tape, and now and then undoes a few. Returns how many
// of them succeeded.
fn simulate_handlers(seed: Int, count: Int) -> Int {
  var rng = random.new(seed), tape = Tape.new(), history = List<Run>(), successes = 0
  var board = Board {
    scalars: [1, 2],
    cells: List.filled_by(cell_count, _ => rng.below(4)),
    passes: 0,
  }

  for _ in 0..count {
    lines = random_lines(edit rng, 0, rng.below(4))
    procedure = Procedure<Board, Move>.new(steps_of(lines, [])) catch :changes_own_operand(_) {
      continue
    }

    move = Move { at: rng.below(cell_count) }
    before = Run { procedure, move, board, tape }
    if expected_board(lines, board, move) is some(expected) {
      procedure.forward(edit board, move, edit tape)
      expect board == expected
      history.push(before)
      successes += 1
    } else {
      expect procedure.forward(edit board, move, edit tape) fails _
      expect board == before.board and tape == before.tape
    }

    if rng.chance(0.3) { roll_back(edit history, rng.below(4), edit board, edit tape) }
  }

  roll_back(edit history, history.size, edit board, edit tape)
  expect tape.is_empty()
  successes
}

fn roll_back(edit history: List<Run>, count: Int, edit board: Board, edit tape: Tape) {
  for _ in 0..count {
    run = history.pop() else return
    run.procedure.backward(edit board, run.move, edit tape)
    expect board == run.board and tape == run.tape
  }
}

test "random handlers do what plain code does, and are undone exactly" (seed: Int) {
  _ = simulate_handlers(seed, 20)
}

test "enough random handlers are accepted and succeed for that to mean something" {
  var successes = 0
  for seed in 0..200 { successes += simulate_handlers(seed, 20) }
  expect successes > 1000
}
