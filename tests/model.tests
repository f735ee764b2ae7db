// Runs random handlers both as procedures and in a plain model, which shares no code with the
// package. A board is small, so that places often turn out to be the same.

import random { Rng }
import reversible {
  Expr, Procedure, Step, Tape, add, call, constant, event, for_each, insert, invertible, move,
  record, remove, repeat_while, set, state, subtract, swap, the_end, toggle, when,
}

const cell_count = 4
const row_count = 2
const row_size = 2
const max_passes = 5

// Only while loops touch `passes`, which is how they all end.
data Board { scalars: [Int; 2], cells: List<Int>, rows: List<Row>, passes: Int }
data Row { slots: List<Int>, low: Int, high: Int, is_lit: Bool, level: F64 }
data Move { at: Int, targets: List<Int> }

// An Int on the board.
type Spot =
  | scalar(Int)
  | cell(Number)
  | slot(row: Number, Number)
  | low(row: Number)
  | high(row: Number)

type Number =
  | fixed(Int)
  | moved_at
  | target(Number)
  | counter(Int)
  | value(Spot)
  | slot_count(row: Number)
  | sum(Number, Int)
  | wrapped(Number, size: Int)

type Condition =
  | below(Number, Number)
  | is_lit(row: Number)
  | level_below(row: Number, Number)
  | opposite(Condition)
  | both(Condition, Condition)
  | either(Condition, Condition)

type Series = cells | slots(row: Number) | rows

// With no position, it's the end.
data Seat { series: Series, position: Number? }

type Line =
  | assign(Spot, Number)
  | increase(Spot, Number)
  | decrease(Spot, Number)
  | exchange(Spot, Spot)
  | mix(Spot, Spot, Number)
  | light(row: Number, Condition)
  | flip(row: Number)
  | exchange_lights(Number, Number)
  | pour(row: Number, Number)
  | exchange_levels(Number, Number)
  | exchange_rows(Number, Number)
  | insert_number(Seat, Number)
  | insert_copy(Seat, row: Number)
  | insert_row(Seat, Number)
  | remove(Seat)
  | move(Seat, Seat)
  | choose(Condition, List<Line>, List<Line>)
  | count(Number, Number, List<Line>)
  | repeat(Condition, List<Line>)

fn random_spot(edit rng: Rng, loops: Int) -> Spot {
  match rng.below(10) {
    0 | 1 => :cell(random_index(edit rng, loops, cell_count))
    2 | 3 => :slot(random_row(edit rng, loops), random_index(edit rng, loops, row_size))
    4 => :low(random_row(edit rng, loops))
    5 => :high(random_row(edit rng, loops))
    else => :scalar(rng.below(2))
  }
}

fn random_row(edit rng: Rng, loops: Int) -> Number { random_index(edit rng, loops, row_count) }

// It's usually in range. It often reads a slot, so that a write to a slot may move both its
// indexes.
fn random_index(edit rng: Rng, loops: Int, size: Int) -> Number {
  match rng.below(12) {
    0..=3 => :fixed(rng.below(size))
    4 => random_number(edit rng, loops)
    5..=7 =>
      :wrapped(:value(:slot(:fixed(rng.below(row_count)), :fixed(rng.below(row_size)))), size)
    else => :wrapped(random_number(edit rng, loops), size)
  }
}

fn random_number(edit rng: Rng, loops: Int) -> Number {
  match rng.below(16) {
    0 | 1 => :fixed(rng.below(4))
    2 | 3 => :moved_at
    4 | 5 if loops > 0 => :counter(rng.below(loops))
    6 | 7 => :sum(random_number(edit rng, loops), rng.below(3) - 1)
    8 => :target(random_index(edit rng, loops, cell_count))
    9 => :slot_count(random_row(edit rng, loops))
    else => :value(random_spot(edit rng, loops))
  }
}

fn random_condition(edit rng: Rng, loops: Int) -> Condition {
  match rng.below(12) {
    0 | 1 => :is_lit(random_row(edit rng, loops))
    2 | 3 => :level_below(random_row(edit rng, loops), random_number(edit rng, loops))
    4 => :opposite(random_condition(edit rng, loops))
    5 => :both(random_condition(edit rng, loops), random_condition(edit rng, loops))
    6 => :either(random_condition(edit rng, loops), random_condition(edit rng, loops))
    else => :below(random_number(edit rng, loops), random_number(edit rng, loops))
  }
}

fn random_lines(edit rng: Rng, loops: Int, depth: Int) -> List<Line> {
  List.filled_by(rng.below(3) + 1, _ => random_line(edit rng, loops, depth))
}

fn random_line(edit rng: Rng, loops: Int, depth: Int) -> Line {
  (spot, other) = (random_spot(edit rng, loops), random_spot(edit rng, loops))
  (a, b) = (random_number(edit rng, loops), random_number(edit rng, loops))
  row = random_row(edit rng, loops)
  match rng.below(if depth == 0 { 14 } else { 24 }) {
    0..=4 => :assign(spot, a)
    5 => :increase(spot, a)
    6 => :decrease(spot, a)
    7 => :exchange(spot, other)
    8 => :mix(spot, other, a)
    9 => :light(row, random_condition(edit rng, loops))
    10 => :flip(row)
    11 => :exchange_lights(row, random_row(edit rng, loops))
    12 => :pour(row, a)
    13 => :exchange_levels(row, random_row(edit rng, loops))
    14 | 15 => {
      body = random_lines(edit rng, loops + 1, depth - 1)
      :count(:wrapped(a, cell_count), :wrapped(b, cell_count), body)
    }
    16 | 17 => :repeat(random_condition(edit rng, loops), random_lines(edit rng, loops, depth - 1))
    else => {
      then = random_lines(edit rng, loops, depth - 1)
      otherwise = if rng.chance(0.5) { [] } else { random_lines(edit rng, loops, depth - 1) }
      :choose(random_condition(edit rng, loops), then, otherwise)
    }
  }
}

// Changes about a third of the simple lines into ones on lists.
fn with_list_lines(edit rng: Rng, lines: [Line], loops: Int) -> List<Line> {
  lines.map(line => match line {
    :choose(condition, then, otherwise) => {
      new_then = with_list_lines(edit rng, then, loops)
      Line.choose(condition, new_then, with_list_lines(edit rng, otherwise, loops))
    }
    :count(a, b, body) => :count(a, b, with_list_lines(edit rng, body, loops + 1))
    :repeat(condition, body) => :repeat(condition, with_list_lines(edit rng, body, loops))
    else => if rng.chance(0.35) { random_list_line(edit rng, loops) } else { line }
  })
}

fn random_list_line(edit rng: Rng, loops: Int) -> Line {
  is_row = rng.chance(0.3)
  (seat, other) = (random_seat(edit rng, loops, is_row), random_seat(edit rng, loops, is_row))
  match rng.below(11) {
    0..=3 if not is_row => :insert_number(seat, random_number(edit rng, loops))
    0 | 1 => :insert_copy(seat, random_row(edit rng, loops))
    2 | 3 => :insert_row(seat, random_number(edit rng, loops))
    4 | 5 => :remove(seat)
    6 | 7 => :exchange_rows(random_row(edit rng, loops), random_row(edit rng, loops))
    else => :move(seat, other)
  }
}

fn random_seat(edit rng: Rng, loops: Int, is_row: Bool) -> Seat {
  series: Series = if is_row {
    :rows
  } else if rng.chance(0.4) {
    :cells
  } else {
    :slots(random_row(edit rng, loops))
  }

  Seat { series, position: if rng.chance(0.3) { none } else { random_index(edit rng, loops, 2) } }
}

fn random_ints(edit rng: Rng, count: Int) -> List<Int> { List.filled_by(count, _ => rng.below(4)) }

fn random_board(edit rng: Rng) -> Board {
  rows = List.filled_by(row_count, index => Row {
    slots: random_ints(edit rng, row_size),
    low: index,
    high: rng.below(4),
    is_lit: rng.chance(0.5),
    level: rng.float(),
  })

  Board { scalars: [1, 2], cells: random_ints(edit rng, cell_count), rows, passes: 0 }
}

// The lines as steps of a procedure.

fn wrap(values: [Int], size: Int) -> Int { values[0].floor_mod(size) }

fn mix(edit pair: [Int], operands: [Int]) { (pair[0], pair[1]) = (pair[1], pair[0] ^ operands[0]) }

fn unmix(edit pair: [Int], operands: [Int]) {
  (pair[0], pair[1]) = (pair[1] ^ operands[0], pair[0])
}

fn row_field(row: Number, name: Str, counters: [Expr]) -> Expr {
  state("rows").at(row.expr(counters)).field(name)
}

fn Spot.expr(self, counters: [Expr]) -> Expr {
  match self {
    :scalar(index) => state("scalars").at(index)
    :cell(index) => state("cells").at(index.expr(counters))
    :slot(row, index) => row_field(row, "slots", counters).at(index.expr(counters))
    :low(row) => row_field(row, "low", counters)
    :high(row) => row_field(row, "high", counters)
  }
}

fn Number.expr(self, counters: [Expr]) -> Expr {
  match self {
    :fixed(n) => constant(n)
    :moved_at => event("at")
    :target(index) => event("targets").at(index.expr(counters))
    :counter(level) => counters[level]
    :value(spot) => spot.expr(counters)
    :slot_count(row) => row_field(row, "slots", counters).size()
    :sum(base, n) => if n < 0 { base.expr(counters).minus(-n) } else { base.expr(counters).plus(n) }
    :wrapped(number, size) => call(wrap(_, size), [number.expr(counters)])
  }
}

fn Condition.expr(self, counters: [Expr]) -> Expr {
  match self {
    :below(a, b) => a.expr(counters).is_below(b.expr(counters))
    :is_lit(row) => row_field(row, "is_lit", counters)
    :level_below(row, n) => row_field(row, "level", counters).is_below(n.expr(counters).to_float())
    :opposite(inner) => inner.expr(counters).is_false()
    :both(a, b) => a.expr(counters).and_also(b.expr(counters))
    :either(a, b) => a.expr(counters).or_else(b.expr(counters))
  }
}

fn Seat.list_expr(self, counters: [Expr]) -> Expr {
  match @series {
    :cells => state("cells")
    :slots(row) => row_field(row, "slots", counters)
    :rows => state("rows")
  }
}

fn Seat.position_expr(self, counters: [Expr]) -> Expr { @position?.expr(counters) else the_end }

fn Seat.insertion(self, item: Expr, counters: [Expr]) -> Step {
  insert(@list_expr(counters), @position_expr(counters), item)
}

fn new_row(number: Expr) -> Expr {
  record([
    ("slots", state("cells")),
    ("high", number),
    ("low", constant(1)),
    ("is_lit", number.is_above(1)),
    ("level", number.to_float()),
  ])
}

fn steps_of(lines: [Line], counters: [Expr]) -> List<Step> {
  lines.map(line => match line {
    :assign(spot, n) => set(spot.expr(counters), n.expr(counters))
    :increase(spot, n) => add(spot.expr(counters), n.expr(counters))
    :decrease(spot, n) => subtract(spot.expr(counters), n.expr(counters))
    :exchange(a, b) => swap(a.expr(counters), b.expr(counters))
    :mix(a, b, n) =>
      invertible([a.expr(counters), b.expr(counters)], [n.expr(counters)], mix, unmix)
    :light(row, condition) => set(row_field(row, "is_lit", counters), condition.expr(counters))
    :flip(row) => toggle(row_field(row, "is_lit", counters))
    :exchange_lights(a, b) =>
      swap(row_field(a, "is_lit", counters), row_field(b, "is_lit", counters))
    :pour(row, n) => {
      level = row_field(row, "level", counters)
      set(level, level.divided_by(3.0).plus(n.expr(counters).to_float()))
    }
    :exchange_levels(a, b) => swap(row_field(a, "level", counters), row_field(b, "level", counters))
    :exchange_rows(a, b) =>
      swap(state("rows").at(a.expr(counters)), state("rows").at(b.expr(counters)))
    :insert_number(seat, n) => seat.insertion(n.expr(counters), counters)
    :insert_copy(seat, row) => seat.insertion(state("rows").at(row.expr(counters)), counters)
    :insert_row(seat, n) => seat.insertion(new_row(n.expr(counters)), counters)
    :remove(seat) => remove(seat.list_expr(counters), seat.position_expr(counters))
    :move(a, b) => move(
      a.list_expr(counters),
      a.position_expr(counters),
      b.list_expr(counters),
      b.position_expr(counters),
    )
    :choose(condition, then, otherwise) =>
      when(condition.expr(counters), steps_of(then, counters), steps_of(otherwise, counters))
    :count(a, b, body) =>
      for_each(a.expr(counters), b.expr(counters), i => steps_of(body, counters + [i]))
    :repeat(condition, body) => {
      passes = state("passes")
      goes_on = passes.is_below(max_passes).and_also(condition.expr(counters))
      repeat_while(goes_on, [add(passes, 1)] + steps_of(body, counters))
    }
  })
}

// The lines as plain code.

data Model { board: Board, move: Move, counters: List<Int> = [] }
data Stopped {}

// A spot whose indexes have been worked out.
type Address = scalar(Int) | cell(Int) | slot(row: Int, Int) | low(row: Int) | high(row: Int)

fn Model.index(self, number: Number, size: Int) -> Int fails Stopped {
  index = @value(number)
  if not 0 <= index < size { fail Stopped {} }
  index
}

fn Model.row(self, number: Number) -> Int fails Stopped { @index(number, @board.rows.size) }

fn Model.address(self, spot: Spot) -> Address fails Stopped {
  match spot {
    :scalar(index) => :scalar(index)
    :cell(index) => :cell(@index(index, @board.cells.size))
    :slot(row, index) => :slot(@row(row), @index(index, @value(:slot_count(row))))
    :low(row) => :low(@row(row))
    :high(row) => :high(@row(row))
  }
}

fn Model.get(self, address: Address) -> Int {
  match address {
    :scalar(index) => @board.scalars[index]
    :cell(index) => @board.cells[index]
    :slot(row, index) => @board.rows[row].slots[index]
    :low(row) => @board.rows[row].low
    :high(row) => @board.rows[row].high
  }
}

fn Model.put(edit self, address: Address, value: Int) {
  match address {
    :scalar(index) => @board.scalars[index] = value
    :cell(index) => @board.cells[index] = value
    :slot(row, index) => @board.rows[row].slots[index] = value
    :low(row) => @board.rows[row].low = value
    :high(row) => @board.rows[row].high = value
  }
}

fn Model.value(self, number: Number) -> Int fails Stopped {
  match number {
    :fixed(n) => n
    :moved_at => @move.at
    :target(index) => @move.targets[@index(index, cell_count)]
    :counter(level) => @counters[level]
    :value(spot) => @get(@address(spot))
    :slot_count(row) => @board.rows[@row(row)].slots.size
    :sum(base, n) => @value(base).checked_add(n) else fail Stopped {}
    :wrapped(inner, size) => @value(inner).floor_mod(size)
  }
}

fn Model.holds(self, condition: Condition) -> Bool fails Stopped {
  match condition {
    :below(a, b) => @value(a) < @value(b)
    :is_lit(row) => @board.rows[@row(row)].is_lit
    :level_below(row, n) => @board.rows[@row(row)].level < F64(@value(n))
    :opposite(inner) => not @holds(inner)
    :both(a, b) => @holds(a) and @holds(b)
    :either(a, b) => @holds(a) or @holds(b)
  }
}

// What an invertible line has to leave alone.
fn Model.operands(self, line: Line) -> (List<Address>, List<Int>) {
  (spots, numbers): (List<Spot>, List<Number>) = match line {
    :increase(spot, n) | :decrease(spot, n) => ([spot], [n])
    :exchange(a, b) => ([a, b], [])
    :exchange_rows(a, b) => ([:low(a), :low(b)], [])  // A row has the same index as its fields.
    :mix(a, b, n) => ([a, b], [n])
    else => ([], [])
  }

  arguments = (spots.flat_map(spot => spot.indexes()) + numbers).flat_map(n => n.arguments())
  (spots.map(spot => @address(spot)), (numbers + arguments).map(n => @value(n)))
}

fn Spot.indexes(self) -> List<Number> {
  match self {
    :scalar(_) => []
    :cell(index) | :low(index) | :high(index) => [index]
    :slot(row, index) => [row, index]
  }
}

// Everything that's passed to a function on the way to this number.
fn Number.arguments(self) -> List<Number> {
  match self {
    :fixed(_) | :moved_at | :counter(_) => []
    :target(inner) | :slot_count(inner) | :sum(inner, _) => inner.arguments()
    :value(spot) => spot.indexes().flat_map(index => index.arguments())
    :wrapped(inner, _) => [inner] + inner.arguments()
  }
}

fn Model.run(edit self, lines: [Line]) fails Stopped {
  for line in lines {
    operands = @operands(line)
    @run_line(line)
    if @operands(line) != operands { fail Stopped {} }
  }
}

fn Model.run_line(edit self, line: Line) fails Stopped {
  match line {
    :assign(spot, n) => @put(@address(spot), @value(n))
    :increase(spot, n) =>
      @put(@address(spot), @value(:value(spot)).checked_add(@value(n)) else fail Stopped {})
    :decrease(spot, n) =>
      @put(@address(spot), @value(:value(spot)).checked_sub(@value(n)) else fail Stopped {})
    :exchange(a, b) => @exchange(@address(a), @address(b), 0)
    :mix(a, b, n) => {
      if @address(a) == @address(b) { fail Stopped {} }  // Each target is an operand of the other.
      @exchange(@address(a), @address(b), @value(n))
    }
    :light(row, condition) => {
      (i, is_lit) = (@row(row), @holds(condition))
      @board.rows[i].is_lit = is_lit
    }
    :flip(row) => {
      i = @row(row)
      @board.rows[i].is_lit = not @board.rows[i].is_lit
    }
    :exchange_lights(a, b) => {
      (i, j) = (@row(a), @row(b))
      edit rows = @board.rows
      (rows[i].is_lit, rows[j].is_lit) = (rows[j].is_lit, rows[i].is_lit)
    }
    :pour(row, n) => {
      (i, amount) = (@row(row), @value(n))
      @board.rows[i].level = @board.rows[i].level / 3.0 + F64(amount)
    }
    :exchange_levels(a, b) => {
      (i, j) = (@row(a), @row(b))
      edit rows = @board.rows
      (rows[i].level, rows[j].level) = (rows[j].level, rows[i].level)
    }
    :exchange_rows(a, b) => {
      (i, j) = (@row(a), @row(b))
      @board.rows.swap(i, j)
    }
    :insert_number(seat, n) => @put_number(@row_of(seat), @position(seat, 1), @value(n))
    :insert_copy(seat, row) => {
      (at, item) = (@position(seat, 1), @board.rows[@row(row)])
      @board.rows.insert(at, item)
    }
    :insert_row(seat, n) => {
      (at, high) = (@position(seat, 1), @value(n))
      item = Row { slots: @board.cells, low: 1, high, is_lit: high > 1, level: F64(high) }
      @board.rows.insert(at, item)
    }
    :remove(seat) => {
      at = @position(seat, 0)
      if seat.series is :rows {
        @board.rows.remove(at)
      } else {
        _ = @take_number(@row_of(seat), at)
      }
    }
    :move(a, b) => {
      (from_row, to_row) = (@row_of(a), @row_of(b))
      (from, to) = (@position(a, 0), @position(b, if from_row == to_row { 0 } else { 1 }))
      if a.series is :rows {
        item = @board.rows.remove(from)
        @board.rows.insert(to, item)
      } else {
        number = @take_number(from_row, from)
        @put_number(to_row, to, number)
      }
    }
    :choose(condition, then, otherwise) => @run(if @holds(condition) { then } else { otherwise })
    :count(a, b, body) => {
      (start, end) = (@value(a), @value(b))
      for counter in start..end {
        @counters.push(counter)
        @run(body)
        _ = @counters.pop()
      }
    }
    :repeat(condition, body) => while @board.passes < max_passes and @holds(condition) {
      @board.passes += 1
      @run(body)
    }
  }
}

// The row whose slots a seat is in, if any.
fn Model.row_of(self, seat: Seat) -> Int? fails Stopped {
  if seat.series is :slots(row) { @row(row) } else { none }
}

// A position in a list, as it would be with some items added.
fn Model.position(self, seat: Seat, added: Int) -> Int fails Stopped {
  size = added + match seat.series {
    :cells => @board.cells.size
    :slots(row) => @value(:slot_count(row))
    :rows => @board.rows.size
  }

  if seat.position is some(number) { @index(number, size) } else { @index(:fixed(size - 1), size) }
}

fn Model.take_number(edit self, row: Int?, at: Int) -> Int {
  if row is some(i) { @board.rows[i].slots.remove(at) } else { @board.cells.remove(at) }
}

fn Model.put_number(edit self, row: Int?, at: Int, number: Int) {
  if row is some(i) {
    @board.rows[i].slots.insert(at, number)
  } else {
    @board.cells.insert(at, number)
  }
}

// The value that moves from `a` to `b` has the key's bits flipped.
fn Model.exchange(edit self, a: Address, b: Address, key: Int) {
  (first, second) = (@get(a), @get(b))
  @put(a, second)
  @put(b, first ^ key)
}

// The board after the lines have run, or none if they can't.
fn expected_board(lines: [Line], board: Board, move: Move) -> Board? {
  var model = Model { board, move }
  model.run(lines) catch _ { return none }
  model.board
}

data Run { procedure: Procedure<Board, Move>, move: Move, board: Board, tape: Tape }

// Runs random handlers on one board and one tape, and now and then undoes a few. Returns how many
// of them succeeded.
fn simulate_handlers(seed: Int, count: Int, changes_lists: Bool) -> Int {
  var rng = random.new(seed), tape = Tape.new(), history = List<Run>(), successes = 0
  var board = random_board(edit rng)
  for _ in 0..count {
    var lines = random_lines(edit rng, 0, rng.below(4))
    if changes_lists { lines = with_list_lines(edit rng, lines, 0) }
    procedure = Procedure<Board, Move>.new(steps_of(lines, [])) catch :changes_own_operand(_) {
      continue
    }

    move = Move { at: rng.below(cell_count), targets: random_ints(edit rng, cell_count) }
    before = Run { procedure, move, board, tape }
    if expected_board(lines, board, move) is some(expected) {
      procedure.forward(edit board, move, edit tape)
      expect board == expected
      history.push(before)
      successes += 1
    } else {
      expect procedure.forward(edit board, move, edit tape) fails _
      expect board == before.board and tape == before.tape
    }

    if rng.chance(0.3) { roll_back(edit history, rng.below(4), edit board, edit tape) }
  }

  roll_back(edit history, history.size, edit board, edit tape)
  expect tape.is_empty()
  successes
}

fn roll_back(edit history: List<Run>, count: Int, edit board: Board, edit tape: Tape) {
  for _ in 0..count {
    run = history.pop() else return
    run.procedure.backward(edit board, run.move, edit tape)
    expect board == run.board and tape == run.tape
  }
}

test "random handlers do what plain code does, and are undone exactly" (seed: Int) {
  _ = simulate_handlers(seed, 20, each(false, true))
}

test "enough random handlers are accepted and succeed for that to mean something" {
  changes_lists = each(false, true)
  var successes = 0
  for seed in 0..200 { successes += simulate_handlers(seed, 20, changes_lists) }
  expect successes > 1000
}
