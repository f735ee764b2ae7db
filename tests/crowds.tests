// Steps that name many places. Each is compared with what its places do two at a time.

import random { Rng }
import reversible {
  Expr, Procedure, Step, Tape, add, call, constant, event, invertible, state, swap, when,
}
import ./helpers { Pick }

const side = 12

data Row { low: Int = 0, slots: List<Int> = List.filled(2 * side, 0) }
data Sheet { rows: List<Row> = List.filled(2 * side, Row {}) }

fn total(values: [Int]) -> Int { values.sum() }
fn flip(edit values: [Int], _operands: [Int]) { values.reverse() }

// An index, and its value for one event. Most are plain, so that most places are apart.
fn drawn_index(edit rng: Rng, pick: Pick) -> (Expr, Int) {
  offset = rng.below(side)
  match rng.below(12) {
    0 | 1 => (event("i").plus(offset), pick.i + offset)
    2 => (event("j").plus(offset), pick.j + offset)
    3 => (call(total, [constant(offset)]), offset)
    else => (constant(offset), offset)
  }
}

// A place that's read, and a step that writes at or around it. They're of several depths.
fn drawn_use(edit rng: Rng) -> (Expr, Step) {
  row = state("rows").at(drawn_index(edit rng, Pick {}).0)
  slot = row.field("slots").at(drawn_index(edit rng, Pick {}).0)
  match rng.below(10) {
    0 => (state("rows").size(), add(row.field("low"), 1))
    1 => (row.field("low"), add(slot, 1))
    2 => {
      whole = state("rows").at(rng.below(2))
      (row.field("slots").size(), swap(whole, whole))
    }
    else => (slot, add(slot, 1))
  }
}

fn is_saved(tested: [Expr], steps: [Step]) -> Bool {
  procedure = Procedure<Sheet, Pick>.new([when(call(total, tested).is_below(0), steps)])
  var sheet = Sheet {}, tape = Tape.new()
  procedure.forward(edit sheet, Pick {}, edit tape)
  not tape.is_empty()
}

test "a wide branch saves its choice just if one of its steps would, for one of its reads" (
  seed: u32,
) {
  var rng = random.new(seed), tested = List<Expr>(), steps = List<Step>()

  // A place is only kept if it's apart from all the others, so each answer turns on the newest.
  for _ in 0..30 {
    place = drawn_use(edit rng).0
    is_written = steps.any(step => is_saved([place], [step]))
    expect is_saved(tested + [place], steps) == is_written
    if not is_written { tested.push(place) }

    step = drawn_use(edit rng).1
    is_read = tested.any(each => is_saved([each], [step]))
    expect is_saved(tested, steps + [step]) == is_read
    if not is_read { steps.push(step) }
  }
}

test "a wide custom step is refused just if two of its targets are one cell" (seed: u32) {
  var rng = random.new(seed), targets = List<Expr>(), cells = Set<(Int, Int)>()
  pick = Pick { i: rng.below(side), j: rng.below(side) }
  for _ in 0..50 {
    (row, row_value) = drawn_index(edit rng, pick)
    column = rng.below(side)
    target = state("rows").at(row).field("slots").at(column)
    var tried = targets + [target]
    rng.shuffle(edit tried)
    steps = [invertible(tried, [], flip, flip)]
    if targets.any(other => "{other}" == "{target}") {
      expect Procedure<Sheet, Pick>.new(steps) fails :changes_own_operand(_)
      continue
    }

    procedure = Procedure<Sheet, Pick>.new(steps)
    var sheet = Sheet {}, tape = Tape.new()
    if cells.add((row_value, column)) {
      procedure.forward(edit sheet, pick, edit tape)
      targets.push(target)
    } else {
      expect procedure.forward(edit sheet, pick, edit tape) fails :changes_own_operand(_)
    }
  }
}
