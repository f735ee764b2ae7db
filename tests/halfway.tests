// Whatever a record's rule is, it may be false halfway through a step. So the records here have the
// strictest rule that a step could keep, which only allows their values before and after it.

import random
import reversible { Expr, Fault, Procedure, Tape, add, constant, event, invertible, state, swap }
import ./helpers { Pick }

const cells_per_shelf = 4
const shelf_count = 4

// The cells are numbered shelf by shelf, and the spare comes last.
const spare_cell = shelf_count * cells_per_shelf

data Pair { left: Int, right: Int }

// A shelf has no rule if the step reaches beyond it.
data Shelf { pairs: [Pair; 2], allowed: List<List<Int>>? }
  where allowed is not some(values) or values.has(cells_of_pairs(pairs))

data Room { racks: List<List<Shelf>>, spare: Int }
data Store { room: Room, allowed: List<List<Int>> } where allowed.has(cells_of_room(room))

fn cells_of_pairs(pairs: [Pair]) -> List<Int> { pairs.flat_map(pair => [pair.left, pair.right]) }

fn cells_of_room(room: Room) -> List<Int> {
  room.racks.flat_map(rack => rack.flat_map(shelf => cells_of_pairs(shelf.pairs))) + [room.spare]
}

// `zero` is added to an index, which gives one cell several names.
fn cell(number: Int, zero: Expr) -> Expr {
  if number == spare_cell { return state("room").field("spare") }
  shelf = number / cells_per_shelf
  pairs = state("room").field("racks").at(zero.plus(shelf / 2)).at(shelf % 2).field("pairs")
  pairs.at(number / 2 % 2).field(["left", "right"][number % 2])
}

// What a step is to do to the cells.
data Effect { targets: List<Int>, before: List<Int>, after: List<Int> }

fn Effect.shelf(self, number: Int) -> Shelf {
  (start, end) = (number * cells_per_shelf, (number + 1) * cells_per_shelf)
  was = @before[start..end]
  pairs = [Pair { left: was[0], right: was[1] }, Pair { left: was[2], right: was[3] }]
  if not @targets.all(target => start <= target < end) { return Shelf { pairs, allowed: none } }
  Shelf { pairs, allowed: [was, @after[start..end]] }
}

fn Effect.store(self) -> Store {
  racks = List.filled_by(2, rack => List.filled_by(2, at => @shelf(rack * 2 + at)))
  Store { room: Room { racks, spare: @before[spare_cell] }, allowed: [@before, @after] }
}

// Each target gets the next one's value. Half the time, they're all on one shelf.
fn random_rotation(seed: Int, count: Int) -> Effect {
  var rng = random.new(seed)
  before = List.filled_by(spare_cell + 1, number => 100 + number)
  shelf = rng.below(shelf_count)
  var targets = List.filled_by(before.size, number => number), after = copy before
  if rng.chance(0.5) { targets.retain(number => number / cells_per_shelf == shelf) }
  rng.shuffle(edit targets)
  targets.truncate(count)
  for at, target in targets { after[target] = before[targets[(at + 1) % count]] }
  Effect { targets, before, after }
}

fn rotate(edit values: [Int], _operands: [Int]) {
  for at in 1..values.size { values.swap(at - 1, at) }
}

fn rotate_back(edit values: [Int], _operands: [Int]) {
  for at in reverse 1..values.size { values.swap(at - 1, at) }
}

test "no record sees a step half done, if one of its fields holds all the targets" (seed: Int) {
  effect = random_rotation(seed, each(2..=4))

  // Only a run can tell how far the first target's path goes with the others'.
  first = cell(effect.targets[0], event("i"))
  others = effect.targets[1..].map(target => cell(target, event("j")))
  rotation = invertible([first] + others, [], rotate, rotate_back)
  step = if others is [other] { each(swap(first, other), rotation) } else { rotation }

  var store = effect.store(), tape = Tape.new()
  procedure = Procedure<Store, Pick>.new([step])
  procedure.forward(edit store, Pick {}, edit tape)
  expect cells_of_room(store.room) == effect.after and tape.is_empty()
  procedure.backward(edit store, Pick {}, edit tape)
  expect store == effect.store()

  failing = Procedure<Store, Pick>.new([step, add(first, Int.max_value())])
  expect failing.forward(edit store, Pick {}, edit tape) fails Fault.overflow
  expect store == effect.store()

  // The spare has only one name, so a step that read it wouldn't get as far as a run.
  on_shelves = effect.targets.filter(target => target != spare_cell)
  operand = cell(on_shelves[0], constant(0))
  refused =
    Procedure<Store, Pick>.new([invertible([first] + others, [operand], rotate, rotate_back)])
  expect refused.forward(edit store, Pick {}, edit tape) fails Fault.changes_own_operand(_)
  expect store == effect.store() and tape.is_empty()
}
