// Laws about several calls. This file is only here for its proofs, and users can't import it.

import ./reversible { Cells, Procedure, Step }
import ./running/changes { Change }
import ./state/words { is_word }
import ./tape { Tape }

// A forward run that succeeds is undone by a backward one, with no mismatch, and one that fails has
// changed nothing. The state and the tape end exactly as they began, so this nests to any depth.
pub fn run_is_undone<S: Cells + Owned, E: Cells>(
  procedure: Procedure<S, E>,
  edit state: S,
  event: E,
  edit tape: Tape,
) {
  claim succeeds and identical(state, old state) and tape == old tape

  procedure.forward(edit state, event, edit tape) catch _ { return }
  procedure.backward(edit state, event, edit tape)
}

// Nothing calls that law, so it's proved for any types that keep the claims of `Cells`. A record's
// are proved one type at a time, so this state has every sort of field, at several depths.
pub data Tank { is_open: Bool, liters: F64, readings: List<List<Int>>, valves: [Bool; 3] }
pub data Plant { name: Text, day: Int, spare: Tank, tanks: List<Tank>, owners: Map<Text, Int> }

pub fn plant_run_is_undone(steps: [Step], edit plant: Plant, event: Tank, edit tape: Tape) {
  claim succeeds and identical(plant, old plant) and tape == old tape

  procedure = Procedure<Plant, Tank>.new(steps) catch _ { return }
  procedure.forward(edit plant, event, edit tape) catch _ { return }
  procedure.backward(edit plant, event, edit tape)
}

// A user's release proves those claims for each type in the state, even if no step names it. So
// this state has each sort of number that steps can't name, and a rule on each sort of field that
// they can change: a cell, a list's size, its items, and whole records.
pub type Percent = Int where 0 <= it <= 100
pub type Money = Decimal(2)

pub data Meter { room: Size, shade: u8, wait: Duration, load: Percent, paid: List<(Moment, Money)> }
pub data Job { id: Int, parts: List<Job> } where id >= 0, parts.size != 1

pub data Press { meter: Meter, running: Job, queue: List<Job> }
  where queue.all(job => job.id != running.id)

pub fn press_run_is_undone(steps: [Step], edit press: Press, event: Tank, edit tape: Tape) {
  claim succeeds and identical(press, old press) and tape == old tape

  procedure = Procedure<Press, Tank>.new(steps) catch _ { return }
  procedure.forward(edit press, event, edit tape) catch _ { return }
  procedure.backward(edit press, event, edit tape)
}

// The item that's moved arrives the same, and all the others are as they were, in order. The two
// lists may be one.
pub fn move_loses_nothing<T: Cells + Owned>(
  edit lists: List<List<T>>,
  from: Int,
  from_position: Int,
  to: Int,
  to_position: Int,
) {
  claim 0 <= from < old lists.size
    and 0 <= from_position < (old lists)[from].size
    and 0 <= to < lists.size
    and 0 <= to_position < lists[to].size
    and identical(lists[to][to_position], (old lists)[from][from_position])
    and identical(
      lists.with_item_at(to, lists[to].without(to_position)),
      (old lists).with_item_at(from, (old lists)[from].without(from_position)),
    )

  Cells.carry_item(edit lists, [from, from_position], [to, to_position])
}

// Two records that are swapped change places, and all else is as it was, even what steps can't
// name. The first law is for a field and an item, and the second for two items.

pub fn spare_tank_is_swapped(edit plant: Plant, at: Int) {
  spec was = old plant

  claim 0 <= at < was.tanks.size and identical(plant, Plant {
    ..was,
    spare: was.tanks[at],
    tanks: was.tanks.with_item_at(at, was.spare),
  })

  swap_at(edit plant, [2], [3, at])
}

pub fn tanks_are_swapped(edit plant: Plant, i: Int, j: Int) {
  spec was = old plant.tanks

  claim 0 <= i < was.size and 0 <= j < was.size and identical(plant, Plant {
    ..old plant,
    tanks: was.with_item_at(i, was[j]).with_item_at(j, was[i]),
  })

  swap_at(edit plant, [3, i], [3, j])
}

inline fn swap_at(edit plant: Plant, a: [Int], b: [Int]) {
  var a_copy = Tape.new(), b_copy = Tape.new()
  if not (Cells.pack_part(plant, a, edit a_copy) and Cells.pack_part(plant, b, edit b_copy)) {
    panic("a swap's indexes are in range")
  }

  Cells.swap_records(edit plant, a, b, (a_copy, b_copy))
}

// Each law leaves the tape exactly as it was, so they hold for any number of nested entries.

pub fn bool_comes_back(edit tape: Tape, value: Bool) -> Bool {
  claim succeeds and result == value and tape == old tape

  tape.push_bool(value)
  tape.pop_bool()
}

pub fn int_comes_back(edit tape: Tape, value: Int) -> Int {
  claim succeeds and result == value and tape == old tape

  tape.push_int(value)
  tape.pop_int()
}

// Makes a built-in change and undoes it, and returns the values that it ends with. It's none if the
// change is a fault, which only an overflow is.
pub fn change_is_undone(change: Change, first: Int, second: Int, operand: Int) -> (Int, Int)? {
  require change is not :custom(_, _)

  spec overflows = (change is :add and not is_word(first + operand))
    or (change is :subtract and not is_word(first - operand))

  claim succeeds and if overflows { result is none } else { result == (first, second) }

  var values = [first, second]
  change.apply(:forward, edit values, [operand]) catch _ { return none }
  change.apply(:backward, edit values, [operand])
  (values[0], values[1])
}
