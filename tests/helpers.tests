// A state and an event for the tests in this folder, which see only what a user does.

import reversible { Fault, Procedure, Step, Tape, set, state }

pub data World {
  x: Int = 0,
  y: Int = 0,
  is_on: Bool = false,
  level: F64 = 0.0,
  items: List<Int> = [],
  label: Text = "untouched",
}

// Two numbers, which the tests mostly use as indexes.
pub data Pick { i: Int = 0, j: Int = 0 }

pub data Outcome { world: World, bits: Int }

// Returns what a forward run gives, having checked that a backward run undoes it.
pub fn round_trip(steps: [Step], start: World, pick: Pick = Pick {}) -> Outcome {
  procedure = Procedure<World, Pick>.new(steps)
  var world = copy start, tape = Tape.new()
  procedure.forward(edit world, pick, edit tape)
  outcome = Outcome { world, bits: tape.size_in_bits() }
  procedure.backward(edit world, pick, edit tape)
  expect world == start and world.level.bits() == start.level.bits() and tape.is_empty()
  outcome
}

// Returns why a forward run fails, having checked that it changed nothing.
pub fn fault_of(steps: [Step], start: World, pick: Pick = Pick {}) -> Fault? {
  procedure = Procedure<World, Pick>.new(steps)
  var world = copy start, tape = Tape.new()
  procedure.forward(edit world, pick, edit tape) catch fault {
    expect world == start and tape.is_empty()
    return fault
  }

  none
}

pub fn build(step: Step) { _ = Procedure<World, Pick>.new([step]) }

// Overwriting a number with zero puts that number on the tape.
pub fn tape_of(entries: [Int]) -> Tape {
  var tape = Tape.new()
  for entry in entries {
    var world = World { x: entry }
    Procedure<World, Pick>.new([set(state("x"), 0)]).forward(edit world, Pick {}, edit tape)
  }

  tape
}
