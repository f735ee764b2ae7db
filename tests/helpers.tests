// What the tests in this folder share. They see only what a user does.

import reversible { Cells, Fault, Procedure, Refusal, Step, Tape, set, state }

// A type of state that the helpers below can run steps on.
pub trait Sample: Cells + Owned + Copy + Equal {
  type Event: Cells

  // The event of a test that gives none.
  usual_event() -> Self.Event uses nothing

  // The bits of each float in the state, since `==` can't tell 0.0 from -0.0.
  float_bits(self) -> List<u64>
}

pub data Outcome<S> { state: S, bits: Int }

// Returns what a forward run gives, having checked that a backward run undoes it.
pub fn round_trip<S: Sample>(
  steps: [Step],
  start: S,
  event: S.Event = S.usual_event(),
) -> Outcome<S> {
  procedure = Procedure<S, S.Event>.new(steps)
  var current = copy start, tape = Tape.new()
  procedure.forward(edit current, event, edit tape)
  outcome = Outcome { state: current, bits: tape.size_in_bits() }
  procedure.backward(edit current, event, edit tape)
  expect is_same(current, start) and tape.is_empty()
  outcome
}

// Returns why a forward run fails, having checked that it changed nothing, on a tape that's in use.
pub fn fault_of<S: Sample>(steps: [Step], start: S, event: S.Event = S.usual_event()) -> Fault? {
  procedure = Procedure<S, S.Event>.new(steps)
  before = tape_of([9])
  var current = copy start, tape = copy before
  procedure.forward(edit current, event, edit tape) catch fault {
    expect is_same(current, start) and tape == before
    return fault
  }

  none
}

pub fn refusal_of<S: Sample>(step: Step) -> Refusal? {
  _ = Procedure<S, S.Event>.new([step]) catch refusal { return refusal }
  none
}

fn is_same<S: Sample>(a: S, b: S) -> Bool { a == b and a.float_bits() == b.float_bits() }

// The state of most tests.
pub data World {
  x: Int = 0,
  y: Int = 0,
  is_on: Bool = false,
  level: F64 = 0.0,
  items: List<Int> = [],
  label: Text = "untouched",
}

// Two numbers, which the tests mostly use as indexes.
pub data Pick { i: Int = 0, j: Int = 0 }

pub World is Sample {
  Event = Pick

  fn usual_event() -> Pick { Pick {} }
  fn float_bits(self) -> List<u64> { [@level.bits()] }
}

pub fn build(step: Step) { _ = Procedure<World, Pick>.new([step]) }

// Overwriting a number with zero puts that number on the tape.
pub fn tape_of(entries: [Int]) -> Tape {
  var tape = Tape.new()
  for entry in entries {
    var world = World { x: entry }
    Procedure<World, Pick>.new([set(state("x"), 0)]).forward(edit world, Pick {}, edit tape)
  }

  tape
}
