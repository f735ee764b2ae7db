// A state and an event for the tests of the steps that change lists.

import reversible { Expr, Fault, Procedure, Refusal, Step, Tape, Value, set, state }

pub data Job { id: Int, is_urgent: Bool = false, route: List<Int> = [] } where id >= 0
pub data Station { queue: List<Job>, served: Int = 0 }
pub data Memo { text: Text, marks: List<Int> }

pub data Factory {
  counter: Int = 0,
  numbers: List<Int> = [],
  jobs: List<Job> = [],
  stations: List<Station> = [],
  grid: List<List<Int>> = [],
  flags: List<Bool> = [],
  levels: [List<F64>; 2] = [[], []],
  pair: [Int; 2] = [0, 0],
  pairs: List<[Int; 2]> = [],
  memos: List<Memo> = [],
}

pub data Order { from: Int = 0, to: Int = 0, route: List<Int> = [], job: Job = Job { id: 0 } }
pub data Outcome { factory: Factory, bits: Int }

pub const rush_job = Job { id: 5, is_urgent: true, route: [6, 0, 7] }

pub fn queue(station: any Value) -> Expr { state("stations").at(station).field("queue") }

pub fn with_queues(ids: [List<Int>]) -> Factory {
  Factory { stations: ids.map(waiting => Station { queue: waiting.map(id => Job { id }) }) }
}

// Returns what a forward run gives, having checked that a backward run undoes it.
pub fn round_trip(steps: [Step], start: Factory, order: Order = Order {}) -> Outcome {
  procedure = Procedure<Factory, Order>.new(steps)
  var factory = copy start, tape = Tape.new()
  procedure.forward(edit factory, order, edit tape)
  outcome = Outcome { factory, bits: tape.size_in_bits() }
  procedure.backward(edit factory, order, edit tape)
  expect is_same(factory, start) and tape.is_empty()
  outcome
}

// Returns why a forward run fails, having checked that it changed nothing, on a tape that's in use.
pub fn fault_of(steps: [Step], start: Factory, order: Order = Order {}) -> Fault? {
  var factory = copy start, other = Factory {}, tape = Tape.new()
  Procedure<Factory, Order>.new([set(state("counter"), 9)]).forward(edit other, order, edit tape)
  before = copy tape
  procedure = Procedure<Factory, Order>.new(steps)
  procedure.forward(edit factory, order, edit tape) catch fault {
    expect is_same(factory, start) and tape == before
    return fault
  }

  none
}

pub fn refusal_of(step: Step) -> Refusal? {
  _ = Procedure<Factory, Order>.new([step]) catch refusal { return refusal }
  none
}

// Goes backward where nothing has gone forward.
pub fn undo(step: Step, take factory: Factory, take tape: Tape) -> Factory {
  Procedure<Factory, Order>.new([step]).backward(edit factory, Order {}, edit tape)
  factory
}

fn is_same(a: Factory, b: Factory) -> Bool { a == b and float_bits(a) == float_bits(b) }

fn float_bits(factory: Factory) -> List<u64> {
  factory.levels.flat_map(levels => levels.map(level => level.bits()))
}
