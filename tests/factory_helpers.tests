// A state and an event for the tests of the steps that change lists.

import reversible { Expr, Procedure, Step, Tape, Value, state }
import ./helpers { Sample }

pub data Job { id: Int, is_urgent: Bool = false, route: List<Int> = [] } where id >= 0
pub data Station { queue: List<Job>, served: Int = 0 }
pub data Memo { text: Text, marks: List<Int> }

pub data Factory {
  counter: Int = 0,
  numbers: List<Int> = [],
  jobs: List<Job> = [],
  stations: List<Station> = [],
  grid: List<List<Int>> = [],
  flags: List<Bool> = [],
  levels: [List<F64>; 2] = [[], []],
  pair: [Int; 2] = [0, 0],
  pairs: List<[Int; 2]> = [],
  memos: List<Memo> = [],
}

pub data Order { from: Int = 0, to: Int = 0, route: List<Int> = [], job: Job = Job { id: 0 } }

pub Factory is Sample {
  Event = Order

  fn usual_event() -> Order { Order {} }
  fn float_bits(self) -> List<u64> {
    @levels.flat_map(levels => levels.map(level => level.bits()))
  }
}

pub const rush_job = Job { id: 5, is_urgent: true, route: [6, 0, 7] }

pub fn queue(station: any Value) -> Expr { state("stations").at(station).field("queue") }

pub fn with_queues(ids: [List<Int>]) -> Factory {
  Factory { stations: ids.map(waiting => Station { queue: waiting.map(id => Job { id }) }) }
}

// Goes backward where nothing has gone forward.
pub fn undo(step: Step, take factory: Factory, take tape: Tape) -> Factory {
  Procedure<Factory, Order>.new([step]).backward(edit factory, Order {}, edit tape)
  factory
}
