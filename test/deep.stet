// Builds a procedure whose steps are nested thousands deep, as a long else-if chain's are.

import reversible { Procedure, Tape, add, event, sequence, state, when }

const depth = 2000

// Putting the steps together copies each once for every level around it, which is a yardstick for
// this machine. Checking them shouldn't take longer, and this leaves room for a noisy machine.
const slack = 3

data Counts { kind: Int = 0, total: Int = 0, seen: List<Int> = List.filled(depth, 0) }
data Message { kind: Int }

fn main() -> u8 {
  started = Clock.monotonic()
  var step = sequence([])
  for kind in 0..depth {
    handler = [add(state("seen").at(kind), 1), add(state("total"), 1), add(state("kind"), kind)]
    step = when(event("kind").equals(kind), handler, otherwise: [step])
  }

  joined = Clock.monotonic()
  procedure = Procedure<Counts, Message>.new([step])
  checking = Clock.monotonic() - joined
  if checking > (joined - started) * slack {
    Log.line("joining the steps took {joined - started}, but checking them took {checking}")
    return 1
  }

  var counts = Counts {}, tape = Tape.new()
  procedure.forward(edit counts, Message { kind: 0 }, edit tape)
  if counts.seen[0] != 1 or not tape.is_empty() { return 1 }
  procedure.backward(edit counts, Message { kind: 0 }, edit tape)
  if counts == Counts {} { 0 } else { 1 }
}
