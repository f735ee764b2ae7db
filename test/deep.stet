// Builds procedures whose steps are nested thousands deep, as a long else-if chain's are.

import reversible { Procedure, Step, Tape, add, event, repeat_while, sequence, state, when }

const depth = 2000

// Checking takes a small part of this, unless it copies what's inside a level for each one around
// it.
const time_limit = 3s

data Counts {
  wanted: Int = 0,
  total: Int = 0,
  sum: Int = 0,
  seen: List<Int> = List.filled(depth, 0),
}

data Message { wanted: Int }

// Counted loops aren't here, since each level of those doubles the time to join them (NOTES.md).
type Nesting = by_event | by_state | in_then | in_while

// Puts one more level around a step. A run on zeros reaches the handler of every level, or in an
// else-if chain just that of the innermost.
fn Nesting.around(self, take inner: Step, level: Int) -> Step {
  seen = state("seen").at(level)
  handler = [add(seen, 1), add(state("total"), 1), add(state("sum"), level)]
  match self {
    :by_event => when(event("wanted").equals(level), handler, otherwise: [inner])
    :by_state => when(state("wanted").equals(level), handler, otherwise: [inner])
    :in_then => when(seen.equals(0), [inner] + handler)
    :in_while => repeat_while(seen.equals(0), [inner] + handler)
  }
}

fn problem_with(nesting: Nesting) -> Text? {
  var step = sequence([])
  for level in 0..depth { step = nesting.around(step, level) }

  started = Clock.monotonic()
  procedure = Procedure<Counts, Message>.new([step])
  taken = Clock.monotonic() - started
  if taken > time_limit { return "checking the steps took {taken}" }

  var counts = Counts {}, tape = Tape.new()
  procedure.forward(edit counts, Message { wanted: 0 }, edit tape)
  expected = if nesting is :by_event | :by_state { 1 } else { depth }
  if counts.total != expected { return "{counts.total} handlers ran, and not {expected}" }

  procedure.backward(edit counts, Message { wanted: 0 }, edit tape)
  if counts == Counts {} and tape.is_empty() { none } else { "the run wasn't undone" }
}

fn main() -> u8 {
  var status: u8 = 0
  for nesting in Nesting.all {
    problem = problem_with(nesting) else continue
    Log.line("{nesting.name}: {problem}")
    status = 1
  }

  status
}
