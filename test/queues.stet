// Queues a million jobs, passes each one on, and undoes it all. That only ends in time if work at a
// list's end doesn't depend on its size.

import reversible { Procedure, Tape, constant, event, insert, move, record, remove, state, the_end }
import ./helpers/reporting { failed }

const job_count = 1_000_000
const time_limit = 10s

data Job { id: Int, is_urgent: Bool, route: List<Int> }

data Shop { waiting: List<Job> = [], done: List<Job> = [] }
data Arrival { id: Int, route: List<Int> = [6, 0, 7] }

fn main() -> u8 {
  (waiting, done) = (state("waiting"), state("done"))
  job = record([("id", event("id")), ("is_urgent", constant(true)), ("route", event("route"))])
  arrive = Procedure<Shop, Arrival>.new([insert(waiting, the_end, job)])
  serve = Procedure<Shop, Arrival>.new([move(waiting, the_end, done, the_end)])
  leave = Procedure<Shop, Arrival>.new([remove(done, the_end)])

  started = Clock.monotonic()
  var shop = Shop {}, tape = Tape.new()
  for id in 0..job_count { arrive.forward(edit shop, Arrival { id }, edit tape) }
  for id in 0..job_count { serve.forward(edit shop, Arrival { id }, edit tape) }
  if not tape.is_empty() { return failed("inserting and moving should save nothing") }

  for id in 0..job_count { leave.forward(edit shop, Arrival { id }, edit tape) }
  if shop != Shop {} { return failed("every job should leave") }
  for id in reverse 0..job_count { leave.backward(edit shop, Arrival { id }, edit tape) }
  if shop.done
      != List.filled_by(job_count, id => Job { id, is_urgent: true, route: [6, 0, 7] }).reversed() {
    return failed("every job should be done, newest first")
  }

  for id in reverse 0..job_count { serve.backward(edit shop, Arrival { id }, edit tape) }
  for id in reverse 0..job_count { arrive.backward(edit shop, Arrival { id }, edit tape) }
  if shop != Shop {} or not tape.is_empty() { return failed("the shop should be restored") }

  taken = Clock.monotonic() - started
  if taken > time_limit { return failed("it took {taken}") }
  0
}
