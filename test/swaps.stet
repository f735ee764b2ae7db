// Swaps each of a million jobs with the first, and undoes it all. That only ends in time if a swap
// doesn't depend on its list's size.

import reversible { Procedure, Tape, event, state, swap }
import ./helpers/reporting { failed }

const job_count = 1_000_000
const time_limit = 10s

data Job { id: Int, is_urgent: Bool, route: List<Int> }
data Shop { queue: List<Job> }
data Takeover { position: Int }

fn job(id: Int) -> Job { Job { id, is_urgent: id % 3 == 0, route: [id + 1, -id] } }

fn main() -> u8 {
  queue = state("queue")
  take_over = Procedure<Shop, Takeover>.new([swap(queue.at(0), queue.at(event("position")))])
  var shop = Shop { queue: List.filled_by(job_count, job) }, tape = Tape.new()

  started = Clock.monotonic()
  for position in 0..job_count {
    take_over.forward(edit shop, Takeover { position }, edit tape)
  }

  if not tape.is_empty() { return failed("swapping should save nothing") }
  if shop.queue != List.filled_by(job_count, at => job((at - 1).floor_mod(job_count))) {
    return failed("the last job should be first, and each other job one place later")
  }

  for position in reverse 0..job_count {
    take_over.backward(edit shop, Takeover { position }, edit tape)
  }

  if shop.queue != List.filled_by(job_count, job) or not tape.is_empty() {
    return failed("the queue should be restored")
  }

  taken = Clock.monotonic() - started
  if taken > time_limit { return failed("it took {taken}") }
  0
}
