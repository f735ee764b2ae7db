// A bank's tellers serve customers. This runs many events, and then undoes them all.
//
// usage: demo [EVENTS]

import reversible {
  Procedure, Tape, add, call, event, invertible, set, state, subtract, toggle, when,
}
import splitmix

const teller_count = 1000

data Teller { is_busy: Bool = false, waiting: Int = 0, served: Int = 0 }

data Bank {
  tellers: List<Teller>,
  clock: Int = 0,
  longest_line: Int = 0,
  dice: Int = 1,
  cash: Int = 0,
}

data Visit { time: Int, teller: Int, is_arrival: Bool }

// A linear congruential generator runs backward, since its multiplier has an inverse modulo 2^64.
const multiplier = 6364136223846793005
const inverse_multiplier = -4568919932995229531

fn roll(edit dice: [Int], _operands: [Int]) { dice[0] = dice[0] *% multiplier +% 1 }
fn unroll(edit dice: [Int], _operands: [Int]) { dice[0] = (dice[0] -% 1) *% inverse_multiplier }
fn deposit(dice: [Int]) -> Int { (dice[0] >> 33).floor_mod(100) }

fn handler() -> Procedure<Bank, Visit> {
  teller = state("tellers").at(event("teller"))
  is_busy = teller.field("is_busy")
  waiting = teller.field("waiting")
  longest_line = state("longest_line")
  dice = state("dice")

  join_line = [add(waiting, 1), when(waiting.is_above(longest_line), [set(longest_line, waiting)])]
  arrive = when(is_busy, join_line, otherwise: [toggle(is_busy)])

  finish = [
    add(teller.field("served"), 1),
    invertible([dice], [], roll, unroll),
    add(state("cash"), call(deposit, [dice])),
    when(waiting.is_above(0), [subtract(waiting, 1)], otherwise: [toggle(is_busy)]),
  ]

  Procedure.new([
    set(state("clock"), event("time")),
    when(event("is_arrival"), [arrive], otherwise: [when(is_busy, finish)]),
  ])
}

// A real simulation would keep its events. These can be made again from their numbers.
fn visit(number: Int) -> Visit {
  noise = splitmix.mix(u64(number))
  Visit {
    time: number * 3,
    teller: Int(noise % teller_count),
    is_arrival: (noise >> 32) % 100 < 45,
  }
}

fn event_count() -> Size? {
  match Env.args() {
    [] => 1_000_000
    [count] => Size.of(try count.to_int())
    else => none
  }
}

fn main() -> u8 {
  events = event_count() else {
    Log.line("usage: demo [EVENTS]")
    return 2
  }

  procedure = handler()
  opening = Bank { tellers: List.filled(teller_count, Teller {}) }
  var bank = copy opening, tape = Tape.new()

  for number in 0..events { procedure.forward(edit bank, visit(number), edit tape) }
  served = bank.tellers.sum(teller => teller.served)
  Console.print("forward:  {events} events, {served} served, longest line {bank.longest_line}")
  Console.print("tape:     {tape.size_in_bits().ceil_div(8)} bytes")

  for number in reverse 0..events { procedure.backward(edit bank, visit(number), edit tape) }
  Console.print("backward: restored {bank == opening}, tape empty {tape.is_empty()}")
  0
}
