// Undoes millions of events on a large state. That only ends in time if no run copies the state.

import reversible { Procedure, Tape, add, event, for_each, set, state, subtract, when }
import ./helpers/reporting { failed }

const account_count = 1_000_000
const transfer_count = 5_000_000

data Ledger { balances: List<Int>, refused: Int = 0 }
data Transfer { payer: Int, payee: Int, amount: Int }

fn transfer(number: Int) -> Transfer {
  Transfer {
    payer: number * 7 % account_count,
    payee: number * 13 % account_count,
    amount: number % 150,
  }
}

fn main() -> u8 {
  balances = state("balances")
  payer = balances.at(event("payer"))
  amount = event("amount")
  pay = Procedure<Ledger, Transfer>.new([
    when(
      payer.is_at_least(amount),
      [subtract(payer, amount), add(balances.at(event("payee")), amount)],
      otherwise: [add(state("refused"), 1)],
    ),
  ])

  close_all =
    Procedure<Ledger, Transfer>.new([for_each(0, balances.size(), i => [set(balances.at(i), 0)])])

  opening = Ledger { balances: List.filled(account_count, 100) }
  var ledger = copy opening, tape = Tape.new()
  for number in 0..transfer_count { pay.forward(edit ledger, transfer(number), edit tape) }
  if tape.size_in_bits() != transfer_count { return failed("a transfer should save one bit") }
  if ledger.refused == 0 { return failed("some transfers should be refused") }

  close_all.forward(edit ledger, transfer(0), edit tape)
  if ledger.balances.any(balance => balance != 0) { return failed("every account should close") }

  close_all.backward(edit ledger, transfer(0), edit tape)
  for number in reverse 0..transfer_count { pay.backward(edit ledger, transfer(number), edit tape) }
  if ledger != opening or not tape.is_empty() { return failed("the ledger should be restored") }
  0
}
