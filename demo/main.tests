test "a day at the bank is undone from under two bytes an event" {
  procedure = handler()
  opening = Bank { tellers: List.filled(teller_count, Teller {}) }
  var bank = copy opening, tape = Tape.new()
  for number in 0..10_000 { procedure.forward(edit bank, visit(number), edit tape) }
  expect bank.cash > 0 and bank.longest_line > 0 and tape.size_in_bits() < 10_000 * 16

  for number in reverse 0..10_000 { procedure.backward(edit bank, visit(number), edit tape) }
  expect bank == opening and tape.is_empty()
}
