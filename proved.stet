// Laws about several calls. This file is only here for its proofs, and users can't import it.

import ./changes { Change }
import ./tape { Tape }

// Each law leaves the tape exactly as it was, so they hold for any number of nested entries.

pub fn bool_comes_back(edit tape: Tape, value: Bool) -> Bool {
  claim succeeds and result == value and tape == old tape

  tape.push_bool(value)
  tape.pop_bool()
}

pub fn int_comes_back(edit tape: Tape, value: Int) -> Int {
  claim succeeds and result == value and tape == old tape

  tape.push_int(value)
  tape.pop_int()
}

// Makes a built-in change and undoes it, and returns the values that it ends with. It's none if the
// change is a fault, which only an overflow is.
pub fn change_is_undone(change: Change, first: Int, second: Int, operand: Int) -> (Int, Int)? {
  require change is not :custom(_, _)

  spec overflows = (change is :add and not fits(first + operand))
    or (change is :subtract and not fits(first - operand))

  claim succeeds and if overflows { result is none } else { result == (first, second) }

  var values = [first, second]
  change.apply(:forward, edit values, [operand]) catch _ { return none }
  change.apply(:backward, edit values, [operand])
  (values[0], values[1])
}

spec fn fits(number: Int) -> Bool { Int.min_value() <= number <= Int.max_value() }
