// Laws about several calls. This file is only here for its proofs, and users can't import it.

import ./tape { Tape }

// Each law leaves the tape exactly as it was, so they hold for any number of nested entries.

pub fn bool_comes_back(edit tape: Tape, value: Bool) -> Bool {
  claim succeeds and result == value and tape == old tape

  tape.push_bool(value)
  tape.pop_bool()
}

pub fn int_comes_back(edit tape: Tape, value: Int) -> Int {
  claim succeeds and result == value and tape == old tape

  tape.push_int(value)
  tape.pop_int()
}
