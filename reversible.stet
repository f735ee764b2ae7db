// Procedures that run backward, and save only the information that their steps destroy.

pub module

import ./tape

// What forward runs have destroyed. It's a stack, so one tape serves any number of runs, of any
// procedures, which are undone newest first.
pub type Tape = tape.Tape
