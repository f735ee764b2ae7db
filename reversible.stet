// Procedures that run backward, and save only the information that their steps destroy.

pub module

part expressions

import ./cells
import ./problems
import ./syntax { Node, Operator }
import ./tape

pub type Refusal = problems.Refusal
pub type Fault = problems.Fault

// What forward runs have destroyed. It's a stack, so one tape serves any number of runs, of any
// procedures, which are undone newest first.
pub type Tape = tape.Tape

// What a state or an event has to be. Any `data` record is. A record with private fields lends them
// with the line `pub Shop is Cells { may read, edit }`.
pub trait Cells = cells.Cells
