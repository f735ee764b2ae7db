// Procedures that run backward, and save only the information that their steps destroy.

pub module

part expressions, steps

import ./cells
import ./packing
import ./planning/plan { Action }
import ./planning/scope { Scope }
import ./planning/syntax { Node, Operator, Statement }
import ./problems
import ./running/changes { Change }
import ./running/machine { Machine }
import ./running/terms
import ./state/words
import ./tape

pub type Refusal = problems.Refusal
pub type Fault = problems.Fault
pub type Mismatch = problems.Mismatch

// What forward runs have destroyed. It's a stack, so one tape serves any number of runs, of any
// procedures, which are undone newest first.
pub type Tape = tape.Tape

// What a state or an event has to be. Any `data` record is. A record with private fields lends them
// with the line `pub Shop is Cells { may read, edit }`.
pub trait Cells = cells.Cells

// What a record has to be if steps insert, remove, move or swap it, or anything that holds it. Any
// `data` record is. One with private fields also needs the line
// `pub Job is ListItem { may read, build }`.
pub trait ListItem = packing.ListItem

// Steps that have been checked against a type of state and a type of event. It holds nothing from
// any run, so it can be built once and shared.
pub type Procedure<State: Cells + Owned, Event: Cells> { actions: List<Action> }
  // A choice, a bound or an index is saved exactly when its step may change it.
  claim plan.are_sound(@actions, 0)

// Checks the steps, and decides what a run of them has to save.
pub fn Procedure.new(steps: [Step]) -> Procedure<State, Event> fails Refusal {
  Procedure { actions: plan.compile(statement_of(steps), Scope<State, Event> {}) }
}

// Runs the steps, and adds what they destroy to the tape. If it fails, it has changed nothing.
pub fn Procedure.forward(self, edit state: State, event: Event, edit tape: Tape) fails Fault {
  var runner = Machine<State, Event>.new(event)
  runner.run(@actions, edit state, edit tape)
}

// Undoes the latest forward run that's not yet undone, and takes what it saved off the tape. That
// has to be a run of this procedure with this event, and the state has to be as it left it.
//
// The tape is too small to show every mistake in that. If one does show, this fails, and the state
// and the tape may be partly undone.
pub fn Procedure.backward(self, edit state: State, event: Event, edit tape: Tape) fails Mismatch {
  var runner = Machine<State, Event>.new(event)
  runner.undo(@actions, edit state, edit tape) catch _ { fail Mismatch {} }
}
