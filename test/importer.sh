#!/bin/sh
# A program that has any claim of its own has to prove those of `Cells` for its records too. The
# claims about moves have to hold for a record whose rule would be false halfway through one.
set -eu
. test/helpers/programs.sh

cat > src/main.stet <<'END'
import sim/reversible { Procedure, Tape, move, state, the_end }

data Ring { slots: List<Int> } where slots.size == 3
data Tick {}

pub fn twice(number: u8) -> Int {
  claim result >= 0

  Int(number) * 2
}

fn main() {
  var ring = Ring { slots: [1, 2, 3] }, tape = Tape.new()
  turn = Procedure<Ring, Tick>.new([move(state("slots"), 0, state("slots"), the_end)])
  turn.forward(edit ring, Tick {}, edit tape)
  Console.print("{ring.slots}")
}
END

stet prove --thorough
