// Which arrays a step can build.

import reversible { Procedure, Refusal, Tape, insert, move, remove, state, swap, the_end }
import ./helpers { Pick }

unique type Permit { number: Int }

data Sample { counts: [Int; 3], flags: [Bool; 2], levels: [F64; 2], nothing: [Int; 0] = [] }
data Point { x: Int }
data Edge { ends: [Point; 2] }

data Lab {
  samples: List<Sample> = [],
  edges: List<Edge> = [],
  grids: List<[[Int; 2]; 2]> = [],
  racks: List<[List<Int>; 2]> = [],
  permits: [Permit; 1],  // These can't be copied, which mustn't stop the tests from compiling.
}

test "an item can hold arrays of Ints, Bools and floats" {
  first = Sample { counts: [1, 2, 3], flags: [true, false], levels: [-0.0, 2.5] }
  second = Sample { counts: [4, 5, 6], flags: [false, true], levels: [1.0, 0.0] }
  samples = state("samples")
  steps = [
    insert(samples, 0, samples.at(1)),
    move(samples, 1, samples, the_end),
    remove(samples, 0),
  ]
  procedure = Procedure<Lab, Pick>.new(steps)
  var lab = Lab { samples: [first, second], permits: [Permit { number: 7 }] }, tape = Tape.new()
  procedure.forward(edit lab, Pick {}, edit tape)
  expect lab.samples == [second, first]
    and lab.samples[1].levels[0].bits() == first.levels[0].bits()
  procedure.backward(edit lab, Pick {}, edit tape)
  expect lab.samples == [first, second] and lab.permits[0].number == 7 and tape.is_empty()
}

test "a step that would have to build an array of records, arrays or lists is refused" {
  name = each("edges", "grids", "racks")
  list = state(name)
  step = each(insert(list, 0, list.at(0)), remove(list, 0), move(list, 0, list, 1))
  expect Procedure<Lab, Pick>.new([step]) fails Refusal.wrong_type(
    _,
    "a list whose items hold only what steps can name and build",
  )
}

test "records can be swapped if their arrays can be built" {
  first = Sample { counts: [1, 2, 3], flags: [true, false], levels: [0.5, 2.5] }
  second = Sample { counts: [4, 5, 6], flags: [false, true], levels: [1.0, 0.0] }
  (samples, edges) = (state("samples"), state("edges"))
  procedure = Procedure<Lab, Pick>.new([swap(samples.at(0), samples.at(1))])
  var lab = Lab { samples: [first, second], permits: [Permit { number: 7 }] }, tape = Tape.new()
  procedure.forward(edit lab, Pick {}, edit tape)
  expect lab.samples == [second, first]

  step = swap(edges.at(0), edges.at(1))
  expect Procedure<Lab, Pick>.new([step]) fails Refusal.wrong_type("state.edges[0]", _)
}
