type Entry = bool(Bool) | int(Int)

test "entries come back newest first, and leave the tape empty" (entries: List<Entry>) {
  var tape = Tape.new()
  for entry in entries {
    match entry {
      :bool(value) => tape.push_bool(value)
      :int(value) => tape.push_int(value)
    }
  }

  for entry in reverse entries {
    match entry {
      :bool(value) => expect tape.pop_bool() == value
      :int(value) => expect tape.pop_int() == value
    }
  }

  expect tape.is_empty() and tape == Tape.new()
}

test "a number comes back from any position in a word" {
  var tape = Tape.new()
  for _ in 0..each(0..=64) { tape.push_bool(true) }
  before = copy tape
  for value in [0, -1, 1, 1 << 32, Int.max_value(), Int.min_value()] {
    tape.push_int(value)
    expect tape.pop_int() == value and tape == before
  }
}

fn bits_for(value: Int) -> Int {
  var tape = Tape.new()
  tape.push_int(value)
  tape.size_in_bits()
}

expect [0, -1, 1, 100, Int.min_value()].map(bits_for) == [1, 7, 8, 14, 70]

test "an empty tape has nothing to give" {
  var tape = Tape.new()
  expect tape.pop_bool() fails RanOut {}
  expect tape.pop_int() fails RanOut {}
}
