data Leg { is_paid: Bool, miles: F64 }
data Trip { id: Int, legs: List<Leg>, seats: [Int; 2] } where id >= 0

fn unpack<T: ListItem>(edit tape: Tape) -> T? { T.unpack(edit tape) }

// The last number is the newest.
fn unpack_from<T: ListItem>(numbers: [Int]) -> T? {
  var tape = Tape.new()
  for number in numbers { tape.push_int(number) }
  T.unpack(edit tape)
}

test "an item comes back the same, and leaves the tape as it was" (trip: Trip, below: Int) {
  var tape = Tape.new()
  tape.push_int(below)
  before = copy tape
  ListItem.pack(trip, edit tape)
  found = unpack<Trip>(edit tape) else panic("it was just packed")
  expect found.id == trip.id and found.seats == trip.seats and tape == before
  expect found.legs.map(leg => (leg.is_paid, leg.miles.bits()))
    == trip.legs.map(leg => (leg.is_paid, leg.miles.bits()))
}

test "a list's size takes room, but an array's doesn't, and nor does a record" {
  var tape = Tape.new()
  ListItem.pack(Trip { id: 0, legs: [Leg { is_paid: true, miles: 0.0 }], seats: [0, 0] }, edit tape)
  expect tape.size_in_bits() == 1 + (8 + 1 + 1) + (1 + 1)
}

test "nothing is built from what no item could have left" {
  expect unpack_from<List<Int>>([8, 7, 2]) == [7, 8]
  expect unpack_from<List<Int>>([8, 7, each(-1, 3, max_list_size, Int.max_value())]) is none
  expect unpack_from<[Int; 3]>([8, 7]) is none
  expect unpack_from<Bool>([]) is none
  expect unpack_from<F64>([-1]) is none
  expect unpack_from<Trip>([0, 0, 0, 1]) is not none
  expect unpack_from<Trip>([0, 0, 0, -1]) is none
}
