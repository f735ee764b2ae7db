import ./state/type_names { type_name }

data Room { is_lit: Bool, degrees: F64 }
data House { name: Text, visits: Int, rooms: List<Room>, locks: [Int; 2] }

fn house() -> House {
  rooms = [Room { is_lit: true, degrees: 20.5 }, Room { is_lit: false, degrees: -0.0 }]
  House { name: "Rose Cottage", visits: 7, rooms, locks: [1, 2] }
}

fn shape_at<T: Cells>(path: [Int]) -> Shape { T.shape(path) }
fn load(path: [Int]) -> Int? { Cells.load(house(), path) }

test "a type's shape is known at every depth" {
  expect shape_at<House>([]) is :record(["name", "visits", "rooms", "locks"], _)
  expect shape_at<House>([0]) == :other
  expect shape_at<House>([1]) == :cell(:int)
  expect shape_at<House>([2]) == :list and shape_at<House>([3]) == :array(2)
  expect shape_at<House>([2, 0, 0]) == :cell(:bool)
  expect shape_at<House>([2, 0, 1]) == :cell(:float)
}

data Tree { value: Int, children: List<Tree> }
data Pair<T> { left: T, right: T }
data Cached { value: Int, cache: Int = 0 }

Cached is Cells { skip cache }
Cached is ListItem

test "types have the same name only if they're the same" {
  expect type_name<House>([3]) == "[Int; 2]" and type_name<List<F64>>([]) == "List<F64>"
  expect type_name<House>([2, 0]) is some(name) and name == type_name<Room>([])
  expect type_name<Tree>([1, 0]) is some(tree) and tree == type_name<Tree>([])
  expect type_name<Pair<Int>>([]) != type_name<Pair<F64>>([])
  expect type_name<Pair<[Int; 2]>>([]) != type_name<Pair<[Int; 3]>>([])
}

test "a type has no name if it holds anything that steps can't name" {
  expect type_name<List<House>>([]) is none and type_name<Pair<[u8; 2]>>([]) is none
  expect type_name<(Int, Int)>([]) is none and type_name<Cached>([]) is none
  expect type_name<List<Size>>([]) is none and type_name<List<Int?>>([]) is none
}

test "a path finds a cell's word, or a list's size" {
  expect load([1]) == 7 and load([3, 1]) == 2
  expect load([2, 0, 0]) == 1 and load([2, 1, 0]) == 0
  expect load([2, 0, 1]) == from_float(20.5)
  expect load([2]) == 2
}

expect load([2, each(-1, 2), 0]) is none and load([3, each(-1, 2)]) is none

test "a store changes just its own cell" {
  var changed = house(), expected = house()
  Cells.store(edit changed, [2, 1, 0], from_bool(true))
  Cells.store(edit changed, [3, 0], -9)
  expected.rooms[1].is_lit = true
  expected.locks[0] = -9
  expect changed == expected
}

test "a float's word keeps all of it" (value: F64) {
  expect to_float(from_float(value)).bits() == value.bits()
}

fn packed(path: [Int]) -> Tape {
  var tape = Tape.new()
  expect Cells.pack_part(house(), path, edit tape)
  tape
}

test "a swap changes just its two records" {
  var changed = house(), expected = house()
  Cells.swap_records(edit changed, [2, 0], [2, 1], (packed([2, 0]), packed([2, 1])))
  expected.rooms.swap(0, 1)
  expect changed == expected
}
