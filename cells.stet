// Reaches into the user's own types. A cell is one Int, Bool or F64, at any depth of records, lists
// and arrays. Its path has a number for each level: a field's position, or an item's index.

import type_parts { Array }

// Whatever its kind, a cell's value is handled as a word, which is an Int that holds all of it.
pub type Kind = int | bool | float

pub type Shape = cell(Kind) | record(List<Text>) | list | other

pub trait Cells edits {
  // What's at a path. It only depends on the type, so any number will do for an index.
  internal shape(path: [Int]) -> Shape uses nothing

  // A cell's word, or a list's size. It's none if an index is out of range.
  internal load(self, path: [Int]) -> Int? uses nothing

  // Changes a cell that `load` has found.
  internal store(edit self, path: [Int], word: Int) uses nothing
}

pub fn from_bool(value: Bool) -> Int {
  if value { 1 } else { 0 }
}

pub fn to_bool(word: Int) -> Bool { word != 0 }
pub fn from_float(value: F64) -> Int { Int.wrap(value.bits()) }
pub fn to_float(word: Int) -> F64 { F64.from_bits(u64.wrap(word)) }

Int is Cells {
  fn shape(_path: [Int]) -> Shape { :cell(:int) }
  fn load(self, _path: [Int]) -> Int? { self }
  fn store(edit self, _path: [Int], word: Int) { self = word }
}

Bool is Cells {
  fn shape(_path: [Int]) -> Shape { :cell(:bool) }
  fn load(self, _path: [Int]) -> Int? { from_bool(self) }
  fn store(edit self, _path: [Int], word: Int) { self = to_bool(word) }
}

F64 is Cells {
  fn shape(_path: [Int]) -> Shape { :cell(:float) }
  fn load(self, _path: [Int]) -> Int? { from_float(self) }
  fn store(edit self, _path: [Int], word: Int) { self = to_float(word) }
}

List<T: Cells> is Cells {
  fn shape(path: [Int]) -> Shape { shape_of_items<T>(path) }
  fn load(self, path: [Int]) -> Int? { load_from_items(self, path) }
  fn store(edit self, path: [Int], word: Int) { self[path[0]].store(path[1..], word) }
}

Array<T: Cells, n> is Cells {
  fn shape(path: [Int]) -> Shape { shape_of_items<T>(path) }
  fn load(self, path: [Int]) -> Int? { load_from_items(self, path) }
  fn store(edit self, path: [Int], word: Int) { self[..][path[0]].store(path[1..], word) }
}

fn shape_of_items<T: Cells>(path: [Int]) -> Shape {
  if path.is_empty() { :list } else { T.shape(path[1..]) }
}

fn load_from_items<T: Cells>(items: [T], path: [Int]) -> Int? {
  [index, ..] = path else return items.size
  (try items.get(index)).load(path[1..])
}

every record of Cells is Cells {
  fn shape(path: [Int]) -> Shape {
    if path.is_empty() {
      var names = List<Text>()
      for part in Self { names.push(part.name) }
      return :record(names)
    }

    match path[0] {
      for part<F> in Self => F.shape(path[1..])
      else => off_the_shape()
    }
  }

  fn load(self, path: [Int]) -> Int? {
    match path[0] {
      for part in Self => self[part].load(path[1..])
      else => off_the_shape()
    }
  }

  fn store(edit self, path: [Int], word: Int) {
    match path[0] {
      for part in Self => self[part].store(path[1..], word)
      else => off_the_shape()
    }
  }
}

// A state may have fields of any other type, such as a Text or a Map, which no step can name.
every other type is Cells {
  fn shape(_path: [Int]) -> Shape { :other }
  fn load(self, _path: [Int]) -> Int? { off_the_shape() }
  fn store(edit self, _path: [Int], _word: Int) { off_the_shape() }
}

fn off_the_shape() -> never {
  panic("a path is checked against the shape when it's compiled")
}
