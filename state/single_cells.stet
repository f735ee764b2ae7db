// `Cells` for an Int, a Bool or an F64, which is one cell.

part of cells

Int is Cells {
  fn shape(_path: [Int]) -> Shape { :cell(:int) }
  fn load(self, path: [Int]) -> Int? { at_end(path, self) }
  fn store(edit self, path: [Int], word: Int) { self = at_end(path, word) }

  spec fn word_at(self, path: [Int]) -> Int? {
    if path.is_empty() { self } else { none }
  }

  spec fn with_word(self, _path: [Int], word: Int) -> Int { Int.wrap(word) }
}

Bool is Cells {
  fn shape(_path: [Int]) -> Shape { :cell(:bool) }
  fn load(self, path: [Int]) -> Int? { at_end(path, from_bool(self)) }

  fn store(edit self, path: [Int], word: Int) {
    self = to_bool(Kind.bool.checked(at_end(path, word)))
  }

  spec fn word_at(self, path: [Int]) -> Int? {
    if path.is_empty() { from_bool(self) } else { none }
  }

  spec fn with_word(self, _path: [Int], word: Int) -> Bool { word != 0 }
}

F64 is Cells {
  fn shape(_path: [Int]) -> Shape { :cell(:float) }
  fn load(self, path: [Int]) -> Int? { at_end(path, from_float(self)) }

  fn store(edit self, path: [Int], word: Int) {
    self = to_float(Kind.float.checked(at_end(path, word)))
  }

  spec fn word_at(self, path: [Int]) -> Int? {
    if path.is_empty() { from_float(self) } else { none }
  }

  spec fn with_word(self, _path: [Int], word: Int) -> F64 { to_float(Int.wrap(word)) }
}

// A path has to end at its cell, or two paths could lead to the same one.
fn at_end(path: [Int], word: Int) -> Int {
  if path.is_empty() { word } else { off_the_shape() }
}
