// The three kinds of cell. Whatever its kind, a cell's value is handled as a word, which is an Int
// that holds all of it.

// The most items that Stet lets a list hold.
pub const max_list_size = 1 << 48

pub type Kind = int | bool | float

pub fn from_bool(value: Bool) -> Int {
  if value { 1 } else { 0 }
}

pub fn to_bool(word: Int) -> Bool { word != 0 }
pub fn from_float(value: F64) -> Int { Int.wrap(value.bits()) }
pub fn to_float(word: Int) -> F64 { F64.from_bits(u64.wrap(word)) }

// Whether a cell of this kind can hold a word. An F64 has just one of the many patterns for NaN.
pub fn Kind.holds(self, word: Int) -> Bool {
  match self {
    :int => true
    :bool => from_bool(to_bool(word)) == word
    :float => from_float(to_float(word)) == word
  }
}

// This is for a word that's to be kept, and so has to come back the same.
pub fn Kind.checked(self, word: Int) -> Int {
  if @holds(word) { word } else { of_another_kind() }
}

fn of_another_kind() -> never {
  panic("a value is checked against its target's kind when it's compiled")
}

// The rest is for claims.

// A proof's numbers and lists have no limit, so these say that code can hold one. A spec type's
// list has to be of Words if a claim gives it to code, such as a custom step's function.
pub type Word = Int where Int.min_value() <= it <= Int.max_value()

pub spec fn is_word(number: Int) -> Bool { Word.of(number) is not none }

pub spec fn are_words(numbers: [Int]) -> Bool {
  numbers.size <= max_list_size and every number in numbers { is_word(number) }
}
