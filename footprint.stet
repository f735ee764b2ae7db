// Works out whether writing some places may change a term's value. That decides what's saved. A
// needless yes wastes tape, but a wrong no would restore the wrong state.

import ./terms { Place, Term }

pub fn may_change(writes: [Place], term: Term) -> Bool {
  reads(term).any(read_place => writes.any(written => may_overlap(written, read_place)))
}

// The places in the state that a term may read, including those in its indexes.
pub fn reads(term: Term) -> List<Place> {
  match term {
    :constant(_) | :counter(_) => []
    :load(place) => {
      var places = place.path.flat_map(reads)
      if place.root == :state { places.push(place) }
      places
    }
    :binary(_, _, left, right) => reads(left) + reads(right)
    :negation(value) | :to_float(value) => reads(value)
    :call(_, arguments) => arguments.flat_map(reads)
  }
}

// A path that's shorter than a cell's, and leads the same way, is a list's. Only its size is read,
// and no step changes that.
fn may_overlap(a: Place, b: Place) -> Bool {
  // Places are only called apart if they can't be the same cell.
  claim every values: Valuation {
    if is_same_cell(a, b, values) { result }
  }

  if a.path.size != b.path.size { return false }
  for level, key in a.path {
    if always_differ(key, b.path[level]) { return false }
  }

  true
}

// Whether two keys differ whenever they're worked out in the same state, as `i` and `i + 1` do.
// They'd be worked out in different states if `i` were written in between. But `i` is then among
// the term's reads itself, so `may_change` says yes anyway.
fn always_differ(a: Term, b: Term) -> Bool {
  claim if result {
    every values: Valuation { value_of(a, values) != value_of(b, values) }
  }

  (a_base, a_offset) = base_and_offset(a)
  (b_base, b_offset) = base_and_offset(b)
  a_offset != b_offset and is_same(a_base, b_base)
}

// This is `==`, except that it trusts no call. Two stored functions can be equal and still give
// different results, as when one holds 0.0 and the other -0.0.
fn is_same(a: Term, b: Term) -> Bool {
  claim if result { identical(a, b) }

  match a {
    :constant(word) => b is :constant(other) and word == other
    :counter(level) => b is :counter(other) and level == other
    :load(place) => b is :load(other) and is_same_place(place, other)
    :binary(operator, kind, left, right) => {
      :binary(b_operator, b_kind, b_left, b_right) = b else return false
      operator == b_operator
        and kind == b_kind
        and is_same(left, b_left)
        and is_same(right, b_right)
    }
    :negation(value) => b is :negation(other) and is_same(value, other)
    :to_float(value) => b is :to_float(other) and is_same(value, other)
    :call(_, _) => false
  }
}

fn is_same_place(a: Place, b: Place) -> Bool {
  claim if result { identical(a, b) }

  if a.root != b.root or a.name != b.name or a.path.size != b.path.size { return false }
  for level, key in a.path {
    if not is_same(key, b.path[level]) { return false }
  }

  true
}

fn base_and_offset(key: Term) -> (Term, i128) {
  claim every values: Valuation {
    value_of(key, values) == value_of(result.0, values) + result.1
  }

  match key {
    :constant(offset) => (:constant(0), offset)
    :binary(:plus, :int, base, :constant(offset)) | :binary(:plus, :int, :constant(offset), base) =>
      (base, offset)
    :binary(:minus, :int, base, :constant(offset)) => (base, -i128(offset))
    else => (key, 0)
  }
}

// The rest is for the claims above.

// Stands for a moment in a run. It gives any value at all to each term that isn't a constant, a sum
// or a difference.
type Valuation = List<(Term, Int)>

spec fn value_of(term: Term, values: Valuation) -> Int {
  match term {
    :constant(n) => n
    :binary(:plus, :int, left, right) => value_of(left, values) + value_of(right, values)
    :binary(:minus, :int, left, right) => value_of(left, values) - value_of(right, values)
    else => match values.first_where(pair => pair.0 == term) {
      some(pair) => pair.1
      none => 0
    }
  }
}

spec fn is_same_cell(a: Place, b: Place, values: Valuation) -> Bool {
  a.path.size == b.path.size and every level in 0..a.path.size {
    value_of(a.path[level], values) == value_of(b.path[level], values)
  }
}
