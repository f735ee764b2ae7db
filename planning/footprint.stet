// Works out whether writing some places may change a term's value. That decides what's saved. A
// needless yes wastes tape, but a wrong no would restore the wrong state.
//
// `may_change_places` gives every answer. `may_change_term` asks it about the places that a term
// reads, and `may_change_each_other` about the targets of one step.

part crowds

import ../running/terms { Place, Term }

pub fn may_change_term(writes: [read Place], term: Term) -> Bool {
  claim result == not each_spares(writes, term)

  places = reads(term)
  not places.is_empty() and may_change_places(writes, borrowed(places))
}

// The places in the state that a term may read, including those in its indexes.
pub fn reads(term: Term) -> List<Place> {
  claim are_reads_of(result, term)

  match term {
    :constant(_) | :counter(_) => []
    :load(place) => {
      var places = reads_of_all(place.path)
      if place.root == :state { places.push(place) }
      places
    }
    :binary(_, _, left, right) => reads(left) + reads(right)
    :negation(value) | :to_float(value) => reads(value)
    :call(_, arguments) => reads_of_all(arguments)
  }
}

pub fn reads_of_all(terms: [Term]) -> List<Place> {
  claim every written: Place {
    (every term in terms { spares(written, term) })
      == every place in result { are_apart(written, place) }
  }

  terms.flat_map(reads)
}

// The arguments of the calls in a term. Each comes after those of any call that's inside it.
pub fn call_arguments(term: Term) -> List<Term> {
  match term {
    :constant(_) | :counter(_) => []
    :load(place) => place.path.flat_map(call_arguments)
    :binary(_, _, left, right) => call_arguments(left) + call_arguments(right)
    :negation(value) | :to_float(value) => call_arguments(value)
    :call(_, arguments) => arguments.flat_map(call_arguments) + arguments
  }
}

// Writing a place changes it and whatever is inside it, which for a cell is nothing. A shorter path
// that leads the same way is that of a list around it, whose size stays the same.
fn may_change_place(written: Place, other: Place) -> Bool {
  claim result == not are_apart(written, other)

  if other.path.size < written.path.size { return false }
  for level, key in written.path {
    if always_differ(key, other.path[level]) { return false }
  }

  true
}

// Whether two keys differ whenever they're worked out in the same state, as `i` and `i + 1` do.
// They'd be worked out in different states if `i` were written in between. But `i` is then among
// the term's reads itself, so `may_change_term` says yes anyway.
fn always_differ(a: Term, b: Term) -> Bool {
  claim result == are_distinct(a, b)

  // Whatever an index is made of, adding or subtracting a constant gives another item.
  claim if b is :binary(:plus | :minus, :int, base, :constant(n)) and identical(base, a) {
    result == (n != 0 and not has_call(a))
  }

  (a_base, a_offset) = base_and_offset(a)
  (b_base, b_offset) = base_and_offset(b)
  a_offset != b_offset and is_same(a_base, b_base)
}

// This is `==`, except that it trusts no call. Two stored functions can be equal and still give
// different results, as when one holds 0.0 and the other -0.0.
fn is_same(a: Term, b: Term) -> Bool {
  claim result == (identical(a, b) and not has_call(a))

  match a {
    :constant(word) => b is :constant(other) and word == other
    :counter(level) => b is :counter(other) and level == other
    :load(place) => b is :load(other) and is_same_place(place, other)
    :binary(operator, kind, left, right) => {
      :binary(b_operator, b_kind, b_left, b_right) = b else return false
      operator == b_operator
        and kind == b_kind
        and is_same(left, b_left)
        and is_same(right, b_right)
    }
    :negation(value) => b is :negation(other) and is_same(value, other)
    :to_float(value) => b is :to_float(other) and is_same(value, other)
    :call(_, _) => false
  }
}

fn is_same_place(a: Place, b: Place) -> Bool {
  claim result == (identical(a, b) and every key in a.path { not has_call(key) })

  if a.root != b.root or a.name != b.name or a.path.size != b.path.size { return false }
  for level, key in a.path {
    if not is_same(key, b.path[level]) { return false }
  }

  true
}

const zero: Term = :constant(0)

// Takes off every constant that's added or subtracted, so `i + 1 - 3` is `i` and -2.
fn base_and_offset(key: read Term) -> (read Term, i128) {
  claim identical(result.0, base_of(key)) and result.1 == offset_of(key)

  match key {
    :constant(offset) => (zero, offset)
    :binary(:plus, :int, inner, :constant(n)) | :binary(:plus, :int, :constant(n), inner) => {
      (base, offset) = base_and_offset(inner)
      (base, offset + n)
    }
    :binary(:minus, :int, inner, :constant(n)) => {
      (base, offset) = base_and_offset(inner)
      (base, offset - n)
    }
    else => (key, 0)
  }
}

// The rest is for claims. It's what NOTES.md means by "may change", and proofs/sparing.stet shows
// that it misses no change.

pub spec fn all_spare(writes: [Place], term: Term) -> Bool {
  every written in writes { spares(written, term) }
}

// The same, for places that are borrowed.
pub spec fn each_spares(writes: [read Place], term: Term) -> Bool {
  every written in writes { spares(written, term) }
}

pub inline spec fn are_reads_of(places: [Place], term: Term) -> Bool {
  every written: Place {
    spares(written, term) == every place in places { are_apart(written, place) }
  }
}

// Whether a place is apart from all that a term reads of the state.
pub spec fn spares(written: Place, term: Term) -> Bool {
  match term {
    :constant(_) | :counter(_) => true
    :load(place) => (place.root == :event or are_apart(written, place))
      and every key in place.path { spares(written, key) }
    :binary(_, _, left, right) => spares(written, left) and spares(written, right)
    :negation(value) | :to_float(value) => spares(written, value)
    :call(_, arguments) => every argument in arguments { spares(written, argument) }
  }
}

// Whether the other place is never the one that's written, nor inside it.
pub spec fn are_apart(written: Place, other: Place) -> Bool {
  opaque

  other.path.size < written.path.size
    or any level in 0..written.path.size { are_distinct(written.path[level], other.path[level]) }
}

// Two different constants, or one term with no call in it plus two different constants.
pub spec fn are_distinct(a: Term, b: Term) -> Bool {
  opaque

  identical(base_of(a), base_of(b)) and not has_call(base_of(a)) and offset_of(a) != offset_of(b)
}

pub spec fn base_of(key: Term) -> Term {
  claim has_call(result) == has_call(key)

  match key {
    :constant(_) => :constant(0)
    :binary(:plus | :minus, :int, inner, :constant(_)) => base_of(inner)
    :binary(:plus, :int, :constant(_), inner) => base_of(inner)
    else => key
  }
}

pub spec fn offset_of(key: Term) -> Int {
  match key {
    :constant(n) => n
    :binary(:plus, :int, inner, :constant(n)) | :binary(:plus, :int, :constant(n), inner) =>
      offset_of(inner) + n
    :binary(:minus, :int, inner, :constant(n)) => offset_of(inner) - n
    else => 0
  }
}

spec fn has_call(term: Term) -> Bool {
  match term {
    :constant(_) | :counter(_) => false
    :load(place) => any key in place.path { has_call(key) }
    :binary(_, _, left, right) => has_call(left) or has_call(right)
    :negation(value) | :to_float(value) => has_call(value)
    :call(_, _) => true
  }
}
