// Works out whether writing some places may change a term's value. That decides what's saved. A
// needless yes wastes tape, but a wrong no would restore the wrong state.

import ./terms { Place, Term }

pub fn may_change(writes: [Place], term: Term) -> Bool {
  reads(term).any(read_place => writes.any(written => may_overlap(written, read_place)))
}

// The places in the state that a term may read, including those in its indexes.
pub fn reads(term: Term) -> List<Place> {
  match term {
    :constant(_) | :counter(_) => []
    :load(place) => {
      var places = place.path.flat_map(reads)
      if place.root == :state { places.push(place) }
      places
    }
    :binary(_, _, left, right) => reads(left) + reads(right)
    :negation(value) | :to_float(value) => reads(value)
    :call(_, arguments) => arguments.flat_map(reads)
  }
}

// A path that's shorter than a cell's, and leads the same way, is a list's. Only its size is read,
// and no step changes that.
fn may_overlap(a: Place, b: Place) -> Bool {
  if a.path.size != b.path.size { return false }
  for level, key in a.path {
    if always_differ(key, b.path[level]) { return false }
  }

  true
}

// Whether two keys differ whenever they're worked out in the same state, as `i` and `i + 1` do.
// They'd be worked out in different states if `i` were written in between. But `i` is then among
// the term's reads itself, so `may_change` says yes anyway.
fn always_differ(a: Term, b: Term) -> Bool {
  (a_base, a_offset) = base_and_offset(a)
  (b_base, b_offset) = base_and_offset(b)
  a_base == b_base and a_offset != b_offset
}

fn base_and_offset(key: Term) -> (Term, i128) {
  match key {
    :constant(offset) => (:constant(0), offset)
    :binary(:plus, :int, base, :constant(offset)) | :binary(:plus, :int, :constant(offset), base) =>
      (base, offset)
    :binary(:minus, :int, base, :constant(offset)) => (base, -i128(offset))
    else => (key, 0)
  }
}
