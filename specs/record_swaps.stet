// What swapping two records does to the whole state, for claims. Generic code can't compare the
// records at two paths, so these compare them as they're packed.

import ../cells { Cells }
import ../packing { is_packed }
import ../tape { Tape }

// A tape with just this value on it, from which the very same value is built again.
pub inline spec fn packed_alone<T: Cells>(value: T) -> Tape? {
  packed = value.packed_on(Tape.new())
  if is_packed(value, Tape.new(), packed) { packed } else { none }
}

pub inline spec fn are_copies<T: Cells>(
  value: T,
  a: [Int],
  b: [Int],
  copies: (Tape, Tape),
) -> Bool {
  value.packed_at(a) == copies.0 and value.packed_at(b) == copies.1
}

// Whether a path now leads to the packed record, and storing the old one would undo that. No cell
// or size outside it has changed, and nor has a record in another field or item.
pub inline spec fn is_replaced<T: Cells>(before: T, path: [Int], packed: Tape, after: T) -> Bool {
  identical(before.with_record(path, packed), some(after))
    and after.packed_at(path) == packed
    and (before.packed_at(path) is not some(was)
      or identical(after.with_record(path, was), some(before)))
    and (every other: List<Int> {
      path.is_prefix_of(other) or after.word_at(other) == before.word_at(other)
    })
    and every other: List<Int> {
      if part_at_once(path, other) { after.packed_at(other) == before.packed_at(other) }
    }
}

pub inline spec fn part_at_once(a: [Int], b: [Int]) -> Bool {
  not a.is_empty() and not b.is_empty() and a[0] != b[0]
}

// Whether a swap leads from one value to the other and back. Like `is_carried`, this mustn't name
// the value that's halfway.
pub inline spec fn is_swapped<T: Cells>(before: T, a: [Int], b: [Int], after: T) -> Bool {
  identical(before.swapped(a, b), some(after))
    and identical(after.swapped(b, a), some(before))
    and have_changed_places(before, a, b, after)
}

// Whether each path leads to what the other led to, and every cell and size outside them is the
// same.
pub spec fn have_changed_places<T: Cells>(before: T, a: [Int], b: [Int], after: T) -> Bool {
  before.packed_at(a) is some(first)
    and before.packed_at(b) is some(second)
    and after.packed_at(a) == second
    and after.packed_at(b) == first
    and every other: List<Int> {
      a.is_prefix_of(other)
        or b.is_prefix_of(other)
        or after.word_at(other) == before.word_at(other)
    }
}

pub inline spec fn swapped_across<T: Cells>(value: T, a: [Int], b: [Int]) -> T? {
  (try value.with_record(a, try value.packed_at(b))).with_record(b, try value.packed_at(a))
}

// The state that undoing a swap gives, or none if that's a fault.
pub spec fn swapped_back<S: Cells>(a: [Int], b: [Int], state: S) -> S? {
  if state.packed_at(a) is none or state.packed_at(b) is none { return none }
  if a == b { return state }
  if a.is_prefix_of(b) or b.is_prefix_of(a) { none } else { state.swapped(b, a) }
}
