// Takes an item of a list apart onto a tape, and builds it again. That's how a removal saves one.
// Generic code can't tell that two lists have one type of item, so it's also how an item gets from
// one place to another, on a spare tape, and how two records are swapped.

part state/packed_fields

import type_parts { Array, Each, Optional }
import ./state/words { Kind, from_float, max_list_size, to_float }
import ./tape { Tape }

// This is apart from `Cells` so that only a record that's in an item or a swap has to lend the
// right to build it.
pub trait ListItem reads, builds {
  // It's none unless this is a record that can be built again from its named fields.
  internal record_name() -> Text? uses nothing { none }

  // Pushes each value, and each list's size. The first part goes on last, so it comes off first.
  internal pack(self, edit tape: Tape) uses nothing
    claim is_packed(self, old tape, tape)

  // It's none if the tape runs out, or gives what no value of this type could hold.
  internal unpack(edit tape: Tape) -> Self? uses nothing
    claim if result is some(item) {
      is_packed(item, tape, old tape)
    } else {
      Self.last_on(old tape) is none
    }

  // Only Ints, Bools and F64s have this. An array has to begin as `[item; n]`, which needs Copy,
  // and asking that of every array's items would reject any state with an array of unique values.
  internal array_of<n>(take _items: List<Self>) -> [Self; n] uses nothing {
    claim identical(result, _items)

    of_a_refused_type()
  }

  // What `pack` and `unpack` do, for claims.
  internal spec packed_on(self, tape: Tape) -> Tape
  internal spec last_on(tape: Tape) -> (Self, Tape)?

  // More than that of any part, unless this is a list, whose size uses up some tape. That's why
  // `last_on` ends even for a record that holds a list of its own type.
  internal spec rank() -> Int {
    claim result >= 0

    0
  }
}

// Whether one tape is another with an item on top, which comes off it the same.
pub inline spec fn is_packed<T: ListItem>(item: T, below: Tape, above: Tape) -> Bool {
  item.packed_on(below) == above
    and identical(T.last_on(above), some((item, below)))
    and below.size_in_bits() <= above.size_in_bits()
}

Int is ListItem {
  fn pack(self, edit tape: Tape) { tape.push_int(self) }

  fn unpack(edit tape: Tape) -> Int? {
    tape.pop_int() catch _ { return none }
  }

  fn array_of<n>(take items: List<Int>) -> [Int; n] { filled_from([0; n], items) }

  spec fn packed_on(self, tape: Tape) -> Tape { tape.with_int(self) }
  spec fn last_on(tape: Tape) -> (Int, Tape)? { tape.last_int() }
}

Bool is ListItem {
  fn pack(self, edit tape: Tape) { tape.push_bool(self) }

  fn unpack(edit tape: Tape) -> Bool? {
    tape.pop_bool() catch _ { return none }
  }

  fn array_of<n>(take items: List<Bool>) -> [Bool; n] { filled_from([false; n], items) }

  spec fn packed_on(self, tape: Tape) -> Tape { tape.with_bool(self) }
  spec fn last_on(tape: Tape) -> (Bool, Tape)? { tape.last_bool() }
}

F64 is ListItem {
  fn pack(self, edit tape: Tape) { tape.push_int(from_float(self)) }

  fn unpack(edit tape: Tape) -> F64? {
    word = tape.pop_int() catch _ { return none }
    if Kind.float.holds(word) { to_float(word) } else { none }
  }

  fn array_of<n>(take items: List<F64>) -> [F64; n] { filled_from([0.0; n], items) }

  spec fn packed_on(self, tape: Tape) -> Tape { tape.with_int(from_float(self)) }

  spec fn last_on(tape: Tape) -> (F64, Tape)? {
    (word, rest) = try tape.last_int()
    if Kind.float.holds(word) { (to_float(word), rest) } else { none }
  }
}

List<T: ListItem> is ListItem {
  fn pack(self, edit tape: Tape) {
    pack_items(self, edit tape)
    tape.push_int(@size)
  }

  fn unpack(edit tape: Tape) -> List<T>? {
    size = tape.pop_int() catch _ { return none }
    if 0 <= size <= max_list_size { unpack_items<T>(size, edit tape) } else { none }
  }

  spec fn packed_on(self, tape: Tape) -> Tape { items_on(self, tape).with_int(@size) }

  spec fn last_on(tape: Tape) -> (List<T>, Tape)? {
    decreases (tape.size_in_bits(), 0, 0)

    (size, rest) = try tape.last_int()
    if 0 <= size <= max_list_size { with_last_items(List<T>(), size, rest) } else { none }
  }
}

Array<T: ListItem, n> is ListItem {
  fn pack(self, edit tape: Tape) { pack_items(self, edit tape) }
  fn unpack(edit tape: Tape) -> Array<T, n>? { T.array_of<n>(try unpack_items<T>(n, edit tape)) }

  spec fn packed_on(self, tape: Tape) -> Tape { items_on(self, tape) }

  spec fn last_on(tape: Tape) -> (Array<T, n>, Tape)? {
    decreases (tape.size_in_bits(), T.rank() + 2, 0)

    (items, rest) = try with_last_items(List<T>(), n, tape)
    (items, rest)
  }

  spec fn rank() -> Int { T.rank() + 2 }
}

fn filled_from<T: Plain, n>(take array: [T; n], items: [T]) -> [T; n] {
  array.copy_from(items)
  array
}

fn pack_items<T: ListItem>(items: [T], edit tape: Tape) {
  claim tape == items_on(items, old tape) and tape.size_in_bits() >= (old tape).size_in_bits()
  claim identical(with_last_items(List<T>(), items.size, tape), some((items, old tape)))

  for _left, item in reverse items {
    invariant items_on(items[.._left], tape) == items_on(items, old tape)
    invariant identical(
      with_last_items(items[.._left], items.size - _left, tape),
      some((items, old tape)),
    )

    item.pack(edit tape)
  }
}

// The count may be from the wrong tape, so no room is reserved for it.
fn unpack_items<T: ListItem>(count: Int, edit tape: Tape) -> List<T>? {
  spec expected = with_last_items(List<T>(), count, old tape)

  claim if result is some(items) {
    identical(expected, some((items, tape)))
      and items_on(items, tape) == old tape
      and tape.size_in_bits() <= (old tape).size_in_bits()
  } else {
    expected is none
  }

  var items = List<T>()
  for _done in 0..count {
    invariant identical(with_last_items(items, count - _done, tape), expected)

    items.push(try T.unpack(edit tape))
  }

  items
}

spec fn items_on<T: ListItem>(items: [T], tape: Tape) -> Tape {
  if items.is_empty() { return tape }
  items_on(items[..items.size - 1], items[items.size - 1].packed_on(tape))
}

// Some items followed by the newest `count` on a tape, and the tape without those.
spec fn with_last_items<T: ListItem>(items: [T], count: Int, tape: Tape) -> (List<T>, Tape)? {
  decreases (tape.size_in_bits(), T.rank() + 1, max(count, 0))

  claim if result is some((all, _)) { all.size == items.size + max(count, 0) }

  if count <= 0 { return (items, tape) }
  (item, rest) = try T.last_on(tape)
  with_last_items(items + [item], count - 1, try no_longer(rest, tape))
}

// What's left of a tape is never longer. But the proof that `last_on` ends has to see that tested.
spec fn no_longer(rest: Tape, tape: Tape) -> Tape? {
  if rest.size_in_bits() <= tape.size_in_bits() { rest } else { none }
}

every record of ListItem is ListItem {
  fn record_name() -> Text? {
    if Self.facts.is_tuple or not Self.facts.skipped.is_empty() { return none }
    Self.facts.full_name
  }

  fn pack(self, edit tape: Tape) {
    // A loop over parts has no `reverse`.
    for index in reverse 0..Self.facts.size {
      invariant tape == fields_on(self, index, old tape)
      invariant every i in index..Self.facts.size {
        is_field_packed(self, i, fields_on(self, i + 1, old tape), fields_on(self, i, old tape))
      }

      pack_field(self, index, edit tape)
    }

    // Each field is where `unpack` will look for it.
    prove every count in 0..=Self.facts.size {
      below_fields<Self>(count, tape) == fields_on(self, count, old tape)
    } by {
      // The package's own samples do without this, but a user's wide record may not.
      come_off_in_turn(self, count, old tape)
    }

    proof is_packed_by_its_fields(self, tape)
  }

  fn unpack(edit tape: Tape) -> Self? {
    record = Self {
      for part<F> => {
        field = try F.unpack(edit tape)
        prove tape == below_fields<Self>(part.index + 1, old tape)
        field
      }
    } catch _ {
      return none
    }

    proof {
      for part in Self {
        prove is_field_packed(
          record,
          part.index,
          below_fields<Self>(part.index + 1, old tape),
          below_fields<Self>(part.index, old tape),
        )
      }

      is_packed_by_its_fields(record, old tape)
    }

    record
  }

  spec fn packed_on(self, tape: Tape) -> Tape { fields_on(self, 0, tape) }

  spec fn last_on(tape: Tape) -> (Self, Tape)? {
    decreases (tape.size_in_bits(), Self.rank(), 0)

    // A `where` may panic on other values, so it's only tested on those of a record that keeps it.
    if not (Self.facts.rules.is_empty() or keeps_the_rule<Self>(tape)) { return none }

    record = Self {
      for part<F> => (try F.last_on(below_fields<Self>(part.index, tape))).0
    } catch _ {
      return none
    }

    (record, below_fields<Self>(Self.facts.size, tape))
  }

  spec fn rank() -> Int {
    var total = 2
    for _part<F> in Self { total += F.rank() }
    total
  }
}

every other type is ListItem {
  fn pack(self, edit _tape: Tape) { of_a_refused_type() }
  fn unpack(edit _tape: Tape) -> Self? { none }

  spec fn packed_on(self, tape: Tape) -> Tape { tape }
  spec fn last_on(_tape: Tape) -> (Self, Tape)? { none }
}

fn of_a_refused_type() -> never { panic("an item's type is checked when it's compiled") }
