// Takes an item of a list apart onto a tape, and builds it again. That's how a removal saves one.
// Generic code can't tell that two lists have one type of item, so it's also how an item gets from
// one place to another, on a spare tape.

import arrays
import type_parts { Array }
import ./cells { Kind, from_float, to_float }
import ./tape { Tape }

// The most items that Stet lets a list hold.
pub const max_list_size = 1 << 48

// This is apart from `Cells` so that only a record that's in an item has to lend the right to build
// it.
pub trait ListItem reads, builds {
  // It's none unless this is a record that can be built again from its named fields.
  internal record_name() -> Text? uses nothing { none }

  // Pushes each value, and each list's size. The first part goes on last, so it comes off first.
  internal pack(self, edit tape: Tape) uses nothing

  // It's none if the tape runs out, or gives what no value of this type could hold.
  internal unpack(edit tape: Tape) -> Self? uses nothing
}

Int is ListItem {
  fn pack(self, edit tape: Tape) { tape.push_int(self) }

  fn unpack(edit tape: Tape) -> Int? {
    tape.pop_int() catch _ { return none }
  }
}

Bool is ListItem {
  fn pack(self, edit tape: Tape) { tape.push_bool(self) }

  fn unpack(edit tape: Tape) -> Bool? {
    tape.pop_bool() catch _ { return none }
  }
}

F64 is ListItem {
  fn pack(self, edit tape: Tape) { tape.push_int(from_float(self)) }

  fn unpack(edit tape: Tape) -> F64? {
    word = tape.pop_int() catch _ { return none }
    if Kind.float.holds(word) { to_float(word) } else { none }
  }
}

List<T: ListItem> is ListItem {
  fn pack(self, edit tape: Tape) {
    pack_items(self, edit tape)
    tape.push_int(@size)
  }

  fn unpack(edit tape: Tape) -> List<T>? {
    size = tape.pop_int() catch _ { return none }
    if 0 <= size <= max_list_size { unpack_items<T>(size, edit tape) } else { none }
  }
}

Array<T: ListItem, n> is ListItem {
  fn pack(self, edit tape: Tape) { pack_items(self, edit tape) }
  fn unpack(edit tape: Tape) -> Array<T, n>? { arrays.from_list(try unpack_items<T>(n, edit tape)) }
}

fn pack_items<T: ListItem>(items: [T], edit tape: Tape) {
  for item in reverse items { item.pack(edit tape) }
}

// The count may be from the wrong tape, so no room is reserved for it.
fn unpack_items<T: ListItem>(count: Int, edit tape: Tape) -> List<T>? {
  var items = List<T>()
  for _ in 0..count { items.push(try T.unpack(edit tape)) }
  items
}

every record of ListItem is ListItem {
  fn record_name() -> Text? {
    if Self.facts.is_tuple or not Self.facts.skipped.is_empty() { return none }
    Self.facts.full_name
  }

  fn pack(self, edit tape: Tape) {
    // A loop over parts has no `reverse`. The test is settled when the program is built.
    for turn in Self {
      for part in Self {
        if part.index == Self.facts.size - 1 - turn.index { self[part].pack(edit tape) }
      }
    }
  }

  fn unpack(edit tape: Tape) -> Self? {
    Self { for part<F> => try F.unpack(edit tape) } catch _ { return none }
  }
}

every other type is ListItem {
  fn pack(self, edit _tape: Tape) { panic("an item's type is checked when it's compiled") }
  fn unpack(edit _tape: Tape) -> Self? { none }
}
