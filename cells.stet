// Reaches into the user's own types. A cell is one Int, Bool or F64, at any depth of records, lists
// and arrays. Its path has a number for each level: a field's position, or an item's index.

part state/list_cells, state/record_cells, state/single_cells

import type_parts { Array }
import ./packing { ListItem, is_packed }
import ./specs/list_steps { carried_across, have_the_same_others, is_carried, is_split }
import ./specs/record_swaps {
  are_copies, have_changed_places, is_replaced, is_swapped, packed_alone, part_at_once,
  swapped_across,
}
import ./state/batches { Batch, with_each }
import ./state/words { Kind, from_bool, from_float, max_list_size, to_bool, to_float }
import ./tape { Tape }

// A record only has a name here if it can be built again, as it is by a swap or a step on a list.
pub type Shape = cell(Kind) | record(fields: List<Text>, name: Text?) | list | array(Int) | other

// Which way an item goes between a list and a tape.
pub type Splice = take_out | put_in

pub trait Cells: ListItem edits {
  // What's at a path. It only depends on the type, so any number will do for an index.
  internal shape(path: [Int]) -> Shape uses nothing

  // It's false for a type that no step can name, such as a function. A list or an array tests it
  // before it calls `store_all` on an item. No run needs that test, but without it the prover would
  // have to show that a store into a list of functions can be undone. It can't, so a program whose
  // state has such a list couldn't be released (test/fields.sh).
  internal can_be_named() -> Bool uses nothing { true }

  // A cell's word, or a list's size. It's none if an index is out of range.
  internal load(self, path: [Int]) -> Int? uses nothing
    claim result == @word_at(path)

  // Changes a cell that `load` has found, to a word of the cell's own kind.
  internal store(edit self, path: [Int], word: Int) uses nothing
    claim identical(self, (old self).with_word(path, word)) and @word_at(path) == word
    // No other cell changes, and nor does a list's size.
    claim every other: List<Int> {
      other == path or @word_at(other) == (old self).word_at(other)
    }
    // Storing the old word restores the whole value.
    claim (old self).word_at(path) is some(was) and identical(@with_word(path, was), old self)

  // Changes several cells, whose paths all begin with a prefix. The `where` of a record that the
  // prefix goes through is only tested once they've all changed. This default is for a cell.
  internal store_all(edit self, prefix: [Int], batch: Batch) uses nothing {
    claim batch.is_done(prefix, old self, self)

    if not prefix.is_empty() { off_the_shape() }
    batch.store_each(edit self)
  }

  // Packs a copy of the record, list or array at a path. It's false if an index is out of range.
  internal pack_part(self, _path: [Int], edit _tape: Tape) -> Bool uses nothing {
    claim if old _tape == Tape.new() {
      @packed_at(_path) == if result { some(_tape) } else { none }
    }

    off_the_shape()
  }

  // Takes the item at a path out of its list and packs it onto a tape, or unpacks one and puts it
  // there. The path has to be in range. If the tape gives no item, this is false and changes no
  // list.
  internal splice_item(
    edit self,
    _path: [Int],
    _splice: Splice,
    edit _tape: Tape,
  ) -> Bool uses nothing {
    claim match (_splice, result) {
      (:take_out, _) => result and is_split(old self, _path, self, old _tape, _tape)
      (:put_in, true) => is_split(self, _path, old self, _tape, old _tape)
      (:put_in, false) => identical(self, old self) and @spliced(_path, :put_in, old _tape) is none
    }

    off_the_shape()
  }

  // Takes out the item at one path, and then puts it in at another. Like `store_all`, it goes just
  // once down the way that they share, so that no `where` there sees the item missing.
  internal carry_item(edit self, _from: [Int], _to: [Int]) uses nothing {
    claim is_carried(old self, _from, _to, self)

    off_the_shape()
  }

  // Replaces the record at a path, which has to be in range, with the one that's packed on a tape.
  internal store_record(edit self, _path: [Int], take _packed: Tape) uses nothing {
    claim is_replaced(old self, _path, _packed, self)

    off_the_shape()
  }

  // Exchanges two records, given their packed copies. Their paths have to part somewhere. Like
  // `store_all`, it goes just once down the way that they share.
  internal swap_records(edit self, _a: [Int], _b: [Int], take _copies: (Tape, Tape)) uses nothing {
    claim if are_copies(old self, _a, _b, _copies) { is_swapped(old self, _a, _b, self) }

    off_the_shape()
  }

  // What `load`, `store`, a backward `store_all`, `splice_item` and `carry_item` do, for claims.
  // These have an answer for any path, and for a change that would break a record's `where`.
  internal spec word_at(self, path: [Int]) -> Int?
  internal spec with_word(self, path: [Int], word: Int) -> Self

  internal spec with_words(
    self,
    prefix: [Int],
    tails: [List<Int>],
    words: [Int],
    count: Int,
  ) -> Self {
    claim if prefix.is_empty() { identical(result, with_each(tails, words, count, self)) }

    with_each(tails, words, count, self)
  }

  internal spec spliced(self, _path: [Int], _splice: Splice, _tape: Tape) -> (Self, Tape)? { none }
  internal spec carried(self, _from: [Int], _to: [Int]) -> Self? { none }

  // The same for `pack_part` on an empty tape, `store_record` and `swap_records`.
  internal spec packed_at(self, _path: [Int]) -> Tape? { none }
  internal spec with_record(self, _path: [Int], _packed: Tape) -> Self? { none }
  internal spec swapped(self, _a: [Int], _b: [Int]) -> Self? { none }
}

fn off_the_shape() -> never {
  panic("a path is checked against the shape when it's compiled")
}

// The rest is shared by lists, arrays and records.

fn pack_whole<T: Cells>(value: T, edit tape: Tape) -> Bool {
  value.pack(edit tape)
  true
}

// Whether the lists of two items are both within one field, or one item.
fn are_in_one_part(from: [Int], to: [Int]) -> Bool {
  from.size > 1 and to.size > 1 and from[0] == to[0]
}

spec fn share_a_part(from: [Int], to: [Int]) -> Bool {
  min(from.size, to.size) > 1 and from[0] == to[0]
}

fn carry_across<T: Cells>(edit value: T, from: [Int], to: [Int]) {
  claim identical(carried_across(old value, from, to), some(value))
  claim identical(carried_across(value, to, from), some(old value))
  claim have_the_same_others(old value, from, value, to)

  var item = Tape.new()
  fits = value.splice_item(from, :take_out, edit item)
    and value.splice_item(to, :put_in, edit item)
    and item.is_empty()
  if not fits {
    panic("a move's lists are checked to have one type when it's compiled")
  }
}

fn swap_across<T: Cells>(edit value: T, a: [Int], b: [Int], take copies: (Tape, Tape)) {
  claim if are_copies(old value, a, b, copies) and part_at_once(a, b) {
    identical(swapped_across(old value, a, b), some(value))
      and identical(swapped_across(value, b, a), some(old value))
      and have_changed_places(old value, a, b, value)
  }

  value.store_record(a, take copies.1)
  value.store_record(b, take copies.0)
}
