// What taking an item out of a list and putting one in do to the whole state, for claims.

import ../cells { Cells }
import ../state/words { max_list_size }
import ../tape { Tape }

// Whether `rest` is `whole` without the item at a path, and `above` is `below` with that item on
// it. Taking the item out leads one way, and putting it in leads the other.
pub inline spec fn is_split<T: Cells>(
  whole: T,
  path: [Int],
  rest: T,
  below: Tape,
  above: Tape,
) -> Bool {
  identical(whole.spliced(path, :take_out, below), some((rest, above)))
    and identical(rest.spliced(path, :put_in, above), some((whole, below)))
    and keeps_the_others(whole, path, rest)
}

// Whether the item's list is one shorter, and has its other items in order. Every other cell and
// size is the same.
pub spec fn keeps_the_others<T: Cells>(whole: T, path: [Int], rest: T) -> Bool {
  is_in_a_list(whole, path)
    and every other: List<Int> { rest.word_at(other) == word_without(whole, path, other) }
}

inline spec fn is_in_a_list<T: Cells>(whole: T, item: [Int]) -> Bool {
  not item.is_empty()
    and whole.word_at(item[..item.size - 1]) is not none
    and every key in item { key < max_list_size }
}

// The word that a path would lead to if an item weren't there.
inline spec fn word_without<T: Cells>(whole: T, item: [Int], path: [Int]) -> Int? {
  require not item.is_empty()

  word = try whole.word_at(shifted_up(path, item))
  if path == item[..item.size - 1] { word - 1 } else { word }
}

// Where a path leads once an item has been put in. It shifts if it goes through a later item.
pub spec fn shifted_up(path: [Int], item: [Int]) -> List<Int> {
  opaque

  depth = item.size - 1
  if 0 <= depth < path.size and path[..depth] == item[..depth] and path[depth] >= item[depth] {
    path.with_item_at(depth, path[depth] + 1)
  } else {
    path
  }
}

// This takes what's known of a field or an item up to the value around it.
proof fn only_the_tail_shifts(path: [Int], item: [Int]) {
  about shifted_up(path, item)

  claim if item.size > 1 {
    shifted = shifted_up(path, item)
    if not path.is_empty() and path[0] == item[0] {
      shifted.size == path.size
        and shifted[0] == path[0]
        and shifted[1..] == shifted_up(path[1..], item[1..])
        and (path == item[..item.size - 1]) == (path[1..] == item[1..][..item.size - 2])
    } else {
      shifted == path and path != item[..item.size - 1]
    }
  }
}

// Whether carrying an item leads from one value to the other and back, and all else is the same.
// This mustn't name the value with the item missing, which may break a `where`: a user's program
// has to prove the claims of `Cells` for its own records.
pub inline spec fn is_carried<T: Cells>(before: T, from: [Int], to: [Int], after: T) -> Bool {
  identical(before.carried(from, to), some(after))
    and identical(after.carried(to, from), some(before))
    and have_the_same_others(before, from, after, to)
}

pub spec fn have_the_same_others<T: Cells>(before: T, from: [Int], after: T, to: [Int]) -> Bool {
  is_in_a_list(before, from) and is_in_a_list(after, to) and every other: List<Int> {
    word_without(after, to, other) == word_without(before, from, other)
  }
}

pub inline spec fn carried_across<T: Cells>(value: T, from: [Int], to: [Int]) -> T? {
  (rest, item) = try value.spliced(from, :take_out, Tape.new())
  (try rest.spliced(to, :put_in, item)).0
}
