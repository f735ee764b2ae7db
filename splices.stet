// What taking an item out of a list and putting one in do to the whole state, for claims.

import ./cells { Cells }
import ./packing { max_list_size }
import ./tape { Tape }

// Whether `rest` is `whole` without the item at a path, and `above` is `below` with that item on
// it. Taking the item out leads one way, and putting it in leads the other.
pub inline spec fn is_split<T: Cells>(
  whole: T,
  path: [Int],
  rest: T,
  below: Tape,
  above: Tape,
) -> Bool {
  identical(whole.spliced(path, :take_out, below), some((rest, above)))
    and identical(rest.spliced(path, :put_in, above), some((whole, below)))
}

// Whether the item's list is one shorter, and has its other items in order. Every other cell and
// size is the same.
pub spec fn keeps_the_others<T: Cells>(whole: T, path: [Int], rest: T) -> Bool {
  if path.is_empty() or any key in path { key >= max_list_size } { return false }
  list = path[..path.size - 1]
  whole.word_at(list) is some(size) and rest.word_at(list) == size - 1 and every other: List<Int> {
    other == list or rest.word_at(other) == whole.word_at(shifted_up(other, path))
  }
}

// Where a path leads once an item has been put in. It shifts if it goes through a later item.
pub spec fn shifted_up(path: [Int], item: [Int]) -> List<Int> {
  depth = item.size - 1
  if 0 <= depth < path.size and path[..depth] == item[..depth] and path[depth] >= item[depth] {
    path.with_item_at(depth, path[depth] + 1)
  } else {
    path
  }
}

// Whether the item that was at one path is now at the other, and all that's left is the same.
pub inline spec fn is_carried<T: Cells>(before: T, from: [Int], to: [Int], after: T) -> Bool {
  before.spliced(from, :take_out, Tape.new()) is some((rest, item))
    and is_split(before, from, rest, Tape.new(), item)
    and is_split(after, to, rest, Tape.new(), item)
}
