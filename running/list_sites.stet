// Finds where in the state a list step takes or puts its item, before it changes anything.

import ../cells { Cells, Splice }
import ../specs/list_steps { shifted_up }
import ../state/words { are_words }

// A list's path, and a position in it, which is none for the end.
pub data Site { list: List<Int>, position: Int? }

// The path of the item that's to be taken or put. It's none if that's out of range.
pub fn Site.locate<S: Cells>(self, splice: Splice, state: S) -> List<Int>? {
  claim result == @path_in(state, splice)

  size = try state.load(@list)
  @path_up_to(if splice == :take_out { size - 1 } else { size })
}

// The path that a move's item will have, when it's put at this site after it has been taken from
// another. The state still has that item, but this site has to be named as if it didn't.
pub fn Site.locate_after<S: Cells>(self, taken: [Int], state: S) -> List<Int>? {
  claim result == @path_after(taken, state)

  depth = taken.size - 1
  var list = copy @list
  if index_within(list, taken[..depth]) is some(index) and index >= taken[depth] {
    list[depth] = try index.checked_add(1)
  }

  prove list == shifted_up(@list, taken)
  size = try state.load(list)
  @path_up_to(if list == taken[..depth] { size - 1 } else { size })
}

// How this site is named once an item has been taken. It shifts down if it's inside a later item of
// that list, and it's none if it's inside the item itself. No item is later than the end.
pub fn Site.after_taking(self, source: Site) -> Site? {
  taken = source.position else return self
  index = index_within(@list, source.list) else return self
  if index == taken { return none }
  var list = copy @list
  if index > taken { list[source.list.size] = index - 1 }
  Site { list, position: @position }
}

// Which item of a list a path leads to or through, if any.
fn index_within(path: [Int], list: [Int]) -> Int? {
  if path.size > list.size and path[..list.size] == list { path[list.size] } else { none }
}

fn Site.path_up_to(self, last: Int) -> List<Int>? {
  position = @position else last
  if 0 <= position <= last { @list + [position] } else { none }
}

// The rest is for claims. It's what `locate` and `locate_after` give.

pub spec fn Site.path_in<S: Cells>(self, state: S, splice: Splice) -> List<Int>? {
  size = try state.word_at(@list)
  @path_among(if splice == :put_in { size + 1 } else { size })
}

pub spec fn Site.path_after<S: Cells>(self, taken: [Int], state: S) -> List<Int>? {
  list = shifted_up(@list, taken)
  if taken.is_empty() or not are_words(list) { return none }
  size = try state.word_at(list)
  @path_among(if list == taken[..taken.size - 1] { size } else { size + 1 })
}

// The item's path, when its list has `count` items including it.
spec fn Site.path_among(self, count: Int) -> List<Int>? {
  position = @position else (count - 1)
  if 0 <= position < count { @list + [position] } else { none }
}
