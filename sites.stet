// Finds where in the state a list step takes or puts its item, before it changes anything.

import ./cells { Cells, Splice }

// A list's path and a position in it, as they are before the step. The end is none.
pub data Site { list: List<Int>, position: Int? }

// The path of the item that's to be taken or put. It's none if that's out of range.
pub fn Site.locate<S: Cells>(self, splice: Splice, state: S) -> List<Int>? {
  size = try state.load(@list)
  @path_up_to(if splice == :take_out { size - 1 } else { size })
}

fn Site.path_up_to(self, last: Int) -> List<Int>? {
  position = @position else last
  if 0 <= position <= last { @list + [position] } else { none }
}
