// What an update works from, for claims. The machine keeps these three lists on its stack.

import ../cells { Cells }
import ../planning/plan { Update }
import ../running/changes { Change, Direction }
import ../running/terms { Place, Term }
import ../state/words { Word, are_words }
import ./meaning { View, all_of, values_of }

// The targets' paths are end to end.
pub spec data Frame { paths: List<Word>, operands: List<Word>, values: List<Word> }

// It's none if working it out is a fault.
pub spec fn frame_of<S: Cells, E: Cells>(update: Update, view: View<S, E>) -> Frame? {
  opaque

  paths = try paths_of(update.targets, update.targets.size, view)
  operands = try values_of(update.operands, view)
  if not are_words(paths) or not are_words(operands) { return none }
  values = try words_at(update.targets, paths, view.state)
  if are_words(values) { Frame { paths, operands, values } } else { none }
}

// Whether `after` is a change of `before` that can be stored, and then undone.
pub spec fn is_reversible(update: Update, before: Frame, after: Frame) -> Bool {
  after.paths == before.paths
    and after.operands == before.operands
    and changed(update.change, :backward, after.values, after.operands) == before.values
    and keeps_shared_cells(update.targets, before.paths, before.values, after.values)
}

// The frame that runs from `start` to the top of a stack.
pub spec fn frame_in(update: Update, stack: [Int], start: Int) -> Frame? {
  operands = start + path_start(update.targets, update.targets.size)
  values = operands + update.operands.size
  if start < 0 or stack.size != values + update.targets.size { return none }
  Frame {
    paths: stack[start..operands],
    operands: stack[operands..values],
    values: stack[values..],
  }
}

// The paths of the first `count` targets.
pub spec fn paths_of<S: Cells, E: Cells>(
  targets: [Place],
  count: Int,
  view: View<S, E>,
) -> List<Int>? {
  require 0 <= count <= targets.size

  claim (result is none) == any i in 0..count { values_of(targets[i].path, view) is none }
  claim if result is some(paths) {
    paths.size == path_start(targets, count) and every i in 0..count {
      values_of(targets[i].path, view) == path_in(targets, paths, i)
    }
  }

  if count == 0 { return [] }
  (try paths_of(targets, count - 1, view)) + (try values_of(targets[count - 1].path, view))
}

pub spec fn path_start(targets: [Place], index: Int) -> Int {
  require 0 <= index <= targets.size

  targets[..index].sum(target => target.path.size)
}

pub spec fn path_in(targets: [Place], paths: [Int], index: Int) -> List<Int> {
  require 0 <= index < targets.size

  start = path_start(targets, index)
  end = start + targets[index].path.size
  if end <= paths.size { paths[start..end] } else { [] }
}

// The targets' values in a state.
pub spec fn words_at<S: Cells>(targets: [Place], paths: [Int], state: S) -> List<Int>? {
  opaque

  claim (result is none)
    == any i in 0..targets.size { state.word_at(path_in(targets, paths, i)) is none }
  claim if result is some(words) {
    words.size == targets.size
      and every i in 0..targets.size { state.word_at(path_in(targets, paths, i)) == words[i] }
  }

  all_of(range_list(0, targets.size).map(i => state.word_at(path_in(targets, paths, i))))
}

// Whether a step's operands and indexes are the same in a state as they are in a view.
pub spec fn keeps_inputs<S: Cells, E: Cells>(
  targets: [Place],
  operands: [Term],
  view: View<S, E>,
  state: S,
) -> Bool {
  after = View { ..view, state }
  values_of(operands, after) == values_of(operands, view)
    and paths_of(targets, targets.size, after) == paths_of(targets, targets.size, view)
}

// Once an update has stored its values, it finds its own frame again just if it has kept its
// inputs.
pub proof fn frame_follows_inputs<S: Cells, E: Cells>(
  update: Update,
  view: View<S, E>,
  state: S,
  was: Frame,
  now: Frame,
) {
  require frame_of(update, view) == was, now.paths == was.paths, now.operands == was.operands
  require words_at(update.targets, was.paths, state) == now.values

  claim keeps_inputs(update.targets, update.operands, view, state)
    == (frame_of(update, View { ..view, state }) == now)

  prove are_words(now.values)
}

pub spec fn are_separate(targets: [Place], paths: [Int]) -> Bool {
  every j in 0..targets.size {
    every i in 0..j { path_in(targets, paths, i) != path_in(targets, paths, j) }
  }
}

// Whether targets that are one cell all keep its value, as when a cell is swapped with itself.
pub spec fn keeps_shared_cells(
  targets: [Place],
  paths: [Int],
  before: [Int],
  after: [Int],
) -> Bool {
  before.size == targets.size and after.size == targets.size and every j in 0..targets.size {
    every i in 0..j {
      if path_in(targets, paths, i) == path_in(targets, paths, j) and before[i] == before[j] {
        after[i] == before[i] and after[j] == before[j]
      }
    }
  }
}

// The targets' values after a change. It's none if that's a fault or a panic.
pub spec fn changed(
  change: Change,
  direction: Direction,
  values: [Int],
  operands: [Int],
) -> List<Int>? {
  if are_words(values) and are_words(operands) {
    applied(change, direction, values, operands)
  } else {
    none
  }
}

fn applied(change: Change, direction: Direction, values: [Int], operands: [Int]) -> List<Int>? {
  var results = copy values
  change.apply(direction, edit results, operands) catch _ { return none }
  results
}
