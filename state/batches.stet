// Stores all of a step's targets as one write.
//
// A record's `where` is tested whenever a call that edits one of its fields returns. So
// `Cells.store_all` goes just once down the prefix that the targets' paths share, and only from
// there are the cells stored one by one.

import ../cells { Cells }
import ../running/changes { Direction }
import ../running/terms { Place }
import ../specs/updates { keeps_shared_cells, path_in, path_start, words_at }
import ./words { are_words }

// The targets' paths are end to end. Their first `depth` keys are the prefix, and the rest of each
// is its tail.
pub data Batch { targets: [Place], paths: [Int], depth: Size, words: [Int], direction: Direction }

pub inline fn store<S: Cells>(
  edit state: S,
  targets: [Place],
  paths: [Int],
  words: [Int],
  direction: Direction,
) {
  spec is_whole = paths.size == path_start(targets, targets.size) and words.size == targets.size

  claim if is_whole and direction == :forward { is_stored(targets, paths, words, old state, state) }
  claim if is_whole and direction == :backward {
    identical(state, stored_back(targets, paths, words, old state))
  }

  depth = shared_depth(targets, paths)
  batch = Batch { targets, paths, depth, words, direction }
  prove if is_whole { batch.is_whole() }

  // Most steps have no prefix. Without this shortcut and the `inline`s, they take up to a quarter
  // longer.
  if depth == 0 { batch.store_each(edit state) } else { state.store_all(paths[..depth], batch) }

  prove found_depth(targets, paths) == depth
  prove if is_whole and words_at(targets, paths, old state) is some(olds) {
    identical(
      stored_back(targets, paths, olds, state),
      state.with_words(paths[..depth], batch.tails(), olds, targets.size),
    )
      and every i in 0..targets.size {
        (old state).word_at(paths[..depth] + batch.tails()[i]) == olds[i]
      }
  }
}

// How many keys all the paths begin with. Only a run can tell, since two indexes may be equal.
inline fn shared_depth(targets: [Place], paths: [Int]) -> Size {
  claim result <= paths.size
  claim every i in 0..targets.size { paths[..result].is_prefix_of(path_in(targets, paths, i)) }

  if targets.size < 2 { return 0 }  // One cell is one write anyway.
  var depth = paths.size, at = 0
  for _index, target in targets {
    invariant at == path_start(targets, _index) and 0 <= depth <= paths.size

    depth = paths[..depth].common_prefix(paths[at..at + target.path.size]).size
    at += target.path.size
  }

  depth
}

// Stores each word in the value that the prefix leads to. The paths part there, so a `where` at or
// below it is tested after each. Going backward takes the opposite order, so that such a `where`
// only meets values that it has met before.
pub inline fn Batch.store_each<T: Cells>(self, edit value: T) {
  claim @is_done([], old value, value)

  match @direction {
    :forward => @store_forward(edit value)
    :backward => @store_backward(edit value)
  }
}

inline fn Batch.store_forward<T: Cells>(self, edit value: T) {
  claim if @is_whole() { @has_stored(@targets.size, [], old value, value) }

  var at = 0
  for index, target in @targets {
    invariant at == path_start(@targets, index)
    invariant if @is_whole() { @has_stored(index, [], old value, value) }

    tail = @paths[at + @depth..at + target.path.size]
    prove tail == @tails()[index]
    spec previous = value
    value.store(tail, @words[index])

    // Storing back the old word leads on as it did before, even if the value holds functions.
    proof if previous.word_at(tail) is some(was) {
      prove every olds: List<Int> {
        identical(
          with_each(@tails(), olds, index, value.with_word(tail, was)),
          with_each(@tails(), olds, index, previous),
        )
      } by {
        copies_are_stored_alike(@tails(), olds, index, value.with_word(tail, was), previous)
      }
    }

    // An earlier target is this same cell, or keeps its word. A user's wide record needs this said.
    prove if @is_whole() {
      every i in 0..index {
        if path_in(@targets, @paths, i) == path_in(@targets, @paths, index) {
          value.word_at(@tails()[i]) == @words[index]
        } else {
          value.word_at(@tails()[i]) == previous.word_at(@tails()[i])
        }
      }
    }

    at += target.path.size
  }
}

inline fn Batch.store_backward<T: Cells>(self, edit value: T) {
  claim if @is_whole() {
    identical(value, with_each(@tails(), @words, @targets.size, old value))
  }

  var end = @paths.size
  for index, target in reverse @targets {
    invariant if @is_whole() {
      end == path_start(@targets, index)
        and identical(
          with_each(@tails(), @words, index, value),
          with_each(@tails(), @words, @targets.size, old value),
        )
    }

    tail = @paths[end - target.path.size + @depth..end]
    spec previous = value
    value.store(tail, @words[index])

    // Only a value that holds functions needs this.
    proof if @is_whole() {
      copies_are_stored_alike(
        @tails(),
        @words,
        index,
        value,
        previous.with_word(@tails()[index], @words[index]),
      )
    }

    end -= target.path.size
  }
}

// The rest is for claims.

// The state once the words have been stored, last first.
pub spec fn stored_back<S: Cells>(targets: [Place], paths: [Int], words: [Int], state: S) -> S {
  if not are_words(paths) { return state }
  depth = found_depth(targets, paths) else return state
  state.with_words(paths.first_items(depth), tails_of(targets, paths, depth), words, targets.size)
}

// To a proof, this is none if the code that it calls panics.
fn found_depth(targets: [Place], paths: [Int]) -> Size? { shared_depth(targets, paths) }

// What storing the words does. It changes no other cell. If no two of them compete for a cell, each
// is then in its place, and storing back the old ones undoes it.
pub spec fn is_stored<S: Cells>(
  targets: [Place],
  paths: [Int],
  words: [Int],
  before: S,
  after: S,
) -> Bool {
  is_confined = every path: List<Int> {
    after.word_at(path) == before.word_at(path)
      or any i in 0..targets.size { path_in(targets, paths, i) == path }
  }

  olds = words_at(targets, paths, before) else return is_confined
  if not (are_words(olds) and keeps_shared_cells(targets, paths, olds, words)) {
    return is_confined
  }

  is_confined
    and identical(stored_back(targets, paths, olds, after), before)
    and every i in 0..targets.size { after.word_at(path_in(targets, paths, i)) == words[i] }
}

// What `store` claims, for a value that's partway down. `prefix` is what's left of the way.
pub spec fn Batch.is_done<T: Cells>(self, prefix: [Int], before: T, after: T) -> Bool {
  not @is_whole() or match @direction {
    :forward => @has_stored(@targets.size, prefix, before, after)
    :backward => identical(after, before.with_words(prefix, @tails(), @words, @targets.size))
  }
}

// This is `is_stored` for such a value, and for just the first `count` words.
spec fn Batch.has_stored<T: Cells>(self, count: Int, prefix: [Int], before: T, after: T) -> Bool {
  require 0 <= count <= @targets.size, @is_whole()

  tails = @tails()
  is_confined = every path: List<Int> {
    after.word_at(path) == before.word_at(path) or any i in 0..count { prefix + tails[i] == path }
  }

  is_confined and every olds: List<Int> {
    if keeps_shared_cells(@targets, @paths, olds, @words)
        and every i in 0..tails.size { before.word_at(prefix + tails[i]) == olds[i] } {
      identical(after.with_words(prefix, tails, olds, count), before)
        and every i in 0..count { after.word_at(prefix + tails[i]) == @words[i] }
    }
  }
}

// A value once the first `count` words have been stored, last first.
pub spec fn with_each<T: Cells>(tails: [List<Int>], words: [Int], count: Int, value: T) -> T {
  if not 0 < count <= min(tails.size, words.size) { return value }
  with_each(tails, words, count - 1, value.with_word(tails[count - 1], words[count - 1]))
}

// Whether each target has a word, and a path that begins with the prefix.
spec fn Batch.is_whole(self) -> Bool {
  @paths.size == path_start(@targets, @targets.size)
    and @words.size == @targets.size
    and @depth <= @paths.size
    and every i in 0..@targets.size {
      @paths[..@depth] + @tails()[i] == path_in(@targets, @paths, i)
    }
}

spec fn Batch.tails(self) -> List<List<Int>> { tails_of(@targets, @paths, @depth) }

spec fn tails_of(targets: [Place], paths: [Int], depth: Size) -> List<List<Int>> {
  opaque

  claim result.size == targets.size
  claim every i in 0..targets.size {
    path = path_in(targets, paths, i)
    result[i] == path[min(depth, path.size)..]
  }

  range_list(0, targets.size).map(i => {
    path = path_in(targets, paths, i)
    path[min(depth, path.size)..]
  })
}

// The prover takes this for granted, unless the values hold stored functions.
proof fn copies_are_stored_alike<T: Cells>(
  tails: [List<Int>],
  words: [Int],
  count: Int,
  a: T,
  b: T,
) {
  claim if identical(a, b) {
    identical(with_each(tails, words, count, a), with_each(tails, words, count, b))
  }

  if 0 < count <= min(tails.size, words.size) {
    (tail, word) = (tails[count - 1], words[count - 1])
    copies_are_stored_alike(
      tails,
      words,
      count - 1,
      a.with_word(tail, word),
      b.with_word(tail, word),
    )
  }
}
