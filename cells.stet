// Reaches into the user's own types. A cell is one Int, Bool or F64, at any depth of records, lists
// and arrays. Its path has a number for each level: a field's position, or an item's index.

import type_parts { Array }
import ./batches { Batch, with_each }
import ./packing { ListItem, is_packed, max_list_size }
import ./splices { carried_across, have_the_same_others, is_carried, is_split }
import ./state/words { Kind, from_bool, from_float, to_bool, to_float }
import ./swapping {
  are_copies, have_changed_places, is_replaced, is_swapped, packed_alone, part_at_once,
  swapped_across,
}
import ./tape { Tape }

// A record only has a name here if it can be built again, as it is by a swap or a step on a list.
pub type Shape = cell(Kind) | record(fields: List<Text>, name: Text?) | list | array(Int) | other

// Which way an item goes between a list and a tape.
pub type Splice = take_out | put_in

pub trait Cells: ListItem edits {
  // What's at a path. It only depends on the type, so any number will do for an index.
  internal shape(path: [Int]) -> Shape uses nothing

  // `store_all` tests this of a list's items, so that it has nothing to prove of any other type.
  internal can_be_named() -> Bool uses nothing { true }

  // A cell's word, or a list's size. It's none if an index is out of range.
  internal load(self, path: [Int]) -> Int? uses nothing
    claim result == @word_at(path)

  // Changes a cell that `load` has found, to a word of the cell's own kind.
  internal store(edit self, path: [Int], word: Int) uses nothing
    claim identical(self, (old self).with_word(path, word)) and @word_at(path) == word
    // No other cell changes, and nor does a list's size.
    claim every other: List<Int> {
      other == path or @word_at(other) == (old self).word_at(other)
    }
    // Storing the old word restores the whole value.
    claim (old self).word_at(path) is some(was) and identical(@with_word(path, was), old self)

  // Changes several cells, whose paths all begin with a prefix. The `where` of a record that the
  // prefix goes through is only tested once they've all changed. This default is for a cell.
  internal store_all(edit self, prefix: [Int], batch: Batch) uses nothing {
    claim batch.is_done(prefix, old self, self)

    if not prefix.is_empty() { off_the_shape() }
    batch.store_each(edit self)
  }

  // Packs a copy of the record, list or array at a path. It's false if an index is out of range.
  internal pack_part(self, _path: [Int], edit _tape: Tape) -> Bool uses nothing {
    claim if old _tape == Tape.new() {
      @packed_at(_path) == if result { some(_tape) } else { none }
    }

    off_the_shape()
  }

  // Takes the item at a path out of its list and packs it onto a tape, or unpacks one and puts it
  // there. The path has to be in range. If the tape gives no item, this is false and changes no
  // list.
  internal splice_item(
    edit self,
    _path: [Int],
    _splice: Splice,
    edit _tape: Tape,
  ) -> Bool uses nothing {
    claim match (_splice, result) {
      (:take_out, _) => result and is_split(old self, _path, self, old _tape, _tape)
      (:put_in, true) => is_split(self, _path, old self, _tape, old _tape)
      (:put_in, false) => identical(self, old self) and @spliced(_path, :put_in, old _tape) is none
    }

    off_the_shape()
  }

  // Takes out the item at one path, and then puts it in at another. Like `store_all`, it goes just
  // once down the way that they share, so that no `where` there sees the item missing.
  internal carry_item(edit self, _from: [Int], _to: [Int]) uses nothing {
    claim is_carried(old self, _from, _to, self)

    off_the_shape()
  }

  // Replaces the record at a path, which has to be in range, with the one that's packed on a tape.
  internal store_record(edit self, _path: [Int], take _packed: Tape) uses nothing {
    claim is_replaced(old self, _path, _packed, self)

    off_the_shape()
  }

  // Exchanges two records, given their packed copies. Their paths have to part somewhere. Like
  // `store_all`, it goes just once down the way that they share.
  internal swap_records(edit self, _a: [Int], _b: [Int], take _copies: (Tape, Tape)) uses nothing {
    claim if are_copies(old self, _a, _b, _copies) { is_swapped(old self, _a, _b, self) }

    off_the_shape()
  }

  // What `load`, `store`, a backward `store_all`, `splice_item` and `carry_item` do, for claims.
  // These have an answer for any path, and for a change that would break a record's `where`.
  internal spec word_at(self, path: [Int]) -> Int?
  internal spec with_word(self, path: [Int], word: Int) -> Self

  internal spec with_words(
    self,
    prefix: [Int],
    tails: [List<Int>],
    words: [Int],
    count: Int,
  ) -> Self {
    claim if prefix.is_empty() { identical(result, with_each(tails, words, count, self)) }

    with_each(tails, words, count, self)
  }

  internal spec spliced(self, _path: [Int], _splice: Splice, _tape: Tape) -> (Self, Tape)? { none }
  internal spec carried(self, _from: [Int], _to: [Int]) -> Self? { none }

  // The same for `pack_part` on an empty tape, `store_record` and `swap_records`.
  internal spec packed_at(self, _path: [Int]) -> Tape? { none }
  internal spec with_record(self, _path: [Int], _packed: Tape) -> Self? { none }
  internal spec swapped(self, _a: [Int], _b: [Int]) -> Self? { none }
}

Int is Cells {
  fn shape(_path: [Int]) -> Shape { :cell(:int) }
  fn load(self, path: [Int]) -> Int? { at_end(path, self) }
  fn store(edit self, path: [Int], word: Int) { self = at_end(path, word) }

  spec fn word_at(self, path: [Int]) -> Int? {
    if path.is_empty() { self } else { none }
  }

  spec fn with_word(self, _path: [Int], word: Int) -> Int { Int.wrap(word) }
}

Bool is Cells {
  fn shape(_path: [Int]) -> Shape { :cell(:bool) }
  fn load(self, path: [Int]) -> Int? { at_end(path, from_bool(self)) }

  fn store(edit self, path: [Int], word: Int) {
    self = to_bool(Kind.bool.checked(at_end(path, word)))
  }

  spec fn word_at(self, path: [Int]) -> Int? {
    if path.is_empty() { from_bool(self) } else { none }
  }

  spec fn with_word(self, _path: [Int], word: Int) -> Bool { word != 0 }
}

F64 is Cells {
  fn shape(_path: [Int]) -> Shape { :cell(:float) }
  fn load(self, path: [Int]) -> Int? { at_end(path, from_float(self)) }

  fn store(edit self, path: [Int], word: Int) {
    self = to_float(Kind.float.checked(at_end(path, word)))
  }

  spec fn word_at(self, path: [Int]) -> Int? {
    if path.is_empty() { from_float(self) } else { none }
  }

  spec fn with_word(self, _path: [Int], word: Int) -> F64 { to_float(Int.wrap(word)) }
}

List<T: Cells> is Cells {
  fn shape(path: [Int]) -> Shape { shape_of_items<T>(path, :list) }
  fn load(self, path: [Int]) -> Int? { load_from_items(self, path) }
  fn store(edit self, path: [Int], word: Int) { self[path[0]].store(path[1..], word) }

  fn store_all(edit self, prefix: [Int], batch: Batch) {
    if prefix.is_empty() { return batch.store_each(edit self) }
    if not T.can_be_named() { off_the_shape() }
    self[prefix[0]].store_all(prefix[1..], batch)
  }

  fn pack_part(self, path: [Int], edit tape: Tape) -> Bool {
    if path.is_empty() {
      pack_whole(self, edit tape)
    } else {
      pack_from_items(self, path, edit tape)
    }
  }

  fn splice_item(edit self, path: [Int], splice: Splice, edit tape: Tape) -> Bool {
    if path.size > 1 {
      return self[path[0]].splice_item(path[1..], splice, edit tape)
    }

    match splice {
      :take_out => @remove(path[0]).pack(edit tape)
      :put_in => @insert(path[0], T.unpack(edit tape) else return false)
    }

    true
  }

  fn carry_item(edit self, from: [Int], to: [Int]) {
    if not are_in_one_part(from, to) { return carry_across(edit self, from, to) }
    self[from[0]].carry_item(from[1..], to[1..])
  }

  fn store_record(edit self, path: [Int], take packed: Tape) {
    self[path[0]].store_record(path[1..], packed)
  }

  fn swap_records(edit self, a: [Int], b: [Int], take copies: (Tape, Tape)) {
    if a[0] != b[0] { return swap_across(edit self, a, b, copies) }
    self[a[0]].swap_records(a[1..], b[1..], copies)
  }

  spec fn word_at(self, path: [Int]) -> Int? { word_in_items(self, path) }

  spec fn with_word(self, path: [Int], word: Int) -> List<T> {
    if path.is_empty() or not 0 <= path[0] < @size { return self }
    @with_item_at(path[0], self[path[0]].with_word(path[1..], word))
  }

  spec fn with_words(self, prefix: [Int], tails: [List<Int>], words: [Int], count: Int) -> List<T> {
    if prefix.is_empty() { return with_each(tails, words, count, self) }
    if not 0 <= prefix[0] < @size { return self }
    @with_item_at(prefix[0], self[prefix[0]].with_words(prefix[1..], tails, words, count))
  }

  spec fn spliced(self, path: [Int], splice: Splice, tape: Tape) -> (List<T>, Tape)? {
    at = try path.first()
    if path.size > 1 {
      (item, left) = try (try @get(at)).spliced(path[1..], splice, tape)
      return (@with_item_at(at, item), left)
    }

    match splice {
      :take_out if 0 <= at < @size => (@without(at), self[at].packed_on(tape))
      :put_in if 0 <= at <= @size < max_list_size => {
        (item, left) = try T.last_on(tape)
        (self[..at] + [item] + self[at..], left)
      }
      else => none
    }
  }

  spec fn carried(self, from: [Int], to: [Int]) -> List<T>? {
    if not share_a_part(from, to) { return carried_across(self, from, to) }
    item = try (try @get(from[0])).carried(from[1..], to[1..])
    @with_item_at(from[0], item)
  }

  spec fn packed_at(self, path: [Int]) -> Tape? {
    if path.is_empty() { packed_alone(self) } else { (try @get(path[0])).packed_at(path[1..]) }
  }

  spec fn with_record(self, path: [Int], packed: Tape) -> List<T>? {
    item = try (try @get(try path.first())).with_record(path[1..], packed)
    @with_item_at(path[0], item)
  }

  spec fn swapped(self, a: [Int], b: [Int]) -> List<T>? {
    if (try a.first()) != (try b.first()) { return swapped_across(self, a, b) }
    item = try (try @get(a[0])).swapped(a[1..], b[1..])
    @with_item_at(a[0], item)
  }
}

Array<T: Cells, n> is Cells {
  fn shape(path: [Int]) -> Shape { shape_of_items<T>(path, :array(n)) }
  fn load(self, path: [Int]) -> Int? { load_from_items(self, path) }
  fn store(edit self, path: [Int], word: Int) { self[..][path[0]].store(path[1..], word) }

  fn store_all(edit self, prefix: [Int], batch: Batch) {
    if prefix.is_empty() { return batch.store_each(edit self) }
    if not T.can_be_named() { off_the_shape() }
    self[..][prefix[0]].store_all(prefix[1..], batch)
  }

  fn pack_part(self, path: [Int], edit tape: Tape) -> Bool {
    if path.is_empty() {
      pack_whole(self, edit tape)
    } else {
      pack_from_items(self, path, edit tape)
    }
  }

  fn splice_item(edit self, path: [Int], splice: Splice, edit tape: Tape) -> Bool {
    self[..][path[0]].splice_item(path[1..], splice, edit tape)
  }

  fn carry_item(edit self, from: [Int], to: [Int]) {
    if not are_in_one_part(from, to) { return carry_across(edit self, from, to) }
    self[..][from[0]].carry_item(from[1..], to[1..])
  }

  fn store_record(edit self, path: [Int], take packed: Tape) {
    self[..][path[0]].store_record(path[1..], packed)
  }

  fn swap_records(edit self, a: [Int], b: [Int], take copies: (Tape, Tape)) {
    if a[0] != b[0] { return swap_across(edit self, a, b, copies) }
    self[..][a[0]].swap_records(a[1..], b[1..], copies)
  }

  spec fn word_at(self, path: [Int]) -> Int? { word_in_items(self, path) }

  spec fn with_word(self, path: [Int], word: Int) -> Array<T, n> {
    if path.is_empty() or not 0 <= path[0] < n { return self }
    var items = self
    items[path[0]] = self[path[0]].with_word(path[1..], word)
    items
  }

  spec fn with_words(
    self,
    prefix: [Int],
    tails: [List<Int>],
    words: [Int],
    count: Int,
  ) -> Array<T, n> {
    if prefix.is_empty() { return with_each(tails, words, count, self) }
    if not 0 <= prefix[0] < n { return self }
    var items = self
    items[prefix[0]] = self[prefix[0]].with_words(prefix[1..], tails, words, count)
    items
  }

  spec fn spliced(self, path: [Int], splice: Splice, tape: Tape) -> (Array<T, n>, Tape)? {
    if path.is_empty() or not 0 <= path[0] < n { return none }
    (item, left) = try self[path[0]].spliced(path[1..], splice, tape)
    var items = self
    items[path[0]] = item
    (items, left)
  }

  spec fn carried(self, from: [Int], to: [Int]) -> Array<T, n>? {
    if not share_a_part(from, to) { return carried_across(self, from, to) }
    item = try (try @get(from[0])).carried(from[1..], to[1..])
    var items = self
    items[from[0]] = item
    items
  }

  spec fn packed_at(self, path: [Int]) -> Tape? {
    if path.is_empty() { packed_alone(self) } else { (try @get(path[0])).packed_at(path[1..]) }
  }

  spec fn with_record(self, path: [Int], packed: Tape) -> Array<T, n>? {
    item = try (try @get(try path.first())).with_record(path[1..], packed)
    var items = self
    items[path[0]] = item
    items
  }

  spec fn swapped(self, a: [Int], b: [Int]) -> Array<T, n>? {
    if (try a.first()) != (try b.first()) { return swapped_across(self, a, b) }
    item = try (try @get(a[0])).swapped(a[1..], b[1..])
    var items = self
    items[a[0]] = item
    items
  }
}

fn shape_of_items<T: Cells>(path: [Int], take whole: Shape) -> Shape {
  if path.is_empty() { whole } else { T.shape(path[1..]) }
}

fn load_from_items<T: Cells>(items: [T], path: [Int]) -> Int? {
  [index, ..] = path else return items.size
  (try items.get(index)).load(path[1..])
}

fn pack_from_items<T: Cells>(items: [T], path: [Int], edit tape: Tape) -> Bool {
  items.get(path[0]) is some(item) and item.pack_part(path[1..], edit tape)
}

fn pack_whole<T: Cells>(value: T, edit tape: Tape) -> Bool {
  value.pack(edit tape)
  true
}

// Whether the lists of two items are both within one field, or one item.
fn are_in_one_part(from: [Int], to: [Int]) -> Bool {
  from.size > 1 and to.size > 1 and from[0] == to[0]
}

spec fn share_a_part(from: [Int], to: [Int]) -> Bool {
  min(from.size, to.size) > 1 and from[0] == to[0]
}

fn carry_across<T: Cells>(edit value: T, from: [Int], to: [Int]) {
  claim identical(carried_across(old value, from, to), some(value))
  claim identical(carried_across(value, to, from), some(old value))
  claim have_the_same_others(old value, from, value, to)

  var item = Tape.new()
  fits = value.splice_item(from, :take_out, edit item)
    and value.splice_item(to, :put_in, edit item)
    and item.is_empty()
  if not fits {
    panic("a move's lists are checked to have one type when it's compiled")
  }
}

fn store_whole<T: Cells>(edit value: T, take packed: Tape) {
  claim is_packed(value, Tape.new(), old packed)

  value = T.unpack(edit packed) else of_another_type()
  if not packed.is_empty() { of_another_type() }
}

fn swap_across<T: Cells>(edit value: T, a: [Int], b: [Int], take copies: (Tape, Tape)) {
  claim if are_copies(old value, a, b, copies) and part_at_once(a, b) {
    identical(swapped_across(old value, a, b), some(value))
      and identical(swapped_across(value, b, a), some(old value))
      and have_changed_places(old value, a, b, value)
  }

  value.store_record(a, take copies.1)
  value.store_record(b, take copies.0)
}

spec fn word_in_items<T: Cells>(items: [T], path: [Int]) -> Int? {
  if path.is_empty() { return items.size }
  (try items.get(path[0])).word_at(path[1..])
}

// An arm that changes a field returns at once. Each field then has a small proof of its own, where
// a wide record would otherwise have one that's too large.
every record of Cells is Cells {
  fn shape(path: [Int]) -> Shape {
    if path.is_empty() {
      var names = List<Text>()
      for part in Self { names.push(part.name) }
      return :record(names, if Self.facts.skipped.is_empty() { Self.record_name() } else { none })
    }

    match path[0] {
      for part<F> in Self => F.shape(path[1..])
      else => off_the_shape()
    }
  }

  fn load(self, path: [Int]) -> Int? {
    match path[0] {
      for part in Self => self[part].load(path[1..])
      else => off_the_shape()
    }
  }

  fn store(edit self, path: [Int], word: Int) {
    match path[0] {
      for part in Self => {
        self[part].store(path[1..], word)
        prove are_a_step_apart(old self, self, path[0])
        return
      }
      else => off_the_shape()
    }
  }

  fn store_all(edit self, prefix: [Int], batch: Batch) {
    if prefix.is_empty() { return batch.store_each(edit self) }
    match prefix[0] {
      for part in Self => {
        self[part].store_all(prefix[1..], batch)
        prove are_a_step_apart(old self, self, prefix[0])
        return
      }
      else => off_the_shape()
    }
  }

  fn pack_part(self, path: [Int], edit tape: Tape) -> Bool {
    if path.is_empty() { return pack_whole(self, edit tape) }
    match path[0] {
      for part in Self => self[part].pack_part(path[1..], edit tape)
      else => off_the_shape()
    }
  }

  fn splice_item(edit self, path: [Int], splice: Splice, edit tape: Tape) -> Bool {
    match path[0] {
      for part in Self => {
        is_done = self[part].splice_item(path[1..], splice, edit tape)
        prove are_a_step_apart(old self, self, path[0])
        return is_done
      }
      else => off_the_shape()
    }
  }

  fn carry_item(edit self, from: [Int], to: [Int]) {
    if not are_in_one_part(from, to) { return carry_across(edit self, from, to) }
    match from[0] {
      for part in Self => {
        self[part].carry_item(from[1..], to[1..])
        prove are_a_step_apart(old self, self, from[0])
        return
      }
      else => off_the_shape()
    }
  }

  fn store_record(edit self, path: [Int], take packed: Tape) {
    if path.is_empty() { return store_whole(edit self, packed) }
    match path[0] {
      for part in Self => {
        self[part].store_record(path[1..], packed)
        prove are_a_step_apart(old self, self, path[0])
        return
      }
      else => off_the_shape()
    }
  }

  fn swap_records(edit self, a: [Int], b: [Int], take copies: (Tape, Tape)) {
    if a[0] != b[0] { return swap_across(edit self, a, b, copies) }
    match a[0] {
      for part in Self => {
        self[part].swap_records(a[1..], b[1..], copies)
        prove are_a_step_apart(old self, self, a[0])
        return
      }
      else => off_the_shape()
    }
  }

  spec fn word_at(self, path: [Int]) -> Int? {
    if path.is_empty() { return none }
    for part in Self {
      if part.index == path[0] { return self[part].word_at(path[1..]) }
    }

    none
  }

  spec fn with_word(self, path: [Int], word: Int) -> Self {
    if path.is_empty() { return self }
    for part in Self {
      if part.index == path[0] {
        field = self[part].with_word(path[1..], word)
        if not can_become(self, part.index, other => identical(other[part], field)) { return self }
        var changed = self
        changed[part] = field
        return changed
      }
    }

    self
  }

  spec fn with_words(self, prefix: [Int], tails: [List<Int>], words: [Int], count: Int) -> Self {
    if prefix.is_empty() { return with_each(tails, words, count, self) }
    for part in Self {
      if part.index == prefix[0] {
        field = self[part].with_words(prefix[1..], tails, words, count)
        if not can_become(self, part.index, other => identical(other[part], field)) { return self }
        var changed = self
        changed[part] = field
        return changed
      }
    }

    self
  }

  spec fn spliced(self, path: [Int], splice: Splice, tape: Tape) -> (Self, Tape)? {
    if path.is_empty() { return none }
    for part in Self {
      if part.index == path[0] {
        (field, left) = try self[part].spliced(path[1..], splice, tape)
        if not can_become(self, part.index, other => identical(other[part], field)) { return none }
        var changed = self
        changed[part] = field
        return (changed, left)
      }
    }

    none
  }

  spec fn carried(self, from: [Int], to: [Int]) -> Self? {
    if not share_a_part(from, to) { return carried_across(self, from, to) }
    for part in Self {
      if part.index == from[0] {
        field = try self[part].carried(from[1..], to[1..])
        if not can_become(self, part.index, other => identical(other[part], field)) { return none }
        var changed = self
        changed[part] = field
        return changed
      }
    }

    none
  }

  spec fn packed_at(self, path: [Int]) -> Tape? {
    if path.is_empty() { return packed_alone(self) }
    for part in Self {
      if part.index == path[0] { return self[part].packed_at(path[1..]) }
    }

    none
  }

  spec fn with_record(self, path: [Int], packed: Tape) -> Self? {
    if path.is_empty() { return (try Self.last_on(packed)).0 }
    for part in Self {
      if part.index == path[0] {
        field = try self[part].with_record(path[1..], packed)
        if not can_become(self, part.index, other => identical(other[part], field)) { return none }
        var changed = self
        changed[part] = field
        return changed
      }
    }

    none
  }

  spec fn swapped(self, a: [Int], b: [Int]) -> Self? {
    if (try a.first()) != (try b.first()) { return swapped_across(self, a, b) }
    for part in Self {
      if part.index == a[0] {
        field = try self[part].swapped(a[1..], b[1..])
        if not can_become(self, part.index, other => identical(other[part], field)) { return none }
        var changed = self
        changed[part] = field
        return changed
      }
    }

    none
  }

  const has_no_rule: Bool = Self.facts.rules.is_empty()

  // Whether changing one field can give a record that passes a test, and keeps its `where`. Generic
  // code can't run a `where`, but `any` only goes through the values that keep it.
  spec fn can_become(record: Self, index: Int, is_wanted: fn(Self) -> Bool) -> Bool {
    has_no_rule or any other: Self { is_wanted(other) and differ_only_in(other, record, index) }
  }

  // A change says this of the record before and after, which shows that each can become the other.
  spec fn are_a_step_apart(a: Self, b: Self, index: Int) -> Bool {
    has_no_rule or (differ_only_in(a, b, index) and differ_only_in(b, a, index))
  }

  spec fn differ_only_in(a: Self, b: Self, index: Int) -> Bool {
    for part in Self {
      if part.index != index and not identical(a[part], b[part]) { return false }
    }

    true
  }
}

// A state may have fields of any other type, such as a Text or a Map, which no step can name.
every other type is Cells {
  fn shape(_path: [Int]) -> Shape { :other }
  fn can_be_named() -> Bool { false }
  fn load(self, _path: [Int]) -> Int? { off_the_shape() }
  fn store(edit self, _path: [Int], _word: Int) { off_the_shape() }
  fn store_all(edit self, _prefix: [Int], _batch: Batch) { off_the_shape() }

  spec fn word_at(self, _path: [Int]) -> Int? { none }
  spec fn with_word(self, _path: [Int], _word: Int) -> Self { self }
}

// A path has to end at its cell, or two paths could lead to the same one.
fn at_end(path: [Int], word: Int) -> Int {
  if path.is_empty() { word } else { off_the_shape() }
}

fn off_the_shape() -> never {
  panic("a path is checked against the shape when it's compiled")
}

fn of_another_type() -> never {
  panic("a swap's records are checked to have one type when it's compiled")
}
