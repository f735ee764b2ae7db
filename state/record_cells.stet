// `Cells` for the user's records, and for the types that steps can't name.

part of cells

// An arm that changes a field returns at once. Each field then has a small proof of its own, where
// a wide record would otherwise have one that's too large.
every record of Cells is Cells {
  fn shape(path: [Int]) -> Shape {
    if path.is_empty() {
      var names = List<Text>()
      for part in Self { names.push(part.name) }
      return :record(names, if Self.facts.skipped.is_empty() { Self.record_name() } else { none })
    }

    match path[0] {
      for part<F> in Self => F.shape(path[1..])
      else => off_the_shape()
    }
  }

  fn load(self, path: [Int]) -> Int? {
    match path[0] {
      for part in Self => self[part].load(path[1..])
      else => off_the_shape()
    }
  }

  fn store(edit self, path: [Int], word: Int) {
    match path[0] {
      for part in Self => {
        self[part].store(path[1..], word)
        prove can_become_each_other(old self, self, path[0])
        return
      }
      else => off_the_shape()
    }
  }

  fn store_all(edit self, prefix: [Int], batch: Batch) {
    if prefix.is_empty() { return batch.store_each(edit self) }
    match prefix[0] {
      for part in Self => {
        self[part].store_all(prefix[1..], batch)
        prove can_become_each_other(old self, self, prefix[0])
        return
      }
      else => off_the_shape()
    }
  }

  fn pack_part(self, path: [Int], edit tape: Tape) -> Bool {
    if path.is_empty() { return pack_whole(self, edit tape) }
    match path[0] {
      for part in Self => self[part].pack_part(path[1..], edit tape)
      else => off_the_shape()
    }
  }

  fn splice_item(edit self, path: [Int], splice: Splice, edit tape: Tape) -> Bool {
    match path[0] {
      for part in Self => {
        is_done = self[part].splice_item(path[1..], splice, edit tape)
        prove can_become_each_other(old self, self, path[0])
        return is_done
      }
      else => off_the_shape()
    }
  }

  fn carry_item(edit self, from: [Int], to: [Int]) {
    if not are_in_one_part(from, to) { return carry_across(edit self, from, to) }
    match from[0] {
      for part in Self => {
        self[part].carry_item(from[1..], to[1..])
        prove can_become_each_other(old self, self, from[0])
        return
      }
      else => off_the_shape()
    }
  }

  fn store_record(edit self, path: [Int], take packed: Tape) {
    if path.is_empty() { return store_whole(edit self, packed) }
    match path[0] {
      for part in Self => {
        self[part].store_record(path[1..], packed)
        prove can_become_each_other(old self, self, path[0])
        return
      }
      else => off_the_shape()
    }
  }

  fn swap_records(edit self, a: [Int], b: [Int], take copies: (Tape, Tape)) {
    if a[0] != b[0] { return swap_across(edit self, a, b, copies) }
    match a[0] {
      for part in Self => {
        self[part].swap_records(a[1..], b[1..], copies)
        prove can_become_each_other(old self, self, a[0])
        return
      }
      else => off_the_shape()
    }
  }

  spec fn word_at(self, path: [Int]) -> Int? {
    if path.is_empty() { return none }
    for part in Self {
      if part.index == path[0] { return self[part].word_at(path[1..]) }
    }

    none
  }

  spec fn with_word(self, path: [Int], word: Int) -> Self {
    if path.is_empty() { return self }
    for part in Self {
      if part.index == path[0] {
        field = self[part].with_word(path[1..], word)
        if not can_become(self, part.index, other => identical(other[part], field)) { return self }
        var changed = self
        changed[part] = field
        return changed
      }
    }

    self
  }

  spec fn with_words(self, prefix: [Int], tails: [List<Int>], words: [Int], count: Int) -> Self {
    if prefix.is_empty() { return with_each(tails, words, count, self) }
    for part in Self {
      if part.index == prefix[0] {
        field = self[part].with_words(prefix[1..], tails, words, count)
        if not can_become(self, part.index, other => identical(other[part], field)) { return self }
        var changed = self
        changed[part] = field
        return changed
      }
    }

    self
  }

  spec fn spliced(self, path: [Int], splice: Splice, tape: Tape) -> (Self, Tape)? {
    if path.is_empty() { return none }
    for part in Self {
      if part.index == path[0] {
        (field, left) = try self[part].spliced(path[1..], splice, tape)
        if not can_become(self, part.index, other => identical(other[part], field)) { return none }
        var changed = self
        changed[part] = field
        return (changed, left)
      }
    }

    none
  }

  spec fn carried(self, from: [Int], to: [Int]) -> Self? {
    if not share_a_part(from, to) { return carried_across(self, from, to) }
    for part in Self {
      if part.index == from[0] {
        field = try self[part].carried(from[1..], to[1..])
        if not can_become(self, part.index, other => identical(other[part], field)) { return none }
        var changed = self
        changed[part] = field
        return changed
      }
    }

    none
  }

  spec fn packed_at(self, path: [Int]) -> Tape? {
    if path.is_empty() { return packed_alone(self) }
    for part in Self {
      if part.index == path[0] { return self[part].packed_at(path[1..]) }
    }

    none
  }

  spec fn with_record(self, path: [Int], packed: Tape) -> Self? {
    if path.is_empty() { return (try Self.last_on(packed)).0 }
    for part in Self {
      if part.index == path[0] {
        field = try self[part].with_record(path[1..], packed)
        if not can_become(self, part.index, other => identical(other[part], field)) { return none }
        var changed = self
        changed[part] = field
        return changed
      }
    }

    none
  }

  spec fn swapped(self, a: [Int], b: [Int]) -> Self? {
    if (try a.first()) != (try b.first()) { return swapped_across(self, a, b) }
    for part in Self {
      if part.index == a[0] {
        field = try self[part].swapped(a[1..], b[1..])
        if not can_become(self, part.index, other => identical(other[part], field)) { return none }
        var changed = self
        changed[part] = field
        return changed
      }
    }

    none
  }

  const has_no_rule: Bool = Self.facts.rules.is_empty()

  // Whether changing one field can give a record that passes a test, and keeps its `where`. Generic
  // code can't run a `where`, but `any` only goes through the values that keep it.
  spec fn can_become(record: Self, index: Int, is_wanted: fn(Self) -> Bool) -> Bool {
    has_no_rule or any other: Self { is_wanted(other) and differ_only_in(other, record, index) }
  }

  // A change proves this of the record before and after, which settles `can_become` for both.
  spec fn can_become_each_other(a: Self, b: Self, index: Int) -> Bool {
    has_no_rule or (differ_only_in(a, b, index) and differ_only_in(b, a, index))
  }

  spec fn differ_only_in(a: Self, b: Self, index: Int) -> Bool {
    for part in Self {
      if part.index != index and not identical(a[part], b[part]) { return false }
    }

    true
  }
}

fn store_whole<T: Cells>(edit value: T, take packed: Tape) {
  claim is_packed(value, Tape.new(), old packed)

  value = T.unpack(edit packed) else of_another_type()
  if not packed.is_empty() { of_another_type() }
}

fn of_another_type() -> never {
  panic("a swap's records are checked to have one type when it's compiled")
}

// A state may have fields of any other type, such as a Text or a Map, which no step can name.
// This has to come after the block for records, since it takes whatever is left.
every other type is Cells {
  fn shape(_path: [Int]) -> Shape { :other }
  fn can_be_named() -> Bool { false }
  fn load(self, _path: [Int]) -> Int? { off_the_shape() }
  fn store(edit self, _path: [Int], _word: Int) { off_the_shape() }
  fn store_all(edit self, _prefix: [Int], _batch: Batch) { off_the_shape() }

  spec fn word_at(self, _path: [Int]) -> Int? { none }
  spec fn with_word(self, _path: [Int], _word: Int) -> Self { self }
}
