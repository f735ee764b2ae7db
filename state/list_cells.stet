// `Cells` for lists and arrays.

part of cells

List<T: Cells> is Cells {
  fn shape(path: [Int]) -> Shape { shape_of_items<T>(path, :list) }
  fn load(self, path: [Int]) -> Int? { load_from_items(self, path) }
  fn store(edit self, path: [Int], word: Int) { self[path[0]].store(path[1..], word) }

  fn store_all(edit self, prefix: [Int], batch: Batch) {
    if prefix.is_empty() { return batch.store_each(edit self) }
    if not T.can_be_named() { off_the_shape() }
    self[prefix[0]].store_all(prefix[1..], batch)
  }

  fn pack_part(self, path: [Int], edit tape: Tape) -> Bool {
    if path.is_empty() {
      pack_whole(self, edit tape)
    } else {
      pack_from_items(self, path, edit tape)
    }
  }

  fn splice_item(edit self, path: [Int], splice: Splice, edit tape: Tape) -> Bool {
    if path.size > 1 {
      return self[path[0]].splice_item(path[1..], splice, edit tape)
    }

    match splice {
      :take_out => @remove(path[0]).pack(edit tape)
      :put_in => @insert(path[0], T.unpack(edit tape) else return false)
    }

    true
  }

  fn carry_item(edit self, from: [Int], to: [Int]) {
    if not are_in_one_part(from, to) { return carry_across(edit self, from, to) }
    self[from[0]].carry_item(from[1..], to[1..])
  }

  fn store_record(edit self, path: [Int], take packed: Tape) {
    self[path[0]].store_record(path[1..], packed)
  }

  fn swap_records(edit self, a: [Int], b: [Int], take copies: (Tape, Tape)) {
    if a[0] != b[0] { return swap_across(edit self, a, b, copies) }
    self[a[0]].swap_records(a[1..], b[1..], copies)
  }

  spec fn word_at(self, path: [Int]) -> Int? { word_in_items(self, path) }

  spec fn with_word(self, path: [Int], word: Int) -> List<T> {
    if path.is_empty() or not 0 <= path[0] < @size { return self }
    @with_item_at(path[0], self[path[0]].with_word(path[1..], word))
  }

  spec fn with_words(self, prefix: [Int], tails: [List<Int>], words: [Int], count: Int) -> List<T> {
    if prefix.is_empty() { return with_each(tails, words, count, self) }
    if not 0 <= prefix[0] < @size { return self }
    @with_item_at(prefix[0], self[prefix[0]].with_words(prefix[1..], tails, words, count))
  }

  spec fn spliced(self, path: [Int], splice: Splice, tape: Tape) -> (List<T>, Tape)? {
    at = try path.first()
    if path.size > 1 {
      (item, left) = try (try @get(at)).spliced(path[1..], splice, tape)
      return (@with_item_at(at, item), left)
    }

    match splice {
      :take_out if 0 <= at < @size => (@without(at), self[at].packed_on(tape))
      :put_in if 0 <= at <= @size < max_list_size => {
        (item, left) = try T.last_on(tape)
        (self[..at] + [item] + self[at..], left)
      }
      else => none
    }
  }

  spec fn carried(self, from: [Int], to: [Int]) -> List<T>? {
    if not share_a_part(from, to) { return carried_across(self, from, to) }
    item = try (try @get(from[0])).carried(from[1..], to[1..])
    @with_item_at(from[0], item)
  }

  spec fn packed_at(self, path: [Int]) -> Tape? {
    if path.is_empty() { packed_alone(self) } else { (try @get(path[0])).packed_at(path[1..]) }
  }

  spec fn with_record(self, path: [Int], packed: Tape) -> List<T>? {
    item = try (try @get(try path.first())).with_record(path[1..], packed)
    @with_item_at(path[0], item)
  }

  spec fn swapped(self, a: [Int], b: [Int]) -> List<T>? {
    if (try a.first()) != (try b.first()) { return swapped_across(self, a, b) }
    item = try (try @get(a[0])).swapped(a[1..], b[1..])
    @with_item_at(a[0], item)
  }
}

Array<T: Cells, n> is Cells {
  fn shape(path: [Int]) -> Shape { shape_of_items<T>(path, :array(n)) }
  fn load(self, path: [Int]) -> Int? { load_from_items(self, path) }
  fn store(edit self, path: [Int], word: Int) { self[..][path[0]].store(path[1..], word) }

  fn store_all(edit self, prefix: [Int], batch: Batch) {
    if prefix.is_empty() { return batch.store_each(edit self) }
    if not T.can_be_named() { off_the_shape() }
    self[..][prefix[0]].store_all(prefix[1..], batch)
  }

  fn pack_part(self, path: [Int], edit tape: Tape) -> Bool {
    if path.is_empty() {
      pack_whole(self, edit tape)
    } else {
      pack_from_items(self, path, edit tape)
    }
  }

  fn splice_item(edit self, path: [Int], splice: Splice, edit tape: Tape) -> Bool {
    self[..][path[0]].splice_item(path[1..], splice, edit tape)
  }

  fn carry_item(edit self, from: [Int], to: [Int]) {
    if not are_in_one_part(from, to) { return carry_across(edit self, from, to) }
    self[..][from[0]].carry_item(from[1..], to[1..])
  }

  fn store_record(edit self, path: [Int], take packed: Tape) {
    self[..][path[0]].store_record(path[1..], packed)
  }

  fn swap_records(edit self, a: [Int], b: [Int], take copies: (Tape, Tape)) {
    if a[0] != b[0] { return swap_across(edit self, a, b, copies) }
    self[..][a[0]].swap_records(a[1..], b[1..], copies)
  }

  spec fn word_at(self, path: [Int]) -> Int? { word_in_items(self, path) }

  spec fn with_word(self, path: [Int], word: Int) -> Array<T, n> {
    if path.is_empty() or not 0 <= path[0] < n { return self }
    var items = self
    items[path[0]] = self[path[0]].with_word(path[1..], word)
    items
  }

  spec fn with_words(
    self,
    prefix: [Int],
    tails: [List<Int>],
    words: [Int],
    count: Int,
  ) -> Array<T, n> {
    if prefix.is_empty() { return with_each(tails, words, count, self) }
    if not 0 <= prefix[0] < n { return self }
    var items = self
    items[prefix[0]] = self[prefix[0]].with_words(prefix[1..], tails, words, count)
    items
  }

  spec fn spliced(self, path: [Int], splice: Splice, tape: Tape) -> (Array<T, n>, Tape)? {
    if path.is_empty() or not 0 <= path[0] < n { return none }
    (item, left) = try self[path[0]].spliced(path[1..], splice, tape)
    var items = self
    items[path[0]] = item
    (items, left)
  }

  spec fn carried(self, from: [Int], to: [Int]) -> Array<T, n>? {
    if not share_a_part(from, to) { return carried_across(self, from, to) }
    item = try (try @get(from[0])).carried(from[1..], to[1..])
    var items = self
    items[from[0]] = item
    items
  }

  spec fn packed_at(self, path: [Int]) -> Tape? {
    if path.is_empty() { packed_alone(self) } else { (try @get(path[0])).packed_at(path[1..]) }
  }

  spec fn with_record(self, path: [Int], packed: Tape) -> Array<T, n>? {
    item = try (try @get(try path.first())).with_record(path[1..], packed)
    var items = self
    items[path[0]] = item
    items
  }

  spec fn swapped(self, a: [Int], b: [Int]) -> Array<T, n>? {
    if (try a.first()) != (try b.first()) { return swapped_across(self, a, b) }
    item = try (try @get(a[0])).swapped(a[1..], b[1..])
    var items = self
    items[a[0]] = item
    items
  }
}

fn shape_of_items<T: Cells>(path: [Int], take whole: Shape) -> Shape {
  if path.is_empty() { whole } else { T.shape(path[1..]) }
}

fn load_from_items<T: Cells>(items: [T], path: [Int]) -> Int? {
  [index, ..] = path else return items.size
  (try items.get(index)).load(path[1..])
}

fn pack_from_items<T: Cells>(items: [T], path: [Int], edit tape: Tape) -> Bool {
  items.get(path[0]) is some(item) and item.pack_part(path[1..], edit tape)
}

spec fn word_in_items<T: Cells>(items: [T], path: [Int]) -> Int? {
  if path.is_empty() { return items.size }
  (try items.get(path[0])).word_at(path[1..])
}
