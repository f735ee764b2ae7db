fn place(path: [Term]) -> Place { Place { root: :state, path, name: "" } }
fn field(position: Int) -> Place { place([:constant(position)]) }

// An item of the list in field 9.
fn item(index: Term) -> Place { place([:constant(9), index]) }

fn first(values: [Int]) -> Int { values[0] }

test "a write changes a term that reads it, however deep" {
  x = Term.load(field(0))
  term = each(
    x,
    Term.negation(x),
    Term.to_float(x),
    Term.binary(:times, :int, x, :constant(2)),
    Term.binary(:times, :int, :constant(2), x),
    Term.call(first, [:constant(2), x]),
    Term.load(item(x)),
    Term.load(Place { ..item(x), root: :event }),
  )

  expect may_change_term([field(1), field(0)], term)
  expect not may_change_term([field(1)], term) and not may_change_term([], term)
}

test "no write changes the event, and writing an item doesn't change its list's size" {
  expect not may_change_term([field(0)], :load(Place { ..field(0), root: :event }))
  expect not may_change_term([item(:constant(0))], :load(field(9)))
}

test "items overlap unless their indexes always differ" {
  i = Term.load(field(0))
  j = Term.load(field(1))
  after_i = Term.binary(:plus, :int, i, :constant(1))
  overlap = each(
    (Term.constant(3), Term.constant(3), true),
    (Term.constant(3), Term.constant(4), false),
    (i, i, true),
    (i, j, true),
    (i, Term.constant(1), true),
    (i, after_i, false),
    (j, after_i, true),
    (Term.binary(:plus, :int, :constant(1), i), after_i, true),
    (Term.binary(:minus, :int, i, :constant(1)), after_i, false),
    (Term.binary(:minus, :int, i, :constant(-1)), after_i, true),
    (Term.binary(:minus, :int, :constant(2), i), after_i, true),
    (Term.binary(:times, :int, i, :constant(2)), after_i, true),
  )

  (written, read_index, expected) = overlap
  expect may_change_term([item(written)], :load(item(read_index))) == expected
}
