// Packs one field of a record, by its position. A user's release proves the claims of `ListItem`
// for each of their records. Going by position lets that proof take one field at a time, where a
// loop over parts would be unrolled into one goal that's too large for a wide record.

part of packing

inline fn pack_field<R: ListItem + record of ListItem>(record: R, index: Int, edit tape: Tape) {
  claim is_field_packed(record, index, old tape, tape)
  claim tape == field_on(record, index, old tape)

  match index {
    for part in R => record[part].pack(edit tape)
    else => panic("a record has a field at each position")
  }
}

// The rest is for claims.

// A tape with the fields from `start` onward on it.
spec fn fields_on<R: ListItem + record of ListItem>(record: R, start: Int, tape: Tape) -> Tape {
  if start >= R.facts.size { return tape }
  field_on(record, start, fields_on(record, start + 1, tape))
}

spec fn field_on<R: ListItem + record of ListItem>(record: R, index: Int, tape: Tape) -> Tape {
  opaque

  for part in R {
    if part.index == index { return record[part].packed_on(tape) }
  }

  tape
}

// The tape without the first `count` fields.
spec fn below_fields<R: ListItem + record of ListItem>(count: Int, tape: Tape) -> Tape {
  decreases (tape.size_in_bits(), R.rank() - 1, max(count, 0))

  claim result.size_in_bits() <= tape.size_in_bits()

  if count <= 0 { return tape }
  below_field<R>(count - 1, below_fields<R>(count - 1, tape))
}

// It's the tape itself if that gives no such field.
spec fn below_field<R: ListItem + record of ListItem>(index: Int, tape: Tape) -> Tape {
  decreases (tape.size_in_bits(), R.rank() - 1, 0)

  claim result.size_in_bits() <= tape.size_in_bits()

  for part<F> in R {
    if part.index == index {
      (_, rest) = F.last_on(tape) else return tape
      return no_longer(rest, tape) else tape
    }
  }

  tape
}

// Whether the newest fields on a tape keep a record's `where`, as each value in an `any` does.
spec fn keeps_the_rule<R: ListItem + record of ListItem>(tape: Tape) -> Bool {
  decreases (tape.size_in_bits(), R.rank() - 1, R.facts.size)

  fields = Each<R, Optional> {
    for part<F> => if F.last_on(below_fields<R>(part.index, tape)) is some((field, _)) {
      some(field)
    } else {
      none
    }
  }

  any record: R { has_fields(record, fields) }
}

spec fn has_fields<R: ListItem + record of ListItem>(record: R, fields: Each<R, Optional>) -> Bool {
  for part in R {
    if not identical(fields[part], some(record[part])) { return false }
  }

  true
}

spec fn is_field_packed<R: ListItem + record of ListItem>(
  record: R,
  index: Int,
  below: Tape,
  above: Tape,
) -> Bool {
  opaque

  claim if result {
    field_on(record, index, below) == above and below_field<R>(index, above) == below
  }

  for part in R {
    if part.index == index { return is_packed(record[part], below, above) }
  }

  false
}

// Fields that went on one by one come off through the same tapes.
proof fn come_off_in_turn<R: ListItem + record of ListItem>(record: R, count: Int, tape: Tape) {
  require 0 <= count <= R.facts.size
  require every i in 0..R.facts.size {
    is_field_packed(record, i, fields_on(record, i + 1, tape), fields_on(record, i, tape))
  }

  claim below_fields<R>(count, fields_on(record, 0, tape)) == fields_on(record, count, tape)

  if count > 0 { come_off_in_turn(record, count - 1, tape) }
}

// Fields that came off one by one go on through the same tapes.
proof fn go_on_in_turn<R: ListItem + record of ListItem>(record: R, start: Int, tape: Tape) {
  require 0 <= start <= R.facts.size
  require every i in 0..R.facts.size {
    is_field_packed(record, i, below_fields<R>(i + 1, tape), below_fields<R>(i, tape))
  }

  decreases R.facts.size - start

  claim fields_on(record, start, below_fields<R>(R.facts.size, tape))
    == below_fields<R>(start, tape)

  if start < R.facts.size { go_on_in_turn(record, start + 1, tape) }
}

proof fn is_packed_by_its_fields<R: ListItem + record of ListItem>(record: R, tape: Tape) {
  require every i in 0..R.facts.size {
    is_field_packed(record, i, below_fields<R>(i + 1, tape), below_fields<R>(i, tape))
  }

  claim is_packed(record, below_fields<R>(R.facts.size, tape), tape)

  // Packing the record gives this tape.
  go_on_in_turn(record, 0, tape)

  // Unpacking it finds each field.
  for part<F> in R {
    prove is_field_packed(
      record,
      part.index,
      below_fields<R>(part.index + 1, tape),
      below_fields<R>(part.index, tape),
    )
    prove identical(
      F.last_on(below_fields<R>(part.index, tape)),
      some((record[part], below_fields<R>(part.index + 1, tape))),
    )
  }

  // This record is the one that shows that its fields keep the rule.
  prove if not R.facts.rules.is_empty() {
    has_fields(record, Each<R, Optional> { for part => some(record[part]) })
      and keeps_the_rule<R>(tape)
  }
}
