// What a record with private fields has to lend, for steps on lists and for swaps.

import reversible {
  Cells, ListItem, Procedure, Refusal, Tape, event, insert, record, remove, state, swap,
}
import ./helpers { Pick }

type Key { code: Int }

Key is Cells { may read, edit }
Key is ListItem { may read, build }

type Seal { code: Int }

Seal is Cells { may read, edit }

// It's in no item, so it needn't lend the right to build it.
type Vault { keys: List<Key>, seals: List<Seal> = [] }

Vault is Cells { may read, edit }

test "a record that lends the right to build it can be an item" {
  keys = state("keys")
  procedure =
    Procedure<Vault, Pick>.new([insert(keys, 1, record([("code", event("i"))])), remove(keys, 0)])
  var vault = Vault { keys: [Key { code: 1234 }] }, tape = Tape.new()
  procedure.forward(edit vault, Pick { i: 7 }, edit tape)
  expect vault.keys == [Key { code: 7 }]
  procedure.backward(edit vault, Pick { i: 7 }, edit tape)
  expect vault.keys == [Key { code: 1234 }] and tape.is_empty()
}

test "a list of records that don't lend it is refused" {
  expect Procedure<Vault, Pick>.new([remove(state("seals"), 0)]) fails Refusal.wrong_type(
    "state.seals",
    _,
  )
}

test "records can only be swapped if they lend it" {
  (keys, seals) = (state("keys"), state("seals"))
  procedure = Procedure<Vault, Pick>.new([swap(keys.at(0), keys.at(1))])
  var vault = Vault { keys: [Key { code: 1 }, Key { code: 2 }] }, tape = Tape.new()
  procedure.forward(edit vault, Pick {}, edit tape)
  expect vault.keys == [Key { code: 2 }, Key { code: 1 }]

  step = swap(seals.at(0), seals.at(1))
  expect Procedure<Vault, Pick>.new([step]) fails Refusal.wrong_type("state.seals[0]", _)
}
