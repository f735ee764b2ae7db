// What a record with private fields has to lend, for steps on lists.

import reversible {
  Cells, ListItem, Procedure, Refusal, Tape, event, insert, record, remove, state,
}
import ./helpers { Pick }

type Key { code: Int }

Key is Cells { may read, edit }
Key is ListItem { may read, build }

type Seal { code: Int }

Seal is Cells { may read, edit }

// It's in no item, so it needn't lend the right to build it.
type Vault { keys: List<Key>, seals: List<Seal> = [] }

Vault is Cells { may read, edit }

test "a record that lends the right to build it can be an item" {
  keys = state("keys")
  procedure =
    Procedure<Vault, Pick>.new([insert(keys, 1, record([("code", event("i"))])), remove(keys, 0)])
  var vault = Vault { keys: [Key { code: 1234 }] }, tape = Tape.new()
  procedure.forward(edit vault, Pick { i: 7 }, edit tape)
  expect vault.keys == [Key { code: 7 }]
  procedure.backward(edit vault, Pick { i: 7 }, edit tape)
  expect vault.keys == [Key { code: 1234 }] and tape.is_empty()
}

test "a list of records that don't lend it is refused" {
  expect Procedure<Vault, Pick>.new([remove(state("seals"), 0)]) fails Refusal.wrong_type(
    "state.seals",
    _,
  )
}
