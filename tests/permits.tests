// Stet won't let a state hold a unique or shared record whose fields are all public. These are the
// ways round that, which README.md gives.

import reversible { Cells, Procedure, Tape, add, state }
import ./helpers { Pick }

unique type Permit { pub number: Int }
shared type Roster { pub number: Int }

unique type FixedPermit { pub readonly number: Int }
shared type FixedRoster { pub readonly number: Int }

data Fixed { n: Int = 0, permits: List<FixedPermit>, rosters: List<FixedRoster> }
data Skipping { n: Int = 0, permits: List<Permit> = [], rosters: List<Roster> = [] }

Skipping is Cells { skip permits, rosters }

type Drawer { permit: Permit, roster: Roster }
data Wrapping { n: Int = 0, drawer: Drawer, permit: Permit?, roster: Roster? }
data Filing { n: Int = 0, boxed: Box<Permit>, filed: Map<Int, Permit> }

fn add_one<S: Cells + Owned>(edit office: S, n_of: fn(S) -> Int) {
  procedure = Procedure<S, Pick>.new([add(state("n"), 1)])
  var tape = Tape.new()
  procedure.forward(edit office, Pick {}, edit tape)
  expect n_of(office) == 1
  procedure.backward(edit office, Pick {}, edit tape)
  expect n_of(office) == 0 and tape.is_empty()
}

test "a state can hold them if a field is read-only" {
  var office = Fixed { permits: [FixedPermit { number: 7 }], rosters: [FixedRoster { number: 7 }] }
  add_one(edit office, each => each.n)
  expect office.permits[0].number == 7 and office.rosters[0].number == 7
}

test "a state can hold them in fields that it skips" {
  var office = Skipping { permits: [Permit { number: 7 }], rosters: [Roster { number: 7 }] }
  add_one(edit office, each => each.n)
  expect office.permits[0].number == 7 and office.rosters[0].number == 7
}

test "a state can hold them in optionals, or in private fields" {
  drawer = Drawer { permit: Permit { number: 7 }, roster: Roster { number: 7 } }
  var office = Wrapping { drawer, permit: Permit { number: 7 }, roster: Roster { number: 7 } }
  add_one(edit office, each => each.n)
  expect office.drawer.permit.number == 7 and office.drawer.roster.number == 7
  expect office.permit?.number == 7 and office.roster?.number == 7
}

test "a state can hold one in a Box or a Map" {
  var office = Filing { boxed: Box.of(Permit { number: 7 }), filed: Map() }
  office.filed[1] = Permit { number: 8 }
  add_one(edit office, each => {
    expect each.boxed.number == 7 and each.filed.get(1)?.number == 8
    each.n
  })
}
