// Compiles statements into actions, which say what each run has to save.

import ./cells { Cells, Kind }
import ./footprint { may_change }
import ./problems { Refusal }
import ./scope { Scope }
import ./syntax { Node, Statement }
import ./terms { Place, Term }

pub type Action = | overwrite(Overwrite)

// A term that the backward run needs too. It's saved if the action may change it, and otherwise
// it's worked out again.
pub data Recalled { term: Term, is_saved: Bool }

// `keys` is the target's path. An overwrite can move its own target, as `next[next[0]] = 0` can.
pub data Overwrite { target: Place, keys: List<Recalled>, kind: Kind, value: Term }

pub fn compile<S: Cells, E: Cells>(statement: Statement, scope: Scope<S, E>) -> List<Action>
    fails Refusal {
  match statement {
    :sequence(statements) => statements.flat_map(inner => compile(inner, scope))
    :overwrite(target, value) => {
      (place, kind) = scope.target(target)
      keys = place.path.map(key => recalled(key, [place]))
      [:overwrite(Overwrite { target: place, keys, kind, value: scope.term(value, kind) })]
    }
  }
}

fn recalled(term: Term, writes: [Place]) -> Recalled {
  Recalled { term, is_saved: may_change(writes, term) }
}
