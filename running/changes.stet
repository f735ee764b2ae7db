// What the invertible steps do to their targets' values.

import ../problems { Fault }
import ../state/words { Kind }

// Changes its targets' values, given its operands'.
pub type Transform = fn(edit [Int], [Int])

pub type Change = add | subtract | swap | toggle | custom(forward: Transform, backward: Transform)
pub type Direction = forward | backward

// The kind that its targets have to be, or none if they only have to match each other.
pub fn Change.kind(self) -> Kind? {
  match self {
    :add | :subtract | :custom(_, _) => :int
    :toggle => :bool
    :swap => none
  }
}

pub fn Change.takes(self, target_count: Int) -> Bool {
  match self {
    :add | :subtract | :toggle => target_count == 1
    :swap => target_count == 2
    :custom(_, _) => true
  }
}

pub fn Change.apply(self, direction: Direction, edit values: [Int], operands: [Int]) fails Fault {
  match (self, direction) {
    (:add, :forward) | (:subtract, :backward) =>
      values[0] = values[0].checked_add(operands[0]) else fail Fault.overflow
    (:subtract, :forward) | (:add, :backward) =>
      values[0] = values[0].checked_sub(operands[0]) else fail Fault.overflow
    (:swap, _) => values.swap(0, 1)
    (:toggle, _) => values[0] ^= 1
    (:custom(transform, _), :forward) | (:custom(_, transform), :backward) =>
      transform(edit values, operands)
  }
}
