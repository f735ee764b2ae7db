// The ways in which building or running a procedure can fail.

// Why a procedure can't be built. Each case holds the expression that's at fault, as text.
pub type Refusal =
  | no_such_field(Text)
  | wrong_type(expression: Text, expected: Text)
  | writes_event(Text)
  | endless_loop(Text)
  | changes_own_operand(Text)

Refusal is Shown {
  fn text(self) -> Text {
    match self {
      :no_such_field(place) => "{place} doesn't exist"
      :wrong_type(expression, expected) => "{expression} has to be {expected}"
      :writes_event(place) => "{place} is part of the event, which can only be read"
      :endless_loop(condition) => "nothing in a loop can change its condition, {condition}"
      :changes_own_operand(place) => own_operand_message(place)
    }
  }
}

// Why a forward run stopped. The state and the tape are as they were before it.
pub type Fault =
  | out_of_range(Text)
  | overflow
  | division_by_zero
  | changes_own_operand(Text)
  | not_inverse(Text)
  | breaks_rule(Text)

Fault is Shown {
  fn text(self) -> Text {
    match self {
      :out_of_range(place) => "an index is out of range in {place}"
      :overflow => "a result doesn't fit in an Int"
      :division_by_zero => "an Int is divided by zero"
      :breaks_rule(list) => "a new record for {list} breaks its own rule"
      :not_inverse(place) =>
        "the backward function of a step on {place} doesn't undo its forward one"
      :changes_own_operand(place) => own_operand_message(place)
    }
  }
}

fn own_operand_message(place: Str) -> Text {
  "an invertible step on {place} changes its own operand"
}

// A backward run found that the state, the event or the tape isn't what the forward run left.
pub data Mismatch {}

Mismatch is Shown {
  fn text(self) -> Text {
    "the state, the event or the tape isn't what the forward run left"
  }
}
