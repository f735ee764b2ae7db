// Expressions, which name a place or work out a value. They're data and not closures, so that the
// package can see what each one reads.

part of reversible

pub type Expr { node: Node }

Expr is Shown {
  fn text(self) -> Text { "{@node}" }
}

// An Expr, or an Int, a Bool or an F64 that stands for itself.
pub trait Value { internal expr(self) -> Expr uses nothing }

pub Expr is Value {
  fn expr(self) -> Expr { self }
}

Int is Value {
  fn expr(self) -> Expr { Expr { node: :constant(:int, self) } }
}

Bool is Value {
  fn expr(self) -> Expr { Expr { node: :constant(:bool, words.from_bool(self)) } }
}

F64 is Value {
  fn expr(self) -> Expr { Expr { node: :constant(:float, words.from_float(self)) } }
}

// A field of the state.
pub fn state(name: Str) -> Expr { Expr { node: :field(:root(:state), name) } }

// A field of the event, which steps can only read.
pub fn event(name: Str) -> Expr { Expr { node: :field(:root(:event), name) } }

// Only needed on the left of a method or in a list, since other places take a plain value.
pub fn constant(value: any Value) -> Expr { value.expr() }

// The result of your own function, which is given the arguments' values. They have to be Ints.
pub fn call(take function: fn([Int]) -> Int, arguments: [Expr]) -> Expr {
  Expr { node: :call(function, nodes(arguments)) }
}

// A new record for `insert`, with a value for each field by name. Its type is that of where it
// goes.
pub fn record(fields: [(Text, Expr)]) -> Expr {
  Expr { node: :record(fields.map(((name, value)) => (name, value.node))) }
}

// A position for a step on a list. It's the last item when taking, and after the last when putting.
pub const the_end: Expr = Expr { node: :the_end }

pub fn Expr.field(self, name: Str) -> Expr { Expr { node: :field(@node, name) } }

// An item of a list or an array.
pub fn Expr.at(self, index: any Value) -> Expr { Expr { node: :item(@node, node_of(index)) } }

pub fn Expr.size(self) -> Expr { Expr { node: :size(@node) } }

// Arithmetic is on two Ints or two F64s, apart from `remainder`, which is only for Ints. It works
// as Stet's own does, except that an overflow or a division by zero is a Fault and not a panic.
pub fn Expr.plus(self, other: any Value) -> Expr { binary(:plus, self, other) }
pub fn Expr.minus(self, other: any Value) -> Expr { binary(:minus, self, other) }
pub fn Expr.times(self, other: any Value) -> Expr { binary(:times, self, other) }
pub fn Expr.divided_by(self, other: any Value) -> Expr { binary(:divided_by, self, other) }
pub fn Expr.remainder(self, other: any Value) -> Expr { binary(:remainder, self, other) }
pub fn Expr.to_float(self) -> Expr { Expr { node: :to_float(@node) } }

pub fn Expr.equals(self, other: any Value) -> Expr { binary(:equals, self, other) }
pub fn Expr.differs_from(self, other: any Value) -> Expr { @equals(other).is_false() }
pub fn Expr.is_below(self, other: any Value) -> Expr { binary(:is_below, self, other) }
pub fn Expr.is_at_most(self, other: any Value) -> Expr { binary(:is_at_most, self, other) }
pub fn Expr.is_above(self, other: any Value) -> Expr { binary(:is_above, self, other) }
pub fn Expr.is_at_least(self, other: any Value) -> Expr { binary(:is_at_least, self, other) }

// These two skip `other` if `self` settles the answer.
pub fn Expr.and_also(self, other: any Value) -> Expr { binary(:and_also, self, other) }
pub fn Expr.or_else(self, other: any Value) -> Expr { binary(:or_else, self, other) }
pub fn Expr.is_false(self) -> Expr { Expr { node: :negation(@node) } }

fn binary(operator: Operator, left: Expr, right: any Value) -> Expr {
  second = node_of(right)
  Expr { node: folded(operator, left.node, second) else :binary(operator, left.node, second) }
}

// Arithmetic on two constant Ints is its value, so an index is the same however that's written.
// This is none for an overflow or a division by zero, which is left for a run to reach.
fn folded(operator: Operator, left: Node, right: Node) -> Node? {
  if operator is not :plus | :minus | :times | :divided_by | :remainder { return none }
  :constant(:int, a) = left else return none
  :constant(:int, b) = right else return none
  value = terms.on_ints(operator, a, b) catch _ { return none }
  :constant(:int, value)
}

fn node_of(value: any Value) -> Node { value.expr().node }
fn nodes(expressions: [Expr]) -> List<Node> { expressions.map(each => each.node) }
