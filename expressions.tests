import ./planning/scope { Scope }
import ./running/terms
import ./state/words { Kind }

data Shelf { jars: List<Int>, is_full: Bool }
data Pantry { count: Int, grams: F64, shelves: List<Shelf>, owner: Text }
data Visit { shelf: Int }

fn word_of(expression: Expr, kind: Kind) -> Int {
  term = Scope<Pantry, Visit> {}.term(expression.node, kind)
  shelves = [Shelf { jars: [], is_full: false }, Shelf { jars: [10, 20, 30], is_full: true }]
  pantry = Pantry { count: 7, grams: 1.5, shelves, owner: "Ann" }
  var stack = List<Int>()
  terms.evaluate(term, pantry, Visit { shelf: 1 }, edit stack)
}

fn int_of(expression: Expr) -> Int { word_of(expression, :int) }
fn bool_of(expression: Expr) -> Bool { words.to_bool(word_of(expression, :bool)) }
fn float_of(expression: Expr) -> F64 { words.to_float(word_of(expression, :float)) }

fn weighted(values: [Int], weight: Int) -> Int { values[0] * weight + values[1] }

test "an expression reads the state and the event" {
  jars = state("shelves").at(event("shelf")).field("jars")
  expect int_of(jars.at(jars.size().minus(1))) == 30
  expect bool_of(state("shelves").at(1).field("is_full"))
  expect float_of(state("grams").times(state("count").to_float())) == 10.5
  expect int_of(call(weighted(_, 100), [state("count"), jars.at(0)])) == 710
}

test "Ints behave as Stet's do" (left: i32, right: i32) {
  a = Int(left)
  b = Int(right)
  it = constant(a)
  expect [it.plus(b), it.minus(b), it.times(b)].map(int_of) == [a + b, a - b, a * b]
  expect b == 0 or [it.divided_by(b), it.remainder(b)].map(int_of) == [a / b, a % b]
  expect comparisons(it, constant(b)) == [a == b, a != b, a < b, a <= b, a > b, a >= b]
}

test "floats behave as Stet's do" (a: F64, b: F64) {
  it = constant(a)
  results = [it.plus(b), it.minus(b), it.times(b), it.divided_by(b)].map(float_of)
  expect results.map(x => x.bits()) == [a + b, a - b, a * b, a / b].map(x => x.bits())
  expect comparisons(it, constant(b)) == [a == b, a != b, a < b, a <= b, a > b, a >= b]
}

fn comparisons(a: Expr, b: Expr) -> List<Bool> {
  [
    a.equals(b),
    a.differs_from(b),
    a.is_below(b),
    a.is_at_most(b),
    a.is_above(b),
    a.is_at_least(b),
  ].map(bool_of)
}

test "Bools behave as Stet's do" (a: Bool, b: Bool) {
  it = constant(a)
  results = [it.and_also(b), it.or_else(b), it.equals(b), it.is_false()].map(bool_of)
  expect results == [a and b, a or b, a == b, not a]
}

test "the left of `and` or `or` guards the right" {
  missing = state("shelves").at(9).field("is_full")
  expect not bool_of(constant(false).and_also(missing)) and bool_of(constant(true).or_else(missing))
  expect bool_of(constant(true).and_also(missing)) fails Fault.out_of_range(
    "state.shelves[9].is_full"
  )
}

test "bad arithmetic is a fault" {
  lowest = constant(Int.min_value())
  expect int_of(
    each(lowest.plus(-1), lowest.minus(1), lowest.times(2), lowest.divided_by(-1))
  ) fails Fault.overflow
  expect int_of(each(lowest.divided_by(0), lowest.remainder(0))) fails Fault.division_by_zero
  expect int_of(lowest.remainder(-1)) == 0
}

fn refusal_of(expression: Expr) -> Text {
  _ = Scope<Pantry, Visit> {}.term(expression.node, :int) catch e { return "{e}" }
  "accepted"
}

test "a wrong name or type is refused, in the programmer's terms" {
  count = state("count")
  expect refusal_of(state("shelf")) == "state.shelf doesn't exist"
  expect refusal_of(event("count")) == "event.count doesn't exist"
  expect refusal_of(state("owner")) == "state.owner has to be an Int, a Bool or an F64"
  expect refusal_of(state("grams")) == "state.grams has to be an Int"
  expect refusal_of(count.plus(0.5)) == "0.5 has to be an Int"
  expect refusal_of(count.at(0)) == "state.count has to be a list"
  expect refusal_of(count.field("x")) == "state.count has to be a record that lends its fields"
  expect refusal_of(count.plus(1).size()) == "(state.count + 1) has to be a field or an item"
  expect refusal_of(count.and_also(count)) == "state.count has to be of a type that has `and`"
  expect refusal_of(state("shelves").at(true).field("jars").size()) == "true has to be an Int"
}
