// A procedure as its programmer wrote it, before any name or type has been checked.

import ./cells { Kind }
import ./changes { Change }

pub type Root = state | event

pub type Node =
  | constant(Kind, Int)
  | root(Root)
  | field(Node, Text)
  | item(Node, Node)
  | size(Node)
  | binary(Operator, Node, Node)
  | negation(Node)
  | to_float(Node)
  | call(fn([Int]) -> Int, List<Node>)

pub table Operator | symbol: Str {
  plus             | "+"
  minus            | "-"
  times            | "*"
  divided_by       | "/"
  remainder        | "%"
  equals           | "=="
  is_below         | "<"
  is_at_most       | "<="
  is_above         | ">"
  is_at_least      | ">="
  and_also         | "and"
  or_else          | "or"
}

// Names an expression in a refusal or a fault.
Node is Shown {
  fn text(self) -> Text {
    match self {
      :constant(:int, word) => "{word}"
      :constant(:bool, word) => "{cells.to_bool(word)}"
      :constant(:float, word) => "{cells.to_float(word)}"
      :root(root) => root.name
      :field(record, name) => "{record}.{name}"
      :item(list, index) => "{list}[{index}]"
      :size(list) => "{list}.size"
      :binary(operator, left, right) => "({left} {operator.symbol} {right})"
      :negation(value) => "(not {value})"
      :to_float(value) => "F64({value})"
      :call(_, arguments) => "call({arguments.map(argument => "{argument}").join(", ")})"
    }
  }
}

pub type Statement =
  | sequence(List<Statement>)
  | overwrite(target: Node, value: Node)
  | update(Change, targets: List<Node>, operands: List<Node>)
  | branch(condition: Node, then: Statement, otherwise: Statement)
