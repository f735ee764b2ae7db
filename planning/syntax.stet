// A procedure as its programmer wrote it, before any name or type has been checked.

import ../running/changes { Change }
import ../state/words { Kind }

pub type Root = state | event

pub type Node =
  | constant(Kind, Int)
  | counter(Int)
  | root(Root)
  | field(Node, Text)
  | item(Node, Node)
  | size(Node)
  | binary(Operator, Node, Node)
  | negation(Node)
  | to_float(Node)
  | call(fn([Int]) -> Int, List<Node>)
  | record(List<(Text, Node)>)
  | the_end

pub table Operator | symbol: Str {
  plus             | "+"
  minus            | "-"
  times            | "*"
  divided_by       | "/"
  remainder        | "%"
  equals           | "=="
  is_below         | "<"
  is_at_most       | "<="
  is_above         | ">"
  is_at_least      | ">="
  and_also         | "and"
  or_else          | "or"
}

// Names an expression in a refusal or a fault.
Node is Shown {
  fn text(self) -> Text {
    match self {
      :constant(:int, word) => "{word}"
      :constant(:bool, word) => "{words.to_bool(word)}"
      :constant(:float, word) => "{words.to_float(word)}"
      :counter(id) => "counter{id}"
      :root(root) => root.name
      :field(record, name) => "{record}.{name}"
      :item(list, index) => "{list}[{index}]"
      :size(list) => "{list}.size"
      :binary(operator, left, right) => "({left} {operator.symbol} {right})"
      :negation(value) => "(not {value})"
      :to_float(value) => "F64({value})"
      :call(_, arguments) => "call({arguments.map(argument => "{argument}").join(", ")})"
      :record(fields) => "record({fields.map(((name, value)) => "{name}: {value}").join(", ")})"
      :the_end => "the_end"
    }
  }
}

pub type Statement =
  | sequence(List<Statement>)
  | overwrite(target: Node, value: Node)
  | update(Change, targets: List<Node>, operands: List<Node>)
  | insert(list: Node, position: Node, item: Node)
  | remove(list: Node, position: Node)
  | move(from: Node, from_position: Node, to: Node, to_position: Node)
  | branch(condition: Node, then: Statement, otherwise: Statement)
  | for_each(counter: Int, start: Node, end: Node, body: Statement)
  | repeat_while(condition: Node, body: Statement)

// How deeply the counted loops in a statement are nested.
pub fn Statement.counter_depth(self) -> Int {
  match self {
    :sequence(statements) => statements.map(inner => inner.counter_depth()).max() else 0
    :overwrite(_, _) | :update(_, _, _) | :insert(_, _, _) | :remove(_, _) | :move(_, _, _, _) => 0
    :branch(_, then, otherwise) => max(then.counter_depth(), otherwise.counter_depth())
    :for_each(_, _, _, body) => body.counter_depth() + 1
    :repeat_while(_, body) => body.counter_depth()
  }
}
