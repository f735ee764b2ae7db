// In a tree, one list of a move can lie inside an item of the other, so that the move shifts it.
// So can one record of a swap. The model here finds nodes by their ids, and so knows nothing about
// paths.

import reversible {
  Expr, Fault, Mismatch, Procedure, Tape, constant, insert, move, record, remove, state, swap,
  the_end,
}
import ./helpers { Pick }

data Node { id: Int, children: List<Node> = [] }

// No node is ever missing, even halfway through a move.
data Forest { root: Node } where root.count() == 8

const first_root = Node {
  id: 0,
  children: [
    Node { id: 1, children: [Node { id: 2 }] },
    Node { id: 3, children: [Node { id: 4 }, Node { id: 5, children: [Node { id: 6 }] }] },
    Node { id: 7 },
  ],
}

// The way to each node, by its id, and then some ways that lead nowhere.
const ways: List<List<Int>> = [
  [],
  [0],
  [0, 0],
  [1],
  [1, 0],
  [1, 1],
  [1, 1, 0],
  [2],
  [3],
  [-1],
  [1, 2],
  [Int.max_value()],
]

fn Node.count(self) -> Int { 1 + @children.sum(child => child.count()) }

fn Node.find(self, id: Int) -> Node? {
  if @id == id { self } else { @children.filter_map(child => child.find(id)).first() }
}

fn Node.without(self, id: Int) -> Node {
  Node {
    id: @id,
    children: @children.filter(child => child.id != id).map(child => child.without(id)),
  }
}

fn Node.with_child(self, parent: Int, at: Int, node: Node) -> Node {
  var children = @children.map(child => child.with_child(parent, at, node))
  if @id == parent { children.insert(at, node) }
  Node { id: @id, children }
}

fn Node.with_swapped(self, a: Node, b: Node) -> Node {
  if @id == a.id { return b }
  if @id == b.id { return a }
  Node { id: @id, children: @children.map(child => child.with_swapped(a, b)) }
}

fn node_expr(id: Int) -> Expr {
  var node = state("root")
  for index in ways[id] { node = node.field("children").at(index) }
  node
}

// With no position, it's the end.
data Seat { parent: Int, position: Int? }

fn Seat.list(self) -> Expr { node_expr(@parent).field("children") }

fn Seat.position_expr(self) -> Expr { @position.map(at => constant(at)) else the_end }

fn all_seats() -> List<Seat> {
  positions: List<Int?> = [none, -1, 0, 1, 2, 3]
  List.filled_by(ways.size, parent => positions.map(position => Seat { parent, position })).join([])
}

fn expected_root(from: Seat, to: Seat) -> Node? {
  siblings = (try first_root.find(from.parent)).children
  node = try siblings.get(from.position else (siblings.size - 1))
  rest = first_root.without(node.id)
  size = (try rest.find(to.parent)).children.size
  at = to.position else size
  if 0 <= at <= size { rest.with_child(to.parent, at, node) } else { none }
}

test "every move in a tree reaches the list that it named, or is a fault" {
  from = each(all_seats())
  for to in all_seats() {
    step = move(from.list(), from.position_expr(), to.list(), to.position_expr())
    procedure = Procedure<Forest, Pick>.new([step])
    var forest = Forest { root: first_root }, tape = Tape.new()
    if expected_root(from, to) is some(expected) {
      procedure.forward(edit forest, Pick {}, edit tape)
      expect forest.root == expected and tape.is_empty()
      procedure.backward(edit forest, Pick {}, edit tape)
    } else {
      expect procedure.forward(edit forest, Pick {}, edit tape) fails Fault.out_of_range(_)
    }

    expect forest.root == first_root and tape.is_empty()

    // Going backward by mistake may or may not be noticed, but it mustn't lose a node.
    procedure.backward(edit forest, Pick {}, edit tape) catch _ { expect forest.root == first_root }
    expect every id in 0..8 { forest.root.find(id) is not none }
  }
}

fn root_with_swapped(a: Int, b: Int) -> Node? {
  (first, second) = (try first_root.find(a), try first_root.find(b))
  if a != b and (first.find(b) is not none or second.find(a) is not none) { return none }
  first_root.with_swapped(first, second)
}

test "every swap in a tree exchanges two branches, unless one is missing or inside the other" {
  (a, b) = (each(0..ways.size), each(0..ways.size))
  procedure = Procedure<Forest, Pick>.new([swap(node_expr(a), node_expr(b))])
  var forest = Forest { root: first_root }, tape = Tape.new()
  if root_with_swapped(a, b) is some(expected) {
    procedure.forward(edit forest, Pick {}, edit tape)
    expect forest.root == expected and tape.is_empty()
    procedure.backward(edit forest, Pick {}, edit tape)
  } else {
    expect procedure.forward(edit forest, Pick {}, edit tape) fails Fault.out_of_range(_)
    expect procedure.backward(edit forest, Pick {}, edit tape) fails Mismatch {}
  }

  expect forest.root == first_root and tape.is_empty()
}

test "a new node can hold a copy of the list that it goes into" {
  children = state("children")
  steps = [
    insert(children, 0, record([("id", constant(8)), ("children", children)])),
    remove(children, 2),
  ]
  procedure = Procedure<Node, Pick>.new(steps)
  var root = first_root, tape = Tape.new()
  procedure.forward(edit root, Pick {}, edit tape)
  before = first_root.children
  expect root.children == [Node { id: 8, children: before }, before[0], before[2]]
  procedure.backward(edit root, Pick {}, edit tape)
  expect root == first_root and tape.is_empty()
}
