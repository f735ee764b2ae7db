// Turns what the programmer wrote into terms, by checking it against the state's and the event's
// types.

import ../cells { Cells, Shape }
import ../problems { Refusal }
import ../running/terms { Piece, Place, Term }
import ../specs/meaning { are_in_scope, is_in_scope }
import ../state/type_names
import ../state/words { Kind }
import ./syntax { Node, Operator, Root }

// What an expression can name. The counters are those of the loops around it, outermost first.
pub data Scope<S: Cells, E: Cells> { counters: List<Int> = [] }

pub fn Scope.with_counter(self, id: Int) -> Scope<S, E> { Scope { counters: @counters + [id] } }

// Returns the term of an expression that has to be of one kind.
pub fn Scope.term(self, node: Node, expected: Kind) -> Term fails Refusal {
  claim if succeeds { is_in_scope(result, @counters.size) }

  (term, kind) = @any_term(node)
  if kind != expected { fail wrong_type(node, described(expected)) }
  term
}

// Returns a cell that a step is to write.
pub fn Scope.target(self, node: Node) -> (Place, Kind) fails Refusal {
  claim if succeeds {
    result.0.root == :state and are_in_scope(result.0.path, @counters.size)
  }

  (place, kind) = @cell(node)
  if place.root == :event { fail Refusal.writes_event(place.name) }
  (place, kind)
}

pub fn Scope.target_of_kind(self, node: Node, expected: Kind) -> Place fails Refusal {
  claim if succeeds {
    result.root == :state and are_in_scope(result.path, @counters.size)
  }

  (place, kind) = @target(node)
  if kind != expected { fail wrong_type(node, described(expected)) }
  place
}

// Returns a list whose size a step is to change.
pub fn Scope.target_list(self, node: Node) -> Place fails Refusal {
  claim if succeeds { are_in_scope(result.path, @counters.size) }

  list = @list(node)
  if list.root == :event { fail Refusal.writes_event(list.name) }
  if @shape(list) != :list {
    fail wrong_type(node, "a list, since an array's size is fixed")
  }

  if @type_name(list) is none {
    fail wrong_type(node, "a list whose items hold only what steps can name and build")
  }

  list
}

pub fn Scope.target_list_like(self, node: Node, other: Place) -> Place fails Refusal {
  claim if succeeds { are_in_scope(result.path, @counters.size) }

  list = @target_list(node)
  if @type_name(list) != @type_name(other) {
    fail wrong_type(node, "of the same type as {other.name}")
  }

  list
}

pub fn Scope.is_record(self, node: Node) -> Bool fails Refusal {
  @shape(@place(node)) is :record(_, _)
}

// Returns the two records that a swap is to exchange.
pub fn Scope.target_records(self, a: Node, b: Node) -> [Place; 2] fails Refusal {
  claim if succeeds {
    every place in result {
      place.root == :state and are_in_scope(place.path, @counters.size)
    }
  }

  (first, second) = (@place(a), @place(b))
  if first.root == :event { fail Refusal.writes_event(first.name) }
  if second.root == :event { fail Refusal.writes_event(second.name) }
  name = @type_name(first)
    else fail wrong_type(a, "a record that holds only what steps can name and build")
  if @type_name(second) != name { fail wrong_type(b, "of the same type as {first.name}") }
  [first, second]
}

// Returns what a new item of a list is made from.
pub fn Scope.new_item(self, node: Node, list: Place) -> List<Piece> fails Refusal {
  @pieces(node, path_in_type(list) + [0])
}

// The node has to be of the type that's at a path in the state.
fn Scope.pieces(self, node: Node, path: [Int]) -> List<Piece> fails Refusal {
  match (S.shape(path), node) {
    (:cell(kind), _) => [:value(kind, @term(node, kind))]
    (:record(names, _), :record(fields)) => {
      for (name, _) in fields {
        if not names.has(name) { fail Refusal.no_such_field("{node}.{name}") }
      }

      var pieces = List<Piece>()
      for position, name in names {
        if fields.count(field => field.0 == name) != 1 {
          fail wrong_type(node, "a record that gives `{name}` exactly once")
        }

        for (given, value) in fields {
          if given == name { pieces += @pieces(value, path + [position]) }
        }
      }

      pieces
    }
    else => {
      expected = type_names.type_name<S>(path) else panic("each part of a target list has a name")
      if node is :field(_, _) | :item(_, _) {
        place = @place(node)
        if @type_name(place) == expected { return [:copy_of(place)] }
      }

      fail wrong_type(node, "of type {expected}")
    }
  }
}

fn Scope.any_term(self, node: Node) -> (Term, Kind) fails Refusal {
  claim if succeeds { is_in_scope(result.0, @counters.size) }

  match node {
    :constant(kind, word) => (:constant(word), kind)
    :counter(id) =>
      (:counter(@counters.find(id) else fail wrong_type(node, "inside its loop")), :int)
    :root(_) | :field(_, _) | :item(_, _) => {
      (place, kind) = @cell(node)
      (:load(place), kind)
    }
    :size(list) => (:load(@list(list)), :int)
    :binary(operator, left, right) => {
      (first, kind) = @any_term(left)
      second = @term(right, kind)
      result_kind = kind_of_result(operator, kind)
        else fail wrong_type(left, "of a type that has `{operator.symbol}`")
      (:binary(operator, kind, first, second), result_kind)
    }
    :negation(value) => (:negation(@term(value, :bool)), :bool)
    :to_float(value) => (:to_float(@term(value, :int)), :float)
    :call(function, arguments) => (:call(function, arguments.map(each => @term(each, :int))), :int)
    :record(_) => fail wrong_type(node, "an Int, a Bool or an F64")
    :the_end => fail wrong_type(node, "the whole position of a step on a list")
  }
}

table kind_of_result(operator: Operator, sides: Kind) -> Kind? {
  :plus or :minus or :times or :divided_by or :remainder | :int          => :int
  :plus or :minus or :times or :divided_by | :float                      => :float
  :is_below or :is_at_most or :is_above or :is_at_least | :int or :float => :bool
  :equals                                  | _                           => :bool
  :and_also or :or_else                    | :bool                       => :bool
  _                                        | _                           => none
}

fn Scope.cell(self, node: Node) -> (Place, Kind) fails Refusal {
  claim if succeeds { are_in_scope(result.0.path, @counters.size) }

  place = @place(node)
  :cell(kind) = @shape(place) else fail wrong_type(node, "an Int, a Bool or an F64")
  (place, kind)
}

fn Scope.list(self, node: Node) -> Place fails Refusal {
  claim if succeeds { are_in_scope(result.path, @counters.size) }

  place = @place(node)
  if @shape(place) is not :list | :array(_) { fail wrong_type(node, "a list") }
  place
}

fn Scope.place(self, node: Node) -> Place fails Refusal {
  claim if succeeds { are_in_scope(result.path, @counters.size) }

  match node {
    :root(root) => Place { root, path: [], name: "{node}" }
    :field(record, name) => {
      parent = @place(record)
      :record(names, _) =
        @shape(parent) else fail wrong_type(record, "a record that lends its fields")
      position = names.find(name) else fail Refusal.no_such_field("{node}")
      inside(parent, :constant(position), node)
    }
    :item(list, index) => inside(@list(list), @term(index, :int), node)
    else => fail wrong_type(node, "a field or an item")
  }
}

fn inside(parent: Place, take key: Term, node: Node) -> Place {
  var path = copy parent.path
  path.push(key)
  Place { root: parent.root, path, name: "{node}" }
}

fn Scope.shape(self, place: Place) -> Shape {
  match place.root {
    :state => S.shape(path_in_type(place))
    :event => E.shape(path_in_type(place))
  }
}

fn Scope.type_name(self, place: Place) -> Text? {
  match place.root {
    :state => type_names.type_name<S>(path_in_type(place))
    :event => type_names.type_name<E>(path_in_type(place))
  }
}

// Every item of a list has the same shape, so item 0 stands for one that isn't known yet.
fn path_in_type(place: Place) -> List<Int> {
  place.path.map(key => if key is :constant(known) { known } else { 0 })
}

table described(kind: Kind) -> Str {
  :int   => "an Int"
  :bool  => "a Bool"
  :float => "an F64"
}

fn wrong_type(node: Node, expected: Str) -> Refusal { :wrong_type("{node}", expected) }
