// Names the user's types, so that a step can tell whether two places have the same one.

import ../cells { Cells }

// Names the type at a path. It's none if that holds anything which steps can't name or build.
pub fn type_name<T: Cells>(path: [Int]) -> Text? {
  var seen = Set<Text>()
  name_unless_opaque<T>(path, edit seen)
}

// A record may hold a list of its own type, so each record's fields are only looked at once.
fn name_unless_opaque<T: Cells>(path: [Int], edit seen: Set<Text>) -> Text? {
  // allow(may-not-terminate): a type only leads back to itself through a record, which is in `seen`
  match T.shape(path) {
    :cell(:int) => "Int"
    :cell(:bool) => "Bool"
    :cell(:float) => "F64"
    :list => "List<{try name_unless_opaque<T>(path + [0], edit seen)}>"
    :array(size) if T.shape(path + [0]) is :cell(_) =>
      "[{try name_unless_opaque<T>(path + [0], edit seen)}; {size}]"
    :record(fields, some(name)) => {
      if seen.has(name) { return name }
      seen.add(name)
      for position in 0..fields.size { _ = try name_unless_opaque<T>(path + [position], edit seen) }
      name
    }
    :array(_) | :record(_, none) | :other => none
  }
}
