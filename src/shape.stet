// What a record may hold: its fields, nested groups and keyed children.

import ./paths { FieldPath }
import ./problems { Problem, check_comparable }

// One named part of a record, as the programmer describes it.
pub type Part<V: Owned> =
  | field(Text, V)                 // A value, with its default.
  | group(Text, List<Part<V>>)     // Parts that are always there together.
  | children(Text, List<Part<V>>)  // Any number of children, which each have a key and these parts.

// A description that has been checked, and can be searched by name.
pub type Shape<V: Owned> =
  | field(V)
  | group(Map<Text, Shape<V>>)
  | children(Shape<V>)  // This always holds a `child`, which every key leads to.
  | child(Map<Text, Shape<V>>)

pub fn of<V: Equal + Copy + Owned>(parts: [Part<V>]) -> Shape<V> fails Problem {
  :group(by_name(parts, []))
}

fn by_name<V: Equal + Copy + Owned>(parts: [Part<V>], parent: [Text]) -> Map<Text, Shape<V>>
    fails Problem {
  var shapes = Map<Text, Shape<V>>()
  for part in parts {
    name = match part {
      :field(name, _) | :group(name, _) | :children(name, _) => name
    }

    path = parent + [name]
    if shapes.has(name) { fail :duplicate(path) }
    shapes[name] = match part {
      :field(_, default) => {
        check_comparable(path, default)
        :field(default)
      }
      :group(_, inner) => :group(by_name(inner, path))
      :children(_, inner) => :children(:child(by_name(inner, path)))
    }
  }

  shapes
}

// Returns the shape of the part at a path, whether or not the children on the way exist.
pub fn Shape.at(self, path: [Text]) -> read Shape<V> fails Problem {
  @find(path) else fail :not_described(path)
}

pub fn Shape.check_field(self, path: [Text]) fails Problem {
  if @at(path) is not :field(_) { fail :not_a_field(path) }
}

pub fn Shape.check_child(self, path: [Text]) fails Problem {
  if @at(path) is not :child(_) { fail :not_a_child(path) }
}

fn Shape.find(self, path: [Text]) -> read Shape<V>? {
  [step, ..] = path else return self
  match self {
    :field(_) => none
    :group(parts) | :child(parts) => (try parts.get(step)).find(path[1..])
    :children(child) => child.find(path[1..])
  }
}

// Returns the fields that this part has before any child is added to it, with their defaults.
pub fn Shape.defaults<V: Copy + Owned>(self, path: [Text]) -> List<(FieldPath, V)> {
  match self {
    :field(default) => [(path, default)]
    :children(_) => []
    :group(parts) | :child(parts) =>
      parts.map((name, part) => part.defaults(path + [name])).flatten()
  }
}

// Returns the children that have to exist for a path to exist, outermost first. A child's own path
// is one of them.
pub fn Shape.children_along(self, path: [Text]) -> List<FieldPath> {
  var found = List<FieldPath>()
  for size in 1..=path.size {
    if @find(path[..size]) is some(:child(_)) { found.push(path[..size]) }
  }

  found
}
