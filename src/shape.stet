// What a record may have: its fields, nested groups and keyed children.

part proofs/shape

import ./paths { FieldPath }
import ./problems { Problem, check_comparable }

// One named part of a record, as the programmer describes it.
pub type Part<V: Owned> =
  | field(Text, V)                 // A value, with its default.
  | group(Text, List<Part<V>>)     // Parts that are always there together.
  | children(Text, List<Part<V>>)  // Any number of children, which each have a key and these parts.

// A description that has been checked, and can be searched by name.
pub type Shape<V: Owned> =
  | field(V)
  | group(Map<Text, Shape<V>>)
  | children(Shape<V>)  // This always has a `child`, which every key leads to.
  | child(Map<Text, Shape<V>>)

pub fn of<V: Equal + Copy + Owned>(parts: [Part<V>]) -> Shape<V> fails Problem {
  claim if succeeds { result.is_valid() and result is :group(_) }

  :group(by_name(parts, []))
}

fn by_name<V: Equal + Copy + Owned>(parts: [Part<V>], parent: [Text]) -> Map<Text, Shape<V>>
    fails Problem {
  claim if succeeds {
    every _, part in result { part is not :child(_) and part.is_valid() }
  }

  var shapes = Map<Text, Shape<V>>()
  for part in parts {
    name = match part {
      :field(name, _) | :group(name, _) | :children(name, _) => name
    }

    path = parent + [name]
    if shapes.has(name) { fail :duplicate(path) }
    shapes[name] = match part {
      :field(_, default) => {
        check_comparable(path, default)
        :field(default)
      }
      :group(_, inner) => :group(by_name(inner, path))
      :children(_, inner) => :children(:child(by_name(inner, path)))
    }
  }

  shapes
}

// Returns the shape of the part at a path, whether or not the children on the way exist.
pub fn Shape.at(self, path: [Text]) -> read Shape<V> fails Problem {
  claim succeeds == @describes(path)
  claim if succeeds { identical(@part_at(path), some(result)) }

  @find(path) else fail :not_described(path)
}

pub fn Shape.check_field(self, path: [Text]) fails Problem {
  if @at(path) is not :field(_) { fail :not_a_field(path) }
}

pub fn Shape.check_child(self, path: [Text]) fails Problem {
  if @at(path) is not :child(_) { fail :not_a_child(path) }
}

// Returns a field's default, or none if the path isn't a field.
pub fn Shape.default_at<V: Copy + Owned>(self, path: [Text]) -> V? {
  claim if result is some(default) {
    identical(@part_at(path), some(:field(default)))
  } else {
    not @is_field(path)
  }

  if @find(path) is some(:field(default)) { default } else { none }
}

fn Shape.find(self, path: [Text]) -> read Shape<V>? {
  claim if result is some(found) {
    identical(@part_at(path), some(found))
  } else {
    @part_at(path) is none
  }

  [step, ..] = path else return self
  match self {
    :field(_) => none
    :group(parts) | :child(parts) => (try parts.get(step)).find(path[1..])
    :children(child) => child.find(path[1..])
  }
}

// Returns the fields that this part has before any child is added to it, with their defaults.
pub fn Shape.defaults<V: Copy + Owned>(self, path: [Text]) -> List<(FieldPath, V)> {
  claim every found in result {
    path.is_prefix_of(found.0) and identical(@own_default(found.0[path.size..]), some(found.1))
  }

  claim every field: FieldPath {
    if path.is_prefix_of(field) and @own_default(field[path.size..]) is not none {
      any found in result { found.0 == field }
    }
  }

  match self {
    :field(default) => [(path, default)]
    :children(_) => []
    :group(parts) | :child(parts) =>
      parts.map((name, part) => part.defaults(path + [name])).flatten()
  }
}

// Returns the children that have to exist for a path to exist, outermost first. A child's own path
// is one of them.
pub fn Shape.children_along(self, path: [Text]) -> List<FieldPath> {
  claim every child in result { child.is_prefix_of(path) and @is_child(child) }
  claim every child: FieldPath {
    if child.is_prefix_of(path) and @is_child(child) and not child.is_empty() { result.has(child) }
  }

  claim every later in 0..result.size {
    every earlier in 0..later { result[earlier].size < result[later].size }
  }

  var found = List<FieldPath>()
  for size in 1..=path.size {
    if @find(path[..size]) is some(:child(_)) { found.push(path[..size]) }
  }

  found
}

// The terms of the claims

// Whether each `children` has a `child`, and nothing else does.
pub spec fn Shape.is_valid(self) -> Bool {
  match self {
    :field(_) => true
    :group(parts) | :child(parts) => every _, part in parts {
      part is not :child(_) and part.is_valid()
    }
    :children(child) => child is :child(_) and child.is_valid()
  }
}

pub spec fn Shape.part_at(self, path: [Text]) -> Shape<V>? {
  decreases path.size

  if path.is_empty() { return self }
  match self {
    :field(_) => none
    :group(parts) | :child(parts) => (try parts.get(path[0])).part_at(path[1..])
    :children(child) => child.part_at(path[1..])
  }
}

pub spec fn Shape.describes(self, path: [Text]) -> Bool { @part_at(path) is not none }
pub spec fn Shape.is_field(self, path: [Text]) -> Bool { @part_at(path) is some(:field(_)) }
pub spec fn Shape.is_child(self, path: [Text]) -> Bool { @part_at(path) is some(:child(_)) }

// The default of a field that's reached through groups alone.
pub spec fn Shape.own_default(self, path: [Text]) -> V? {
  decreases path.size

  match self {
    :field(default) => if path.is_empty() { default } else { none }
    :group(parts) | :child(parts) => (try parts.get(try path.first())).own_default(path[1..])
    :children(_) => none
  }
}

// The same, for a field at or inside the part at `part`.
pub spec fn Shape.default_within(self, part: [Text], field: [Text]) -> V? {
  if not part.is_prefix_of(field) { return none }
  (try @part_at(part)).own_default(field[part.size..])
}
