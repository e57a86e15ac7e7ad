// What a record may hold: its fields, nested groups and keyed children.

import ./paths { FieldPath }
import ./problems { Problem, check_comparable }

// One named part of a record, as the programmer describes it.
pub type Part<V: Owned> =
  | field(Text, V)                 // A value, with its default.
  | group(Text, List<Part<V>>)     // Parts that are always there together.
  | children(Text, List<Part<V>>)  // Any number of children, which each have a key and these parts.

// A description that has been checked, and can be searched by name.
pub type Shape<V: Owned> =
  | field(V)
  | group(Map<Text, Shape<V>>)
  | children(Shape<V>)  // This always holds a `child`, which every key leads to.
  | child(Map<Text, Shape<V>>)

pub fn of<V: Equal + Copy + Owned>(parts: [Part<V>]) -> Shape<V> fails Problem {
  claim if succeeds { result.is_valid() and result is :group(_) }

  :group(by_name(parts, []))
}

fn by_name<V: Equal + Copy + Owned>(parts: [Part<V>], parent: [Text]) -> Map<Text, Shape<V>>
    fails Problem {
  claim if succeeds {
    every _, part in result { part is not :child(_) and part.is_valid() }
  }

  var shapes = Map<Text, Shape<V>>()
  for part in parts {
    name = match part {
      :field(name, _) | :group(name, _) | :children(name, _) => name
    }

    path = parent + [name]
    if shapes.has(name) { fail :duplicate(path) }
    shapes[name] = match part {
      :field(_, default) => {
        check_comparable(path, default)
        :field(default)
      }
      :group(_, inner) => :group(by_name(inner, path))
      :children(_, inner) => :children(:child(by_name(inner, path)))
    }
  }

  shapes
}

// Returns the shape of the part at a path, whether or not the children on the way exist.
pub fn Shape.at(self, path: [Text]) -> read Shape<V> fails Problem {
  claim succeeds == @describes(path)
  claim if succeeds { identical(@part_at(path), some(result)) }

  @find(path) else fail :not_described(path)
}

pub fn Shape.check_field(self, path: [Text]) fails Problem {
  if @at(path) is not :field(_) { fail :not_a_field(path) }
}

pub fn Shape.check_child(self, path: [Text]) fails Problem {
  if @at(path) is not :child(_) { fail :not_a_child(path) }
}

fn Shape.find(self, path: [Text]) -> read Shape<V>? {
  claim if result is some(found) {
    identical(@part_at(path), some(found))
  } else {
    @part_at(path) is none
  }

  [step, ..] = path else return self
  match self {
    :field(_) => none
    :group(parts) | :child(parts) => (try parts.get(step)).find(path[1..])
    :children(child) => child.find(path[1..])
  }
}

// Returns the fields that this part has before any child is added to it, with their defaults.
pub fn Shape.defaults<V: Copy + Owned>(self, path: [Text]) -> List<(FieldPath, V)> {
  claim every found in result {
    path.is_prefix_of(found.0) and identical(@own_default(found.0[path.size..]), some(found.1))
  }

  claim every field: FieldPath {
    if path.is_prefix_of(field) and @own_default(field[path.size..]) is not none {
      any found in result { found.0 == field }
    }
  }

  match self {
    :field(default) => [(path, default)]
    :children(_) => []
    :group(parts) | :child(parts) =>
      parts.map((name, part) => part.defaults(path + [name])).flatten()
  }
}

// Returns the children that have to exist for a path to exist, outermost first. A child's own path
// is one of them.
pub fn Shape.children_along(self, path: [Text]) -> List<FieldPath> {
  claim every child in result { child.is_prefix_of(path) and @is_child(child) }
  claim every child: FieldPath {
    if child.is_prefix_of(path) and @is_child(child) and not child.is_empty() { result.has(child) }
  }

  claim every later in 0..result.size {
    every earlier in 0..later { result[earlier].size < result[later].size }
  }

  var found = List<FieldPath>()
  for size in 1..=path.size {
    if @find(path[..size]) is some(:child(_)) { found.push(path[..size]) }
  }

  found
}

// The terms of the claims

// Whether each `children` holds a `child`, and nothing else does.
pub spec fn Shape.is_valid(self) -> Bool {
  match self {
    :field(_) => true
    :group(parts) | :child(parts) => every _, part in parts {
      part is not :child(_) and part.is_valid()
    }
    :children(child) => child is :child(_) and child.is_valid()
  }
}

pub spec fn Shape.part_at(self, path: [Text]) -> Shape<V>? {
  decreases path.size

  if path.is_empty() { return self }
  match self {
    :field(_) => none
    :group(parts) | :child(parts) => (try parts.get(path[0])).part_at(path[1..])
    :children(child) => child.part_at(path[1..])
  }
}

pub spec fn Shape.describes(self, path: [Text]) -> Bool { @part_at(path) is not none }
pub spec fn Shape.is_field(self, path: [Text]) -> Bool { @part_at(path) is some(:field(_)) }
pub spec fn Shape.is_child(self, path: [Text]) -> Bool { @part_at(path) is some(:child(_)) }

// The default of a field that's reached through groups alone.
pub spec fn Shape.own_default(self, path: [Text]) -> V? {
  decreases path.size

  match self {
    :field(default) => if path.is_empty() { default } else { none }
    :group(parts) | :child(parts) => (try parts.get(try path.first())).own_default(path[1..])
    :children(_) => none
  }
}

// The same, for a field at or inside the part at `part`.
pub spec fn Shape.default_within(self, part: [Text], field: [Text]) -> V? {
  if not part.is_prefix_of(field) { return none }
  (try @part_at(part)).own_default(field[part.size..])
}

// A path can be followed in two stages.
proof fn Shape.follows_in_stages(self, outer: [Text], inner: [Text]) {
  require outer.is_prefix_of(inner)
  decreases outer.size
  claim if @part_at(outer) is some(part) {
    identical(@part_at(inner), part.part_at(inner[outer.size..]))
  } else {
    @part_at(inner) is none
  }

  if outer.size > 0 {
    prove outer[0] == inner[0] and inner[1..][outer.size - 1..] == inner[outer.size..]
    match self {
      :field(_) => {}
      :group(parts) | :child(parts) => if parts.get(outer[0]) is some(next) {
        next.follows_in_stages(outer[1..], inner[1..])
      }
      :children(child) => child.follows_in_stages(outer[1..], inner[1..])
    }
  }
}

proof fn Shape.parts_are_valid(self, path: [Text]) {
  require @is_valid()
  decreases path.size
  claim if @part_at(path) is some(part) { part.is_valid() }

  if path.size > 0 {
    match self {
      :field(_) => {}
      :group(parts) | :child(parts) => if parts.get(path[0]) is some(next) {
        next.parts_are_valid(path[1..])
      }
      :children(child) => child.parts_are_valid(path[1..])
    }
  }
}

proof fn Shape.own_field_has_no_child_above(self, path: [Text], size: Int) {
  require @is_valid(), @own_default(path) is not none, 0 <= size <= path.size
  decreases path.size
  claim @is_field(path) and (size == 0 or not @is_child(path[..size]))

  if self is :group(parts) | :child(parts) and parts.get(path[0]) is some(next) {
    next.own_field_has_no_child_above(path[1..], max(size - 1, 0))
    prove size == 0 or (path[..size][1..] == path[1..][..size - 1] and path[..size][0] == path[0])
  }
}

pub proof fn Shape.nothing_is_inside_a_field(self, outer: [Text], inner: [Text]) {
  require outer.is_prefix_of(inner), @is_field(outer), @describes(inner)
  claim outer == inner

  @follows_in_stages(outer, inner)
}

// A field that a part has from the start isn't in any child inside that part.
pub proof fn Shape.default_has_no_child_above(self, part: [Text], field: [Text], outer: [Text]) {
  require @is_valid(), @default_within(part, field) is not none
  claim @is_field(field)
  claim if outer.is_prefix_of(field) and @is_child(outer) { outer.is_prefix_of(part) }

  @follows_in_stages(part, field)
  @parts_are_valid(part)
  if @part_at(part) is some(found) {
    found.own_field_has_no_child_above(field[part.size..], 0)
    if outer.is_prefix_of(field) and outer.size > part.size {
      @follows_in_stages(part, outer)
      found.own_field_has_no_child_above(field[part.size..], outer.size - part.size)
      prove field[part.size..][..outer.size - part.size] == outer[part.size..]
    }
  }
}
