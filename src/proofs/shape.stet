part of shape

// A path can be followed in two stages.
pub proof fn Shape.follows_in_stages(self, outer: [Text], inner: [Text]) {
  require outer.is_prefix_of(inner)
  decreases outer.size
  claim if @part_at(outer) is some(part) {
    identical(@part_at(inner), part.part_at(inner[outer.size..]))
  } else {
    @part_at(inner) is none
  }

  if outer.size > 0 {
    match self {
      :field(_) => {}
      :group(parts) | :child(parts) => if parts.get(outer[0]) is some(next) {
        next.follows_in_stages(outer[1..], inner[1..])
      }
      :children(child) => child.follows_in_stages(outer[1..], inner[1..])
    }
  }
}

proof fn Shape.parts_are_valid(self, path: [Text]) {
  require @is_valid()
  decreases path.size
  claim if @part_at(path) is some(part) { part.is_valid() }

  if path.size > 0 {
    match self {
      :field(_) => {}
      :group(parts) | :child(parts) => if parts.get(path[0]) is some(next) {
        next.parts_are_valid(path[1..])
      }
      :children(child) => child.parts_are_valid(path[1..])
    }
  }
}

proof fn Shape.own_field_has_no_child_above(self, path: [Text], size: Int) {
  require @is_valid(), @own_default(path) is not none, 0 <= size <= path.size
  decreases path.size
  claim @is_field(path) and (size == 0 or not @is_child(path[..size]))

  if self is :group(parts) | :child(parts) and parts.get(path[0]) is some(next) {
    next.own_field_has_no_child_above(path[1..], max(size - 1, 0))
  }
}

pub proof fn Shape.nothing_is_inside_a_field(self, outer: [Text], inner: [Text]) {
  require outer.is_prefix_of(inner), @is_field(outer), @describes(inner)
  claim outer == inner

  @follows_in_stages(outer, inner)
}

// A field that a part has from the start isn't in any child inside that part.
pub proof fn Shape.default_has_no_child_above(self, part: [Text], field: [Text], outer: [Text]) {
  require @is_valid(), @default_within(part, field) is not none
  claim @is_field(field)
  claim if outer.is_prefix_of(field) and @is_child(outer) { outer.is_prefix_of(part) }

  @parts_are_valid(part)
  if @part_at(part) is some(found) {
    found.own_field_has_no_child_above(field[part.size..], 0)
    if outer.is_prefix_of(field) and outer.size > part.size {
      @follows_in_stages(part, outer)
      found.own_field_has_no_child_above(field[part.size..], outer.size - part.size)
    }
  }
}

proof fn Shape.own_default_is_the_fields(self, path: [Text]) {
  decreases path.size
  claim if @own_default(path) is some(default) { identical(@part_at(path), some(:field(default))) }

  if self is :group(parts) | :child(parts) and path.size > 0 and parts.get(path[0]) is some(next) {
    next.own_default_is_the_fields(path[1..])
  }
}

// A field has the same default, whichever part it's reached from.
pub proof fn Shape.default_is_the_fields(self, part: [Text], field: [Text]) {
  claim if @default_within(part, field) is some(default) {
    identical(@part_at(field), some(:field(default)))
  }

  if part.is_prefix_of(field) and @part_at(part) is some(found) {
    @follows_in_stages(part, field)
    found.own_default_is_the_fields(field[part.size..])
  }
}

// Returns the innermost child around a field that's inside a part, or else that part.
pub spec fn Shape.owner_of(self, part: FieldPath, field: FieldPath) -> FieldPath {
  require @is_valid(), @is_field(field), part.is_prefix_of(field)
  decreases field.size - part.size
  claim part.is_prefix_of(result) and (result == part or @is_child(result))
  claim @default_within(result, field) is not none

  if part.size == field.size { return part }
  next = field[..part.size + 1]
  proof @follows_in_stages(part, field)
  proof @follows_in_stages(part, next)
  proof @follows_in_stages(next, field)
  proof @parts_are_valid(part)
  inner = @owner_of(next, field)
  if @is_child(inner) { inner } else { part }
}
