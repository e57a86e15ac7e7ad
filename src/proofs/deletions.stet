part of deletions

// What a part is reverted to is a record, as far out as the deleted child around it.
pub proof fn Deletions.baseline_is_whole(
  self,
  shape: Shape<V>,
  ledger: Ledger<V>,
  part: FieldPath,
) {
  require @is_sound(shape, ledger), nesting.is_record(shape, path => ledger.saved(path))
  claim nesting.is_record_within(
    shape,
    @child_around(part) else [],
    path => @baseline_spec(ledger, part, path),
  )
  claim if @child_around(part) is some(child) {
    shape.is_child(child)
      and ledger.is_added(child)
      and @baseline_spec(ledger, part, child) is :child
  }

  if @child_around(part) is some(child) { prove @is_whole(shape, child) }
}

// Forgetting the children that are no longer my own additions leaves the rest sound.
proof fn Deletions.updating_is_sound(
  self,
  earlier: Deletions<V>,
  shape: Shape<V>,
  before: Ledger<V>,
  after: Ledger<V>,
  part: FieldPath,
) {
  require earlier.is_sound(shape, before), @is_left_of(earlier, after, part)
  require has_same_additions_outside(before, after, part)
  claim @is_sound(shape, after)

  prove every child: FieldPath {
    if @has(child) { @is_whole(shape, child) }
  } by {
    @same_contents_are_whole(earlier, shape, child)
  }
}

proof fn Deletions.same_contents_are_whole(
  self,
  earlier: Deletions<V>,
  shape: Shape<V>,
  child: FieldPath,
) {
  require earlier.is_whole(shape, child)
  require every path: FieldPath {
    if child.is_prefix_of(path) { @kept(child, path) == earlier.kept(child, path) }
  }

  claim @is_whole(shape, child)
}

pub proof fn Deletions.refreshing_is_sound(
  self,
  earlier: Deletions<V>,
  shape: Shape<V>,
  before: Ledger<V>,
  after: Ledger<V>,
) {
  require earlier.is_sound(shape, before), @has_noted_refresh(earlier, before, after)
  require nesting.is_record(shape, path => before.saved(path))
  claim @is_sound(shape, after)

  prove every child: FieldPath {
    if @has(child) { @is_whole(shape, child) }
  } by {
    if earlier.has(child) {
      @same_contents_are_whole(earlier, shape, child)
    } else {
      @found_child_is_whole(earlier, shape, before, child)
    }
  }
}

proof fn Deletions.found_child_is_whole(
  self,
  earlier: Deletions<V>,
  shape: Shape<V>,
  before: Ledger<V>,
  child: FieldPath,
) {
  require earlier.is_sound(shape, before), nesting.is_record(shape, path => before.saved(path))
  require not earlier.has(child), @has_inherited(earlier, before, child)
  require earlier.baseline_spec(before, child, child) is :child
  claim @is_whole(shape, child)

  earlier.baseline_is_whole(shape, before, child)
}

// Forgetting other children doesn't change what a path is reverted to.
pub proof fn Deletions.updating_keeps_values(
  self,
  earlier: Deletions<V>,
  shape: Shape<V>,
  before: Ledger<V>,
  after: Ledger<V>,
  part: FieldPath,
  path: FieldPath,
) {
  require earlier.is_sound(shape, before), @is_left_of(earlier, after, part)
  require after.saved(path) == before.saved(path)
  require every child: FieldPath {
    if child.is_prefix_of(path) and before.is_added(child) { after.is_added(child) }
  }

  claim @baseline_spec(after, path, path) == earlier.baseline_spec(before, path, path)

  prove @child_around(path) == earlier.child_around(path)
}

// A field keeps its own deleted child, or else the change around it inherits its value.
pub proof fn Deletions.refreshing_keeps_values(
  self,
  earlier: Deletions<V>,
  shape: Shape<V>,
  before: Ledger<V>,
  after: Ledger<V>,
  field: FieldPath,
) {
  require earlier.is_sound(shape, before), @has_noted_refresh(earlier, before, after)
  require nesting.is_sound(shape, before, none), nesting.is_sound(shape, after, none)
  require every path: FieldPath { not after.is_in_doubt(path) }
  require after.current(field) is :value(_), after.saved(field) is :absent
  require earlier.baseline_spec(before, field, field) is :value(_)
  claim @baseline_spec(after, field, field) == earlier.baseline_spec(before, field, field)

  change = after.change_around(field) else field
  nesting.unsaved_field_is_in_an_addition(shape, after, change, field)
  if earlier.child_around(field) is some(child) and after.is_added(child) {
    prove @child_around(field) == child
  } else {
    prove earlier.child_around(change) == earlier.child_around(field)
        and not earlier.has(change) by {
      earlier.baseline_is_whole(shape, before, field)
    }

    prove earlier.is_found(before, after, change)
    prove @child_around(field) == change
  }
}
