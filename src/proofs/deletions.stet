part of deletions

// What a part is reverted to is a record, as far out as the deleted child around it.
pub proof fn Deletions.baseline_is_whole(
  self,
  shape: Shape<V>,
  ledger: Ledger<V>,
  part: FieldPath,
) {
  require @is_sound(shape, ledger), nesting.is_record(shape, path => ledger.saved(path))
  claim nesting.is_record_within(
    shape,
    @child_around(part) else [],
    path => @last_saved(ledger, part, path),
  )
  claim if @child_around(part) is some(child) {
    shape.is_child(child) and ledger.is_added(child) and @last_saved(ledger, part, child) is :child
  }

  if @child_around(part) is some(child) { prove @is_whole(shape, child) }
}

// Forgetting the children that are no longer my own additions leaves the rest sound.
pub proof fn Deletions.updating_is_sound(
  self,
  earlier: Deletions<V>,
  shape: Shape<V>,
  before: Ledger<V>,
  after: Ledger<V>,
  part: FieldPath,
) {
  require earlier.is_sound(shape, before), @is_left_of(earlier, after, part)
  require every path: FieldPath {
    part.is_prefix_of(path) or after.is_added(path) == before.is_added(path)
  }

  claim @is_sound(shape, after)

  prove every child: FieldPath {
    if @has(child) { @is_whole(shape, child) }
  } by {
    @same_contents_are_whole(earlier, shape, child)
  }
}

proof fn Deletions.same_contents_are_whole(
  self,
  earlier: Deletions<V>,
  shape: Shape<V>,
  child: FieldPath,
) {
  require earlier.is_whole(shape, child)
  require every path: FieldPath {
    if child.is_prefix_of(path) { @kept(child, path) == earlier.kept(child, path) }
  }

  claim @is_whole(shape, child)
}

pub proof fn Deletions.refreshing_is_sound(
  self,
  earlier: Deletions<V>,
  shape: Shape<V>,
  before: Ledger<V>,
  after: Ledger<V>,
) {
  require earlier.is_sound(shape, before), @has_noted_refresh(earlier, before, after)
  require nesting.is_record(shape, path => before.saved(path))
  claim @is_sound(shape, after)

  unfold @has_noted_refresh(earlier, before, after)
  prove every child: FieldPath {
    if @has(child) { @is_whole(shape, child) }
  } by {
    if earlier.has(child) {
      @same_contents_are_whole(earlier, shape, child)
    } else {
      @found_child_is_whole(earlier, shape, before, child)
    }
  }
}

proof fn Deletions.found_child_is_whole(
  self,
  earlier: Deletions<V>,
  shape: Shape<V>,
  before: Ledger<V>,
  child: FieldPath,
) {
  require earlier.is_sound(shape, before), nesting.is_record(shape, path => before.saved(path))
  require not earlier.has(child), @has_inherited(earlier, before, child)
  require earlier.last_saved(before, child, child) is :child
  claim @is_whole(shape, child)

  earlier.baseline_is_whole(shape, before, child)
}
