part of ledger

// A search from the top finds the change around a path. `size` is how far it has got.
pub proof fn Ledger.is_in_a_change(self, path: FieldPath, size: Int) {
  require @needs_saving(path), 0 <= size <= path.size
  require every outer: FieldPath {
    if outer.is_prefix_of(path) and outer.size < size { not @needs_saving(outer) }
  }

  decreases path.size - size
  claim any change: FieldPath { change.is_prefix_of(path) and @is_change(change) }

  if not @needs_saving(path[..size]) { @is_in_a_change(path, size + 1) }
}
