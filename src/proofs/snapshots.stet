part of snapshots

proof fn entries_make_a_part<V: Equal + Copy + Owned>(
  shape: Shape<V>,
  part: FieldPath,
  owners: Set<FieldPath>,
  given: Map<FieldPath, V>,
  writes: [Write<V>],
) {
  require shape.is_valid(), are_owners(shape, part, owners)
  require every write in writes {
    any from in owners { is_entry_of(shape, from, given, write) }
  }

  require every from in owners { has_entries_of(shape, from, writes) }
  claim nesting.is_part(shape, part, writes)
  claim nesting.fills(shape, part, writes)

  prove every field: FieldPath {
    if shape.is_field(field)
        and part.is_prefix_of(field)
        and owners.has(shape.owner_of(part, field)) {
      ledger.written(writes, field) is not none
    }
  }

  prove every write in writes {
    part.is_prefix_of(write.path)
      and write.content is not :absent
      and nesting.fits(shape, write.path, write.content)
  } by {
    if owners.keys().first_where(from => is_entry_of(shape, from, given, write)) is some(from) {
      if write.content is not :child { shape.default_has_no_child_above(from, write.path, from) }
    }
  }

  prove every write in writes {
    every outer: FieldPath {
      if shape.is_child(outer) and part.is_prefix_of(outer) and outer.is_prefix_of(write.path) {
        owners.has(outer)
      }
    }
  } by {
    if owners.keys().first_where(from => is_entry_of(shape, from, given, write)) is some(from) {
      if write.content is not :child { shape.default_has_no_child_above(from, write.path, outer) }
    }
  }
}

proof fn entries_are_implied<V: Equal + Copy + Owned>(
  snapshot: Snapshot<V>,
  shape: Shape<V>,
  part: FieldPath,
  owners: Set<FieldPath>,
  given: Map<FieldPath, V>,
  writes: [Write<V>],
) {
  require shape.is_valid(), are_owners(shape, part, owners), nesting.is_part(shape, part, writes)
  require is_keyed_by_path(snapshot.fields, part, given)
  require every child: FieldPath {
    if shape.is_child(child) and part.is_prefix_of(child) {
      owners.has(child) == mentions(snapshot, part, child)
    }
  }

  require every write in writes {
    any from in owners { is_entry_of(shape, from, given, write) }
  }

  require every from in owners { has_entries_of(shape, from, writes) }
  claim every path: FieldPath {
    if part.is_prefix_of(path) {
      implies(snapshot, part, shape, path, ledger.written(writes, path) else :absent)
    }
  } by {
    if shape.is_field(path) {
      owner = shape.owner_of(part, path)
      prove every from: FieldPath {
        if shape.default_within(from, path) is some(default) {
          identical(shape.part_at(path), some(:field(default)))
        }
      } by {
        shape.default_is_the_fields(from, path)
      }
    }
  }
}
