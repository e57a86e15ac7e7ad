// Converts between the contents that callers see and the ledger's entries.

part proofs/snapshots

import ./ledger { Content, Write }
import ./nesting
import ./paths { FieldPath }
import ./problems { Problem, check_comparable }
import ./shape { Shape }

// What a record or one of its parts has, by paths that start inside it. In one that you pass in,
// a field that's left out has its default, and a child needn't be listed if something in it is.
pub data Snapshot<V: Owned> { fields: List<(FieldPath, V)> = [], children: List<FieldPath> = [] }

// Checks a snapshot of a part, and returns an entry for every field and child that it implies.
pub fn expand<V: Equal + Copy + Owned>(
  snapshot: Snapshot<V>,
  part: FieldPath,
  shape: Shape<V>,
) -> List<Write<V>> fails Problem {
  claim if shape.describes(part) { succeeds == is_acceptable(snapshot, part, shape) }
  claim if succeeds and shape.is_valid() {
    nesting.is_part(shape, part, result) and nesting.fills(shape, part, result)
  }

  claim if succeeds and shape.is_valid() {
    every path: FieldPath {
      if part.is_prefix_of(path) {
        implies(snapshot, part, shape, path, ledger.written(result, path) else :absent)
      }
    }
  }

  claim if succeeds and shape.is_child(part) {
    any write in result { write.path == part }
  }

  // An empty snapshot gives a part's defaults.
  claim if snapshot.fields.is_empty() and snapshot.children.is_empty() and shape.describes(part) {
    succeeds and (shape.is_child(part) or are_defaults(shape, part, result))
  }

  listed = snapshot.children.map(child => part + child)
  for child in listed { shape.check_child(child) }

  // This step makes the proof of when a snapshot is accepted quicker.
  prove every i, child in snapshot.children {
    listed[i] == part + child and shape.is_child(listed[i])
  }

  var given = Map<FieldPath, V>()
  for done, (inner, value) in snapshot.fields {
    invariant is_keyed_by_path(snapshot.fields[..done], part, given)
    invariant are_acceptable(snapshot.fields[..done], part, shape)

    path = part + inner
    shape.check_field(path)
    check_comparable(path, value)
    if given.put(path, value) is not none { fail :duplicate(path) }
  }

  named = listed + given.keys()
  prove every path, _ in given { part.is_prefix_of(path) }
  prove every path in named { part.is_prefix_of(path) }
  owners = owners_of(part, named, shape)
  var writes = List<Write<V>>()
  for owner in owners {
    // The entries so far are just those of the owners that are done.
    invariant every write in writes {
      any from in owners { is_entry_of(shape, from, given, write) }
    }

    invariant every from in owners { _rest.has(from) or has_entries_of(shape, from, writes) }

    add_entries(edit writes, owner, given, shape)
  }

  prove if shape.is_valid() {
    nesting.is_part(shape, part, writes) and nesting.fills(shape, part, writes)
  } by {
    entries_make_a_part(shape, part, owners, given, writes)
  }

  prove if shape.is_valid() {
    every path: FieldPath {
      if part.is_prefix_of(path) {
        implies(snapshot, part, shape, path, ledger.written(writes, path) else :absent)
      }
    }
  } by {
    prove every child: FieldPath {
      if shape.is_child(child) and part.is_prefix_of(child) {
        owners.has(child) == mentions(snapshot, part, child)
      }
    }

    entries_are_implied(snapshot, shape, part, owners, given, writes)
  }

  prove if snapshot.fields.is_empty()
      and snapshot.children.is_empty()
      and not shape.is_child(part) {
    are_defaults(shape, part, writes)
  } by {
    prove given.is_empty() and every owner in owners { owner == part }
  }

  writes
}

// Returns a part, and each child inside it that's at or around one of some paths. An entry's owner
// is the innermost of those that it's in.
fn owners_of<V: Owned>(part: FieldPath, inside: [FieldPath], shape: Shape<V>) -> Set<FieldPath> {
  claim result.has(part)
  claim if every path in inside { part.is_prefix_of(path) } { are_owners(shape, part, result) }
  claim every child: FieldPath {
    if shape.is_child(child) and child.size > part.size {
      result.has(child) == any path in inside { child.is_prefix_of(path) }
    }
  }

  claim every owner in result {
    owner == part or (shape.is_child(owner) and not inside.is_empty())
  }

  var owners = Set<FieldPath>.of([part])
  for done, path in inside {
    invariant owners.has(part)
    invariant every owner: FieldPath {
      owner == part
        or owners.has(owner)
          == (owner.size > part.size
            and shape.is_child(owner)
            and any earlier in inside[..done] { owner.is_prefix_of(earlier) })
    }

    owners.extend(shape.children_along(path).filter(child => child.size > part.size))
  }

  owners
}

// Adds the entries of a part or a child, without those of the children inside it.
fn add_entries<V: Equal + Copy + Owned>(
  edit writes: List<Write<V>>,
  owner: FieldPath,
  given: Map<FieldPath, V>,
  shape: Shape<V>,
) fails Problem {
  claim succeeds == shape.describes(owner)
  claim (old writes).is_prefix_of(writes)
  claim every i in (old writes.size)..writes.size { is_entry_of(shape, owner, given, writes[i]) }
  claim if succeeds { has_entries_of(shape, owner, writes) }

  owner_shape = shape.at(owner)
  if owner_shape is :child(_) { writes.push(Write { path: owner, content: :child }) }
  for (path, default) in owner_shape.defaults(owner) {
    writes.push(Write { path, content: :value(given.get(path) else default) })
  }
}

// Makes a snapshot of a part from the entries inside it.
pub fn collect<V: Equal + Copy + Owned>(part: FieldPath, entries: [Write<V>]) -> Snapshot<V> {
  claim if every entry in entries { part.is_prefix_of(entry.path) } {
    every path: FieldPath {
      if part.is_prefix_of(path) { lists(result, part, path, entries) }
    }
  }

  var snapshot = Snapshot<V> {}
  for entry in entries {
    inner = entry.path[part.size..]
    match entry.content {
      :value(value) => snapshot.fields.push((inner, value))
      :child => if not inner.is_empty() { snapshot.children.push(inner) }
      :absent => {}
    }
  }

  snapshot
}

// The terms of the claims

// Whether a snapshot of a part lists only children and fields that are described.
pub spec fn is_acceptable<V: Equal + Copy + Owned>(
  snapshot: Snapshot<V>,
  part: FieldPath,
  shape: Shape<V>,
) -> Bool {
  (every child in snapshot.children { shape.is_child(part + child) })
    and are_acceptable(snapshot.fields, part, shape)
}

// Whether each field is described, has a value that can be compared, and is listed only once.
spec fn are_acceptable<V: Equal + Copy + Owned>(
  fields: [(FieldPath, V)],
  part: FieldPath,
  shape: Shape<V>,
) -> Bool {
  every i, field in fields {
    shape.is_field(part + field.0)
      and field.1 == field.1
      and every earlier in 0..i { fields[earlier].0 != field.0 }
  }
}

// Whether a path gets this content from a snapshot that a caller passed in for a part.
pub spec fn implies<V: Equal + Copy + Owned>(
  snapshot: Snapshot<V>,
  part: FieldPath,
  shape: Shape<V>,
  path: FieldPath,
  content: Content<V>,
) -> Bool {
  is_present = every child: FieldPath {
    if shape.is_child(child) and part.is_prefix_of(child) and child.is_prefix_of(path) {
      mentions(snapshot, part, child)
    }
  }

  match shape.part_at(path) {
    some(:child(_)) if is_present => content is :child
    some(:field(default)) if is_present => (every field in snapshot.fields {
      if part + field.0 == path { content == :value(field.1) }
    }) and (content == :value(default) or any field in snapshot.fields { part + field.0 == path })
    else => content is :absent
  }
}

// Whether a child is the snapshot's own, or is at or around something that it lists.
spec fn mentions<V: Owned>(snapshot: Snapshot<V>, part: FieldPath, child: FieldPath) -> Bool {
  child == part
    or (any inner in snapshot.children { child.is_prefix_of(part + inner) })
    or any field in snapshot.fields { child.is_prefix_of(part + field.0) }
}

// Whether a Map has just these fields of a part, by their whole paths.
spec fn is_keyed_by_path<V: Equal + Copy + Owned>(
  fields: [(FieldPath, V)],
  part: FieldPath,
  given: Map<FieldPath, V>,
) -> Bool {
  (every field in fields { given.get(part + field.0) == some(field.1) })
    and every path, _ in given {
      any field in fields { path == part + field.0 }
    }
}

// Whether a snapshot of a part gives a path this content, and no other. It doesn't list a child
// whose snapshot it is.
pub spec fn says<V: Equal + Copy + Owned>(
  snapshot: Snapshot<V>,
  part: FieldPath,
  path: FieldPath,
  content: Content<V>,
) -> Bool {
  inner = path[part.size..]
  snapshot.children.has(inner) == (content is :child and path != part)
    and (every field in snapshot.fields {
      if field.0 == inner { content == :value(field.1) }
    })
    and if content is :value(_) {
      any field in snapshot.fields { field.0 == inner }
    }
}

// Whether a snapshot lists for a path just what some entries have for it.
pub spec fn lists<V: Equal + Copy + Owned>(
  snapshot: Snapshot<V>,
  part: FieldPath,
  path: FieldPath,
  entries: [Write<V>],
) -> Bool {
  inner = path[part.size..]
  snapshot.children.has(inner)
      == (path != part and any entry in entries { entry.path == path and entry.content is :child })
    and (every field in snapshot.fields {
      if field.0 == inner {
        any entry in entries { entry.path == path and entry.content == :value(field.1) }
      }
    })
    and every entry in entries {
      if entry.path == path and entry.content is :value(_) {
        any field in snapshot.fields { field.0 == inner }
      }
    }
}

// Whether an entry belongs to an owner, and has the value that was given or else its default.
spec fn is_entry_of<V: Equal + Copy + Owned>(
  shape: Shape<V>,
  owner: FieldPath,
  given: Map<FieldPath, V>,
  write: Write<V>,
) -> Bool {
  match write.content {
    :absent => false
    :child => write.path == owner and shape.is_child(owner)
    :value(value) => shape.default_within(owner, write.path) is some(default)
      and value == (given.get(write.path) else default)
  }
}

// What a path has in a part that has only its defaults.
pub spec fn fresh<V: Equal + Copy + Owned>(
  shape: Shape<V>,
  part: FieldPath,
  path: FieldPath,
) -> Content<V> {
  if shape.default_within(part, path) is some(default) { :value(default) } else { :absent }
}

pub spec fn are_defaults<V: Equal + Copy + Owned>(
  shape: Shape<V>,
  part: FieldPath,
  writes: [Write<V>],
) -> Bool {
  every path: FieldPath {
    (ledger.written(writes, path) else :absent) == fresh(shape, part, path)
  }
}

spec fn has_entries_of<V: Equal + Copy + Owned>(
  shape: Shape<V>,
  owner: FieldPath,
  writes: [Write<V>],
) -> Bool {
  every path: FieldPath {
    if (path == owner and shape.is_child(owner)) or shape.default_within(owner, path) is not none {
      any write in writes { write.path == path }
    }
  }
}

// Whether these are a part and some paths inside it, with every child in between.
spec fn are_owners<V: Owned>(shape: Shape<V>, part: FieldPath, owners: Set<FieldPath>) -> Bool {
  owners.has(part) and every owner in owners {
    part.is_prefix_of(owner) and every outer: FieldPath {
      if shape.is_child(outer) and part.is_prefix_of(outer) and outer.is_prefix_of(owner) {
        owners.has(outer)
      }
    }
  }
}
