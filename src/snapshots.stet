// Converts between the contents that callers see and the ledger's entries.

import ./ledger { Content, Write }
import ./paths { FieldPath }
import ./problems { Problem, check_comparable }
import ./shape { Shape }

// What a record or one of its parts holds, by paths that start inside it. In one that you pass in,
// a field that's left out has its default, and a child needn't be listed if something in it is.
pub data Snapshot<V: Owned> { fields: List<(FieldPath, V)> = [], children: List<FieldPath> = [] }

// Checks a snapshot of a part, and returns an entry for every field and child that it implies.
pub fn expand<V: Equal + Copy + Owned>(
  snapshot: Snapshot<V>,
  part: FieldPath,
  shape: Shape<V>,
) -> List<Write<V>> fails Problem {
  listed = snapshot.children.map(child => part + child)
  for child in listed { shape.check_child(child) }

  var given = Map<FieldPath, V>()
  for (inner, value) in snapshot.fields {
    path = part + inner
    shape.check_field(path)
    check_comparable(path, value)
    if given.put(path, value) is not none { fail :duplicate(path) }
  }

  var holders = Set<FieldPath>.of([part])
  for path in listed + given.keys() {
    holders.extend(shape.children_along(path).filter(child => child.size > part.size))
  }

  var writes = List<Write<V>>()
  for holder in holders {
    holder_shape = shape.at(holder)
    if holder_shape is :child(_) { writes.push(Write { path: holder, content: :child }) }
    for (path, default) in holder_shape.defaults(holder) {
      writes.push(Write { path, content: :value(given.get(path) else default) })
    }
  }

  writes
}

// Makes a snapshot of a part from the entries inside it.
pub fn collect<V: Copy + Owned>(part: FieldPath, entries: [Write<V>]) -> Snapshot<V> {
  var snapshot = Snapshot<V> {}
  for entry in entries {
    inner = entry.path[part.size..]
    match entry.content {
      :value(value) => snapshot.fields.push((inner, value))
      :child => if not inner.is_empty() { snapshot.children.push(inner) }
      :absent => {}
    }
  }

  snapshot
}
