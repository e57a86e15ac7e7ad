// What keeps the ledger's flat entries a nested record. Only claims use this.

import ./ledger { Content, Write }
import ./paths { FieldPath }
import ./shape { Shape }

// Whether a path may hold this content.
pub spec fn fits<V: Equal + Copy + Owned>(
  shape: Shape<V>,
  path: FieldPath,
  content: Content<V>,
) -> Bool {
  match content {
    :absent => true
    :child => shape.is_child(path)
    :value(_) => shape.is_field(path)
  }
}

// Whether each entry fits the shape, and none is inside a child that doesn't exist.
pub spec fn is_record<V: Equal + Copy + Owned>(
  shape: Shape<V>,
  content_at: fn(FieldPath) -> Content<V>,
) -> Bool {
  (every path: FieldPath { fits(shape, path, content_at(path)) }) and every outer: FieldPath {
    every inner: FieldPath {
      if shape.is_child(outer) and outer.is_prefix_of(inner) and content_at(inner) is not :absent {
        content_at(outer) is :child
      }
    }
  }
}

// The same, for some entries that are to be all that a part holds.
pub spec fn is_part<V: Equal + Copy + Owned>(
  shape: Shape<V>,
  part: FieldPath,
  writes: [Write<V>],
) -> Bool {
  (every write in writes {
    part.is_prefix_of(write.path)
      and write.content is not :absent
      and fits(shape, write.path, write.content)
  })
    and every write in writes {
      every outer: FieldPath {
        if shape.is_child(outer) and part.is_prefix_of(outer) and outer.is_prefix_of(write.path) {
          any other in writes { other.path == outer }
        }
      }
    }
}
