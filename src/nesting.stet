// What keeps the ledger's flat entries a nested record. Only claims use this.

part proofs/nesting

import ./answers { Answer }
import ./ledger { Content, Ledger, Write }
import ./paths { FieldPath }
import ./saves { Change, Flight, Save }
import ./shape { Shape }

// Whether a path may have this content.
pub spec fn fits<V: Equal + Copy + Owned>(
  shape: Shape<V>,
  path: FieldPath,
  content: Content<V>,
) -> Bool {
  match content {
    :absent => true
    :child => shape.is_child(path)
    :value(_) => shape.is_field(path)
  }
}

// Whether each field of a part has a value, unless a child on the way from that part is missing.
pub spec fn is_complete<V: Equal + Copy + Owned>(
  shape: Shape<V>,
  part: FieldPath,
  content_at: fn(FieldPath) -> Content<V>,
) -> Bool {
  every field: FieldPath {
    if shape.is_field(field) and part.is_prefix_of(field) and content_at(field) is :absent {
      any child: FieldPath {
        shape.is_child(child)
          and part.is_prefix_of(child)
          and child.is_prefix_of(field)
          and content_at(child) is :absent
      }
    }
  }
}

// Whether no field is missing, each entry fits the shape, and none is inside a child that doesn't
// exist.
pub spec fn is_record<V: Equal + Copy + Owned>(
  shape: Shape<V>,
  content_at: fn(FieldPath) -> Content<V>,
) -> Bool {
  is_complete(shape, [], content_at)
    and (every path: FieldPath { fits(shape, path, content_at(path)) })
    and every outer: FieldPath {
      every inner: FieldPath {
        if shape.is_child(outer)
            and outer.is_prefix_of(inner)
            and content_at(inner) is not :absent {
          content_at(outer) is :child
        }
      }
    }
}

// The same, for the entries at or inside a part.
pub spec fn is_record_within<V: Equal + Copy + Owned>(
  shape: Shape<V>,
  part: FieldPath,
  content_at: fn(FieldPath) -> Content<V>,
) -> Bool {
  is_complete(shape, part, content_at)
    and (every path: FieldPath {
      if part.is_prefix_of(path) { fits(shape, path, content_at(path)) }
    })
    and every outer: FieldPath {
      every inner: FieldPath {
        if shape.is_child(outer)
            and part.is_prefix_of(outer)
            and outer.is_prefix_of(inner)
            and content_at(inner) is not :absent {
          content_at(outer) is :child
        }
      }
    }
}

// Whether some entries are all in a part, fit the shape, and include the children around them.
pub spec fn is_part<V: Equal + Copy + Owned>(
  shape: Shape<V>,
  part: FieldPath,
  writes: [Write<V>],
) -> Bool {
  (every write in writes {
    part.is_prefix_of(write.path)
      and write.content is not :absent
      and fits(shape, write.path, write.content)
  })
    and every write in writes {
      every outer: FieldPath {
        if shape.is_child(outer) and part.is_prefix_of(outer) and outer.is_prefix_of(write.path) {
          any other in writes { other.path == outer }
        }
      }
    }
}

// Whether a part would be a record, and the rest left alone, if these entries replaced it.
pub spec fn fills<V: Equal + Copy + Owned>(
  shape: Shape<V>,
  part: FieldPath,
  writes: [Write<V>],
) -> Bool {
  (every write in writes { part.is_prefix_of(write.path) })
    and is_record_within(shape, part, path => ledger.written(writes, path) else :absent)
}

// Whether what's shown and what's confirmed are both records, and so is what a save in flight
// has.
pub spec fn is_sound<V: Equal + Copy + Owned>(
  shape: Shape<V>,
  ledger: Ledger<V>,
  flight: Flight<V>?,
) -> Bool {
  opaque
  shape.is_valid()
    and shape is :group(_)
    and is_record(shape, path => ledger.current(path))
    and is_record(shape, path => ledger.saved(path))
    and is_whole(shape, ledger, path => ledger.is_in_doubt(path))
    and if flight is some(sending) { is_sound_flight(shape, ledger, sending) }
}

pub spec fn is_sound_flight<V: Equal + Copy + Owned>(
  shape: Shape<V>,
  ledger: Ledger<V>,
  flight: Flight<V>,
) -> Bool {
  is_record(shape, path => flight.began_with(ledger, path))
    and is_whole(shape, ledger, path => flight.sent.has(path))
    and every path: FieldPath {
      every other: FieldPath {
        if ledger.is_in_doubt(path)
            and flight.sent.has(other)
            and (path.is_prefix_of(other) or other.is_prefix_of(path)) {
          flight.sent.has(path)
        }
      }
    }
}

// Whether some paths are all fields and children, and each child comes with all that's saved in it.
pub spec fn is_whole<V: Equal + Copy + Owned>(
  shape: Shape<V>,
  ledger: Ledger<V>,
  has: fn(FieldPath) -> Bool,
) -> Bool {
  (every path: FieldPath {
    if has(path) { shape.is_field(path) or shape.is_child(path) }
  })
    and every outer: FieldPath {
      every inner: FieldPath {
        if has(outer) and outer.is_prefix_of(inner) and ledger.saved(inner) is not :absent {
          has(inner)
        }
      }
    }
}

// Whether every child that a part is strictly inside exists now.
pub spec fn is_reachable<V: Equal + Copy + Owned>(
  shape: Shape<V>,
  ledger: Ledger<V>,
  part: FieldPath,
) -> Bool {
  every outer: FieldPath {
    if shape.is_child(outer) and outer.is_prefix_of(part) and outer != part {
      ledger.current(outer) is :child
    }
  }
}
