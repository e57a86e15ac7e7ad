// Helpers for any sorted map whose keys are paths. All that's inside a part is next to it there.

import sorted { SortedMap }
import ./paths { FieldPath }

pub fn has_within<T>(map: SortedMap<FieldPath, T>, part: FieldPath) -> Bool {
  claim if map.is_valid() {
    result == any path: FieldPath { part.is_prefix_of(path) and map.has(path) }
  }

  within(map, part).any((_, _) => true)
}

pub fn paths_within<T>(map: SortedMap<FieldPath, T>, part: FieldPath) -> List<FieldPath> {
  claim if map.is_valid() {
    paths.are_in_order(result) and every path: FieldPath {
      result.has(path) == (part.is_prefix_of(path) and map.has(path))
    }
  }

  inside = within(map, part)
  spec entries = inside.entries()
  found = inside.map((path, _) => path)
  prove if map.is_valid() { found == entries.map(entry => entry.key) }
  prove if map.is_valid() {
    every later in 0..entries.size {
      every earlier in 0..later { sorted.lt(entries[earlier].key, entries[later].key) }
    }
  }

  found
}

// Returns the entries at or inside a part, in order.
pub fn within<T>(map: SortedMap<FieldPath, T>, part: FieldPath) -> sorted.Iter<FieldPath, T> {
  claim if map.is_valid() {
    result.is_valid() and not result.is_reversed() and sorted.is_ascending(result.entries())
  }

  claim if map.is_valid() {
    every entry in result.entries() {
      part.is_prefix_of(entry.key) and identical(map.value_of(entry.key), some(entry.value))
    }
  }

  claim every path: FieldPath {
    if map.is_valid() and part.is_prefix_of(path) and map.has(path) {
      any entry in result.entries() { entry.key == path }
    }
  }

  inside = if part.is_empty() {
    map.iter()
  } else {
    map.iter().at_least(part).less_than(paths.end_of(part))
  }

  prove if map.is_valid() { sorted.is_ascending(inside.entries()) } by {
    inside.is_ascending_when_valid()
  }

  inside
}

pub fn remove_all(edit map: SortedMap<FieldPath, ()>, unwanted: [FieldPath]) {
  claim if (old map).is_valid() {
    map.is_valid() and every path: FieldPath {
      map.has(path) == ((old map).has(path) and not unwanted.has(path))
    }
  }

  for done, path in unwanted {
    invariant if (old map).is_valid() {
      map.is_valid() and every other: FieldPath {
        map.has(other) == ((old map).has(other) and not unwanted[..done].has(other))
      }
    }

    _ = map.remove(path)
  }
}
