// Paths, and the order in which they sort.

part proofs/paths

// The names and keys that lead from the top of a record to one of its parts, as in
// ["guests", "g1", "name"]. It's a list, so that a key can have any character.
pub type FieldPath = List<Text>

// Whether each path sorts before all the later ones, so that none is listed twice.
pub spec fn are_in_order(paths: [FieldPath]) -> Bool {
  every later in 0..paths.size {
    every earlier in 0..later { paths[earlier] < paths[later] }
  }
}

// Sorts some paths, and drops the repeats.
pub fn in_order(take paths: List<FieldPath>) -> List<FieldPath> {
  claim are_in_order(result)
  claim every path: FieldPath { result.has(path) == (old paths).has(path) }

  paths.sort()
  proof dedup_leaves_order(paths)
  paths.dedup()
  paths
}

// Returns the first path that sorts after all that's inside a part.
pub fn end_of(part: FieldPath) -> FieldPath {
  require not part.is_empty()
  claim every path: FieldPath { part.is_prefix_of(path) == (part <= path and path < result) }

  // No text sorts between a name and that name with a zero byte after it.
  end = part[..part.size - 1] + [part[part.size - 1] + "\0"]
  prove every path: FieldPath { part.is_prefix_of(path) == (part <= path and path < end) } by {
    inside_is_a_range(part, end, path)
  }

  end
}

// Returns the last item of each path that's directly inside a parent.
pub fn keys_under(parent: FieldPath, inside: [FieldPath]) -> List<Text> {
  spec is_listing = are_in_order(inside) and every path in inside { parent.is_prefix_of(path) }
  claim if is_listing {
    every child: FieldPath {
      if parent.is_prefix_of(child) and child.size == parent.size + 1 {
        result.has(child[parent.size]) == inside.has(child)
      }
    }
  }

  claim if is_listing {
    every i in 1..result.size { result[i - 1] < result[i] }
  }

  direct = inside.filter(path => path.size == parent.size + 1)

  prove if is_listing { are_in_order(direct) }

  direct.map(child => child[parent.size])
}
