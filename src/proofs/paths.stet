part of paths

proof fn dedup_leaves_order(paths: [FieldPath]) {
  require every i in 1..paths.size { paths[i - 1] <= paths[i] }
  claim are_in_order(paths.deduped())

  if paths.size > 1 {
    dedup_leaves_order(paths[..paths.size - 1])
    kept = paths[..paths.size - 1].deduped()
    prove kept[kept.size - 1] <= paths[paths.size - 1]
    prove every i in 0..kept.size - 1 { kept[i] < paths[paths.size - 1] }
  }
}

proof fn inside_is_a_range(part: [Text], end: [Text], path: [Text]) {
  require part.size > 0, end.size == part.size, end[..end.size - 1] == part[..part.size - 1]
  require end[end.size - 1] == part[part.size - 1] + "\0"
  claim part.is_prefix_of(path) == (part <= path and path < end)

  if path.size > 0 {
    if part.size > 1 {
      inside_is_a_range(part[1..], end[1..], path[1..])
    } else {
      nothing_sorts_between(part[0].bytes, end[0].bytes, path[0].bytes)
    }
  }
}

proof fn nothing_sorts_between(name: [u8], next: [u8], other: [u8]) {
  require next == name + [0]
  claim (not other.less(name) and other.less(next)) == (other == name)

  if other.size > 0 and name.size > 0 and other[0] == name[0] {
    nothing_sorts_between(name[1..], next[1..], other[1..])
  }
}
