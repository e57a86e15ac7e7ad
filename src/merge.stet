// Takes in the server's version of a record, and keeps my unsaved work on top of it.

part proofs/merge

import ./holds { Holds }
import ./ledger { Content, Ledger }
import ./nesting
import ./paths { FieldPath }
import ./shape { Shape }

// Returns `theirs`, which has just been loaded, with edits for all of `mine` that has to stay.
pub fn merged<V: Equal + Copy + Owned>(mine: Ledger<V>, take theirs: Ledger<V>) -> Ledger<V> {
  claim is_merge(mine, old theirs, result)

  kept = kept_paths(mine, theirs)
  for done, path in kept {
    invariant every other: FieldPath { theirs.saved(other) == (old theirs).saved(other) }
    invariant every other: FieldPath {
      theirs.current(other)
        == if kept[..done].has(other) { mine.current(other) } else { (old theirs).current(other) }
    }

    _ = theirs.write(path, mine.current(path))
  }

  theirs
}

// Returns the paths that a refresh left dirty, and that were in conflict already or that someone
// else has changed.
pub fn conflicts<V: Equal + Copy + Owned>(
  before: Ledger<V>,
  earlier: Holds,
  after: Ledger<V>,
) -> List<FieldPath> {
  claim every path: FieldPath {
    result.has(path)
      == (after.is_dirty(path)
        and (earlier.has_conflict(path) or is_from_someone_else(before, path, after.saved(path))))
  }

  after.dirty_within([]).filter(path => {
    theirs = after.saved(path)
    earlier.has_conflict(path)
      or (theirs != before.saved(path) and not before.may_have_stored(path, theirs))
  })
}

// Returns the paths that stay as I have them.
fn kept_paths<V: Equal + Copy + Owned>(mine: Ledger<V>, theirs: Ledger<V>) -> List<FieldPath> {
  claim every path in result { stays_mine(mine, theirs, path) }
  claim every path: FieldPath {
    if stays_mine(mine, theirs, path) {
      result.has(path) or mine.current(path) == theirs.current(path)
    }
  }

  unsaved = mine.unsaved().keys()
  prove every path: FieldPath { unsaved.has(path) == mine.needs_saving(path) }

  children = unshared_children(mine, theirs, unsaved)
  var kept = unsaved
  for child in children {
    invariant every path: FieldPath {
      kept.has(path)
        == (mine.needs_saving(path)
          or ((mine.current(path) is not :absent or theirs.current(path) is not :absent)
            and any outer in children { not _rest.has(outer) and outer.is_prefix_of(path) }))
    }

    kept.append(mine.present_within(child))
    kept.append(theirs.present_within(child))
  }

  kept
}

// Returns a Set, so that a child is searched only once, however many edits it has.
fn unshared_children<V: Equal + Copy + Owned>(
  mine: Ledger<V>,
  theirs: Ledger<V>,
  inside: [FieldPath],
) -> Set<FieldPath> {
  claim every child in result {
    is_unshared(mine, theirs, child) and any path in inside { child.is_prefix_of(path) }
  }

  claim every path in inside {
    every child: FieldPath {
      if child.is_prefix_of(path) and is_unshared(mine, theirs, child) {
        any outer in result { outer.is_prefix_of(child) }
      }
    }
  }

  var found = Set<FieldPath>()
  for done, path in inside {
    invariant every child in found {
      is_unshared(mine, theirs, child) and any inner in inside { child.is_prefix_of(inner) }
    }

    invariant every inner in inside[..done] {
      every child: FieldPath {
        if child.is_prefix_of(inner) and is_unshared(mine, theirs, child) {
          any outer in found { outer.is_prefix_of(child) }
        }
      }
    }

    if unshared_child(mine, theirs, path) is some(child) { found.add(child) }
  }

  found
}

// Returns the outermost child at or around a path that only one of us has.
fn unshared_child<V: Equal + Copy + Owned>(
  mine: Ledger<V>,
  theirs: Ledger<V>,
  path: FieldPath,
) -> FieldPath? {
  claim if result is some(child) {
    child.is_prefix_of(path) and is_unshared(mine, theirs, child)
  }

  claim every other: FieldPath {
    if other.is_prefix_of(path) and is_unshared(mine, theirs, other) {
      result is some(child) and child.is_prefix_of(other)
    }
  }

  for size in 0..path.size + 1 {
    invariant every other: FieldPath {
      if other.is_prefix_of(path) and other.size < size { not is_unshared(mine, theirs, other) }
    }

    outer: FieldPath = path[..size]
    if (mine.current(outer) is :child) != (theirs.saved(outer) is :child) { return outer }
  }

  none
}

// The terms of the claims

// Whether a path is a child that only one of us has.
pub spec fn is_unshared<V: Equal + Copy + Owned>(
  mine: Ledger<V>,
  theirs: Ledger<V>,
  path: FieldPath,
) -> Bool {
  (mine.current(path) is :child) != (theirs.saved(path) is :child)
}

// Whether a path is unsaved, or shares a child that only one of us has with one that is.
pub spec fn stays_mine<V: Equal + Copy + Owned>(
  mine: Ledger<V>,
  theirs: Ledger<V>,
  path: FieldPath,
) -> Bool {
  opaque
  mine.needs_saving(path) or any child: FieldPath {
    child.is_prefix_of(path)
      and is_unshared(mine, theirs, child)
      and any inner: FieldPath { child.is_prefix_of(inner) and mine.needs_saving(inner) }
  }
}

pub spec fn is_merge<V: Equal + Copy + Owned>(
  mine: Ledger<V>,
  theirs: Ledger<V>,
  after: Ledger<V>,
) -> Bool {
  every path: FieldPath {
    after.saved(path) == theirs.saved(path)
      and after.is_in_doubt(path) == theirs.is_in_doubt(path)
      and after.current(path)
        == if stays_mine(mine, theirs, path) { mine.current(path) } else { theirs.current(path) }
  }
}

pub spec fn is_from_someone_else<V: Equal + Copy + Owned>(
  mine: Ledger<V>,
  path: FieldPath,
  version: Content<V>,
) -> Bool {
  not (version == mine.saved(path) or mine.may_have_stored(path, version))
}
