// Takes in the server's version of a record, and keeps my unsaved work on top of it.

import ./holds { Holds }
import ./ledger { Ledger }
import ./paths { FieldPath }

// Returns `theirs`, which has just been loaded, with edits for all of `mine` that has to stay.
pub fn merged<V: Equal + Copy + Owned>(mine: Ledger<V>, take theirs: Ledger<V>) -> Ledger<V> {
  for path in kept_paths(mine, theirs) { _ = theirs.write(path, mine.current(path)) }
  theirs
}

// Returns the paths that a refresh left dirty, and that were in conflict already or that someone
// else has changed.
pub fn conflicts<V: Equal + Copy + Owned>(
  before: Ledger<V>,
  earlier: Holds,
  after: Ledger<V>,
) -> List<FieldPath> {
  after.dirty_within([]).filter(path => {
    theirs = after.saved(path)
    earlier.has_conflict(path)
      or (theirs != before.saved(path) and not before.may_have_stored(path, theirs))
  })
}

// Returns the paths that stay as I have them.
fn kept_paths<V: Equal + Copy + Owned>(mine: Ledger<V>, theirs: Ledger<V>) -> List<FieldPath> {
  var kept = mine.unsaved().keys()

  // A child is searched only once, however many edits it has.
  children = Set.of(kept.filter_map(path => unshared_child(mine, theirs, path)))
  for child in children {
    kept.append(mine.present_within(child))
    kept.append(theirs.present_within(child))
  }

  kept
}

// Returns the outermost child at or around a path that only one of us has.
fn unshared_child<V: Equal + Copy + Owned>(
  mine: Ledger<V>,
  theirs: Ledger<V>,
  path: FieldPath,
) -> FieldPath? {
  for size in 0..=path.size {
    outer: FieldPath = path[..size]
    if (mine.current(outer) is :child) != (theirs.current(outer) is :child) { return outer }
  }

  none
}
