// The children that a refresh found deleted, and that I still have. Reverting inside one goes by
// what it held when it was last confirmed.

import sorted { SortedMap }
import ./ledger { Ledger, paths_within }
import ./paths { FieldPath }

// Each child's contents include the children that were deleted along with it. One that was deleted
// earlier isn't among them, and keeps its own.
pub type Deletions<V: Equal + Copy + Owned> { children: SortedMap<FieldPath, Ledger<V>> }

pub fn Deletions.new() -> Deletions<V> { Deletions { children: SortedMap.new() } }

// Returns the innermost deleted child that a part is strictly inside.
pub fn Deletions.child_around(self, part: FieldPath) -> FieldPath? {
  if @children.is_empty() { return none }
  for size in reverse 0..part.size {
    outer: FieldPath = part[..size]
    if @children.has(outer) { return outer }
  }

  none
}

// Returns the ledger whose saved entries a part is reverted to.
pub fn Deletions.baseline(self, ledger: Ledger<V>, part: FieldPath) -> read Ledger<V> {
  child = @child_around(part) else return ledger
  @children.get(child) else panic("that child was just found")
}

// Takes in a refresh. A child that it leaves as my own addition was deleted, if reverting it would
// have restored it until now. That covers one that stays deleted when the child around it is back.
pub fn Deletions.note_refresh(edit self, before: Ledger<V>, after: Ledger<V>) {
  for child in after.dirty_within([]) {
    if not after.is_added(child) or after.change_around(child) != child { continue }
    baseline = @baseline(before, child)
    if baseline.saved(child) is :child {
      contents = Ledger.new(baseline.saved_within(child))
      _ = @children.put(child, contents)
    }
  }

  @update(after, [])
}

// Forgets each child in a part that's saved again or has left my record. Call it whenever that may
// have happened.
pub fn Deletions.update(edit self, ledger: Ledger<V>, part: FieldPath) {
  if @children.is_empty() { return }
  ended = paths_within(@children, part).filter(child => not ledger.is_added(child))
  for child in ended { _ = @children.remove(child) }
}
