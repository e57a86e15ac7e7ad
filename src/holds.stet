// The conflicts that refreshes have found, and the changes that they hold back from saves.

import sorted { SortedMap }
import ./ledger { Content, Ledger, has_within, paths_within }
import ./paths { FieldPath }

pub type Holds { conflicts: SortedMap<FieldPath, ()> }

pub fn Holds.new(conflicts: [FieldPath]) -> Holds {
  var by_path = SortedMap<FieldPath, ()>.new()
  for path in conflicts { _ = by_path.put(path, ()) }
  Holds { conflicts: by_path }
}

pub fn Holds.has_conflict(self, path: FieldPath) -> Bool { @conflicts.has(path) }

// Whether a path is at or inside a held change.
pub fn Holds.is_held<V: Equal + Copy + Owned>(self, ledger: Ledger<V>, path: FieldPath) -> Bool {
  not @conflicts.is_empty()
    and ledger.change_around(path) is some(change)
    and has_within(@conflicts, change)
}

// Returns the paths of the held changes, in order.
pub fn Holds.changes<V: Equal + Copy + Owned>(self, ledger: Ledger<V>) -> List<FieldPath> {
  paths.in_order(@conflicts.keys().filter_map(path => ledger.change_around(path)))
}

// Returns the unsaved entries that aren't held.
pub fn Holds.sendable<V: Equal + Copy + Owned>(
  self,
  ledger: Ledger<V>,
) -> Map<FieldPath, Content<V>> {
  var found = ledger.unsaved()
  if not @conflicts.is_empty() { found.retain((path, _) => not @is_held(ledger, path)) }
  found
}

pub fn Holds.has_sendable<V: Equal + Copy + Owned>(self, ledger: Ledger<V>) -> Bool {
  if @conflicts.is_empty() { return not ledger.is_all_saved() }
  not @sendable(ledger).is_empty()
}

// Ends each conflict in a part that's no longer dirty. Call it whenever that part has changed.
pub fn Holds.update<V: Equal + Copy + Owned>(edit self, ledger: Ledger<V>, part: FieldPath) {
  if @conflicts.is_empty() { return }
  for path in paths_within(@conflicts, part) {
    if not ledger.is_dirty(path) { _ = @conflicts.remove(path) }
  }
}

// Ends the conflicts of each change that a path is at, inside or around. Returns false if there
// were none.
pub fn Holds.free<V: Equal + Copy + Owned>(edit self, ledger: Ledger<V>, path: FieldPath) -> Bool {
  part = ledger.change_around(path) else path
  if not has_within(@conflicts, part) { return false }
  for conflict in paths_within(@conflicts, part) { _ = @conflicts.remove(conflict) }
  true
}
