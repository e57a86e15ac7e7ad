// The conflicts that refreshes have found, and the changes that they hold back from saves.

import sorted { SortedMap }
import ./ledger { Content, Ledger, has_within, paths_within }
import ./paths { FieldPath }

pub type Holds {
  conflicts: SortedMap<FieldPath, ()>,

  // The dirty changes that aren't held. Each edit asks whether there's one, and mustn't have to
  // search all that's held to find out. It's only kept up while there are conflicts.
  ready: SortedMap<FieldPath, ()>,
}

pub fn Holds.new<V: Equal + Copy + Owned>(ledger: Ledger<V>, conflicts: [FieldPath]) -> Holds {
  var by_path = SortedMap<FieldPath, ()>.new()
  for path in conflicts { _ = by_path.put(path, ()) }
  var holds = Holds { conflicts: by_path, ready: SortedMap.new() }
  holds.find_ready(ledger, [])
  holds
}

pub fn Holds.has_conflict(self, path: FieldPath) -> Bool { @conflicts.has(path) }

// Whether a path is at or inside a held change.
pub fn Holds.is_held<V: Equal + Copy + Owned>(self, ledger: Ledger<V>, path: FieldPath) -> Bool {
  not @conflicts.is_empty()
    and ledger.change_around(path) is some(change)
    and has_within(@conflicts, change)
}

// Returns the paths of the held changes, in order.
pub fn Holds.changes<V: Equal + Copy + Owned>(self, ledger: Ledger<V>) -> List<FieldPath> {
  paths.in_order(@conflicts.keys().filter_map(path => ledger.change_around(path)))
}

// Returns the unsaved entries that aren't held.
pub fn Holds.sendable<V: Equal + Copy + Owned>(
  self,
  ledger: Ledger<V>,
) -> Map<FieldPath, Content<V>> {
  var found = ledger.unsaved()
  if not @conflicts.is_empty() { found.retain((path, _) => not @is_held(ledger, path)) }
  found
}

pub fn Holds.has_sendable<V: Equal + Copy + Owned>(self, ledger: Ledger<V>) -> Bool {
  if @conflicts.is_empty() { return not ledger.is_all_saved() }
  not @ready.is_empty() or ledger.doubts_any(path => not @is_held(ledger, path))
}

// Ends each conflict in a part that's no longer dirty. Call it whenever that part has changed.
pub fn Holds.update<V: Equal + Copy + Owned>(edit self, ledger: Ledger<V>, part: FieldPath) {
  if @conflicts.is_empty() { return }
  for path in paths_within(@conflicts, part) {
    if not ledger.is_dirty(path) { _ = @conflicts.remove(path) }
  }

  @find_ready(ledger, part)
}

// Ends the conflicts of each change that a path is at, inside or around. Returns false if there
// were none.
pub fn Holds.free<V: Equal + Copy + Owned>(edit self, ledger: Ledger<V>, path: FieldPath) -> Bool {
  part = ledger.change_around(path) else path
  if not has_within(@conflicts, part) { return false }
  for conflict in paths_within(@conflicts, part) { _ = @conflicts.remove(conflict) }
  @find_ready(ledger, part)
  true
}

// Brings `ready` up to date for the changes at, inside or around a part.
fn Holds.find_ready<V: Equal + Copy + Owned>(edit self, ledger: Ledger<V>, part: FieldPath) {
  for path in paths_within(@ready, part) { _ = @ready.remove(path) }
  for path in ledger.dirty_within(part) { @review(ledger, path) }
  if ledger.change_around(part) is some(change) { @review(ledger, change) }
}

fn Holds.review<V: Equal + Copy + Owned>(edit self, ledger: Ledger<V>, path: FieldPath) {
  if ledger.is_dirty(path)
      and ledger.change_around(path) == path
      and not has_within(@conflicts, path) {
    _ = @ready.put(path, ())
  } else {
    _ = @ready.remove(path)
  }
}
