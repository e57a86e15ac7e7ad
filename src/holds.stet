// The conflicts that refreshes have found, and the changes that they hold back from saves.

part proofs/holds

import sorted { SortedMap }
import ./ledger { Content, Ledger }
import ./path_maps { has_within, paths_within, remove_all }
import ./paths { FieldPath }

pub type Holds {
  conflicts: SortedMap<FieldPath, ()>,

  // The dirty changes that aren't held. Each edit asks whether there's one, and mustn't have to
  // search all that's held to find out. It's only kept up while there are conflicts.
  ready: SortedMap<FieldPath, ()>,
}
  claim @conflicts.is_valid() and @ready.is_valid()

pub fn Holds.new<V: Equal + Copy + Owned>(ledger: Ledger<V>, conflicts: [FieldPath]) -> Holds {
  claim every path: FieldPath { result.has_conflict(path) == conflicts.has(path) }
  claim if every path in conflicts { ledger.is_dirty(path) } { result.matches(ledger) }

  var by_path = SortedMap<FieldPath, ()>.new()
  for done, path in conflicts {
    invariant by_path.is_valid()
    invariant every other: FieldPath { by_path.has(other) == conflicts[..done].has(other) }

    _ = by_path.put(path, ())
  }

  var holds = Holds { conflicts: by_path, ready: SortedMap.new() }
  holds.find_ready(ledger, [])
  holds
}

pub fn Holds.has_conflict(self, path: FieldPath) -> Bool { @conflicts.has(path) }

// Whether a path is at or inside a held change.
pub fn Holds.is_held<V: Equal + Copy + Owned>(self, ledger: Ledger<V>, path: FieldPath) -> Bool {
  claim result == @holds_back(ledger, path)

  not @conflicts.is_empty()
    and ledger.change_around(path) is some(change)
    and has_within(@conflicts, change)
}

// Returns the paths of the held changes, in order.
pub fn Holds.changes<V: Equal + Copy + Owned>(self, ledger: Ledger<V>) -> List<FieldPath> {
  claim paths.are_in_order(result)
  claim every path: FieldPath {
    result.has(path) == (ledger.is_change(path) and @has_conflict_within(path))
  }

  paths.in_order(@conflicts.keys().filter_map(path => ledger.change_around(path)))
}

// Returns the unsaved entries that aren't held.
pub fn Holds.sendable<V: Equal + Copy + Owned>(
  self,
  ledger: Ledger<V>,
) -> Map<FieldPath, Content<V>> {
  claim every path: FieldPath { result.has(path) == @can_send(ledger, path) }
  claim every path, content in result { content == ledger.current(path) }

  var found = ledger.unsaved()
  if not @conflicts.is_empty() { found.retain((path, _) => not @is_held(ledger, path)) }
  found
}

pub fn Holds.has_sendable<V: Equal + Copy + Owned>(self, ledger: Ledger<V>) -> Bool {
  claim if @matches(ledger) {
    result == any path: FieldPath { @can_send(ledger, path) }
  }

  proof @ready_shows_what_can_be_sent(ledger)
  if @conflicts.is_empty() { return not ledger.is_all_saved() }
  not @ready.is_empty() or ledger.doubts_any(path => not @is_held(ledger, path))
}

// Ends each conflict in a part that's no longer dirty. Call it whenever that part has changed.
pub fn Holds.update<V: Equal + Copy + Owned>(edit self, ledger: Ledger<V>, part: FieldPath) {
  claim if (old self).matches_outside(ledger, part) { @matches(ledger) }
  claim every path: FieldPath {
    @has_conflict(path)
      == ((old self).has_conflict(path) and (ledger.is_dirty(path) or not part.is_prefix_of(path)))
  }

  if @conflicts.is_empty() { return }
  ended = paths_within(@conflicts, part).filter(path => not ledger.is_dirty(path))
  remove_all(edit @conflicts, ended)
  @find_ready(ledger, part)
}

// Ends the conflicts of each change that a path is at, inside or around. Returns false if there
// were none.
pub fn Holds.free<V: Equal + Copy + Owned>(edit self, ledger: Ledger<V>, path: FieldPath) -> Bool {
  claim if (old self).matches(ledger) { @matches(ledger) }
  claim if (old self).matches(ledger) { @has_freed(old self, ledger, path) }
  claim result == any conflict: FieldPath {
    (old self).has_conflict(conflict) and not @has_conflict(conflict)
  }

  claim result or identical(self, old self)
  claim if result and (old self).matches(ledger) {
    any freed: FieldPath { @can_send(ledger, freed) }
  }

  part = ledger.change_around(path) else path
  if not has_within(@conflicts, part) { return false }
  proof @conflicts_go_by_changes(ledger, path, part)
  remove_all(edit @conflicts, paths_within(@conflicts, part))
  @find_ready(ledger, part)
  prove every inner: FieldPath {
    if part.is_prefix_of(inner) { not @holds_back(ledger, inner) }
  }

  prove every inner: FieldPath {
    if (old self).matches(ledger) and part.is_prefix_of(inner) and (old self).has_conflict(inner) {
      @can_send(ledger, inner)
    }
  }

  true
}

// Brings `ready` up to date for the changes at, inside or around a part.
fn Holds.find_ready<V: Equal + Copy + Owned>(edit self, ledger: Ledger<V>, part: FieldPath) {
  claim every path: FieldPath {
    @ready.has(path)
      == if part.is_prefix_of(path) or (path.is_prefix_of(part) and ledger.is_change(path)) {
        @is_ready(ledger, path)
      } else {
        (old @ready).has(path)
      }
  }

  remove_all(edit @ready, paths_within(@ready, part))
  dirty = ledger.dirty_within(part)
  for done, path in dirty {
    invariant every other: FieldPath {
      @ready.has(other)
        == if part.is_prefix_of(other) {
          dirty[..done].has(other) and @is_ready(ledger, other)
        } else {
          (old @ready).has(other)
        }
    }

    @review(ledger, path)
  }

  if ledger.change_around(part) is some(change) { @review(ledger, change) }
}

fn Holds.review<V: Equal + Copy + Owned>(edit self, ledger: Ledger<V>, path: FieldPath) {
  claim @ready.has(path) == @is_ready(ledger, path)
  claim every other: FieldPath {
    other == path or @ready.has(other) == (old @ready).has(other)
  }

  if ledger.is_dirty(path)
      and ledger.change_around(path) == path
      and not has_within(@conflicts, path) {
    _ = @ready.put(path, ())
  } else {
    _ = @ready.remove(path)
  }
}

// The terms of the claims

pub spec fn Holds.has_conflict_within(self, part: FieldPath) -> Bool {
  any path: FieldPath { part.is_prefix_of(path) and @has_conflict(path) }
}

// Whether something unsaved is at or around both this path and a conflict.
pub spec fn Holds.holds_back<V: Equal + Copy + Owned>(
  self,
  ledger: Ledger<V>,
  path: FieldPath,
) -> Bool {
  any outer: FieldPath {
    outer.is_prefix_of(path) and ledger.needs_saving(outer) and @has_conflict_within(outer)
  }
}

pub spec fn Holds.can_send<V: Equal + Copy + Owned>(
  self,
  ledger: Ledger<V>,
  path: FieldPath,
) -> Bool {
  opaque
  ledger.needs_saving(path) and not @holds_back(ledger, path)
}

// Whether the conflicts that have ended are just those of the changes that touch a path.
pub spec fn Holds.has_freed<V: Equal + Copy + Owned>(
  self,
  before: Holds,
  ledger: Ledger<V>,
  path: FieldPath,
) -> Bool {
  every conflict: FieldPath {
    @has_conflict(conflict)
      == (before.has_conflict(conflict) and not is_in_change_touching(ledger, conflict, path))
  }
}

// Whether an entry is in a change that a path is at, inside or around.
pub spec fn is_in_change_touching<V: Equal + Copy + Owned>(
  ledger: Ledger<V>,
  entry: FieldPath,
  path: FieldPath,
) -> Bool {
  opaque
  any change: FieldPath {
    ledger.is_change(change)
      and change.is_prefix_of(entry)
      and (change.is_prefix_of(path) or path.is_prefix_of(change))
  }
}

spec fn Holds.is_ready<V: Equal + Copy + Owned>(self, ledger: Ledger<V>, path: FieldPath) -> Bool {
  ledger.is_dirty(path) and ledger.is_change(path) and not @has_conflict_within(path)
}

// Whether each conflict is dirty, and `ready` is up to date.
pub spec fn Holds.matches<V: Equal + Copy + Owned>(self, ledger: Ledger<V>) -> Bool {
  opaque
  (every path: FieldPath {
    if @has_conflict(path) { ledger.is_dirty(path) }
  })
    and (@conflicts.is_empty()
      or every path: FieldPath { @ready.has(path) == @is_ready(ledger, path) })
}

// The same, apart from a part and the change around it.
pub spec fn Holds.matches_outside<V: Equal + Copy + Owned>(
  self,
  ledger: Ledger<V>,
  part: FieldPath,
) -> Bool {
  opaque
  every path: FieldPath {
    if not part.is_prefix_of(path) {
      (if @has_conflict(path) { ledger.is_dirty(path) })
        and (@conflicts.is_empty()
          or (path.is_prefix_of(part) and ledger.is_change(path))
          or @ready.has(path) == @is_ready(ledger, path))
    }
  }
}
