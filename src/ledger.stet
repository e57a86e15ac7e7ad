// What each path has now, and what it had when it was last confirmed. The record is kept flat
// here, with one entry for each field and each child, so the same few rules cover both.

part proofs/ledger

import sorted { SortedMap }
import ./leftovers { Batch, Leftovers }
import ./path_maps { has_within, paths_within, within }
import ./paths { FieldPath }

// What's at a path. A `child` marks that a child exists, and its fields have their own entries.
pub type Content<V: Owned> = absent | child | value(V)

pub fn Content.as_value<V: Copy + Owned>(self) -> V? {
  claim if result is some(value) {
    identical(self, :value(value))
  } else {
    self is :absent | :child
  }

  if self is :value(value) { value } else { none }
}

pub data Write<V: Owned> { path: FieldPath, content: Content<V> }

// The maps are sorted so that all that's inside a part is next to it.
pub type Ledger<V: Equal + Copy + Owned> {
  confirmed: SortedMap<FieldPath, Content<V>>,
  edits: SortedMap<FieldPath, Content<V>>,  // Only what differs from `confirmed`.

  // A save may have left these paths different from `confirmed`. Each has what may be there.
  in_doubt: Map<FieldPath, Leftovers<V>> = Map(),
}
  claim @confirmed.is_valid() and @edits.is_valid()
  claim every path: FieldPath {
    if @edits.get(path) is some(edited) { edited != content_at(@confirmed, path) }
  }

fn content_at<V: Copy + Owned>(
  map: SortedMap<FieldPath, Content<V>>,
  path: FieldPath,
) -> Content<V> {
  if map.get(path) is some(content) { content } else { :absent }
}

// Starts with these contents confirmed, and nothing edited.
pub fn Ledger.new(writes: [Write<V>]) -> Ledger<V> {
  claim every path: FieldPath { not result.is_dirty(path) and not result.is_in_doubt(path) }
  claim every path: FieldPath { result.saved(path) == (written(writes, path) else :absent) }

  var confirmed = SortedMap<FieldPath, Content<V>>.new()
  for done, write in writes {
    invariant confirmed.is_valid()
    invariant every path: FieldPath {
      content_at(confirmed, path) == (written(writes[..done], path) else :absent)
    }

    _ = confirmed.put(write.path, write.content)
  }

  Ledger { confirmed, edits: SortedMap.new() }
}

pub fn Ledger.saved(self, path: FieldPath) -> Content<V> { content_at(@confirmed, path) }

pub fn Ledger.current(self, path: FieldPath) -> Content<V> {
  if @edits.get(path) is some(edited) { edited } else { @saved(path) }
}

pub fn Ledger.is_dirty(self, path: FieldPath) -> Bool {
  claim result == (@current(path) != @saved(path))

  @edits.has(path)
}

// Whether a path is a child that exists now, and isn't saved.
pub fn Ledger.is_added(self, path: FieldPath) -> Bool {
  @current(path) is :child and @saved(path) is :absent
}

// Changes what a path has now, and returns false if it had that already.
pub fn Ledger.write(edit self, path: FieldPath, content: Content<V>) -> Bool {
  claim result == ((old self).current(path) != content)
  claim result or identical(self, old self)
  claim @current(path) == content
  claim every other: FieldPath {
    other == path or @current(other) == (old self).current(other)
  }

  claim every other: FieldPath { @saved(other) == (old self).saved(other) }

  if @current(path) == content { return false }
  if @saved(path) == content { _ = @edits.remove(path) } else { _ = @edits.put(path, content) }
  true
}

// Gives a part just these entries, and returns false if it had them already.
pub fn Ledger.replace(edit self, part: FieldPath, writes: [Write<V>]) -> Bool {
  claim every path: FieldPath { @saved(path) == (old self).saved(path) }
  claim result or identical(self, old self)
  claim if result {
    any path: FieldPath { @current(path) != (old self).current(path) }
  }

  claim every path: FieldPath {
    @current(path)
      == (written(writes, path)
        else if part.is_prefix_of(path) { :absent } else { (old self).current(path) })
  }

  var contents = Map<FieldPath, Content<V>>()
  for path in @present_within(part) { contents[path] = :absent }
  spec cleared = contents
  prove every path: FieldPath {
    cleared.has(path) == (part.is_prefix_of(path) and @current(path) is not :absent)
  }

  prove every _, content in cleared { content is :absent }
  for done, write in writes {
    invariant every path: FieldPath {
      contents.get(path) == (written(writes[..done], path) else cleared.get(path))
    }

    contents[write.path] = write.content
  }

  var changed = false
  for path, content in contents {
    invariant every other: FieldPath {
      @current(other)
        == if contents.has(other) and not _rest.has(other) {
          contents[other]
        } else {
          (old self).current(other)
        }
    }

    invariant if changed {
      any other, wanted in contents { wanted != (old self).current(other) }
    }

    if @write(path, content) { changed = true }
  }

  prove every path, content in contents { @current(path) == content }
  changed
}

pub fn Ledger.is_in_doubt(self, path: FieldPath) -> Bool { @in_doubt.has(path) }

pub fn Ledger.doubts_any(self, is_wanted: fn(FieldPath) -> Bool) -> Bool {
  @in_doubt.any((path, _) => is_wanted(path))
}

// Whether a save with an unknown outcome may have left this content since the path was last
// confirmed, and it's still remembered.
pub fn Ledger.may_have_stored(self, path: FieldPath, content: Content<V>) -> Bool {
  @in_doubt.get(path) is some(possible) and possible.has(content)
}

pub fn Ledger.is_all_saved(self) -> Bool {
  claim result == every path: FieldPath { not @needs_saving(path) }

  prove every path, _ in @in_doubt { @needs_saving(path) }
  @edits.is_empty() and @in_doubt.is_empty()
}

// Returns what each path that's dirty or in doubt has now.
pub fn Ledger.unsaved(self) -> Map<FieldPath, Content<V>> {
  claim every path: FieldPath { result.has(path) == @needs_saving(path) }
  claim every path, content in result { content == @current(path) }

  var found = Map<FieldPath, Content<V>>()
  for path in @edits.keys() { found[path] = @current(path) }
  for path, _ in @in_doubt { found[path] = @current(path) }
  found
}

// Returns the path of the change that a path is at or inside. That's the outermost one on the way
// that's dirty or in doubt.
pub fn Ledger.change_around(self, path: FieldPath) -> FieldPath? {
  claim if result is some(change) { change.is_prefix_of(path) and @is_change(change) }
  claim every outer: FieldPath {
    if outer.is_prefix_of(path) and @needs_saving(outer) {
      result is some(change) and change.is_prefix_of(outer)
    }
  }

  for size in 0..path.size + 1 {
    part: FieldPath = path[..size]
    if @is_dirty(part) or @is_in_doubt(part) { return part }
  }

  none
}

// Records that the content that was sent for a path was stored.
pub fn Ledger.confirm(edit self, path: FieldPath, sent: Content<V>) {
  claim every other: FieldPath { @current(other) == (old self).current(other) }
  claim every other: FieldPath {
    @saved(other) == if other == path { sent } else { (old self).saved(other) }
  }

  claim every other: FieldPath {
    @is_in_doubt(other) == (other != path and (old self).is_in_doubt(other))
  }

  claim every other: FieldPath { other == path or @remembers_the_same(old self, other) }

  // The path may have been edited since, even back to its old content, so it's compared anew.
  current = @current(path)
  if sent is :absent { _ = @confirmed.remove(path) } else { _ = @confirmed.put(path, sent) }
  if current == sent { _ = @edits.remove(path) } else { _ = @edits.put(path, current) }
  @in_doubt.swap_remove(path)
}

// Records that a save with an unknown outcome may have left any of these at a path.
pub fn Ledger.doubt(edit self, path: FieldPath, possible: Batch<V>) {
  claim every other: FieldPath {
    @current(other) == (old self).current(other) and @saved(other) == (old self).saved(other)
  }

  claim every other: FieldPath {
    @is_in_doubt(other) == (other == path or (old self).is_in_doubt(other))
  }

  claim every other: FieldPath { other == path or @remembers_the_same(old self, other) }
  claim every content: Content<V> { @has_noted(old self, path, content, possible.has(content)) }

  @in_doubt.get_or_insert(path, Leftovers.new()).add_all(possible)
}

// Replaces a field's confirmed value. The field shows the new one, unless it's dirty.
pub fn Ledger.tidy(edit self, path: FieldPath, value: V) {
  claim every other: FieldPath {
    @saved(other) == if other == path { :value(value) } else { (old self).saved(other) }
  }

  claim every other: FieldPath {
    @current(other)
      == if other == path and (old self).current(path) == (old self).saved(path) {
        :value(value)
      } else {
        (old self).current(other)
      }
  }

  claim @has_same_doubts(old self)

  stored: Content<V> = :value(value)
  if @edits.get(path) == stored { _ = @edits.remove(path) }
  _ = @confirmed.put(path, stored)
}

// Returns the dirty paths at or inside a part, in order.
pub fn Ledger.dirty_within(self, part: FieldPath) -> List<FieldPath> {
  claim every path: FieldPath {
    result.has(path) == (part.is_prefix_of(path) and @current(path) != @saved(path))
  }

  claim paths.are_in_order(result)

  paths_within(@edits, part)
}

pub fn Ledger.has_dirty_within(self, part: FieldPath) -> Bool {
  claim result == any path: FieldPath { part.is_prefix_of(path) and @current(path) != @saved(path) }

  has_within(@edits, part)
}

// Whether a part has anything other than what another ledger has saved there.
pub fn Ledger.differs_from(self, other: Ledger<V>, part: FieldPath) -> Bool {
  claim result == any path: FieldPath {
    part.is_prefix_of(path) and @current(path) != other.saved(path)
  }

  inside = @present_within(part) + paths_within(other.confirmed, part)
  inside.any(path => @current(path) != other.saved(path))
}

// Returns the confirmed entries at or inside a part, in order.
pub fn Ledger.saved_within(self, part: FieldPath) -> List<Write<V>> {
  claim every write in result {
    part.is_prefix_of(write.path) and write.content == @saved(write.path)
  }

  claim every path: FieldPath {
    if part.is_prefix_of(path) and @saved(path) is not :absent {
      any write in result { write.path == path }
    }
  }

  within(@confirmed, part).map((path, content) => Write { path, content })
}

// Returns a ledger with just the confirmed entries of a part.
pub fn Ledger.saved_part(self, part: FieldPath) -> Ledger<V> {
  claim every path: FieldPath {
    if part.is_prefix_of(path) { result.saved(path) == @saved(path) }
  }

  Ledger.new(@saved_within(part))
}

// Returns the paths at or inside a part that have something now, in order.
pub fn Ledger.present_within(self, part: FieldPath) -> List<FieldPath> {
  claim every path: FieldPath {
    result.has(path) == (part.is_prefix_of(path) and @current(path) is not :absent)
  }

  claim paths.are_in_order(result)

  var found = paths_within(@confirmed, part) + paths_within(@edits, part)
  found.retain(path => @current(path) is not :absent)
  paths.in_order(found)
}

// The terms of the claims

// The last content that some writes give a path.
pub spec fn written<V: Equal + Copy + Owned>(writes: [Write<V>], path: FieldPath) -> Content<V>? {
  claim if result is some(content) {
    any write in writes { write.path == path and identical(write.content, content) }
  } else {
    every write in writes { write.path != path }
  }

  last = try writes.last()
  if last.path == path { last.content } else { written(writes[..writes.size - 1], path) }
}

pub spec fn Ledger.needs_saving(self, path: FieldPath) -> Bool {
  @current(path) != @saved(path) or @is_in_doubt(path)
}

// Whether a path needs saving, and nothing around it does.
pub spec fn Ledger.is_change(self, path: FieldPath) -> Bool {
  @needs_saving(path) and every outer: FieldPath {
    if outer.is_prefix_of(path) and @needs_saving(outer) { outer == path }
  }
}

// Whether this is an earlier ledger with just one part edited.
pub spec fn Ledger.is_edit_of(self, before: Ledger<V>, part: FieldPath) -> Bool {
  every path: FieldPath {
    @saved(path) == before.saved(path)
      and @is_in_doubt(path) == before.is_in_doubt(path)
      and (part.is_prefix_of(path) or @current(path) == before.current(path))
  }
}

pub spec fn Ledger.has_same_doubts(self, other: Ledger<V>) -> Bool {
  identical(@in_doubt, other.in_doubt)
}

pub spec fn Ledger.remembers_the_same(self, before: Ledger<V>, path: FieldPath) -> Bool {
  identical(@in_doubt.get(path), before.in_doubt.get(path))
}

// Whether a content is remembered if an unknown save may just have left it. Any other is as it was,
// unless it has been forgotten for lack of room.
pub spec fn Ledger.has_noted(
  self,
  before: Ledger<V>,
  path: FieldPath,
  content: Content<V>,
  is_new: Bool,
) -> Bool {
  if is_new { return @may_have_stored(path, content) }
  @may_have_stored(path, content) == before.may_have_stored(path, content)
    or (@in_doubt.get(path) is some(possible) and possible.may_have_forgotten(content))
}
