// The children that a refresh found deleted, and that I still have. Reverting inside one goes by
// what it had when it was last confirmed.

part proofs/deletions

import sorted { SortedMap }
import ./ledger { Content, Ledger }
import ./nesting
import ./path_maps { paths_within }
import ./paths { FieldPath }
import ./shape { Shape }

// Each child's contents include the children that were deleted along with it. One that was deleted
// earlier isn't among them, and keeps its own.
pub type Deletions<V: Equal + Copy + Owned> { children: SortedMap<FieldPath, Ledger<V>> }
  claim @children.is_valid()

pub fn Deletions.new() -> Deletions<V> {
  claim every child: FieldPath { not result.has(child) }

  Deletions { children: SortedMap.new() }
}

// Returns the innermost deleted child that a part is strictly inside.
pub fn Deletions.child_around(self, part: FieldPath) -> FieldPath? {
  claim if result is some(child) { @is_around(child, part) }
  claim every other: FieldPath {
    if @is_around(other, part) { result is some(child) and other.is_prefix_of(child) }
  }

  if @children.is_empty() { return none }
  for size in reverse 0..part.size {
    outer: FieldPath = part[..size]
    if @children.has(outer) { return outer }
  }

  none
}

// Returns a part's baseline, which is the ledger whose saved entries it's reverted to.
pub fn Deletions.baseline(self, ledger: Ledger<V>, part: FieldPath) -> read Ledger<V> {
  claim every path: FieldPath { result.saved(path) == @baseline_spec(ledger, part, path) }

  child = @child_around(part) else return ledger
  @children.get(child) else panic("that child was just found")
}

// Takes in a refresh. A child that it leaves as my own addition was deleted, if reverting it would
// have restored it until now. That covers one that stays deleted when the child around it is back.
pub fn Deletions.note_refresh(edit self, before: Ledger<V>, after: Ledger<V>) {
  claim @has_noted_refresh(old self, before, after)

  found = after.dirty_within([]).filter(
    child => after.is_added(child)
      and not @children.has(child)
      and after.change_around(child) == child
      and @baseline(before, child).saved(child) is :child
  )
  prove every child: FieldPath { found.has(child) == @is_found(before, after, child) }

  contents = found.map(child => @baseline(before, child).saved_part(child))
  @update(after, [])
  spec left = self
  for done, child in found {
    invariant @children.is_valid()
    invariant every other: FieldPath {
      @has(other) == (left.has(other) or found[..done].has(other))
    }

    invariant every other: FieldPath {
      if @has(other) { @has_inherited(old self, before, other) }
    }

    _ = @children.put(child, contents[done])
  }
}

// Forgets each child in a part that's saved again or has left my record. Call it whenever that may
// have happened.
pub fn Deletions.update(edit self, ledger: Ledger<V>, part: FieldPath) {
  claim @is_left_of(old self, ledger, part)
  claim every shape: Shape<V> {
    every before: Ledger<V> {
      if (old self).is_sound(shape, before) and has_same_additions_outside(before, ledger, part) {
        @is_sound(shape, ledger)
      }
    }
  } by {
    @updating_is_sound(old self, shape, before, ledger, part)
  }

  if @children.is_empty() { return }
  ended = paths_within(@children, part).filter(child => not ledger.is_added(child))
  for done, child in ended {
    invariant @children.is_valid()
    invariant every other: FieldPath {
      if ended[..done].has(other) {
        not @children.has(other)
      } else {
        identical(@children.value_of(other), (old @children).value_of(other))
      }
    }

    _ = @children.remove(child)
  }
}

// The terms of the claims

pub spec fn Deletions.has(self, child: FieldPath) -> Bool { @children.has(child) }

spec fn Deletions.is_around(self, child: FieldPath, part: FieldPath) -> Bool {
  @has(child) and child.is_prefix_of(part) and child.size < part.size
}

// What a path had when a deleted child was last confirmed.
spec fn Deletions.kept(self, child: FieldPath, path: FieldPath) -> Content<V> {
  if @children.value_of(child) is some(contents) { contents.saved(path) } else { :absent }
}

// What the baseline of `part` has at `path`.
pub spec fn Deletions.baseline_spec(
  self,
  ledger: Ledger<V>,
  part: FieldPath,
  path: FieldPath,
) -> Content<V> {
  if @child_around(part) is some(child) { @kept(child, path) } else { ledger.saved(path) }
}

// Whether each child is in my record and isn't saved, and its contents are whole.
pub spec fn Deletions.is_sound(self, shape: Shape<V>, ledger: Ledger<V>) -> Bool {
  opaque
  every child: FieldPath {
    if @has(child) { ledger.is_added(child) and @is_whole(shape, child) }
  }
}

spec fn Deletions.is_whole(self, shape: Shape<V>, child: FieldPath) -> Bool {
  opaque
  @kept(child, child) is :child
    and nesting.is_record_within(shape, child, path => @kept(child, path))
}

// Whether just the children in a part that aren't my own additions any more have been forgotten.
pub spec fn Deletions.is_left_of(
  self,
  earlier: Deletions<V>,
  ledger: Ledger<V>,
  part: FieldPath,
) -> Bool {
  opaque
  every child: FieldPath {
    if part.is_prefix_of(child) and not ledger.is_added(child) {
      not @has(child)
    } else {
      identical(@children.value_of(child), earlier.children.value_of(child))
    }
  }
}

spec fn has_same_additions_outside<V: Equal + Copy + Owned>(
  before: Ledger<V>,
  after: Ledger<V>,
  part: FieldPath,
) -> Bool {
  every path: FieldPath {
    part.is_prefix_of(path) or after.is_added(path) == before.is_added(path)
  }
}

spec fn Deletions.is_found(self, before: Ledger<V>, after: Ledger<V>, child: FieldPath) -> Bool {
  after.is_added(child)
    and not @has(child)
    and after.is_change(child)
    and @baseline_spec(before, child, child) is :child
}

spec fn Deletions.has_inherited(
  self,
  earlier: Deletions<V>,
  before: Ledger<V>,
  child: FieldPath,
) -> Bool {
  every path: FieldPath {
    if child.is_prefix_of(path) {
      @kept(child, path)
        == if earlier.has(child) {
          earlier.kept(child, path)
        } else {
          earlier.baseline_spec(before, child, path)
        }
    }
  }
}

pub spec fn Deletions.has_noted_refresh(
  self,
  earlier: Deletions<V>,
  before: Ledger<V>,
  after: Ledger<V>,
) -> Bool {
  opaque
  every child: FieldPath {
    @has(child)
        == ((earlier.has(child) and after.is_added(child))
          or earlier.is_found(before, after, child))
      and if @has(child) { @has_inherited(earlier, before, child) }
  }
}
