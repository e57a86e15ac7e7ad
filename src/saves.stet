// Turns the ledger's unsaved entries into the changes that a caller stores.

part proofs/saves

import ./ledger { Content, Ledger, Write }
import ./paths { FieldPath }
import ./snapshots { Snapshot }

pub type Action<V: Owned> =
  | set(V)            // Give the field this value.
  | put(Snapshot<V>)  // Create the child with just these contents, in place of any that's there.
  | remove            // Delete the child and all that it has, if it's there.

pub data Change<V: Owned> { path: FieldPath, action: Action<V> }

// No change is inside another, so they can be stored in any order, and any of them can fail alone.
pub data Save<V: Owned> { id: Int, changes: List<Change<V>> }

// A save that hasn't been answered, with what each of its paths had when it began.
pub data Flight<V: Owned> { id: Int, sent: Map<FieldPath, Content<V>> }

// Returns the path of the change that an entry is in. That's the outermost child that's being put
// or removed around it, or else its own.
pub fn Flight.change_around(self, path: FieldPath) -> FieldPath {
  claim result.is_prefix_of(path) and (result == path or @sent.has(result))
  claim every outer: FieldPath {
    if @sent.has(outer) and outer.is_prefix_of(path) and not outer.is_empty() {
      result.is_prefix_of(outer)
    }
  }

  claim path.is_empty() or not result.is_empty()

  for size in 1..path.size {
    if @sent.has(path[..size]) { return path[..size] }
  }

  path
}

pub fn Flight.to_save<V: Equal + Copy + Owned>(self) -> Save<V> {
  claim result.id == @id and @is_covered_by(result.changes)
  claim if not @sent.has([]) { @is_split_into(result.changes) }

  in_order = @sent.keys().sorted()
  prove every path: FieldPath { in_order.has(path) == @sent.has(path) }
  groups = in_order.group_by(path => @change_around(path))
  prove every path, inside in groups {
    every inner in inside { in_order.has(inner) and @change_around(inner) == path }
  }

  prove every inner in in_order {
    groups.get(@change_around(inner)) is some(inside) and inside.has(inner)
  }

  prove every path, inside in groups { @sent.has(path) and @change_around(path) == path } by {
    prove inside.has(inside[0]) and @sent.has(inside[0]) and @change_around(inside[0]) == path
    if not path.is_empty() { @shares_change(path, inside[0]) }
  }

  prove every path, inside in groups {
    every inner: FieldPath {
      inside.has(inner) == (@sent.has(inner) and @change_around(inner) == path)
    }
  }

  Save { id: @id, changes: groups.map((path, inside) => @change(path, inside)) }
}

fn Flight.change<V: Equal + Copy + Owned>(self, path: FieldPath, inside: [FieldPath]) -> Change<V> {
  claim result.path == path and @is_described_by(result)
  claim if not path.is_empty() and @is_change_with(path, inside) { @is_listed_by(result) }

  action: Action<V> = match @sent[path] {
    :value(value) => :set(value)
    :child => {
      entries = inside.map(inner => Write { path: inner, content: @sent[inner] })
      :put(snapshots.collect(path, entries))
    }
    :absent => :remove
  }

  Change { path, action }
}

// The terms of the claims

// Whether a path is at or inside a change, or has one inside it.
pub spec fn Flight.touches(self, path: FieldPath) -> Bool {
  @sent.has(@change_around(path))
    or any inner, _ in @sent { path.is_prefix_of(inner) and path != inner }
}

// What a path had when this save began.
pub spec fn Flight.began_with<V: Equal + Copy + Owned>(
  self,
  ledger: Ledger<V>,
  path: FieldPath,
) -> Content<V> {
  if @sent.get(path) is some(content) { content } else { ledger.saved(path) }
}

// Whether a path has a change of its own, which has just these entries.
spec fn Flight.is_change_with(self, path: FieldPath, inside: [FieldPath]) -> Bool {
  @change_around(path) == path and every inner: FieldPath {
    inside.has(inner) == (@sent.has(inner) and @change_around(inner) == path)
  }
}

// Whether each entry has a change at it or around it, and each change says what was sent for its
// path.
pub spec fn Flight.is_covered_by<V: Equal + Copy + Owned>(self, changes: [Change<V>]) -> Bool {
  (every path, _ in @sent {
    any change in changes { change.path.is_prefix_of(path) }
  }) and every change in changes { @is_described_by(change) }
}

pub spec fn Flight.is_described_by<V: Equal + Copy + Owned>(self, change: Change<V>) -> Bool {
  @sent.get(change.path) is some(content) and match change.action {
    :set(value) => content == :value(value)
    :put(_) => content is :child
    :remove => content is :absent
  }
}

// Whether a `:put` lists just the entries that were sent inside its child.
pub spec fn Flight.is_listed_by<V: Equal + Copy + Owned>(self, change: Change<V>) -> Bool {
  if change.action is :put(contents) {
    every path: FieldPath {
      if change.path.is_prefix_of(path) {
        snapshots.says(contents, change.path, path, @sent.get(path) else :absent)
      }
    }
  }
}

// Whether no change is inside another or listed twice, and each has all the entries inside it.
pub spec fn Flight.is_split_into<V: Equal + Copy + Owned>(self, changes: [Change<V>]) -> Bool {
  (every change in changes {
    @change_around(change.path) == change.path and @is_listed_by(change)
  })
    and every later in 0..changes.size {
      every earlier in 0..later { changes[earlier].path != changes[later].path }
    }
}

// Whether storing a change leaves this content at a path that's at or inside its own.
pub spec fn gives<V: Equal + Copy + Owned>(
  change: Change<V>,
  path: FieldPath,
  content: Content<V>,
) -> Bool {
  match change.action {
    :set(value) => content == if path == change.path { :value(value) } else { :absent }
    :put(contents) => (path != change.path or content is :child)
      and snapshots.says(contents, change.path, path, content)
    :remove => content is :absent
  }
}

// Whether no change is at or inside another.
pub spec fn has_no_overlap<V: Owned>(save: Save<V>) -> Bool {
  every i, first in save.changes {
    every j, second in save.changes { i == j or not first.path.is_prefix_of(second.path) }
  }
}

// Whether a save's changes cover this flight, and each gives all that's at or inside it just what
// it had when the save began.
pub spec fn Flight.is_sent_as<V: Equal + Copy + Owned>(
  self,
  save: Save<V>,
  ledger: Ledger<V>,
) -> Bool {
  save.id == @id
    and (every path, _ in @sent {
      any change in save.changes { change.path.is_prefix_of(path) }
    })
    and every change in save.changes {
      every path: FieldPath {
        if change.path.is_prefix_of(path) {
          @change_around(path) == change.path and gives(change, path, @began_with(ledger, path))
        }
      }
    }
}
