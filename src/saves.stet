// Turns the ledger's unsaved entries into the changes that a caller stores.

import ./ledger { Content, Ledger, Outcome, Write }
import ./paths { FieldPath }
import ./problems { Problem }
import ./snapshots { Snapshot }

pub type Action<V: Owned> =
  | set(V)            // Give the field this value.
  | put(Snapshot<V>)  // Create the child with just these contents, in place of any that's there.
  | remove            // Delete the child and all that it holds, if it's there.

pub data Change<V: Owned> { path: FieldPath, action: Action<V> }

// No change is inside another, so they can be stored in any order, and any of them can fail alone.
pub data Save<V: Owned> { id: Int, changes: List<Change<V>> }

// A save that hasn't been answered, with what each of its paths held when it began.
pub data Flight<V: Owned> { id: Int, sent: Map<FieldPath, Content<V>> }

// Returns the path of the change that carries an entry. That's the outermost child that's being put
// or removed around it, or else its own.
pub fn Flight.carrier(self, path: FieldPath) -> FieldPath {
  claim result.is_prefix_of(path) and (result == path or @sent.has(result))
  claim every outer: FieldPath {
    if @sent.has(outer) and outer.is_prefix_of(path) and not outer.is_empty() {
      result.is_prefix_of(outer)
    }
  }

  claim path.is_empty() or not result.is_empty()

  for size in 1..path.size {
    if @sent.has(path[..size]) { return path[..size] }
  }

  path
}

pub fn Flight.to_save<V: Equal + Copy + Owned>(self) -> Save<V> {
  claim result.id == @id and @is_carried_by(result.changes)
  claim if not @sent.has([]) { @is_split_into(result.changes) }

  in_order = @sent.keys().sorted()
  prove every path: FieldPath { in_order.has(path) == @sent.has(path) }
  groups = in_order.group_by(path => @carrier(path))
  prove every path, carried in groups {
    every inner in carried { in_order.has(inner) and @carrier(inner) == path }
  }

  prove every inner in in_order {
    groups.get(@carrier(inner)) is some(carried) and carried.has(inner)
  }

  prove every path, carried in groups { @sent.has(path) and @carrier(path) == path } by {
    prove carried.has(carried[0]) and @sent.has(carried[0]) and @carrier(carried[0]) == path
    if not path.is_empty() { @shares_carrier(path, carried[0]) }
  }

  prove every path, carried in groups {
    every inner: FieldPath {
      carried.has(inner) == (@sent.has(inner) and @carrier(inner) == path)
    }
  }

  Save { id: @id, changes: groups.map((path, carried) => @change(path, carried)) }
}

fn Flight.change<V: Equal + Copy + Owned>(
  self,
  path: FieldPath,
  carried: [FieldPath],
) -> Change<V> {
  claim result.path == path and @is_described_by(result)
  claim if not path.is_empty() and @carries(path, carried) { @is_listed_by(result) }

  action: Action<V> = match @sent[path] {
    :value(value) => :set(value)
    :child => {
      entries = carried.map(inner => Write { path: inner, content: @sent[inner] })
      :put(snapshots.collect(path, entries))
    }
    :absent => :remove
  }

  Change { path, action }
}

// Records in the ledger what became of each entry, and returns whether all of them were stored.
pub fn Flight.settle<V: Equal + Copy + Owned>(
  self,
  edit ledger: Ledger<V>,
  usual: Outcome,
  except: [(FieldPath, Outcome)],
) -> Bool fails Problem {
  claim succeeds == @names_changes_once(except)
  claim if fails { identical(ledger, old ledger) }
  claim every path: FieldPath { ledger.current(path) == (old ledger).current(path) }
  claim if succeeds { @has_settled(old ledger, ledger, usual, except) }
  claim if succeeds { result == @is_all_stored(usual, except) }

  exceptions = @by_change(except)
  var is_all_stored = true
  for path, sent in @sent {
    // Each entry that's done has its outcome, and the rest are as they were.
    invariant every other: FieldPath {
      if @sent.has(other) and not _rest.has(other) {
        has_outcome(old ledger, ledger, other, @sent[other], @outcome_at(other, usual, except))
      } else {
        ledger.saved(other) == (old ledger).saved(other)
          and ledger.is_in_doubt(other) == (old ledger).is_in_doubt(other)
      }
    }

    outcome = exceptions.get(@carrier(path)) else usual
    ledger.settle(path, sent, outcome)
    if outcome is not :stored { is_all_stored = false }
  }

  is_all_stored
}

// Checks that each outcome is for one of the save's changes. A mistyped path mustn't be ignored, or
// a change that was refused would count as stored.
fn Flight.by_change(self, outcomes: [(FieldPath, Outcome)]) -> Map<FieldPath, Outcome>
    fails Problem {
  claim succeeds == @names_changes_once(outcomes)
  claim if succeeds {
    every path: FieldPath { result.get(path) == listed_for(path, outcomes) }
  }

  var found = Map<FieldPath, Outcome>()
  for (path, outcome) in outcomes {
    if not @sent.has(path) or @carrier(path) != path { fail :not_in_save(path) }
    if found.put(path, outcome) is not none { fail :duplicate(path) }
  }

  found
}

// Whether each outcome is for one of the save's changes, and no two are for the same one.
pub spec fn Flight.names_changes_once(self, outcomes: [(FieldPath, Outcome)]) -> Bool {
  every i, listed in outcomes {
    @sent.has(listed.0)
      and @carrier(listed.0) == listed.0
      and every earlier in 0..i { outcomes[earlier].0 != listed.0 }
  }
}

// Whether each entry that was stored is confirmed, each that may have been is in doubt, and nothing
// else has changed.
pub spec fn Flight.has_settled<V: Equal + Copy + Owned>(
  self,
  before: Ledger<V>,
  after: Ledger<V>,
  usual: Outcome,
  except: [(FieldPath, Outcome)],
) -> Bool {
  every path: FieldPath {
    if @sent.has(path) and @outcome_at(path, usual, except) is :stored {
      after.saved(path) == @sent[path] and not after.is_in_doubt(path)
    } else {
      after.saved(path) == before.saved(path)
        and after.is_in_doubt(path)
          == (before.is_in_doubt(path)
            or (@sent.has(path) and @outcome_at(path, usual, except) is :unknown))
    }
  }
}

pub spec fn Flight.is_all_stored(self, usual: Outcome, except: [(FieldPath, Outcome)]) -> Bool {
  every path, _ in @sent { @outcome_at(path, usual, except) is :stored }
}

spec fn has_outcome<V: Equal + Copy + Owned>(
  before: Ledger<V>,
  after: Ledger<V>,
  path: FieldPath,
  sent: Content<V>,
  outcome: Outcome,
) -> Bool {
  match outcome {
    :stored => after.saved(path) == sent and not after.is_in_doubt(path)
    :refused => after.saved(path) == before.saved(path)
      and after.is_in_doubt(path) == before.is_in_doubt(path)
    :unknown => after.saved(path) == before.saved(path) and after.is_in_doubt(path)
  }
}

// What a path held when this save began.
pub spec fn Flight.held<V: Equal + Copy + Owned>(
  self,
  ledger: Ledger<V>,
  path: FieldPath,
) -> Content<V> {
  if @sent.get(path) is some(content) { content } else { ledger.saved(path) }
}

pub proof fn Flight.shares_carrier(self, outer: FieldPath, inner: FieldPath) {
  require @sent.has(outer), outer.is_prefix_of(inner), not outer.is_empty()
  claim @carrier(outer) == @carrier(inner)
}

// Whether a path has a change of its own, which carries just these entries.
spec fn Flight.carries(self, path: FieldPath, carried: [FieldPath]) -> Bool {
  @carrier(path) == path and every inner: FieldPath {
    carried.has(inner) == (@sent.has(inner) and @carrier(inner) == path)
  }
}

// What the caller said became of an entry.
pub spec fn Flight.outcome_at(
  self,
  path: FieldPath,
  usual: Outcome,
  except: [(FieldPath, Outcome)],
) -> Outcome {
  listed_for(@carrier(path), except) else usual
}

pub spec fn listed_for(path: FieldPath, outcomes: [(FieldPath, Outcome)]) -> Outcome? {
  (listed, outcome) = try outcomes.last()
  if listed == path { outcome } else { listed_for(path, outcomes[..outcomes.size - 1]) }
}

// Whether each entry has a change at it or around it, and each change says what was sent for its
// path.
pub spec fn Flight.is_carried_by<V: Equal + Copy + Owned>(self, changes: [Change<V>]) -> Bool {
  (every path, _ in @sent {
    any change in changes { change.path.is_prefix_of(path) }
  }) and every change in changes { @is_described_by(change) }
}

pub spec fn Flight.is_described_by<V: Equal + Copy + Owned>(self, change: Change<V>) -> Bool {
  @sent.get(change.path) is some(content) and match change.action {
    :set(value) => content == :value(value)
    :put(_) => content is :child
    :remove => content is :absent
  }
}

// Whether a `:put` lists just the entries that were sent inside its child.
pub spec fn Flight.is_listed_by<V: Equal + Copy + Owned>(self, change: Change<V>) -> Bool {
  if change.action is :put(contents) {
    every path: FieldPath {
      if change.path.is_prefix_of(path) {
        snapshots.says(contents, change.path, path, @sent.get(path) else :absent)
      }
    }
  }
}

// Whether each change is the only one for a carrier, and has all that it carries.
pub spec fn Flight.is_split_into<V: Equal + Copy + Owned>(self, changes: [Change<V>]) -> Bool {
  (every change in changes {
    @carrier(change.path) == change.path and @is_listed_by(change)
  })
    and every later in 0..changes.size {
      every earlier in 0..later { changes[earlier].path != changes[later].path }
    }
}

// Whether storing a change leaves this content at a path that's at or inside its own.
pub spec fn gives<V: Equal + Copy + Owned>(
  change: Change<V>,
  path: FieldPath,
  content: Content<V>,
) -> Bool {
  match change.action {
    :set(value) => content == if path == change.path { :value(value) } else { :absent }
    :put(contents) => (path != change.path or content is :child)
      and snapshots.says(contents, change.path, path, content)
    :remove => content is :absent
  }
}

// Whether no change is at or inside another.
pub spec fn has_no_overlap<V: Owned>(save: Save<V>) -> Bool {
  every i, first in save.changes {
    every j, second in save.changes { i == j or not first.path.is_prefix_of(second.path) }
  }
}

// Whether a save's changes cover this flight, and each gives all that's at or inside it just what
// it held when the save began.
pub spec fn Flight.is_sent_as<V: Equal + Copy + Owned>(
  self,
  save: Save<V>,
  ledger: Ledger<V>,
) -> Bool {
  save.id == @id
    and (every path, _ in @sent {
      any change in save.changes { change.path.is_prefix_of(path) }
    })
    and every change in save.changes {
      every path: FieldPath {
        if change.path.is_prefix_of(path) {
          @carrier(path) == change.path and gives(change, path, @held(ledger, path))
        }
      }
    }
}
