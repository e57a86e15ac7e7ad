// Turns the ledger's unsaved entries into the changes that a caller stores.

part proofs/saves

import ./answers
import ./ledger { Content, Ledger, Outcome, Write }
import ./paths { FieldPath }
import ./problems { Problem, check_comparable }
import ./shape { Shape }
import ./snapshots { Snapshot }

pub type Action<V: Owned> =
  | set(V)            // Give the field this value.
  | put(Snapshot<V>)  // Create the child with just these contents, in place of any that's there.
  | remove            // Delete the child and all that it has, if it's there.

pub data Change<V: Owned> { path: FieldPath, action: Action<V> }

// No change is inside another, so they can be stored in any order, and any of them can fail alone.
pub data Save<V: Owned> { id: Int, changes: List<Change<V>> }

// A save that hasn't been answered, with what each of its paths had when it began.
pub data Flight<V: Owned> { id: Int, sent: Map<FieldPath, Content<V>> }

// Returns the path of the change that an entry is in. That's the outermost child that's being put
// or removed around it, or else its own.
pub fn Flight.change_around(self, path: FieldPath) -> FieldPath {
  claim result.is_prefix_of(path) and (result == path or @sent.has(result))
  claim every outer: FieldPath {
    if @sent.has(outer) and outer.is_prefix_of(path) and not outer.is_empty() {
      result.is_prefix_of(outer)
    }
  }

  claim path.is_empty() or not result.is_empty()

  for size in 1..path.size {
    if @sent.has(path[..size]) { return path[..size] }
  }

  path
}

pub fn Flight.to_save<V: Equal + Copy + Owned>(self) -> Save<V> {
  claim result.id == @id and @is_covered_by(result.changes)
  claim if not @sent.has([]) { @is_split_into(result.changes) }

  in_order = @sent.keys().sorted()
  prove every path: FieldPath { in_order.has(path) == @sent.has(path) }
  groups = in_order.group_by(path => @change_around(path))
  prove every path, inside in groups {
    every inner in inside { in_order.has(inner) and @change_around(inner) == path }
  }

  prove every inner in in_order {
    groups.get(@change_around(inner)) is some(inside) and inside.has(inner)
  }

  prove every path, inside in groups { @sent.has(path) and @change_around(path) == path } by {
    prove inside.has(inside[0]) and @sent.has(inside[0]) and @change_around(inside[0]) == path
    if not path.is_empty() { @shares_change(path, inside[0]) }
  }

  prove every path, inside in groups {
    every inner: FieldPath {
      inside.has(inner) == (@sent.has(inner) and @change_around(inner) == path)
    }
  }

  Save { id: @id, changes: groups.map((path, inside) => @change(path, inside)) }
}

fn Flight.change<V: Equal + Copy + Owned>(self, path: FieldPath, inside: [FieldPath]) -> Change<V> {
  claim result.path == path and @is_described_by(result)
  claim if not path.is_empty() and @is_change_with(path, inside) { @is_listed_by(result) }

  action: Action<V> = match @sent[path] {
    :value(value) => :set(value)
    :child => {
      entries = inside.map(inner => Write { path: inner, content: @sent[inner] })
      :put(snapshots.collect(path, entries))
    }
    :absent => :remove
  }

  Change { path, action }
}

// Records in the ledger what became of each entry, and returns whether all of them were stored.
pub fn Flight.settle<V: Equal + Copy + Owned>(
  self,
  edit ledger: Ledger<V>,
  shape: Shape<V>,
  usual: Outcome,
  except: [(FieldPath, Outcome)],
  tidied: [(FieldPath, V)],
) -> Bool fails Problem {
  claim succeeds == (@names_parts_once(shape, except) and answers.names_fields_once(shape, tidied))
  claim if fails { identical(ledger, old ledger) }
  claim if succeeds { @shows_tidied(old ledger, ledger, usual, except, tidied) }
  claim if succeeds { @has_settled(old ledger, ledger, usual, except, tidied) }
  claim if succeeds {
    @has_noted_unknowns(old ledger, ledger, shape, usual, except, tidied)
  }

  claim if succeeds { result == @is_all_stored(usual, except) }

  listed = @by_path(shape, except)
  values = @values_by_path(shape, tidied)
  mixed = @mixed_changes(usual, listed)
  var is_all_stored = true
  for path, sent in @sent {
    // Each entry that's done has its outcome, and the rest are as they were.
    invariant every other: FieldPath {
      if @sent.has(other) and not _rest.has(other) {
        has_outcome(
          old ledger,
          ledger,
          other,
          answers.stored_as(other, @sent[other], tidied),
          @outcome_at(other, usual, except),
        )
      } else {
        ledger.saved(other) == (old ledger).saved(other)
          and ledger.is_in_doubt(other) == (old ledger).is_in_doubt(other)
      }
    }

    invariant every other: FieldPath {
      ledger.current(other)
        == if _rest.has(other) {
          (old ledger).current(other)
        } else {
          @shown_after(old ledger, other, usual, except, tidied)
        }
    }

    invariant every other: FieldPath {
      if @sent.has(other) and not _rest.has(other) {
        @has_noted_at(old ledger, ledger, shape, other, usual, except, tidied)
      } else {
        ledger.remembers_the_same(old ledger, other)
      }
    }

    change = @change_around(path)
    outcome: Outcome = if mixed.has(change) {
      :unknown
    } else {
      answers.innermost(change, usual, listed)
    }

    if outcome is not :stored { is_all_stored = false }
    match outcome {
      :stored => {
        ledger.confirm(path, sent)
        if values.get(path) is some(value) { ledger.tidy(path, value) }
      }
      :refused => {}
      :unknown => {
        said = answers.innermost(path, usual, listed)
        ledger.doubt(path, answers.possible_contents(shape, path, sent, said, values.get(path)))
      }
    }
  }

  is_all_stored
}

// Checks that each outcome is for a part that touches a change. A mistyped path mustn't be ignored,
// or a change that was refused would count as stored.
fn Flight.by_path(
  self,
  shape: Shape<V>,
  outcomes: [(FieldPath, Outcome)],
) -> Map<FieldPath, Outcome> fails Problem {
  claim succeeds == @names_parts_once(shape, outcomes)
  claim if succeeds { answers.is_index_of(result, outcomes) }

  strays = @untouched(outcomes)
  var found = Map<FieldPath, Outcome>()
  for (path, outcome) in outcomes {
    _ = shape.at(path) catch _ { fail :not_in_save(path) }
    if strays.has(path) { fail :not_in_save(path) }
    if found.put(path, outcome) is not none { fail :duplicate(path) }
  }

  found
}

// Checks all the tidied values, and returns those for the fields that were sent with one. A child
// that's put has an entry for each of its fields.
fn Flight.values_by_path<V: Equal + Copy + Owned>(
  self,
  shape: Shape<V>,
  tidied: [(FieldPath, V)],
) -> Map<FieldPath, V> fails Problem {
  claim succeeds == answers.names_fields_once(shape, tidied)
  claim if succeeds {
    every path: FieldPath {
      result.get(path)
        == if @sent.get(path) is some(:value(_)) {
          answers.tidied_value(path, tidied)
        } else {
          none
        }
    }
  }

  var found = Map<FieldPath, V>()
  for done, (path, value) in tidied {
    invariant every other: FieldPath {
      found.get(other) == answers.tidied_value(other, tidied[..done])
    }

    shape.check_field(path) catch _ { fail :not_in_save(path) }
    if found.put(path, value) is not none { fail :duplicate(path) }
    check_comparable(path, value)
  }

  found.retain((path, _) => @sent.get(path) is some(:value(_)))
  found
}

// Returns the listed paths that touch no change. It takes them all at once, since searching the
// save for each would be slow when both are large.
fn Flight.untouched(self, outcomes: [(FieldPath, Outcome)]) -> Set<FieldPath> {
  claim every listed in outcomes { result.has(listed.0) == not @touches(listed.0) }

  var found = Set<FieldPath>()
  for done, (path, _) in outcomes {
    invariant every listed in outcomes[..done] {
      found.has(listed.0) or @sent.has(@change_around(listed.0))
    }

    invariant every other in found { not @sent.has(@change_around(other)) }

    if not @sent.has(@change_around(path)) { found.add(path) }
  }

  spec outside = found
  for path, _ in @sent {
    invariant every other: FieldPath {
      found.has(other)
        == (outside.has(other) and not any inner, _ in @sent {
          not _rest.has(inner) and other.is_prefix_of(inner) and other != inner
        })
    }

    spec before = found
    for size in 0..path.size {
      invariant every other: FieldPath {
        found.has(other)
          == (before.has(other) and not (other.is_prefix_of(path) and other.size < size))
      }

      found.swap_remove(path[..size])
    }
  }

  found
}

// Returns the changes that have another outcome listed inside them. The server may have kept some
// of such a change, so it's neither stored nor refused.
fn Flight.mixed_changes(self, usual: Outcome, listed: Map<FieldPath, Outcome>) -> Set<FieldPath> {
  claim every except: List<(FieldPath, Outcome)> {
    if answers.is_index_of(listed, except) {
      every change: FieldPath { result.has(change) == @is_mixed(change, usual, except) }
    }
  }

  var found = Set<FieldPath>()
  for path, outcome in listed {
    invariant every except: List<(FieldPath, Outcome)> {
      if answers.is_index_of(listed, except) {
        (every change in found { @is_mixed(change, usual, except) })
          and every inner, other in listed {
            _rest.has(inner)
              or found.has(@change_around(inner))
              or other == answers.said_of(@change_around(inner), usual, except)
          }
      }
    }

    change = @change_around(path)
    if outcome != answers.innermost(change, usual, listed) { found.add(change) }
  }

  found
}

// Whether a path is at or inside a change, or has one inside it.
pub spec fn Flight.touches(self, path: FieldPath) -> Bool {
  @sent.has(@change_around(path))
    or any inner, _ in @sent { path.is_prefix_of(inner) and path != inner }
}

// Whether each outcome is for a described part that touches a change, and no two are for the same
// one.
pub spec fn Flight.names_parts_once(
  self,
  shape: Shape<V>,
  outcomes: [(FieldPath, Outcome)],
) -> Bool {
  every i, listed in outcomes {
    shape.describes(listed.0)
      and @touches(listed.0)
      and every earlier in 0..i { outcomes[earlier].0 != listed.0 }
  }
}

// Whether each entry that was stored is confirmed as the server says it stored it, each that may
// have been is in doubt, and nothing else has changed.
pub spec fn Flight.has_settled<V: Equal + Copy + Owned>(
  self,
  before: Ledger<V>,
  after: Ledger<V>,
  usual: Outcome,
  except: [(FieldPath, Outcome)],
  tidied: [(FieldPath, V)],
) -> Bool {
  every path: FieldPath {
    if @sent.has(path) and @outcome_at(path, usual, except) is :stored {
      after.saved(path) == answers.stored_as(path, @sent[path], tidied)
        and not after.is_in_doubt(path)
    } else {
      after.saved(path) == before.saved(path)
        and after.is_in_doubt(path)
          == (before.is_in_doubt(path)
            or (@sent.has(path) and @outcome_at(path, usual, except) is :unknown))
    }
  }
}

// What a path is to have after an answer. It only changes if it was stored and still has what was
// sent.
pub spec fn Flight.shown_after<V: Equal + Copy + Owned>(
  self,
  before: Ledger<V>,
  path: FieldPath,
  usual: Outcome,
  except: [(FieldPath, Outcome)],
  tidied: [(FieldPath, V)],
) -> Content<V> {
  if @sent.get(path) == before.current(path) and @outcome_at(path, usual, except) is :stored {
    answers.stored_as(path, before.current(path), tidied)
  } else {
    before.current(path)
  }
}

pub spec fn Flight.shows_tidied<V: Equal + Copy + Owned>(
  self,
  before: Ledger<V>,
  after: Ledger<V>,
  usual: Outcome,
  except: [(FieldPath, Outcome)],
  tidied: [(FieldPath, V)],
) -> Bool {
  every path: FieldPath {
    after.current(path) == @shown_after(before, path, usual, except, tidied)
  }
}

// Whether the ledger remembers just what the unknown saves of each path may have left since it was
// last confirmed, as far as it has room.
pub spec fn Flight.has_noted_unknowns<V: Equal + Copy + Owned>(
  self,
  before: Ledger<V>,
  after: Ledger<V>,
  shape: Shape<V>,
  usual: Outcome,
  except: [(FieldPath, Outcome)],
  tidied: [(FieldPath, V)],
) -> Bool {
  opaque
  every path: FieldPath {
    if @sent.has(path) {
      @has_noted_at(before, after, shape, path, usual, except, tidied)
    } else {
      after.remembers_the_same(before, path)
    }
  }
}

spec fn Flight.has_noted_at<V: Equal + Copy + Owned>(
  self,
  before: Ledger<V>,
  after: Ledger<V>,
  shape: Shape<V>,
  path: FieldPath,
  usual: Outcome,
  except: [(FieldPath, Outcome)],
  tidied: [(FieldPath, V)],
) -> Bool {
  match @outcome_at(path, usual, except) {
    :stored => not after.is_in_doubt(path)
    :refused => after.remembers_the_same(before, path)
    :unknown => every content: Content<V> {
      after.has_noted(
        before,
        path,
        content,
        @accounts_for(shape, path, content, usual, except, tidied),
      )
    }
  }
}

// Whether this save may have left a content at a path, if its change is unknown.
pub spec fn Flight.accounts_for<V: Equal + Copy + Owned>(
  self,
  shape: Shape<V>,
  path: FieldPath,
  content: Content<V>,
  usual: Outcome,
  except: [(FieldPath, Outcome)],
  tidied: [(FieldPath, V)],
) -> Bool {
  said = answers.said_of(path, usual, except)
  @sent.get(path) is some(sent)
    and answers.accounts_for(shape, path, sent, said, answers.tidied_value(path, tidied), content)
}

pub spec fn Flight.is_all_stored(self, usual: Outcome, except: [(FieldPath, Outcome)]) -> Bool {
  every path, _ in @sent { @outcome_at(path, usual, except) is :stored }
}

spec fn has_outcome<V: Equal + Copy + Owned>(
  before: Ledger<V>,
  after: Ledger<V>,
  path: FieldPath,
  stored: Content<V>,
  outcome: Outcome,
) -> Bool {
  match outcome {
    :stored => after.saved(path) == stored and not after.is_in_doubt(path)
    :refused => after.saved(path) == before.saved(path)
      and after.is_in_doubt(path) == before.is_in_doubt(path)
    :unknown => after.saved(path) == before.saved(path) and after.is_in_doubt(path)
  }
}

// What a path had when this save began.
pub spec fn Flight.began_with<V: Equal + Copy + Owned>(
  self,
  ledger: Ledger<V>,
  path: FieldPath,
) -> Content<V> {
  if @sent.get(path) is some(content) { content } else { ledger.saved(path) }
}

// Whether a path has a change of its own, which has just these entries.
spec fn Flight.is_change_with(self, path: FieldPath, inside: [FieldPath]) -> Bool {
  @change_around(path) == path and every inner: FieldPath {
    inside.has(inner) == (@sent.has(inner) and @change_around(inner) == path)
  }
}

// What an answer means for an entry, which shares the outcome of its change.
pub spec fn Flight.outcome_at(
  self,
  path: FieldPath,
  usual: Outcome,
  except: [(FieldPath, Outcome)],
) -> Outcome {
  change = @change_around(path)
  if @is_mixed(change, usual, except) { :unknown } else { answers.said_of(change, usual, except) }
}

// Whether a path inside a change is listed with another outcome than the change has.
pub spec fn Flight.is_mixed(
  self,
  change: FieldPath,
  usual: Outcome,
  except: [(FieldPath, Outcome)],
) -> Bool {
  opaque
  any inner: FieldPath {
    @change_around(inner) == change
      and answers.listed_for(inner, except) is some(other)
      and other != answers.said_of(change, usual, except)
  }
}

// Whether each entry has a change at it or around it, and each change says what was sent for its
// path.
pub spec fn Flight.is_covered_by<V: Equal + Copy + Owned>(self, changes: [Change<V>]) -> Bool {
  (every path, _ in @sent {
    any change in changes { change.path.is_prefix_of(path) }
  }) and every change in changes { @is_described_by(change) }
}

pub spec fn Flight.is_described_by<V: Equal + Copy + Owned>(self, change: Change<V>) -> Bool {
  @sent.get(change.path) is some(content) and match change.action {
    :set(value) => content == :value(value)
    :put(_) => content is :child
    :remove => content is :absent
  }
}

// Whether a `:put` lists just the entries that were sent inside its child.
pub spec fn Flight.is_listed_by<V: Equal + Copy + Owned>(self, change: Change<V>) -> Bool {
  if change.action is :put(contents) {
    every path: FieldPath {
      if change.path.is_prefix_of(path) {
        snapshots.says(contents, change.path, path, @sent.get(path) else :absent)
      }
    }
  }
}

// Whether no change is inside another or listed twice, and each has all the entries inside it.
pub spec fn Flight.is_split_into<V: Equal + Copy + Owned>(self, changes: [Change<V>]) -> Bool {
  (every change in changes {
    @change_around(change.path) == change.path and @is_listed_by(change)
  })
    and every later in 0..changes.size {
      every earlier in 0..later { changes[earlier].path != changes[later].path }
    }
}

// Whether storing a change leaves this content at a path that's at or inside its own.
pub spec fn gives<V: Equal + Copy + Owned>(
  change: Change<V>,
  path: FieldPath,
  content: Content<V>,
) -> Bool {
  match change.action {
    :set(value) => content == if path == change.path { :value(value) } else { :absent }
    :put(contents) => (path != change.path or content is :child)
      and snapshots.says(contents, change.path, path, content)
    :remove => content is :absent
  }
}

// Whether no change is at or inside another.
pub spec fn has_no_overlap<V: Owned>(save: Save<V>) -> Bool {
  every i, first in save.changes {
    every j, second in save.changes { i == j or not first.path.is_prefix_of(second.path) }
  }
}

// Whether a save's changes cover this flight, and each gives all that's at or inside it just what
// it had when the save began.
pub spec fn Flight.is_sent_as<V: Equal + Copy + Owned>(
  self,
  save: Save<V>,
  ledger: Ledger<V>,
) -> Bool {
  save.id == @id
    and (every path, _ in @sent {
      any change in save.changes { change.path.is_prefix_of(path) }
    })
    and every change in save.changes {
      every path: FieldPath {
        if change.path.is_prefix_of(path) {
          @change_around(path) == change.path and gives(change, path, @began_with(ledger, path))
        }
      }
    }
}
