// Checks the answer to a save, and settles that save's entries in the ledger as it says.

part proofs/answers

import ./ledger { Content, Ledger }
import ./leftovers { Batch }
import ./paths { FieldPath }
import ./problems { Problem, check_comparable }
import ./saves { Flight }
import ./shape { Shape }

// What became of something that was sent to be saved.
pub type Outcome =
  | stored
  | refused  // It's certain that it wasn't stored.
  | unknown  // It may have been stored, as after a timeout.

// An answer as the caller gave it.
pub data Answer<V: Equal + Copy + Owned> {
  outcome: Outcome,                     // This is for the whole save.
  except: [(FieldPath, Outcome)] = [],  // These paths may be inside one another.
  tidied: [(FieldPath, V)] = [],        // The values that the server says it stored.
}

// An answer that `check` has accepted, with its two lists indexed by path.
pub type Checked<V: Equal + Copy + Owned> {
  pub readonly answer: Answer<V>,
  outcomes: Map<FieldPath, Outcome>,
  values: Map<FieldPath, V>,
}
  claim every path: FieldPath { @outcomes.get(path) == @answer.listed_outcome(path) }
  claim every path: FieldPath { @values.get(path) == @answer.tidied_value(path) }

// Checking

// Turns an answer away for the first fault in `except`, or else the first in `tidied`.
pub fn Answer.check(self, shape: Shape<V>, flight: Flight<V>) -> Checked<V> fails Problem {
  claim succeeds == @is_acceptable(shape, flight)
  claim if succeeds { identical(result.answer, self) }

  outcomes = @check_except(shape, flight)
  values = @check_tidied(shape)
  Checked { answer: self, outcomes, values }
}

// Checks that each outcome is for a part that touches a change. A mistyped path mustn't be ignored,
// or a change that was refused would count as stored.
fn Answer.check_except(self, shape: Shape<V>, flight: Flight<V>) -> Map<FieldPath, Outcome>
    fails Problem {
  claim succeeds == @names_parts_once(shape, flight)
  claim if succeeds {
    every path: FieldPath { result.get(path) == @listed_outcome(path) }
  }

  strays = @untouched(flight)
  var found = Map<FieldPath, Outcome>()
  for done, (path, outcome) in @except {
    invariant every other: FieldPath {
      found.has(other) == any listed in @except[..done] { listed.0 == other }
    }

    _ = shape.at(path) catch _ { fail :not_in_save(path) }
    if strays.has(path) { fail :not_in_save(path) }
    if found.put(path, outcome) is not none { fail :duplicate(path) }
  }

  found
}

// Checks every tidied value, even one that will be ignored since its field wasn't sent.
fn Answer.check_tidied(self, shape: Shape<V>) -> Map<FieldPath, V> fails Problem {
  claim succeeds == @names_fields_once(shape)
  claim if succeeds {
    every path: FieldPath { result.get(path) == @tidied_value(path) }
  }

  var found = Map<FieldPath, V>()
  for done, (path, value) in @tidied {
    invariant every other: FieldPath { found.get(other) == value_in(@tidied[..done], other) }

    shape.check_field(path) catch _ { fail :not_in_save(path) }
    if found.put(path, value) is not none { fail :duplicate(path) }
    check_comparable(path, value)
  }

  found
}

// Returns the listed paths that touch no change. It takes them all at once, since searching the
// save for each would be slow when both are large.
fn Answer.untouched(self, flight: Flight<V>) -> Set<FieldPath> {
  claim every listed in @except { result.has(listed.0) == not flight.touches(listed.0) }

  var found = Set<FieldPath>()
  for done, (path, _) in @except {
    invariant every listed in @except[..done] {
      found.has(listed.0) or flight.sent.has(flight.change_around(listed.0))
    }

    invariant every other in found { not flight.sent.has(flight.change_around(other)) }

    if not flight.sent.has(flight.change_around(path)) { found.add(path) }
  }

  spec outside = found
  for path, _ in flight.sent {
    invariant every other: FieldPath {
      found.has(other)
        == (outside.has(other) and not any inner, _ in flight.sent {
          not _rest.has(inner) and other.is_prefix_of(inner) and other != inner
        })
    }

    spec before = found
    for size in 0..path.size {
      invariant every other: FieldPath {
        found.has(other)
          == (before.has(other) and not (other.is_prefix_of(path) and other.size < size))
      }

      found.swap_remove(path[..size])
    }
  }

  found
}

// Settling

// Records in the ledger what became of each entry, and returns whether all of them were stored.
pub fn Checked.settle(self, edit ledger: Ledger<V>, shape: Shape<V>, flight: Flight<V>) -> Bool {
  claim @answer.shows_tidied(flight, old ledger, ledger)
  claim @answer.has_settled(flight, old ledger, ledger)
  claim @answer.has_noted_unknowns(shape, flight, old ledger, ledger)
  claim result == @answer.is_all_stored(flight)

  mixed = @mixed_changes(flight)
  var is_all_stored = true
  for path, sent in flight.sent {
    // Each entry that's done has its outcome, and the rest are as they were.
    invariant every other: FieldPath {
      if flight.sent.has(other) and not _rest.has(other) {
        has_outcome(
          old ledger,
          ledger,
          other,
          @answer.stored_as(other, flight.sent[other]),
          @answer.outcome_at(flight, other),
        )
      } else {
        ledger.saved(other) == (old ledger).saved(other)
          and ledger.is_in_doubt(other) == (old ledger).is_in_doubt(other)
      }
    }

    invariant every other: FieldPath {
      ledger.current(other)
        == if _rest.has(other) {
          (old ledger).current(other)
        } else {
          @answer.shown_after(flight, old ledger, other)
        }
    }

    invariant every other: FieldPath {
      if flight.sent.has(other) and not _rest.has(other) {
        @answer.has_noted_at(shape, flight, old ledger, ledger, other)
      } else {
        ledger.remembers_the_same(old ledger, other)
      }
    }

    change = flight.change_around(path)
    outcome: Outcome = if mixed.has(change) { :unknown } else { @innermost(change) }
    if outcome is not :stored { is_all_stored = false }
    match outcome {
      :stored => {
        ledger.confirm(path, sent)
        if sent is :value(_) and @values.get(path) is some(value) { ledger.tidy(path, value) }
      }
      :refused => {}
      :unknown => ledger.doubt(path, @possible_contents(shape, path, sent))
    }
  }

  is_all_stored
}

// Returns the changes that have another outcome listed inside them. The server may have kept some
// of such a change, so it's neither stored nor refused.
fn Checked.mixed_changes(self, flight: Flight<V>) -> Set<FieldPath> {
  claim every change: FieldPath { result.has(change) == @answer.is_mixed(flight, change) }

  var found = Set<FieldPath>()
  for path, outcome in @outcomes {
    invariant every change in found { @answer.is_mixed(flight, change) }
    invariant every inner, other in @outcomes {
      _rest.has(inner)
        or found.has(flight.change_around(inner))
        or other == @answer.said_of(flight.change_around(inner))
    }

    change = flight.change_around(path)
    if outcome != @innermost(change) { found.add(change) }
  }

  found
}

// Returns the outcome of the innermost listed path at or around a path, or else the whole save's.
fn Checked.innermost(self, path: FieldPath) -> Outcome {
  claim result == @answer.said_of(path)

  var outcome = @outcomes.get(path[..0]) else @answer.outcome
  for size in 0..path.size { outcome = @outcomes.get(path[..size + 1]) else outcome }

  outcome
}

// Returns all that an unknown change may have left at a path, as far as the answer says.
fn Checked.possible_contents(self, shape: Shape<V>, path: FieldPath, sent: Content<V>) -> Batch<V> {
  claim result.size <= 3
  claim every content: Content<V> {
    result.has(content) == @answer.accounts_for(shape, path, sent, content)
  }

  var possible: List<Content<V>> = [sent]
  if sent is not :value(_) { return possible }
  if @values.get(path) is some(value) { possible.push(:value(value)) }

  // A field can only be refused in an unknown change if that's a put, which may have been stored
  // without it.
  if @innermost(path) is :refused and shape.default_at(path) is some(default) {
    possible.push(:value(default))
  }

  possible
}

// The terms of the claims: which answers are accepted

pub spec fn Answer.is_acceptable(self, shape: Shape<V>, flight: Flight<V>) -> Bool {
  @names_parts_once(shape, flight) and @names_fields_once(shape)
}

// Whether each outcome is for a described part that touches a change, and no two are for the same
// one.
spec fn Answer.names_parts_once(self, shape: Shape<V>, flight: Flight<V>) -> Bool {
  every i, listed in @except {
    shape.describes(listed.0)
      and flight.touches(listed.0)
      and every earlier in 0..i { @except[earlier].0 != listed.0 }
  }
}

// Whether each value can be compared and is for a described field, and no two are for the same one.
spec fn Answer.names_fields_once(self, shape: Shape<V>) -> Bool {
  every i, listed in @tidied {
    shape.is_field(listed.0)
      and listed.1 == listed.1
      and every earlier in 0..i { @tidied[earlier].0 != listed.0 }
  }
}

// The terms of the claims: what an answer says

spec fn Answer.listed_outcome(self, path: [Text]) -> Outcome? { outcome_in(@except, path) }

spec fn outcome_in(outcomes: [(FieldPath, Outcome)], path: [Text]) -> Outcome? {
  (listed, outcome) = try outcomes.last()
  if listed == path { outcome } else { outcome_in(outcomes[..outcomes.size - 1], path) }
}

pub spec fn Answer.tidied_value(self, path: [Text]) -> V? { value_in(@tidied, path) }

spec fn value_in<V: Equal + Copy + Owned>(values: [(FieldPath, V)], path: [Text]) -> V? {
  claim if result is some(value) {
    any listed in values { listed.0 == path and identical(listed.1, value) }
  } else {
    every listed in values { listed.0 != path }
  }

  (listed, value) = try values.last()
  if listed == path { value } else { value_in(values[..values.size - 1], path) }
}

// A path has the outcome that's listed for it, or else that of the part around it.
pub spec fn Answer.said_of(self, path: [Text]) -> Outcome {
  decreases path.size
  claim if @except.is_empty() { result == @outcome }

  @listed_outcome(path)
    else if path.is_empty() { @outcome } else { @said_of(path[..path.size - 1]) }
}

// Whether an answer gives this outcome to a part, and to all that's inside it.
pub spec fn Answer.says_of_all(self, part: FieldPath, outcome: Outcome) -> Bool {
  every inner: FieldPath {
    if part.is_prefix_of(inner) { @said_of(inner) == outcome }
  }
}

// What an answer means for an entry, which shares the outcome of its change.
pub spec fn Answer.outcome_at(self, flight: Flight<V>, path: FieldPath) -> Outcome {
  claim if @except.is_empty() { result == @outcome }

  change = flight.change_around(path)
  if @is_mixed(flight, change) { :unknown } else { @said_of(change) }
}

// Whether a path inside a change is listed with another outcome than the change has.
spec fn Answer.is_mixed(self, flight: Flight<V>, change: FieldPath) -> Bool {
  opaque
  any inner: FieldPath {
    flight.change_around(inner) == change
      and @listed_outcome(inner) is some(other)
      and other != @said_of(change)
  }
}

pub spec fn Answer.is_all_stored(self, flight: Flight<V>) -> Bool {
  every path, _ in flight.sent { @outcome_at(flight, path) is :stored }
}

// What the server says that a path has, if its change was stored. Only a value can be tidied.
pub spec fn Answer.stored_as(self, path: FieldPath, sent: Content<V>) -> Content<V> {
  if sent is :value(_) and @tidied_value(path) is some(value) { :value(value) } else { sent }
}

// Whether an unknown change that sent `sent` to a path may have left this content there.
pub spec fn Answer.accounts_for(
  self,
  shape: Shape<V>,
  path: FieldPath,
  sent: Content<V>,
  content: Content<V>,
) -> Bool {
  content == sent
    or (sent is :value(_)
      and content is :value(value)
      and (@tidied_value(path) == value
        or (@said_of(path) is :refused
          and shape.part_at(path) is some(:field(default))
          and default == value)))
}

// The terms of the claims: what settling does

// Whether each entry that was stored is confirmed as the server says it stored it, each that may
// have been is in doubt, and nothing else has changed.
pub spec fn Answer.has_settled(
  self,
  flight: Flight<V>,
  before: Ledger<V>,
  after: Ledger<V>,
) -> Bool {
  every path: FieldPath {
    if flight.sent.has(path) and @outcome_at(flight, path) is :stored {
      after.saved(path) == @stored_as(path, flight.sent[path]) and not after.is_in_doubt(path)
    } else {
      after.saved(path) == before.saved(path)
        and after.is_in_doubt(path)
          == (before.is_in_doubt(path)
            or (flight.sent.has(path) and @outcome_at(flight, path) is :unknown))
    }
  }
}

spec fn has_outcome<V: Equal + Copy + Owned>(
  before: Ledger<V>,
  after: Ledger<V>,
  path: FieldPath,
  stored: Content<V>,
  outcome: Outcome,
) -> Bool {
  match outcome {
    :stored => after.saved(path) == stored and not after.is_in_doubt(path)
    :refused => after.saved(path) == before.saved(path)
      and after.is_in_doubt(path) == before.is_in_doubt(path)
    :unknown => after.saved(path) == before.saved(path) and after.is_in_doubt(path)
  }
}

pub spec fn Answer.shows_tidied(
  self,
  flight: Flight<V>,
  before: Ledger<V>,
  after: Ledger<V>,
) -> Bool {
  every path: FieldPath { after.current(path) == @shown_after(flight, before, path) }
}

// What a path is to show after an answer. It only changes if it was stored and still has what was
// sent.
spec fn Answer.shown_after(
  self,
  flight: Flight<V>,
  before: Ledger<V>,
  path: FieldPath,
) -> Content<V> {
  if flight.sent.get(path) == before.current(path) and @outcome_at(flight, path) is :stored {
    @stored_as(path, before.current(path))
  } else {
    before.current(path)
  }
}

// Whether the ledger remembers just what the unknown saves of each path may have left since it was
// last confirmed, as far as it has room.
pub spec fn Answer.has_noted_unknowns(
  self,
  shape: Shape<V>,
  flight: Flight<V>,
  before: Ledger<V>,
  after: Ledger<V>,
) -> Bool {
  opaque
  every path: FieldPath {
    if flight.sent.has(path) {
      @has_noted_at(shape, flight, before, after, path)
    } else {
      after.remembers_the_same(before, path)
    }
  }
}

spec fn Answer.has_noted_at(
  self,
  shape: Shape<V>,
  flight: Flight<V>,
  before: Ledger<V>,
  after: Ledger<V>,
  path: FieldPath,
) -> Bool {
  match @outcome_at(flight, path) {
    :stored => not after.is_in_doubt(path)
    :refused => after.remembers_the_same(before, path)
    :unknown => every content: Content<V> {
      is_new = flight.sent.get(path) is some(sent) and @accounts_for(shape, path, sent, content)
      after.has_noted(before, path, content, is_new)
    }
  }
}
