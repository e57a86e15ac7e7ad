// What an answer says of each path. It has one outcome for the whole save, and a list of
// exceptions that may be inside one another. It may also list values that the server tidied.

part proofs/answers

import ./ledger { Content, Outcome }
import ./leftovers { Batch }
import ./paths { FieldPath }
import ./shape { Shape }

// Returns the outcome of the innermost listed path at or around a path, or else the usual one.
pub fn innermost(path: FieldPath, usual: Outcome, listed: Map<FieldPath, Outcome>) -> Outcome {
  claim every except: List<(FieldPath, Outcome)> {
    if is_index_of(listed, except) { result == said_of(path, usual, except) }
  }

  var outcome = listed.get(path[..0]) else usual
  for size in 0..path.size { outcome = listed.get(path[..size + 1]) else outcome }

  outcome
}

// Returns all that an unknown change may have left at a path, as far as its answer says.
pub fn possible_contents<V: Equal + Copy + Owned>(
  shape: Shape<V>,
  path: FieldPath,
  sent: Content<V>,
  said: Outcome,
  tidied: V?,
) -> Batch<V> {
  claim result.size <= 3
  claim every content: Content<V> {
    result.has(content) == accounts_for(shape, path, sent, said, tidied, content)
  }

  var possible: List<Content<V>> = [sent]
  if sent is not :value(_) { return possible }
  if tidied is some(value) { possible.push(:value(value)) }

  // A field can only be refused in an unknown change if that's a put, which may have been stored
  // without it.
  if said is :refused and shape.default_at(path) is some(default) { possible.push(:value(default)) }

  possible
}

// The terms of the claims

pub spec fn listed_for(path: [Text], outcomes: [(FieldPath, Outcome)]) -> Outcome? {
  (listed, outcome) = try outcomes.last()
  if listed == path { outcome } else { listed_for(path, outcomes[..outcomes.size - 1]) }
}

pub spec fn is_index_of(listed: Map<FieldPath, Outcome>, except: [(FieldPath, Outcome)]) -> Bool {
  every path: FieldPath { listed.get(path) == listed_for(path, except) }
}

pub spec fn tidied_value<V: Equal + Copy + Owned>(path: [Text], tidied: [(FieldPath, V)]) -> V? {
  claim if result is some(value) {
    any listed in tidied { listed.0 == path and identical(listed.1, value) }
  } else {
    every listed in tidied { listed.0 != path }
  }

  (listed, value) = try tidied.last()
  if listed == path { value } else { tidied_value(path, tidied[..tidied.size - 1]) }
}

// Whether each value can be compared and is for a described field, and no two are for the same one.
pub spec fn names_fields_once<V: Equal + Copy + Owned>(
  shape: Shape<V>,
  tidied: [(FieldPath, V)],
) -> Bool {
  every i, listed in tidied {
    shape.is_field(listed.0)
      and listed.1 == listed.1
      and every earlier in 0..i { tidied[earlier].0 != listed.0 }
  }
}

// What the server says that a path has, if its change was stored. Only a value can be tidied.
pub spec fn stored_as<V: Equal + Copy + Owned>(
  path: FieldPath,
  sent: Content<V>,
  tidied: [(FieldPath, V)],
) -> Content<V> {
  if sent is :value(_) and tidied_value(path, tidied) is some(value) { :value(value) } else { sent }
}

// Whether an answer accounts for a content at a path, given the outcome and any tidied value that
// it has for that path.
pub spec fn accounts_for<V: Equal + Copy + Owned>(
  shape: Shape<V>,
  path: FieldPath,
  sent: Content<V>,
  said: Outcome,
  tidied: V?,
  content: Content<V>,
) -> Bool {
  content == sent
    or (sent is :value(_)
      and content is :value(value)
      and (tidied == value
        or (said is :refused
          and shape.part_at(path) is some(:field(default))
          and default == value)))
}

// A path has the outcome that's listed for it, or else that of the part around it.
pub spec fn said_of(path: [Text], usual: Outcome, except: [(FieldPath, Outcome)]) -> Outcome {
  decreases path.size
  claim if except.is_empty() { result == usual }

  listed_for(path, except)
    else if path.is_empty() { usual } else { said_of(path[..path.size - 1], usual, except) }
}

// Whether an answer gives this outcome to a part, and to all that's inside it.
pub spec fn says_of_all(
  part: FieldPath,
  outcome: Outcome,
  usual: Outcome,
  except: [(FieldPath, Outcome)],
) -> Bool {
  every inner: FieldPath {
    if part.is_prefix_of(inner) { said_of(inner, usual, except) == outcome }
  }
}
