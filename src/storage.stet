// A server that stores a save as README.md asks. Only claims use it. It's described one path at a
// time, and goes by the changes that were handed out, and not by the ledger.

part proofs/storage

import ./answers { Answer }
import ./ledger { Content, Ledger }
import ./paths { FieldPath }
import ./saves { Change, Flight, Save }
import ./snapshots { Snapshot }

// What a path has once a change at it or around it has been stored.
spec fn stored<V: Equal + Copy + Owned>(change: Change<V>, path: FieldPath) -> Content<V> {
  inner = path[change.path.size..]
  match change.action {
    :set(value) => if inner.is_empty() { :value(value) } else { :absent }
    :put(contents) => if inner.is_empty() { :child } else { listed_in(contents, inner) }
    :remove => :absent
  }
}

spec fn listed_in<V: Equal + Copy + Owned>(contents: Snapshot<V>, inner: [Text]) -> Content<V> {
  if contents.children.has(inner) { return :child }
  at = contents.fields.find_where(field => field.0 == inner) else return :absent
  :value(contents.fields[at].1)
}

// What a path has after a save, if it had `on_server` before. Unless the answer says that all of
// its change was stored, or that all of it was refused, it's left with `leftover`, which may be
// anything. If it was stored, it's been tidied just if the answer says so.
pub spec fn after<V: Equal + Copy + Owned>(
  save: Save<V>,
  answer: Answer<V>,
  leftover: Content<V>,
  path: FieldPath,
  on_server: Content<V>,
) -> Content<V> {
  change = save.changes.first_where(each => each.path.is_prefix_of(path)) else return on_server
  if answer.says_of_all(change.path, :stored) {
    return answer.stored_as(path, stored(change, path))
  }

  if answer.says_of_all(change.path, :refused) { return on_server }
  leftover
}

// Whether a path is in a change, all of which the answer says was stored.
pub spec fn is_said_to_be_stored<V: Equal + Copy + Owned>(
  save: Save<V>,
  answer: Answer<V>,
  path: FieldPath,
) -> Bool {
  any change in save.changes {
    change.path.is_prefix_of(path) and answer.says_of_all(change.path, :stored)
  }
}

// Whether the server has what the ledger takes to be saved, unless the ledger doubts that path
// or one around it.
pub spec fn agrees<V: Equal + Copy + Owned>(
  ledger: Ledger<V>,
  path: FieldPath,
  on_server: Content<V>,
) -> Bool {
  on_server == ledger.saved(path)
    or any outer: FieldPath { outer.is_prefix_of(path) and ledger.is_in_doubt(outer) }
}
