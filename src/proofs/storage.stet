part of storage

pub proof fn settling_keeps_agreement<V: Equal + Copy + Owned>(
  flight: Flight<V>,
  save: Save<V>,
  before: Ledger<V>,
  settled: Ledger<V>,
  usual: Outcome,
  except: [(FieldPath, Outcome)],
  tidied: [(FieldPath, V)],
  leftover: Content<V>,
  path: FieldPath,
  held: Content<V>,
) {
  require flight.is_sent_as(save, before),
    flight.has_settled(before, settled, usual, except, tidied)
  require flight.is_carried_by(save.changes), agrees(before, path, held)
  require every outer, _ in flight.sent {
    if outer.is_prefix_of(path) { flight.sent.has(path) or before.saved(path) is :absent }
  }

  claim agrees(settled, path, after(save, usual, except, tidied, leftover, path, held))

  // The change around a path is the one whose outcome it gets, and stores what it held.
  if save.changes.first_where(each => each.path.is_prefix_of(path)) is some(change) {
    prove flight.carrier(path) == change.path and stored(change, path) == flight.held(before, path)
    flight.outcome_is_said_of_all(change.path, usual, except)
  }
}
