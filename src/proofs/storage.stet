part of storage

pub proof fn settling_keeps_agreement<V: Equal + Copy + Owned>(
  flight: Flight<V>,
  save: Save<V>,
  before: Ledger<V>,
  settled: Ledger<V>,
  answer: Answer<V>,
  leftover: Content<V>,
  path: FieldPath,
  on_server: Content<V>,
) {
  require flight.is_sent_as(save, before), answer.has_settled(flight, before, settled)
  require flight.is_covered_by(save.changes), agrees(before, path, on_server)
  require every outer, _ in flight.sent {
    if outer.is_prefix_of(path) { flight.sent.has(path) or before.saved(path) is :absent }
  }

  claim agrees(settled, path, after(save, answer, leftover, path, on_server))

  // The change around a path is the one whose outcome it gets, and stores what it began with.
  if save.changes.first_where(each => each.path.is_prefix_of(path)) is some(change) {
    prove flight.change_around(path) == change.path
      and stored(change, path) == flight.began_with(before, path)
    answer.outcome_is_said_of_all(flight, change.path)
  }
}
