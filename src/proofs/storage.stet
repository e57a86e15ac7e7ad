part of storage

pub proof fn settling_keeps_agreement<V: Equal + Copy + Owned>(
  flight: Flight<V>,
  save: Save<V>,
  before: Ledger<V>,
  settled: Ledger<V>,
  usual: Outcome,
  except: [(FieldPath, Outcome)],
  arrived: Bool,
  path: FieldPath,
  held: Content<V>,
) {
  require flight.is_sent_as(save, before), flight.has_settled(before, settled, usual, except)
  require agrees(before, path, held)
  claim agrees(settled, path, after(save, usual, except, arrived, path, held))

  if save.changes.first_where(each => each.path.is_prefix_of(path)) is some(change) {
    prove flight.carrier(path) == change.path and change.gives(path, flight.held(before, path))
    storing_gives(change, path, flight.held(before, path))
  } else {
    prove not flight.sent.has(path)
  }
}

proof fn storing_gives<V: Equal + Copy + Owned>(
  change: Change<V>,
  path: FieldPath,
  content: Content<V>,
) {
  require change.path.is_prefix_of(path), change.gives(path, content)
  claim stored(change, path) == content

  prove path[change.path.size..].is_empty() == (path == change.path)

  if change.action is :put(contents) {
    prove contents.says(change.path, path, content)
    if contents.fields.find_where(field => field.0 == path[change.path.size..]) is some(at) {
      prove content == :value(contents.fields[at].1)
    } else {
      prove content is not :value(_)
    }
  }
}
