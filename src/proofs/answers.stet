part of answers

// A change is only taken to be stored or refused if the answer says that of all of it, and one that
// was all stored is taken to be.
pub proof fn Answer.outcome_is_said_of_all(self, flight: Flight<V>, change: FieldPath) {
  require every inner: FieldPath {
    if change.is_prefix_of(inner) { flight.change_around(inner) == change }
  }

  claim @outcome_at(flight, change) is :unknown or @says_of_all(change, @outcome_at(flight, change))
  claim if @says_of_all(change, :stored) { @outcome_at(flight, change) is :stored }

  if not @is_mixed(flight, change) {
    prove every inner: FieldPath {
      if change.is_prefix_of(inner) { @said_of(inner) == @said_of(change) }
    } by {
      @outcome_is_inherited(change, inner)
    }
  }
}

// What's said of a part is true all through it, unless something else is listed inside.
proof fn Answer.outcome_is_inherited(self, part: FieldPath, inner: [Text]) {
  require part.is_prefix_of(inner)
  require every path: FieldPath {
    if part.is_prefix_of(path) and @listed_outcome(path) is some(other) { other == @said_of(part) }
  }

  decreases inner.size
  claim @said_of(inner) == @said_of(part)

  if inner.size > part.size { @outcome_is_inherited(part, inner[..inner.size - 1]) }
}
