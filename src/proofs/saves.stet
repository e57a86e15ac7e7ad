part of saves

pub proof fn Flight.shares_change(self, outer: FieldPath, inner: FieldPath) {
  require @sent.has(outer), outer.is_prefix_of(inner), not outer.is_empty()
  claim @change_around(outer) == @change_around(inner)
}

// A change is only taken to be stored or refused if the answer says that of all of it, and one that
// was all stored is taken to be.
pub proof fn Flight.outcome_is_said_of_all(
  self,
  change: FieldPath,
  usual: Outcome,
  except: [(FieldPath, Outcome)],
) {
  require every inner: FieldPath {
    if change.is_prefix_of(inner) { @change_around(inner) == change }
  }

  claim @outcome_at(change, usual, except) is :unknown
    or answers.says_of_all(change, @outcome_at(change, usual, except), usual, except)
  claim if answers.says_of_all(change, :stored, usual, except) {
    @outcome_at(change, usual, except) is :stored
  }

  unfold @is_mixed(change, usual, except)
  if not @is_mixed(change, usual, except) {
    prove every inner: FieldPath {
      if change.is_prefix_of(inner) {
        answers.said_of(inner, usual, except) == answers.said_of(change, usual, except)
      }
    } by {
      answers.outcome_is_inherited(change, inner, usual, except)
    }
  }
}
