part of answers

// What's said of a part is true all through it, unless something else is listed inside.
pub proof fn outcome_is_inherited(
  part: FieldPath,
  inner: [Text],
  usual: Outcome,
  except: [(FieldPath, Outcome)],
) {
  require part.is_prefix_of(inner)
  require every path: FieldPath {
    if part.is_prefix_of(path) and listed_for(path, except) is some(other) {
      other == said_of(part, usual, except)
    }
  }

  decreases inner.size
  claim said_of(inner, usual, except) == said_of(part, usual, except)

  if inner.size > part.size {
    outcome_is_inherited(part, inner[..inner.size - 1], usual, except)
  }
}
