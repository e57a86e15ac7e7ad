import ./paths { FieldPath }

// Why a call was refused. A call that's refused changes nothing.
pub type Problem =
  | duplicate(FieldPath)
  | not_described(FieldPath)
  | not_a_field(FieldPath)
  | not_a_child(FieldPath)
  | not_children(FieldPath)
  | no_such_child(FieldPath)
  | child_exists(FieldPath)
  | not_comparable(FieldPath)
  | already_saving
  | not_in_flight(Int)
  | not_in_save(FieldPath)
  | stale_refresh

Problem is Shown {
  fn text(self) -> Text {
    match self {
      :duplicate(path) => "{path} is given twice"
      :not_described(path) => "the record's description has no {path}"
      :not_a_field(path) => "{path} isn't a field"
      :not_a_child(path) => "{path} isn't a keyed child"
      :not_children(path) => "{path} doesn't hold keyed children"
      :no_such_child(path) => "there's no child {path}"
      :child_exists(path) => "there's already a child {path}"
      :not_comparable(path) => "the value for {path} isn't equal to itself"
      :already_saving => "a save is already in flight"
      :not_in_flight(id) => "save {id} isn't in flight"
      :not_in_save(path) => "{path} isn't a described part that touches one of the save's changes, "
        + "or is listed as tidied though it isn't a field"
      :stale_refresh => "the refresh has finished, or a save or another refresh has begun since"
    }
  }
}

// A value such as NaN differs from itself, so its field would stay dirty and be saved forever.
pub fn check_comparable<V: Equal>(path: [Text], value: V) fails Problem {
  if value != value { fail :not_comparable(path) }
}
