// The names and keys that lead from the top of a record to one of its parts, as in
// ["guests", "g1", "name"]. It's a list, so that a key can hold any character.
pub type FieldPath = List<Text>
