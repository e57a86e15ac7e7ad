// Loading a record, and setting and reading its fields.
import dirty_fields { Field, Snapshot, Tracker }
import ./setups/helpers { at, city, title }
import ./setups/party { ann, ann_name, bo, bo_name, party, party_parts }

test "a record starts clean, with its saved values and the defaults for the rest" {
  form = party()
  expect form.get(title) == "Picnic" and form.get(ann_name) == "Ann" and form.get(city) == ""
  expect not form.is_dirty() and form.dirty_paths().is_empty()
}

test "a field is dirty exactly while it differs from its saved value" {
  var form = party()
  form.set(title, "Picnic!", at(0s))
  expect form.inspect(title) == Field { value: "Picnic!", saved: "Picnic", is_dirty: true }
  form.set(title, "Picnic", at(1s))
  expect form.inspect(title) == Field { value: "Picnic", saved: "Picnic", is_dirty: false }
  expect not form.is_dirty()
}

test "a dirty field makes the parts around it dirty, and no others" {
  var form = party()
  form.set(ann_name, "Anne", at(0s))
  expect form.is_dirty() and form.is_dirty(["guests"]) and form.is_dirty(ann)
  expect not form.is_dirty(["venue"]) and not form.is_dirty(title) and not form.is_dirty(bo)
  expect form.dirty_paths() == [ann_name]
}

test "a wrong path is refused" {
  var form = party()
  expect form.set(["titel"], "x", at(0s)) fails :not_described(["titel"])
  expect form.set(["venue"], "x", at(0s)) fails :not_a_field(["venue"])
  expect form.set(bo_name, "x", at(0s)) fails :no_such_child(["guests", "bo"])
  expect form.get(bo_name) fails :no_such_child(["guests", "bo"])
  expect form.inspect(ann) fails :not_a_field(_)
  expect form.is_dirty(["titel"]) fails :not_described(_)
  expect not form.is_dirty()
}

fn load(saved: Snapshot<Text>) -> Tracker<Text> { Tracker<Text>.new(party_parts(), saved) }

test "saved contents that don't fit the description are refused" {
  expect load(Snapshot { fields: [(["age"], "9")] }) fails :not_described(["age"])
  expect load(Snapshot { fields: [(ann, "Ann")] }) fails :not_a_field(_)
  expect load(Snapshot { fields: [(title, "a"), (title, "b")] }) fails :duplicate(["title"])
  expect load(Snapshot { children: [["venue"]] }) fails :not_a_child(["venue"])
}

test "a saved child implies the children around it" {
  form = load(Snapshot { children: [["guests", "bo", "gifts", "hat"]] })
  expect form.get(bo_name) == "?" and form.get(["guests", "bo", "gifts", "hat", "note"]) == ""
}

test "NaN is refused, since it could never be clean" {
  var form = Tracker<F64>.new([:field("price", 1.5)])
  expect form.set(["price"], 0.0 / 0.0, at(0s)) fails :not_comparable(["price"])
  saved = Snapshot<F64> { fields: [(["price"], 0.0 / 0.0)] }
  expect Tracker<F64>.new([:field("price", 1.5)], saved) fails :not_comparable(["price"])
}

test "a value that's equal to the field's own isn't an edit, even in another order" {
  var form = Tracker<Set<Text>>.new([:field("tags", Set<Text>.of(["a", "b"]))])
  form.set(["tags"], Set<Text>.of(["b", "a"]), at(0s))
  expect form.get(["tags"]).keys() == ["a", "b"] and form.is_all_saved()
}
