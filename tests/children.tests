// Adding, removing and listing keyed children.
import dirty_fields { Field, Snapshot, Tracker }
import ./setups/helpers { at }
import ./setups/party { ann, ann_name, bo, bo_name, party, party_parts }
import ./setups/picnic { picnic }

test "a new child has its defaults, and is dirty until it's removed again" {
  var form = party()
  form.add(bo, at(0s))
  expect form.has(bo) and form.keys(["guests"]) == ["ann", "bo"]
  expect form.inspect(bo_name) == Field { value: "?", saved: none, is_dirty: true }
  expect form.dirty_paths() == [bo, bo_name]
  form.remove(bo, at(1s))
  expect not form.has(bo) and not form.is_dirty()
}

test "a child can be added with contents, which a snapshot gives back" {
  var form = party()
  form.add(bo, at(0s), Snapshot { fields: [(["gifts", "hat", "note"], "red")] })
  expect form.keys(bo + ["gifts"]) == ["hat"]
  expect form.snapshot(bo) == Snapshot {
    fields: [(["gifts", "hat", "note"], "red"), (["name"], "?")],
    children: [["gifts", "hat"]],
  }

  expect Tracker<Text>.new(party_parts(), form.snapshot()).snapshot() == form.snapshot()
}

test "a removed child takes its own children with it, and its fields can still be inspected" {
  var form = party()
  form.add(ann + ["gifts", "hat"], at(0s))
  form.remove(ann, at(1s))
  expect form.keys(["guests"]).is_empty() and not form.has(ann + ["gifts", "hat"])
  expect form.inspect(ann_name) == Field { value: none, saved: "Ann", is_dirty: true }
  expect form.dirty_paths() == [ann, ann_name]
}

test "a child that's removed and added again is compared with the saved one" {
  var form = party()
  form.remove(ann, at(0s))
  form.add(ann, at(1s))
  expect form.dirty_paths() == [ann_name]
  form.set(ann_name, "Ann", at(2s))
  expect not form.is_dirty()
}

test "a child with no fields is tracked too" {
  var form = Tracker<Text>.new([:children("tags", [])], Snapshot { children: [["tags", "red"]] })
  form.add(["tags", "a/b"], at(0s))
  form.remove(["tags", "red"], at(0s))
  expect form.keys(["tags"]) == ["a/b"] and form.dirty_paths() == [["tags", "a/b"], ["tags", "red"]]
}

test "keys are sorted by their bytes, whatever order the children were added in" {
  var form = picnic()
  for key in ["g2", "é", "g10", "Z"] { form.add(["guests", key], at(0s)) }
  expect form.keys(["guests"]) == ["Z", "g1", "g10", "g2", "é"]
}

test "a wrong addition or removal is refused, and changes nothing" {
  var form = party()
  expect form.add(ann, at(0s)) fails :child_exists(["guests", "ann"])
  expect form.add([], at(0s)) fails :not_a_child([])
  expect form.add(bo + ["gifts", "hat"], at(0s)) fails :no_such_child(["guests", "bo"])
  expect form.add(bo, at(0s), Snapshot { fields: [(["age"], "9")] }) fails :not_described(_)
  expect form.remove(bo, at(0s)) fails :no_such_child(["guests", "bo"])
  expect form.remove(["venue"], at(0s)) fails :not_a_child(["venue"])
  expect form.keys(["venue"]) fails :not_children(["venue"])
  expect form.keys(bo + ["gifts"]) fails :no_such_child(["guests", "bo"])
  expect form.snapshot(bo) fails :no_such_child(["guests", "bo"])
  expect not form.is_dirty()
}
