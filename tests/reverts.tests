// Reverting fields and larger parts. deletions.tests has those in a child that a refresh found
// deleted.
import ./setups/helpers { at, city, title }
import ./setups/party { ann, ann_name, bo, bo_name, party }

test "reverting a field leaves the other edits alone" {
  var form = party()
  form.set(title, "Gala", at(0s))
  form.set(city, "Oslo", at(0s))
  form.revert(title, at(1s))
  expect form.get(title) == "Picnic" and form.dirty_paths() == [city]
}

test "reverting a larger part undoes its edits, additions and removals" {
  var form = party()
  form.set(title, "Gala", at(0s))
  form.remove(ann, at(0s))
  form.add(bo, at(0s))
  form.revert(["guests"], at(1s))
  expect form.keys(["guests"]) == ["ann"] and form.dirty_paths() == [title]
  form.revert([], at(2s))
  expect form.snapshot() == party().snapshot() and not form.is_dirty()
}

test "reverting a field of a removed child brings the child back" {
  var form = party()
  form.remove(ann, at(0s))
  form.revert(ann_name, at(1s))
  expect form.get(ann_name) == "Ann" and not form.is_dirty()
}

test "reverting a field of a new child gives its default, and reverting the child removes it" {
  var form = party()
  form.add(bo, at(0s))
  form.add(bo + ["gifts", "hat"], at(0s))
  form.set(bo_name, "Bo", at(0s))
  form.revert(bo_name, at(1s))
  expect form.get(bo_name) == "?" and form.keys(bo + ["gifts"]) == ["hat"]
  form.revert(bo + ["gifts", "hat"], at(2s))
  expect form.has(bo) and form.keys(bo + ["gifts"]).is_empty()
  form.revert(bo, at(3s))
  expect not form.is_dirty()
}

test "reverting an empty list of a removed child leaves that child removed" {
  var form = party()
  form.remove(ann, at(0s))
  form.revert(ann + ["gifts"], at(1s))
  expect not form.has(ann) and form.dirty_paths() == [ann, ann_name]
}

test "reverting what never existed changes nothing, even inside a removed child" {
  var form = party()
  form.remove(ann, at(0s))
  form.revert(ann + ["gifts", "hat", "note"], at(1s))
  form.revert(bo_name, at(1s))
  expect form.keys(["guests"]).is_empty()
  expect form.revert(["titel"], at(1s)) fails :not_described(_)
}
