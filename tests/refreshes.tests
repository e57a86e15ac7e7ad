// What a refresh takes in and keeps, and when it's stale.
import dirty_fields { Change, Field, Snapshot, Tracker }
import ./setups/helpers { at, begin, city, refresh, title }
import ./setups/party { ann, ann_name, party }
import ./setups/picnic { g1, g2_name, picnic, picnic_with, picnic_without_g1 }

test "a refresh takes the server's changes, and keeps an edit that was made meanwhile" {
  var form = picnic()
  token = form.begin_refresh()
  form.set(city, "Oslo", at(0s))
  form.finish_refresh(token, Snapshot { fields: [(title, "Fair"), (g2_name, "Bo")] }, at(5s))
  expect form.get(title) == "Fair" and form.get(city) == "Oslo"
  expect form.keys(["guests"]) == ["g2"] and form.get(g2_name) == "Bo"
  expect form.dirty_paths() == [city] and form.due_at() == at(1s)
  expect begin(edit form).changes == [Change { path: city, action: :set("Oslo") }]
}

test "a refresh is stale once a save or another refresh has begun, or it has finished" {
  var form = picnic()
  a = form.begin_refresh()
  form.set(title, "Gala", at(0s))
  save = begin(edit form)
  expect form.begin_refresh() fails :already_saving
  expect form.finish_refresh(a, picnic_with([]), at(5s)) fails :stale_refresh
  form.finish_save(save, :stored, at(5s))
  expect form.finish_refresh(a, picnic_with([]), at(5s)) fails :stale_refresh
  expect form.inspect(title) == Field { value: "Gala", saved: "Gala", is_dirty: false }

  b = form.begin_refresh()
  c = form.begin_refresh()
  mistyped = picnic_with([(["titel"], "Fair")])
  expect form.finish_refresh(b, each(picnic_with([]), mistyped), at(5s)) fails :stale_refresh
  expect form.finish_refresh(c, mistyped, at(5s)) fails :not_described(["titel"])
  form.finish_refresh(c, picnic_with([(title, "Fair")]), at(5s))
  expect form.get(title) == "Fair" and form.is_all_saved()
  expect form.finish_refresh(c, picnic_with([]), at(5s)) fails :stale_refresh
}

test "a save that isn't handed out doesn't make a refresh stale" {
  var form = picnic()
  token = form.begin_refresh()
  expect form.begin_save() is none
  form.set(city, "Oslo", at(0s))
  expect form.autosave(at(0s)) is none
  form.finish_refresh(token, picnic_with([(title, "Fair")]), at(5s))
  expect form.get(title) == "Fair"
}

test "a refresh's contents are checked as on loading" {
  var form = Tracker<F64>.new([:field("price", 1.5)])
  token = form.begin_refresh()
  twice = Snapshot<F64> { fields: [(["price"], 1.0), (["price"], 2.0)] }
  not_a_number = Snapshot<F64> { fields: [(["price"], 0.0 / 0.0)] }
  as_child = Snapshot<F64> { children: [["price"]] }
  expect form.finish_refresh(token, twice, at(5s)) fails :duplicate(_)
  expect form.finish_refresh(token, not_a_number, at(5s)) fails :not_comparable(_)
  expect form.finish_refresh(token, as_child, at(5s)) fails :not_a_child(_)
  expect form.get(["price"]) == 1.5
}

test "a child that we both removed leaves nothing to save" {
  var form = picnic()
  form.remove(g1, at(0s))
  refresh(edit form, picnic_without_g1())
  expect form.is_all_saved() and form.due_at() is none
}

test "a child that the server deleted stays whole if I removed something inside it" {
  var form = party()
  hat = ann + ["gifts", "hat"]
  mug = ann + ["gifts", "mug"]
  refresh(edit form, Snapshot { fields: [(ann_name, "Ann")], children: [hat, mug] })
  form.remove(hat, at(6s))
  mine = form.snapshot()
  refresh(edit form, Snapshot {}, 7s)
  expect form.snapshot() == mine and form.has(mug)
}
