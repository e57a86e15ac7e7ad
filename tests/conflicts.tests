// Changes that a refresh finds in conflict with someone else's, and how they're settled.
import dirty_fields { Change, Field, FieldPath, Snapshot }
import ./setups/helpers { at, begin, city, refresh, title }
import ./setups/party { ann, party }
import ./setups/picnic {
  g1, g1_email, g1_name, g2, g2_email, g2_name, picnic, picnic_with, picnic_without_g1, put_guest,
}

test "a conflict is held through saves, edits and refreshes, until I keep mine" {
  var form = picnic()
  form.set(title, "Gala", at(0s))
  form.set(city, "Oslo", at(0s))
  refresh(edit form, picnic_with([(title, "Fair")]))
  expect form.inspect(title)
    == Field { value: "Gala", saved: "Fair", is_dirty: true, is_held: true }
  save = begin(edit form)
  expect save.changes == [Change { path: city, action: :set("Oslo") }]
  form.finish_save(save, :stored, at(6s))
  expect form.due_at() is none and form.begin_save() is none and not form.is_all_saved()

  form.set(title, "Galas", at(7s))
  refresh(edit form, picnic_with([(title, "Fair"), (city, "Oslo")]), 8s)
  expect form.inspect(title).is_held
  form.keep_mine([], at(9s))
  expect form.due_at() == at(10s)
  expect form.autosave(at(10s))?.changes == [Change { path: title, action: :set("Galas") }]
}

test "a child that I edited and someone else deleted is held, until I revert it" {
  var form = picnic()
  form.set(g1_email, "a@x", at(0s))
  refresh(edit form, picnic_without_g1())
  expect form.get(g1_email) == "a@x" and form.held_paths() == [g1]
  expect form.inspect(g1_name) == Field { value: "Ann", saved: none, is_dirty: true, is_held: true }
  form.revert(g1, at(6s))
  expect not form.has(g1) and form.is_all_saved()
}

test "my removal of a child that someone else edited is held" {
  var form = picnic()
  form.remove(g1, at(0s))
  refresh(edit form, picnic_with([(g1_name, "Anna")]))
  expect not form.has(g1) and form.held_paths() == [g1] and form.due_at() is none
  form.revert(g1, at(6s))
  expect form.get(g1_name) == "Anna" and form.is_all_saved()
}

test "my removal of a child that nobody else touched is saved" {
  var form = picnic()
  form.remove(g1, at(0s))
  refresh(edit form, picnic_with([]))
  expect form.held_paths().is_empty()
  expect begin(edit form).changes == [Change { path: g1, action: :remove }]
}

test "my removal of a child is held if someone else added a child to it" {
  var form = party()
  theirs = Snapshot<Text> { ..form.snapshot(), children: [ann + ["gifts", "hat"]] }
  form.remove(ann, at(0s))
  refresh(edit form, theirs)
  expect form.held_paths() == [ann] and not form.has(ann + ["gifts", "hat"])
}

test "removing a child around a conflict is held too" {
  var form = picnic()
  form.set(g1_name, "Annie", at(0s))
  refresh(edit form, picnic_with([(g1_name, "Anna"), (g1_email, "a@x")]))
  expect form.get(g1_name) == "Annie" and form.get(g1_email) == "a@x"
  expect form.held_paths() == [g1_name]
  form.remove(g1, at(6s))
  expect form.held_paths() == [g1] and form.due_at() is none
}

test "a child that we both added is in conflict only where we differ" {
  var form = picnic()
  form.add(g2, at(0s), Snapshot { fields: [(["name"], "Bo")] })
  refresh(edit form, picnic_with([(g2_name, "Bo"), (g2_email, "b@x")]))
  expect form.get(g2_email) == ""
  expect form.dirty_paths() == [g2_email] and form.held_paths() == [g2_email]
  form.set(g2_email, "b@x", at(6s))
  expect form.is_all_saved()

  // That conflict is over, so the same edit is now an ordinary one.
  form.set(g2_email, "", at(7s))
  expect form.held_paths().is_empty() and form.due_at() == at(8s)
}

test "a conflict lasts even if the server goes back to its earlier value" {
  var form = picnic()
  form.set(title, "Gala", at(0s))
  refresh(edit form, picnic_with([(title, "Fair")]), 0.5s)
  refresh(edit form, picnic_with([]), 2s)
  expect form.inspect(title)
    == Field { value: "Gala", saved: "Picnic", is_dirty: true, is_held: true }
  expect form.due_at() is none
}

test "edits to a held change put off the save of the rest, up to the longest wait" {
  var form = picnic()
  form.set(title, "Gala", at(0s))
  refresh(edit form, picnic_with([(title, "Fair")]), 0.5s)
  expect form.due_at() is none
  form.set(city, "Oslo", at(1s))
  expect form.due_at() == at(2s)
  for half_seconds in 3..=21 {
    typed_at = half_seconds * 500ms
    form.set(title, "Gala {half_seconds}", at(typed_at))
    expect form.due_at() == at(min(typed_at + 1s, 11s))
  }

  expect form.autosave(at(11s))?.changes == [Change { path: city, action: :set("Oslo") }]
}

test "a refresh leaves the retry wait alone, unless nothing can be sent" {
  var form = picnic()
  form.set(title, "Gala", at(0s))
  form.finish_save(begin(edit form), :refused, at(4s))
  refresh(edit form, picnic_with([]))
  expect form.due_at() == at(6s)
  form.finish_save(begin(edit form), :refused, at(6s))
  expect form.due_at() == at(10s)

  refresh(edit form, picnic_with([(title, "Fair")]), 7s)
  form.set(city, "Oslo", at(1h))
  expect form.due_at() == at(1h + 1s)
  form.finish_save(begin(edit form), :refused, at(2h))
  expect form.due_at() == at(2h + 2s)
}

test "keeping one field of a deleted child puts all of it back" {
  var form = picnic()
  form.set(g1_email, "a@x", at(0s))
  refresh(edit form, picnic_without_g1())
  form.keep_mine(g1_email, at(6s))
  expect begin(edit form).changes == [put_guest(g1, "Ann", "a@x")]
}

test "keeping mine changes nothing unless it frees a change, and frees no others" {
  var form = picnic()
  for path in [title, city, g1_name] { form.set(path, "mine", at(0s)) }
  refresh(edit form, picnic_with([(title, "Fair"), (g1_name, "Anna")]))
  expect form.keep_mine(["titel"], at(6s)) fails :not_described(_)
  form.keep_mine(each(city, g1_email, g2), at(6s))
  expect form.held_paths() == [g1_name, title] and form.due_at() == at(1s)
  form.keep_mine(["guests"], at(6s))
  expect form.held_paths() == [title] and form.due_at() == at(7s)
}

test "a change that I've kept is held again if someone else changes it again" {
  var form = picnic()
  form.set(title, "Gala", at(0s))
  refresh(edit form, picnic_with([(title, "Fair")]))
  form.keep_mine(title, at(6s))
  refresh(edit form, picnic_with([(title, "Fair")]), 6s)
  expect form.held_paths().is_empty()
  refresh(edit form, picnic_with([(title, "Fete")]), 6s)
  expect form.held_paths() == [title]
}

test "thousands of conflicts can be edited and settled one at a time" {
  names: List<FieldPath> = List.filled_by(5000, number => ["guests", "n{number}", "name"])
  var form = picnic()
  refresh(edit form, picnic_with(names.map(name => (name, "first"))))
  for name in names { form.set(name, "mine", at(6s)) }
  refresh(edit form, picnic_with(names.map(name => (name, "theirs"))), 7s)
  for name in names { form.set(name, "still mine", at(8s)) }
  expect form.held_paths() == names.sorted() and form.due_at() is none
  for name in names[..4000] { form.revert(name, at(9s)) }
  for name in names[4000..] { form.keep_mine(name, at(9s)) }
  expect form.held_paths().is_empty() and begin(edit form).changes.size == 1000
}
