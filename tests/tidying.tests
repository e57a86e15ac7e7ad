// Answers that say what the server stored, where it tidied what it was sent.
import dirty_fields { Change, Field, FieldPath, Outcome, Save, Snapshot, Tracker }
import ./setups/helpers { at, begin, city, refresh, title }
import ./setups/party { bo, party }
import ./setups/picnic {
  g1, g1_email, g1_name, g2, g2_email, g2_name, picnic, picnic_with, picnic_with_bo_answered, venue,
}

fn clean(value: Text) -> Field<Text> { Field { value, saved: value, is_dirty: false } }

fn picnic_with_tidied_email() -> Tracker<Text> {
  var form = picnic()
  form.set(title, "Gala", at(0s))
  form.set(g1_email, "Ann@X.org", at(0s))
  form.finish_save(begin(edit form), :stored, at(2s), tidied: [(g1_email, "ann@x.org")])
  form
}

test "a tidied value is shown and saved, and makes no save due" {
  var form = picnic_with_tidied_email()
  expect form.inspect(g1_email) == clean("ann@x.org") and form.inspect(title) == clean("Gala")
  expect form.is_all_saved() and form.due_at() is none and form.begin_save() is none
}

test "a refresh doesn't take a tidied value for someone else's change" {
  var form = picnic_with_tidied_email()
  form.set(g1_email, "ann@y.org", at(3s))
  refresh(edit form, picnic_with([(title, "Gala"), (g1_email, "ann@x.org")]), 3.5s)
  expect form.held_paths().is_empty() and form.due_at() == at(4s)
  form.revert(g1_email, at(3.5s))
  expect form.get(g1_email) == "ann@x.org" and form.is_all_saved()
}

test "a new child's fields can be listed in any order, even with the values that were sent" {
  var form = picnic()
  form.add(g2, at(0s), Snapshot { fields: [(["name"], " Bo "), (["email"], "b@x")] })
  save = begin(edit form)
  expect save.changes is [Change { action: :put(_), .. }]
  form.finish_save(save, :stored, at(2s), tidied: [(g2_email, "b@x"), (g2_name, "Bo")])
  expect form.get(g2_name) == "Bo" and form.get(g2_email) == "b@x" and form.is_all_saved()
}

test "a field at any depth of a new child can be tidied, if it was in that child" {
  var form = party()
  form.add(bo, at(0s), Snapshot { children: [["gifts", "hat"]] })
  save = begin(edit form)
  form.add(bo + ["gifts", "mug"], at(1.5s))
  hat_note = bo + ["gifts", "hat", "note"]
  mug_note = bo + ["gifts", "mug", "note"]
  for stray in [bo, bo + ["gifts"], bo + ["gifts", "hat"]] {
    expect form.finish_save(save, :stored, at(2s), tidied: [(stray, "-")]) fails :not_in_save(path)
      and path == stray
  }

  form.finish_save(save, :stored, at(2s), tidied: [(hat_note, "-"), (mug_note, "-")])
  expect form.inspect(hat_note) == clean("-")
  expect form.inspect(mug_note) == Field<Text> { value: "", saved: none, is_dirty: true }
}

test "a tidied value is ignored if its change was refused" {
  var form = picnic()
  form.set(title, " Gala ", at(0s))
  form.set(city, " Oslo ", at(0s))
  save = begin(edit form)
  form.finish_save(save, :stored, at(2s), [(city, :refused)], [(title, "Gala"), (city, "Oslo")])
  expect form.inspect(title) == clean("Gala")
  expect form.inspect(city) == Field { value: " Oslo ", saved: "", is_dirty: true }
  expect form.due_at() == at(4s)
  expect form.autosave(at(4s))?.changes == [Change { path: city, action: :set(" Oslo ") }]
}

test "a tidied value isn't confirmed or shown if its change counts as unknown" {
  var form = picnic_with_bo_answered(:stored, [(g2_email, :refused)], [(g2_name, "Bo")])
  expect form.inspect(g2_name)
    == Field<Text> { value: " Bo ", saved: none, is_dirty: true, is_in_doubt: true }
  expect form.due_at() == at(4s)

  // It's remembered, though, so a refresh can tell that my save stored it.
  refresh(edit form, picnic_with([(g2_name, "Bo"), (g2_email, "bad")]), 3s)
  expect form.held_paths().is_empty() and form.dirty_paths() == [g2_name]
}

test "a value can be tidied into the one that was saved before" {
  var form = picnic()
  form.set(title, " Picnic ", at(0s))
  form.finish_save(begin(edit form), :stored, at(2s), tidied: [(title, "Picnic")])
  expect form.get(title) == "Picnic" and form.is_all_saved()
}

test "an answer can give a whole row, and what the save didn't set is ignored" {
  var form = picnic()
  form.set(g1_name, " Annie ", at(0s))
  g9: FieldPath = ["guests", "g9"]
  row: List<(FieldPath, Text)> = [(g1_name, "Annie"), (g1_email, "a@x"), (g9 + ["name"], "Zed")]
  form.finish_save(begin(edit form), :stored, at(2s), tidied: row)
  expect form.inspect(g1_name) == clean("Annie") and form.inspect(g1_email) == clean("")
  expect not form.has(g9) and form.is_all_saved()
}

test "an ignored value that a refresh brings is someone else's change" {
  var form = picnic()
  if each(true, false) { form.set(g1_name, "Annie", at(0s)) } else { form.remove(g1, at(0s)) }
  form.finish_save(begin(edit form), :unknown, at(2s), tidied: [(g1_email, "a@x")])
  form.revert(g1, at(3s))
  form.set(g1_email, "b@x", at(3s))
  refresh(edit form, picnic_with([(g1_email, "a@x")]))
  expect form.held_paths() == [g1_email]
}

test "a tidied path that isn't a described field, or that's listed twice, changes nothing" {
  var form = picnic()
  form.set(title, " Gala ", at(0s))
  form.remove(g1, at(0s))
  save = begin(edit form)
  outcome = each(Outcome.all)
  in_flight = Field<Text> { value: " Gala ", saved: "Picnic", is_dirty: true, is_saving: true }
  for stray in [g1, ["titel"], venue, ["guests"], title + ["inner"], []] {
    tidied: List<(FieldPath, Text)> = [(title, "Gala"), (stray, "")]
    expect form.finish_save(save, outcome, at(2s), tidied: tidied) fails :not_in_save(path)
      and path == stray
    expect form.is_saving() and form.inspect(title) == in_flight
  }

  once: List<(FieldPath, Text)> = [(title, "Gala"), (city, "Gala"), (g1_name, "Gala")]
  again: (FieldPath, Text) = (each(title, city, g1_name), each("Gala", "gala"))
  expect form.finish_save(save, outcome, at(2s), tidied: once + [again]) fails :duplicate(path)
    and path == again.0
  expect form.is_saving() and form.inspect(title) == in_flight

  form.finish_save(save, :stored, at(2s), tidied: once)
  expect form.get(title) == "Gala" and form.get(city) == ""
  expect not form.has(g1) and form.inspect(g1_name).saved is none and form.is_all_saved()
}

test "a tidied value that isn't equal to itself changes nothing" {
  var form = Tracker<F64>.new([:field("low", 0.0), :field("high", 0.0)])
  form.set(["low"], 1.25, at(0s))
  form.set(["high"], each(2.25, 0.0), at(0s))  // It fails even if it isn't in the save.
  save = form.begin_save() else panic("low is dirty")
  tidied: List<(FieldPath, F64)> = [(["low"], 1.0), (["high"], 0.0 / 0.0)]
  expect form.finish_save(save, each(Outcome.all), at(2s), tidied: tidied) fails :not_comparable(
    path
  ) and path == ["high"]
  expect form.inspect(["low"]) == Field { value: 1.25, saved: 0.0, is_dirty: true, is_saving: true }
}

test "an answer to another save isn't in flight, whatever it lists" {
  var form = picnic()
  form.set(title, " Gala ", at(0s))
  other = Save { ..begin(edit form), id: 2 }
  tidied: List<(FieldPath, Text)> = [(title, "Gala"), (each(title, city), "")]
  expect form.finish_save(other, :stored, at(2s), tidied: tidied) fails :not_in_flight(2)
  expect form.is_saving() and form.get(title) == " Gala "
}

// Saves " Gala ", types this meanwhile, and hears that the server stored `stored`.
fn picnic_edited_while_tidied(typed: [Text], stored: Text) -> Tracker<Text> {
  var form = picnic()
  form.set(title, " Gala ", at(0s))
  save = begin(edit form)
  for value in typed { form.set(title, value, at(1.5s)) }
  form.finish_save(save, :stored, at(2s), tidied: [(title, stored)])
  form
}

test "a later edit outlasts a tidied value, even one that changes the field back" {
  typed: Text = each("Ball", "Picnic")
  var form = picnic_edited_while_tidied([typed], "Gala")
  expect form.inspect(title) == Field<Text> { value: typed, saved: "Gala", is_dirty: true }
  refresh(edit form, picnic_with([(title, "Gala")]), 2.25s)
  expect form.held_paths().is_empty() and form.due_at() == at(2.5s)
  expect begin(edit form).changes == [Change { path: title, action: :set(typed) }]
}

test "a later edit to the value that the server stored leaves nothing to save" {
  stored: Text = each("Gala", "Picnic")
  form = picnic_edited_while_tidied([stored], stored)
  expect form.inspect(title) == clean(stored) and form.is_all_saved() and form.due_at() is none
}

test "a field that's edited and then put back to what was sent shows the tidied value" {
  form = picnic_edited_while_tidied(["Ball", " Gala "], "Gala")
  expect form.inspect(title) == clean("Gala") and form.is_all_saved() and form.due_at() is none
}

test "a tidied value doesn't bring back a child that was removed during the save" {
  var form = picnic()
  (guest, name) = each((g1, g1_name), (g2, g2_name))
  form.add(g2, at(0s))
  form.set(name, " Bo ", at(0s))
  save = begin(edit form)
  form.remove(guest, at(1.5s))
  form.finish_save(save, :stored, at(2s), tidied: [(name, "Bo")])
  expect not form.has(guest)
  expect form.inspect(name) == Field<Text> { value: none, saved: "Bo", is_dirty: true }
  expect (copy form).autosave(at(2.5s))?.changes == [Change { path: guest, action: :remove }]

  form.revert(guest, at(3s))
  expect form.get(name) == "Bo" and form.is_all_saved()
}

test "an answer can tidy every field of thousands of changes" {
  var form = picnic()
  guests: List<FieldPath> = List.filled_by(2000, number => ["guests", "n{number}"])
  for guest in guests { form.add(guest, at(0s)) }
  fields: List<FieldPath> = guests.flat_map(guest => [guest + ["name"], guest + ["email"]])
  tidied: List<(FieldPath, Text)> = fields.map(field => (field, field.join(".")))
  form.finish_save(begin(edit form), :stored, at(2s), tidied: tidied)
  expect form.is_all_saved() and fields.all(field => form.inspect(field) == clean(field.join(".")))
}
