// Saves that count as unknown. answers.tests says which those are, and outages.tests has long runs
// of them.
import dirty_fields { Change, FieldPath, Outcome, Snapshot, Tracker }
import ./setups/helpers { at, begin, refresh, title }
import ./setups/party { ann, ann_name, bo, bo_name, party }
import ./setups/picnic {
  g1, g1_email, g1_name, g2, g2_email, g2_name, picnic, picnic_with, picnic_with_bo_answered,
  put_guest,
}

// What's in doubt is sent again

test "after an unknown outcome, a field is sent until it's confirmed, even if it's changed back" {
  var form = party()
  form.set(title, "Gala", at(0s))
  form.finish_save(begin(edit form), :unknown, at(1s))
  form.revert(title, at(2s))
  expect not form.is_dirty() and form.inspect(title).is_in_doubt and not form.is_all_saved()

  for outcome in [Outcome.refused, :unknown, :stored] {
    save = begin(edit form)
    expect save.changes == [Change { path: title, action: :set("Picnic") }]
    form.finish_save(save, outcome, at(3s))
  }

  expect form.is_all_saved() and not form.inspect(title).is_in_doubt
}

test "a child that may have been deleted is put back whole, and one that may exist is deleted" {
  var form = party()
  form.remove(ann, at(0s))
  form.add(bo, at(0s))
  form.finish_save(begin(edit form), :unknown, at(1s))
  form.revert([], at(2s))
  expect begin(edit form).changes == [
    Change { path: ann, action: :put(Snapshot { fields: [(["name"], "Ann")] }) },
    Change { path: bo, action: :remove },
  ]
}

test "undoing an unknown removal puts the whole child, unless a refresh finds her first" {
  var form = picnic()
  form.remove(g1, at(0s))
  form.finish_save(begin(edit form), :unknown, at(2s))
  form.revert(g1, at(3s))
  expect (copy form).autosave(at(4s))?.changes == [put_guest(g1, "Ann", "")]

  refresh(edit form, picnic_with([(g1_email, "a@x")]), 3.5s)
  expect form.held_paths() == [g1_email] and form.due_at() is none
}

test "a field in doubt is held with the removal around it, and sent once that's undone" {
  var form = picnic()
  form.set(g1_name, "Annie", at(0s))
  refresh(edit form, picnic_with([(g1_name, "Anna")]))
  form.set(g1_email, "a@x", at(6s))
  save = begin(edit form)
  form.remove(g1, at(7s))
  form.finish_save(save, :unknown, at(8s))
  expect form.due_at() is none and form.begin_save() is none
  form.revert(g1, at(9s))
  expect form.due_at() == at(10s)
  expect begin(edit form).changes == [Change { path: g1_email, action: :set("") }]
}

// Which values a refresh takes for my own

fn after_two_unknown_saves(theirs: Text) -> Tracker<Text> {
  var form = picnic()
  form.set(title, "Gal", at(0s))
  form.finish_save(begin(edit form), :unknown, at(1s))
  form.set(title, "Gala", at(2s))
  form.finish_save(begin(edit form), :unknown, at(3s))
  form.set(title, "Picnic", at(4s))
  refresh(edit form, picnic_with([(title, theirs)]))
  expect form.get(title) == "Picnic" and not form.inspect(title).is_in_doubt
  form
}

test "what any of my unknown saves may have left isn't someone else's change" {
  mine = after_two_unknown_saves(each("Gal", "Gala"))
  expect mine.is_dirty(title) and not mine.inspect(title).is_held and mine.due_at() == at(5s)
  expect after_two_unknown_saves("Picnic").is_all_saved()
  theirs = after_two_unknown_saves("Fair")
  expect theirs.inspect(title).is_held and theirs.due_at() is none
}

test "a child that the server tidied and partly refused isn't someone else's change" {
  var form = picnic_with_bo_answered(:stored, [(g2_email, :refused)], [(g2_name, "Bo")])
  form.set(g2_email, "bo@x", at(3s))
  refresh(edit form, picnic_with([(g2_name, "Bo")]), 3.5s)
  expect form.held_paths().is_empty() and form.due_at() == at(4s)
  expect form.autosave(at(4s))?.changes == [
    Change { path: g2_email, action: :set("bo@x") },
    Change { path: g2_name, action: :set(" Bo ") },
  ]
}

test "a value that the answer doesn't account for is someone else's" {
  var changed = picnic_with_bo_answered(:stored, [(g2_email, :refused)], [(g2_name, "Bo")])
  changed.set(g2_email, "bo@x", at(3s))
  var blanked = copy changed, unexplained = picnic_with_bo_answered(:unknown)
  unexplained.set(g2_email, "bo@x", at(3s))
  refresh(edit changed, picnic_with([(g2_name, "Bob"), (g2_email, "c@x")]), 3.5s)
  expect changed.held_paths() == [g2_email, g2_name]
  refresh(edit blanked, Snapshot { ..picnic_with([]), children: [g2] }, 3.5s)
  expect blanked.held_paths() == [g2_name]
  refresh(edit unexplained, picnic_with([(g2_name, "Bo")]), 3.5s)
  expect unexplained.held_paths() == [g2_email, g2_name]
}

test "the innermost listed path says whether a field of a put may have its default" {
  var form = party()
  hat_note = bo + ["gifts", "hat", "note"]
  form.add(bo, at(0s), Snapshot { fields: [(["name"], "Bo"), (hat_note[2..], "red")] })
  var except: List<(FieldPath, Outcome)> = [(hat_note[..each(3..=5)], each(:stored, :unknown))]
  outcome = each(Outcome.all)
  if outcome is not :refused { except.push((bo_name[..each(0..=3)], :refused)) }
  form.finish_save(begin(edit form), outcome, at(2s), except)
  refresh(edit form, Snapshot { fields: [(bo_name, "?"), (hat_note, "")] })
  expect form.held_paths() == [hat_note]
}

test "a set accounts for its tidied value unless it was refused, and never for its default" {
  var form = party()
  form.set(ann_name, " Annie ", at(0s))
  outcome: Outcome = each(:refused, :unknown)
  form.finish_save(begin(edit form), outcome, at(2s), tidied: [(ann_name, "Annie")])
  found: Text = each("Annie", "?")
  refresh(edit form, Snapshot { fields: [(ann_name, found)] })
  expect form.held_paths().is_empty() == (outcome is :unknown and found == "Annie")
}
