// Which values a refresh takes for my own, after saves that count as unknown.
import dirty_fields { Change, FieldPath, Outcome, Snapshot, Tracker }
import ./helpers { ann_name, at, begin, bo, bo_name, party, refresh }
import ./picnic { g2, g2_email, g2_name, picnic, picnic_with }

// Adds Bo with a bad email, hears this answer, and corrects the email.
fn picnic_with_bo(
  outcome: Outcome,
  except: [(FieldPath, Outcome)] = [],
  tidied: [(FieldPath, Text)] = [],
) -> Tracker<Text> {
  var form = picnic()
  form.add(g2, at(0s), Snapshot { fields: [(["name"], " Bo "), (["email"], "bad")] })
  form.finish_save(begin(edit form), outcome, at(2s), except, tidied)
  form.set(g2_email, "bo@x", at(3s))
  form
}

test "a child that the server tidied and partly refused isn't someone else's change" {
  var form = picnic_with_bo(:stored, [(g2_email, :refused)], [(g2_name, "Bo")])
  refresh(edit form, picnic_with([(g2_name, "Bo")]), 3.5s)
  expect form.held_paths().is_empty() and form.due_at() == at(4s)
  expect form.autosave(at(4s))?.changes == [
    Change { path: g2_email, action: :set("bo@x") },
    Change { path: g2_name, action: :set(" Bo ") },
  ]
}

test "a value that the answer doesn't account for is someone else's" {
  var changed = picnic_with_bo(:stored, [(g2_email, :refused)], [(g2_name, "Bo")])
  var blanked = copy changed, unexplained = picnic_with_bo(:unknown)
  refresh(edit changed, picnic_with([(g2_name, "Bob"), (g2_email, "c@x")]), 3.5s)
  expect changed.held_paths() == [g2_email, g2_name]
  refresh(edit blanked, Snapshot { ..picnic_with([]), children: [g2] }, 3.5s)
  expect blanked.held_paths() == [g2_name]
  refresh(edit unexplained, picnic_with([(g2_name, "Bo")]), 3.5s)
  expect unexplained.held_paths() == [g2_email, g2_name]
}

test "the innermost listed path says whether a field of a put may have its default" {
  var form = party()
  hat_note = bo + ["gifts", "hat", "note"]
  form.add(bo, at(0s), Snapshot { fields: [(["name"], "Bo"), (hat_note[2..], "red")] })
  var except: List<(FieldPath, Outcome)> = [(hat_note[..each(3..=5)], each(:stored, :unknown))]
  usual = each(Outcome.all)
  if usual is not :refused { except.push((bo_name[..each(0..=3)], :refused)) }
  form.finish_save(begin(edit form), usual, at(2s), except)
  refresh(edit form, Snapshot { fields: [(bo_name, "?"), (hat_note, "")] })
  expect form.held_paths() == [hat_note]
}

test "a set accounts for its tidied value unless it was refused, and never for its default" {
  var form = party()
  form.set(ann_name, " Annie ", at(0s))
  outcome: Outcome = each(:refused, :unknown)
  form.finish_save(begin(edit form), outcome, at(2s), tidied: [(ann_name, "Annie")])
  found: Text = each("Annie", "?")
  refresh(edit form, Snapshot { fields: [(ann_name, found)] })
  expect form.held_paths().is_empty() == (outcome is :unknown and found == "Annie")
}
