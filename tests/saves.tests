// What a save contains, and what becomes of edits while it's in flight.
import dirty_fields { Change, Field, FieldPath, Snapshot }
import ./setups/helpers { at, begin, city, title }
import ./setups/party { ann, ann_name, bo, bo_name, party }

test "a save holds only what changed, with each added or removed child as one change" {
  var form = party()
  expect form.begin_save() is none
  form.set(city, "Oslo", at(0s))
  form.set(ann_name, "Anne", at(0s))
  form.remove(ann, at(0s))
  form.add(bo, at(0s))
  form.add(bo + ["gifts", "hat"], at(0s))
  contents = Snapshot<Text> {
    fields: [(["gifts", "hat", "note"], ""), (["name"], "?")],
    children: [["gifts", "hat"]],
  }

  save = begin(edit form)
  expect save.changes == [
    Change { path: ann, action: :remove },
    Change { path: bo, action: :put(contents) },
    Change { path: city, action: :set("Oslo") },
  ]

  expect form.inspect(city) == Field { value: "Oslo", saved: "", is_dirty: true, is_saving: true }
  form.finish_save(save, :stored, at(1s))
  expect form.is_all_saved() and not form.is_dirty() and form.inspect(city).saved == "Oslo"
}

test "confirming a save doesn't clear a later edit" {
  var form = party()
  form.set(title, "Gal", at(0s))
  save = begin(edit form)
  form.set(title, "Gala", at(1s))
  form.finish_save(save, :stored, at(2s))
  expect form.inspect(title) == Field { value: "Gala", saved: "Gal", is_dirty: true }
  expect begin(edit form).changes == [Change { path: title, action: :set("Gala") }]
}

test "a field that's changed back during a save is sent again only if that save succeeds" {
  var form = party()
  form.set(title, "Gala", at(0s))
  save = begin(edit form)
  if each(true, false) { form.set(title, "Picnic", at(1s)) } else { form.revert(title, at(1s)) }
  expect not form.is_dirty() and not form.is_all_saved()

  var refused = copy form
  refused.finish_save(save, :refused, at(2s))
  expect refused.is_all_saved()

  form.finish_save(save, :stored, at(2s))
  expect begin(edit form).changes == [Change { path: title, action: :set("Picnic") }]
}

test "children that are changed back during a save are sent again" {
  var form = party()
  form.remove(ann, at(0s))
  form.add(bo, at(0s))
  save = begin(edit form)
  form.revert([], at(1s))
  form.finish_save(save, :stored, at(2s))
  expect begin(edit form).changes == [
    Change { path: ann, action: :put(Snapshot { fields: [(["name"], "Ann")] }) },
    Change { path: bo, action: :remove },
  ]
}

test "after a partial success, only the stored changes count as saved" {
  var form = party()
  form.set(title, "Gala", at(0s))
  form.add(bo, at(0s))
  save = begin(edit form)
  if each(true, false) {
    form.finish_save(save, :stored, at(1s), except: [(bo, :refused)])
  } else {
    form.finish_save(save, :refused, at(1s), except: [(title, :stored)])
  }

  expect form.dirty_paths() == [bo, bo_name]
}

test "a second save has to wait, and a repeated answer isn't taken for the next save's" {
  var form = party()
  form.set(title, "Gal", at(0s))
  first = begin(edit form)
  form.set(title, "Gala", at(1s))
  expect form.begin_save() fails :already_saving
  form.finish_save(first, :stored, at(2s))
  expect form.finish_save(first, :stored, at(2s)) fails :not_in_flight(1)
  _ = begin(edit form)
  expect form.finish_save(first, :stored, at(3s)) fails :not_in_flight(1)
  expect form.is_saving() and form.is_dirty(title)
}

test "save ids rise within a tracker, and start again in a new one" {
  for _ in 0..2 {
    var form = party()
    for id in 1..=3 {
      form.set(title, "Gala {id}", at(0s))
      save = begin(edit form)
      expect save.id == id
      form.finish_save(save, :stored, at(1s))
    }
  }
}

test "one edit among thousands of children is saved alone" {
  var form = party()
  for number in 0..5000 { form.add(["guests", "g{number}"], at(0s)) }
  save = begin(edit form)
  expect save.changes.size == 5000
  path: FieldPath = ["guests", "g250", "name"]
  form.set(path, "Cy", at(1s))
  form.finish_save(save, :stored, at(2s))
  expect form.keys(["guests"]).size == 5001 and not form.is_dirty(["guests", "g2500"])
  expect begin(edit form).changes == [Change { path, action: :set("Cy") }]
}
