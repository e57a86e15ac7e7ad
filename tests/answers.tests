// Which answers `finish_save` takes, and what each one means.
import dirty_fields { Change, Field, FieldPath, Outcome, Save, Timing, Tracker }
import ./setups/helpers { at, begin, city, title }
import ./setups/party { ann_name, bo, bo_name, party }
import ./setups/picnic {
  add_bo_with_bad_email, g1, g1_email, g1_name, g2, g2_email, g2_name, picnic, put_guest, street,
  venue,
}

test "a late answer to another tracker's save doesn't mark an edit as saved" {
  var closed = picnic(), form = picnic()
  closed.set(title, "Gala", at(0s))
  late = begin(edit closed)
  form.set(city, "Oslo", at(0s))
  own = begin(edit form)
  expect form.finish_save(late, :stored, at(5s)) fails :not_in_flight(1)
  expect form.is_saving() and form.inspect(city).saved == ""

  form.finish_save(own, :refused, at(5s))
  expect form.is_dirty(city) and form.due_at() == at(7s)
}

test "a save of the same field is told apart by its value, and later edits don't matter" {
  var closed = picnic(), differs = picnic(), same = picnic()
  closed.set(title, "Gala", at(0s))
  late = begin(edit closed)

  differs.set(title, "Galas", at(0s))
  _ = begin(edit differs)
  expect differs.finish_save(late, :stored, at(5s)) fails :not_in_flight(1)
  expect differs.is_saving() and differs.inspect(title).saved == "Picnic"

  same.set(title, "Gala", at(0s))
  _ = begin(edit same)
  same.set(title, "Ball", at(1s))
  same.finish_save(late, :stored, at(5s))
  expect same.inspect(title).saved == "Gala" and same.is_dirty(title)
}

test "a save whose changes are in another order isn't the one in flight" {
  var form = picnic()
  form.set(title, "Gala", at(0s))
  form.set(city, "Oslo", at(0s))
  save = begin(edit form)
  reordered = Save { ..save, changes: save.changes.reversed() }
  expect form.finish_save(reordered, :stored, at(2s)) fails :not_in_flight(1)
  expect form.is_saving()
  form.finish_save(save, :stored, at(2s))
  expect form.is_all_saved()
}

// Changes the title, adds a guest with a bad email, and begins to save both.
fn begin_with_bad_email(edit form: Tracker<Text>) -> Save<Text> {
  form.set(title, "Gala", at(0s))
  add_bo_with_bad_email(edit form)
  begin(edit form)
}

test "a new child with one refused field is in doubt, and is sent again whole" {
  var form = picnic()
  form.finish_save(begin_with_bad_email(edit form), :stored, at(5s), [(g2_email, :refused)])
  expect not form.is_dirty(title) and form.due_at() == at(7s)
  for (path, value) in [(g2_name, " Bo "), (g2_email, "bad")] {
    expect form.inspect(path)
      == Field<Text> { value, saved: none, is_dirty: true, is_in_doubt: true }
  }

  form.set(g2_email, "bo@x", at(6s))
  expect begin(edit form).changes == [put_guest(g2, " Bo ", "bo@x")]
}

test "a new child that the server may have kept in part is deleted there once it's removed" {
  var form = picnic()
  form.finish_save(begin_with_bad_email(edit form), :stored, at(5s), [(g2_email, :refused)])
  form.remove(g2, at(6s))
  expect not form.is_dirty() and not form.is_all_saved()

  save = begin(edit form)
  expect save.changes == [Change { path: g2, action: :remove }]
  form.finish_save(save, :stored, at(7s))
  expect form.is_all_saved()
}

test "a field that's refused along with its child leaves nothing in doubt" {
  var form = picnic()
  save = begin_with_bad_email(edit form)
  form.finish_save(save, :refused, at(5s), [(title, :stored), (g2_email, :refused)])
  expect not form.is_dirty(title)
  for path in [title, g2_name, g2_email] { expect not form.inspect(path).is_in_doubt }
  form.remove(g2, at(6s))
  expect form.is_all_saved()
}

test "each change takes the outcome of the innermost path around it, in any order" {
  var form = picnic()
  for path in [title, city, street, g1_email] { form.set(path, "new", at(0s)) }
  var except: List<(FieldPath, Outcome)> = [(venue, :refused), (street, :stored), (g1, :unknown)]
  except.swap(0, each(0..3))
  except.swap(1, each(1..3))
  form.finish_save(begin(edit form), :stored, at(5s), except)
  expect form.dirty_paths() == [g1_email, city]
  expect not form.inspect(city).is_in_doubt
  expect form.inspect(g1_email).is_in_doubt and not form.inspect(g1_name).is_in_doubt
}

test "a removed child with one refused field is in doubt, and is put back whole if it's reverted" {
  var form = picnic()
  form.remove(g1, at(0s))
  form.finish_save(begin(edit form), :stored, at(5s), [(g1_name, :refused)])
  expect form.inspect(g1_name).saved == "Ann" and form.inspect(g1_name).is_in_doubt
  form.revert(g1, at(6s))
  expect begin(edit form).changes == [put_guest(g1, "Ann", "")]
}

test "a refused path inside a removed child counts, even if it never existed" {
  var form = picnic()
  form.remove(g1, at(0s))
  form.finish_save(begin(edit form), :stored, at(2s), [(g1 + ["gifts", "hat", "note"], :refused)])
  expect form.inspect(g1_name).saved == "Ann" and form.inspect(g1_name).is_in_doubt
  expect form.due_at() == at(4s)
  expect form.autosave(at(4s))?.changes == [Change { path: g1, action: :remove }]
}

test "an answer about something that touches none of the changes is refused" {
  var form = party()
  form.add(bo, at(0s))
  save = begin(edit form)
  stray = each(title, ann_name, bo_name + ["first"])
  expect form.finish_save(save, :stored, at(1s), [(stray, :refused)]) fails :not_in_save(_)
  expect form.finish_save(save, :stored, at(1s), [(bo, :refused), (bo, :stored)]) fails :duplicate(
    _
  )
  expect form.is_saving() and form.is_dirty(bo)
}

test "a path that's mistyped, touches no change or is listed twice leaves the save in flight" {
  var form = picnic()
  save = begin_with_bad_email(edit form)
  for stray in [g2 + ["emial"], venue, g1] {
    expect form.finish_save(save, :stored, at(5s), [(stray, :refused)]) fails :not_in_save(path)
      and path == stray
  }

  twice: List<(FieldPath, Outcome)> = [(g2_email, :refused), (g2_email, each(Outcome.all))]
  expect form.finish_save(save, :stored, at(5s), twice) fails :duplicate(path) and path == g2_email
  expect form.is_saving()
  form.finish_save(save, :stored, at(5s))
  expect form.is_all_saved()
}

test "an answer with several faults fails with the first in except, or else the first in tidied" {
  var form = picnic()
  form.set(title, "Gala", at(0s))
  save = begin(edit form)
  now = at(2s)
  strays: List<(FieldPath, Outcome)> = [(venue, :refused), (["titel"], :refused)]
  expect form.finish_save(save, :stored, now, strays, [(g1, "")]) fails :not_in_save(["venue"])

  refused_twice: List<(FieldPath, Outcome)> = [(title, :refused), (title, :refused)]
  typo: List<(FieldPath, Text)> = [(["titel"], "Gala")]
  expect form.finish_save(save, :stored, now, refused_twice, typo) fails :duplicate(["title"])

  twice: List<(FieldPath, Text)> = [(title, "Gala"), (title, "Gala")]
  expect form.finish_save(save, :stored, now, [], twice + typo) fails :duplicate(["title"])
  expect form.finish_save(save, :stored, now, [], typo + twice) fails :not_in_save(["titel"])
}

test "a retry goes by the outcomes that the changes end up with" {
  var form = picnic(Timing { quiet: 3s })
  save = begin_with_bad_email(edit form)
  var mixed = copy form
  form.set(city, "Oslo", at(5s))
  form.finish_save(save, :refused, at(5s), [
    ([], :unknown),
    (title, :stored),
    (["guests"], :stored),
  ])
  expect form.dirty_paths() == [city] and form.due_at() == at(8s)

  // Each of her fields is listed as stored, but she herself isn't.
  mixed.finish_save(save, :refused, at(5s), [
    (title, :stored),
    (g2_name, :stored),
    (g2_email, :stored),
  ])
  expect mixed.inspect(g2_name).is_in_doubt and mixed.due_at() == at(7s)
}

test "an answer can name a part inside or around each of thousands of changes" {
  var form = picnic(), except = List<(FieldPath, Outcome)>()
  guests: List<FieldPath> = List.filled_by(2000, number => ["guests", "n{number}"])
  for guest in guests { form.add(guest, at(0s)) }
  for guest in guests { except.push((guest + ["email"], :refused)) }
  form.finish_save(begin(edit form), :stored, at(5s), except)
  expect guests.all(guest => form.inspect(guest + ["name"]).is_in_doubt)
  form.finish_save(begin(edit form), :stored, at(7s))

  for guest in guests { form.set(guest + ["name"], "Cy", at(8s)) }
  form.finish_save(begin(edit form), :refused, at(9s), guests.map(guest => (guest, Outcome.stored)))
  expect form.is_all_saved()
}
