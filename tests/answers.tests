// Which answers `finish_save` takes, and what each one means.
import dirty_fields { FieldPath, Snapshot, Tracker }
import ./helpers { at, begin, city, title }

const g1_name: FieldPath = ["guests", "g1", "name"]

fn picnic() -> Tracker<Text> {
  Tracker<Text>.new(
    [
      :field("title", ""),
      :group("venue", [:field("city", ""), :field("street", "")]),
      :children("guests", [:field("name", ""), :field("email", "")]),
    ],
    Snapshot { fields: [(title, "Picnic"), (g1_name, "Ann")] },
  )
}

test "a late answer to another tracker's save doesn't mark an edit as saved" {
  var closed = picnic(), form = picnic()
  closed.set(title, "Gala", at(0s))
  late = begin(edit closed)
  form.set(city, "Oslo", at(0s))
  own = begin(edit form)
  expect form.finish_save(late, :stored, at(5s)) fails :not_in_flight(1)
  expect form.is_saving() and form.inspect(city).saved == ""

  form.finish_save(own, :refused, at(5s))
  expect form.is_dirty(city) and form.due_at() == at(7s)
}

test "a save of the same field is told apart by its value, and later edits don't matter" {
  var closed = picnic(), differs = picnic(), same = picnic()
  closed.set(title, "Gala", at(0s))
  late = begin(edit closed)

  differs.set(title, "Galas", at(0s))
  _ = begin(edit differs)
  expect differs.finish_save(late, :stored, at(5s)) fails :not_in_flight(1)
  expect differs.is_saving() and differs.inspect(title).saved == "Picnic"

  same.set(title, "Gala", at(0s))
  _ = begin(edit same)
  same.set(title, "Ball", at(1s))
  same.finish_save(late, :stored, at(5s))
  expect same.inspect(title).saved == "Gala" and same.is_dirty(title)
}
