// Compares a Tracker with the model.
import dirty_fields { FieldPath, Save, Snapshot, Tracker }
import ./model { Model }
import ./records { applied, child_mark, is_in, missing_around }

// Checks all that can be read from a Tracker.
pub fn check_reads(form: Tracker<Text>, model: Model) {
  check_fields(form, model)
  check_last_saved(form, model)
  check_children(form, model)
  expect form.dirty_paths() == model.differences([])
  expect form.held_paths() == model.held()
  for part in model.layout.parts() {
    expect form.is_dirty(part) == not model.differences(part).is_empty()
    check_snapshot(form, model, part)
  }

  expect form.is_saving() == (model.save is not none)
  expect form.is_all_saved() == model.is_all_saved()
  expect (form.due_at() is none) == (model.save is not none or model.is_idle())
  expect form.due_at() == model.due_at()
}

// A save that's handed out has to bring what's confirmed up to date, and do no more.
pub fn check_save(save: Save<Text>, model: Model) {
  expect model.save is none and not save.changes.is_empty()
  expect applied(model.confirmed, save.changes.reversed())
    == model.brought_up_to_date(model.confirmed)
  for change in save.changes {
    expect save.changes.count(other => change.path.starts_with(other.path)) == 1
    expect model.shown.get(change.path) != model.confirmed.get(change.path)
      or model.in_doubt.has(change.path)
  }

  held = model.held()
  expect save.changes.map(change => change.path)
    == model.changes().filter(path => not held.has(path))
}

fn check_fields(form: Tracker<Text>, model: Model) {
  held = model.held()
  for path in model.layout.fields() {
    field = form.inspect(path)
    expect field.value == model.shown.get(path) and field.saved == model.confirmed.get(path)
    expect field.is_dirty == not model.differences(path).is_empty()
    expect field.is_saving == model.saving.has(path)
      and field.is_in_doubt == model.in_doubt.has(path)
    expect field.is_held == (field.is_dirty and is_in(path, held))
    if model.shown.get(path) is some(value) {
      expect form.get(path) == value
    } else {
      expect form.get(path) fails :no_such_child(_)
    }
  }
}

fn check_children(form: Tracker<Text>, model: Model) {
  for child in model.layout.children { expect form.has(child) == model.shown.has(child) }
  for list in model.layout.lists {
    if missing_around(model.layout, model.shown, list).is_empty() {
      present = model.layout.children.filter(
        child => child[..child.size - 1] == list and model.shown.has(child)
      )
      expect form.keys(list) == present.map(child => child[list.size]).sorted()
    } else {
      expect form.keys(list) fails :no_such_child(_)
    }
  }
}

fn check_snapshot(form: Tracker<Text>, model: Model, part: FieldPath) {
  if model.layout.children.any(child => part.starts_with(child) and not model.shown.has(child)) {
    expect form.snapshot(part) fails :no_such_child(_)
    return
  }

  var inside = Snapshot<Text> {}
  for path in model.shown.keys().filter(path => path.starts_with(part)).sorted() {
    if model.shown[path] != child_mark {
      inside.fields.push((path[part.size..], model.shown[path]))
    } else if path != part {
      inside.children.push(path[part.size..])
    }
  }

  expect form.snapshot(part) == inside
}

// Someone else's deleting a child never makes reverting a field lose the value that I last saved.
fn check_last_saved(form: Tracker<Text>, model: Model) {
  for field, value in model.last_saved {
    var reverted = copy form
    reverted.revert(field, model.now())
    expect reverted.get(field) == value
  }
}
