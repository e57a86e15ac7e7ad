// The rules that span several calls. Each function makes the real calls, and its claims are proved
// for every state that a tracker can be in. The package's users can't import this file.
import ./dirty_fields { FieldPath, Outcome, Tracker }

// Begins a save, types into a field while it's in flight, and then hears how it ended. Returns
// whether what was typed is still there, is dirty unless it equals what's confirmed, and
// wasn't itself taken for confirmed.
pub fn keeps_a_later_edit(
  edit form: Tracker<Text>,
  path: FieldPath,
  typed: Text,
  outcome: Outcome,
  except: [(FieldPath, Outcome)],
  now: MonotonicTime,
) -> Bool {
  claim if succeeds { result }

  before = form.inspect(path)
  save = form.begin_save() else return true
  form.set(path, typed, now)
  form.finish_save(save.id, outcome, now, except)
  after = form.inspect(path)
  after.value == typed
    and after.is_dirty == (after.saved != typed)
    and (after.saved == before.value or after.saved == before.saved)
}

// Changes a dirty field back while it's being saved, and then hears that the save succeeded.
// Returns whether the field is dirty again, and is in the next save with its old value.
pub fn resends_what_was_changed_back(
  edit form: Tracker<Text>,
  path: FieldPath,
  now: MonotonicTime,
) -> Bool {
  claim if succeeds { result }

  before = form.inspect(path)
  original = before.saved else return true
  if not before.is_dirty { return true }

  save = form.begin_save() else return false
  form.set(path, original, now)
  form.finish_save(save.id, :stored, now)
  next = form.begin_save() else return false
  after = form.inspect(path)
  after.is_dirty
    and after.is_saving
    and after.value == original
    and next.changes.any(change => path.starts_with(change.path))
}
