// The rules that span several calls. Each function makes the real calls, and its claims are proved
// for every state that a tracker can be in. The package's users can't import this file.
import ./dirty_fields { FieldPath, Outcome, Part, Save, Snapshot, Timing, Tracker }
import ./src/ledger { Content }
import ./src/storage

// Begins a save, types into a field while it's in flight, and then hears how it ended. Returns
// whether what was typed is still there, is dirty unless it equals what's confirmed, and
// wasn't itself taken for confirmed.
pub fn keeps_a_later_edit(
  edit form: Tracker<Text>,
  path: FieldPath,
  typed: Text,
  outcome: Outcome,
  except: [(FieldPath, Outcome)],
  now: MonotonicTime,
) -> Bool {
  claim if succeeds { result }

  before = form.inspect(path)
  save = form.begin_save() else return true
  form.set(path, typed, now)
  form.finish_save(save, outcome, now, except)
  after = form.inspect(path)
  after.value == typed
    and after.is_dirty == (after.saved != typed)
    and (after.saved == before.value or after.saved == before.saved)
}

// Changes a dirty field back while it's being saved, and then hears that the save succeeded.
// Returns whether the field is dirty again, and is in the next save with its old value.
pub fn resends_what_was_changed_back(
  edit form: Tracker<Text>,
  path: FieldPath,
  now: MonotonicTime,
) -> Bool {
  claim if succeeds { result }

  before = form.inspect(path)
  original = before.saved else return true
  if not before.is_dirty or before.is_held { return true }  // It won't be in the save.

  save = form.begin_save() else return false
  prove not form.holds_back(path)
  prove form.is_sending_entry(path)
  form.set(path, original, now)
  prove not form.holds_back(path)
  form.finish_save(save, :stored, now)
  prove not form.holds_back(path)
  next = form.begin_save() else return false
  prove form.is_sending_entry(path)
  after = form.inspect(path)
  prove after.is_dirty and after.value == original
  prove after.is_saving
  prove any change in next.changes { change.path.is_prefix_of(path) }
  after.is_dirty
    and after.is_saving
    and after.value == original
    and next.changes.any(change => path.starts_with(change.path))
}

// Begins a save, and then hears an answer to any other, such as one from an earlier tracker.
// Returns whether that was turned away, and left the tracker just as it was.
pub fn ignores_an_answer_to_another_save(
  edit form: Tracker<Text>,
  other: Save<Text>,
  outcome: Outcome,
  except: [(FieldPath, Outcome)],
  now: MonotonicTime,
) -> ProofOnly<Bool> {
  claim if succeeds { result }

  save = form.begin_save() else return proof_only(true)
  if other == save { return proof_only(true) }

  spec before = form
  form.finish_save(other, outcome, now, except) catch problem {
    return proof_only(problem == :not_in_flight(other.id) and identical(form, before))
  }

  proof_only(false)
}

// Begins a save, and gives each of its changes an outcome of its own. Returns whether that answer
// was accepted, since no other save could begin if it weren't.
pub fn accepts_any_partial_success(
  edit form: Tracker<Text>,
  usual: Outcome,
  outcomes: Map<FieldPath, Outcome>,
  now: MonotonicTime,
) -> Bool {
  claim if succeeds { result }

  save = form.begin_save() else return true
  except = save.changes.map(change => (change.path, outcomes.get(change.path) else usual))
  form.finish_save(save, usual, now, except) catch _ { return false }
  not form.is_saving()
}

// Begins a save, makes any edit, and then answers with outcomes for described parts at any level.
// Returns whether that answer was accepted just if each of those parts touches a change.
pub fn accepts_an_answer_at_any_level(
  edit form: Tracker<Text>,
  later: Edit,
  usual: Outcome,
  outcomes: Map<FieldPath, Outcome>,
  now: MonotonicTime,
) -> Bool {
  claim if succeeds { result }

  save = form.begin_save() else return true
  try_edit(edit form, later, now)
  for path, _ in outcomes { _ = form.is_dirty(path) }  // This fails unless the path is described.
  all_touch = outcomes.all(
    (path, _) => save.changes.any(
      change => path.starts_with(change.path) or change.path.starts_with(path)
    )
  )
  except = outcomes.map((path, outcome) => (path, outcome))
  prove every i, listed in except {
    every earlier in 0..i { except[earlier].0 != listed.0 }
  }

  prove every listed in except { outcomes.has(listed.0) }
  prove all_touch == every listed in except {
    any change in save.changes {
      change.path.is_prefix_of(listed.0) or listed.0.is_prefix_of(change.path)
    }
  }

  proof form.touching_goes_by_changes(save)
  form.finish_save(save, usual, now, except) catch _ { return not all_touch }
  all_touch and not form.is_saving()
}

// Begins a save, and hears any answer. Returns whether a field was confirmed if the answer says
// that all of its change was stored, and otherwise kept its saved value and any doubt.
pub fn confirms_only_whole_changes(
  edit form: Tracker<Text>,
  path: FieldPath,
  usual: Outcome,
  except: [(FieldPath, Outcome)],
  now: MonotonicTime,
) -> ProofOnly<Bool> {
  claim if succeeds { result }

  before = form.inspect(path)
  save = form.begin_save() else return proof_only(true)
  proof form.storing_goes_by_changes(save, usual, except, path)
  form.finish_save(save, usual, now, except)
  after = form.inspect(path)
  proof_only(
    if storage.is_said_to_be_stored(save, usual, except, path) {
      after.saved == before.value and not after.is_in_doubt
    } else {
      after.saved == before.saved and (after.is_in_doubt or not before.is_in_doubt)
    }
  )
}

// Returns whether the three calls that say if a field is dirty all agree with its two values.
pub fn reports_a_dirty_field(form: Tracker<Text>, path: FieldPath) -> Bool {
  claim if succeeds { result }

  field = form.inspect(path)
  differs = field.value != field.saved
  proof form.entries_fit(path)
  field.is_dirty == differs
    and form.is_dirty(path) == differs
    and form.dirty_paths().has(path) == differs
}

// Returns whether a child is among its parent's keys, and in the record's snapshot, just if it
// exists.
pub fn reports_a_child(form: Tracker<Text>, children: FieldPath, child: FieldPath) -> Bool {
  require child.starts_with(children) and child.size == children.size + 1
  claim if succeeds { result }

  exists = form.has(child)
  form.keys(children).has(child[children.size]) == exists
    and form.snapshot().children.has(child) == exists
}

// Reverts a field that has a saved value. Returns whether it has that value again, and another
// field still has its own.
pub fn reverts_one_field(
  edit form: Tracker<Text>,
  path: FieldPath,
  other: FieldPath,
  now: MonotonicTime,
) -> Bool {
  claim if succeeds { result }

  saved = form.inspect(path).saved else return true
  kept = form.get(other)
  proof form.entries_fit(path)
  form.revert(path, now) catch _ { return false }
  form.inspect(path).value == saved
    and not form.inspect(path).is_dirty
    and (other == path or form.inspect(other).value == kept)
}

pub type Edit =
  | set(FieldPath, Text)
  | add(FieldPath, Snapshot<Text>)
  | remove(FieldPath)
  | revert(FieldPath)

pub type Call =
  | change(Edit)
  | autosave
  | begin_save
  // The answer may be to any save, and is true of that one. The Content is what the server is left
  // with if the answer doesn't say that the whole change was stored, or that it was refused.
  | finish_save(Save<Text>, Outcome, List<(FieldPath, Outcome)>, Content<Text>)

// Loads a record of any shape, and makes any calls at any times, even ones that are refused. The
// server starts with what was loaded. Returns whether it has what the user sees at `path`, if the
// user is told that everything is saved.
pub fn server_has_what_is_shown(
  parts: [Part<Text>],
  saved: Snapshot<Text>,
  timing: Timing,
  calls: [(Call, MonotonicTime)],
  path: FieldPath,
) -> ProofOnly<Bool> {
  claim if succeeds { result }

  var form = Tracker<Text>.new(parts, saved, timing)
  var sent: Save<Text>? = none
  spec var held = form.shown(path)
  for (call, now) in calls {
    // The server has what's confirmed, wherever that isn't in doubt.
    invariant form.agrees_with(path, held)
    invariant if sent is some(save) { form.is_sending(save) } else { not form.is_saving() }

    match call {
      :change(change) => try_edit(edit form, change, now)
      :autosave => if form.autosave(now) is some(save) { sent = save }
      :begin_save => if not form.is_saving() { sent = form.begin_save() }
      :finish_save(save, outcome, except, leftover) => {
        spec before = form
        form.finish_save(save, outcome, now, except) catch _ { continue }
        proof form.finishing_keeps_agreement(before, save, outcome, except, leftover, path, held)
        spec held = storage.after(save, outcome, except, leftover, path, held)
        sent = none
      }
    }
  }

  proof_only(if form.is_all_saved() { held == form.shown(path) })
}

fn try_edit(edit form: Tracker<Text>, change: Edit, now: MonotonicTime) {
  claim form.is_saving() == (old form).is_saving()
  claim every save: Save<Text> {
    if (old form).is_sending(save) { form.is_sending(save) }
  }

  match change {
    :set(path, value) => form.set(path, value, now) catch _ {}
    :add(child, contents) => form.add(child, now, contents) catch _ {}
    :remove(child) => form.remove(child, now) catch _ {}
    :revert(path) => form.revert(path, now) catch _ {}
  }
}
