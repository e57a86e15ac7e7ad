// The rules that span several calls. Each function makes the real calls, and its claims are proved
// for every state that a tracker can be in. The package's users can't import this file.
import ./dirty_fields { FieldPath, Outcome, Part, Refresh, Save, Snapshot, Timing, Tracker }
import ./src/answers { Answer }
import ./src/holds { is_in_change_touching }
import ./src/ledger { Content }
import ./src/storage

// Begins a save, types into a field while it's in flight, and then hears how it ended. Returns
// whether what was typed is still there, is dirty unless it equals what's confirmed, and
// wasn't itself taken for confirmed. Only what was sent may give way to a tidied value.
pub fn keeps_a_later_edit(
  edit form: Tracker<Text>,
  path: FieldPath,
  typed: Text,
  answer: Answer<Text>,
  now: MonotonicTime,
) -> Bool {
  claim if succeeds { result }

  before = form.inspect(path)
  save = form.begin_save() else return true
  form.set(path, typed, now)
  form.finish_save(save, answer.outcome, now, answer.except, answer.tidied)
  after = form.inspect(path)
  is_tidied = answer.tidied.any(listed => listed.0 == path and after.saved == listed.1)
  (after.value == typed or (is_tidied and before.value == typed and not after.is_dirty))
    and after.is_dirty == (after.saved != after.value)
    and (after.saved == before.value or after.saved == before.saved or is_tidied)
}

// Changes a dirty field back while it's being saved, and then hears that the save succeeded.
// Returns whether the field is dirty again, and is in the next save with its old value. If the
// server says that it stored that very value, the field has to be clean instead.
pub fn resends_what_was_changed_back(
  edit form: Tracker<Text>,
  path: FieldPath,
  tidied: [(FieldPath, Text)],
  now: MonotonicTime,
) -> Bool {
  claim if succeeds { result }

  before = form.inspect(path)
  original = before.saved else return true
  if not before.is_dirty or before.is_held { return true }  // It won't be in the save.

  save = form.begin_save() else return false
  prove is_being_sent(form, path)
  form.set(path, original, now)
  prove not form.held.holds_back(form.ledger, path)
  form.finish_save(save, :stored, now, tidied: tidied)
  if tidied.any(listed => listed.0 == path and listed.1 == original) {
    return form.inspect(path).value == original and not form.inspect(path).is_dirty
  }

  prove not form.held.holds_back(form.ledger, path)
  next = form.begin_save() else return false
  prove is_being_sent(form, path)
  after = form.inspect(path)
  prove after.is_dirty and after.value == original
  after.is_dirty
    and after.is_saving
    and after.value == original
    and next.changes.any(change => path.starts_with(change.path))
}

// Begins a save, and then hears an answer to any other, such as one from an earlier tracker.
// Returns whether that was turned away, and left the tracker just as it was.
pub fn ignores_an_answer_to_another_save(
  edit form: Tracker<Text>,
  other: Save<Text>,
  answer: Answer<Text>,
  now: MonotonicTime,
) -> ProofOnly<Bool> {
  claim if succeeds { result }

  save = form.begin_save() else return proof_only(true)
  if other == save { return proof_only(true) }

  spec before = form
  form.finish_save(other, answer.outcome, now, answer.except, answer.tidied) catch problem {
    return proof_only(problem == :not_in_flight(other.id) and identical(form, before))
  }

  proof_only(false)
}

// Begins a save, and gives each of its changes an outcome of its own. Returns whether that answer
// was accepted, since no other save could begin if it weren't.
pub fn accepts_any_partial_success(
  edit form: Tracker<Text>,
  outcome: Outcome,
  outcomes: Map<FieldPath, Outcome>,
  now: MonotonicTime,
) -> Bool {
  claim if succeeds { result }

  save = form.begin_save() else return true
  except = save.changes.map(change => (change.path, outcomes.get(change.path) else outcome))
  form.finish_save(save, outcome, now, except) catch _ { return false }
  not form.is_saving()
}

// Begins a save, makes any edit, and then answers with outcomes for described parts at any level.
// Returns whether that answer was accepted just if each of those parts touches a change.
pub fn accepts_an_answer_at_any_level(
  edit form: Tracker<Text>,
  later: Edit,
  outcome: Outcome,
  outcomes: Map<FieldPath, Outcome>,
  now: MonotonicTime,
) -> Bool {
  claim if succeeds { result }

  save = form.begin_save() else return true
  try_edit(edit form, later, now)
  for path, _ in outcomes { _ = form.is_dirty(path) }  // This fails unless the path is described.
  all_touch = outcomes.all(
    (path, _) => save.changes.any(
      change => path.starts_with(change.path) or change.path.starts_with(path)
    )
  )
  except = outcomes.map((path, listed) => (path, listed))
  prove every i, listed in except {
    every earlier in 0..i { except[earlier].0 != listed.0 }
  }

  prove every listed in except { outcomes.has(listed.0) }
  prove all_touch == every listed in except {
    any change in save.changes {
      change.path.is_prefix_of(listed.0) or listed.0.is_prefix_of(change.path)
    }
  }

  proof form.touching_goes_by_changes(save)
  form.finish_save(save, outcome, now, except) catch _ { return not all_touch }
  all_touch and not form.is_saving()
}

// Begins a save, makes any edit, and then answers with any tidied values. Returns whether that
// answer was accepted just if each is for a described field, and none is there twice.
pub fn accepts_values_for_any_fields(
  edit form: Tracker<Text>,
  later: Edit,
  outcome: Outcome,
  tidied: [(FieldPath, Text)],
  now: MonotonicTime,
) -> ProofOnly<Bool> {
  claim if succeeds { result }

  save = form.begin_save() else return proof_only(true)
  try_edit(edit form, later, now)
  spec is_acceptable = every i, listed in tidied {
    form.shape.is_field(listed.0) and every earlier in 0..i { tidied[earlier].0 != listed.0 }
  }

  form.finish_save(save, outcome, now, tidied: tidied) catch _ {
    return proof_only(not is_acceptable)
  }

  proof_only(is_acceptable and not form.is_saving())
}

// Begins a save, and hears any answer. Returns whether a field was confirmed and is shown as the
// server stored it, if the answer says that all of its change was stored, and otherwise kept both
// its values and any doubt.
pub fn confirms_only_whole_changes(
  edit form: Tracker<Text>,
  path: FieldPath,
  answer: Answer<Text>,
  now: MonotonicTime,
) -> ProofOnly<Bool> {
  claim if succeeds { result }

  before = form.inspect(path)
  save = form.begin_save() else return proof_only(true)
  proof form.storing_goes_by_changes(save, answer, path)
  prove if is_being_sent(form, path) {
    any change in save.changes { change.path.is_prefix_of(path) }
  }

  prove if storage.is_said_to_be_stored(save, answer, path) {
    form.flight is some(flight)
      and flight.began_with(form.ledger, path) == form.ledger.current(path)
  }

  form.finish_save(save, answer.outcome, now, answer.except, answer.tidied)
  after = form.inspect(path)
  proof_only(
    if storage.is_said_to_be_stored(save, answer, path) {
      after.saved == before.value.map(sent => answer.tidied_value(path) else sent)
        and after.value == after.saved
        and not after.is_in_doubt
    } else {
      after.saved == before.saved
        and after.value == before.value
        and (after.is_in_doubt or not before.is_in_doubt)
    }
  )
}

// Begins a save, and hears that it was stored, with any tidied values. Returns whether no other
// save is due or can begin.
pub fn tidying_is_no_edit(
  edit form: Tracker<Text>,
  tidied: [(FieldPath, Text)],
  now: MonotonicTime,
) -> Bool {
  claim if succeeds { result }

  save = form.begin_save() else return true
  form.finish_save(save, :stored, now, tidied: tidied)
  form.due_at() is none and form.begin_save() is none
}

// Hears that a field was stored with a tidied value, with any edits during that save and after it,
// and then refreshes. Returns whether the field isn't in conflict, if the server still has that
// value.
pub fn never_takes_tidying_for_a_conflict(
  edit form: Tracker<Text>,
  path: FieldPath,
  during: [Edit],
  answer: Answer<Text>,
  later: [Edit],
  contents: Snapshot<Text>,
  now: MonotonicTime,
) -> ProofOnly<Bool> {
  claim if succeeds { result }

  save = form.begin_save() else return proof_only(true)
  spec is_stored =
    form.ledger.current(path) is :value(_) and storage.is_said_to_be_stored(save, answer, path)
  prove if is_stored { is_being_sent(form, path) }
  for change in during { try_edit(edit form, change, now) }

  proof form.storing_goes_by_changes(save, answer, path)
  prove if is_stored {
    is_being_sent(form, path) and not form.held.has_conflict(path)
  }

  form.finish_save(save, answer.outcome, now, answer.except, answer.tidied)
  for change in later {
    invariant if is_stored and answer.tidied_value(path) is some(value) {
      form.ledger.saved(path) == :value(value) and not form.held.has_conflict(path)
    }

    try_edit(edit form, change, now)
  }

  token = form.begin_refresh()
  form.finish_refresh(token, contents, now)
  proof_only(
    if is_stored
        and answer.tidied_value(path) is some(value)
        and form.reads_as(contents, path, :value(value)) {
      not form.held.has_conflict(path)
    }
  )
}

// Hears an answer that leaves a field's change unknown, with any edits during that save and after
// it, and then refreshes. Returns whether the field isn't in conflict, if the server has a value
// that the answer accounts for.
pub fn never_blames_others_for_my_own_save(
  edit form: Tracker<Text>,
  path: FieldPath,
  during: [Edit],
  answer: Answer<Text>,
  later: [Edit],
  contents: Snapshot<Text>,
  found: Content<Text>,
  now: MonotonicTime,
) -> ProofOnly<Bool> {
  claim if succeeds { result }

  save = form.begin_save() else return proof_only(true)
  for change in during { try_edit(edit form, change, now) }

  spec is_mine = may_leave(form, answer, path, found)
  form.finish_save(save, answer.outcome, now, answer.except, answer.tidied)
  for change in later {
    invariant if is_mine {
      form.ledger.may_have_stored(path, found) and not form.held.has_conflict(path)
    }

    try_edit(edit form, change, now)
  }

  token = form.begin_refresh()
  form.finish_refresh(token, contents, now)
  proof_only(if is_mine and form.ledger.saved(path) == found { not form.held.has_conflict(path) })
}

// Returns whether the three calls that say if a field is dirty all agree with its two values.
pub fn reports_a_dirty_field(form: Tracker<Text>, path: FieldPath) -> Bool {
  claim if succeeds { result }

  field = form.inspect(path)
  differs = field.value != field.saved
  proof form.entries_fit(path)
  field.is_dirty == differs
    and form.is_dirty(path) == differs
    and form.dirty_paths().has(path) == differs
}

// Returns whether a child is among its parent's keys, and in the record's snapshot, just if it
// exists.
pub fn reports_a_child(form: Tracker<Text>, children: FieldPath, child: FieldPath) -> Bool {
  require child.starts_with(children) and child.size == children.size + 1
  claim if succeeds { result }

  exists = form.has(child)
  form.keys(children).has(child[children.size]) == exists
    and form.snapshot().children.has(child) == exists
}

// Reverts a field that has a saved value. Returns whether it has that value again, and another
// field still has its own.
pub fn reverts_one_field(
  edit form: Tracker<Text>,
  path: FieldPath,
  other: FieldPath,
  now: MonotonicTime,
) -> Bool {
  claim if succeeds { result }

  saved = form.inspect(path).saved else return true
  kept = form.get(other)
  proof form.entries_fit(path)
  form.revert(path, now) catch _ { return false }
  form.inspect(path).value == saved
    and not form.inspect(path).is_dirty
    and (other == path or form.inspect(other).value == kept)
}

pub type Edit =
  | set(FieldPath, Text)
  | add(FieldPath, Snapshot<Text>)
  | remove(FieldPath)
  | revert(FieldPath)

pub type Call =
  | change(Edit)
  | autosave
  | begin_save
  // The answer may be to any save, and is true of that one. The Content is what the server is left
  // with if the answer doesn't say that the whole change was stored, or that it was refused.
  | finish_save(Save<Text>, Answer<Text>, Content<Text>)
  | keep_mine(FieldPath)
  | begin_refresh
  // The token may be any, however old, and the contents may be anything.
  | finish_refresh(Refresh, Snapshot<Text>)
  // These two happen at the server. Someone else writes to it, or the app reads it.
  | write_elsewhere(Content<Text>)
  | read_server

// Loads a record of any shape, and makes any calls at any times, even ones that are refused. The
// server starts with what was loaded. Returns whether it has what the user sees at `path`, if the
// user is told that everything is saved. That needs the last accepted refresh to have brought what
// the app read for it, and nobody else to have written there since that read.
pub fn server_has_what_is_shown(
  parts: [Part<Text>],
  saved: Snapshot<Text>,
  timing: Timing,
  calls: [(Call, MonotonicTime)],
  path: FieldPath,
) -> ProofOnly<Bool> {
  claim if succeeds { result }

  var form = Tracker<Text>.new(parts, saved, timing)
  var sent: Save<Text>? = none
  var latest: Refresh? = none
  spec var on_server = form.ledger.current(path)

  // What was read for `latest`, unless someone wrote since.
  spec var reading: Content<Text>? = none
  spec var is_behind = false
  for (call, now) in calls {
    // The server has what's confirmed, wherever that isn't in doubt.
    invariant is_behind or storage.agrees(form.ledger, path, on_server)
    invariant if sent is some(save) { form.is_sending(save) } else { not form.is_saving() }

    // No save has got between a read and a refresh that could still be accepted.
    invariant every token: Refresh {
      if form.refresh == token { latest == token and (reading else on_server) == on_server }
    }

    match call {
      :change(change) => try_edit(edit form, change, now)
      :autosave => if form.autosave(now) is some(save) { sent = save }
      :begin_save => if not form.is_saving() { sent = form.begin_save() }
      :finish_save(save, answer, leftover) => {
        spec before = form
        form.finish_save(save, answer.outcome, now, answer.except, answer.tidied) catch _ {
          continue
        }

        spec left = storage.after(save, answer, leftover, path, on_server)
        prove if not is_behind { storage.agrees(form.ledger, path, left) } by {
          form.finishing_keeps_agreement(before, save, answer, leftover, path, on_server)
        }

        spec on_server = left
        sent = none
      }
      :keep_mine(part) => form.keep_mine(part, now) catch _ {}
      :begin_refresh => {
        latest = form.begin_refresh() catch _ { continue }
        spec reading = none
      }
      :finish_refresh(token, contents) => {
        spec before = form
        form.finish_refresh(token, contents, now) catch _ { continue }
        prove before.refresh == token
        spec is_behind = latest == token
          and not (reading is some(content) and form.reads_as(contents, path, content))
      }
      :write_elsewhere(content) => {
        spec on_server = content
        spec reading = none
        spec is_behind = true
      }
      :read_server => {
        spec reading = on_server
      }
    }
  }

  proof_only(if form.is_all_saved() and not is_behind { on_server == form.ledger.current(path) })
}

// Finishes a refresh that leaves a field or a child dirty, with a version from someone else, and
// then makes any calls. Returns whether no save touches it until it's clean, or I keep mine for a
// path that touches its held change.
pub fn never_overwrites_a_conflict(
  edit form: Tracker<Text>,
  token: Refresh,
  contents: Snapshot<Text>,
  refreshed_at: MonotonicTime,
  calls: [(Call, MonotonicTime)],
  path: FieldPath,
) -> ProofOnly<Bool> {
  claim if succeeds { result }

  spec before = form
  form.finish_refresh(token, contents, refreshed_at)
  spec theirs = form.ledger.saved(path)
  spec var is_unsettled = theirs != form.ledger.current(path)
    and theirs != before.ledger.saved(path)
    and not before.ledger.may_have_stored(path, theirs)
  spec var is_overwritten = false
  for (call, now) in calls {
    invariant not is_overwritten and if is_unsettled { form.held.has_conflict(path) }

    held = form.held_paths()
    spec is_kept = call is :keep_mine(part) and any change: FieldPath {
      held.has(change)
        and change.is_prefix_of(path)
        and (change.is_prefix_of(part) or part.is_prefix_of(change))
    }

    prove if call is :keep_mine(part)
        and form.held.has_conflict(path)
        and is_in_change_touching(form.ledger, path, part) {
      is_kept
    }

    if try_call(edit form, call, now) is some(save) {
      spec is_overwritten = is_overwritten or (is_unsettled and touches(save, path))
    }

    spec is_unsettled =
      is_unsettled and not is_kept and form.ledger.current(path) != form.ledger.saved(path)
  }

  proof_only(not is_overwritten)
}

// Finishes a refresh that finds a field's child deleted, makes any calls, and reverts the field.
// Returns whether it has the value that was saved before, unless it has left my record or got
// another saved value meanwhile.
pub fn a_deletion_never_loses_a_saved_value(
  edit form: Tracker<Text>,
  token: Refresh,
  contents: Snapshot<Text>,
  calls: [Call],
  path: FieldPath,
  now: MonotonicTime,
) -> Bool {
  claim if succeeds { result }

  saved = form.inspect(path).saved else return true
  proof form.saved_field_is_not_deleted(path)
  form.finish_refresh(token, contents, now)
  if not is_only_mine(form, path) { return true }
  for call in calls {
    invariant form.is_only_mine(path) and goes_back_to(form, path, saved)

    _ = try_call(edit form, call, now)
    if not is_only_mine(form, path) { return true }
  }

  proof form.field_reverts_to_baseline(path)
  form.revert(path, now) catch _ { return false }
  form.inspect(path).value == saved
}

// Whether a field is in my record, and has no saved value.
fn is_only_mine(form: Tracker<Text>, path: FieldPath) -> Bool {
  claim if succeeds { result == form.is_only_mine(path) }

  field = form.inspect(path)
  field.value is not none and field.saved is none
}

// Begins a refresh, and makes any calls. If one of them began a save, returns whether that refresh
// is turned away as stale, and leaves the tracker just as it was.
pub fn ignores_a_stale_refresh(
  edit form: Tracker<Text>,
  calls: [(Call, MonotonicTime)],
  contents: Snapshot<Text>,
  refreshed_at: MonotonicTime,
) -> ProofOnly<Bool> {
  claim if succeeds { result }

  token = form.begin_refresh()
  var has_saved = false
  for (call, now) in calls {
    invariant form.has_given(token) and not (has_saved and form.refresh == token)

    if try_call(edit form, call, now) is not none { has_saved = true }
  }

  if not has_saved { return proof_only(true) }
  spec before = form
  form.finish_refresh(token, contents, refreshed_at) catch problem {
    return proof_only(problem is :stale_refresh and identical(form, before))
  }

  proof_only(false)
}

// Makes a call, which may be refused, and returns any save that it began.
fn try_call(edit form: Tracker<Text>, call: Call, now: MonotonicTime) -> Save<Text>? {
  claim every path: FieldPath {
    if result is some(save) and (old form).held.has_conflict(path) { not touches(save, path) }
  }

  claim every path: FieldPath {
    if (old form).held.has_conflict(path) and form.ledger.current(path) != form.ledger.saved(path) {
      form.held.has_conflict(path)
        or (call is :keep_mine(part) and is_in_change_touching(old form.ledger, path, part))
    }
  }

  claim every path: FieldPath {
    every value: Text {
      if (old form).is_only_mine(path)
          and form.is_only_mine(path)
          and goes_back_to(old form, path, value) {
        goes_back_to(form, path, value)
      }
    }
  }

  claim every token: Refresh {
    if (old form).has_given(token) {
      form.has_given(token)
        and if form.refresh == token { (old form).refresh == token and result is none }
    }
  }

  match call {
    :change(change) => try_edit(edit form, change, now)
    :autosave => return form.autosave(now)
    :begin_save => return form.begin_save() catch _ { none }
    :finish_save(save, answer, _) => form.finish_save(
      save, answer.outcome, now, answer.except, answer.tidied,
    ) catch _ {}
    :keep_mine(part) => form.keep_mine(part, now) catch _ {}
    :begin_refresh => _ = form.begin_refresh() catch _ { return none }
    :finish_refresh(token, contents) => form.finish_refresh(token, contents, now) catch _ {}
    :write_elsewhere(_) | :read_server => {}
  }

  none
}

fn try_edit(edit form: Tracker<Text>, change: Edit, now: MonotonicTime) {
  claim form.is_saving() == (old form).is_saving()
  claim every path: FieldPath {
    form.ledger.saved(path) == (old form).ledger.saved(path)
      and if form.held.has_conflict(path) { (old form).held.has_conflict(path) }
  }

  claim every save: Save<Text> {
    if (old form).is_sending(save) { form.is_sending(save) }
  }

  match change {
    :set(path, value) => form.set(path, value, now) catch _ {}
    :add(child, contents) => form.add(child, now, contents) catch _ {}
    :remove(child) => form.remove(child, now) catch _ {}
    :revert(path) => form.revert(path, now) catch _ {}
  }
}

// The terms of the claims

spec fn is_being_sent(form: Tracker<Text>, path: FieldPath) -> Bool {
  form.flight is some(flight) and flight.sent.has(path)
}

// Whether an answer leaves a path of the save in flight unknown, and accounts for this content.
spec fn may_leave(
  form: Tracker<Text>,
  answer: Answer<Text>,
  path: FieldPath,
  content: Content<Text>,
) -> Bool {
  form.flight is some(flight)
    and answer.outcome_at(flight, path) is :unknown
    and flight.sent.get(path) is some(sent)
    and answer.accounts_for(form.shape, path, sent, content)
}

spec fn touches(save: Save<Text>, path: FieldPath) -> Bool {
  any change in save.changes {
    change.path.is_prefix_of(path) or path.is_prefix_of(change.path)
  }
}

spec fn goes_back_to(form: Tracker<Text>, path: FieldPath, value: Text) -> Bool {
  form.baseline_spec(path, path) == :value(value) and not form.is_deleting(path)
}
