// Tracks which parts of a nested record differ from what was last saved, and stays correct when
// editing continues while a save is in flight.
//
// A Tracker reads no clock and sends nothing. Its caller reports each edit with the time, and does
// the saving.
//
// This file has every call. Each begins with its claims, which say exactly what it does, and
// `stet doc dirty_fields.stet --code` prints it without those. src/tracker/state.stet declares the
// Tracker itself.

pub module

part src/tracker/state, src/tracker/terms, src/proofs/tracker

import ./src/answers { Answer }
import ./src/deletions { Deletions }
import ./src/holds { Holds }
import ./src/ledger { Ledger, Write }
import ./src/merge
import ./src/nesting
import ./src/paths
import ./src/problems
import ./src/saves { Flight }
import ./src/schedule { Schedule }
import ./src/shape { Shape }
import ./src/snapshots
import ./src/storage

pub type Wait = schedule.Wait

pub type FieldPath = paths.FieldPath
pub type Problem = problems.Problem
pub type Part<V: Owned> = shape.Part<V>
pub type Snapshot<V: Owned> = snapshots.Snapshot<V>
pub type Timing = schedule.Timing
pub type Save<V: Owned> = saves.Save<V>
pub type Change<V: Owned> = saves.Change<V>
pub type Action<V: Owned> = saves.Action<V>
pub type Outcome = answers.Outcome

// All that's known about one field.
pub data Field<V: Owned> {
  value: V?,  // This is none if the field's child doesn't exist now.
  saved: V?,  // The last confirmed value, or none if the field's child isn't saved.
  is_dirty: Bool,
  // It's in the save that's in flight, though perhaps with an older value.
  is_saving: Bool = false,

  // A save of it had an unknown outcome, so it will be sent again even if it isn't dirty.
  is_in_doubt: Bool = false,

  // It's dirty, and its change is held back from saves by a conflict.
  is_held: Bool = false,
}

// The token of a refresh. It has to go back to the tracker that gave it.
pub type Refresh { id: Int }

// Starts tracking a record that has these parts, and whose saved contents are `saved`.
pub fn Tracker.new(
  parts: [Part<V>],
  saved: Snapshot<V> = Snapshot {},
  timing: Timing = Timing {},
) -> Tracker<V> fails Problem {
  claim if succeeds { result.is_all_saved() and result.is_scheduled() }
  claim if succeeds { result.schedule.timing == timing }
  claim if succeeds { result.shows([], saved) }

  checked = shape.of(parts)
  writes = snapshots.expand(saved, [], checked)
  loaded = Ledger.new(writes)
  proof nesting.loading_is_sound(checked, writes, loaded)
  held = Holds.new(loaded, [])
  Tracker {
    shape: checked,
    ledger: loaded,
    held,
    deleted: Deletions.new(),
    schedule: Schedule.new(timing),
  }
}

// Reading

// Returns a field's current value.
pub fn Tracker.get(self, path: FieldPath) -> V fails Problem {
  claim succeeds == (@shape.is_field(path) and @exists(path))
  claim if succeeds { @ledger.current(path) == :value(result) }
  claim never panics except ["deep recursion"]

  @shape.check_field(path)
  @check_exists(path)
  @ledger.current(path).as_value() else panic("a child that exists has all of its fields")
}

// Whether a child exists now.
pub fn Tracker.has(self, child: FieldPath) -> Bool fails Problem {
  claim succeeds == @shape.is_child(child)
  claim if succeeds { result == (@ledger.current(child) is :child) }

  @shape.check_child(child)
  @ledger.current(child) is :child
}

// Returns the keys of the children that exist now, sorted by their bytes.
pub fn Tracker.keys(self, children: FieldPath) -> List<Text> fails Problem {
  claim succeeds == (@shape.part_at(children) is some(:children(_)) and @exists(children))
  claim if succeeds {
    every child: FieldPath {
      if children.is_prefix_of(child) and child.size == children.size + 1 {
        result.has(child[children.size]) == (@ledger.current(child) is not :absent)
      }
    }
  }

  claim if succeeds {
    every i in 1..result.size { result[i - 1] < result[i] }
  }

  if @shape.at(children) is not :children(_) { fail :not_children(children) }
  @check_exists(children)
  paths.keys_under(children, @ledger.present_within(children))
}

// Returns all that a part has now. With no path, it's the whole record.
pub fn Tracker.snapshot(self, path: FieldPath = []) -> Snapshot<V> fails Problem {
  claim succeeds == (@shape.describes(path) and @exists(path))
  claim if succeeds {
    every inner: FieldPath {
      if path.is_prefix_of(inner) { snapshots.says(result, path, inner, @ledger.current(inner)) }
    }
  }

  _ = @shape.at(path)
  @check_exists(path)
  inside = @ledger.present_within(path)
  snapshots.collect(path, inside.map(each => Write { path: each, content: @ledger.current(each) }))
}

// Describes any field, even one whose child has been removed.
pub fn Tracker.inspect(self, path: FieldPath) -> Field<V> fails Problem {
  claim succeeds == @shape.is_field(path)
  claim if succeeds {
    result.value == @ledger.current(path).as_value()
      and result.saved == @ledger.saved(path).as_value()
      and result.is_dirty == (result.value != result.saved)
      and result.is_saving == (@flight is some(flight) and flight.sent.has(path))
      and result.is_in_doubt == @ledger.is_in_doubt(path)
      and result.is_held == (result.is_dirty and @held.holds_back(@ledger, path))
  }

  @shape.check_field(path)
  value = @ledger.current(path).as_value()
  saved = @ledger.saved(path).as_value()
  is_saving = @flight is some(flight) and flight.sent.has(path)
  is_dirty = value != saved
  Field {
    value,
    saved,
    is_dirty,
    is_saving,
    is_in_doubt: @ledger.is_in_doubt(path),
    is_held: is_dirty and @held.is_held(@ledger, path),
  }
}

// Whether a field, or anything in a larger part, differs from its last confirmed value. With no
// path, it's about the whole record.
pub fn Tracker.is_dirty(self, path: FieldPath = []) -> Bool fails Problem {
  claim succeeds == @shape.describes(path)
  claim if succeeds { result == @differs_within(path) }

  _ = @shape.at(path)
  @ledger.has_dirty_within(path)
}

// Returns each dirty field, and each child that has been added or removed, in order of path.
pub fn Tracker.dirty_paths(self) -> List<FieldPath> {
  claim every path: FieldPath {
    result.has(path) == (@ledger.current(path) != @ledger.saved(path))
  }

  claim paths.are_in_order(result)

  @ledger.dirty_within([])
}

// Editing

// Gives a field a value. If it has that value already, this doesn't count as an edit.
pub fn Tracker.set(edit self, path: FieldPath, value: V, now: MonotonicTime) fails Problem {
  claim succeeds == (@shape.is_field(path) and (old self).exists(path) and value == value)
  claim if succeeds { @ledger.current(path) == :value(value) } else { identical(self, old self) }
  claim every other: FieldPath {
    other == path or @ledger.current(other) == (old @ledger).current(other)
  }

  claim @has_timed_edit(old self, now)

  @shape.check_field(path)
  @check_exists(path)
  problems.check_comparable(path, value)
  if not @ledger.write(path, :value(value)) { return }
  proof nesting.setting_is_sound(@shape, old @ledger, @ledger, @flight, path)
  finish_edit(edit @held, edit @schedule, @ledger, @flight, path, now)
}

// Adds a child, whose key is the last item of its path. If a child with that key was removed, the
// new one is dirty only where it differs from the saved one.
pub fn Tracker.add(
  edit self,
  child: FieldPath,
  now: MonotonicTime,
  contents: Snapshot<V> = Snapshot {},
) fails Problem {
  claim succeeds
    == ((old self).has_room_for(child) and snapshots.is_acceptable(contents, child, @shape))
  claim if succeeds { @ledger.current(child) is :child } else { identical(self, old self) }
  claim if succeeds { @shows(child, contents) }
  claim every other: FieldPath {
    child.is_prefix_of(other) or @ledger.current(other) == (old @ledger).current(other)
  }

  claim @has_timed_edit(old self, now)

  if @has(child) { fail :child_exists(child) }
  @check_exists(child[..child.size - 1])
  writes = snapshots.expand(contents, child, @shape)
  if not @ledger.replace(child, writes) { return }
  proof nesting.replacing_is_sound(@shape, old @ledger, @ledger, @flight, child, writes)
  finish_edit(edit @held, edit @schedule, @ledger, @flight, child, now)
}

// Removes a child, with all that it has.
pub fn Tracker.remove(edit self, child: FieldPath, now: MonotonicTime) fails Problem {
  claim succeeds == (@shape.is_child(child) and (old @ledger).current(child) is :child)
  claim every path: FieldPath {
    @ledger.current(path)
      == if succeeds and child.is_prefix_of(path) { :absent } else { (old @ledger).current(path) }
  }

  claim @has_timed_edit(old self, now)

  if not @has(child) { fail :no_such_child(child) }
  if not @ledger.replace(child, []) { return }
  proof nesting.editing_is_sound(@shape, old @ledger, @ledger, @flight, child)
  @deleted.update(@ledger, child)  // Unlike `set` and `add`, this takes children out of my record.
  finish_edit(edit @held, edit @schedule, @ledger, @flight, child, now)
  proof @editing_keeps_baselines(old self, child)
}

// Puts a field, or all of a larger part, back as it was last confirmed. Use [] for the whole
// record.
//
// If the part isn't dirty, nothing changes. Otherwise, if it's in a removed child, that whole child
// comes back. If it's in a child that isn't saved, it has no saved values, so it gets its defaults.
//
// Inside a child that a refresh found deleted, all of that works as if the child's last confirmed
// contents were still saved. Reverting that child itself takes the deletion.
pub fn Tracker.revert(edit self, path: FieldPath, now: MonotonicTime) fails Problem {
  claim succeeds == @shape.describes(path)

  // Each saved value in the part comes back, and nothing that exists outside it is touched.
  claim every other: FieldPath {
    if path.is_prefix_of(other) {
      if @ledger.saved(other) is not :absent { @ledger.current(other) == @ledger.saved(other) }
    } else {
      if (old @ledger).current(other) is not :absent {
        @ledger.current(other) == (old @ledger).current(other)
      }
    }
  }

  claim every other: FieldPath { @ledger.current(other) == (old self).reverted(path, other) }
  claim @has_timed_edit(old self, now)

  proof @reverting_is_safe(path)
  _ = @shape.at(path)
  if not @differs_from_baseline(path) { return }

  part = @missing_child(path) else path
  proof @reverting_replaces(path, part)
  writes = @reverted_entries(part)
  if not @ledger.replace(part, writes) { return }
  proof nesting.replacing_is_sound(@shape, old @ledger, @ledger, @flight, part, writes)
  @deleted.update(@ledger, part)  // Like `remove`, this can take children out of my record.
  finish_edit(edit @held, edit @schedule, @ledger, @flight, part, now)
  proof @editing_keeps_baselines(old self, part)
}

// Saving

pub fn Tracker.is_saving(self) -> Bool { @flight is not none }

// Whether it's safe to close the record. Unlike `is_dirty`, this allows for a save that's in flight
// or whose outcome is unknown, which may store a value that has since been changed back.
pub fn Tracker.is_all_saved(self) -> Bool { @flight is none and @ledger.is_all_saved() }

// Returns when the next autosave is due, which may be in the past. It's none if nothing can be sent
// or a save is in flight. An edit, or the end of a save or a refresh, can change it, so set your
// timer after each.
pub fn Tracker.due_at(self) -> MonotonicTime? {
  claim if @is_scheduled() { (result is none) == (@is_saving() or @is_idle()) }
  claim if not @is_saving() { result == @schedule.due_at() }
  claim every deadline: MonotonicTime {
    if @schedule.is_due_by(deadline) { @is_saving() or (result is some(due) and due <= deadline) }
  }

  if @is_saving() { none } else { @schedule.due_at() }
}

// Begins a save if one is due. Report the result to `finish_save`.
pub fn Tracker.autosave(edit self, now: MonotonicTime) -> Save<V>? {
  claim (result is not none) == ((old self).due_at() is some(due) and due <= now)
  claim if result is some(save) {
    @has_begun(save) and save.id > old @saves_begun
  } else {
    identical(self, old self)
  }

  if @due_at() is some(due) and due <= now { @send() } else { none }
}

// Begins a save at once, or returns none if there's nothing to send. Report the result to
// `finish_save`.
//
// Only one save is in flight at a time, since two could reach the server in the wrong order.
pub fn Tracker.begin_save(edit self) -> Save<V>? fails Problem {
  claim fails == (old self).is_saving()
  claim if succeeds { (result is none) == (old self).is_idle() }
  claim if succeeds and result is some(save) {
    @has_begun(save) and save.id > old @saves_begun
  } else {
    identical(self, old self)
  }

  if @is_saving() { fail :already_saving }
  if @is_idle() { none } else { @send() }
}

// Ends the save that's in flight, which `save` has to equal. Each change takes the outcome of the
// innermost path in `except` that's at or around it, or else `outcome`. If a path inside a change
// is listed with another outcome, the whole change counts as unknown.
//
// `tidied` has the values that the server stored for any of the fields that the save set or put. If
// a field's change was stored, that's its confirmed value, and it shows it unless it has a later,
// different edit. A value for any other described field is ignored.
pub fn Tracker.finish_save(
  edit self,
  save: Save<V>,
  outcome: Outcome,
  now: MonotonicTime,
  except: [(FieldPath, Outcome)] = [],
  tidied: [(FieldPath, V)] = [],
) fails Problem {
  spec answer = Answer { outcome, except, tidied }

  claim if fails { identical(self, old self) } else { @flight is none }
  claim succeeds
    == ((old @flight) is some(ended)
      and ended.to_save() == save
      and answer.is_acceptable(@shape, ended))

  claim ((old @flight) is some(ended) and ended.to_save() == save)
    or (fails :not_in_flight(id) and id == save.id)

  claim if succeeds {
    (old @flight) is some(ended) and every path: FieldPath {
      @ledger.saved(path)
        == if ended.sent.has(path) and answer.outcome_at(ended, path) is :stored {
          answer.stored_as(path, ended.sent[path])
        } else {
          (old @ledger).saved(path)
        }
    }
  }

  // Only a tidied value changes what the user sees, and never in place of a later, different edit.
  claim every path: FieldPath {
    @ledger.current(path) == (old @ledger).current(path)
      or (answer.tidied_value(path) is not none
        and (old @flight) is some(ended)
        and ended.sent.get(path) == (old @ledger).current(path))
  }

  claim if succeeds and (old @flight) is some(ended) {
    answer.shows_tidied(ended, old @ledger, @ledger)
  }

  claim if succeeds { @has_settled(old self, answer) }
  claim if succeeds and (old @flight) is some(ended) {
    answer.has_noted_unknowns(@shape, ended, old @ledger, @ledger)
  }

  claim every path: FieldPath {
    @held.holds_back(@ledger, path) == (old @held).holds_back(old @ledger, path)
  }

  // What wasn't stored gets a deadline, and edits during the save keep their own times.
  claim if succeeds and not @is_idle() and (old @flight) is some(ended) {
    @schedule.edits == (old @schedule).edits and every path, _ in ended.sent {
      answer.outcome_at(ended, path) is :stored
        or @schedule.is_due_by(now + @schedule.timing.max_retry)
    }
  }

  // A retry waits its turn, and there's none after a full success.
  claim if succeeds and (old @flight) is some(ended) {
    if @is_idle() or answer.is_all_stored(ended) {
      @schedule.retry_wait is none and if (old self).is_scheduled() { @schedule.retry_at is none }
    } else {
      @schedule.has_backed_off(old @schedule, now)
    }
  }

  // An id isn't enough to go by, since every tracker starts at 1.
  flight = @flight else fail :not_in_flight(save.id)
  if flight.to_save() != save { fail :not_in_flight(save.id) }
  checked = Answer { outcome, except, tidied }.check(@shape, flight)
  is_all_stored = checked.settle(edit @ledger, @shape, flight)
  proof nesting.settling_is_sound(@shape, old @ledger, @ledger, flight, answer)

  @held.update(@ledger, [])
  proof @held.saving_keeps_holds(old @held, old @ledger, @ledger)
  @deleted.update(@ledger, [])
  @flight = none
  if @is_idle() {
    @schedule.note_idle()
  } else if is_all_stored {
    @schedule.note_success()
  } else {
    @schedule.note_failure(now)
    prove @schedule.has_backed_off(old @schedule, now)
  }

  proof @saving_keeps_baselines(old self, answer)
}

// Refreshing

// Begins a refresh, and makes any earlier one stale. Read the whole record from the server after
// this call, and pass it to `finish_refresh`.
pub fn Tracker.begin_refresh(edit self) -> Refresh fails Problem {
  claim fails == (old self).is_saving()
  claim if succeeds {
    result.id > old @refreshes_begun and result.id == @refreshes_begun and @refresh == result
  } else {
    identical(self, old self)
  }

  claim @schedule == old @schedule

  if @is_saving() { fail :already_saving }
  @refreshes_begun += 1
  token = Refresh { id: @refreshes_begun }
  @refresh = token
  token
}

// Makes the server's contents the last confirmed values, and shows them wherever nothing was dirty
// or in doubt. What's left dirty comes into conflict if someone else has changed it.
pub fn Tracker.finish_refresh(edit self, token: Refresh, contents: Snapshot<V>, now: MonotonicTime)
    fails Problem {
  claim succeeds == (old @refresh == token and snapshots.is_acceptable(contents, [], @shape))
  claim old @refresh == token or fails :stale_refresh
  claim if fails { identical(self, old self) } else { @refresh is none and not @is_saving() }
  claim if succeeds {
    every path: FieldPath {
      @reads_as(contents, path, @ledger.saved(path)) and not @ledger.is_in_doubt(path)
    }
  }

  claim if succeeds { @has_merged(old self) and @has_found_conflicts(old self) }
  claim if succeeds { @has_timed_refresh(old self, now) }

  // No unconfirmed edit is lost. If there's none, I see just what the server sent.
  claim every path: FieldPath {
    if (old @ledger).needs_saving(path) { @ledger.current(path) == (old @ledger).current(path) }
  }

  claim if succeeds and (old self).is_all_saved() { @is_all_saved() and @shows([], contents) }

  // A field that I still have can be reverted as before, even if its child has been deleted.
  claim @keeps_baseline_values(old self)

  if @refresh != token { fail :stale_refresh }
  writes = snapshots.expand(contents, [], @shape)
  theirs = Ledger.new(writes)
  spec loaded = theirs  // The merge uses `theirs` up, and the steps below need it as it was.
  merged = merge.merged(@ledger, theirs)
  proof nesting.sound_means_records(@shape, @ledger, @flight)
  proof nesting.loading_is_sound(@shape, writes, loaded)
  proof merge.merging_is_sound(@shape, @ledger, loaded, merged)
  proof merge.merging_keeps_my_work(@ledger, loaded, merged)

  @held = Holds.new(merged, merge.conflicts(@ledger, @held, merged))
  @deleted.note_refresh(@ledger, merged)
  proof @deleted.refreshing_is_sound(old @deleted, @shape, @ledger, merged)
  @ledger = merged
  proof @refreshing_keeps_baselines(old self)
  @refresh = none
  if @is_idle() {
    @schedule.note_idle()
  } else if @schedule.due_at() is none {
    @schedule.note_edit(now)
  }
}

// Returns the paths of the changes that have a conflict at or inside them, in order. No save has
// these until they're settled.
pub fn Tracker.held_paths(self) -> List<FieldPath> {
  claim paths.are_in_order(result)
  claim every path: FieldPath {
    result.has(path) == (@ledger.is_change(path) and @held.has_conflict_within(path))
  }

  @held.changes(@ledger)
}

// Frees each held change that a path is at, inside or around, so that the next save overwrites the
// server's version. To take theirs, use `revert`.
pub fn Tracker.keep_mine(edit self, path: FieldPath, now: MonotonicTime) fails Problem {
  claim succeeds == @shape.describes(path)
  claim if succeeds { @held.has_freed(old @held, @ledger, path) } else { identical(self, old self) }
  claim if every other: FieldPath { @held.has_conflict(other) == (old @held).has_conflict(other) } {
    identical(self, old self)
  } else {
    @schedule.has_added_edit(old @schedule, now)
  }

  _ = @shape.at(path)
  if @held.free(@ledger, path) { @schedule.note_edit(now) }
}
