// The terms of a Tracker's claims. None of this is built. One whose name ends in `_spec` says what
// the function without that ending has to return.

part of dirty_fields

// Reading and editing

// Whether every child at or around a path exists now.
spec fn Tracker.exists(self, path: FieldPath) -> Bool {
  every child: FieldPath {
    if @shape.is_child(child) and child.is_prefix_of(path) { @ledger.current(child) is :child }
  }
}

spec fn Tracker.differs_within(self, path: FieldPath) -> Bool {
  any inner: FieldPath {
    path.is_prefix_of(inner) and @ledger.current(inner) != @ledger.saved(inner)
  }
}

// Whether a part has just what a caller's snapshot gives it.
spec fn Tracker.shows(self, part: FieldPath, contents: Snapshot<V>) -> Bool {
  every path: FieldPath {
    if part.is_prefix_of(path) {
      snapshots.implies(contents, part, @shape, path, @ledger.current(path))
    }
  }
}

// Whether a snapshot of the whole record gives a path this content.
internal spec fn Tracker.reads_as(
  self,
  contents: Snapshot<V>,
  path: FieldPath,
  content: ledger.Content<V>,
) -> Bool {
  snapshots.implies(contents, [], @shape, path, content)
}

// Whether a child is described and doesn't exist, though all those around it do.
spec fn Tracker.has_room_for(self, child: FieldPath) -> Bool {
  @shape.is_child(child)
    and @ledger.current(child) is :absent
    and nesting.is_reachable(@shape, @ledger, child)
}

// Reverting

// What `other` is to have once the part at `path` is reverted.
spec fn Tracker.reverted(self, path: FieldPath, other: FieldPath) -> ledger.Content<V> {
  opaque
  if not @differs_from_baseline_spec(path)
      or not (path.is_prefix_of(other) or @share_a_removed_child(path, other)) {
    @ledger.current(other)
  } else if @exists(path) and @is_in_new_child_spec(path) {
    snapshots.fresh(@shape, path, other)
  } else {
    @baseline_spec(path, other)
  }
}

// What reverting `part` takes to be saved at `path`. Inside a deleted child, that's what the child
// had when it was last confirmed.
internal spec fn Tracker.baseline_spec(
  self,
  part: FieldPath,
  path: FieldPath,
) -> ledger.Content<V> {
  @deleted.baseline_spec(@ledger, part, path)
}

spec fn Tracker.differs_from_baseline_spec(self, part: FieldPath) -> Bool {
  any inner: FieldPath {
    part.is_prefix_of(inner) and @ledger.current(inner) != @baseline_spec(part, inner)
  }
}

// Whether a part isn't a child, but is inside one with nothing to go back to.
spec fn Tracker.is_in_new_child_spec(self, path: FieldPath) -> Bool {
  not @shape.is_child(path) and any child: FieldPath {
    @shape.is_child(child)
      and child.is_prefix_of(path)
      and (@deleted.child_around(path) else []).is_prefix_of(child)
      and @baseline_spec(path, child) is :absent
  }
}

spec fn Tracker.share_a_removed_child(self, path: FieldPath, other: FieldPath) -> Bool {
  any child: FieldPath {
    @shape.is_child(child)
      and @ledger.current(child) is :absent
      and child.is_prefix_of(path)
      and child.is_prefix_of(other)
  }
}

// Whether each field that's still only mine is reverted to the same value, unless my own save was
// deleting it.
spec fn Tracker.keeps_baselines(self, before: Tracker<V>) -> Bool {
  opaque
  every field: FieldPath {
    if @is_only_mine(field) and before.is_only_mine(field) and not before.is_deleting(field) {
      @baseline_spec(field, field) == before.baseline_spec(field, field) and not @is_deleting(field)
    }
  }
}

// Whether a field is in my record, and has no saved value.
internal spec fn Tracker.is_only_mine(self, field: FieldPath) -> Bool {
  @ledger.current(field) is :value(_) and @ledger.saved(field) is :absent
}

// Whether the save in flight has a change around a field, and no value for it.
internal spec fn Tracker.is_deleting(self, field: FieldPath) -> Bool {
  @flight is some(flight)
    and flight.sent.get(field) is not some(:value(_))
    and any outer, _ in flight.sent { outer.is_prefix_of(field) }
}

// Saving

// Whether a save that was handed out is in flight, its changes cover all that can be sent, and no
// earlier edit or failure is left to hurry the next one.
spec fn Tracker.has_begun(self, save: Save<V>) -> Bool {
  @is_sending_all_unsaved(save.id)
    and save.id == @saves_begun
    and @schedule.due_at() is none
    and @is_sending(save)
    and saves.has_no_overlap(save)
    and @is_sending_what_is_shown(save)
}

// Whether this is the save that's in flight, as it was handed out.
internal spec fn Tracker.is_sending(self, save: Save<V>) -> Bool {
  @flight is some(flight)
    and flight.to_save() == save
    and flight.is_covered_by(save.changes)
    and flight.is_sent_as(save, @ledger)
}

// Whether this save is in flight, with the current content of just the paths that can be sent.
spec fn Tracker.is_sending_all_unsaved(self, id: Int) -> Bool {
  @flight is some(flight)
    and flight.id == id
    and (every path: FieldPath { flight.sent.has(path) == @held.can_send(@ledger, path) })
    and every path, content in flight.sent { content == @ledger.current(path) }
}

// Whether each change of the save in flight has all that its part has now.
spec fn Tracker.is_sending_what_is_shown(self, save: Save<V>) -> Bool {
  @flight is some(flight) and every change in save.changes {
    every path: FieldPath {
      if change.path.is_prefix_of(path) {
        flight.began_with(@ledger, path) == @ledger.current(path)
      }
    }
  }
}

internal spec fn Tracker.has_settled(self, before: Tracker<V>, answer: Answer<V>) -> Bool {
  before.flight is some(ended) and answer.has_settled(ended, before.ledger, @ledger)
}

// Refreshing

internal spec fn Tracker.has_given(self, token: Refresh) -> Bool { token.id <= @refreshes_begun }

spec fn Tracker.has_merged(self, before: Tracker<V>) -> Bool {
  every path: FieldPath {
    @ledger.current(path)
      == if merge.stays_mine(before.ledger, @ledger, path) {
        before.ledger.current(path)
      } else {
        @ledger.saved(path)
      }
  }
}

// Whether each field that's only mine, and had a value to go back to, still has that one.
spec fn Tracker.keeps_baseline_values(self, before: Tracker<V>) -> Bool {
  every field: FieldPath {
    if @is_only_mine(field) and before.baseline_spec(field, field) is :value(_) {
      @baseline_spec(field, field) == before.baseline_spec(field, field)
    }
  }
}

spec fn Tracker.has_found_conflicts(self, before: Tracker<V>) -> Bool {
  every path: FieldPath {
    @held.has_conflict(path)
      == (@ledger.is_dirty(path)
        and (before.held.has_conflict(path)
          or merge.is_from_someone_else(before.ledger, path, @ledger.saved(path))))
  }
}

// Timing

// With no save in flight, the schedule has a time just if there's something to send. During a save,
// no retry is waiting, and either it has noted an edit, or that save still has all there is.
spec fn Tracker.is_scheduled(self) -> Bool {
  match @flight {
    none => (@schedule.due_at() is none)
      == every path: FieldPath { not @held.can_send(@ledger, path) }
    some(flight) => @schedule.retry_at is none
      and (@schedule.edits is not none or @is_sending_all_unsaved(flight.id))
  }
}

// Whether a call was timed as an edit at `now` if it changed the record, and did nothing otherwise.
spec fn Tracker.has_timed_edit(self, before: Tracker<V>, now: MonotonicTime) -> Bool {
  if every path: FieldPath { @ledger.current(path) == before.ledger.current(path) } {
    identical(self, before)
  } else if @is_idle() {
    @schedule.due_at() is none and @schedule.retry_wait is none
  } else {
    @schedule.has_added_edit(before.schedule, now)
      and @schedule.is_due_by(now + @schedule.timing.max_wait)
  }
}

spec fn Tracker.has_timed_refresh(self, before: Tracker<V>, now: MonotonicTime) -> Bool {
  if @is_idle() {
    @schedule.due_at() is none and @schedule.retry_wait is none
  } else if before.schedule.due_at() is none {
    @schedule.has_added_edit(before.schedule, now)
  } else {
    @schedule == before.schedule
  }
}
