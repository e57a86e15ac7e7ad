// What a Tracker keeps, the rules that all of its calls obey, and the private steps of those calls.

part of dirty_fields

// One record that's being edited. V is the type of its fields' values: Text, say, or a variant of
// your own if they're of several kinds.
pub type Tracker<V: Equal + Copy + Owned> {
  // The laws in proved.stet read the internal fields.
  internal readonly shape: Shape<V>,
  internal readonly ledger: Ledger<V>,
  internal readonly held: Holds,
  deleted: Deletions<V>,
  schedule: Schedule,
  internal readonly flight: Flight<V>? = none,
  saves_begun: Int = 0,
  internal readonly refresh: Refresh? = none,  // The one refresh that isn't stale.
  refreshes_begun: Int = 0,
}
  claim @shape.is_valid()

  // Every entry is one that was described, a child that exists has all of its fields, and nothing
  // is inside one that doesn't.
  claim nesting.is_sound(@shape, @ledger, @flight)

  // Only what's dirty is in conflict, and the index of what can be sent is up to date.
  claim @held.matches(@ledger)

  // A deleted child's contents are only kept while it's in my record and isn't saved.
  claim @deleted.is_sound(@shape, @ledger)

  // No save overwrites a conflict.
  claim if @flight is some(flight) {
    every path, _ in flight.sent { not @held.has_conflict_within(path) }
  }

  // What a refresh has read may be older than a save, so a save always leaves it stale.
  claim @flight is none or @refresh is none

  // Only the end of a save or a refresh changes what's confirmed or in doubt, and only that or an
  // edit changes what the user sees.
  claim every pub method except [set, add, remove, revert, finish_save, finish_refresh] {
    every path: FieldPath { @ledger.current(path) == (old @ledger).current(path) }
  }
  claim every pub method except [finish_save, finish_refresh] {
    every path: FieldPath {
      @ledger.saved(path) == (old @ledger).saved(path)
        and @ledger.is_in_doubt(path) == (old @ledger).is_in_doubt(path)
    }
  }

  claim every pub method except [finish_save, finish_refresh] {
    @ledger.has_same_doubts(old @ledger)
  }

  // An edit doesn't make a refresh stale, and nothing brings a stale one back.
  claim every pub method except [begin_refresh, finish_refresh] {
    @is_saving() or @refresh == old @refresh
  }

  // Only a refresh finds a conflict, and it lasts until its path is no longer dirty or I keep mine.
  claim every pub method except [finish_refresh, keep_mine] {
    every path: FieldPath {
      @held.has_conflict(path) == ((old @held).has_conflict(path) and @ledger.is_dirty(path))
    }
  }

  // Nothing but a refresh changes what a field that's only mine is reverted to.
  claim every pub method except [finish_refresh] { @keeps_baselines(old self) }

  // Editing can't change what a save in flight will confirm.
  claim every pub method except [finish_save] {
    if (old @flight) is not none { identical(@flight, old @flight) }
  }

  // Unsaved work that isn't held is never left without a time at which it will be saved.
  claim every pub method {
    if (old self).is_scheduled() { @is_scheduled() }
  }

  // Nothing puts a deadline off, until a save begins or there's nothing left to send.
  claim every pub method except [autosave, begin_save] {
    every deadline: MonotonicTime {
      if (old self).is_scheduled() and (old @schedule).is_due_by(deadline) {
        @schedule.is_due_by(deadline) or @is_idle()
      }
    }
  }

  // The wait between retries is kept until a save ends or there's nothing left to send.
  claim every pub method except [finish_save] {
    @schedule.retry_wait == (old @schedule).retry_wait
      or (@schedule.retry_wait is none and @is_idle())
  }

  // No id is used twice.
  claim every pub method { @saves_begun >= old @saves_begun }
  claim every pub method { @refreshes_begun >= old @refreshes_begun }

  // The caller's own timing is never lost.
  claim every pub method { @schedule.timing == (old @schedule).timing }

// Reading

fn Tracker.check_exists(self, path: FieldPath) fails Problem {
  claim succeeds == @exists(path)

  if @missing_child(path) is some(child) { fail :no_such_child(child) }
}

// Returns the outermost child on the way to a path that doesn't exist now.
fn Tracker.missing_child(self, path: FieldPath) -> FieldPath? {
  claim (result is none) == @exists(path)
  claim if result is some(child) {
    child.is_prefix_of(path)
      and @shape.is_child(child)
      and @ledger.current(child) is :absent
      and nesting.is_reachable(@shape, @ledger, child)
  }

  proof nesting.sound_means_records(@shape, @ledger, @flight)
  @shape.children_along(path).first_where(child => @ledger.current(child) is :absent)
}

// Editing

// Brings the conflicts and the schedule up to date with an edit that changed a part. It takes just
// these fields, since a Tracker can't be passed on until its claims are true again.
//
// It leaves `deleted` to the caller. An edit only ends a deletion by taking that child out of my
// record, which `set` and `add` never do, so they needn't pay for that search.
fn finish_edit<V: Equal + Copy + Owned>(
  edit held: Holds,
  edit schedule: Schedule,
  ledger: Ledger<V>,
  flight: Flight<V>?,
  part: FieldPath,
  now: MonotonicTime,
) {
  claim every before: Ledger<V> {
    if (old held).matches(before) and ledger.is_edit_of(before, part) {
      held.matches(ledger) and every path: FieldPath {
        held.has_conflict(path) == ((old held).has_conflict(path) and ledger.is_dirty(path))
      }
    }
  } by {
    (old held).editing_is_local(before, ledger, part)
  }

  claim if held.matches(ledger) {
    if flight is none and every path: FieldPath { not held.can_send(ledger, path) } {
      schedule.due_at() is none and schedule.retry_wait is none
    } else {
      schedule.has_added_edit(old schedule, now)
    }
  }

  held.update(ledger, part)
  is_idle = flight is none and not held.has_sendable(ledger)
  if is_idle { schedule.note_idle() } else { schedule.note_edit(now) }
}

// Reverting

// A part's baseline is what reverting it takes to be saved. That's the last confirmed contents, or
// inside a deleted child, those that were kept for it.
fn Tracker.differs_from_baseline(self, part: FieldPath) -> Bool {
  claim result == @differs_from_baseline_spec(part)

  if @deleted.child_around(part) is none { return @ledger.has_dirty_within(part) }
  @ledger.differs_from(@deleted.baseline(@ledger, part), part)
}

// Whether a part is a field, a group or the children of a child with nothing to go back to.
fn Tracker.is_in_new_child(self, part: FieldPath) -> Bool {
  claim result == @is_in_new_child_spec(part)

  proof @baseline_is_whole(part)
  @shape.children_along(part).last() is some(child)
    and child != part
    and @deleted.baseline(@ledger, part).saved(child) is :absent
}

// Returns all that a part has once it's reverted.
fn Tracker.reverted_entries(self, part: FieldPath) -> List<Write<V>> fails Problem {
  claim if @shape.describes(part) { succeeds }
  claim if succeeds { nesting.fills(@shape, part, result) }
  claim if succeeds and @shape.describes(part) {
    every path: FieldPath {
      if part.is_prefix_of(path) {
        (ledger.written(result, path) else :absent)
          == if @is_in_new_child_spec(part) {
            snapshots.fresh(@shape, part, path)
          } else {
            @baseline_spec(part, path)
          }
      }
    }
  }

  proof @baseline_is_whole(part)
  if @is_in_new_child(part) {
    snapshots.expand(Snapshot {}, part, @shape)
  } else {
    @deleted.baseline(@ledger, part).saved_within(part)
  }
}

// Saving

// Whether no save is in flight, and all that's unsaved is held.
fn Tracker.is_idle(self) -> Bool {
  claim result == (@flight is none and every path: FieldPath { not @held.can_send(@ledger, path) })

  @flight is none and not @held.has_sendable(@ledger)
}

fn Tracker.send(edit self) -> Save<V> {
  claim @has_begun(result) and result.id > old @saves_begun

  @schedule.note_save_began()
  @refresh = none
  @saves_begun += 1
  flight = Flight { id: @saves_begun, sent: @held.sendable(@ledger) }
  proof @held.changes_stay_whole(@ledger)
  proof nesting.sending_is_sound(@shape, @ledger, flight)
  save = flight.to_save()
  proof nesting.changes_are_whole(@shape, @ledger, flight, save)
  @flight = flight
  save
}
