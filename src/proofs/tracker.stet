part of dirty_fields

proof fn Tracker.reverting_is_safe(self, path: FieldPath) {
  claim every other: FieldPath {
    if path.is_prefix_of(other) {
      if @ledger.saved(other) is not :absent { @reverted(path, other) == @ledger.saved(other) }
    } else if @ledger.current(other) is not :absent {
      @reverted(path, other) == @ledger.current(other)
    }
  }

  claim @shape.describes(path) or not @differs_from_baseline_spec(path)
  claim every other: FieldPath {
    @differs_from_baseline_spec(path) or @reverted(path, other) == @ledger.current(other)
  }

  @baseline_is_whole(path)
  prove every other: FieldPath {
    if path.is_prefix_of(other) and not @shape.describes(path) { not @shape.describes(other) }
  } by {
    @shape.follows_in_stages(path, other)
  }
}

proof fn Tracker.baseline_is_whole(self, part: FieldPath) {
  claim not @shape.is_child([])
  claim nesting.is_record_within(
    @shape,
    @deleted.child_around(part) else [],
    path => @baseline_spec(part, path),
  )
  claim if @deleted.child_around(part) is some(child) {
    @shape.is_child(child) and @ledger.is_added(child) and @baseline_spec(part, child) is :child
  }

  @deleted.baseline_is_whole(@shape, @ledger, part)
}

// `part` is the outermost removed child on the way to `path`, or else `path` itself.
proof fn Tracker.reverting_replaces(self, path: FieldPath, part: FieldPath) {
  require @differs_from_baseline_spec(path),
    part.is_prefix_of(path),
    nesting.is_reachable(@shape, @ledger, part)
  require if @exists(path) {
    part == path
  } else {
    @shape.is_child(part) and @ledger.current(part) is :absent
  }

  claim every other: FieldPath {
    @reverted(path, other)
      == if not part.is_prefix_of(other) {
        @ledger.current(other)
      } else if @is_in_new_child_spec(part) {
        snapshots.fresh(@shape, part, other)
      } else {
        @baseline_spec(part, other)
      }
  }

  nesting.sound_means_records(@shape, @ledger, @flight)
  prove @deleted.child_around(part) == @deleted.child_around(path) by { @baseline_is_whole(path) }
}

// A server that did as the outcomes say has what's now confirmed, wherever that isn't in doubt.
internal proof fn Tracker.finishing_keeps_agreement(
  self,
  before: Tracker<V>,
  save: Save<V>,
  answer: Answer<V>,
  leftover: ledger.Content<V>,
  path: FieldPath,
  on_server: ledger.Content<V>,
) {
  require before.is_sending(save),
    storage.agrees(before.ledger, path, on_server),
    @has_settled(before, answer)
  claim storage.agrees(@ledger, path, storage.after(save, answer, leftover, path, on_server))

  if before.flight is some(ended) {
    storage.settling_keeps_agreement(
      ended, save, before.ledger, @ledger, answer, leftover, path, on_server,
    )
  }
}

// The flight goes by its entries, and the caller by the changes that were handed out.
internal proof fn Tracker.touching_goes_by_changes(self, save: Save<V>) {
  require @is_sending(save)
  claim @flight is some(flight) and every path: FieldPath {
    flight.touches(path) == any change in save.changes {
      change.path.is_prefix_of(path) or path.is_prefix_of(change.path)
    }
  }
}

internal proof fn Tracker.storing_goes_by_changes(
  self,
  save: Save<V>,
  answer: Answer<V>,
  path: FieldPath,
) {
  require @is_sending(save)
  claim @flight is some(flight)
    and storage.is_said_to_be_stored(save, answer, path)
      == ((any change in save.changes { change.path.is_prefix_of(path) })
        and answer.outcome_at(flight, path) is :stored)

  if @flight is some(flight)
      and save.changes.first_where(each => each.path.is_prefix_of(path)) is some(change) {
    answer.outcome_is_said_of_all(flight, change.path)
  }
}

// A child has no value, and a field has only its own.
internal proof fn Tracker.entries_fit(self, path: FieldPath) {
  claim nesting.fits(@shape, path, @ledger.current(path))
    and nesting.fits(@shape, path, @ledger.saved(path))
  claim every inner: FieldPath {
    if @shape.is_field(path) and path.is_prefix_of(inner) and inner != path {
      @ledger.current(inner) is :absent and @ledger.saved(inner) is :absent
    }
  } by {
    @shape.follows_in_stages(path, inner)
  }
}

// An edit only forgets the children that it takes out of my record.
proof fn Tracker.editing_keeps_baselines(self, before: Tracker<V>, part: FieldPath) {
  require @deleted.is_left_of(before.deleted, @ledger, part),
    identical(@flight, before.flight),
    identical(@shape, before.shape)
  require every path: FieldPath { @ledger.saved(path) == before.ledger.saved(path) }
  claim @keeps_baselines(before)

  prove every field: FieldPath {
    if @is_only_mine(field) {
      @baseline_spec(field, field) == before.baseline_spec(field, field)
    }
  } by {
    @deleted.updating_keeps_values(
      before.deleted, before.shape, before.ledger, @ledger, part, field,
    )
  }
}

// A field is stored along with any child around it, so if it isn't, none of those is forgotten.
proof fn Tracker.saving_keeps_baselines(self, before: Tracker<V>, answer: Answer<V>) {
  require @deleted.is_left_of(before.deleted, @ledger, []), @flight is none
  require @has_settled(before, answer)
  require every path: FieldPath {
    (@ledger.current(path) is :child) == (before.ledger.current(path) is :child)
  }

  claim @keeps_baselines(before)

  if before.flight is some(ended) {
    prove not ended.sent.has([])
    prove every field: FieldPath {
      if @is_only_mine(field) and before.is_only_mine(field) and not before.is_deleting(field) {
        @baseline_spec(field, field) == before.baseline_spec(field, field)
      }
    } by {
      prove every child: FieldPath {
        if child.is_prefix_of(field) and ended.sent.has(child) {
          answer.outcome_at(ended, child) is not :stored
        }
      } by {
        ended.shares_change(child, field)
      }

      @deleted.updating_keeps_values(
        before.deleted,
        before.shape,
        before.ledger,
        @ledger,
        [],
        field,
      )
    }
  }
}

proof fn Tracker.refreshing_keeps_baselines(self, before: Tracker<V>) {
  require @deleted.has_noted_refresh(before.deleted, before.ledger, @ledger)
  require @flight is none, before.flight is none, identical(@shape, before.shape)
  require every path: FieldPath { not @ledger.is_in_doubt(path) }
  claim @keeps_baseline_values(before)

  prove every field: FieldPath {
    if @is_only_mine(field) and before.baseline_spec(field, field) is :value(_) {
      @baseline_spec(field, field) == before.baseline_spec(field, field)
    }
  } by {
    @deleted.refreshing_keeps_values(before.deleted, @shape, before.ledger, @ledger, field)
  }
}

internal proof fn Tracker.field_reverts_to_baseline(self, field: FieldPath) {
  require @baseline_spec(field, field) is :value(_)
  claim @reverted(field, field) == @baseline_spec(field, field)

  @baseline_is_whole(field)
}

// No child around a saved field can be a deleted one.
internal proof fn Tracker.saved_field_is_not_deleted(self, field: FieldPath) {
  require @ledger.saved(field) is :value(_)
  claim @baseline_spec(field, field) == @ledger.saved(field)
}
