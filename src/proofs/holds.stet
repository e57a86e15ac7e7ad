part of holds

// An edit to one part can only hold or free the changes that touch it.
pub proof fn Holds.editing_is_local<V: Equal + Copy + Owned>(
  self,
  before: Ledger<V>,
  after: Ledger<V>,
  part: FieldPath,
) {
  require @matches(before), after.is_edit_of(before, part)
  claim @matches_outside(after, part)
  claim every path: FieldPath {
    if @has_conflict(path) { before.is_dirty(path) }
  }

  prove every path: FieldPath {
    if not part.is_prefix_of(path) { after.is_change(path) == before.is_change(path) }
  }
}

// A change is held or sent with all that's in it.
pub proof fn Holds.changes_stay_whole<V: Equal + Copy + Owned>(self, ledger: Ledger<V>) {
  claim every path: FieldPath {
    if @can_send(ledger, path) { ledger.needs_saving(path) and not @has_conflict_within(path) }
  }

  claim every outer: FieldPath {
    every inner: FieldPath {
      if outer.is_prefix_of(inner) and ledger.needs_saving(outer) and ledger.needs_saving(inner) {
        @can_send(ledger, outer) == @can_send(ledger, inner)
      }
    }
  }
}

proof fn Holds.ready_shows_what_can_be_sent<V: Equal + Copy + Owned>(self, ledger: Ledger<V>) {
  claim every path: FieldPath {
    if @is_ready(ledger, path) { @can_send(ledger, path) }
  }

  claim every path: FieldPath {
    if @can_send(ledger, path) {
      any change: FieldPath {
        @is_ready(ledger, change) or (ledger.is_in_doubt(change) and @can_send(ledger, change))
      }
    }
  } by {
    ledger.is_in_a_change(path, 0)
  }
}

// A save has nothing at or around a conflict, so its end leaves the same changes held.
pub proof fn Holds.saving_keeps_holds<V: Equal + Copy + Owned>(
  self,
  earlier: Holds,
  before: Ledger<V>,
  after: Ledger<V>,
) {
  require earlier.matches(before)
  require every path: FieldPath {
    if earlier.has_conflict_within(path) {
      after.current(path) == before.current(path)
        and after.saved(path) == before.saved(path)
        and after.is_in_doubt(path) == before.is_in_doubt(path)
    }
  }

  require every path: FieldPath {
    @has_conflict(path) == (earlier.has_conflict(path) and after.is_dirty(path))
  }

  claim every path: FieldPath { @has_conflict(path) == earlier.has_conflict(path) }
  claim every path: FieldPath { @holds_back(after, path) == earlier.holds_back(before, path) }
  claim every path: FieldPath {
    if @can_send(after, path) {
      after.needs_saving(path) and (earlier.can_send(before, path) or not before.needs_saving(path))
    }
  }
}

// `part` is the change around `path`, or else `path` itself.
proof fn Holds.conflicts_go_by_changes<V: Equal + Copy + Owned>(
  self,
  ledger: Ledger<V>,
  path: FieldPath,
  part: FieldPath,
) {
  spec is_its_part = part.is_prefix_of(path)
    and (part == path or ledger.is_change(part))
    and every outer: FieldPath {
      if outer.is_prefix_of(path) and ledger.needs_saving(outer) { part.is_prefix_of(outer) }
    }

  claim every conflict: FieldPath {
    if is_its_part and @matches(ledger) and @has_conflict(conflict) {
      part.is_prefix_of(conflict) == is_in_change_touching(ledger, conflict, path)
    }
  } by {
    ledger.is_in_a_change(conflict, 0)
  }
}
