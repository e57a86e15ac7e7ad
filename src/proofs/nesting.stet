part of nesting

pub proof fn sound_means_records<V: Equal + Copy + Owned>(
  shape: Shape<V>,
  now: Ledger<V>,
  flight: Flight<V>?,
) {
  require is_sound(shape, now, flight)
  claim shape is :group(_) and not shape.is_child([])
  claim is_record(shape, path => now.current(path)) and is_record(shape, path => now.saved(path))
}

pub proof fn loading_is_sound<V: Equal + Copy + Owned>(
  shape: Shape<V>,
  writes: [Write<V>],
  loaded: Ledger<V>,
) {
  require shape.is_valid(), shape is :group(_), fills(shape, [], writes)
  require every path: FieldPath { not loaded.needs_saving(path) }
  require every path: FieldPath {
    loaded.saved(path) == (ledger.written(writes, path) else :absent)
  }

  claim is_sound(shape, loaded, none)

  prove is_record(shape, path => loaded.saved(path))
}

// An edit may change one part, if the children around it exist and what it has is a record.
pub proof fn editing_is_sound<V: Equal + Copy + Owned>(
  shape: Shape<V>,
  before: Ledger<V>,
  after: Ledger<V>,
  flight: Flight<V>?,
  part: FieldPath,
) {
  require is_sound(shape, before, flight), is_reachable(shape, before, part)
  require every path: FieldPath { after.saved(path) == before.saved(path) }
  require every path: FieldPath { after.is_in_doubt(path) == before.is_in_doubt(path) }
  require every path: FieldPath {
    part.is_prefix_of(path) or after.current(path) == before.current(path)
  }

  require is_record_within(shape, part, path => after.current(path))
  claim is_sound(shape, after, flight)

  prove every outer: FieldPath {
    every inner: FieldPath {
      if shape.is_child(outer)
          and outer.is_prefix_of(inner)
          and after.current(inner) is not :absent {
        after.current(outer) is :child
      }
    }
  }

  if flight is some(sending) {
    prove every path: FieldPath {
      sending.began_with(after, path) == sending.began_with(before, path)
    }

    prove is_sound_flight(shape, after, sending)
  }
}

pub proof fn replacing_is_sound<V: Equal + Copy + Owned>(
  shape: Shape<V>,
  before: Ledger<V>,
  after: Ledger<V>,
  flight: Flight<V>?,
  part: FieldPath,
  writes: [Write<V>],
) {
  require is_sound(shape, before, flight),
    is_reachable(shape, before, part),
    fills(shape, part, writes)
  require every path: FieldPath { after.saved(path) == before.saved(path) }
  require every path: FieldPath { after.is_in_doubt(path) == before.is_in_doubt(path) }
  require every path: FieldPath {
    after.current(path)
      == (ledger.written(writes, path)
        else if part.is_prefix_of(path) { :absent } else { before.current(path) })
  }

  claim is_sound(shape, after, flight)
  claim every path: FieldPath {
    part.is_prefix_of(path) or after.current(path) == before.current(path)
  }

  editing_is_sound(shape, before, after, flight, part)
}

pub proof fn setting_is_sound<V: Equal + Copy + Owned>(
  shape: Shape<V>,
  before: Ledger<V>,
  after: Ledger<V>,
  flight: Flight<V>?,
  field: FieldPath,
) {
  require is_sound(shape, before, flight), is_reachable(shape, before, field)
  require shape.is_field(field), after.current(field) is :value(_)
  require every path: FieldPath { after.saved(path) == before.saved(path) }
  require every path: FieldPath { after.is_in_doubt(path) == before.is_in_doubt(path) }
  require every path: FieldPath { path == field or after.current(path) == before.current(path) }
  claim is_sound(shape, after, flight)

  editing_is_sound(shape, before, after, flight, field)
}

pub proof fn sending_is_sound<V: Equal + Copy + Owned>(
  shape: Shape<V>,
  now: Ledger<V>,
  flight: Flight<V>,
) {
  require is_sound(shape, now, none)
  require every path: FieldPath {
    if flight.sent.has(path) { now.needs_saving(path) }
  }

  require every outer: FieldPath {
    every inner: FieldPath {
      if outer.is_prefix_of(inner) and now.needs_saving(outer) and now.needs_saving(inner) {
        flight.sent.has(outer) == flight.sent.has(inner)
      }
    }
  }

  require every path, content in flight.sent { content == now.current(path) }
  claim is_sound(shape, now, flight)
  claim every path: FieldPath {
    if flight.sent.has(path) or not now.needs_saving(path) {
      flight.began_with(now, path) == now.current(path)
    }
  }

  unfold is_sound(shape, now, none)
  prove every outer: FieldPath {
    every inner: FieldPath {
      if flight.sent.has(outer) and outer.is_prefix_of(inner) and now.saved(inner) is not :absent {
        flight.sent.has(inner)
      }
    }
  } by {
    if shape.is_field(outer) { shape.nothing_is_inside_a_field(outer, inner) }
  }
}

// A child and all that's inside it share one outcome, so the confirmed entries still nest.
pub proof fn settling_is_sound<V: Equal + Copy + Owned>(
  shape: Shape<V>,
  before: Ledger<V>,
  after: Ledger<V>,
  flight: Flight<V>,
  answer: Answer<V>,
) {
  require is_sound(shape, before, flight), answer.has_settled(flight, before, after)
  require answer.shows_tidied(flight, before, after)
  claim is_sound(shape, after, none)

  prove every outer: FieldPath {
    every inner: FieldPath {
      if flight.sent.has(outer) and outer.is_prefix_of(inner) {
        answer.outcome_at(flight, outer) == answer.outcome_at(flight, inner)
      }
    }
  } by {
    flight.shares_change(outer, inner)
  }

  // Tidying only puts one value in place of another.
  prove every path: FieldPath { is_same_kind(after.current(path), before.current(path)) }

  prove every path: FieldPath {
    is_same_kind(
      after.saved(path),
      if answer.outcome_at(flight, path) is :stored {
        flight.began_with(before, path)
      } else {
        before.saved(path)
      },
    )
  }

  prove is_record(shape, path => after.saved(path))
  prove is_record(shape, path => after.current(path))
}

spec fn is_same_kind<V: Equal + Copy + Owned>(first: Content<V>, second: Content<V>) -> Bool {
  first == second or (first is :value(_) and second is :value(_))
}

// All that's saved inside a child is sent along with it, so a change leaves nothing out.
pub proof fn changes_are_whole<V: Equal + Copy + Owned>(
  shape: Shape<V>,
  now: Ledger<V>,
  flight: Flight<V>,
  save: Save<V>,
) {
  require is_sound(shape, now, flight), save.id == flight.id, flight.is_covered_by(save.changes)
  require if not flight.sent.has([]) { flight.is_split_into(save.changes) }
  claim flight.is_sent_as(save, now) and saves.has_no_overlap(save)

  prove not flight.sent.has([])
  prove every change in save.changes {
    every path: FieldPath {
      if change.path.is_prefix_of(path) {
        flight.change_around(path) == change.path
          and saves.gives(change, path, flight.began_with(now, path))
      }
    }
  } by {
    flight.shares_change(change.path, path)
    change_is_whole(shape, now, flight, change, path)
  }
}

proof fn change_is_whole<V: Equal + Copy + Owned>(
  shape: Shape<V>,
  now: Ledger<V>,
  flight: Flight<V>,
  change: Change<V>,
  path: FieldPath,
) {
  require is_sound_flight(shape, now, flight), change.path.is_prefix_of(path)
  require flight.is_described_by(change), flight.is_listed_by(change)
  claim saves.gives(change, path, flight.began_with(now, path))

  if shape.is_field(change.path) and shape.describes(path) {
    shape.nothing_is_inside_a_field(change.path, path)
  }
}

// With nothing in doubt, the change around a field that has no saved value adds a child, and so all
// the children between them.
pub proof fn unsaved_field_is_in_an_addition<V: Equal + Copy + Owned>(
  shape: Shape<V>,
  now: Ledger<V>,
  change: FieldPath,
  field: FieldPath,
) {
  require is_sound(shape, now, none), now.is_change(change), not now.is_in_doubt(change)
  require change.is_prefix_of(field), now.current(field) is :value(_), now.saved(field) is :absent
  claim shape.is_child(change) and change.size < field.size
  claim every child: FieldPath {
    if shape.is_child(child) and change.is_prefix_of(child) and child.is_prefix_of(field) {
      now.is_added(child)
    }
  }

  sound_means_records(shape, now, none)
  if shape.is_field(change) { shape.nothing_is_inside_a_field(change, field) }
}
