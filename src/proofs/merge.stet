part of merge

// A child that only one of us has is taken whole from one side, so the entries still nest.
pub proof fn merging_is_sound<V: Equal + Copy + Owned>(
  shape: Shape<V>,
  mine: Ledger<V>,
  theirs: Ledger<V>,
  after: Ledger<V>,
) {
  require nesting.is_sound(shape, mine, none), nesting.is_sound(shape, theirs, none)
  require every path: FieldPath { not theirs.needs_saving(path) }
  require is_merge(mine, theirs, after)
  claim nesting.is_sound(shape, after, none)

  nesting.sound_means_records(shape, mine, none)
  nesting.sound_means_records(shape, theirs, none)
  children_stay_whole(mine, theirs)
  prove nesting.is_complete(shape, [], path => after.current(path))
  nesting.editing_is_sound(shape, theirs, after, none, [])
}

proof fn children_stay_whole<V: Equal + Copy + Owned>(mine: Ledger<V>, theirs: Ledger<V>) {
  claim every child: FieldPath {
    every inner: FieldPath {
      if is_unshared(mine, theirs, child) and child.is_prefix_of(inner) {
        stays_mine(mine, theirs, child) == stays_mine(mine, theirs, inner)
      }
    }
  }
}

// What a merge shows, in terms of what it has confirmed.
pub proof fn merging_keeps_my_work<V: Equal + Copy + Owned>(
  mine: Ledger<V>,
  theirs: Ledger<V>,
  after: Ledger<V>,
) {
  require every path: FieldPath { not theirs.needs_saving(path) }
  require is_merge(mine, theirs, after)
  claim every path: FieldPath {
    after.current(path)
      == if stays_mine(mine, after, path) { mine.current(path) } else { after.saved(path) }
  }

  claim every path: FieldPath {
    if mine.needs_saving(path) { after.current(path) == mine.current(path) }
  }

  claim if every path: FieldPath { not mine.needs_saving(path) } {
    every path: FieldPath { not after.needs_saving(path) }
  }
}
