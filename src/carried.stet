// What saves with an unknown outcome may have left at one path. It's bounded, so that typing
// through a long outage doesn't keep every version of a large field.

import ./ledger { Content }

const first_count = 16
const latest_count = 16

pub type Carried<V: Equal + Copy + Owned> {
  // The first different values, and then the latest of the rest, from the oldest to the newest.
  values: List<V> = [],
  has_absence: Bool = false,
  has_child: Bool = false,
}
  claim @values.size <= 32

pub fn Carried.new() -> Carried<V> { Carried {} }

pub fn Carried.has(self, content: Content<V>) -> Bool {
  match content {
    :absent => @has_absence
    :child => @has_child
    :value(value) => @values.has(value)
  }
}

pub fn Carried.add(edit self, content: Content<V>) {
  match content {
    :absent => @has_absence = true
    :child => @has_child = true
    :value(value) => @add_value(value)
  }
}

fn Carried.add_value(edit self, value: V) {
  // The search starts at the end, where a retry finds its value at once.
  if @values.find_last_where(known => known == value) is some(at) {
    if at < first_count { return }
    repeated = @values.remove(at)
    @values.push(repeated)
  } else {
    if @values.size == first_count + latest_count { _ = @values.remove(first_count) }
    @values.push(value)
  }
}
