// What saves with an unknown outcome may have left at one path. It's bounded, so that typing
// through a long outage doesn't keep every version of a large field.

import ./ledger { Content }

// A path keeps this many of its first different values, and this many of the latest of the rest.
const first_count = 16
const latest_count = 16
const max_values = first_count + latest_count

// README.md promises these numbers.
claim first_count == 16 and max_values == 32

// All that one save may have left at a path, which is three contents at most. They have to fit
// among the latest values, or adding the last of them could forget the first.
pub type Batch<V: Owned> = List<Content<V>> where it.size <= latest_count

pub type Leftovers<V: Equal + Copy + Owned> {
  // The first different values, and then the latest of the rest, from the oldest to the newest.
  values: List<V> = [],
  has_absence: Bool = false,
  has_child: Bool = false,
}
  claim @values.size <= max_values
  claim every later in 0..@values.size {
    every earlier in 0..later { @values[earlier] != @values[later] }
  }

pub fn Leftovers.new() -> Leftovers<V> { Leftovers {} }

pub fn Leftovers.has(self, content: Content<V>) -> Bool {
  match content {
    :absent => @has_absence
    :child => @has_child
    :value(value) => @values.has(value)
  }
}

// Adds all that one save may have left, in order.
pub fn Leftovers.add_all(edit self, contents: Batch<V>) {
  claim every content in contents { @has(content) }
  claim every other: Content<V> {
    contents.has(other) or @has(other) == (old self).has(other) or @may_have_forgotten(other)
  }

  for done, content in contents {
    invariant every added in contents[..done] { @is_recent(added, done) }

    @add(content)
  }
}

fn Leftovers.add(edit self, content: Content<V>) {
  claim @is_recent(content, 1) and @values.size >= (old @values).size
  claim every other: Content<V> {
    other == content or @has(other) == (old self).has(other) or @may_have_forgotten(other)
  }

  claim every other: Content<V> {
    every count in 0..latest_count {
      if (old self).is_recent(other, count) { @is_recent(other, count + 1) }
    }
  }

  match content {
    :absent => @has_absence = true
    :child => @has_child = true
    :value(value) => @add_value(value)
  }
}

fn Leftovers.add_value(edit self, value: V) {
  // The search starts at the end, where a retry finds its value at once.
  if @values.find_last_where(known => known == value) is some(at) {
    if at < first_count { return }
    repeated = @values.remove(at)
    @values.push(repeated)
  } else {
    if @values.size == max_values { _ = @values.remove(first_count) }
    @values.push(value)
  }
}

// The terms of the claims

// Whether a value is missing, and there's no room for it.
pub spec fn Leftovers.may_have_forgotten(self, content: Content<V>) -> Bool {
  content is :value(_) and not @has(content) and @values.size == max_values
}

// Whether a content is remembered, and if it's a value, is among the first ones or the latest
// `count`.
spec fn Leftovers.is_recent(self, content: Content<V>, count: Int) -> Bool {
  @has(content)
    and if content is :value(value) {
      any at, known in @values {
        known == value and (at < first_count or at >= @values.size - count)
      }
    }
}
