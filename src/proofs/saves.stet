part of saves

pub proof fn Flight.shares_change(self, outer: FieldPath, inner: FieldPath) {
  require @sent.has(outer), outer.is_prefix_of(inner), not outer.is_empty()
  claim @change_around(outer) == @change_around(inner)
}
