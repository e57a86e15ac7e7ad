// When an autosave or a retry is due.
import dirty_fields { Change, Timing }
import ./setups/helpers { at, begin, city, title }
import ./setups/party { bo, party }

test "an autosave begins when it's due, and not before" {
  var form = party(Timing { quiet: 3s })
  expect form.due_at() is none and form.autosave(at(1h)) is none
  form.set(title, "Gala", at(0s))
  form.add(bo, at(1s))
  expect form.due_at() == at(4s) and form.autosave(at(3999ms)) is none
  expect form.autosave(at(4s))?.changes.size == 2
}

test "a call that changes nothing doesn't put the autosave off" {
  var form = party()
  form.add(bo, at(0s))
  form.set(title, "Picnic", at(500ms))
  form.revert(city, at(600ms))
  form.revert(bo + ["name"], at(700ms))
  expect form.due_at() == at(1s)
}

test "an edit that's undone calls the autosave off, and doesn't hurry a later one" {
  var form = party()
  form.set(title, "Gala", at(0s))
  form.revert(title, at(500ms))
  expect form.due_at() is none
  form.set(title, "Gala", at(1h))
  expect form.due_at() == at(1h + 1s)
}

test "an edit during a save waits for that save, and then keeps its own time" {
  var form = party()
  form.set(title, "Gala", at(0s))
  save = begin(edit form)
  form.set(title, each("Picnic", "Gala!"), at(2s))
  expect form.due_at() is none and form.autosave(at(1m)) is none
  form.finish_save(save, :stored, at(1m))
  expect form.due_at() == at(3s)
}

test "a field that's always refused is retried ever more slowly, and doesn't hold up the others" {
  var form = party()
  form.set(title, "", at(0s))
  for wait in [2s, 4s, 8s] {
    form.finish_save(begin(edit form), each(:refused, :unknown), at(1m))
    expect form.due_at() == at(1m + wait)
  }

  form.set(city, "Oslo", at(61s))
  save = form.autosave(at(62s)) else panic("it's due")
  expect save.changes.has(Change { path: city, action: :set("Oslo") })
  form.finish_save(save, :stored, at(63s), except: [(title, :refused)])
  expect form.due_at() == at(63s + 16s)
}

test "a full success resets the wait for a retry, even if there's more to save" {
  var form = party()
  form.set(title, "G", at(0s))
  form.finish_save(begin(edit form), :refused, at(1s))
  save = begin(edit form)
  form.set(title, "Ga", at(2s))
  form.finish_save(save, :stored, at(3s))
  form.finish_save(begin(edit form), :refused, at(4s))
  expect form.due_at() == at(6s)
}

test "retries that start with no wait never slow down" {
  var form = party(Timing { first_retry: 0s })
  form.set(title, "Gala", at(0s))
  for _ in 0..3 {
    form.finish_save(begin(edit form), :refused, at(1s))
    expect form.due_at() == at(1s)
  }
}
