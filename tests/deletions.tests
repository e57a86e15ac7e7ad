// Reverting inside a child that I still have, and that a refresh found deleted.
import dirty_fields { Field, FieldPath, Outcome, Snapshot, Tracker }
import ./setups/helpers { at, begin, refresh }
import ./setups/party { ann, ann_name, party_parts }
import ./setups/picnic { g1, g1_email, g1_name, picnic, picnic_with, picnic_without_g1, put_guest }

const gifts: FieldPath = ["guests", "ann", "gifts"]
const hat: FieldPath = ["guests", "ann", "gifts", "hat"]
const hat_note: FieldPath = ["guests", "ann", "gifts", "hat", "note"]

// What a field would show if it were reverted.
fn reverted(take form: Tracker<Text>, field: FieldPath) -> Text {
  form.revert(field, at(1m))
  form.get(field)
}

fn picnic_with_annie_deleted() -> Tracker<Text> {
  var form = picnic()
  form.set(g1_name, "Annie", at(0s))
  refresh(edit form, picnic_without_g1(), 3.5s)
  form
}

test "reverting a field of a deleted child gives the value that was last saved" {
  var form = picnic()
  form.set(g1_name, "Annie", at(0s))
  form.set(g1_email, "a@x", at(0s))
  refresh(edit form, picnic_without_g1(), 3.5s)
  refresh(edit form, picnic_without_g1(), 4s)
  form.revert(g1_name, at(5s))
  expect form.inspect(g1_name) == Field { value: "Ann", saved: none, is_dirty: true, is_held: true }
  expect form.get(g1_email) == "a@x" and form.held_paths() == [g1]

  form.keep_mine(g1, at(6s))
  expect form.due_at() == at(7s)
  expect form.autosave(at(7s))?.changes == [put_guest(g1, "Ann", "a@x")]
}

test "a deleted child's contents outlast keeping mine, but not its leaving my record" {
  var form = picnic_with_annie_deleted()
  form.keep_mine(g1, at(4s))
  form.revert(g1_name, at(5s))
  expect form.get(g1_name) == "Ann" and form.due_at() == at(6s)

  if each(true, false) { form.revert(g1[..each(0..=2)], at(6s)) } else { form.remove(g1, at(6s)) }
  expect not form.has(g1) and form.is_all_saved()
  form.add(g1, at(7s), Snapshot { fields: [(["name"], "Al")] })
  expect reverted(form, g1_name) == ""
}

test "a deleted child's contents last until it's stored" {
  var form = picnic_with_annie_deleted()
  form.keep_mine(g1, at(4s))
  save = begin(edit form)
  expect reverted(form, g1_name) == "Ann"
  outcome = each(Outcome.all)
  form.finish_save(save, outcome, at(6s))
  expect reverted(form, g1_name) == if outcome is :stored { "Annie" } else { "Ann" }
}

test "a deleted child's contents give way to those that it comes back with" {
  var form = picnic_with_annie_deleted()
  refresh(edit form, picnic_with([(g1_name, "Anna")]), 4s)
  expect reverted(form, g1_name) == "Anna"
  refresh(edit form, picnic_without_g1(), 5s)
  expect reverted(form, g1_name) == "Anna"
}

test "a child that my own unknown removal deleted reverts by its last contents too" {
  var form = picnic()
  form.remove(g1, at(0s))
  form.finish_save(begin(edit form), :unknown, at(2s))
  form.revert(g1, at(3s))
  form.set(g1_name, "Annie", at(3s))
  refresh(edit form, picnic_without_g1(), 3.5s)
  expect form.held_paths().is_empty()

  form.revert(g1_name, at(3.8s))
  expect form.inspect(g1_name) == Field { value: "Ann", saved: none, is_dirty: true }
  expect form.due_at() == at(4s)
  expect form.autosave(at(4s))?.changes == [put_guest(g1, "Ann", "")]
}

// Ann was saved with a red hat, and I've made it blue.
fn party_with_hat() -> Tracker<Text> {
  saved = Snapshot<Text> { fields: [(ann_name, "Ann"), (hat_note, "red")] }
  var form = Tracker<Text>.new(party_parts(), saved)
  form.set(hat_note, "blue", at(0s))
  form
}

fn ann_alone() -> Snapshot<Text> { Snapshot { fields: [(ann_name, "Ann")] } }

test "reverting inside a deleted child brings back a child of its own" {
  var form = party_with_hat()
  removal = each("never", "before", "after")
  if removal == "before" { form.remove(hat, at(1s)) }
  refresh(edit form, Snapshot {})
  if removal == "after" { form.remove(hat, at(6s)) }
  form.revert(each(gifts, hat, hat_note), at(7s))
  expect form.get(hat_note) == "red" and form.held_paths() == [ann]

  // Ann comes back, but her hat is still deleted.
  form.set(hat_note, "green", at(8s))
  refresh(edit form, ann_alone(), 9s)
  expect reverted(form, hat_note) == "red"
  form.revert(hat, at(10s))
  expect not form.has(hat) and form.is_all_saved()
}

test "a new child inside a deleted one reverts as any new child does" {
  var form = party_with_hat()
  mug = gifts + ["mug"]
  form.add(mug, at(0s), Snapshot { fields: [(["note"], "big")] })
  refresh(edit form, Snapshot {})
  expect reverted(form, mug + ["note"]) == ""
  form.revert(each(gifts, mug), at(6s))
  expect form.keys(gifts) == ["hat"]
}

test "a child that was deleted before the one around it keeps its own contents" {
  var form = party_with_hat()
  refresh(edit form, ann_alone())
  refresh(edit form, Snapshot {})
  expect reverted(form, hat_note) == "red" and reverted(form, ann_name) == "Ann"
  form.revert(each(gifts, hat), at(6s))
  expect form.has(ann) and not form.has(hat)
}
