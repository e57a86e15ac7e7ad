// Which values are still remembered after a long run of unknown saves.
import dirty_fields { Field, FieldPath, Outcome, Tracker }
import random
import ./setups/helpers { at, begin, refresh, title }
import ./setups/picnic { g1, g1_name, g2, g2_name, picnic, picnic_with, picnic_without_g1 }

// Saves each value for a field in turn, with an unknown outcome.
fn save_unanswered(edit form: Tracker<Text>, field: FieldPath, values: [Text]) {
  for value in values {
    form.set(field, value, at(0s))
    form.finish_save(begin(edit form), :unknown, at(2s))
  }
}

fn versions(first: Int, last: Int) -> List<Text> {
  List.filled_by(last - first + 1, index => "v{first + index}")
}

// Returns those of "v1" to "v50" and "" that a refresh wouldn't hold a field for.
fn remembered(form: Tracker<Text>, field: FieldPath) -> List<Text> {
  (versions(1, 50) + [""]).filter(value => {
    var refreshed = copy form
    refreshed.set(field, "typed since", at(3s))
    refresh(edit refreshed, picnic_with([(field, value)]))
    refreshed.held_paths().is_empty()
  })
}

test "only the first 16 and the latest 16 values of an outage are remembered" {
  var form = picnic()
  save_unanswered(edit form, title, versions(1, 40) + List<Text>.filled(100, "v40"))
  expect remembered(form, title) == versions(1, 16) + versions(25, 40)

  found: Text = each("v1", "v16", "v17", "v24", "v25", "v39")
  refresh(edit form, picnic_with([(title, found)]))
  is_held = found == "v17" or found == "v24"
  expect form.inspect(title) == Field<Text> { value: "v40", saved: found, is_dirty: true, is_held }
}

test "a value that comes again counts as the latest, unless it's among the first" {
  var form = picnic()
  save_unanswered(edit form, title, versions(1, 32) + versions(1, 17) + versions(33, 34))
  expect remembered(form, title) == versions(1, 17) + versions(20, 34)
}

test "a field's absence takes no room, and isn't forgotten" {
  var form = picnic()
  save_unanswered(edit form, g1_name, versions(1, each(1, 20)))
  form.remove(g1, at(0s))
  form.finish_save(begin(edit form), :unknown, at(2s))
  form.revert(g1, at(3s))
  save_unanswered(edit form, g1_name, versions(1, 40))
  expect remembered(form, g1_name) == versions(1, 16) + versions(25, 40)
  refresh(edit form, picnic_without_g1())
  expect form.held_paths().is_empty()
}

// The first 16 different values, and the latest 16 of the rest, worked out from the whole history.
fn first_and_latest(history: [Text]) -> Set<Text> {
  first = copy Set.of(history).keys().first_items(16)
  rest = Set.of(history.reversed().filter(value => not first.has(value))).keys()
  Set.of(first + rest.first_items(16))
}

test "any outage leaves just the first and the latest of the values that it accounts for" {
  var rng = random.new(each(0..40))
  var form = picnic(), history = List<Text>()
  form.add(g2, at(0s))
  for number in 1..=120 {
    sent = "v{1 + rng.below(50)}"
    form.set(g2_name, sent, at(0s))
    tidied: List<(FieldPath, Text)> = List.filled(rng.below(2), (g2_name, "v{1 + rng.below(50)}"))
    outcome: Outcome = if rng.below(4) == 0 { :refused } else { :unknown }
    said = Outcome.all[rng.below(3)]
    form.finish_save(begin(edit form), outcome, at(2s), [(g2_name, said)], tidied)
    if outcome is :unknown or said != outcome {
      history += [sent] + tidied.map(listed => listed.1)
      if said is :refused { history.push("") }
    }

    if number % 10 == 0 {
      expect Set.of(remembered(form, g2_name)) == first_and_latest(history)
    }
  }
}
