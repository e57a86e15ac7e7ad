// What any test of a Tracker may need. The tests load one of two records, which both have `title`
// and `city`:
// - Use `picnic` unless you need defaults. It's the record that tickets describe, and its guests
//   have two fields, so that a save can store one and refuse the other.
// - Use `party` to tell a field's default from an empty value, or to compare a guest's whole
//   contents, which are shorter. The model runs on it too.
import dirty_fields { FieldPath, Save, Snapshot, Tracker }

pub const title: FieldPath = ["title"]
pub const city: FieldPath = ["venue", "city"]

// The time this long after the test began.
pub fn at(elapsed: Duration) -> MonotonicTime { Clock.monotonic() + elapsed }

pub fn begin(edit form: Tracker<Text>) -> Save<Text> {
  form.begin_save() else panic("there's nothing to save")
}

pub fn refresh(edit form: Tracker<Text>, contents: Snapshot<Text>, elapsed: Duration = 5s) {
  token = form.begin_refresh()
  form.finish_refresh(token, contents, at(elapsed))
}
