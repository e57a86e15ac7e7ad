import dirty_fields { FieldPath, Part, Save, Snapshot, Timing, Tracker }

pub const title: FieldPath = ["title"]
pub const city: FieldPath = ["venue", "city"]
pub const ann: FieldPath = ["guests", "ann"]
pub const ann_name: FieldPath = ["guests", "ann", "name"]
pub const bo: FieldPath = ["guests", "bo"]
pub const bo_name: FieldPath = ["guests", "bo", "name"]

pub fn party_parts() -> List<Part<Text>> {
  [
    :field("title", "Untitled"),
    :group("venue", [:field("city", "")]),
    :children("guests", [:field("name", "?"), :children("gifts", [:field("note", "")])]),
  ]
}

// A party that was saved with a title, and with Ann as its one guest.
pub fn party(timing: Timing = Timing {}) -> Tracker<Text> {
  saved = Snapshot<Text> { fields: [(title, "Picnic"), (ann_name, "Ann")] }
  Tracker<Text>.new(party_parts(), saved, timing)
}

// The time this long after the test began.
pub fn at(elapsed: Duration) -> MonotonicTime { Clock.monotonic() + elapsed }

pub fn begin(edit form: Tracker<Text>) -> Save<Text> {
  form.begin_save() else panic("there's nothing to save")
}

pub fn refresh(edit form: Tracker<Text>, contents: Snapshot<Text>, elapsed: Duration = 5s) {
  token = form.begin_refresh()
  form.finish_refresh(token, contents, at(elapsed))
}
