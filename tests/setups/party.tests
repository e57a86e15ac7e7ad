// A record with one field in each part, and with defaults that aren't all "". helpers.tests says
// when to use it.
import dirty_fields { FieldPath, Part, Snapshot, Timing, Tracker }
import ./helpers { title }

pub const ann: FieldPath = ["guests", "ann"]
pub const ann_name: FieldPath = ["guests", "ann", "name"]
pub const bo: FieldPath = ["guests", "bo"]
pub const bo_name: FieldPath = ["guests", "bo", "name"]

pub fn party_parts() -> List<Part<Text>> {
  [
    :field("title", "Untitled"),
    :group("venue", [:field("city", "")]),
    :children("guests", [:field("name", "?"), :children("gifts", [:field("note", "")])]),
  ]
}

// A party that was saved with a title, and with Ann as its one guest.
pub fn party(timing: Timing = Timing {}) -> Tracker<Text> {
  saved = Snapshot<Text> { fields: [(title, "Picnic"), (ann_name, "Ann")] }
  Tracker<Text>.new(party_parts(), saved, timing)
}
