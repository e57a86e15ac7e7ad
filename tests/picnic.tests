// A record with two fields in each part, whose defaults are all "".
import dirty_fields { FieldPath, Snapshot, Timing, Tracker }
import ./helpers { title }

pub const venue: FieldPath = ["venue"]
pub const street: FieldPath = ["venue", "street"]
pub const g1: FieldPath = ["guests", "g1"]
pub const g1_name: FieldPath = ["guests", "g1", "name"]
pub const g1_email: FieldPath = ["guests", "g1", "email"]
pub const g2: FieldPath = ["guests", "g2"]
pub const g2_name: FieldPath = ["guests", "g2", "name"]
pub const g2_email: FieldPath = ["guests", "g2", "email"]

pub fn picnic(timing: Timing = Timing {}) -> Tracker<Text> {
  Tracker<Text>.new(
    [
      :field("title", ""),
      :group("venue", [:field("city", ""), :field("street", "")]),
      :children("guests", [:field("name", ""), :field("email", "")]),
    ],
    Snapshot { fields: [(title, "Picnic"), (g1_name, "Ann")] },
    timing,
  )
}

// What the picnic was loaded with, apart from these fields.
pub fn picnic_with(differences: [(FieldPath, Text)]) -> Snapshot<Text> {
  Snapshot { fields: Map.of_pairs(picnic().snapshot().fields + differences).into_list() }
}

pub fn picnic_without_g1() -> Snapshot<Text> { Snapshot { fields: [(title, "Picnic")] } }
