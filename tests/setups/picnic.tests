// A record with two fields in its group and in each guest, whose defaults are all "". helpers.tests
// says when to use it.
import dirty_fields { Change, FieldPath, Outcome, Snapshot, Timing, Tracker }
import ./helpers { at, begin, title }

pub const venue: FieldPath = ["venue"]
pub const street: FieldPath = ["venue", "street"]
pub const g1: FieldPath = ["guests", "g1"]
pub const g1_name: FieldPath = ["guests", "g1", "name"]
pub const g1_email: FieldPath = ["guests", "g1", "email"]
pub const g2: FieldPath = ["guests", "g2"]
pub const g2_name: FieldPath = ["guests", "g2", "name"]
pub const g2_email: FieldPath = ["guests", "g2", "email"]

// A picnic that was saved with a title, and with Ann as its one guest, g1.
pub fn picnic(timing: Timing = Timing {}) -> Tracker<Text> {
  Tracker<Text>.new(
    [
      :field("title", ""),
      :group("venue", [:field("city", ""), :field("street", "")]),
      :children("guests", [
        :field("name", ""),
        :field("email", ""),
        :children("gifts", [:field("note", "")]),
      ]),
    ],
    Snapshot { fields: [(title, "Picnic"), (g1_name, "Ann")] },
    timing,
  )
}

// What the picnic was loaded with, apart from these fields.
pub fn picnic_with(differences: [(FieldPath, Text)]) -> Snapshot<Text> {
  Snapshot { fields: Map.of_pairs(picnic().snapshot().fields + differences).into_list() }
}

pub fn picnic_without_g1() -> Snapshot<Text> { Snapshot { fields: [(title, "Picnic")] } }

pub fn put_guest(guest: FieldPath, name: Text, email: Text) -> Change<Text> {
  Change { path: guest, action: :put(Snapshot { fields: [(["email"], email), (["name"], name)] }) }
}

// Adds g2, with a name that a server would trim and an email that it would refuse.
pub fn add_bo_with_bad_email(edit form: Tracker<Text>) {
  form.add(g2, at(0s), Snapshot { fields: [(["name"], " Bo "), (["email"], "bad")] })
}

// Adds Bo with a bad email, saves her, and hears this answer.
pub fn picnic_with_bo_answered(
  outcome: Outcome,
  except: [(FieldPath, Outcome)] = [],
  tidied: [(FieldPath, Text)] = [],
) -> Tracker<Text> {
  var form = picnic()
  add_bo_with_bad_email(edit form)
  form.finish_save(begin(edit form), outcome, at(2s), except, tidied)
  form
}
