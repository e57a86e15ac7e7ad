// What README.md says that an answer to a save means.
import dirty_fields { Change, FieldPath, Outcome, Save }
import ./records { Record, applied, child_mark }

pub data Answer {
  outcome: Outcome,
  except: List<(FieldPath, Outcome)> = [],
  tidied: List<(FieldPath, Text)> = [],
}

// The outcome of the innermost listed path at or around a part, or else the whole save's.
pub fn Answer.said_of(self, part: FieldPath) -> Outcome {
  around = @except.filter(((path, _)) => part.starts_with(path))
  around.max_by(((path, _)) => path.size).map(listed => listed.1) else @outcome
}

pub fn Answer.outcome_for(self, change: FieldPath) -> Outcome {
  said = @said_of(change)
  is_mixed = @except.any(((path, other)) => path.starts_with(change) and other != said)
  if is_mixed { :unknown } else { said }
}

pub fn Answer.tidied_value(self, field: FieldPath) -> Text? {
  @tidied.first_where(((path, _)) => path == field).map(listed => listed.1)
}

pub fn touches(save: Save<Text>, part: FieldPath) -> Bool {
  save.changes.any(change => part.starts_with(change.path) or change.path.starts_with(part))
}

// The fields that some changes set or put.
pub fn fields_of(changes: [Change<Text>]) -> List<FieldPath> {
  applied(Record(), changes).filter((_, value) => value != child_mark).keys()
}
