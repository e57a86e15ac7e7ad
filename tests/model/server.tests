// A server that stores, tidies, refuses and loses changes, and that others write to.
import dirty_fields { Action, Change, FieldPath, Outcome, Save }
import random
import ./answers { Answer, fields_of, touches }
import ./layouts { Layout }
import ./records { Record, apply, child_mark, complete, erase, pick, random_contents, values }

// What becomes of a change at the server, and the outcome that I hear.
pub table Fate | outcome: Outcome {
  stored       | :stored
  refused      | :refused
  reply_lost   | :unknown
  request_lost | :unknown
  half_stored  | :unknown
  kept_in_part | :unknown
}

pub data Server {
  layout: Layout,
  record: Record,
  is_behind: Bool = false,  // Someone else has written since my last accepted refresh's read.
}

// Answering a save

// Gives each change the next of these fates, and lists the outcomes that differ from the first.
pub fn Server.answer(edit self, save: Save<Text>, fates: [Fate]) -> Answer {
  outcomes = @serve(save, fates)
  outcome = outcomes[0].1
  Answer { outcome, except: outcomes.filter(((_, other)) => other != outcome) }
}

// Answers with outcomes for any parts that touch the save.
pub fn Server.answer_at_any_level(edit self, save: Save<Text>, seed: u8) -> Answer {
  var rng = random.new(seed)
  var answer = Answer { outcome: random_outcome(edit rng) }
  for part in @layout.parts() {
    listed = (part, random_outcome(edit rng))
    if touches(save, part) and rng.below(3) == 0 {
      answer.except.insert(rng.below(answer.except.size + 1), listed)
    }
  }

  doubtful = Fate.all.filter(fate => fate.outcome is :unknown)
  _ = @serve(save, fates_for(save, answer, () => doubtful[rng.below(doubtful.size)]))
  answer
}

// Answers with values for any fields, whether or not they were sent. A tidied value is often one
// that was sent, saved or typed since.
pub fn Server.answer_tidied(edit self, save: Save<Text>, seed: u8) -> Answer {
  var rng = random.new(seed)
  fates =
    List.filled_by(3, _ => if rng.below(2) == 0 { Fate.stored } else { Fate.all[rng.below(6)] })
  var answer = Answer { outcome: :stored, except: @serve(save, fates) }
  for part in @layout.parts() {
    listed = (part, values[rng.below(values.size)])
    if @layout.defaults.has(part) and rng.below(3) > 0 {
      answer.tidied.insert(rng.below(answer.tidied.size + 1), listed)
    }
  }

  for change in save.changes {
    if answer.outcome_for(change.path) is :stored { @tidy(change, answer) }
  }

  answer
}

// Tidies or refuses each field by itself, and does nothing that the answer leaves out.
pub fn Server.answer_field_by_field(edit self, save: Save<Text>, seed: u8) -> Answer {
  var rng = random.new(seed)
  outcome = random_outcome(edit rng)
  except = @layout.parts()
    .filter(part => touches(save, part) and rng.below(3) == 0)
    .map(part => (part, random_outcome(edit rng)))
  tidied = fields_of(save.changes)
    .filter(_ => rng.below(2) == 0)
    .map(field => (field, values[rng.below(values.size)]))
  answer = Answer { outcome, except, tidied }
  _ = @serve(save, fates_for(save, answer, () => Fate.reply_lost))
  for change in save.changes {
    if answer.outcome_for(change.path) is not :refused { @tidy(change, answer) }
  }

  answer
}

fn random_outcome(edit rng: random.Rng) -> Outcome { Outcome.all[rng.below(3)] }

// Gives each change a fate that makes an answer true.
fn fates_for(save: Save<Text>, answer: Answer, if_unknown: fn() -> Fate) -> List<Fate> {
  save.changes.map(change => match answer.outcome_for(change.path) {
    :stored => Fate.stored
    :refused => Fate.refused
    :unknown => if_unknown()
  })
}

// Gives each change its fate, and returns the outcomes.
fn Server.serve(edit self, save: Save<Text>, fates: [Fate]) -> List<(FieldPath, Outcome)> {
  var outcomes = List<(FieldPath, Outcome)>()
  for index, change in save.changes {
    fate = fates[index % fates.size]
    if fate is :stored | :reply_lost | :kept_in_part { apply(edit @record, change) }
    if fate is :kept_in_part {
      inside = @layout.fields().filter(field => field.starts_with(change.path))
      if inside.last() is some(field) { @record[field] = "(not kept)" }
    }

    if fate is :half_stored {
      erase(edit @record, change.path)
      @record[change.path] = "(half stored)"
    }

    outcomes.push((change.path, fate.outcome))
  }

  outcomes
}

// Leaves each field of a change as an answer says, so one that's refused has its default.
fn Server.tidy(edit self, change: Change<Text>, answer: Answer) {
  for field in fields_of([change]) {
    if answer.said_of(field) is :refused {
      @record[field] = @layout.defaults[field]
    } else if answer.tidied_value(field) is some(value) {
      @record[field] = value
    }
  }
}

// Other writers, and reading

// Someone else writes to a path that touches a part in `near`.
pub fn Server.write_elsewhere(edit self, near: [FieldPath], which: u8, seed: u8) {
  entries = (@layout.fields() + @layout.children).filter(
    path => near.any(part => path.starts_with(part) or part.starts_with(path))
  )
  if not entries.is_empty() { @write_at(pick(entries, which), seed) }
}

// Someone else sets a field, or removes a child, or puts one.
pub fn Server.write_at(edit self, path: FieldPath, seed: u8) {
  action: Action<Text> = if @layout.defaults.has(path) {
    :set(pick(values, seed))
  } else if @record.has(path) {
    :remove
  } else {
    :put(random_contents(@layout, path, seed))
  }

  apply(edit @record, Change { path, action })
  complete(edit @record, @layout)
  @is_behind = true
}

// A child that was half stored is read with its defaults.
pub fn Server.read_record(edit self) -> Record {
  for child in @layout.children {
    if @record.has(child) { @record[child] = child_mark }
  }

  complete(edit @record, @layout)
  @record
}
