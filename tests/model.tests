// Runs a Tracker beside a plain model of the spec, with a server that stores, tidies, refuses and
// loses changes, and that others write to. The model keeps three whole copies of the record, and
// shares no code with the package.
import dirty_fields {
  Action, Change, FieldPath, Outcome, Part, Refresh, Save, Snapshot, Timing, Tracker,
}
import random
import ./layouts { Layout, random_names, random_parts }
import ./setups/helpers { at, title }
import ./setups/party { ann_name, party_parts }

// Each field's value, and `child_mark` for each child.
type Record = Map<FieldPath, Text>

const child_mark = "(child)"
const values: List<Text> = ["", "?", "Ann", "Picnic"]

type Fate = stored | refused | reply_lost | request_lost | half_stored | kept_in_part

type Step =
  | set(u8, u8)
  | add(u8, u8?)  // The second number chooses the child's contents.
  | remove(u8)
  | revert(u8)
  | wait(u8)
  | begin
  | finish([Fate; 3])
  | finish_at_any_level(u8)
  | finish_tidied(u8)
  | finish_field_by_field(u8)
  | finish_another(u8, Outcome)
  | write_elsewhere(u8, u8)
  | write_near_mine(u8, u8)       // Writes to any path seldom give a conflict.
  | swap_child_elsewhere(u8, u8)  // Someone else removes a child, or puts one that's missing.
  | begin_refresh
  | finish_refresh(u8)
  | refresh
  | keep_mine(u8)

// What the server held when a refresh began.
type Reading { token: Refresh, record: Record, is_stale: Bool = false }

// These are short, so that a few steps can reach each of them.
type Wait = Duration where 0s <= it <= 20s
type Waits { quiet: Wait, max_wait: Wait, first_retry: Wait, max_retry: Wait }

type World {
  form: Tracker<Text>,
  layout: Layout,
  timing: Timing,
  shown: Record,
  confirmed: Record,
  server: Record,
  in_doubt: List<FieldPath> = [],  // The fields and children whose last change had no answer.
  save: Save<Text>? = none,
  saving: List<FieldPath> = [],  // The fields and children that were unsaved when that save began.
  elapsed: Duration = 0s,
  edited_at: List<Duration> = [],          // Each edit since a save last began.
  failed_at: List<Duration> = [],          // Each save that has failed in a row.
  carried: List<(FieldPath, Text?)> = [],  // What the changes that had no answer would have left.
  conflicts: List<FieldPath> = [],
  deleted: Map<FieldPath, Record> = Map(),  // What was confirmed before each child was found gone.
  last_saved: Record = Record(),  // The fields that I still have, and that a refresh found gone.
  readings: List<Reading> = [],
  is_behind: Bool = false,  // Someone else has written since the last accepted refresh's read.
}

fn World.new(parts: [Part<Text>], layout: Layout, saved: Snapshot<Text>, timing: Timing) -> World {
  var record = Record()
  fill(edit record, [], saved)
  complete(edit record, layout)
  form = Tracker<Text>.new(parts, saved, timing)
  World { form, layout, timing, shown: record, confirmed: record, server: record }
}

fn party(timing: Timing = Timing {}) -> World {
  saved = Snapshot<Text> { fields: [(title, "Picnic"), (ann_name, "Ann")] }
  World.new(party_parts(), Layout.new(party_parts(), ["ann", "bo"]), saved, timing)
}

fn random_world(edit rng: random.Rng) -> World {
  parts = random_parts(edit rng, 1 + rng.below(7))
  layout = Layout.new(parts, random_names(edit rng, 2))
  World.new(parts, layout, random_contents(layout, [], u8(rng.below(256))), Timing {})
}

// Lists some of the fields and children inside a part, and leaves the rest to be implied.
fn random_contents(layout: Layout, part: FieldPath, seed: u8) -> Snapshot<Text> {
  var rng = random.new(seed), contents = Snapshot<Text> {}
  for path in layout.fields() + layout.children {
    if not path.starts_with(part) or rng.below(3) > 0 { continue }
    if layout.defaults.has(path) {
      contents.fields.push((path[part.size..], pick(values, u8(rng.below(256)))))
    } else {
      contents.children.push(path[part.size..])
    }
  }

  contents
}

fn pick<T: Copy>(choices: [T], number: u8) -> T { choices[Int(number) % choices.size] }

fn erase(edit record: Record, part: FieldPath) {
  record.retain((path, _) => not path.starts_with(part))
}

fn fill(edit record: Record, part: FieldPath, contents: Snapshot<Text>) {
  for (path, value) in contents.fields { record[part + path] = value }
  for path in contents.children { record[part + path] = child_mark }
}

fn apply(edit record: Record, change: Change<Text>) {
  erase(edit record, change.path)
  match change.action {
    :set(value) => record[change.path] = value
    :put(contents) => {
      record[change.path] = child_mark
      fill(edit record, change.path, contents)
    }
    :remove => {}
  }
}

fn applied(take record: Record, changes: [Change<Text>]) -> Record {
  for change in changes { apply(edit record, change) }
  record
}

// The children that a path is strictly inside and that a record lacks, outermost first.
fn Layout.missing_around(self, record: Record, path: FieldPath) -> List<FieldPath> {
  @children.filter(child => child != path and path.starts_with(child) and not record.has(child))
}

// Adds the children that a record's contents imply, and the defaults of the fields that it lacks.
fn complete(edit record: Record, layout: Layout) {
  for path in record.keys() {
    for child in layout.missing_around(record, path) { record[child] = child_mark }
  }

  for field, default in layout.defaults {
    if not record.has(field) and layout.missing_around(record, field).is_empty() {
      record[field] = default
    }
  }
}

fn World.differences(self, part: FieldPath) -> List<FieldPath> {
  (@layout.fields() + @layout.children).sorted()
    .filter(path => path.starts_with(part) and @shown.get(path) != @confirmed.get(path))
}

// The record that reverting a path takes to be saved.
fn World.baseline(self, path: FieldPath) -> Record {
  around = @deleted.keys().filter(child => child != path and path.starts_with(child))
  if around.max_by(child => child.size) is some(child) { @deleted[child] } else { @confirmed }
}

// Shows an edited record. That only counts as an edit if it differs.
fn World.show(edit self, take edited: Record) {
  complete(edit edited, @layout)
  if edited != @shown { @edited_at.push(@elapsed) }
  @shown = edited
}

fn World.revert(edit self, path: FieldPath) {
  baseline = @baseline(path)
  inside = @layout.parts().filter(each => each.starts_with(path))
  if inside.all(each => @shown.get(each) == baseline.get(each)) { return }
  part = @layout.missing_around(@shown, path).first() else path
  var edited = copy @shown
  erase(edit edited, part)
  for each, value in baseline {
    if each.starts_with(part) { edited[each] = value }
  }

  @show(edited)
}

fn World.is_all_saved(self) -> Bool {
  @save is none and @shown == @confirmed and @in_doubt.is_empty()
}

// The paths of all the changes, whether they're held or not.
fn World.changes(self) -> List<FieldPath> {
  unsaved = Set.of(@differences([]) + @in_doubt).keys().sorted()
  unsaved.filter(path => unsaved.count(outer => path.starts_with(outer)) == 1)
}

fn World.held(self) -> List<FieldPath> {
  @changes().filter(change => @conflicts.any(path => path.starts_with(change)))
}

fn World.is_idle(self) -> Bool { @save is none and @changes() == @held() }

fn is_in(path: FieldPath, parts: [FieldPath]) -> Bool { parts.any(part => path.starts_with(part)) }

// What a save should make of a record. The held parts stay, and the rest is what I see.
fn World.brought_up_to_date(self, record: Record) -> Record {
  held = @held()
  var wanted = @shown.filter((path, _) => not is_in(path, held))
  for path, value in record {
    if is_in(path, held) { wanted[path] = value }
  }

  wanted
}

// The soonest of the times that README.md gives.
fn World.due_at(self) -> MonotonicTime? {
  if @save is not none { return none }
  var times = @edited_at.map(time => time + @timing.max_wait)
  if @edited_at.last() is some(last) { times.push(last + @timing.quiet) }
  if @failed_at.last() is some(last) {
    doubled = @timing.first_retry * (1 << min(@failed_at.size - 1, 40))
    times.push(last + min(doubled, @timing.max_retry))
  }

  at(try times.min())
}

// A save has to bring the server up to date, whatever became of the lost ones, and do no more.
fn World.began(edit self, save: Save<Text>) {
  expect @save is none and not save.changes.is_empty()
  expect @is_behind or applied(@server, save.changes) == @brought_up_to_date(@server)
  expect applied(@confirmed, save.changes.reversed()) == @brought_up_to_date(@confirmed)
  for change in save.changes {
    expect save.changes.count(other => change.path.starts_with(other.path)) == 1
    expect @shown.get(change.path) != @confirmed.get(change.path) or @in_doubt.has(change.path)
  }

  held = @held()
  expect save.changes.map(change => change.path) == @changes().filter(path => not held.has(path))
  @saving = (@differences([]) + @in_doubt).filter(path => not is_in(path, held))
  @save = save
  @edited_at.clear()
  @make_readings_stale()
}

// Has the server give each change its fate, and returns the outcomes.
fn World.serve(edit self, save: Save<Text>, fates: [Fate]) -> List<(FieldPath, Outcome)> {
  var outcomes = List<(FieldPath, Outcome)>()
  for index, change in save.changes {
    fate = fates[index % fates.size]
    if fate is :stored | :reply_lost | :kept_in_part { apply(edit @server, change) }
    if fate is :kept_in_part {
      inside = @layout.fields().filter(field => field.starts_with(change.path))
      if inside.last() is some(field) { @server[field] = "(not kept)" }
    }

    if fate is :half_stored {
      erase(edit @server, change.path)
      @server[change.path] = "(half stored)"
    }

    match fate {
      :stored => {
        apply(edit @confirmed, change)
        @in_doubt.retain(path => not path.starts_with(change.path))
        @carried.retain(((path, _)) => not path.starts_with(change.path))
        outcomes.push((change.path, :stored))
      }
      :refused => outcomes.push((change.path, :refused))
      :reply_lost | :request_lost | :half_stored | :kept_in_part => {
        for path in @saving {
          if path.starts_with(change.path) { @in_doubt.push_unique(path) }
        }

        left = applied(Record(), [change])
        for path in @layout.fields() + @layout.children {
          if path.starts_with(change.path) { @carried.push_unique((path, left.get(path))) }
        }

        outcomes.push((change.path, :unknown))
      }
    }
  }

  @saving.clear()
  if outcomes.all(((_, outcome)) => outcome is :stored) {
    @failed_at.clear()
  } else {
    @failed_at.push(@elapsed)
  }

  outcomes
}

fn World.finish(edit self, fates: [Fate]) {
  save = @save.take() else return
  outcomes = @serve(save, fates)
  usual = outcomes[0].1
  @form.finish_save(save, usual, at(@elapsed), outcomes.filter(((_, other)) => other != usual))
}

// The outcome of the innermost listed path at or around a part, or else the usual one.
fn said_of(part: FieldPath, usual: Outcome, except: [(FieldPath, Outcome)]) -> Outcome {
  around = except.filter(((path, _)) => part.starts_with(path))
  around.max_by(((path, _)) => path.size).map(listed => listed.1) else usual
}

// What README.md says that an answer means for one change.
fn outcome_for(change: FieldPath, usual: Outcome, except: [(FieldPath, Outcome)]) -> Outcome {
  outcome = said_of(change, usual, except)
  if except.any(((path, other)) => path.starts_with(change) and other != outcome) {
    :unknown
  } else {
    outcome
  }
}

// Gives each change a fate that makes an answer true.
fn fates_for(
  save: Save<Text>,
  usual: Outcome,
  except: [(FieldPath, Outcome)],
  if_unknown: fn() -> Fate,
) -> List<Fate> {
  save.changes.map(change => match outcome_for(change.path, usual, except) {
    :stored => Fate.stored
    :refused => Fate.refused
    :unknown => if_unknown()
  })
}

fn touches(save: Save<Text>, part: FieldPath) -> Bool {
  save.changes.any(change => part.starts_with(change.path) or change.path.starts_with(part))
}

// The fields that a save sets or puts.
fn fields_of(save: Save<Text>) -> List<FieldPath> {
  applied(Record(), save.changes).filter((_, value) => value != child_mark).keys()
}

fn change_around(save: Save<Text>, field: FieldPath) -> FieldPath {
  save.changes.first_where(change => field.starts_with(change.path))?.path else panic("it was sent")
}

// Answers with outcomes for any parts that touch the save, once every other part has been refused.
fn World.finish_at_any_level(edit self, seed: u8) {
  save = @save.take() else return
  var rng = random.new(seed), except = List<(FieldPath, Outcome)>()
  usual = Outcome.all[rng.below(3)]
  for part in @layout.parts() {
    listed = (part, Outcome.all[rng.below(3)])
    if not touches(save, part) {
      expect @form.finish_save(save, usual, at(@elapsed), except + [listed]) fails :not_in_save(
        path
      ) and path == part
    } else if rng.below(3) == 0 {
      except.insert(rng.below(except.size + 1), listed)
    }
  }

  doubtful: [Fate; 4] = [:reply_lost, :request_lost, :half_stored, :kept_in_part]
  _ = @serve(save, fates_for(save, usual, except, () => doubtful[rng.below(4)]))
  @answer(save, usual, except)
}

// Answers with values for any fields, whether or not they were sent, once every other part has been
// refused. A tidied value is often one that was sent, saved or typed since.
fn World.finish_tidied(edit self, seed: u8) {
  save = @save.take() else return
  var rng = random.new(seed), tidied = List<(FieldPath, Text)>()
  fates =
    List.filled_by(3, _ => if rng.below(2) == 0 { Fate.stored } else { Fate.all[rng.below(6)] })
  outcomes = @serve(save, fates)
  for part in @layout.parts() {
    listed = (part, values[rng.below(values.size)])
    if not @layout.defaults.has(part) {
      expect @form.finish_save(
        save,
        :stored,
        at(@elapsed),
        outcomes,
        tidied + [listed],
      ) fails :not_in_save(path) and path == part
    } else if rng.below(3) > 0 {
      tidied.insert(rng.below(tidied.size + 1), listed)
    }
  }

  @answer(save, :stored, outcomes, tidied)
}

// Has the server tidy or refuse each field by itself, and do nothing that its answer leaves out.
fn World.finish_field_by_field(edit self, seed: u8) {
  save = @save.take() else return
  var rng = random.new(seed)
  usual = Outcome.all[rng.below(3)]
  except = @layout.parts()
    .filter(part => touches(save, part) and rng.below(3) == 0)
    .map(part => (part, Outcome.all[rng.below(3)]))
  fields = fields_of(save)
  tidied =
    fields.filter(_ => rng.below(2) == 0).map(field => (field, values[rng.below(values.size)]))
  _ = @serve(save, fates_for(save, usual, except, () => Fate.reply_lost))
  for field in fields {
    if outcome_for(change_around(save, field), usual, except) is not :unknown { continue }
    if said_of(field, usual, except) is :refused {
      @server[field] = @layout.defaults[field]
    } else if Map.of_pairs(tidied).get(field) is some(value) {
      @server[field] = value
    }
  }

  @answer(save, usual, except, tidied)
}

// Reports an answer, and takes in what it says of each field that was sent.
fn World.answer(
  edit self,
  save: Save<Text>,
  usual: Outcome,
  except: [(FieldPath, Outcome)],
  tidied: [(FieldPath, Text)] = [],
) {
  sent = applied(Record(), save.changes)
  listed = Map.of_pairs(tidied)
  for field in fields_of(save) {
    change = change_around(save, field)
    match outcome_for(change, usual, except) {
      :stored => if listed.get(field) is some(value) {
        @server[field] = value
        @confirmed[field] = value
        if @shown.get(field) == sent[field] { @shown[field] = value }
      }
      :refused => {}
      :unknown => {
        if listed.get(field) is some(value) { @carried.push_unique((field, value)) }
        if change != field and said_of(field, usual, except) is :refused {
          @carried.push_unique((field, @layout.defaults[field]))
        }
      }
    }
  }

  @form.finish_save(save, usual, at(@elapsed), except, tidied)
}

// Returns a save that differs from this one in just one way.
fn altered(take save: Save<Text>, seed: u8) -> Save<Text> {
  var rng = random.new(seed)
  which = rng.below(save.changes.size)
  match rng.below(5) {
    0 => save.id += 1
    1 => _ = save.changes.remove(which)
    2 => save.changes.push(Change { path: ["other"], action: :remove })
    3 => save.changes[which].path.push("other")
    else => save.changes[which].action = match save.changes[which].action {
      :set(value) => :set(value + "!")
      :put(contents) => :put(Snapshot { ..contents, fields: contents.fields + [(["other"], "")] })
      :remove => :put(Snapshot {})
    }
  }

  save
}

// Someone else writes to a path that touches a part in `near`.
fn World.write_elsewhere(edit self, near: [FieldPath], which: u8, seed: u8) {
  entries = (@layout.fields() + @layout.children).filter(
    path => near.any(part => path.starts_with(part) or part.starts_with(path))
  )
  if not entries.is_empty() { @write_at(pick(entries, which), seed) }
}

// Someone else sets a field, or removes a child, or puts one.
fn World.write_at(edit self, path: FieldPath, seed: u8) {
  action: Action<Text> = if @layout.defaults.has(path) {
    :set(pick(values, seed))
  } else if @server.has(path) {
    :remove
  } else {
    :put(random_contents(@layout, path, seed))
  }

  apply(edit @server, Change { path, action })
  complete(edit @server, @layout)
  @is_behind = true
}

fn World.make_readings_stale(edit self) {
  for edit reading in @readings { reading.is_stale = true }
}

fn World.begin_refresh(edit self) {
  if @save is not none {
    expect @form.begin_refresh() fails :already_saving
    return
  }

  // A child that was half stored is read with its defaults.
  for child in @layout.children {
    if @server.has(child) { @server[child] = child_mark }
  }

  complete(edit @server, @layout)
  @make_readings_stale()
  @readings.push(Reading { token: @form.begin_refresh(), record: @server })
}

// Finishes the latest refresh, or the one that began `age` before it.
fn World.finish_refresh(edit self, age: Int) {
  reading = @readings.get(@readings.size - 1 - age) else return
  contents = Snapshot<Text> {
    fields: reading.record.filter((_, value) => value != child_mark).into_list(),
    children: reading.record.filter((_, value) => value == child_mark).keys(),
  }

  if reading.is_stale {
    expect @form.finish_refresh(reading.token, contents, at(@elapsed)) fails :stale_refresh
    return
  }

  @form.finish_refresh(reading.token, contents, at(@elapsed))
  if @due_at() is none { @edited_at.push(@elapsed) }
  @take_in(reading.record)
  @is_behind = @server != reading.record
  @make_readings_stale()
}

fn World.take_in(edit self, theirs: Record) {
  unsaved = @differences([]) + @in_doubt
  var merged = Record()
  for path in @layout.fields() + @layout.children {
    unshared = @layout.children.first_where(
      child => path.starts_with(child) and @shown.has(child) != theirs.has(child)
    )
    is_mine = if unshared is some(child) {
      unsaved.any(inner => inner.starts_with(child))
    } else {
      unsaved.has(path)
    }

    source = if is_mine { @shown } else { theirs }
    if source.get(path) is some(value) { merged[path] = value }
    version: Text? = theirs.get(path)
    if version != @confirmed.get(path) and not @carried.has((path, version)) {
      @conflicts.push_unique(path)  // `step` drops the ones that aren't dirty.
    }
  }

  for child in @layout.children {
    baseline = @baseline(child)
    if baseline.has(child) and not theirs.has(child) { @deleted[child] = baseline }
  }

  for path, value in @confirmed {
    if @layout.defaults.has(path) and not theirs.has(path) { @last_saved[path] = value }
  }

  @shown = merged
  @confirmed = theirs
  @in_doubt.clear()
  @carried.clear()
}

fn World.keep_mine(edit self, path: FieldPath) {
  @form.keep_mine(path, at(@elapsed))
  freed = @held().filter(change => change.starts_with(path) or path.starts_with(change))
  @conflicts.retain(conflict => not is_in(conflict, freed))
  if not freed.is_empty() { @edited_at.push(@elapsed) }
}

fn World.step(edit self, step: Step) {
  @elapsed += 70ms  // No two calls have the same time.
  @call(step)
  @conflicts.retain(path => @shown.get(path) != @confirmed.get(path))
  @deleted.retain((child, _) => @shown.has(child) and not @confirmed.has(child))
  @last_saved.retain((field, _) => @shown.has(field) and not @confirmed.has(field))
  if @is_idle() {
    @edited_at.clear()
    @failed_at.clear()
  }
}

fn World.call(edit self, step: Step) {
  now = at(@elapsed)
  match step {
    :set(_, _) if @layout.defaults.is_empty() => {}
    :add(_, _) | :remove(_) | :swap_child_elsewhere(_, _) if @layout.children.is_empty() => {}
    :set(which, value) => {
      field = pick(@layout.fields(), which)
      if @shown.has(field) {
        @form.set(field, pick(values, value), now)
        @show(applied(@shown, [Change { path: field, action: :set(pick(values, value)) }]))
      } else {
        expect @form.set(field, pick(values, value), now) fails :no_such_child(_)
      }
    }
    :add(which, seed) => {
      child = pick(@layout.children, which)
      if @shown.has(child) {
        expect @form.add(child, now) fails :child_exists(_)
      } else if @layout.missing_around(@shown, child).is_empty() {
        contents = seed.map(number => random_contents(@layout, child, number)) else Snapshot {}
        @form.add(child, now, contents)
        @show(applied(@shown, [Change { path: child, action: :put(contents) }]))
      } else {
        expect @form.add(child, now) fails :no_such_child(_)
      }
    }
    :remove(which) => {
      child = pick(@layout.children, which)
      if @shown.has(child) {
        @form.remove(child, now)
        @show(applied(@shown, [Change { path: child, action: :remove }]))
      } else {
        expect @form.remove(child, now) fails :no_such_child(_)
      }
    }
    :revert(which) => {
      path = pick(@layout.parts(), which)
      @form.revert(path, now)
      @revert(path)
    }
    :wait(tenths) => {
      @elapsed += Int(tenths) * 100ms
      begun = @form.autosave(at(@elapsed))
      expect (begun is not none) == (@due_at() is some(due) and due <= at(@elapsed))
      if begun is some(save) { @began(save) }
    }
    :begin => if @save is not none {
      expect @form.begin_save() fails :already_saving
    } else if @form.begin_save() is some(save) {
      @began(save)
    }
    :finish(fates) => @finish(fates)
    :finish_at_any_level(seed) => @finish_at_any_level(seed)
    :finish_tidied(seed) => @finish_tidied(seed)
    :finish_field_by_field(seed) => @finish_field_by_field(seed)
    :finish_another(seed, outcome) => if @save is some(save) {
      other = altered(save, seed)
      expect @form.finish_save(other, outcome, now) fails :not_in_flight(id) and id == other.id
    }
    :write_elsewhere(which, seed) => @write_elsewhere([[]], which, seed)
    :write_near_mine(which, seed) => @write_elsewhere(@changes(), which, seed)
    :swap_child_elsewhere(which, seed) => @write_at(pick(@layout.children, which), seed)
    :begin_refresh => @begin_refresh()
    :finish_refresh(which) => @finish_refresh(pick([0, 0, 0, 1, 2], which))
    :refresh => {
      @begin_refresh()
      @finish_refresh(0)
    }
    :keep_mine(which) => @keep_mine(pick(@layout.parts(), which))
  }
}

fn World.check_fields(self) {
  held = @held()
  for path in @layout.fields() {
    field = @form.inspect(path)
    expect field.value == @shown.get(path) and field.saved == @confirmed.get(path)
    expect field.is_dirty == not @differences(path).is_empty()
    expect field.is_saving == @saving.has(path) and field.is_in_doubt == @in_doubt.has(path)
    expect field.is_held == (field.is_dirty and is_in(path, held))
    if @shown.get(path) is some(value) {
      expect @form.get(path) == value
    } else {
      expect @form.get(path) fails :no_such_child(_)
    }
  }
}

fn World.check_children(self) {
  for child in @layout.children { expect @form.has(child) == @shown.has(child) }
  for list in @layout.lists {
    if @layout.missing_around(@shown, list).is_empty() {
      present =
        @layout.children.filter(child => child[..child.size - 1] == list and @shown.has(child))
      expect @form.keys(list) == present.map(child => child[list.size]).sorted()
    } else {
      expect @form.keys(list) fails :no_such_child(_)
    }
  }
}

fn World.check_snapshot(self, part: FieldPath) {
  if @layout.children.any(child => part.starts_with(child) and not @shown.has(child)) {
    expect @form.snapshot(part) fails :no_such_child(_)
    return
  }

  var inside = Snapshot<Text> {}
  for path in @shown.keys().filter(path => path.starts_with(part)).sorted() {
    if @shown[path] != child_mark {
      inside.fields.push((path[part.size..], @shown[path]))
    } else if path != part {
      inside.children.push(path[part.size..])
    }
  }

  expect @form.snapshot(part) == inside
}

// Someone else's deleting a child never makes reverting a field lose the value that I last saved.
fn World.check_last_saved(self) {
  for field, value in @last_saved {
    var form = copy @form
    form.revert(field, at(@elapsed))
    expect form.get(field) == value
  }
}

fn World.check(self) {
  @check_fields()
  @check_last_saved()
  @check_children()

  // The model never forgets what an unknown save carried, and the package keeps just 32 values for
  // a field. They agree since these sessions have only a few values. outages.tests has more.
  expect Set.of(@carried.map(left => left.1)).size <= 32
  expect @form.dirty_paths() == @differences([])
  expect @form.held_paths() == @held()
  for part in @layout.parts() {
    expect @form.is_dirty(part) == not @differences(part).is_empty()
    @check_snapshot(part)
  }

  expect @form.is_saving() == (@save is not none)
  expect @form.is_all_saved() == @is_all_saved()
  if @form.is_all_saved() and not @is_behind { expect @server == @shown }
  expect (@form.due_at() is none) == (@save is not none or @is_idle())
  expect @form.due_at() == @due_at()
}

fn run(take world: World, steps: [Step]) {
  world.check()
  for step in steps {
    world.step(step)
    world.check()
  }

  // Once the user settles the conflicts and the server works, one more autosave stores everything.
  world.step(:finish([:stored; 3]))
  if world.is_behind { world.step(:refresh) }
  for index, path in world.held() {
    which = u8(world.layout.parts().find(path) else panic("it's described"))
    world.step(if index % 2 == 0 { :keep_mine(which) } else { :revert(which) })
  }

  if world.form.autosave(at(world.elapsed + 1m)) is some(save) { world.began(save) }
  world.finish([:stored])
  expect world.form.is_all_saved() and world.server == world.shown
}

test "a Tracker agrees with the model" (steps: List<Step>) { run(party(), steps) }

test "a Tracker keeps to its caller's own timing" (steps: List<Step>, waits: Waits) {
  Waits { quiet, max_wait, first_retry, max_retry } = waits
  run(party(Timing { quiet, max_wait, first_retry, max_retry }), steps)
}

test "a Tracker of any shape agrees with the model" (seed: u64, steps: List<Step>) {
  var rng = random.new(seed)
  run(random_world(edit rng), steps)
}

fn random_step(edit rng: random.Rng) -> Step {
  which = u8(rng.below(256))
  match rng.below(11) {
    0 | 1 => :set(which, u8(rng.below(256)))
    2 => :add(which, if rng.below(2) == 0 { none } else { u8(rng.below(256)) })
    3 => :remove(which)
    4 => :revert(which)
    5 => :wait(which % 20)
    6 => :begin
    7 => :finish_another(which, pick(Outcome.all, u8(rng.below(256))))
    8 => :finish_at_any_level(which)
    else => :finish([pick(Fate.all, which), pick(Fate.all, which / 6), pick(Fate.all, which / 36)])
  }
}

fn random_shared_step(edit rng: random.Rng) -> Step {
  which = u8(rng.below(256))
  match rng.below(32) {
    0 | 1 => :write_elsewhere(which, u8(rng.below(256)))
    2..=5 => :write_near_mine(which, u8(rng.below(256)))
    6 => :begin_refresh
    7 => :finish_refresh(which)
    8..=10 => :refresh
    11 => :keep_mine(which)
    else => random_step(edit rng)
  }
}

fn random_tidying_step(edit rng: random.Rng) -> Step {
  match rng.below(8) {
    0 => :begin
    1 => :finish_tidied(u8(rng.below(256)))
    else => random_shared_step(edit rng)
  }
}

fn random_deleting_step(edit rng: random.Rng) -> Step {
  which = u8(rng.below(256))
  match rng.below(6) {
    0 => :swap_child_elsewhere(which, u8(rng.below(256)))
    1 => :refresh
    2 => :set(which, u8(rng.below(256)))
    3 => :revert(which)
    else => random_shared_step(edit rng)
  }
}

// Who else takes part in a long session, and how many seeds it's run with on the party and on
// records of other shapes.
table Company    | party_seeds: Int | shape_seeds: Int {
  nobody         | 10               | 60
  other_writers  | 20               | 60
  tidying_server | 10               | 40
}

fn random_session(edit rng: random.Rng, company: Company, length: Size) -> List<Step> {
  List.filled_by(length, _ => match company {
    :nobody => random_step(edit rng)
    :other_writers => random_shared_step(edit rng)
    :tidying_server => random_tidying_step(edit rng)
  })
}

// Generated lists are seldom long enough for several failed saves of nested children.
test "a Tracker agrees with the model through long sessions" {
  company = each(Company.all)
  var rng = random.new(each(0..company.party_seeds))
  hasty = Timing { quiet: 400ms, max_wait: 600ms, first_retry: 300ms, max_retry: 1s }
  run(party(each(Timing {}, hasty)), random_session(edit rng, company, 500))
}

test "Trackers of many shapes agree with the model through long sessions" {
  company = each(Company.all)
  var rng = random.new(each(0..company.shape_seeds))
  world = random_world(edit rng)
  run(world, random_session(edit rng, company, 150))
}

test "a Tracker agrees with the model while others delete and restore nested children" {
  var rng = random.new(each(0..30))
  var parts: List<Part<Text>> = [:field("name", "?")]
  for _ in 0..3 { parts = [:field("name", "?"), :children("inner", parts)] }
  world = World.new(parts, Layout.new(parts, ["only"]), Snapshot {}, Timing {})
  run(world, List.filled_by(400, _ => random_deleting_step(edit rng)))
}

test "nothing is ever held if nobody else writes, and the answers account for all that's stored" {
  var rng = random.new(each(0..30))
  var world = if each(true, false) { party() } else { random_world(edit rng) }
  for _ in 0..300 {
    var step = if rng.below(6) == 0 { Step.refresh } else { random_step(edit rng) }
    if step is :finish(_) | :finish_at_any_level(_) {
      step = :finish_field_by_field(u8(rng.below(256)))
    }

    world.step(step)
    expect world.form.held_paths().is_empty()
  }
}
