// A plain model of what a Tracker has to do. It keeps whole copies of the record, and shares no
// code with the package.
import dirty_fields { Action, Change, FieldPath, Save, Timing }
import ../setups/helpers { at }
import ./answers { Answer, fields_of }
import ./layouts { Layout }
import ./records { Record, applied, apply, complete, erase, is_in, missing_around }

pub data Model {
  layout: Layout,
  timing: Timing,
  shown: Record,
  confirmed: Record,
  in_doubt: List<FieldPath> = [],  // The fields and children whose last change was unknown.
  save: Save<Text>? = none,
  saving: List<FieldPath> = [],  // The fields and children that were unsaved when that save began.
  elapsed: Duration = 0s,
  edited_at: List<Duration> = [],  // Each edit since a save last began.
  failed_at: List<Duration> = [],  // Each save that has failed in a row.
  conflicts: List<FieldPath> = [],
  deleted: Map<FieldPath, Record> = Map(),  // What was confirmed before each child was found gone.
  last_saved: Record = Record(),  // The fields that I still have, and that a refresh found gone.

  // What unknown changes may have left. This never forgets a value, and the package keeps just 32
  // for a field. They agree since a session has only a few different values, which `end_step`
  // checks. outages.tests covers forgetting.
  leftovers: List<(FieldPath, Text?)> = [],
}

// Drops all that no longer applies. Call it after each step.
pub fn Model.end_step(edit self) {
  expect Set.of(@leftovers.map(leftover => leftover.1)).size <= 32
  @conflicts.retain(path => @shown.get(path) != @confirmed.get(path))
  @deleted.retain((child, _) => @shown.has(child) and not @confirmed.has(child))
  @last_saved.retain((field, _) => @shown.has(field) and not @confirmed.has(field))
  if @is_idle() {
    @edited_at.clear()
    @failed_at.clear()
  }
}

// Reading

pub fn Model.now(self) -> MonotonicTime { at(@elapsed) }

pub fn Model.differences(self, part: FieldPath) -> List<FieldPath> {
  (@layout.fields() + @layout.children).sorted()
    .filter(path => path.starts_with(part) and @shown.get(path) != @confirmed.get(path))
}

pub fn Model.is_all_saved(self) -> Bool {
  @save is none and @shown == @confirmed and @in_doubt.is_empty()
}

// The paths of all the changes, whether they're held or not.
pub fn Model.changes(self) -> List<FieldPath> {
  unsaved = Set.of(@differences([]) + @in_doubt).keys().sorted()
  unsaved.filter(path => unsaved.count(outer => path.starts_with(outer)) == 1)
}

pub fn Model.held(self) -> List<FieldPath> {
  @changes().filter(change => @conflicts.any(path => path.starts_with(change)))
}

pub fn Model.is_idle(self) -> Bool { @save is none and @changes() == @held() }

// What a save should make of a record. The held parts stay, and the rest is what I see.
pub fn Model.brought_up_to_date(self, record: Record) -> Record {
  held = @held()
  var wanted = @shown.filter((path, _) => not is_in(path, held))
  for path, value in record {
    if is_in(path, held) { wanted[path] = value }
  }

  wanted
}

// The soonest of the times that README.md gives.
pub fn Model.due_at(self) -> MonotonicTime? {
  if @save is not none { return none }
  var times = @edited_at.map(time => time + @timing.max_wait)
  if @edited_at.last() is some(last) { times.push(last + @timing.quiet) }
  if @failed_at.last() is some(last) {
    doubled = @timing.first_retry * (1 << min(@failed_at.size - 1, 40))
    times.push(last + min(doubled, @timing.max_retry))
  }

  at(try times.min())
}

// Editing

// Sets a field, or adds or removes a child.
pub fn Model.change(edit self, path: FieldPath, action: Action<Text>) {
  @show(applied(@shown, [Change { path, action }]))
}

pub fn Model.revert(edit self, path: FieldPath) {
  baseline = @baseline(path)
  inside = @layout.parts().filter(each => each.starts_with(path))
  if inside.all(each => @shown.get(each) == baseline.get(each)) { return }
  part = missing_around(@layout, @shown, path).first() else path
  var edited = copy @shown
  erase(edit edited, part)
  for each, value in baseline {
    if each.starts_with(part) { edited[each] = value }
  }

  @show(edited)
}

// The record that reverting a path takes to be saved.
fn Model.baseline(self, path: FieldPath) -> Record {
  around = @deleted.keys().filter(child => child != path and path.starts_with(child))
  if around.max_by(child => child.size) is some(child) { @deleted[child] } else { @confirmed }
}

// Shows an edited record. That only counts as an edit if it differs.
fn Model.show(edit self, take edited: Record) {
  complete(edit edited, @layout)
  if edited != @shown { @edited_at.push(@elapsed) }
  @shown = edited
}

// Saving

pub fn Model.begin_save(edit self, save: Save<Text>) {
  held = @held()
  @saving = (@differences([]) + @in_doubt).filter(path => not is_in(path, held))
  @save = save
  @edited_at.clear()
}

pub fn Model.finish_save(edit self, answer: Answer) {
  save = @save.take() else panic("no save is in flight")
  for change in save.changes {
    match answer.outcome_for(change.path) {
      :stored => @confirm(change, answer)
      :refused => {}
      :unknown => @doubt(change, answer)
    }
  }

  @saving.clear()
  if save.changes.all(change => answer.outcome_for(change.path) is :stored) {
    @failed_at.clear()
  } else {
    @failed_at.push(@elapsed)
  }
}

fn Model.confirm(edit self, change: Change<Text>, answer: Answer) {
  apply(edit @confirmed, change)
  @in_doubt.retain(path => not path.starts_with(change.path))
  @leftovers.retain(((path, _)) => not path.starts_with(change.path))
  for field in fields_of([change]) {
    value = answer.tidied_value(field) else continue
    if @shown.get(field) == @confirmed[field] { @shown[field] = value }
    @confirmed[field] = value
  }
}

fn Model.doubt(edit self, change: Change<Text>, answer: Answer) {
  for path in @saving {
    if path.starts_with(change.path) { @in_doubt.push_unique(path) }
  }

  sent = applied(Record(), [change])
  for path in @layout.fields() + @layout.children {
    if path.starts_with(change.path) { @leftovers.push_unique((path, sent.get(path))) }
  }

  for field in fields_of([change]) {
    if answer.tidied_value(field) is some(value) { @leftovers.push_unique((field, value)) }
    if change.action is :put(_) and answer.said_of(field) is :refused {
      @leftovers.push_unique((field, @layout.defaults[field]))
    }
  }
}

// Refreshing

pub fn Model.take_in(edit self, theirs: Record) {
  if @due_at() is none { @edited_at.push(@elapsed) }
  unsaved = @differences([]) + @in_doubt
  var merged = Record()
  for path in @layout.fields() + @layout.children {
    unshared = @layout.children.first_where(
      child => path.starts_with(child) and @shown.has(child) != theirs.has(child)
    )
    is_mine = if unshared is some(child) {
      unsaved.any(inner => inner.starts_with(child))
    } else {
      unsaved.has(path)
    }

    source = if is_mine { @shown } else { theirs }
    if source.get(path) is some(value) { merged[path] = value }
    version: Text? = theirs.get(path)
    if version != @confirmed.get(path) and not @leftovers.has((path, version)) {
      @conflicts.push_unique(path)  // `end_step` drops the ones that aren't dirty.
    }
  }

  for child in @layout.children {
    baseline = @baseline(child)
    if baseline.has(child) and not theirs.has(child) { @deleted[child] = baseline }
  }

  for path, value in @confirmed {
    if @layout.defaults.has(path) and not theirs.has(path) { @last_saved[path] = value }
  }

  @shown = merged
  @confirmed = theirs
  @in_doubt.clear()
  @leftovers.clear()
}

pub fn Model.keep_mine(edit self, path: FieldPath) {
  freed = @held().filter(change => change.starts_with(path) or path.starts_with(change))
  @conflicts.retain(conflict => not is_in(conflict, freed))
  if not freed.is_empty() { @edited_at.push(@elapsed) }
}
