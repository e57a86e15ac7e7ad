// A whole record as one flat Map, which is how the model and the server keep it.
import dirty_fields { Change, FieldPath, Snapshot }
import random
import ./layouts { Layout }

// Each field's value, and `child_mark` for each child.
pub type Record = Map<FieldPath, Text>

pub const child_mark = "(child)"
pub const values: List<Text> = ["", "?", "Ann", "Picnic"]

pub fn pick<T: Copy>(choices: [T], number: u8) -> T { choices[Int(number) % choices.size] }

pub fn is_in(path: FieldPath, parts: [FieldPath]) -> Bool {
  parts.any(part => path.starts_with(part))
}

pub fn erase(edit record: Record, part: FieldPath) {
  record.retain((path, _) => not path.starts_with(part))
}

fn fill(edit record: Record, part: FieldPath, contents: Snapshot<Text>) {
  for (path, value) in contents.fields { record[part + path] = value }
  for path in contents.children { record[part + path] = child_mark }
}

pub fn apply(edit record: Record, change: Change<Text>) {
  erase(edit record, change.path)
  match change.action {
    :set(value) => record[change.path] = value
    :put(contents) => {
      record[change.path] = child_mark
      fill(edit record, change.path, contents)
    }
    :remove => {}
  }
}

pub fn applied(take record: Record, changes: [Change<Text>]) -> Record {
  for change in changes { apply(edit record, change) }
  record
}

// The children that a path is strictly inside and that a record lacks, outermost first.
pub fn missing_around(layout: Layout, record: Record, path: FieldPath) -> List<FieldPath> {
  layout.children.filter(
    child => child != path and path.starts_with(child) and not record.has(child)
  )
}

// Adds the children that a record's contents imply, and the defaults of the fields that it lacks.
pub fn complete(edit record: Record, layout: Layout) {
  for path in record.keys() {
    for child in missing_around(layout, record, path) { record[child] = child_mark }
  }

  for field, default in layout.defaults {
    if not record.has(field) and missing_around(layout, record, field).is_empty() {
      record[field] = default
    }
  }
}

pub fn loaded(layout: Layout, contents: Snapshot<Text>) -> Record {
  var record = Record()
  fill(edit record, [], contents)
  complete(edit record, layout)
  record
}

pub fn snapshot_of(record: Record) -> Snapshot<Text> {
  Snapshot {
    fields: record.filter((_, value) => value != child_mark).into_list(),
    children: record.filter((_, value) => value == child_mark).keys(),
  }
}

// Lists some of the fields and children inside a part, and leaves the rest to be implied.
pub fn random_contents(layout: Layout, part: FieldPath, seed: u8) -> Snapshot<Text> {
  var rng = random.new(seed), contents = Snapshot<Text> {}
  for path in layout.fields() + layout.children {
    if not path.starts_with(part) or rng.below(3) > 0 { continue }
    if layout.defaults.has(path) {
      contents.fields.push((path[part.size..], pick(values, u8(rng.below(256)))))
    } else {
      contents.children.push(path[part.size..])
    }
  }

  contents
}
