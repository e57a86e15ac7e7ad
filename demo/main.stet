// Someone edits a party invitation while it's being autosaved to a slow, fussy server. The times
// are made up, so it runs at once.
import dirty_fields { Change, FieldPath, Outcome, Save, Snapshot, Tracker }

type Value = text(Text) | number(Int)

const title: FieldPath = ["title"]
const seats: FieldPath = ["venue", "seats"]

fn load() -> Tracker<Value> {
  Tracker<Value>.new(
    [
      :field("title", :text("")),
      :group("venue", [:field("city", :text("")), :field("seats", :number(0))]),
      :children("guests", [:field("name", :text(""))]),
    ],
    Snapshot { fields: [(title, :text("Picnic")), (seats, :number(8))] },
  )
}

// Stands for the server, which stores every change apart from a negative number.
fn store(change: Change<Value>) -> Outcome {
  if change.action is :set(:number(count)) and count < 0 { :refused } else { :stored }
}

fn describe(change: Change<Value>) -> Text {
  path = change.path.join(".")
  match change.action {
    :set(value) => "set {path} to {value}"
    :put(contents) => "put {path} with {contents.fields}"
    :remove => "remove {path}"
  }
}

// A real app sets a timer for `due_at`, and calls `autosave` when that goes off.
fn wait_for_autosave(edit form: Tracker<Value>, edit now: MonotonicTime) -> Save<Value> {
  due = form.due_at() else panic("each scene leaves something to save")
  now = max(now, due)
  save = form.autosave(now) else panic("a save is due")
  Console.print("  save {save.id}: {save.changes.map(describe).join("; ")}")
  save
}

fn answer(edit form: Tracker<Value>, save: Save<Value>, edit now: MonotonicTime) {
  now += 300ms
  outcomes = save.changes.map(change => (change.path, store(change)))
  form.finish_save(save, :unknown, now, except: outcomes)
  dirty = form.dirty_paths().map(path => path.join("."))
  Console.print("  answered; dirty: {if dirty.is_empty() { "nothing" } else { dirty.join(", ") }}")
}

fn main() {
  var form = load(), now = Clock.monotonic()

  Console.print("The title is changed, and changed back while it's being saved.")
  form.set(title, :text("Gala"), now)
  first = wait_for_autosave(edit form, edit now)
  form.set(title, :text("Picnic"), now)
  answer(edit form, first, edit now)
  second = wait_for_autosave(edit form, edit now)
  answer(edit form, second, edit now)

  Console.print("A guest is added, and the seats get a number that the server refuses.")
  form.add(["guests", "g1"], now)
  form.set(["guests", "g1", "name"], :text("Ann"), now)
  form.set(seats, :number(-1), now)
  third = wait_for_autosave(edit form, edit now)
  answer(edit form, third, edit now)

  Console.print("The seats are reverted.")
  form.revert(seats, now)
  Console.print("  seats: {form.get(seats)}; all saved: {form.is_all_saved()}")
}
