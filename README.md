# dirty_fields
People keep typing while their work is being saved, and careless code then marks the newer text as stored. This package tracks which parts of a nested record differ from what was last saved, and stays correct when editing continues while a save is in flight.

You describe the record and report each edit with the time. The package says when an autosave is due, hands out only the changed parts, and takes full or partial success. A refresh takes in other people's changes without losing yours. The package reads no clock and sends nothing, so it works with any storage.

## Getting started
Add the package to a Stet program with `stet add PATH/TO/THIS/FOLDER forms/dirty_fields`. This program saves two edits while the user makes a third, which stays dirty.

```stet
import forms/dirty_fields { Snapshot, Tracker }

fn main() {
  var form = Tracker<Text>.new(
    [
      :field("title", ""),  // A field has a name and a default.
      :group("venue", [:field("city", "")]),
      :children("guests", [:field("name", "")]),
    ],
    Snapshot { fields: [(["title"], "Picnic"), (["guests", "g1", "name"], "Ann")] },
  )

  form.set(["title"], "Gal", Clock.monotonic())
  form.set(["venue", "city"], "Oslo", Clock.monotonic())

  // An app would set a timer for form.due_at().
  if form.autosave(Clock.monotonic() + 1s) is some(save) {
    // Send save.changes to your server. Meanwhile, the user keeps typing.
    form.set(["title"], "Gala", Clock.monotonic())
    form.finish_save(save, :stored, Clock.monotonic())
  }

  Console.print("{form.dirty_paths()}")  // [["title"]]
}
```

demo/main.stet is a longer program, with values of several kinds and a save that partly fails.

## Calls
A record has fields, groups and keyed children. A path is a list of names and child keys, and `[]` is the whole record. A call that's refused fails with a `Problem`, and changes nothing.

| Call | What it does |
|-|-|
| `Tracker.new(parts, saved, timing)` | It starts tracking a record. The last two arguments are optional. |
| `set(path, value, now)` | It edits a field. |
| `add(child, now, contents)`, `remove(child, now)` | They add a child, or remove one with all that's in it. `contents` is optional. |
| `revert(path, now)` | It puts a field or a larger part back as it was last confirmed. |
| `get(path)`, `has(child)`, `keys(children)`, `snapshot(path)` | They read what the record has now. |
| `inspect(path)` | It gives a field's current and saved values, and says whether it's dirty, being saved, in doubt or held. |
| `is_dirty(path)`, `dirty_paths()` | They say what's dirty. |
| `is_all_saved()` | It says whether it's safe to close. Use this for that, and not `is_dirty`. |
| `due_at()`, `autosave(now)` | They say when a save is due, and begin it once it is. |
| `begin_save()`, `is_saving()` | They begin a save at once, and say whether one is in flight. Only one can be. |
| `finish_save(save, outcome, now, except, tidied)` | It ends the save that's in flight. The two lists are optional. |
| `begin_refresh()`, `finish_refresh(token, contents, now)` | They take in what the server has now. |
| `held_paths()` | It lists the changes that conflicts are holding back. |
| `keep_mine(path, now)` | It frees each held change that the path is at, inside or around. |

`keys`, `dirty_paths` and `held_paths` give sorted lists with no repeats.

## Editing and reverting
A field is *dirty* exactly when it differs from its last confirmed value. Only the end of a save or a refresh changes that value. Values can be of any type that has `==`, but NaN is refused.

You pass contents as a `Snapshot` when you load, add or refresh. It may list only described fields and children, with no field twice. A field that you leave out has its default, and a child needn't be listed if something in it is. You can only add a child that's missing, and whose enclosing children exist.

`revert` brings back every saved value in its part, and changes nothing that exists outside it.
- If the part is dirty and in a removed child, that whole child comes back as it was saved.
- A field or a group in a child that isn't saved gets its defaults, and the child stays.
- If a refresh finds a child deleted and you still have it, reverting any part inside it works as if its last confirmed contents were still saved. That lasts until the child is stored, leaves your record or is back in a refresh. Its fields still inspect as having no saved value, and reverting the child itself takes the deletion.

## Saving
A save's changes cover all that's dirty or in doubt, apart from what a conflict holds back. Each change has a path and an action. No change is inside another, so you can store them in any order, and any of them can fail alone.
- `:set(value)` gives a field a value.
- `:put(contents)` creates a child with just those contents, in place of any that has its key.
- `:remove` deletes a child with all that's in it. If it's gone already, that's a success.

Always call `finish_save`, since no other save begins until you do. Pass the `Save` as it was handed out. One with another id or other changes fails with `not_in_flight`, as when a late answer reaches the new tracker of a record that was reopened. Edits since the save began don't matter. There are three outcomes:
- `:stored` confirms what was sent, and never clears a later, different edit. So a field that was changed back meanwhile is dirty, and is sent again.
- `:refused` says that it certainly wasn't stored.
- `:unknown` says that it may have been, as after a timeout. It's then *in doubt*, and is sent again even if the user changes it back, until a save of it is confirmed or a refresh is accepted.

### Partial success
List the parts whose outcome differs, as in `except: [(["title"], :refused)]`. Name them at whatever level your server does, and in any order.
- A path may be one of the save's changes, be inside one or have one inside it.
- Each change takes the outcome of the innermost listed path at or around it, or else the one for the whole save.
- If a path inside a change is listed with another outcome, the whole change counts as `:unknown`, since the server may have kept some of it. So a child is never confirmed in part.
- A path that isn't described or touches no change fails with `not_in_save`, and one that's listed twice with `duplicate`. The save then stays in flight, so answer it again.

### Tidied values
If your server tidies what it stores, pass the results on as `tidied`, in any order. Each is a field's path and the value that the server stored there.

```stet
import forms/dirty_fields { Tracker }

fn main() {
  var form = Tracker<Text>.new([:field("email", "")])
  form.set(["email"], "Ann@X.org", Clock.monotonic())
  save = form.begin_save() else return
  form.finish_save(save, :stored, Clock.monotonic(), tidied: [(["email"], "ann@x.org")])

  Console.print(form.get(["email"]))  // ann@x.org
  Console.print("{form.is_all_saved()}")  // true
}
```

- You can list any field that the save set, or that's in a child that it put, at any depth. The value may equal what was sent.
- The value becomes the field's last confirmed value, and the field shows it. That isn't an edit, so it makes no save due.
- A field that no longer has what was sent keeps its later edit, and a child that has been removed stays removed. That edit is dirty unless it equals the tidied value.
- A value is neither confirmed nor shown if its change counts as refused or unknown.
- A value for any other described field is ignored, whether or not its child exists, so you can pass on a whole row. If the server did change such a field, only a refresh takes that in.
- Whatever the outcome, a path that isn't a described field fails with `not_in_save`. Even an ignored field fails with `duplicate` if it's listed twice, and with `not_comparable` for NaN. The save then stays in flight.

## Refreshing
Begin a refresh, then read the whole record from the server, and finish with what you read.

```stet
import forms/dirty_fields { Snapshot, Tracker }

fn main() {
  var form = Tracker<Text>.new([:field("title", "Picnic"), :field("city", "")])
  form.set(["title"], "Gala", Clock.monotonic())

  token = form.begin_refresh()

  // Read the record only once you have the token. Here, someone else has changed both fields.
  contents = Snapshot<Text> { fields: [(["title"], "Fair"), (["city"], "Oslo")] }
  form.finish_refresh(token, contents, Clock.monotonic()) catch :stale_refresh {
    return  // A save or another refresh began meanwhile. An app would refresh again later.
  }

  Console.print(form.get(["city"]))  // Oslo
  Console.print(form.get(["title"]))  // Gala
  Console.print("{form.held_paths()}")  // [["title"]]

  // Ask the user. This sends "Gala" in the next save, and `revert` would take "Fair".
  form.keep_mine(["title"], Clock.monotonic())
}
```

`begin_refresh` fails with `already_saving` during a save. A refresh never delays a save, so `finish_refresh` fails with `stale_refresh` if a save or another refresh has begun since, or it has already finished. Edits meanwhile are fine. If the read fails, just drop the token.
- The contents become the last confirmed values, and nothing is in doubt any more.
- A field that both sides have takes the server's value, unless it was dirty or in doubt.
- Where only one side has a child, the outermost such child arrives or goes as on the server. But if it or anything in it was dirty or in doubt, it stays as you have it, whole or removed.

### Conflicts
A field, or a child's existence, comes into *conflict* if the refresh leaves it dirty and someone else changed it. That means that the server's version, which may be its absence, is neither the one last confirmed nor one that your own unknown saves may have left since.

An unknown change may have left what it sent, or the value that its answer lists as tidied for a field that it set or put. An unknown `:put` may also have left the default of each field that the answer calls refused. That goes by the innermost listed path at or around the field, or else the whole save's outcome.

A change with a conflict at or inside it is *held* back whole from every save, and the record isn't all saved. All else is saved as usual. A field's `is_held` says that it's dirty and in a held change. A conflict lasts through edits and refreshes, until its field or child is no longer dirty or you call `keep_mine`. So reverting a held path takes theirs.

## Timing
An autosave is due 1 second after the last edit, or 10 seconds after the oldest unsent one if that's sooner. What wasn't stored is retried after 2 seconds, though a new edit's save takes it along sooner. That wait doubles with each failure in a row up to a minute, and starts over after a full success. To change these times, pass a `Timing` with your own `quiet`, `max_wait`, `first_retry` or `max_retry` to `Tracker.new`.

No save is due while one is in flight. With none in flight and nothing that can be sent, no save is due or can begin, and the waits start over. Otherwise a refresh leaves the due time and the retry wait alone, or counts as an edit if there was no due time. `keep_mine` counts as an edit if it frees a change, and a call that changes nothing never counts. Set your timer again after each edit, answer, refresh or `keep_mine`.

## Closing safely
Whenever `is_all_saved` is true, the server has what the user sees. That's so after any calls and any outcomes, even if an unknown change left half of a new child there. It assumes all of these, which the package can't check:
- Nobody else, not even an earlier tracker, has written to the record since you read it for the last accepted refresh, or for loading if there has been none. The server's changing a field that a save didn't set or put counts as such a write.
- What you load or refresh with is what the server had, and a field that you leave out has its default there. A refresh's contents are read after it begins.
- The server stores changes as "Saving" says. src/storage.stet describes that server.
- The outcomes that you report are true of the save that you pass, and you list every value that the server tidied in a stored change, just as it was stored.
- A request reaches the server before the next save or refresh begins, or never.

## Limits
**Values and children**
- Only `==` decides what has changed, so an edit to an equal value is dropped, as from `0.0` to `-0.0` or to a Set or a Map in another order. Use a List where order matters.
- Children have no order of their own. `keys` sorts them by their bytes, so an app that lets people reorder them keeps a position field.
- An app has to convert changes and snapshots to JSON by hand.

**Saves and answers**
- A server that trims can take a space from someone who has only paused, so that "Summer " and "Gala" run together.
- A new child is confirmed only if the answer calls the child itself stored, and not just each of its fields.
- Two changes can't be made to succeed or fail together. So if you move a child to a new key, and only its removal is stored, discarding the rest loses the child.
- A `first_retry` of zero stays zero when it's doubled, so those retries never slow down.

**Other writers**
- Only a refresh finds a conflict, so a save can overwrite a change that no refresh has seen.
- An autosave during a slow refresh makes that refresh stale, and overwrites the change that it had read. An app can put the autosave off briefly.
- Only a refresh can tell whether a child is still there after an unknown save. If you undo a removal that timed out, the next save puts the child whole, which wipes anyone else's edits to it. So **if your app has other writers, refresh before you retry an unknown save.** Don't call `autosave` or `begin_save` until that refresh has finished.
- `keep_mine` also overwrites a value that a refresh brought while the user was being asked. To notice one, compare `inspect`'s saved value again first.
- Typing through the other writer's value ends a conflict, since the field is clean for that moment.
- Until a field is stored or refreshed, a tracker remembers the different values that unknown saves may have left there, but only the first 16 and the latest 16 of the rest. One that comes again takes no more room, and counts as the latest unless it's among the first. A refresh takes a forgotten value for someone else's.

**Late answers and several trackers**
- `save.id` rises with each save of one tracker, but starts at 1 again in each new one. Two saves with the same id and changes can't be told apart, and a save doesn't say which record it's for. So you have to take each answer to the right record.
- A refresh's token must go back to the tracker that gave it. Another tracker may take it for one of its own.
- A tracker knows nothing of an earlier one's saves. If one is stored after you reload the record, the new tracker doesn't show it, so wait for its answer before you reload, or refresh once it has come.
- Stopping a request that timed out from landing after its retry, or after a refresh, is the server's job. A refresh ends the doubt about that save, so the tracker wouldn't know to correct it. To keep saves in order, have the server number each load of the record. Send that number and then `save.id`, and have the server refuse a pair that sorts before one that it has seen. With `save.id` alone, it would drop the first saves of a reopened record.

**Speed**
- A save's time grows with all that's unsaved, held or not. An answer's time grows with its save, even if it lists every field. A refresh's time grows with the record, as loading's does.
- While all that's dirty is held, an edit's time grows with the fields that are in doubt inside held changes.

## What's proved, and what's only tested
The rules from "Calls" to "Closing safely" are proved, apart from the list below. The proofs cover records of any shape whose values are Text, after any sequence of calls. They say what each call returns and changes, which edits, answers and refreshes are accepted, and when a save is due. It's also proved that save ids rise, that at most 32 values are remembered for a field, and that one is only forgotten if 32 others are kept. The claims are at the top of each call in dirty_fields.stet, and those that span several calls are in proved.stet.

These things are only tested:
- The package works with values other than Text, and refuses NaN.
- `Tracker.new` reads your description rightly, with its names, nesting and defaults, and refuses just the calls that it should. The proofs start from what it read.
- A refused call fails with the right `Problem`. That's proved only of `not_in_flight` and `stale_refresh`.
- The default times are the ones given above. The proofs are for any `Timing`.
- Reverting a group or a child inside a deleted child goes by the last confirmed contents. That's proved only of reverting a field.
- `is_all_saved` turns true again once your edits are stored or undone.
- A refresh never blames someone else for what your own unknown `:put` or `:remove` deleted. The proof covers just the parts that were saved or in doubt when that save began.
- The 32 values that are remembered after a long outage are the first 16 and the latest 16.
- A save's changes and a snapshot's lists are in order of path, and a snapshot has no repeats.
- No call panics. That's proved only of `get`, for a description that isn't deep enough to fill the stack. The other proofs say nothing of a call that panics.

Besides their examples, the tests run the tracker beside a plain model, on generated shapes of record. Their server tidies, refuses, loses and half stores changes, answers at any level, and has other writers. After each call they compare all that can be read, and the exact due time. Scripts run this page's examples, and check that a program which imports the package can be proved.

Time and memory are only measured by hand. test/outage.stet edits a 500 KB text through 1,200 unknown saves, and peaks at under 20 MiB.
