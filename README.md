# dirty_fields
Tracks which parts of a nested record differ from what was last saved, and stays correct when editing continues while a save is in flight. You describe the record and report each edit with the time. The package says when an autosave is due, hands out only the changed parts, and takes full or partial success. A refresh takes in other people's changes without losing yours. It reads no clock and sends nothing, so it works with any storage.

Add it to a Stet program with `stet add PATH/TO/THIS/FOLDER forms/dirty_fields`.

```stet
import forms/dirty_fields { Snapshot, Tracker }

fn main() {
  var form = Tracker<Text>.new(
    [
      :field("title", ""),  // A name and a default.
      :group("venue", [:field("city", "")]),
      :children("guests", [:field("name", "")]),
    ],
    Snapshot { fields: [(["title"], "Picnic"), (["guests", "g1", "name"], "Ann")] },
  )

  form.set(["title"], "Gal", Clock.monotonic())
  form.set(["venue", "city"], "Oslo", Clock.monotonic())

  // An app would set a timer for form.due_at().
  if form.autosave(Clock.monotonic() + 1s) is some(save) {
    // Send save.changes to your server. Meanwhile, the user keeps typing.
    form.set(["title"], "Gala", Clock.monotonic())
    form.finish_save(save, :stored, Clock.monotonic())
  }

  Console.print("{form.dirty_paths()}")  // [["title"]]
}
```

demo/main.stet is a longer program, with values of several kinds and a save that partly fails. A value can be of any type that has `==`, but NaN is refused. Only `==` decides what has changed, so an edit to an equal value is dropped, as from `0.0` to `-0.0` or to a Set or a Map in another order. Use a List where order matters.

## Calls
A path is a list of names and child keys, and `[]` is the whole record. A call that's refused fails with a `Problem`, and changes nothing. Children have no order of their own. `keys` sorts them by their bytes, so an app that lets people reorder them keeps a position field.

| Call | What it does |
|-|-|
| `set(path, value, now)` | Edits a field. |
| `add(child, now, contents)`, `remove(child, now)` | Adds or removes a keyed child. `contents` is optional. |
| `revert(path, now)` | Puts a field or a larger part back as it was last confirmed. |
| `get(path)`, `has(child)`, `keys(children)`, `snapshot(path)` | Read what the record holds now. |
| `inspect(path)` | Gives a field's current and saved values, and whether it's dirty, being saved, in doubt or held. |
| `is_dirty(path)`, `dirty_paths()` | Say what differs from the last confirmed values. |
| `is_all_saved()` | Says whether it's safe to close. Use this for that, and not `is_dirty`. |
| `due_at()`, `autosave(now)` | Say when a save is due, and begin it once it is. |
| `begin_save()`, `is_saving()` | Begin a save at once, and say whether one is in flight. Only one can be. |
| `finish_save(save, outcome, now, except, tidied)` | Ends the save that's in flight. Pass the `Save` as it was handed out. The two lists are optional. |
| `begin_refresh()`, `finish_refresh(token, contents, now)` | Take in what the server has now. |
| `held_paths()` | Lists the changes that conflicts are holding back, in order. |
| `keep_mine(path, now)` | Frees each held change that the path is at, inside or around. |

## Storing a save
Each change has a path and an action. No change is inside another, so you can store them in any order, and any of them can fail alone.
- `:set(value)` gives a field a value.
- `:put(contents)` creates a child with just those contents, in place of any that has its key.
- `:remove` deletes a child with all that it holds. If it's gone already, that's a success.

Always call `finish_save`, since no other save begins until you do. The outcome is `:stored`, `:refused` if it certainly wasn't stored, or `:unknown`, as after a timeout. What's unknown is *in doubt*. It's sent again even if the user changes it back, until a save of it is confirmed or a refresh is accepted.

For a partial success, list the parts whose outcome differs, as in `except: [(["title"], :refused)]`. Name them at whatever level your server does, and in any order:
- A path may be one of the save's changes, be inside one or have one inside it.
- Each change takes the outcome of the innermost listed path at or around it, or else the one for the whole save.
- If a path inside a change is listed with another outcome, the whole change counts as `:unknown`, since the server may have kept some of it. So a child is never confirmed in part.
- A path that isn't described or touches no change fails with `not_in_save`, and one that's listed twice with `duplicate`. The save then stays in flight, so answer it again.

An answer is accepted only if its `Save` equals the one in flight, with the same id and the same changes. Edits since then don't matter. Any other fails with `not_in_flight`, as when a late answer reaches the new tracker of a record that was reopened.

`save.id` rises with each save of one tracker, but starts at 1 again in each new one. So:
- Two saves with the same id and changes can't be told apart, and an answer to either is accepted. A save doesn't say which record it's for, so an answer must still go to the right record.
- A tracker knows nothing of an earlier one's saves. If one is stored after you reload the record, the new tracker doesn't show it, so wait for its answer before you reload, or refresh once it has come.
- Stopping a request that timed out from arriving after its retry is the server's job. If yours could arrive so late, have the server number each load of the record. Send that number and then `save.id`, and have the server refuse a pair that sorts before one that it has seen. With `save.id` alone, it would drop the first saves of a reopened record.

## Tidied values
If your server tidies what it stores, pass the results on as `tidied`, in any order. Each is a field's path and the value that the server stored there.

```stet
import forms/dirty_fields { Tracker }

fn main() {
  var form = Tracker<Text>.new([:field("email", "")])
  form.set(["email"], "Ann@X.org", Clock.monotonic())
  save = form.begin_save() else return
  form.finish_save(save, :stored, Clock.monotonic(), tidied: [(["email"], "ann@x.org")])

  Console.print(form.get(["email"]))  // ann@x.org
  Console.print("{form.is_all_saved()}")  // true
}
```

- The value becomes the field's last confirmed value, and the field shows it. That isn't an edit, so it makes no save due. A field that isn't listed is confirmed as it was sent.
- A field that no longer holds what was sent keeps its later edit, and a child that has been removed stays removed. That edit is dirty unless it equals the tidied value.
- You can list any field that the save set, or that's in a child that it put, at any depth. The value may equal what was sent.
- A value for any other described field is ignored, whether or not its child exists, so you can pass on a whole row. If the server did change such a field, that counts as another writer's change, which only a refresh takes in.
- A value is ignored if its change counts as refused. If that counts as unknown, the value isn't confirmed or shown, but a refresh won't take it for someone else's.
- Whatever the outcome, a path that isn't a described field fails with `not_in_save`. Even an ignored field fails with `duplicate` if it's listed twice, and with `not_comparable` for NaN. The save then stays in flight.

An answer's time grows with its save, even if it lists every field.

## Refreshing
Begin a refresh, then read the whole record from the server, and finish with what you read. The contents are checked as on loading.

```stet
import forms/dirty_fields { Snapshot, Tracker }

fn main() {
  var form = Tracker<Text>.new([:field("title", "Picnic"), :field("city", "")])
  form.set(["title"], "Gala", Clock.monotonic())

  token = form.begin_refresh()

  // Read the record only once you have the token. Here, someone else has changed both fields.
  contents = Snapshot<Text> { fields: [(["title"], "Fair"), (["city"], "Oslo")] }
  form.finish_refresh(token, contents, Clock.monotonic()) catch :stale_refresh {
    return  // A save or another refresh began meanwhile. An app would refresh again later.
  }

  Console.print(form.get(["city"]))  // Oslo
  Console.print(form.get(["title"]))  // Gala
  Console.print("{form.held_paths()}")  // [["title"]]

  // Ask the user. This sends "Gala" in the next save, and `revert` would take "Fair".
  form.keep_mine(["title"], Clock.monotonic())
}
```

`begin_refresh` fails with `already_saving` during a save. A refresh never holds a save up, so `finish_refresh` fails with `stale_refresh` if a save or another refresh has begun since, or it has already finished. Edits meanwhile are fine. If the read fails, just drop the token.
- The contents become the last confirmed values, and nothing is in doubt any more.
- A field that both sides have takes the server's value, unless it was dirty or in doubt.
- Where only one side has a child, the outermost such child arrives or goes as on the server. But if it or anything in it was dirty or in doubt, it stays as you have it, whole or removed.

A field, or a child's existence, comes into *conflict* if the refresh leaves it dirty and someone else changed it. That means that the server's version, which may be its absence, is neither the one last confirmed nor one that a save with an unknown outcome has carried since.
- An unknown change also counts as carrying each value that the answer lists as tidied for a field that it set or put. An unknown `:put` also counts as carrying the default of each field that the answer calls refused. That goes by the innermost listed path at or around the field, or else the whole save's outcome.
- A change with a conflict at or inside it is *held* back whole from every save, and the record isn't all saved. All else is saved as usual. A field's `is_held` says that it's dirty and in a held change.
- A conflict lasts through edits and refreshes, until its field or child is no longer dirty or you call `keep_mine`. So reverting a held path takes theirs.

If a refresh finds a child deleted and you still have it, reverting any part inside it works as if its last confirmed contents were still saved. That lasts through later refreshes and `keep_mine`, until the child is stored, leaves your record or is back in a refresh. Its fields still inspect as having no saved value, and reverting the child itself takes the deletion.

There are these limits:
- Only a refresh can tell whether a child is still there after an unknown save. If you undo a removal that timed out, the next save puts the child whole, which wipes anyone else's edits to it. So **if your app has other writers, refresh before you retry an unknown save.** Don't call `autosave` or `begin_save` until that refresh has finished, since a save would make it stale.
- To tell your saves from other people's, a tracker remembers the different values that unknown saves carried for a field, until it's stored or refreshed. It keeps just the first 16 and the latest 16 of the rest, counting tidied values and defaults. One that comes again takes no more room, and counts as the latest unless it's among the first. A refresh takes a forgotten value for someone else's.
- A token must go back to the tracker that gave it. Another tracker may take it for one of its own.
- Stopping a save that timed out from landing after a refresh is the server's job. The refresh ends the doubt about that save, so the tracker wouldn't know to correct it.

A refresh's time grows with the record as loading's does. A save's time grows with all that's unsaved, held or not.

## Timing
An autosave is due 1 second after the last edit, or 10 seconds after the oldest unsent one if that's sooner. What wasn't stored is retried after 2 seconds, and that doubles up to a minute, though a new edit's save takes it along sooner. To change these, pass a `Timing` to `Tracker.new`. A `first_retry` of zero stays zero when it's doubled, so those retries never slow down.

With no save in flight and nothing that can be sent, no save is due or can begin, and the waits start over. Otherwise a refresh leaves the due time and the retry wait alone, or counts as an edit if there was no due time. `keep_mine` counts as an edit if it frees a change. So set your timer again after each.

## What's proved
The proofs hold for records of any shape whose values are Text. Other kinds of value are only tested, and so is what's listed in the next section.

**What's dirty**
- `inspect`, `is_dirty` and `dirty_paths` call a field dirty exactly when it differs from its last confirmed value. `inspect` also says exactly whether that field is being saved, in doubt or held.
- `get`, `has`, `keys` and `snapshot` give what the record holds now, and `keys` and `dirty_paths` are sorted, with no repeats.
- No field is ever missing from the record or from a child that exists, so `get` doesn't panic, unless a description is deep enough to fill the stack.

**Editing**
- `Tracker.new` and `add` give each field the value that you passed or else its default, and create just the children that you listed or implied.
- `set` changes just its field. `remove` takes away just its child and all that's in it. `add` creates its child, and changes nothing outside it.
- `add` is accepted exactly when its child is described and missing, the children around it exist, and its contents list only described children and fields, with no field twice.
- `revert` brings back every saved value in its part, and changes nothing that exists outside it. If the part is dirty, a removed child around it comes back whole. A dirty field or group in a child that isn't saved gets its defaults. Inside a child that a refresh found deleted, all of that goes by the contents that were kept for it.
- If a refresh finds a field's child deleted, reverting that field gives the value that it last had saved. That holds whatever calls come between, until the field leaves your record or has a saved value again.

**Saving**
- A change is confirmed exactly when the answer says that all of it was stored. Each field that it set or put is then confirmed with its tidied value if one is listed, or else with what it held when the save began. Nothing else but a refresh changes a confirmed value.
- `finish_save` accepts an answer exactly when its save equals the one in flight, `except` lists only described paths that touch that save's changes, and `tidied` only described fields, with no path twice in either list. Each change then gets the outcome that's described above.
- An answer to a save that isn't in flight fails with `not_in_flight` and the id that was given, and changes nothing.
- Beginning a save never changes what the record holds. Ending one changes a field only to show its tidied value, and does so just if its change is confirmed and it still holds what was sent. So a later, different edit is kept, and is dirty unless it equals what's then confirmed.
- If nothing is edited during a save and all of it is stored, no other save is due or can begin, whatever was tidied.
- A field that's changed back while it's being saved is dirty again if that save succeeds, and is in the next one. If the server tidied it into that same value, it's clean instead.
- A save has a change at or around everything that's dirty or in doubt and isn't held, and none for anything else. No change is inside another. Each `:set` has the field's current value, and each `:put` has just what its child holds. Save ids rise.

**Closing safely**

Whenever `is_all_saved` is true, the server has what the user sees. That holds after any calls and any outcomes, even if an unknown change left half of a new child there. It assumes all of these, which the package can't check:
- Nobody else, not even an earlier tracker, has written to the record since you read it for the last accepted refresh, or for loading if there has been none.
- What you load or refresh with is what the server had, and a field that you leave out has its default there. A refresh's contents are read after it begins.
- The server stores changes as "Storing a save" says. src/storage.stet describes that server.
- The outcomes that you report are true of the save that you pass, and you list every value that the server tidied in a stored change, just as it was stored. If it changed a field that the save didn't set or put, that counts as someone else's write.
- A request reaches the server before the next save or refresh begins, or never.

**Refreshing**
- `begin_refresh` is refused exactly when a save is in flight. `finish_refresh` is accepted exactly when its token isn't stale, and its contents list only described children and fields, with no field twice. A refused call changes nothing, so a stale refresh never undoes a save.
- A refresh never changes a field that's dirty or in doubt, and never undoes your unconfirmed adding or removing of a child. The rest of a child that you've edited may still change. If all was saved, the record then holds just what the server sent, and all is still saved.
- A refresh confirms, shows and puts in conflict just what's described above, and a conflict lasts just as long as it says there.
- Once a field is confirmed with a tidied value, the next refresh doesn't put it in conflict for having that value, unless it has been saved again. Edits during the save or after it make no difference.
- If a change counts as unknown, the same goes for the value that it sent, the one that the answer lists as tidied, and the default of a refused field in a put.
- At most 32 values of unknown saves are remembered for a field, with no repeats. Until it's stored or refreshed, one is only forgotten if 32 others are kept.
- No save has a change at, inside or around a conflict, whatever calls come between, until that's no longer dirty or `keep_mine` frees it. Only a refresh finds a conflict, so a save can still overwrite a change that no refresh has seen.
- `held_paths` gives just the changes with a conflict at or inside them, sorted and with no repeats. `keep_mine` takes any described path, frees just the changes that it touches, and changes nothing if there are none.

**Timing**
- With no save in flight, an autosave has a due time exactly when something that isn't held is dirty or in doubt, and `autosave` begins a save exactly when that time has come.
- Each edit that changes the record, and each `keep_mine` that frees a change, counts at the time that you gave, and one that changes nothing doesn't count. A save is due by `quiet` after the last edit, unless nothing can be sent. A refresh is timed as described above.
- Unless there's nothing left to send, a save is due within `max_wait` of an edit, and within `max_retry` of a save that failed in whole or in part. No later call puts that deadline off, though the save has to wait for one that's in flight.
- The wait before a retry starts at `first_retry`, and doubles with each failure in a row up to `max_retry`. It starts over after a full success, or once there's nothing left to send. An edit that a save has taken along doesn't hurry the next one.
- Your `Timing` is never changed.

## What's only tested
The tests run the tracker beside a plain model, on generated shapes of record, with a server that tidies, refuses, loses and half stores changes, answers at any level, and has other writers. After each call they compare all that can be read, and the exact due time. The model or examples are all that check these:
- That `Tracker.new` reads your description rightly, with its names, nesting and defaults. The proofs start from what it read.
- Which calls of `Tracker.new` are refused. Which `Problem` a call fails with, apart from `not_in_flight` and `stale_refresh`.
- That NaN is refused as a tidied value.
- That the values remembered after a long outage are just the first 16 and the latest 16.
- That `is_all_saved` turns true again once your edits are stored or undone.
- That a refresh never blames someone else for what your own unknown `:put` or `:remove` deleted. The proof covers just the parts that were saved or in doubt when that save began.
- The order of a save's changes and of a snapshot's lists, and that a snapshot has no repeats.
- That no call panics. This is proved only of `get`, and the other proofs say nothing of a call that does.

test/importer.sh checks that a program which imports the package can be proved and run, with values that aren't Text. test/outage.stet edits a 500 KB text through 1,200 unknown saves. Measured by hand, it peaks at under 20 MiB.
