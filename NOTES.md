# Notes

## Open questions about the spec
None.

## Rules that must always hold
1. A field is dirty exactly when it differs from its last confirmed value.
2. Confirming a save never clears a later, different edit.
3. A field that I change back during a save is sent again if that save succeeds.
4. A save holds all that changed and nothing else, and only the parts that were stored count as saved.
5. When I'm told that everything is saved, the server has what I see, even if it kept only part of a new child.
6. My work never waits forever: an autosave comes due even if I keep typing or a save fails.
7. Reverting gives me the saved value back, and leaves my other edits alone.
8. An answer to a save that held other changes never marks my edit as saved.
9. A change counts as saved only if the answer says that all of it was stored.

## Other rules
- A part whose outcome is `:unknown` is *in doubt*. It's sent again, even if it has been changed back, until a save of it is confirmed. Being in doubt doesn't make a field dirty. If the server refuses every later save of that part, the record is never all saved, and only a new tracker clears that.
- Reverting a field of a child that was never saved gives its default, and the child stays.
- Reverting a dirty part of a removed child brings the whole child back as it was saved. A part that held nothing, such as an empty list of children, isn't dirty, so reverting that leaves the child removed.
- A field that's left out of the saved contents is taken to be saved with its default.
- Children have no order of their own. `keys` sorts them by their bytes, so an app that lets people reorder them keeps a position field.
- A child that's removed and then added again under the same key starts from its defaults, and is dirty only where it differs from the saved child.
- A call that changes nothing isn't an edit, and doesn't put an autosave off.
- An edit during a save keeps its own deadline, so the next save may be due as soon as that one ends.
- Retries never stop, even for a change that's always refused. Correcting it ends them. So does reverting it, unless it's in doubt.
- Saves are compared by `==`, so one whose changes have been put in another order isn't the save in flight.
- A path in `except` has to be described, but needn't exist. One inside a child that's being put or removed counts even if the save held nothing there.
