# Notes

## Open questions about the spec
None.

## Rules that must always hold
1. A field is dirty exactly when it differs from its last confirmed value.
2. Confirming a save never clears a later, different edit or a removal, even if the server tidied what it stored. So a field that I change back during a save is sent again if that save succeeds, unless the server says that it stored that very value, which leaves the field clean.
3. A save has all that changed, apart from held changes, and nothing else.
4. A change counts as saved only if the answer says that all of it was stored. An answer to a save that had other changes never marks my edit as saved.
5. When I'm told that everything is saved, the server has what I see, even if it kept only part of a new child, or tidied a stored change and said so. Others may have written to it up to the last accepted refresh's read.
6. My work never waits forever: an autosave comes due even if I keep typing or a save fails. Only a held change waits for me.
7. Reverting gives me the saved value back, and leaves my other edits alone. Someone else's deleting a child never makes reverting one of its fields lose the value that I last had saved.
8. A refresh never loses an edit of mine that isn't confirmed, and a stale one never undoes a save. If I had nothing unsaved, I then see just what the server sent, and all is saved.
9. No save overwrites a conflicting change of someone else's until I've settled it.
10. My own save's values are never taken for someone else's change. Once a change is stored, the saved value of each field that it set or put is the one that the server says it stored. If its outcome is unknown, a refresh takes each value that the answer accounts for as mine, while that's remembered.
11. What's remembered for a field is bounded, however long an outage lasts.

## Other rules
SPEC.md and README.md give the rest.

**Loading and editing**
- A child that's removed and then added again under the same key starts from its defaults, and is dirty only where it differs from the saved child.
- Reverting a part that had nothing in it, such as an empty list of children, leaves a removed child around it removed, since that part isn't dirty.
- A child that a refresh found deleted reverts by its last confirmed contents even if it was my own unknown removal that deleted it.
- A child that was deleted along with the one around it is part of that one's contents, so reverting it restores it, even after I've removed it. If it was deleted earlier, or the outer one comes back without it, it's a deleted child in its own right: its fields revert to what they last had saved, and reverting it takes its deletion.

**Answers**
- Saves are compared by `==`, so one whose changes have been put in another order isn't the save in flight.
- A path in `except` has to be described, but needn't exist. One inside a child that's being put or removed counts even if the save had nothing there.
- If an answer has several faults, it fails with the first in `except`, or else the first in `tidied`.
- A field that I edit during a save, and then put back to what was sent, shows the tidied value.
- Being in doubt doesn't make a field dirty. If the server refuses every later save of a part that's in doubt, the record is never all saved, and only a refresh or a new tracker clears that.
- An unknown save's values for a field are remembered in this order: the one that was sent, the tidied one, and the default. A field's absence isn't a value, so it takes none of the 32 places and is never forgotten.

**Refreshes**
- A stale refresh is refused as stale whatever its contents are, and one that's refused for its contents can be finished again.
- Only a save that's handed out makes a refresh stale. An `autosave` or a `begin_save` that gives none doesn't.
- A conflict that has ended doesn't come back if I make the same edit again. One that hasn't ended lasts even if the server goes back to its earlier value.
- If the server kept only part of a child, and the answer doesn't account for what it left, a refresh can't tell that from someone else's change. Refusing a child inside a put accounts for its fields' defaults, but not for its absence.

**Timing**
- An edit during a save keeps its own deadline, so the next save may be due as soon as that one ends.
- An edit to a held change is timed like any other, so it can put off the save of the rest, up to `max_wait`.
- Retries never stop, even for a change that's always refused. Correcting it ends them. So does reverting it, unless it's in doubt.
