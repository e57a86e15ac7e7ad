# Reviews

## 2027-01-06, at 21d6bce
**No bug found.**

### What I tried
All of it ran in programs that import the package, and that aren't committed.
- 483,000 random calls in 4,000 sessions, beside a model of my own. The record had children three deep, children with no fields, and keys that were empty or held a zero byte. The server tidied, refused and lost changes, answered at any level, and had other writers. After each call, the contents, the dirty and held paths, the save's changes, the due time and `is_all_saved` all agreed.
- Values that the proofs leave out: `Text?` (loaded as none, and tidied to none), a List that holds NaN, `-0.0` tidied to `0.0`, and a Set tidied into another order. I also tried the longest possible waits, with 100 failures in a row.
- Records of 20,000 and 200,000 children. Loading, editing, tidying, putting in conflict, keeping, removing and reverting all of them took time in step with the size, and under 5 s each on the larger.

### For the owner to decide
Each of these follows a ticket, README.md or NOTES.md, but could hurt a user. I ran each on the tickets' record, which has the title "Picnic" and guest g1, named "Ann". The likeliest come first.

1. **Trimming takes away a space that I've just typed.** Type "Summer ", and pause until the autosave is answered as stored, tidied to "Summer". Type "Gala" after what's shown, and the title is "SummerGala". The ticket asks that the field show the tidied value. Should README.md warn apps about the field that has the cursor?
2. **My own half-stored child is held as someone else's change.** Follow case 5 of the ticket on tidied values: g2 is put with " Bo " and "bad", her email is refused, and her name is listed as "Bo". Correct the email to "bo@x", and refresh with "Bo" and no email. Both fields are held and no save is due, though nobody else wrote, and the answer gave "Bo". That's the trouble that the ticket begins with. Is it acceptable when a change counts as unknown?
3. **An answer that gives the whole row stops all saving, until it's answered again.** Set g1's name to " Annie ". Answer stored, and list both "Annie" and her unchanged email. That fails with `not_in_save`, and a later edit gets no due time. The ticket asks for this, so an app has to cut its server's answer down to what was sent.
4. **Reverting a held field can blank it, and leave it held.** Set g1's name to "Annie", refresh with no g1, and revert the name. It shows "", and g1 is still held. `keep_mine` then puts her with no name, so both "Ann" and "Annie" are gone. Only reverting g1 herself takes the deletion.
5. **Typing past their value ends a conflict without a choice.** My "Gala" is held against their "Gala 2". I type on to "Gala 20", a key at a time. Nothing is held any more, and a save is due that overwrites theirs.

The owner has accepted these three limits in earlier tickets. In each, `is_all_saved` is true though the server may not have what's shown.
- **A token from an earlier tracker.** Begin a refresh, reopen the record, store "Gala", and begin another refresh. The first token is accepted with its old "Picnic", and the right one is then stale.
- **An answer for another record.** Two trackers' first saves both set the title to "Gala". One accepts the other's `:stored`, and then turns its own `:refused` away.
- **A save that lands after a refresh.** Save "Gala" with an unknown outcome, revert it, and refresh with "Picnic". Nothing more is sent, even if "Gala" lands later.

Two things are slow, but only at sizes and in states that I don't expect of a real form. The times are for 20,000 and 200,000 fields.
- With that many held, a save of one other field takes 0.12 s and 1.3 s. README.md says that this grows.
- With that many in doubt inside a child whose removal is held, each edit to another held field takes 9 ms and 100 ms. Before the removal, 100 such edits took under 1 ms in all. README.md doesn't mention this.

## 2027-01-06, at 0a13160
**No bug found.** The code is the same as in the review above, so I looked where that didn't.

### What I tried
None of these callers is committed.
- Three trackers on one server, in 2,000 sessions of 1,500 steps. Their saves, answers and refreshes overlapped, and saves were refused or lost. Each edited only its own fields and children. Nothing was ever held, and all ended with just what had been typed. Native and JavaScript builds gave the same results.
- In both builds, values that are Decimals, the largest Ints, bytes, `json.Tree`, `Frozen`, a recursive variant, `Bool??` and a type with its own `equals`. Also keys with emoji, combining accents, slashes and newlines, and removing a child and adding it back from its snapshot.
- A child with 100,000 fields, children 200 deep, values of 2 MB, 100,000 unknown saves in a row, and small saves after a huge one. None took over 3 s.
- The last two tickets' "as fast as before", beside builds of 755ed55 and c23b67b. Loading, edits, small saves and large answers were all within about 15%, on a machine whose runs varied by more.
- README.md's three examples print what they say, and the demo runs. `stet release` passes in a fresh clone, with 277 claims and 108 tests.

### For the owner to decide
Each of these follows a ticket, README.md or NOTES.md, but could hurt a user. The first five use the tickets' record. The likeliest come first.

1. **Typing during a slow refresh overwrites the change that it has just read.** Someone else stores the title "Fair". At 0 s, begin a refresh, which reads "Fair", and type "Gala". The autosave at 1 s stores "Gala", and the refresh is stale at 1.5 s. "Fair" is gone, and nothing was held. Even if that save is refused, the refresh is stale and the retry sends "Gala". Should README.md tell apps to put `autosave` off briefly during a read, as when a device wakes?
2. **Undoing a removal that timed out wipes other people's edits to that child.** Remove g1, answer `:unknown` though the server never got it, and revert g1. Someone else stores her email as "a@x". Unless I refresh first, my next save puts g1 with the email "". I have nothing dirty and never touched the email, and their next refresh shows it blank, with all saved.
3. **`keep_mine` can overwrite a value that I was never asked about.** My "Gala" is held against "Fair". While the app asks me, another refresh brings "Cancelled", and `held_paths` is unchanged. Keeping mine then sends "Gala" over "Cancelled". An app has to compare `inspect`'s saved value again before it calls `keep_mine`, and README.md doesn't say so.
4. **A server that answers field by field never confirms a new child.** Add g2, and answer `:unknown` with both of her fields listed as `:stored`. She's put 64 times in the first hour, and the record is never all saved. The ticket asks for this, so the app has to list g2 herself.
5. **Discarding a half-stored move loses the child.** Add g2 from g1's snapshot, and remove g1. The answer is stored, except that g2 is refused. Revert the whole record. There are no guests, and all is saved. An app can't ask that two changes succeed or fail together, so its server has to see to that.
6. **Typing through an outage keeps every version of a long field.** Edit a 500 KB text every 3 s for an hour, with each autosave answered `:unknown`. The program peaks at 576 MiB, though it never refreshes. At 755ed55, before there were refreshes, it took 13 MiB. README.md says that these values are kept. Should there be a limit?

One inconvenience: an importing program can't pass `save.changes` or a `Snapshot` to `json.encode`, or interpolate `save.changes`. The compiler refuses, so each app has to convert them by hand.
