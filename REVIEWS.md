# Reviews

## 2027-01-06, at 21d6bce
**No bug found.**

### What I tried
All of it ran in programs that import the package, and that aren't committed.
- 483,000 random calls in 4,000 sessions, beside a model of my own. The record had children three deep, children with no fields, and keys that were empty or held a zero byte. The server tidied, refused and lost changes, answered at any level, and had other writers. After each call, the contents, the dirty and held paths, the save's changes, the due time and `is_all_saved` all agreed.
- Values that the proofs leave out: `Text?` (loaded as none, and tidied to none), a List that holds NaN, `-0.0` tidied to `0.0`, and a Set tidied into another order. I also tried the longest possible waits, with 100 failures in a row.
- Records of 20,000 and 200,000 children. Loading, editing, tidying, putting in conflict, keeping, removing and reverting all of them took time in step with the size, and under 5 s each on the larger.

### For the owner to decide
Each of these follows a ticket, README.md or NOTES.md, but could hurt a user. I ran each on the tickets' record, which has the title "Picnic" and guest g1, named "Ann". The likeliest come first.

1. **Trimming takes away a space that I've just typed.** Type "Summer ", and pause until the autosave is answered as stored, tidied to "Summer". Type "Gala" after what's shown, and the title is "SummerGala". The ticket asks that the field show the tidied value. Should README.md warn apps about the field that has the cursor?
2. **My own half-stored child is held as someone else's change.** Follow case 5 of the ticket on tidied values: g2 is put with " Bo " and "bad", her email is refused, and her name is listed as "Bo". Correct the email to "bo@x", and refresh with "Bo" and no email. Both fields are held and no save is due, though nobody else wrote, and the answer gave "Bo". That's the trouble that the ticket begins with. Is it acceptable when a change counts as unknown?
3. **An answer that gives the whole row stops all saving, until it's answered again.** Set g1's name to " Annie ". Answer stored, and list both "Annie" and her unchanged email. That fails with `not_in_save`, and a later edit gets no due time. The ticket asks for this, so an app has to cut its server's answer down to what was sent.
4. **Reverting a held field can blank it, and leave it held.** Set g1's name to "Annie", refresh with no g1, and revert the name. It shows "", and g1 is still held. `keep_mine` then puts her with no name, so both "Ann" and "Annie" are gone. Only reverting g1 herself takes the deletion.
5. **Typing past their value ends a conflict without a choice.** My "Gala" is held against their "Gala 2". I type on to "Gala 20", a key at a time. Nothing is held any more, and a save is due that overwrites theirs.

The owner has accepted these three limits in earlier tickets. In each, `is_all_saved` is true though the server may not have what's shown.
- **A token from an earlier tracker.** Begin a refresh, reopen the record, store "Gala", and begin another refresh. The first token is accepted with its old "Picnic", and the right one is then stale.
- **An answer for another record.** Two trackers' first saves both set the title to "Gala". One accepts the other's `:stored`, and then turns its own `:refused` away.
- **A save that lands after a refresh.** Save "Gala" with an unknown outcome, revert it, and refresh with "Picnic". Nothing more is sent, even if "Gala" lands later.

Two things are slow, but only at sizes and in states that I don't expect of a real form. The times are for 20,000 and 200,000 fields.
- With that many held, a save of one other field takes 0.12 s and 1.3 s. README.md says that this grows.
- With that many in doubt inside a child whose removal is held, each edit to another held field takes 9 ms and 100 ms. Before the removal, 100 such edits took under 1 ms in all. README.md doesn't mention this.
