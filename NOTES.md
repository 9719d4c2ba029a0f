# Notes

## Open questions
None.

## Rules that always hold
### Who may see and do what
| Who | Sees | Does |
|-|-|-|
| A visitor | The welcome screen | Joins, or signs in |
| Anyone who is signed in | Their own quartets. With an invitation's link, also its quartet's name, arranger and chair | Starts a quartet and becomes its arranger, or accepts an invitation |
| A player | Their quartet's songs, players, marks and handovers | Marks their own part, copies those marks to a repeat, or leaves |
| The arranger | The same, and the invitations' links | Keeps the list of songs, inserts, cuts and restores their bars, invites and removes players, records what they've passed on, and renames or deletes the quartet. They may also take an empty chair |
| The site's staff and admins | The list of accounts | Look after accounts. That gives them nothing in any quartet |

### Marks
1. Players can mark only their own parts. Nobody else can change their marks, not even the arranger, though deleting a song deletes its marks, and cutting bars takes theirs out with them.
2. A new range replaces the player's earlier opinion on just the bars that it covers.
3. A player has at most one opinion of each bar.
4. Nobody can make a new mark on a bar that the song doesn't have.

### Handovers
5. A suggested handover includes only bars that one player marked awkward and the receiving player marked idle.
6. Every such bar is in a suggestion, unless either mark shows as "Try again", and each stretch is as long as it can be.
7. Handovers are listed longest first.

### Quartets
8. Only the arranger can change the quartet or its songs, or invite a player.
9. A chair has at most one player, and a player has at most one chair in a quartet.
10. Nobody is seated by someone else, and nobody but the arranger sits down without an invitation, which works once.
11. Only the arranger can remove a player other than themselves. No link that was made before that seats anyone in the quartet afterwards.
12. Nobody outside a quartet sees its songs or its marks.

### Rewrites and sections
13. A song's revision never goes back, each rewrite and each Take back takes a new one, and none of those or of the marks is ahead of it. "Try again" rests on this.
14. Whenever sections are edited, they're in order and within the song, and no two share a first bar or an id. Inserting, cutting and restoring keep them in order and distinct, and leave none past the song's end that wasn't there already.
15. No handover is suggested from a mark made of a rewrite that has since been taken back, and Take back never changes anyone's saved marks.

### Saved data
16. Data that an earlier release saved opens, and shows the same charts and handovers.

### Inserting, cutting and restoring
17. These never change what anyone said about a bar that remains, or whether it shows as "Try again". They give nobody an opinion of a bar that they didn't mark.
18. Nothing that was chosen under an old numbering lands on different music.
19. Restoring a cut straight away leaves the chart, sections, suggestions and "Passed on" exactly as they were.

### Copying
20. A copy changes only that player's own marks, and only within the repeat.
21. A copy is saved whole or not at all, and one Undo takes all of it back.

### Undo
22. Undo changes no bar outside the player's latest saved mark or copy.

### The page
23. The page never reports as done something that it didn't do, and never saves one request twice.
24. Whatever the sections' names and the notices, a player's song screen fits a phone, with its controls and links uncovered.

## Other rules
- A new request is carried out, whatever became of an earlier one like it, on any screen. Trying a failed one again from its dialog saves it only once, and a dialog that's opened afresh makes a new request. Where the page can't tell the two apart, it stops the press once, and says that it did nothing and that another will work. README.md lists where.
- A song has 1 to 999 bars, counted from 1. A range includes both of its ends.
- A bar that nobody has marked is neither comfortable nor idle.
- Neighboring ranges with the same opinion make one stretch, even if they were marked separately.
- Any idle player can be a receiver. The app doesn't know the notes, so the arranger judges whether a cello line fits a violin.
- If two players are idle while a third struggles, each gets a suggestion. Passing those bars to one withdraws the other's too.
- Handovers of the same length go by their first bar, and then in score order. Across songs, they go in the order of the songs.
- Songs are listed in the order of the wedding day, and then as they were added.
- A range can have a note, which the whole quartet sees. It's replaced along with the opinion, and is hidden while its mark shows as "Try again".
- Only the marks of whoever sits in a chair now count. A former player's are hidden, and come back if they return to that chair.
- Marks past a shortened song's end are hidden and never suggested, and come back if it grows again.
- A mark that can't be saved gets one notice, which names it with its note and offers "Send again". That stays until it's answered, and the player can go on marking meanwhile, however many are on offer. Sent again, it counts as their newest range. Closing the tab may lose it. Once it has been refused because the bars were renumbered, its notice says so and has no "Send again".
- With a mark on offer in any of that browser's tabs, Sign out asks first, and says that the unsaved marks will be lost. Cancelling keeps the offers. Confirming drops them, without saying that they're being sent. With nothing on offer it doesn't ask, unless a tab that had an offer was killed. A mark that's still on its way isn't on offer, and is given 30 seconds to arrive.
- On a player's song screen, a notice is either inside the marking bar, above its controls, or is a toast, which in a narrow window goes along the top. Those that don't fit can be scrolled to.
- A player can unmark bars, and can undo their latest change to each song, once. Every saved mark, unmarking or copy is that change, even if it changed nothing, as when it's the same as the last or is sent again after it had arrived. Undo then changes no bar, and is used up. Undo isn't offered while a mark is being saved.
- Undo reaches past a shortened song's end, and into a cut that can still be restored, so it may change only hidden marks and seem to do nothing.
- "Copy to…" gives each bar of a repeat the opinion and the note of the matching bar of the player's selection, as that was just before the copy was saved. Where that bar is unmarked or shows as "Try again", the repeat's bar keeps what it had. The repeat may come before the selection or overlap it. The copies are ordinary marks, made when the copy is saved, and aren't tied to the originals, so those outside a handover's bars still count after its Take back. For Undo, a copy is one change, like a mark.
- A copy is refused, saying why, if the repeat wouldn't lie wholly within the song, if it begins where the selection does, or if there's nothing to copy. A copy that fails says so in its dialog, and can be tried again from there, so the dialog can't be closed while a copy is on its way. One that's saved clears the selection, keeps any typed note, and says, for example, "Bars 1–8 copied to 17–24."
- "Copy to…" isn't offered while a mark is being saved, and doesn't make the marking bar any taller.
- The arranger can pass on all of a suggestion or a piece of it, but only while it's still suggested.
- Once bars have been passed on, both players' marks on them show as "Try again", and are in no suggestion, until they're marked afresh.
- Take back asks for confirmation. After it, a mark on those bars, in the giver's or the receiver's part, that was made while the handover stood shows as "Try again". That includes one that Undo, a return to the chair or a lengthened song brings back. Older marks that weren't replaced count again, unless another handover sets them aside. Handovers that an earlier release took back have no such effect.
- A handover that's taken back leaves "Passed on". One that's listed there waits only for players who have marks from before it.
- A mark is made when it's saved. One that arrives just after a handover counts as trying it, even if the player's screen hadn't shown that yet. Likewise, one that arrives just after Take back counts as a mark of the restored music.
- A section, such as a rehearsal letter, lasts until the next begins. One that's past a shortened song's end is hidden in the chart, and the arranger is told to move or remove it when they next save the sections.
- A section's name stays over its own bars on the line where it begins, shortened if need be, and a player who presses it selects that section.
- Insert adds one or more unmarked bars before a chosen bar or at the end, up to 999 in all. Cut removes a range, and must leave a bar. It asks first, giving the new length, the parts whose strips have marks there and the sections that will go. "Title and length" changes a song only at its end, and points to those two.
- Marks, notes, "Try again", sections and "Passed on" follow their music to the new bar numbers. So do a former player's marks, what Undo would bring back, the effect of a Take back, and whatever is past a shortened song's end, which stays hidden. Anything hidden that's pushed past bar 999 is dropped for good. Nobody's Undo is used up.
- Bars inserted just before a section belong to the one before it, if any. A section whose first bar is cut begins at its first remaining bar, and goes if all its visible bars are cut, whatever is hidden past a shortened song's end.
- Inserted bars are never part of an earlier handover. One that they split stays one entry in "Passed on", which gives each range, with one Take back. A cut trims an entry, and one with no bars left leaves the list. Ranges that a cut brings together are shown as one.
- Restore puts back the latest cut, once, and is offered until the song's length next changes in any way. Its bars return with their marks and their place in "Passed on". Marks and handovers made since don't cover them, but a Take back made since does. Only Restore brings cut marks back, never lengthening or Undo.
- After Restore, sections are as they were before the cut, unless they've been edited since, when they move as for an insertion. Saving them unchanged isn't an edit.
- A mark, a copy, a Pass on, a change of sections or length, an insertion, a cut or a Restore is refused, saying that the bars have been renumbered, if it was chosen before the song's latest insertion, cut or Restore. What's in a dialog counts as chosen when the dialog opened. Take back names no bars, so it still works, as does a new title.
- An open screen shows a new numbering without a reload, and clears its selected bars and its picked handover, keeping any typed note.
- A song's screen lists its insertions, cuts and Restores for the whole quartet, newest first, in the numbers of their time.
- "Marked by" counts the players who have marked any bar of the song. "Yours to mark" counts the bars that are unmarked or are to be tried again.
- An invitation is a link for one chair. It lasts 14 days, and making a new one ends the old one. It works for whoever has it, even if they have to join or sign in first. Its code follows a `#`, and is in the path or the query of no request.
- When the arranger removes another player, all of that quartet's links end, as if withdrawn. If any hasn't expired, the confirmation says so, and that new ones will have to be sent. Giving up one's own chair ends no link, and removing someone who has already gone changes nothing.
- Whoever starts a quartet stays its arranger.
- There's no limit on an account's quartets, songs or rewrites, since anyone can make another account.
