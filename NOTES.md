# Notes

## Open questions
None.

## Rules that always hold
### Who may see and do what
| Who | Sees | Does |
|-|-|-|
| A visitor | The welcome screen | Joins, or signs in |
| Anyone who is signed in | Their own quartets. With an invitation's link, also its quartet's name, arranger and chair | Starts a quartet and stays its arranger, or accepts an invitation |
| A player | Their quartet's songs, players, marks and handovers | Marks their own part, copies those marks to a repeat, or leaves |
| The arranger | The same, and the invitations' links | Keeps the list of songs, inserts, cuts and restores their bars, invites and removes players, records what they've passed on, and renames or deletes the quartet. They may also take an empty chair |
| The site's staff and admins | The list of accounts | Look after accounts. That gives them nothing in any quartet |

1. Nobody sees or does more than this table gives them.
2. A chair has at most one player, and a player has at most one chair in a quartet.
3. Nobody is seated by someone else, and nobody but the arranger sits down without an invitation, which works once.
4. Once the arranger has removed another player, no earlier link seats anyone in that quartet.

### Marks
5. Only a player can change their marks, though deleting a song deletes its marks, and cutting bars takes theirs out with them.
6. A player has at most one opinion of each bar. A new range has to lie within the song, and replaces their earlier opinion on just the bars that it covers.
7. A copy is saved whole or not at all, and changes only that player's own marks within the repeat.
8. Undo takes back all of the player's latest saved mark, unmarking or copy in that song, once, and changes no bar outside it. Each of those is one change even if it changed nothing, so the same mark twice is two changes. Undo then changes no bar, and is used up. It reaches hidden marks too, past a shortened song's end or in a cut that can be restored. No insertion, cut or Restore uses it up.

### Handovers
9. The suggestions have just the bars that one player marked awkward and the receiver marked idle, where neither mark shows as "Try again". Each stretch is as long as it can be, and the longest comes first.
10. A song's revision never goes back, each Pass on and each Take back takes a new one, and none of those or of the marks is ahead of it. "Try again" rests on this.
11. Nothing is suggested from a mark that was made under a handover which has since been taken back. Take back never changes anyone's saved marks.

### Sections and bar numbers
12. Sections are in order, and no two share a first bar or an id. They're within the song whenever they're edited, and no insertion, cut or Restore puts one past its end.
13. Inserting, cutting and restoring never change what anyone said about a bar that remains, or whether it shows as "Try again". They give nobody an opinion of a bar that they didn't mark.
14. Nothing that was chosen under an old numbering lands on different music.
15. Restoring a cut straight away leaves the chart, the sections, the suggestions and "Passed on" exactly as they were.

### Saved data and the page
16. Data that an earlier release saved opens, and shows the same charts and handovers.
17. The page never reports as done something that it didn't do, and never saves one request twice.
18. Whatever the sections' names and the notices, a player's song screen fits a phone, with its controls and links uncovered.

## Other rules
### Chairs
- An invitation is a link for one chair. It lasts 14 days, and making a new one ends the old one. It works for whoever has it, even if they have to join or sign in first, or the arranger's account has been disabled. Its code follows a `#`, and is in the path or the query of no request.
- If a removal will end a link that hasn't expired, the confirmation says so, and that new ones will have to be sent. Giving up one's own chair ends no link, and removing someone who has already gone changes nothing.
- Only the marks of whoever sits in a chair now count. A former player's are hidden, and come back if they return to that chair.

### Songs and sections
- A song has 1 to 999 bars, counted from 1, and a range includes both of its ends.
- Songs are listed in the order of the wedding day, and then as they were added. "Marked by" counts the players who have marked any bar of the song. "Yours to mark" counts the bars that are unmarked or are to be tried again.
- "Title and length" changes a song only at its end, and points to Insert and Cut. Marks and sections past a shortened song's end are hidden, and come back if it grows again, but "Passed on" still lists those bars. The arranger is told to move or remove a hidden section when they next save the sections.
- A section lasts until the next begins. Its name stays over its own bars on the line where it begins, shortened if need be, and a player who presses it selects that section.

### Marking
- An unmarked bar is neither comfortable nor idle. Neighboring ranges with the same opinion make one stretch, even if they were marked separately.
- A range can have a note, which the whole quartet sees. It's trimmed, is replaced along with the opinion, and is hidden while its mark shows as "Try again".
- A mark is made when it's saved, whatever the player's screen showed. One that arrives just after Pass on counts as trying the handover, and one just after Take back is of the restored music.
- A mark that can't be saved gets one notice, which names it with its note and offers "Send again". The offer stays until it's answered or its tab is closed, and the player can go on marking meanwhile. Sent again, it counts as their newest range. If it was refused because the bars were renumbered, its notice says so and has no "Send again".
- Undo and "Copy to…" go by the saved marks alone, and aren't offered while a mark is being saved.
- With a mark on offer in any of that browser's tabs, Sign out asks first, and says that the unsaved marks will be lost. Cancelling keeps the offers, and confirming drops them. With nothing on offer it doesn't ask, unless a tab that had an offer was killed. A mark that's still on its way is given 30 seconds to arrive.
- On a player's song screen, a notice is either inside the marking bar, above its controls, or is a toast, which in a narrow window goes along the top. Those that don't fit can be scrolled to. One that says "may or may not have been saved" stays until it's dismissed, even after a later request works.

### Copying
- "Copy to…" gives each bar of a repeat the opinion and the note that the matching bar of the selection had just before. Where that bar is unmarked or shows as "Try again", the repeat's bar keeps what it had. The repeat may come before the selection or overlap it.
- Copies are ordinary marks, and aren't tied to the originals. So those outside a handover's bars still count after its Take back.
- A copy is refused if the repeat wouldn't lie wholly within the song, if it begins where the selection does, or if there's nothing to copy. Its dialog says why it failed. While it's on its way, only Cancel closes that, and only after 30 seconds. One that's saved clears the selection, keeps any typed note, and says, for example, "Bars 1–8 copied to 17–24."

### Passing on and taking back
- Each idle player gets a suggestion, whatever their instrument, and passing the bars to one withdraws the others'.
- Handovers of the same length go by their first bar, and then in score order. Across songs, they go in the order of the songs.
- The arranger can pass on all of a suggestion or a piece of it, while it's still suggested. Both players' marks on those bars then show as "Try again" until they're marked afresh. Its entry in "Passed on" waits only for players who have marks from before it.
- Take back asks first, and removes the entry. A mark on those bars that the giver or the receiver made while the handover stood then shows as "Try again", even one that comes back from being hidden or by Undo. Older marks that weren't replaced count again, unless another handover sets them aside. A Take back that an early release saved without a record sets no mark aside.

### Inserting, cutting and restoring
- Insert adds unmarked bars before a chosen bar or at the end. Cut removes a range, and must leave a bar. It asks first, giving the new length, the parts whose strips have marks there and the sections that will go.
- Marks, sections, handovers and Take backs follow their music to the new numbers, even those that are hidden or that Undo would bring back. Anything hidden that's pushed past bar 999 is dropped for good.
- Bars inserted just before a section belong to the one before it, if any. A section whose first bar is cut begins at its first remaining bar, and goes if all its visible bars are cut.
- Inserted bars are never part of an earlier handover. One that they split stays one entry in "Passed on", which gives each range, with one Take back. A cut trims an entry, and one with no bars left leaves the list. Ranges that a cut brings together are shown as one.
- Restore puts back the latest cut, once, and is offered until the song's length next changes in any way. Nothing else brings cut marks back. Its bars return with their marks and their place in "Passed on". Marks and handovers made since don't cover them, but a Take back made since does.
- After Restore, sections are as they were before the cut, unless they've been edited since, when they move as for an insertion. Saving them unchanged isn't an edit.
- Whatever names bars or a length is refused, saying that the bars have been renumbered, if it was chosen before the song's latest insertion, cut or Restore. What's in a dialog counts as chosen when the dialog opened. Take back and a new title still work.
- An open screen shows a new numbering without a reload, and clears its selected bars and its picked handover, keeping any typed note. It lists the song's insertions, cuts and Restores for the whole quartet, newest first, in the numbers of their time.
