# Reviews
Each review describes the commit that it names. The bugs in these two have since been mended, as has Undo after a copy that changes nothing. The owner has kept their other points as they are.

## 2027-01-09, at 507913a
Two bugs were found, both in the page. None was found in the server.

### What was tried
- **The built server,** against a model written for this review: 18,000 random steps of marks, copies, Undos, handovers, Take backs, insertions, cuts, Restores and lengths, with 15 kills and restarts between calls. Every strip and suggestion agreed. Undo after a mark or a copy that changes nothing was left out, since NOTES.md allows either answer.
- **The largest song:** four players at once copied their way to 999 bars, each bar unlike its neighbors and with a note of 140 emoji. Reading its 3,996 suggestions took 51 ms, copying 998 bars took 21 ms, and Undo was accepted. Copies from the arranger, another player, a stranger and a visitor were refused.
- **The page, in scenes:** 14 odd entries for the repeat's bar; Escape, Back, lost replies and a stopped server during a copy; a song shortened under its dialog; a copy or a mark behind a slow Undo; "Send again" after a copy; and typing left in the arranger's dialogs across a renumbering and a reload or Back. Three sizes of phone were tried in Chromium.
- **Not tried:** password resets, the staff's screens, data from an earlier release, and a real phone.

Each case below starts as the ticket's do. The song has 32 bars, Viola has marked 1–32 idle, and Violin I has marked 1–2 comfortable and then 3–6 awkward, with the note "High".

### Bugs, worst first
**1. After a copy whose replies were lost, a new copy of the same bars says that it's done, and isn't made.**
- **Input:** Violin I copies 1–8 to bar 17 while every reply is lost for a minute, as with `:lost_reply(test_server.every_time)`. It's saved, and the dialog says "This may or may not have been saved. Please check." With the network back, they press Cancel, and mark 3–6 comfortable. They select 1–8 afresh, press "Copy to…" and copy to 17.
- **Right answer:** 17–22 are comfortable, and nothing is suggested. NOTES.md says that the repeat gets the selection as it was just before the copy was saved, and this is a new copy of different marks.
- **What it did:** the screen says "Bars 1–8 copied to 17–24.", but 19–22 are still awkward with "High", and the arranger is still told to pass 19–22 from Violin I to Viola.
- It also happens if they press Undo in place of marking, even when they copy again an hour later: the screen says "copied", and 17–24 stay unmarked. A notice adds "That was the same as your earlier try, so it's been saved only once", which reads as success too. On a phone the repeat is out of sight. A third copy works.

**2. On a phone, some notices cover the links and the foot of the marking buttons.** This one is minor.
- **Input:** at 390 by 800, lose a copy's replies as above, and press Cancel. Or, with a good network, the arranger passes 3–6 to Viola while Violin I's screen is open, and a minute later Violin I presses Undo.
- **Right answer:** "no notice may cover the marking bar's controls or the links", as README.md says of unsaved marks. The owner had this mended for those in an earlier ticket.
- **What it did:** a black notice lies over Songs, Handovers and Players, and the lower edge of all four marking buttons. The copy's was still there after two minutes, and after a later copy was saved. It also overlaps both at 320 by 568, and the links at 640 by 360. It has a Dismiss button.
- The Undo's notice says "That wasn't saved, because this has changed since you opened it", though the player's own marks hadn't changed. A second press works.

### For the owner to decide
These follow NOTES.md as it stands. Each was seen, and could hurt a user.
1. **Copies of a rewrite's marks outlive its Take back.** Pass 3–6 to Viola. Violin I marks 3–6 idle, Viola marks them awkward, and each copies them to 19. After Take back, 19–22 is still suggested from Viola to Violin I, on opinions of music that's gone. Copies are ordinary marks, but this is the harm that rule 15 is meant to prevent.
2. **Undo after a copy that changes nothing removes an unrelated mark.** Violin I copies 1–8 to 17, marks 9–12 awkward, and makes the same copy again. The screen says "copied", and Undo then unmarks 9–12. There's no Redo.
3. **Skipped "Try again" bars aren't reported afterwards.** This is NOTES.md's open question. Violin I marks 17–24 idle, 3–6 is passed on, and they copy 1–8 to 17. The screen says "Bars 1–8 copied to 17–24.", though only 17–18 changed. The dialog gives the general rule beforehand.
4. **A copy leaves out a mark that's on offer.** Violin I's mark on 7–8 fails in an outage. Back online, they copy 1–8 to 17, and 23–24 stay unmarked. A reload then loses the offer, leaving a notice that doesn't name the mark.
5. **The copy's dialog can stay for a whole outage.** With the server stopped just after Copy was pressed, Escape still didn't close it 20 minutes later. It hides much of the chart on a phone.
6. **"Passed on" lists bars past a shortened song's end.** Violin I marks 25–32 awkward, they're passed on, and the song is shortened to 20. The entry still reads "Bars 25–32", and waits for nobody, as if both players had tried it.

## 2027-01-09, second review, at a95ed43
This looked where the review above didn't. Four bugs were found, all in the page, and none in the server. The first is that review's bug 1, seen in five more places.

### What was tried
- **Data from earlier releases:** b66faaf, d0fdc54 and a1c25f9 were built, and each saved 700 random steps of marks, Undos, handovers, Take backs, lengths and sections. Today's program opened each one's data, and data that had passed through all three, after a stop or a kill. Every chart, suggestion, section and entry in "Passed on" was the same, and so were Undo's being on offer, the sessions and an open link.
- **Accounts, in scenes:** a reset link that had expired, or had outlasted a restart or a change of password; staff inviting an address that's taken, an invited admin's or a malformed one; joining with an invited address; and disabling an arranger whose screen was open.
- **The page, in scenes:** lost replies to a mark, an Undo, a Pass on, a removal, a link and Disable; Escape while a dialog saves; signing out or changing account with an unsaved mark; a screen left open through 20 minutes' outage; searching and sorting the tables; and 300 random steps each for the arranger and a player.
- **The built server, in Chromium:** five screens at five widths with long names and notes; mouse, keys and touch; HTML and control characters in titles and notes; ten tabs at once; the tables' pages and a filter; and the print styles. With 999 bars and 3,996 suggestions, the screen showed a new mark within half a second.
- **Not tried:** a real phone, other browsers, a screen reader, backups, and a real mail relay or proxy.

Each case starts from the same song as above.

### Bugs, worst first
**1. After lost replies, a later Remove, New link, Withdraw, Pass on or Undo isn't made, and the page says that it's saved.**
- **Input:** the arranger removes Viola while every reply is lost for a minute, as with `:lost_reply(test_server.every_time)`. It's saved, and the page says "This may or may not have been saved. Please check." With the network back, the same player takes the chair again by a new link. An hour later, on the same screen, the arranger removes them again and confirms.
- **Right answer:** the player loses the chair, and by rule 12 can't see the songs. This is a new decision, about a player who has sat down since.
- **What it did:** it says "That was the same as your earlier try, so it's been saved only once." The player keeps the chair, and can still read the songs. Removing them a third time works.
- These got the same notice, and changed nothing. In each, the replies to the first step were lost, and it was saved.
  - "Invite a player", and an hour later "New link". The old link stays, and a stranger who had it took the chair. NOTES.md says that making a new link ends the old one.
  - Withdraw, invite again, and an hour later Withdraw. The second link stays.
  - Pass on 3–6, take that back, and pass on 3–6 again. The dialog closes, "Passed on" is empty, and 3–6 is still suggested.
  - Undo a mark of 9–12 as awkward, make that mark again, and Undo. The screen also says "Your last change has been undone.", but 9–12 stay awkward.
- A mark that was made again or sent again after lost replies was saved properly.

**2. Signing out says that it's sending an unsaved mark, and loses it.**
- **Input:** offline, Violin I marks 9–12 awkward with the note "Shift", and waits until it's on offer. Back online, they choose Sign out without answering the offer.
- **Right answer:** the mark is sent, or they're told that it will be lost. NOTES.md says that the offer stays until it's answered, and excuses only closing the tab.
- **What it did:** for about 30 seconds the page shows only "Signing out. Please keep this page open while your changes are sent", and then the welcome screen. The mark is never saved. At their next sign-in, a notice says "Your last change may not have been saved before you left", without naming the song, the bars or the note.

**3. On a phone, a section's name can push a player's marking buttons and links off the screen.**
- **Input:** add the sections Verse at bar 1 and "Bride's entrance" at bar 16, which is the last bar of a line. Violin I opens the song at 390 by 800, in Chromium's mobile emulation (`mobile: true` in `Emulation.setDeviceMetricsOverride`).
- **Right answer:** the page fits the phone, with the buttons and the links in view, as it does for the arranger. The name is within the limit of 16 characters.
- **What it did:** the name runs past the edge, and the page becomes 443 pixels wide. Only the top 8 pixels of Awkward, Comfortable, Idle and Unmark are on the screen when it opens, and Songs, Handovers and Players are below it. "Pre-chorus" there leaves 10 pixels of the links.

**4. On a player's screen, a short section's name is printed over the next, and pressing it can select the wrong section.** This one is minor.
- **Input:** add the sections Verse at bar 1, Interlude at 9 and Chorus at 10. At 1280 by 800, Violin I clicks the middle of "Interlude".
- **Right answer:** the names don't overlap, and bar 9 is selected.
- **What it did:** it selects 10–32, the Chorus. With Introduction at bar 1 and Verse at 3, "Verse" can't be read.

### For the owner to decide
These follow NOTES.md as it stands. Each was seen, and could hurt a user.
1. **Nothing warns that a change will end Restore.** Cut 3–6, and then insert a bar, cut 27–28, or set the length back to 32. Each loses the marks and notes of 3–6 for good, and none of the three dialogs mentions the earlier cut. The second cut's confirmation says only "The song will have 26 bars. Viola has marks there. No section will go."
2. **"Send again" can count an old opinion as a trial of new music.** Cello is idle too. Violin I's new mark of 3–6 as awkward fails in an outage, and the arranger then passes 3–6 to Viola. An hour later Violin I presses "Send again". "Passed on" stops waiting for them, and 3–6 is suggested from Violin I to Cello, though Viola now has that passage.
3. **Undo, while a mark is on offer, takes back the mark before it.** Violin I's mark on 9–12 fails. Back online they press Undo, which unmarks 3–6 and loses "High". The offer stays, and there's no Redo.
4. **Disabling an arranger's account leaves their links working.** A stranger took the cello's chair by one afterwards. Only the arranger can withdraw a link or remove a player, so nobody can until the account is enabled again.
