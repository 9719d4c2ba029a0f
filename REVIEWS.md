# Reviews

## 2027-01-09, at 507913a
Two bugs were found, both in the page. None was found in the server.

### What was tried
- **The built server,** against a model written for this review: 18,000 random steps of marks, copies, Undos, handovers, Take backs, insertions, cuts, Restores and lengths, with 15 kills and restarts between calls. Every strip and suggestion agreed. Undo after a mark or a copy that changes nothing was left out, since NOTES.md allows either answer.
- **The largest song:** four players at once copied their way to 999 bars, each bar unlike its neighbors and with a note of 140 emoji. Reading its 3,996 suggestions took 51 ms, copying 998 bars took 21 ms, and Undo was accepted. Copies from the arranger, another player, a stranger and a visitor were refused.
- **The page, in scenes:** 14 odd entries for the repeat's bar; Escape, Back, lost replies and a stopped server during a copy; a song shortened under its dialog; a copy or a mark behind a slow Undo; "Send again" after a copy; and typing left in the arranger's dialogs across a renumbering and a reload or Back. Three sizes of phone were tried in Chromium.
- **Not tried:** password resets, the staff's screens, data from an earlier release, and a real phone.

Each case below starts as the ticket's do. The song has 32 bars, Viola has marked 1–32 idle, and Violin I has marked 1–2 comfortable and then 3–6 awkward, with the note "High".

### Bugs, worst first
**1. After a copy whose replies were lost, a new copy of the same bars says that it's done, and isn't made.**
- **Input:** Violin I copies 1–8 to bar 17 while every reply is lost for a minute, as with `:lost_reply(test_server.every_time)`. It's saved, and the dialog says "This may or may not have been saved. Please check." With the network back, they press Cancel, and mark 3–6 comfortable. They select 1–8 afresh, press "Copy to…" and copy to 17.
- **Right answer:** 17–22 are comfortable, and nothing is suggested. NOTES.md says that the repeat gets the selection as it was just before the copy was saved, and this is a new copy of different marks.
- **What it did:** the screen says "Bars 1–8 copied to 17–24.", but 19–22 are still awkward with "High", and the arranger is still told to pass 19–22 from Violin I to Viola.
- It also happens if they press Undo in place of marking, even when they copy again an hour later: the screen says "copied", and 17–24 stay unmarked. A notice adds "That was the same as your earlier try, so it's been saved only once", which reads as success too. On a phone the repeat is out of sight. A third copy works.

**2. On a phone, some notices cover the links and the foot of the marking buttons.** This one is minor.
- **Input:** at 390 by 800, lose a copy's replies as above, and press Cancel. Or, with a good network, the arranger passes 3–6 to Viola while Violin I's screen is open, and a minute later Violin I presses Undo.
- **Right answer:** "no notice may cover the marking bar's controls or the links", as README.md says of unsaved marks. The owner had this mended for those in an earlier ticket.
- **What it did:** a black notice lies over Songs, Handovers and Players, and the lower edge of all four marking buttons. The copy's was still there after two minutes, and after a later copy was saved. It also overlaps both at 320 by 568, and the links at 640 by 360. It has a Dismiss button.
- The Undo's notice says "That wasn't saved, because this has changed since you opened it", though the player's own marks hadn't changed. A second press works.

### For the owner to decide
These follow NOTES.md as it stands. Each was seen, and could hurt a user.
1. **Copies of a rewrite's marks outlive its Take back.** Pass 3–6 to Viola. Violin I marks 3–6 idle, Viola marks them awkward, and each copies them to 19. After Take back, 19–22 is still suggested from Viola to Violin I, on opinions of music that's gone. Copies are ordinary marks, but this is the harm that rule 15 is meant to prevent.
2. **Undo after a copy that changes nothing removes an unrelated mark.** Violin I copies 1–8 to 17, marks 9–12 awkward, and makes the same copy again. The screen says "copied", and Undo then unmarks 9–12. There's no Redo.
3. **Skipped "Try again" bars aren't reported afterwards.** This is NOTES.md's open question. Violin I marks 17–24 idle, 3–6 is passed on, and they copy 1–8 to 17. The screen says "Bars 1–8 copied to 17–24.", though only 17–18 changed. The dialog gives the general rule beforehand.
4. **A copy leaves out a mark that's on offer.** Violin I's mark on 7–8 fails in an outage. Back online, they copy 1–8 to 17, and 23–24 stay unmarked. A reload then loses the offer, leaving a notice that doesn't name the mark.
5. **The copy's dialog can stay for a whole outage.** With the server stopped just after Copy was pressed, Escape still didn't close it 20 minutes later. It hides much of the chart on a phone.
6. **"Passed on" lists bars past a shortened song's end.** Violin I marks 25–32 awkward, they're passed on, and the song is shortened to 20. The entry still reads "Bars 25–32", and waits for nobody, as if both players had tried it.
