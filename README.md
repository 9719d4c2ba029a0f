# Give the Viola a Turn

Feedback on a wedding quartet's arrangements, bar by bar. The arranger lists the songs, and sends each player a link to their chair. After a rehearsal, the players mark ranges of their own parts as awkward, comfortable or idle, and copy those marks to where the music repeats. A strip chart lines up the four opinions, beside a list of the stretches that could pass from a struggling player to an idle one, longest first. When the arranger records that they've passed one on, both players are asked to try those bars again. When a song has to fit the aisle, the arranger inserts or cuts bars, and the feedback follows its music.

    stet run --watch    # serves it at http://127.0.0.1:8081, and needs Node 22.15 or later
    stet test           # runs the tests, some of which need Chromium
    stet prove          # proves the claims

Create an account, with the code that `stet run` prints in place of mailing it, and start a quartet. To see a handover, take one chair yourself, and open another's link in a private window.

[NOTES.md](NOTES.md) has the rules and the open questions. In src/, start with marks.stet and handovers.stet for the idea, state.stet and song.stet for what's saved, and access.stet for who may do what. The page is in site/.

## After a bad connection
If a request's replies are lost, the page says that it may or may not have been saved. Pressing again in its dialog saves it only once, and a later request is carried out even if it's just the same.

**The page can't always tell a new request from another try.** That's when New link, Undo, Rename, Start a quartet or the staff's Invite is pressed again without leaving the screen, or when a dialog that's still open is sent with other entries. If the earlier try was or may have been saved, that press is stopped. The page says that it did nothing and that another will work. That one is sent as a new request, so like any other it's refused if it no longer fits, as when the earlier try renumbered the bars. Undo isn't stopped if the player has marked since. A form that edits a name, a song or its sections first shows what the earlier try changed, as it would someone else's change, which takes one more press. "Send again" always makes a new mark.

## What's proved
The proofs are about the server: what it saves, and what it answers from that. They take Stet's store and sign-in on trust, and src/saved.stet and src/following.stet have the words that they use. These gaps apply throughout:
- The page is only tested, apart from one claim about order. That includes which bars it sends, and whether it's right when it says that something was saved.
- Crashes, calls that are sent twice and the wording of a refusal are only tested. It isn't proved that a call never ends in an internal error.
- For Undo, Take back, invitations, edits, deletions and removals, the proofs say what an accepted one does. That a good one is accepted is only tested.

**Marks**
- **A new range replaces a player's opinion on just the bars that it covers,** and doesn't show as "Try again". Their other bars, their other songs and everyone else's marks stay as they were. A bar has at most one opinion.
- **A mark is accepted just when** the player sits in that chair, the song has those bars, and they haven't been renumbered since they were chosen.
- **Undo takes back all of the player's latest mark or copy in that song,** once, and changes no bar outside it, nor anyone else's marks. If that mark or copy changed nothing, Undo changes no bar.

**Copying**
- **Each bar of the repeat gets the opinion and the note that the matching bar had beforehand,** even if the two passages overlap. Where that bar is unmarked or shows as "Try again", the repeat's bar keeps what it had. The copies are saved as new marks. That they count as trying a handover is only tested.
- **A copy changes only that player's own marks, and only within the repeat.** It unmarks no bar, and leaves alone the marks past the song's end or in a cut that can be restored. A refused copy changes nothing.
- **A copy is accepted just when** the player sits in that chair, the bars haven't been renumbered, both passages lie within the song and begin at different bars, and there's something to copy.

**The chart and the handovers**
- **Each strip shows the marks and notes of whoever sits in that chair now,** on the bars' present numbers, from the first bar to the last. A mark shows as "Try again", without its note, if its bar has since been passed to or from that part, or if it was made there under a handover that has been taken back. An empty chair shows no marks.
- **Everyone in the quartet can read each song's chart,** and the list of songs leaves none out. Its order is only tested.
- **A suggested handover has only bars that its giver marked awkward and its receiver marked idle,** within the song, where neither mark shows as "Try again". No such bar is left out, each stretch is as long as it can be, and none is listed twice.
- **A song's handovers come longest first,** then by their first bar, and then in score order. The list across all songs is sorted by length too. What's in its rows, and the order of its ties, are only tested.
- **Pass on is accepted just when** the arranger sends it for bars that are still suggested and haven't been renumbered. Both players are then asked to try every one of them again. Just that handover is recorded, and the earlier ones stay. Working out whom it's waiting for is proved, but what "Passed on" lists is only tested.
- **After Take back, the marks that the giver and the receiver made on those bars while the handover stood show as "Try again".** Copies of them on other bars still count. Nobody's saved marks change, the other handovers stay, and later handovers and edits don't erase the Take back. That it also catches a mark which Undo, a returning player or a longer song brings back is only tested.

**Inserting, cutting and restoring**
- **Every bar that remains keeps its marks and notes, its handovers and Take backs, and whether it shows as "Try again",** at its new number. That includes a former player's marks, what Undo would bring back and what's past the song's end, as far as bar 999. Nobody's Undo is used up.
- **Inserted bars have no marks and are in no handover.**
- **Restored bars come back with the marks and handovers that were kept for them,** which a mark or a copy made in the meantime doesn't touch. That lengthening or Undo never brings a cut bar back is only tested.
- **Restoring a cut straight away leaves the length, the sections, the handovers and every bar's marks as they were.** Where sections go at other times is only tested.
- **An insertion, a cut or a Restore is accepted just when** the arranger sends it, the bars haven't been renumbered since it was chosen, and it fits the song. There can be up to 999 bars, a cut has to leave one, and Restore needs a cut that's still on offer. Restore, an insertion or a new length ends that offer, and another cut replaces it.
- **Each of the three renumbers the bars,** so a mark, a copy, a Pass on, sections or a new length that were chosen before it are refused.

**The arranger's other changes**
- **Editing a song's details or its sections leaves everyone's saved marks and the handovers that were passed on,** even if it shortens the song. It isn't proved that editing the details leaves the sections and Take backs inside a cut that can be restored. That what's saved is what was typed is only tested.
- **Deleting a song leaves every other song and its marks.**
- **Removing a player empties their chair and no other, and withdrawing a chair's link deletes it.** Removing another player ends that quartet's links and no others. Leaving, or removing someone who has gone, ends none.

**For every change,** including any kind that's added later. Each save checks these again.
- **Players can change only their own marks,** and only for the part that they play. Nobody else can edit what they've saved. The arranger can still remove marks for good by cutting their bars, pushing hidden ones past bar 999, or deleting the song or the quartet. Shortening the song or removing the player hides them.
- **Only the arranger can change the quartet or its songs,** make an invitation or remove another player.
- **Removing another player leaves the quartet with no link.** That a later link never repeats an old code is left to Stet's ids.
- **Nobody is seated by someone else,** and anyone but the arranger uses up an unexpired invitation for that chair. That they need its own code is proved only of today's way to accept one.
- **A new handover counts as later than every mark, handover and Take back so far,** which "Try again" rests on.
- **A song's list of insertions, cuts and Restores is only added to.**
- **Sections that are edited are in order and within the song,** and no two begin at the same bar. Shortening the song can leave some past its end. Renumbering keeps them in order, and puts no other past the end.
- **A deleted song or quartet leaves none of its data in the store.** The store's log and its backups aren't erased.

**Privacy**
- **Someone outside a quartet is refused just as if it didn't exist.** That includes a former player, and someone who only holds a link. It covers the 23 calls that name a quartet, which are listed in src/privacy.stet. That none is missing from that list is only tested.
- **What a link shows doesn't depend on any song or mark.**
- **A person's list of quartets has only their own,** and only the arranger is sent the chairs' links, there or in a single quartet. That the list has all of theirs, with the right players, is only tested.
- **A call can only read saved songs and marks through one check,** which passes just for that quartet's arranger and players.
- That no other reply gives a secret away, such as one about the outsider's own quartet, is only tested. Nothing covers how long a reply takes.

## What's checked as it runs
Every save checks that a chair has at most one player, and that only staff set someone else's name. A new release doesn't start on saved rows in which a mark is ahead of its song.

## What's only tested
Everything else, including accounts and all that the page shows.
- Scenes read back the lists, the figures and where the chart draws each range. They also cover screens that are out of date, lost replies, crashes, expired links and strangers who call the server directly.
- src/marking_bar.tests draws a player's presses, notes and Undos over a slow connection, and compares what's saved with what they meant. After an outage, a refusal or an ended session, each mark has to be saved or offered again, in one notice. In four sizes of window, with one offer or nine, no notice may cover the marking bar's controls or the links. A mark that's waiting or on offer is lost if its tab is closed.
- src/sign_out.tests draws what became of a player's marks, and signs out from five screens and from another tab. It has to ask just when a mark is on offer, and then send none of those.
- src/copy_dialog.tests copies through the page, across a renumbering, an outage, lost replies and an ended session. In three sizes of phone, the marking bar has to be no taller than it was without "Copy to…".
- src/notices.tests brings about ten kinds of notice on a player's song screen, on a touch screen in two sizes, and four at once in four sizes. The page has to fit, with the marking bar's controls and the links in view and uncovered.
- src/section_names.tests gives sections of five lengths the widest names that are allowed. In five sizes of window, each has to stay over its own bars, and a tap has to select them.
- src/lost_replies.tests loses each of 18 kinds of request, or its replies, and makes the same one an hour later. It has to be carried out, or stopped just once where that's listed above. test/request_ids.py fails if the page calls a mutation with nothing to tell a new request from an earlier one.
- src/history.tests draws marks, unmarkings, copies, handovers, Take backs, Undos, insertions, cuts, Restores, lengths and sections. It compares the chart, the sections and "Passed on" with a model in which each bar has an id, and a mark counts just while its bar has the music that was tried.
- src/bar_changes.tests reads back a cut's confirmation and the list of changes, and src/old_numbers.tests renumbers the bars under an open screen, an open dialog and an unsaved mark.
- Each race is tried at 8 or 11 distances between its calls, and in several orders at each: marks against each other, a mark against a handover, a Take back, a shortened song, an insertion or a Restore, a copy against a mark, an insertion or a Restore, two handovers or two cuts of the same bars, rivals for one chair, and a removal against another chair's link.
- src/privacy.tests plays a scene with and without a song, an edit to one, a section, a rewrite, a cut or a mark, and compares all that a removed player and a link's holder are sent. It does the same for an invitation, where a seated player is an outsider too. src/access.tests does so for a mark, with a stranger, a site admin and a visitor. There the visitor also completes a password reset.
- test/large.py runs the built server with 200 songs and one of 999 bars, and checks that 2,000 rewrites don't make that song much slower to read, whether they stand or have been taken back. Nor do 500 insertions and cuts. It then copies 998 of that song's bars.
- test/addresses.py fails if a screen takes anything from its path or its query that isn't listed as harmless, since a proxy logs those.

## Stet's parts
The page uses the look, data_table, dialog, toasts, menus, tooltips, shortcuts, icons and avatar. The chart is drawn by hand, since there's no part for charts. These might have fitted, and were left:
- range_slider, since a thumb can't find one bar among hundreds, and players select on the chart itself.
- zoomable, since the chart wraps like a score and needs no panning.
- sortable, since the order of the wedding day puts the songs in order. Its drag helper moves things, and doesn't select a range.
- extra/undo, since Undo is kept on the server, where it outlasts a reload.

## Putting it online
Stet's pages are experimental, and `stet doc KNOWN.pages` lists their known bugs.

**Anyone who can join can fill the server's memory,** which stops everyone's saves. There are no quotas, since anyone can make another account. To have staff invite everyone instead, set `anyone_may_join` to false in share/joining.stet.

For a hosting service, run `stet release --verify --target x86_64-linux-gnu` and then `stet deploy docker`, which adds a Dockerfile and out/backup. Ship everything in out/, and give it these settings. `stet doc DEPLOY BACKUPS` has the rest.
- HOST=0.0.0.0 serves other machines, and PORT is 8080 by default. HOSTS lists the names that people call it by, separated by commas, such as notes.example.com or a router's nas.lan or nas.fritz.box. The server refuses any other, apart from an address or a local name such as localhost.
- STET_BEHIND_PROXY=https says that a proxy in front of it handles TLS. With no proxy, as on a local network, set it to `none`. Passwords and cookies then travel unencrypted.
- DATA is the folder that it saves in, which has to be on a disk that lasts. After the first start, set DATA_THERE=1, so that it won't start empty if that disk is missing. Back it up with `out/backup --from FOLDER --to NEW_FOLDER`, and never with cp.
- ADMIN_EMAIL and ADMIN_PASSWORD add an admin. Use an address that's yours, since its mail can reset the password. If no admin can sign in, a new address adds another. The app works without one. Admins give roles and can demote or disable each other, and staff can invite or disable members, but neither sees into a quartet.
- SMTP is the mail relay's HOST:PORT, and SMTP_LOGIN is user:password@HOST if it needs a login. MAIL_FROM is the sender's address, and SITE_URL is where a mail's links lead. A built server starts without these, but nobody can join until they're set. To try one out, SMTP=log prints the mail.
