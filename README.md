# Give the Viola a Turn

This web app helps someone who arranges music for a wedding string quartet. After a rehearsal, each player marks ranges of bars in their own part as awkward, comfortable or idle. The app lines up the four opinions in a chart, and suggests *handovers*, which are stretches that could pass from a struggling player to an idle one.

When the arranger records that they've passed a stretch on, both players' marks on it show as "Try again". The arranger can also take a handover back, and insert, cut or restore bars. Players can copy their marks to a repeat.

## Try it
You need Stet, and Node 22.15 or later. Start the server from this folder:

    stet run --watch

1. Open http://127.0.0.1:8081, and press **Create an account**. Enter `ann@example.com`, the name `Ann` and the password `a-long-password`, and press **Join**. The server prints a code in place of mailing it. Enter that, and press **Join** again.
2. Enter `Linden Quartet` as the quartet's name, and press **Start a quartet**.
3. Under Violin I, press **I play this**. Under Viola, press **Invite a player**, and copy the link.
4. Go to **Songs**, and press **Add a song**. Enter the title `Canon` and `32` bars, and press **Add**.
5. Open **Canon**. In the bar below the chart, enter the range from `3` to `6`, and press **Awkward**.
6. Open the link in a private window. Create an account for `vi@example.com` as in step 1, and press **Take the chair**.
7. In that window, open **Canon**, press **All bars**, and then press **Idle**.

Both windows now suggest a handover of 4 bars: **Bars 3–6, Violin I to Viola**.

## What's proved
`stet prove` proves these things of the server, for every input. It takes Stet's store and sign-in on trust, and doesn't prove that a call never ends in an internal error.

- **Only a player can edit their saved marks,** though the arranger can remove some, as by cutting their bars or deleting the song.
- **Only the arranger can change the quartet or its songs,** invite a player or remove another. Removing another ends all of the quartet's links, and anyone but the arranger has to use up an invitation to take a chair.
- **A new range replaces a player's opinion on just the bars that it covers.** A copy gives the repeat what the selection had, skipping bars that are unmarked or show as "Try again", and changes nothing outside the repeat.
- **Undo takes back all of the player's latest mark or copy,** once, and changes no bar outside it.
- **A song's chart has the marks of whoever sits in each chair now,** on the bars' present numbers.
- **A song's suggestions have just the bars that one player marked awkward and the receiver marked idle,** apart from those that show as "Try again". Each is as long as it can be, none is listed twice, and the longest comes first.
- **After Pass on, both players are asked to try those bars again.** After Take back, the marks that they made there while the handover stood no longer count.
- **Inserting, cutting and restoring keep marks and handovers with their music,** as far as bar 999. Restoring a cut straight away leaves the length, the sections, the handovers and the marks as they were. Bars that were chosen before one of those changes are refused.
- **Editing a song or its sections leaves everyone's saved marks.** Sections that are edited are in order and within the song. A deleted song or quartet leaves no rows in the store, though its log and backups aren't erased.
- **A mark, a copy, a Pass on, an insertion, a cut or a Restore is accepted just when** the right person sends it, in the song's present numbers, and it fits the song as it is then.
- **Someone outside a quartet is refused as if it didn't exist,** by each call that's listed in src/privacy.stet. An invitation's link shows nothing of the songs, and a quartet's links are listed only for its arranger.

Every save also checks that a chair has at most one player, and that only staff set someone else's name.

## What's only tested
`stet test --scripts` runs the tests, some of which need Chromium. These are the main things that rest on tests alone.

- The page is only tested, apart from one claim about order. That includes what it draws, which bars it sends, how it fits a phone, and whether it's right when it says that something was saved.
- So are accounts, crashes, lost replies, people acting at the same moment, and speed with 200 songs or 999 bars.
- The proofs say what an accepted Undo, Take back, invitation, edit, deletion or removal does. That a good one is accepted is only tested.
- The order of the songs, the rows of "Passed on" and of the list across all songs, and where sections go when bars move are only tested.
- That src/privacy.stet lists every call which names a quartet is only tested, as is that no other reply gives a secret away.

## After a bad connection
If a request's replies are lost, the page says that it may or may not have been saved. Pressing again in its dialog saves it only once, and a later request is carried out even if it's just the same.

**The page can't always tell a new request from another try.** That's when New link, Undo, Rename, Start a quartet or the staff's Invite is pressed again without leaving the screen, or when a dialog that's still open is sent with other entries. If the earlier try was or may have been saved, that press is stopped. The page says that it did nothing and that another will work. That one is sent as a new request, so like any other it's refused if it no longer fits, as when the earlier try renumbered the bars. Undo isn't stopped if the player has marked since. A form that edits a name, a song or its sections first shows what the earlier try changed, as it would someone else's change, which takes one more press. "Send again" always makes a new mark.

## Working on it
[NOTES.md](NOTES.md) has the rules in full, and [AGENTS.md](AGENTS.md) says where things are in the code.

The page uses Stet's look, data_table, dialog, toasts, menus, tooltips, shortcuts, icons and avatar. The chart is drawn by hand, since there's no part for charts. These might have fitted, and were left:
- range_slider, since a thumb can't find one bar among hundreds, and players select on the chart itself.
- zoomable, since the chart wraps like a score and needs no panning.
- sortable, since the order of the wedding day puts the songs in order. Its drag helper moves things, and doesn't select a range.
- extra/undo, since Undo is kept on the server, where it outlasts a reload.

## Putting it online
Stet's pages are experimental, and `stet doc KNOWN.pages` lists their known bugs.

**Anyone who can join can fill the server's memory,** which stops everyone's saves. There are no quotas, since anyone can make another account. To have staff invite everyone instead, set `anyone_may_join` to false in share/joining.stet.

For a hosting service, run `stet release --verify --target x86_64-linux-gnu` and then `stet deploy docker`, which adds a Dockerfile and out/backup. Ship everything in out/, and give it these settings. `stet doc DEPLOY BACKUPS` has the rest.
- HOST=0.0.0.0 serves other machines, and PORT is 8080 by default. HOSTS lists the names that people call it by, separated by commas, such as notes.example.com or a router's nas.lan or nas.fritz.box. The server refuses any other, apart from an address or a local name such as localhost.
- STET_BEHIND_PROXY=https says that a proxy in front of it handles TLS. With no proxy, as on a local network, set it to `none`. Passwords and cookies then travel unencrypted.
- DATA is the folder that it saves in, which has to be on a disk that lasts. After the first start, set DATA_THERE=1, so that it won't start empty if that disk is missing. Back it up with `out/backup --from FOLDER --to NEW_FOLDER`, and never with cp.
- ADMIN_EMAIL and ADMIN_PASSWORD add an admin. Use an address that's yours, since its mail can reset the password. If no admin can sign in, a new address adds another. The app works without one. Admins give roles and can demote or disable each other, and staff can invite or disable members, but neither sees into a quartet.
- SMTP is the mail relay's HOST:PORT, and SMTP_LOGIN is user:password@HOST if it needs a login. MAIL_FROM is the sender's address, and SITE_URL is where a mail's links lead. A built server starts without these, but nobody can join until they're set. To try one out, SMTP=log prints the mail.
