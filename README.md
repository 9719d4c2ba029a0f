# Give the Viola a Turn

Feedback on a wedding quartet's arrangements, bar by bar. The arranger lists the songs, and sends each player a link to their chair. After a rehearsal, the players mark ranges of their own parts as awkward, comfortable or idle. A strip chart lines up the four opinions, beside a list of the stretches that could pass from a struggling player to an idle one, longest first. When the arranger records that they've passed one on, both players are asked to try those bars again.

    stet run --watch    # serves it at http://127.0.0.1:8081, and needs Node 22.15 or later
    stet test           # runs the tests, some of which need Chromium
    stet prove          # proves the claims

Create an account, with the code that `stet run` prints in place of mailing it, and start a quartet. To see a handover, take one chair yourself, and open another's link in a private window.

[NOTES.md](NOTES.md) has the rules and the open questions. In src/, start with marks.stet and handovers.stet for the idea, state.stet for what's saved, and access.stet for who may do what. The page is in site/.

## What's proved
- **A new range replaces a player's opinion on just the bars that it covers,** and a bar has at most one opinion. That's proved of the function that combines the ranges. That the server gives it the right range, and saves its answer, is only tested.
- **A suggested handover has only bars that its giver marked awkward and its receiver marked idle,** within the song and not rewritten since. No such bar is left out, each stretch is as long as it can be, and a song's longest comes first. Fetching the four players' marks, the order of ties, that none is listed twice, and the list across all songs are only tested.
- **Players can change only their own marks,** and only for the part that they play. Nobody else can change or remove them, except by deleting the song. This and the next two are proved for every mutation.
- **Only the arranger can change the quartet or its songs,** make an invitation or remove another player.
- **Nobody is seated by someone else,** and anyone but the arranger uses up an unexpired invitation for that chair. That they need its link is only tested.
- **Saved songs and marks can only be opened through one check,** which passes just for that quartet's arranger and players. That no reply gives them away to anyone else is only tested.

Every save also checks that a chair has at most one player, and that a deleted song or quartet leaves nothing behind.

## What's only tested
Everything else, including all that the page shows, Undo, sections, and that a range has to end within its song. The tests read back the lists, the figures and where the chart draws each range. They also cover screens that are out of date, people who act at once, lost replies, crashes, expired links and strangers who call the server directly. test/large.py runs the built server with 200 songs and one of 999 bars.

## Stet's parts
The page uses the look, data_table, dialog, toasts, menus, tooltips, shortcuts, icons and avatar. The chart is drawn by hand, since there's no part for charts. These might have fitted, and were left:
- range_slider, since a thumb can't find one bar among hundreds, and players select on the chart itself.
- zoomable, since the chart wraps like a score and needs no panning.
- sortable, since the order of the wedding day puts the songs in order. Its drag helper moves things, and doesn't select a range.
- extra/undo, since Undo is kept on the server, where it outlasts a reload.

## Putting it online
Stet's pages are experimental, and `stet doc KNOWN.pages` lists their known bugs.

For a hosting service, run `stet release --verify --target x86_64-linux-gnu` and then `stet deploy docker`, which adds a Dockerfile and out/backup. Ship everything in out/, and give it these settings. `stet doc DEPLOY BACKUPS` has the rest.
- HOST=0.0.0.0 serves other machines, and PORT is 8080 by default. HOSTS lists the names that people call it by, separated by commas, such as notes.example.com or a router's nas.lan or nas.fritz.box. The server refuses any other, apart from an address or a local name such as localhost.
- STET_BEHIND_PROXY=https says that a proxy in front of it handles TLS. With no proxy, as on a local network, set it to `none`. Passwords and cookies then travel unencrypted.
- DATA is the folder that it saves in, which has to be on a disk that lasts. After the first start, set DATA_THERE=1, so that it won't start empty if that disk is missing. Back it up with `out/backup --from FOLDER --to NEW_FOLDER`, and never with cp.
- ADMIN_EMAIL and ADMIN_PASSWORD add an admin. Use an address that's yours, since its mail can reset the password. If no admin can sign in, a new address adds another. The app works without one. Admins give roles and can demote or disable each other, and staff can invite or disable members, but neither sees into a quartet.
- SMTP is the mail relay's HOST:PORT, and SMTP_LOGIN is user:password@HOST if it needs a login. MAIL_FROM is the sender's address, and SITE_URL is where a mail's links lead. A built server starts without these, but nobody can join until they're set. To try one out, SMTP=log prints the mail.
