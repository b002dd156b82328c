# Take Guide

A studio log that tells a film orchestra which bars to record next, and works out how to join the clean takes.

An **arranger** starts a film, invites its crew, and lists its cues with the places where a join can't be heard. After each take, an **engineer** logs which bars were played and which were spoiled. Every screen follows along, including a large display for the studio floor. Once a cue is covered, the app proposes the edit with the fewest joins. The arranger can swap in other clean takes, and approves it, and it goes on the film's printable edit sheet. NOTES.md has the rules.

## Starting it
It's written in Stet. Its tests and `stet run --watch` need Node 22.15 or later, and the page's tests need Chromium.

    stet run --watch               # serves it at http://127.0.0.1:8081
    stet prove                     # proves the claims
    stet test --scripts            # runs the tests
    stet build && SMTP=log tmp/main    # the built server, at http://127.0.0.1:8080

Create an account with the code that the server prints in place of mailing it, and start a film. The arranger can't log takes, so invite a second address as its engineer, and sign in with that in another browser.

## What's proved
For any cue and any takes (share/edit_rules.stet defines the terms):
- The proposed edit has every bar once, from a take that's clean there, and changes takes only at permitted places. No such edit has fewer joins, and one is found whenever one exists.
- The stretches to record are just the bars that no edit could use yet, and each runs from one permitted place to another. There are none exactly when there's an edit.
- The check behind Approve accepts just the edits that have the fewest joins.

For every change that the server can make (`State.rules` and `State.invariants`, which are also checked on each save):
- Only a film's arranger approves an edit, and it has the fewest joins at that moment.
- An approved edit never has a spoiled bar or a forbidden join. An approval that has lapsed doesn't come back without the arranger, and nobody else can end one while its edit is good.
- Only an engineer logs or corrects a take, and no take is erased.
- Only the arranger changes the film or its cues' details, invites people or removes others. A film's arranger is whoever started it, and everyone else on its crew accepted an invitation.

The proofs take Stet's store and accounts on trust.

## What's only tested
- That outsiders see nothing of a film. The compiler checks that only src/access.stet and the store's rules can open a film's rows, and it's proved that the `Viewer` for that goes only to its crew. That no reply leaks anything is tested, though not every route is tried in every way, and `stet test` lists those gaps.
- That what's saved is what the person typed or was looking at, including how a list such as "5, 9-12" is read.
- Which cue is up next, the totals, and everything on the page. Tests read back its figures, tables and drawings.
- Old screens, people acting at once, lost replies, crashes and restarts.

## Finding your way
- share/ has the music, which both sides use. Start with music.stet, edits.stet and coverage.stet.
- src/ is the server. state.stet has the saved data and its rules, access.stet says who may do what, and cue.stet gives and lapses an approval. Run `stet accept` after changing a saved type.
- site/src/ is the page, which starts in app.stet.

The page uses Stet's look, data_table, sortable, dialog, toasts, tooltips, relative_time, avatar and icons. It leaves these parts:
- tabs, since a film's sections are links with their own addresses.
- range_slider and combobox's MultiSelect, since an engineer needs an exact bar out of hundreds. Bars are typed, or pressed in a grid.
- zoomable, since it would enlarge the lanes' names and heights too. The timeline fits the whole cue, and gives exact bars in tooltips.
- data_table for the list of cues, since its rows can't be dragged.

## Accounts
Anyone can join, with a code that's mailed to their address, unless share/joining.stet says otherwise. Forgotten passwords go by mail too. The app needs no admin. If there are any, they give site roles and disable accounts at /people, and can demote or disable each other. Staff can invite members and disable them. Neither role shows anyone a film.

## Putting it online
Stet's pages are experimental, and `stet doc KNOWN.pages` lists their known bugs.

For a hosting service, run `stet release --verify --target x86_64-linux-gnu` and then `stet deploy docker`, which adds a Dockerfile and out/backup. Ship everything in out/, and give it these settings. `stet doc DEPLOY BACKUPS` has the rest.
- HOST=0.0.0.0 serves other machines, and PORT is 8080 by default. HOSTS lists the names that people call it by, separated by commas, such as notes.example.com or a router's nas.lan or nas.fritz.box. The server refuses any other, apart from an address or a local name such as localhost.
- STET_BEHIND_PROXY=https says that a proxy in front of it handles TLS. With no proxy, as on a local network, set it to `none`. Passwords and cookies then travel unencrypted.
- DATA is the folder that it saves in, which has to be on a disk that lasts. After the first start, set DATA_THERE=1, so that it won't start empty if that disk is missing. Back it up with `out/backup --from FOLDER --to NEW_FOLDER`, and never with cp.
- ADMIN_EMAIL and ADMIN_PASSWORD add an admin. Use an address that's yours, since its mail can reset the password. If no admin can sign in, a new address adds another.
- SMTP is the mail relay's HOST:PORT, and SMTP_LOGIN is user:password@HOST if it needs a login. MAIL_FROM is the sender's address, and SITE_URL is where a mail's links lead.
