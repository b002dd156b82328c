# Take Guide

A studio log that tells a film orchestra which bars to record next, and works out how to join the clean takes.

An **arranger** starts a film, invites its crew, and lists its cues with the places where a join can't be heard, and the run-up and ring-out that a take needs around one. After each take, an **engineer** logs which bars were played and which were spoiled. Every screen follows along, including a large display for the studio floor, and calls for the next gap with its run-up and ring-out. Once a cue is covered, the app proposes the edit with the fewest joins. The arranger can swap in other clean takes and move its joins, and approves it, and it goes on the film's printable edit sheet. If an edit with fewer joins turns up later, the sheet and the film's screen say so. NOTES.md has the rules.

If the bars on an engineer's form change, his next press is stopped once, since the orchestra may have played either. It's his browser's tab that remembers the earlier bars. **A new tab can't know them, so its first press isn't stopped.** Nor can a tab after he has signed out, or if the bars changed and changed back while it wasn't showing the cue.

## Starting it
It's written in Stet. Its tests and `stet run --watch` need Node 22.15 or later, and the page's tests need Chromium.

    stet run --watch               # serves it at http://127.0.0.1:8081, with the admin's settings below
    stet prove                     # proves the claims
    stet test --scripts            # runs the tests
    slow/largest_film.py           # after stet build, tries the largest film, in 10 to 20 minutes

### From an empty server to a session
Staff invite each person, so the server needs an admin first. These steps need one machine and no mail, since SMTP=log prints each mail in the terminal.

1. Build the server and start it. On any but a trial server, use an address and a password of your own.

       stet build
       ADMIN_EMAIL=admin@example.com ADMIN_PASSWORD=a-long-password SMTP=log tmp/main

2. Open http://127.0.0.1:8080, and sign in with that address and password.
3. Open http://127.0.0.1:8080/people. Invite Ada at ada@example.com, and then Eli at eli@example.com, both as members. For each, the terminal prints a link that begins http://127.0.0.1:8080/reset#. Copy it without its quotes.
4. Open Ada's link, set a password that has 8 characters or more and is hard to guess, and press "Sign in with it", which signs the admin out. Sign in as ada@example.com.
5. Start a film, which makes Ada its arranger. Under Crew, invite eli@example.com as its engineer.
6. In a private window or another browser, open Eli's link, set his password and sign in as eli@example.com. Accept Ada's invitation. Once she has added a cue, he can log its takes.

### A server that has no admin yet
Stop it, and start it again on the same data with ADMIN_EMAIL and ADMIN_PASSWORD, as in step 1. **Use an address that has no account there,** since these settings never promote one that exists. Everyone keeps their account and their films. The new admin can then make any of them staff, or an admin, at /people.

## What's proved
For any cue and any takes (share/edit_rules.stet defines the terms):
- The proposed edit has every bar once, from a take that's clean there, and changes takes only at permitted places. Each piece's take played its whole run-up and ring-out, and is clean in the bar that rings over the join. No such edit has fewer joins, and one is found whenever one exists.
- The gaps are just the bars that no take could yet supply as part of an edit, and each runs from one permitted place to another. A cue has no gaps exactly when it has an edit.
- The orchestra is called for just the gaps, with their run-ups and ring-outs. The calls are in order, and no two overlap or touch. A clean take of just a call's bars covers every gap that it's for.
- The check behind Approve accepts just the edits that have the fewest joins.
- The coverage that's worked out for drawing has every bar once, as covered, clean but not joinable, or missing, whichever it is.

For each move or pick that the page makes for the arranger (site/src/joins.stet and swaps.stet):
- A join's places are, in order, just the join points at which both takes are clean in the bars that they'd supply, and have that join's ring-out and run-up. In a good edit, those are exactly the moves that keep it good.
- Moving a join puts it at the chosen place, and changes only the bars of the two pieces beside it. It changes no take, no other join, and not the number of joins.
- After a move, the whole edit is her version. Until the next move or pick, it's offered unchanged whenever the proposal has the same number of joins. Otherwise she's offered the proposal, with any take that was picked for just the bars of one of its pieces.
- The takes that she's offered for a piece are just the usable ones. Picking one changes only that piece's take, and moves no join.
- The test behind the warning beside the proposal is true just when she has a version with another number of joins, and that's no longer good.

For any list of bars, such as "5, 9-12" (share/bar_list_rules.stet says what one means):
- It's read as just the bars that it names, and refused if it has anything else. A list that the app writes, as the grid of bars and the forms do, reads back as the same bars.

For every change that the server can make (`State.rules` and `State.invariants`, which are also checked on each save):
- Only a film's arranger approves an edit, and it has the fewest joins at that moment. Giving or withdrawing an approval changes nothing else about the cue, and the compiler checks that only Approve and Withdraw can save one.
- An approved edit never has a spoiled bar, a forbidden join, a missing run-up or ring-out, or a spoiled bar that rings over a join. Nobody but the arranger can end an approval while its edit is good.
- An edit that stops being good is saved as lapsed, with the time and a true cause: a take and a bar that it needed before the change and has lost, or the changed cue if no take is at fault. The lapse stays until she approves again.
- Only an engineer logs or corrects a take, and a change touches just one of a cue's takes. No take is erased or renumbered. A film that has cues isn't deleted, and keeps its arranger.
- A film's arranger is whoever started it. Only she changes the film or its cues' details, invites people or removes others.
- Everyone else joined its crew by using up an invitation to their address. Only she or the invitee ends an invitation, and she can't make a new one to an address that already has 30 of hers. Looking up a person's address, and counting her invitations, are only tested.

For each request, whatever is saved when it comes:
- Logging a take succeeds just when an engineer sends one that fits the cue and has the next number, and the log has room. Correcting one succeeds just when he sends one that fits, from a form that's up to date. The saved take has the bars, marks and note that were sent, and no other take or cue changes. A correction lapses the approval just when it leaves the edit no longer good, as by spoiling or leaving out a bar that the edit needs of that take.
- Approving succeeds just when the arranger sends an edit with the fewest joins, and her screen has the current proposal and approval. The saved edit is the one that she sent. Withdrawing succeeds just when she has an approval to withdraw, and her screen is current too.
- A valid change to a cue is accepted from the arranger, and so is a valid new cue while the film has room. It's saved with the length, join points, run-up, ring-out and silences that she gave. It's refused if a silence isn't a join point, or if another of the film's cues has its slate. Deleting a cue touches no other.
- Her change to a cue leaves its approval standing while the edit is good, and otherwise lapses it and blames no take.
- If an invitation is saved, it has the address and the part that she sent. The invitee can answer it, and accepting gives them that part unless they're already on the crew.
- A cue's screen, the film's list of cues and the edit sheet are sent what's saved, and the edit, gaps, calls and coverage above. The list has every cue once. The sheet has just the approvals that stand, with their saved edits, and names the cues that are waiting. Both of its lists leave out cues that are cut. The cue that's up next still needs recording, and there's one whenever any does.
- The list of cues and the sheet are told that fewer joins are possible exactly when a cue is approved, isn't cut, and has an edit with fewer joins than the approved one. The number that the sheet is sent is the fewest that any edit has. The cue is still listed as approved, with its approved edit.
- Someone who isn't on a film's crew gets the same refusal to every request about it, whether or not the film exists. src/privacy.stet lists those requests. Answering an invitation has its own refusal, which is the same for anyone who wasn't invited.
- Leaving or being removed takes a person off the crew, and a removal takes nobody else. Only the arranger is shown who has been invited.

### Where the proofs stop
- None covers what the page draws or sends, or when it stops a press.
- The server's proofs start at an export's arguments and end at its result. They take Stet's store, accounts and requests on trust, including that `calls.Edit` gives what was typed.
- They're about calls that return. Approving and withdrawing are also proved not to panic. So are logging and correcting, except in naming a lapse's cause and in writing a saved take back into its form.
- That the list of cues, the sheet, a change to a cue and an answer to an invitation aren't refused supposes that the film's rows can be opened. `State.invariants` keeps that so for each change, and checks it when a new release starts.
- A new export is under the rules about changes at once, but under the proof about outsiders only when it's added to src/privacy.stet.

## What's only tested or checked
- That nothing about a film leaks some other way, such as through a reply about a film of one's own. The compiler checks that only src/access.stet and the store's rules can open a film's title, cues and takes. Any code can read who is on a crew or invited to it. Tests play a scene with and without a secret, for strangers, admins, invitees and people who have left. Not every route is tried in every way, and `stet test` lists those gaps.
- That spaces and dashes in a list of bars are tidied as a typist would expect, since the claims tidy them in the same steps as the code. Also that the longest list and note fit back in their form.
- The running order, and which of the unfinished cues is up next. That only two kinds of move take the orchestra off its cue is tested against a plain model, on generated sessions and on every move of four cues. Which cue was played last goes by the server's clock.
- Which of several lost bars a lapse names, and that a cue from before run-ups opens as it was (test/old_cue.py).
- The totals, that a valid invitation can be made, that each of one's films and invitations is listed, and which of two equally good takes is proposed.
- The page, including that it sends the edit and the marks that are on the screen, which gaps it names beneath a call and that those fit, its warnings of a lapse, and that it stops Approve once if someone else has changed the proposal. Tests read back its figures, tables and drawings.
- That the engineer's entries come back or are quoted after a reload, a link, Back or Forward, and that his press is stopped just when his form has changed under him. Both are tested on drawn sessions. All that's proved is that his tab's list of earlier bars gains those that are found to have been replaced, and loses none meanwhile.
- That the page moves a join or picks a take only when she does. On drawn sessions, a tab that comes and goes is compared with one that stays.
- That her picks and her version stay in her tab, and that nothing of them is saved or shown to anyone else until she approves. Also that her controls list the places and takes above and act on the right piece, the marks for silences, that she's shown the warning that her version is no longer good, "Drop my version" and "Back to the proposal".
- Old screens, people acting at once, lost replies, crashes and restarts. One test compares the server with a plain model, over generated sessions.
- That a request stays within its memory, however large the film is.
- That nobody gets an account but by staff's invitation or the admin's settings. It's proved that asking to join always fails, and the compiler checks that nothing signs anyone up, and that only those two places invite someone or add an admin. The rest is tested, including that a refusal mails nothing.
- That a new account's address could be invited to a crew. It's checked on each of staff's invitations, and as an admin is added.
- That only staff set someone else's name is checked on each save, and isn't proved.

## Finding your way
- share/ has the music, which both sides use. Start with music.stet, edits.stet, coverage.stet and pickups.stet.
- src/ is the server. state.stet has the saved data and its rules, access.stet says who may do what, cue.stet gives and lapses an approval, and privacy.stet has the proof about outsiders. Run `stet accept` after changing a saved type.
- site/src/ is the page, which starts in app.stet.

The page uses Stet's look, data_table, sortable, dialog, toasts, tooltips, relative_time, avatar and icons. It leaves these parts:
- tabs, since a film's sections are links with their own addresses.
- range_slider and combobox's MultiSelect, since an engineer needs an exact bar out of hundreds. Bars are typed, or pressed in a grid.
- combobox for a piece's take and a join's place, since a plain select suits a short list in a table's cell.
- zoomable, since it would enlarge the lanes' names and heights too. The timeline fits the whole cue, and gives exact bars in tooltips and in a list below it.
- data_table for the list of cues, since its rows can't be dragged.

## Accounts
Nobody can create their own account. Staff invite each person at /people, who then chooses a password by a mailed link. Forgotten passwords go by mail too. Staff can also disable members. Admins can do the same, give site roles, and demote or disable each other. Neither role shows anyone a film, and an invitation to a crew makes no account.

A new account's address has to be one that an arranger could invite to a crew. That rules out accents and any other character outside ASCII, as in zoé@example.com, and a few symbols such as % and /. Staff are told so at the address's field. An ADMIN_EMAIL like that adds nobody: an empty server won't start, and any other logs a warning. An older account with such an address works as before, and still can't be invited to a crew.

## Putting it online
Stet's pages are experimental, and `stet doc KNOWN.pages` lists their known bugs.

For a hosting service, run `stet release --verify --target x86_64-linux-gnu` and then `stet deploy docker`, which adds a Dockerfile and out/backup. Ship everything in out/, and give it these settings. `stet doc DEPLOY BACKUPS` has the rest.
- HOST=0.0.0.0 serves other machines, and PORT is 8080 by default. HOSTS lists the names that people call it by, separated by commas, such as notes.example.com or a router's nas.lan or nas.fritz.box. The server refuses any other, apart from an address or a local name such as localhost.
- STET_BEHIND_PROXY=https says that a proxy in front of it handles TLS. With no proxy, as on a local network, set it to `none`. Passwords and cookies then travel unencrypted.
- DATA is the folder that it saves in, which has to be on a disk that lasts. After the first start, set DATA_THERE=1, so that it won't start empty if that disk is missing. Back it up with `out/backup --from FOLDER --to NEW_FOLDER`, and never with cp.
- ADMIN_EMAIL and ADMIN_PASSWORD add an admin. Use an address that's yours, since its mail can reset the password. If no admin can sign in, a new address adds another.
- SMTP is the mail relay's HOST:PORT, and SMTP_LOGIN is user:password@HOST if it needs a login. MAIL_FROM is the sender's address, and SITE_URL is where a mail's links lead.
