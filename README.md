# Take Guide

A film orchestra seldom plays a piece perfectly from start to finish, so the recording is cut together from several attempts. Take Guide is a web app that logs those attempts, tells the orchestra which bars to record next, and works out how to join the clean ones.

Two people work in it. The **arranger** lists the film's music and approves the result. The **engineer** logs what was played, and which bars were spoiled. Listeners, such as the conductor, can follow along, and so can a large display on the studio floor.

## The words it uses
- A **cue** is one short piece of the film's music. Its **slate** is its short name, such as 1M1.
- A **take** is one attempt at some of a cue's bars. It's **clean** in each bar that was played and wasn't spoiled.
- A **join** is a barline where the recording changes from one take to another. The arranger lists the **join points**, where that couldn't be heard. Each is named by the bar that follows it.
- Players can't start cold at a join, so a take needs a **run-up** of a few bars before the part that's used. It also needs a **ring-out** of a few bars after it, so that the sound doesn't stop dead. The arranger sets both lengths for each cue.
- A **silence** is a join point where nothing sounds across the barline, so the takes needn't overlap there.
- An **edit** says which take to use for each stretch of a cue. Each of those stretches is a **piece**.
- A **gap** is a run of bars that no take could yet supply to an edit. The **call** asks the orchestra for the next gap, with its run-up and ring-out. A cue with no gaps is **covered**.

## From an empty server to an approved edit
The app is written in Stet. These steps need one machine and no mail, since SMTP=log prints each mail in the terminal.

### Start it, and invite two people
1. Build the server and start it. On any but a trial server, use an address and a password of your own.

       stet build
       ADMIN_EMAIL=admin@example.com ADMIN_PASSWORD=a-long-password SMTP=log tmp/main

2. Open http://127.0.0.1:8080, and sign in with that address and password.
3. Open http://127.0.0.1:8080/people. Invite Ada at ada@example.com, and then Eli at eli@example.com, both as members. For each, the terminal prints a link that begins http://127.0.0.1:8080/reset#. Copy it without its quotes.
4. Open Ada's link, and set a password that has 8 characters or more and is hard to guess. Press "Sign in with it", which signs the admin out, and sign in as ada@example.com.
5. In a private window or another browser, do the same with Eli's link and address.

### List a cue
6. As Ada, start a film called Harbor Lights. That makes her its arranger.
7. Press "Add a cue". Enter the slate 1M1, the title Main Title and a length of 32 bars. Press "Every 8 bars", which permits joins at 9, 17 and 25. The form already has a run-up of 2 and a ring-out of 1, so press "Add".
8. Press "Invite an engineer", and invite eli@example.com. Go back to "Cues", and open 1M1.

### Record it
9. As Eli, accept her invitation, and open the film and then 1M1. The call is "Take 1, bars 1–32".
10. Say that a horn splits a note in bar 12. Press bar 12 in the form's grid, and then "Log take 1".
11. The call is now "Take 2, bars 7–17", "for bars 9–16". The gap runs between the join points on either side of bar 12, and the other three bars are its run-up and ring-out. Say that this take goes well, and just press "Log take 2".

### Approve the edit
12. The cue is covered, and Ada's screen proposes the edit with the fewest joins:

    | Bars | Use | Then |
    |-|-|-|
    | 1–8 | Take 1 | Join before bar 9 |
    | 9–16 | Take 2 | Join before bar 17 |
    | 17–32 | Take 1 | End |

13. As Ada, press "Approve this edit". It's now on the film's "Edit sheet", which can be printed for whoever assembles the music.

Where there's a choice, she can first **pick** another clean take for a piece, or move a join, which makes the edit her own **version**.

An approval **lapses** if its edit stops being good. To see that, as Eli press "Correct" beside take 2, press bar 10 and save. The screen says that the approval lapsed "when bar 10 of take 2 was marked as spoiled", and the call is "Take 3, bars 7–17".

NOTES.md has the full rules.

## What's proved, and what's only tested
Stet's prover shows that a proved statement holds for every input. A tested one has held on the examples that were tried.

### Edits and calls
These are proved for any cue and any takes. share/edit_rules.stet defines their terms.
- The proposed edit has every bar once, from a take that's clean there. It changes takes only at join points, and each piece has its run-up and ring-out.
- No edit has fewer joins, and one is found whenever one exists.
- The gaps are just the bars that no take could supply, and the orchestra is called for just those, with their run-ups and ring-outs. A clean take of a call's bars covers every gap that it's for.
- The coverage that's worked out for drawing gives each bar's true state.

Which of two equally good takes is proposed is only tested.

### Cues and takes
These are proved of the server.
- Only an engineer logs or corrects a take. A valid one from an up-to-date form is accepted while the log has room, and is saved as it was sent. No other take changes, and none is ever erased or renumbered.
- Only the arranger adds, changes or deletes a cue. A valid cue is accepted while the film has room, and is saved as she sent it.
- A list of bars, such as "5, 9-12", is read as just the bars that it names, and anything else is refused. A list that the app writes reads back the same.
- The screens are sent what's saved, with the edit, gaps and calls above. The cue that's up next still needs recording, and there's one whenever any does.

These are only tested.
- The running order, and which unfinished cue is up next, are compared with a plain model. Which cue was played last goes by the server's clock.
- Spaces and dashes in a list of bars are tidied as a typist would expect. The claims tidy them in the same steps as the code, so they couldn't catch a slip there.
- The totals are right, and the longest list and note fit back in their form.
- A cue that was saved before there were run-ups opens with no run-up, ring-out or silences.

### Approvals
These are proved of the server.
- Approving succeeds just when the arranger sends an edit with the fewest joins, from an up-to-date screen. The saved edit is the one that she sent. Giving or withdrawing an approval changes nothing else.
- An approved edit is always good, and nobody but the arranger can end its approval while it is.
- Once the edit stops being good, it's saved as lapsed, with the time and a true cause. The lapse stays until she approves again.
- The edit sheet is sent just the approvals that stand, for cues that haven't been cut from the film. It and the list of cues are told exactly when one of those could have fewer joins.

Which of several lost bars a lapse names is only tested.

### The arranger's choices
These are proved of the functions that the page calls.
- The takes that she can pick are just the usable ones. In a good edit, a join's places are just those that keep it good.
- A pick changes only that piece's take, and a move changes only the bars of the two pieces beside that join.
- Her version is the edit on offer whenever the proposal has the same number of joins.
- Her list of warnings has one about her version just when that's no longer good. It has one that rules out approving just when the edit on offer isn't good.

That her controls use those functions is only tested. So is that her choices stay in her tab, that nobody else sees them, and that no reload or Back makes one for her.

### The engineer's form
Two things are only tested, on random sessions. His entries come back or are quoted after a reload, a link, Back or Forward. And if the bars on his form change under him, his next press is stopped once, since the orchestra may have played either. All that's proved is that his tab's list of earlier bars gains those that are found to have been replaced, and loses none meanwhile.

It's the tab that remembers the earlier bars. **A new tab can't know them, so its first press isn't stopped.** Nor can a tab after he has signed out, or if the bars changed and changed back while it wasn't showing the cue.

### Crews, accounts and privacy
These are proved of the server.
- A film's arranger is whoever started it, and only she changes it, invites people or removes others. A film that has cues is never deleted.
- Everyone else joined its crew by using up an invitation to their address, which only she or the invitee can end. She can't flood an address with invitations. Leaving or being removed takes a person off the crew.
- Someone who isn't on a film's crew gets the same refusal to each request about it, whether or not the film exists. Answering an invitation has its own refusal, which is the same for anyone who wasn't invited.
- A request to sign up always fails. The compiler also checks that nothing signs anyone up, and that only staff's invitation and the admin's settings add an account.

These are only tested, or checked as the server runs.
- Nothing about a film leaks some other way, such as through a reply about a film of one's own. The compiler checks that only src/access.stet and the store's rules can open a film's title, cues and takes, but any code can read who is on a crew or invited to it. Not every route is tried in every way, and `stet test` lists those gaps.
- A valid invitation can be made, a person's address is looked up and her invitations are counted correctly, and each of one's films and invitations is listed.
- Nobody gets an account some other way, and a refusal mails nothing.
- That a new account's address could be invited to a crew is checked as it's added. That only staff set someone else's name is checked on each save.

### Where the proofs stop
- None covers what the page draws or sends, or when it stops a press. Tests read back its figures, tables, drawings and warnings, and check that they fit.
- Old screens, people acting at once, lost replies, crashes and restarts are only tested. So is that a request stays within its memory, however large the film is.
- The server's proofs start at a request's arguments and end at its result. They take Stet's store, accounts and requests on trust, including that `calls.Edit` gives what was typed.
- They're about calls that return. Approving and withdrawing are also proved not to panic. So are logging and correcting, except in naming a lapse's cause and in writing a saved take back into its form.
- That a valid request isn't refused supposes that the film's rows can be opened. `State.invariants` keeps that so for each change, and checks it when a new release starts.
- A new kind of request is under the rules about changes at once, but under the proof about outsiders only when it's added to src/privacy.stet.

## Accounts
Nobody can create their own account. Staff invite each person at /people, who then chooses a password by a mailed link. Forgotten passwords go by mail too. Staff can also disable members. Admins can do the same, give site roles, and demote or disable each other. Neither role shows anyone a film, and an invitation to a crew makes no account.

A new account's address can't have accents or any other character outside ASCII, as in zoé@example.com, or a few symbols such as % and /, since it couldn't be invited to a crew. Staff are told so at the address's field. An ADMIN_EMAIL like that adds nobody: an empty server won't start, and any other logs a warning. An older account with such an address still works and can be sent its link again, but can't be invited to a crew.

If a server has data but no admin, start it again with ADMIN_EMAIL and ADMIN_PASSWORD, as in step 1. **Use an address that has no account there,** since these settings never promote one that exists. Everyone keeps their account and their films.

## Putting it online
Stet's pages are experimental, and `stet doc KNOWN.pages` lists their known bugs.

For a hosting service, run `stet release --verify --target x86_64-linux-gnu` and then `stet deploy docker`, which adds a Dockerfile and out/backup. Ship everything in out/, and give it these settings. `stet doc DEPLOY BACKUPS` has the rest.
- HOST=0.0.0.0 serves other machines, and PORT is 8080 by default. HOSTS lists the names that people call it by, separated by commas, such as notes.example.com or a router's nas.lan or nas.fritz.box. The server refuses any other, apart from an address or a local name such as localhost.
- STET_BEHIND_PROXY=https says that a proxy in front of it handles TLS. With no proxy, as on a local network, set it to `none`. Passwords and cookies then travel unencrypted.
- DATA is the folder that it saves in, which has to be on a disk that lasts. After the first start, set DATA_THERE=1, so that it won't start empty if that disk is missing. Back it up with `out/backup --from FOLDER --to NEW_FOLDER`, and never with cp.
- ADMIN_EMAIL and ADMIN_PASSWORD add an admin. Use an address that's yours, since its mail can reset the password. If no admin can sign in, a new address adds another.
- SMTP is the mail relay's HOST:PORT, and SMTP_LOGIN is user:password@HOST if it needs a login. MAIL_FROM is the sender's address, and SITE_URL is where a mail's links lead.

## Working on it
The tests and `stet run --watch` need Node 22.15 or later, and the page's tests need Chromium. AGENTS.md has the habits to keep.

    stet run --watch               # serves it at http://127.0.0.1:8081, with the admin's settings from step 1
    stet prove                     # proves the claims
    stet test --scripts            # runs the tests
    slow/largest_film.py           # after stet build, tries the largest film, in 10 to 20 minutes

- share/ has the music, which both sides use. Start with music.stet, edits.stet, coverage.stet and pickups.stet.
- src/ is the server. state.stet has the saved data and its rules, access.stet says who may do what, cue.stet gives and lapses an approval, and up_next.stet says which cue the orchestra is called to. Most of the tests are there too.
- site/src/ is the page, which starts in app.stet. next_call.stet works out a cue's next take, form_memory.stet says when the engineer's press is stopped, and choices.stet has the arranger's choices.

The page uses Stet's look, data_table, sortable, dialog, toasts, tooltips, relative_time, avatar and icons. It leaves these parts:
- tabs, since a film's sections are links with their own addresses.
- range_slider and combobox's MultiSelect, since an engineer needs an exact bar out of hundreds. Bars are typed, or pressed in a grid.
- combobox for a piece's take and a join's place, since a plain select suits a short list in a table's cell.
- zoomable, since it would enlarge the lanes' names and heights too. The timeline fits the whole cue, and gives exact bars in tooltips and in a list below it.
- data_table for the list of cues, since its rows can't be dragged.
