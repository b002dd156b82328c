# Reviews
Both bugs below have since been fixed, by "Keep the engineer's marks and the arranger's choices". That also settled the points about stopping the engineer's press, the next take's typing, and her version going without a word.

## 2027-01-09, after "Let the arranger move a join" (476f762)

### Bug: the browser's Back moves a join or picks a take by itself, and can lose her version
Seen on the built server in Chromium. The first example also shows in a scene, with `desk.back()`. Both cues have 32 bars, a run-up of 2 and a ring-out of 1, and every take is bars 1–32.

**With a join.** Joins are permitted at 5, 9, 13, 17, 21, 25 and 29. Take 1 has bar 14 spoiled, and take 2 has bars 2 and 26.
1. The arranger moves the first join from 13 to 5. Her version is 1–4 from take 1, 5–24 from take 2 and 25–32 from take 1.
2. She follows the link to the film. The engineer logs take 3, with bar 2 spoiled.
3. She presses the browser's Back.
   - **Right:** the proposal, 1–12 from take 1 and 13–32 from take 3. It has another number of joins than her version, and the ticket says "Otherwise she's offered the proposal".
   - **Seen:** 1–4 from take 1 and **5–32 from take 3**, with "Back to the proposal" and no notice. She never chose that edit, and one press of Approve saves it.
4. If she doesn't approve, the engineer also marks bar 26 of take 3, so the proposal has two joins again.
   - **Right:** her version from step 1, since "later takes don't alter it", and it's "offered whenever the proposal has the same number of joins".
   - **Seen:** 1–4 from take 1, **5–24 from take 3** and 25–32 from take 1, also after a reload. Her own version is gone, and she isn't told.

It also happens if the proposal gains a join while she's away.

**With a pick.** Joins are permitted at 9, 17 and 25. Takes 1 and 2 have bar 28 spoiled, and take 3 has bar 4. She picks take 1 for bars 1–24, and follows the link to the film. The engineer also marks bar 20 of takes 1 and 2. She presses Back.
- **Right:** the proposal, 1–16 from take 2 and 17–32 from take 3. NOTES.md keeps a pick for "a piece of just those bars".
- **Seen:** **1–16 from take 1**, with no notice, and one press of Approve saves that.

In both examples she gets the right answer if she returns by the cue's link in place of Back.

### For the owner to decide
I saw each of these. NOTES.md allows the first four, but they could hurt someone.
- **An engineer's own correction changes the bars on his form, and his next press isn't stopped.** Take 1 is bars 1–32 with bar 12 spoiled, and the orchestra is called for 7–17. Before he logs that, he also marks bar 3 of take 1. One press logs take 2 as bars 1–17, all clean, and the proposal uses its bars 1–6, which weren't played.
- **Her version can go off the screen without a word.** If one mark both spoils it and changes the proposal's number of joins, she's offered the proposal, and isn't told that her version is no longer good.
- **After a lapse, the edit that she approved is shown nowhere but in the tab where she made it.** In another tab she's offered the proposal, even once the mark has been taken off, and has to remember her joins.
- **A film is stuck once its arranger's account is disabled.** Takes can still be logged, but nobody can approve, invite or remove anyone, not even an admin.
- **Her own change to a cue doesn't stop her next Approve,** even if it changes the proposal, as removing join point 25 does. That seems fair, but NOTES.md says that any change stops it.

### What else I tried, and found no bug in
- About 1,400 random steps in Chromium against a model of her table, timeline, warning and button: moves, picks, takes, corrections, changes to the cue, approvals, reloads, links and Back. They didn't hit the bug above.
- Approve after the proposal changed along with a lapse, a move or a new title. The engineer signing in on her tab, a closed tab, and a phone's width.
- Approving as a stranger, an admin, an engineer and a visitor, and sending malformed edits. Eight requests for one take at once, Approve racing a spoiled bar, a killed server, and logging through an outage.
- Odd lists of bars and odd slates. Printing a sheet of 18 cues, with up to 110 pieces in one.
- A cue of 999 bars, 200 takes and 998 joins. The server approved it in under 0.1 s, and her screen took about 10 s to open on a busy machine.

I didn't run slow/largest_film.py or set the server's clock back. A script that tries the selects has to use real input: with synthetic `change` events, a reload can bring back an old choice, which a user wouldn't see.

## 2027-01-09, a second look at the same code (0734174)
This looked where the review above didn't: the engineer's forms, the running order, the largest film and the saved data. That review's bug is still open.

In each example the cue has 32 bars, joins permitted at 9, 17 and 25, a run-up of 2 and a ring-out of 1. Take 1 is bars 1–32 with bar 12 spoiled, so the orchestra is called for take 2, bars 7–17.

### Bug: a reload or Back loses the spoiled bars that were pressed in the grid, without a word
Seen on the built server in Chromium, and in a scene with `booth.click("Bar 10")` and then `booth.reload()` or `booth.back()`.

1. The engineer presses bar 10 in the grid of his form. "Spoiled bars" shows 10.
2. He reloads, or follows the link to the film and presses Back. Nobody has changed anything.
   - **Right:** "Spoiled bars" still has 10, as it does if he types the 10. At the least, he's told that it's gone. NOTES.md has his typing come back unless "the take or its bars have changed", and the form itself says "Press a bar that went wrong".
   - **Seen:** the form has take 2, bars 7–17, with **no spoiled bars and no notice**.
3. He presses "Log take 2". It's saved as all clean, and the cue is "Covered". The arranger is offered 9–16 from take 2, **with the spoiled bar in it**.

One press in the grid also keeps what he typed from coming back, though the take and its bars are the same:
- He presses bar 10, types the note "Horn", and reloads or goes Back. The form has neither. A notice says "This page has changed" and quotes only “Horn”, so he can retype all that it lists and still lose the mark.
- He types 12 in "To bar", presses "Spoil them all", and reloads or goes Back. The form has 7–17, all clean, and the notice quotes only “12”.

### For the owner to decide
I saw each of these.
- **After a reload or Back, the engineer isn't stopped though someone else has changed the bars to play.** While 7–17 is being played, the arranger leaves only join point 25. He reloads, or comes Back from the film's screen, and one press logs take 2 as 1–25, all clean. The form does show those bars, but NOTES.md promises the stop with no exception.
- **Once he has logged a take, a reload doesn't put the next one's typing back.** It's only quoted, since the take has changed "since the form appeared". NOTES.md allows that, but it's the usual case in a session.
- **A take that's logged on the wrong cue takes the orchestra there, even once it's marked as wholly spoiled.** The studio display stays on the wrong cue until the next take is logged, or the arranger moves a cue.
- **If the server's clock is set back, the orchestra can be called to the wrong cue.** In a scene, a take of 1M3 was logged, the clock went back an hour, and a take of 1M2 was logged. Both were unfinished, and 1M3 stayed up next. README.md names this gap.

### What else I tried, and found no bug in
- Double clicks, double taps and a held Enter on "Log take". Pressing it again after a minute of lost replies, from a hidden tab, and after signing in again. Odd numbers in "From bar".
- Two engineers correcting one take, an approval that comes while he's correcting, and a take that comes while she's deleting its cue.
- A reload, a link and Back after "Back to the proposal", after a move with a pick, and between two cues. A join's list that's open as the proposal changes.
- Moving cues by mouse and keyboard, also while a take or a cue arrives. Ten tabs on plain http at a local name. Open screens of someone who is removed, invited back or disabled.
- slow/largest_film.py, which passed in 16 minutes. With 300 cues of 200 nearly clean takes each, the list of cues took under 0.5 s. Printing an edit of 300 pieces.
- A second server on the same data, data reached through a link, and a journal that's missing or cut short. The server refuses a damaged one, and starts with a warning if the cut looks like a crash's.

`stet release` passed. I couldn't try `--verify`, `stet deploy docker` or out/backup, since this toolchain lacks their tools.
