# Notes

## Open questions
None.

## Rules that always hold

### Who may see and do what
A person has at most one part on each film, and it can differ from film to film.

| On a film | May |
|-|-|
| The arranger, who started it | Rename it, invite and remove its crew, list its cues with their lengths, join points, run-ups, ring-outs and silences, put them in order, and approve an edit or withdraw her approval |
| An engineer | Log takes, and correct them later |
| A listener, such as the conductor | Only look |
| Someone who is invited | See its title and its arranger's name, and accept or decline |
| Anyone else, even the site's staff and admins | Nothing. They aren't shown that it exists |

- Nobody gets an account unless staff invited them, or the server's settings name them as its admin.
- No new account is made for an address that couldn't be invited to a crew, not even an admin's. Such an account that already exists works as before, and can be sent its link again.
- Nobody is put on a crew unless the arranger invited their address and they accepted.
- Someone who leaves a crew, or is removed, sees no more of the film.

### Takes
- Only an engineer logs or corrects a take.
- A take stays within its cue, and only bars that were played can be spoiled.
- A take is saved with just the bars, marks and note that the engineer sent. Logging or correcting one changes no other.
- A logged take is never erased, and never changes its number. Its film and that film's arranger stay too.

### The engineer's form for logging
- No reload or Back takes anything off it without telling him. It has all that he typed or pressed, if the take and the bars to play are the same as at his last entry. Otherwise a notice quotes each field that he changed.
- What he has logged never comes back.
- If the bars on it have changed under him, one press never logs a take. Whenever the bars that it starts with change, other than by his logging a take from it, his next press is stopped once, and he's told which bars it had before. That holds whoever changed them, and after a reload, a link or Back in that tab.

### The running order
A cue is unfinished if it has bars to record and isn't cut. The orchestra stays on the cue that it last played, while that's unfinished, through every move but these two:
- The arranger moves that cue itself to a later place.
- She moves another unfinished cue, which wasn't the first unfinished one, so that it is.

Those two count even while the cue that it last played is covered or cut. So if that needs recording again later, it waits its turn in the running order.

### Run-up and ring-out
- A cue's run-up and ring-out are each from 0 to 8 bars, and each of its silences is one of its join points.
- A stretch's run-up is that many bars just before it, and its ring-out that many just after. Neither reaches past the cue's ends or across a silence.

### Edits
- An edit covers every bar of the cue once, with a take that is clean there.
- An edit changes takes only where the arranger permits a join.
- Each piece's take played its whole run-up and ring-out, and is clean in the last bar of that run-up, which rings over the join. The rest of them may be spoiled.
- No edit has fewer joins than the one that is proposed, or than one that is being approved.
- A cue is covered exactly when it has an edit.

### Moving a join
- Only the arranger moves a join, in the proposed edit or in a shorter one that's offered beside her approval. Everyone else sees the proposal, with no choices.
- A join moves, or a take is picked, only when the arranger does it. After any reload, link, Back or Forward, she has just the edit and the version that she'd have had by staying on the screen.
- A join's places are the join points at which its two takes are clean in the bars that they'd then supply, and have that join's ring-out and run-up. Each piece keeps at least a bar.
- Moving a join changes only the bars of the two pieces beside it, and never a take, another join or the number of joins. Picking a take moves no join.
- Once she has moved a join, the whole edit is her version, and later takes don't alter it. It's offered whenever the proposal has the same number of joins, and otherwise the proposal is.
- If her version stops being good, she's told, and can't approve it until she has put it right. If she's offered the proposal in its place, she's told beside that, and can still approve the proposal.
- Nothing that she moves is saved, or seen by anyone else, until she approves it. From then on it's an approved edit like any other.

### The call
- The orchestra is called for the first gap with its run-up and ring-out. Where those bars overlap or touch the next gap's, they're one call, and so on.
- It's asked for bars that an edit could already use only as run-up or ring-out.
- A clean take of just the bars that are called covers every gap that the call was for.

### Approval
- Only the film's arranger approves an edit, and it's exactly the edit that she was looking at.
- An approved edit always keeps the rules for edits, apart from having the fewest joins. Her approval lapses as soon as a correction, or her own change to the cue, breaks one.
- An approval is given or withdrawn only when she asks for that, and never along with another change.
- An approval that has lapsed never comes back by itself, even if the mark is taken off.
- A lapse says when it happened, and names a take and a bar that a correction cost the edit. If her own change ended it, it says that the cue was changed, and blames no take. It stays until she approves again, and can't be withdrawn.
- Nothing that an engineer does, and no change to the cue, ends an approval while its edit is still good.
- An approved cue that isn't cut says that fewer joins are possible exactly when they are, and that never changes its approval.

## Other rules that a user would notice
- A join point is named by the bar that follows it. Listing bar 1 is ignored.
- A silence is named in the same way. One that isn't a join point is refused at the field for silences, even if it's bar 1, or if it's the join point that she has just removed.
- The form for a new cue starts with a run-up of 2 and a ring-out of 1. A cue that was saved before there were any has 0, 0 and no silences.
- A join falls on a barline. Two takes needn't overlap at a silence, or in a cue with no run-up or ring-out.
- A bar counts as covered only if one take could supply a piece from the join point before it to the one after it. Other clean bars are drawn as "Clean, but can't be joined", and are asked for again.
- A gap is a run of bars that aren't covered, and "Bars to record" counts only those. Two gaps' bars are one call even if they only touch across a silence.
- The screens give the bars to play, and beneath them, if different, every gap that they're for. The studio display names only the first four gaps, and counts the rest. Later calls are named by their bars to play. No range in those lists is split across lines. The engineer's form starts with the bars to play.
- Whenever the orchestra isn't staying on the cue that it last played, it's called to the first unfinished cue in the running order, where new cues go last. The next take that's logged puts it on that take's cue.
- The proposed edit stays in each take for as long as it can, and prefers the latest of equally long ones.
- If the proposed edit changes or goes while the arranger has its screen open, her next press of Approve is stopped once, even if she's looking at her own version.
- Unless her version is on offer, a take that the arranger picks stays picked whenever the proposed edit has a piece of just those bars. Her picks and her version are kept only in her browser's tab, even after she approves, and go when she closes that or signs out. Anywhere else, even after a lapse, she's offered the proposal again.
- A join's places are listed in order, with silences marked. Where there's no other place, it's plain text. Otherwise, if it's at a place that's no longer good, that comes first, with a ✕. A run-up, ring-out or join point that's lost at another join doesn't hold it back, so she can put them right one at a time.
- She has one version of a cue. While the proposal has another number of joins, picking a take leaves that version alone, and moving a join replaces it.
- Her version stays hers even if she moves the join back. If the cue's length changes, it's no longer good, and she has to go back to the proposal.
- "Back to the proposal" shows whenever the edit on offer differs from the proposal, and drops all her moves and picks for that cue.
- "Drop my version" shows while the proposal is offered in place of a version that's no longer good. It leaves her picks, and so the edit on offer.
- An edit's own bars are those of the takes that it uses, where it uses them. Spoiling bar 12 of take 3 leaves the approval alone if the edit has bar 12 from take 5, unless it joins to take 3 at bar 13 with a run-up.
- If a correction costs the edit several bars, the lapse names the earliest of the first piece that has lost any. The engineer is warned before he saves such a correction. While a cue is approved, her form says which changes would end that.
- An approval also lapses if the cue's length changes, or if a join that it uses is no longer permitted.
- An approval stands when an edit with fewer joins becomes possible, since she has heard the one that she approved. The cue's screen offers her the shorter one, its row on the film's screen says "Fewer joins possible", and its entry on the edit sheet says how many joins the shortest has. The sheet still lists the approved edit, and the cue still counts as approved. A cut cue has neither notice.
- Takes are numbered from 1 in each cue. An engineer whose form has a number that's just been used is stopped, and asked to check the log. A take that was logged by mistake is marked as wholly spoiled.
- Once the engineer has entered something, his form keeps its bars though the call changes. If he goes on entering, all that it has counts as entered for the new call.
- One stop names all the bars that his form has had since his last press, even if they've changed back. A double click, tap or Enter is one press. He's stopped again if a reload or Back then replaces bars that his entries had kept on the form. If he reloads before hearing that his take was logged, the next take's bars stop him as anyone else's change would.
- What he has entered stays on his device, for his account alone, until he logs or discards it, even if he signs out. So does a notice that quotes it. If the take and its bars become the same again, it goes back in the form, which says so. A closed tab's entries come back in that way too, and an open tab's are listed in his others.
- A cue can be deleted only while it has no takes. Otherwise it's marked as cut, which leaves it out of the totals, the edit sheet and what's up next. A film can be deleted only while it has no cues.
- A cue can't be shortened to before the last bar of any take, since the log would no longer match the score. The arranger cuts the old cue and lists a new one.
- No two cues of a film have the same slate, whatever their capitals.
- An invitation to a crew isn't mailed and doesn't expire. It makes no account, waits until staff have made one, and doesn't show the arranger whether the address has one. One arranger can have up to 30 unanswered invitations to one address. To change someone's part, the arranger removes them and invites them again.
- If a film's arranger leaves the studio, nobody takes over. The crew can still read the log and add takes, but nothing more can be approved, and nobody can be removed from it.
- A cue has up to 999 bars and 200 takes, and a film up to 300 cues. There's no quota on what an account stores.
