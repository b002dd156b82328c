# Notes
README.md explains the terms that these rules use.

## Open questions
None.

## Rules that always hold

### Who may see and do what
A person has at most one part on each film, and it can differ from film to film.

| On a film | May |
|-|-|
| The arranger, who started it | Rename it, invite and remove its crew, list and change its cues, put them in order, choose among their edits, and approve one or withdraw her approval |
| An engineer | Log takes, and correct them later |
| A listener, such as the conductor | Only look |
| Someone who is invited | See its title and its arranger's name, and accept or decline |
| Anyone else, even staff, an admin or someone who was on its crew | Nothing. They aren't shown that it exists |

- Nobody gets an account unless staff invited them, or the server's settings name them as its admin. No new account has an address that couldn't be invited to a crew.
- Nobody is put on a crew unless the arranger invited their address and they accepted.

### Takes
- A take stays within its cue, and only bars that were played can be spoiled.
- A take is saved with just the bars, marks and note that the engineer sent. Logging or correcting one changes no other.
- Takes are numbered from 1 in each cue. A logged take is never erased or renumbered, and its film and that film's arranger stay too.

### Edits
- An edit covers every bar of the cue once, with a take that is clean there, and changes takes only at join points.
- Each piece's take played its whole run-up and ring-out, and is clean in the last bar of that run-up, which rings over the join. The rest of them may be spoiled.
- A run-up and a ring-out are each from 0 to 8 bars, and neither reaches past the cue's ends or across a silence. Each silence is one of the cue's join points.
- No edit has fewer joins than the one that is proposed, or than one that is being approved.
- A bar is covered just if one take could supply a piece from the join point before it to the one after it. So a cue is covered exactly when it has an edit.

### The call
- The orchestra is called for the first gap with its run-up and ring-out, and for no other bars. Where those overlap or touch the next gap's, even across a silence, they're one call, and so on.
- A clean take of just the bars that are called covers every gap that the call was for.

### The running order
A cue is unfinished if it has bars to record and isn't cut. New cues go last in the running order.
- Logging a take puts the orchestra on that cue, where it stays while the cue is unfinished. Otherwise it's called to the first unfinished cue.
- Only two of the arranger's moves take it off its cue. She moves that cue itself to a later place, or she moves another unfinished cue ahead of the first unfinished one.
- Those moves count even while its cue is covered or cut. So if that needs recording again later, it waits its turn.

### The engineer's form for logging
- The form starts with the call's bars. Once he has entered something, it keeps its bars though the call changes. If he goes on entering, all that it has counts as entered for the new call.
- No reload or Back takes anything off it without telling him. It has all that he typed or pressed, if the take and the call's bars are the same as at his last entry. Otherwise a notice quotes each field that he changed.
- Quoted entries go back in the form if the take and its bars become the same again, and the form says so. A closed tab's entries come back in that way too, and an open tab's are listed in his others.
- His entries stay on his device, for his account alone, until he logs or discards them, even if he signs out. What he has logged never comes back.
- If the bars on it have changed under him, one press never logs a take. His next press is stopped once whenever the call's bars change, other than by his logging a take from the form, and whenever a reload or Back replaces bars that his entries had kept on it. That holds whoever changed them, and after a reload, a link or Back in that tab.
- One stop names all the bars that the form has had since his last press, even if they've changed back. A double click, tap or Enter is one press.
- If he reloads before hearing that his take was logged, the next take's bars stop him as anyone else's change would.
- If his form's number has just been used, he's stopped and asked to check the log.

### The arranger's choices
Her choices for a cue are the takes that she has picked, and her one version. She makes them in the proposed edit, or in a shorter one that's offered beside her approval. Everyone else sees the proposal.
- A join moves, or a take is picked, only when she does it. After any reload, link, Back or Forward, she has just the choices that she'd have had by staying on the screen.
- Her choices are kept only in her tab, even after she approves, and go when she closes it or signs out. Nothing of them is saved, or seen anywhere else, but an edit that she approves.
- Picking a take moves no join. Moving a join changes only the bars of the two pieces beside it, and never a take, another join or the number of joins.
- A join's places are the join points at which its two takes are clean in the bars that they'd then supply, and have that join's ring-out and run-up. Each piece keeps at least a bar. What's wrong at another join doesn't count, so she can put them right one at a time.
- The places are listed in order, with silences marked, and a join that has no other is plain text. If it's at a place that's no longer good, that comes first, with a ✕.
- Once she has moved a join, even if she moves it back, the whole edit is her version, and later takes don't alter it. It's offered whenever the proposal has the same number of joins.
- Otherwise she's offered the proposal, with any take that she picked for just the bars of one of its pieces. A pick there leaves her version alone, and a move replaces it.
- If her version stops being good, she's told, and can't approve it until she has put it right. After a change to the cue's length, she has to go back to the proposal.
- If she's offered the proposal in place of a version that's no longer good, she's told beside it, and can still approve it. "Drop my version" then shows, and leaves her picks.
- "Back to the proposal" shows whenever the edit on offer differs from the proposal, and drops all her choices for that cue.

### Approvals and lapses
- The edit that's approved is exactly the one that she was looking at. If the proposal changes or goes while she has its screen open, her next press of Approve is stopped once, even if she's looking at her own version.
- An approval is given or withdrawn only when she asks for that, and never along with another change.
- An approved edit always keeps the rules for edits, apart from having the fewest joins. It lapses as soon as a correction or a change to the cue, such as to its length or its join points, breaks one. Nothing else ends it unless she asks.
- Only the bars that it needs of each take count. So spoiling bar 12 of take 3 is harmless if the edit has bar 12 from take 5, unless it joins to take 3 at bar 13 with a run-up.
- The engineer is warned before he saves a correction that would end an approval. While a cue is approved, her form says which changes would.
- A lapse says when it happened. After a correction it names a take and a bar, which is the earliest that's lost in the first piece that has lost any. After her own change it says that the cue was changed, and blames no take.
- A lapse stays until she approves again, even if the mark is taken off, and can't be withdrawn.
- An approval stands when fewer joins become possible, since she has heard the edit that she approved. Exactly then, the cue's screen offers the shorter edit. Unless the cue is cut, its row on the film's screen says "Fewer joins possible", and the edit sheet says how many the shortest has.

## Other rules that a user would notice
- Listing bar 1 as a join point is ignored. A silence that isn't a join point is refused at the field for silences, even if it's bar 1, or the join point that she has just removed.
- Clean bars that aren't covered are drawn as "Clean, but can't be joined", and are asked for again. "Bars to record" counts only the gaps.
- The screens give the call's bars, and beneath them, if different, every gap that they're for. The studio display names only the first four gaps, and counts the rest. Later calls are named by their bars. No range in those lists is split across lines.
- The proposed edit stays in each take for as long as it can, and prefers the latest of equally long ones.
- A take that was logged by mistake is marked as wholly spoiled.
- A cue can be deleted only while it has no takes. Otherwise it's marked as cut, which leaves it out of the totals, the edit sheet and what's up next. A film can be deleted only while it has no cues.
- A cue can't be shortened to before the last bar of any take, since the log would no longer match the score. The arranger cuts the old cue and lists a new one.
- No two cues of a film have the same slate, whatever their capitals.
- An invitation to a crew isn't mailed and doesn't expire. It waits until staff have made the account, and doesn't show the arranger whether the address has one. One arranger can have up to 30 unanswered invitations to one address. To change someone's part, she removes them and invites them again.
- If a film's arranger leaves the studio, nobody takes over. The crew can still read the log and add takes, but nothing more can be approved, and nobody can be removed from it.
- A cue has up to 999 bars and 200 takes, and a film up to 300 cues. There's no quota on what an account stores.
