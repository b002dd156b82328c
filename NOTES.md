# Notes

## Open questions
The brief leaves these open. Each says what the app does until the owner decides otherwise.

- **A later take allows fewer joins than the approved edit has. Does the approval lapse?** No. The arranger has heard and accepted that edit, so it stands, and she is offered the shorter one beside it.
- **Which bars are an edit's own?** Those of the takes that it uses, where it uses them. Spoiling bar 12 of take 3 leaves the approval alone if the edit has bar 12 from take 5.
- **Do two takes have to overlap at a join?** No. A join falls on a barline: one take has to be clean up to it, and the next from it.
- **What if a film's arranger leaves?** Nobody takes over. The crew can still read the log and add takes, but nothing more can be approved.

## Rules that always hold

### Who may see and do what
Anyone can create an account. A person has at most one part on each film, and it can differ from film to film.

| On a film | May |
|-|-|
| The arranger, who started it | Rename it, invite and remove its crew, list its cues with their lengths and join points, put them in order, and approve an edit or withdraw her approval |
| An engineer | Log takes, and correct them later |
| A listener, such as the conductor | Only look |
| Anyone else, even the site's staff and admins | Nothing. They aren't shown that it exists |

- Nobody is put on a crew unless the arranger invited their address and they accepted.
- Someone who leaves a crew, or is removed, sees no more of the film.

### Takes
- Only an engineer logs or corrects a take.
- A take stays within its cue, and only bars that were played can be spoiled.
- A logged take is never erased, and never changes its number.

### Edits
- An edit covers every bar of the cue once, with a take that is clean there.
- An edit changes takes only where the arranger permits a join.
- No edit has fewer joins than the one that is proposed, or than one that is being approved.
- The orchestra is never asked for bars that an edit could already use, and is never told that a cue is covered while no edit can be made.

### Approval
- Only the film's arranger approves an edit, and it's exactly the edit that she was looking at.
- An approved edit never has a spoiled bar. Her approval lapses as soon as the engineer marks one.
- An approval that has lapsed never comes back by itself, even if the mark is taken off.
- Nothing that an engineer does ends an approval while its edit is still good.
