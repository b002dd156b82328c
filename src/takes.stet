// The engineer's log of takes.
import calls { Edit, Seen }
import server/backend { Tx, User }
import ../share/take_entry { TakeEntry }
import ./access
import ./state { State }

const max_takes = 200

// `number` is the one on the engineer's form, which is also how the recording is labeled. If it's
// no longer the next, this refuses, so that two engineers don't log one take twice.
export mutation log(
  user: User,
  edit db: State,
  edit tx: Tx,
  film_id: Text,
  cue_id: Text,
  number: Seen<Int>,
  entry: TakeEntry,
) {
  var saved = access.cue(db, access.permit(db, user, film_id, :record), cue_id)
  if saved.takes.size >= max_takes {
    fail calls.invalid("A cue can have up to {max_takes} takes.")
  }

  next = saved.takes.size + 1
  number.check_unchanged(
    next,
    "The log has moved on, and the next take is {next}. Check that yours isn't in it already.",
  )

  saved.takes.push(entry.read(saved.score, tx.now))
  db.save_cue(film_id, cue_id, saved, tx.now)
}

// This is how bars are marked as spoiled after a playback, and how a slip is put right.
export mutation correct(
  user: User,
  edit db: State,
  edit tx: Tx,
  film_id: Text,
  cue_id: Text,
  number: Int,
  change: Edit<TakeEntry>,
) -> TakeEntry {
  var saved = access.cue(db, access.permit(db, user, film_id, :record), cue_id)
  if not (1 <= number <= saved.takes.size) { fail calls.not_found("There's no such take.") }

  logged = saved.takes[number - 1]
  corrected = change.over(take_entry.entry_of(logged)).read(saved.score, logged.logged_at)
  saved.takes[number - 1] = corrected
  db.save_cue(film_id, cue_id, saved, tx.now)
  take_entry.entry_of(corrected)
}
