// The engineer's log of takes.
import calls { Edit }
import server/backend { Tx, User }
import ../share/bar_list_rules { lists }
import ../share/bar_lists
import ../share/edit_rules { is_edit, must_be_clean, must_be_played }
import ../share/music { Piece, Score }
import ../share/take_entry { NextTake, TakeEntry }
import ./access
import ./cue { Cue }
import ./state { State }

const max_takes = 200

// `called` is the take on the engineer's form, whose number is also how the recording is labeled.
// If that's no longer the next, this refuses, so that two engineers don't log one take twice. It's
// the page that stops a press if the bars have changed on the screen. A change that hasn't reached
// the screen does no harm, since the form still has what was played.
export mutation log(
  user: User,
  edit db: State,
  edit tx: Tx,
  film_id: Text,
  cue_id: Text,
  called: NextTake,
  entry: TakeEntry,
) {
  spec earlier = (old db).saved_cue(film_id, cue_id)
  claim succeeds
    == ((old db).part_of(film_id, user.id) == :engineer
      and earlier is some(was)
      and called.number == was.takes.size + 1 <= 200
      and entry.fits(was.score))

  claim if succeeds {
    (earlier, db.saved_cue(film_id, cue_id)) is (some(was), some(now))
      and now.takes.size == called.number
      and now.takes[..was.takes.size] == was.takes
      and entry.describes(now.takes[called.number - 1])
      and now.takes[called.number - 1].logged_at == tx.now
  }

  claim db.differs_only_in_cue(old db, film_id, cue_id)

  // That would take an approval that names a missing take, which `State.invariants` rules out.
  claim never panics except [cue.cause_of_lapse]

  var saved = access.cue(db, access.permit(db, user, film_id, :record), cue_id)
  if saved.takes.size >= max_takes {
    fail calls.invalid("A cue can have up to {max_takes} takes.")
  }

  next = saved.takes.size + 1
  if called.number != next {
    reason: Text =
      "The log has moved on, and the next take is {next}. Check that yours isn't in it already."
    fail calls.invalid(reason).with_code(take_entry.number_was_used)
  }

  saved.takes.push(entry.read(saved.score, tx.now))
  db.save_cue(film_id, cue_id, saved, saved.score, tx.now)
}

// This is how bars are marked as spoiled after a playback, and how a slip is put right.
export mutation correct(
  user: User,
  edit db: State,
  edit tx: Tx,
  film_id: Text,
  cue_id: Text,
  number: Int,
  change: Edit<TakeEntry>,
) -> TakeEntry {
  spec earlier = (old db).saved_cue(film_id, cue_id)
  claim succeeds
    == ((old db).part_of(film_id, user.id) == :engineer
      and earlier is some(was)
      and 1 <= number <= was.takes.size
      and change.over(take_entry.entry_of(was.takes[number - 1])) returns entry
      and entry.fits(was.score))

  claim if succeeds {
    (earlier, db.saved_cue(film_id, cue_id)) is (some(was), some(now))
      and now.takes.size == was.takes.size
      and (every i in 0..was.takes.size { i == number - 1 or now.takes[i] == was.takes[i] })
      and change.over(take_entry.entry_of(was.takes[number - 1])).describes(now.takes[number - 1])
      and result.describes(now.takes[number - 1])
  }

  // Nothing else about the cue changes, but that its approval lapses if the edit is no longer good.
  claim if succeeds {
    (earlier, db.saved_cue(film_id, cue_id)) is (some(was), some(now))
      and identical(now, Cue { ..was, takes: now.takes, approval: now.approval })
      and now.has_reviewed(was.approval, was.score, tx.now)
  }

  // Costing the approved edit a bar that it needs of this take ends the approval there and then.
  claim if succeeds
      and earlier is some(was)
      and was.approval is :given(pieces, _)
      and loses_a_bar(was.score, pieces, number, result) {
    db.saved_cue(film_id, cue_id)?.approval is some(:lapsed(_, _))
  }

  claim db.differs_only_in_cue(old db, film_id, cue_id)

  // That a saved take's marks and note fit back in the form is only tested.
  claim never panics except [cue.cause_of_lapse, take_entry.entry_of, bar_lists.stretches]

  var saved = access.cue(db, access.permit(db, user, film_id, :record), cue_id)
  if not (1 <= number <= saved.takes.size) { fail calls.not_found("There's no such take.") }

  logged = saved.takes[number - 1]
  corrected = change.over(take_entry.entry_of(logged)).read(saved.score, logged.logged_at)
  saved.takes[number - 1] = corrected
  reply = take_entry.entry_of(corrected)
  prove if saved.approval is :given(pieces, _) and loses_a_bar(saved.score, pieces, number, reply) {
    not is_edit(saved.score, saved.takes, pieces)
  }

  spec new_log = saved.takes
  prove earlier is some(was) and new_log.size == was.takes.size
  db.save_cue(film_id, cue_id, saved, saved.score, tx.now)
  prove db.saved_cue(film_id, cue_id) is some(now) and identical(now.takes, new_log)
  reply
}

spec fn loses_a_bar(score: Score, pieces: [Piece], take_number: Int, entry: TakeEntry) -> Bool {
  any piece in pieces {
    piece.take_number == take_number and any bar: Int {
      (must_be_clean(score, piece.bars, bar) and lists(entry.spoiled, bar))
        or (must_be_played(score, piece.bars, bar) and not (entry.first <= bar <= entry.last))
    }
  }
}
