// The tests behind the rules in `State.rules` about cues. Each is given one cue as it was and as it
// is now, and the part that the person who changed it has on its film.
import ../share/edit_rules { must_be_clean, must_be_played }
import ../share/edits
import ../share/music { Piece, Score, Stretch, Take }
import ./cue { Cause, Cue }
import ./state { Part }

pub fn only_arranger_writes(was: Cue?, now: Cue?, part: Part?) -> Bool {
  (some(earlier), some(later)) = (was, now) else return part == :arranger
  part == :arranger
    or (earlier.slate == later.slate
      and earlier.title == later.title
      and earlier.score == later.score
      and earlier.is_cut == later.is_cut)
}

pub fn only_engineer_records(was: Cue?, now: Cue?, part: Part?) -> Bool {
  later = now else return true
  earlier = was else return later.takes.is_empty()
  part == :engineer or earlier.takes == later.takes
}

// A correction can change anything about a take but when it was logged, so that identifies it.
pub fn keeps_log(was: Cue?, now: Cue?) -> Bool {
  earlier = was else return true
  later = now else return earlier.takes.is_empty()
  if later.takes.size < earlier.takes.size { return false }
  for index, recording in earlier.takes {
    if later.takes[index].logged_at != recording.logged_at { return false }
  }

  true
}

// Logging a take leaves the earlier ones alone, and a correction is to just one.
pub fn touches_one_take(was: Cue?, now: Cue?) -> Bool {
  (some(earlier), some(later)) = (was, now) else return true
  differ_in_one_place(earlier.takes, later.takes)
}

fn differ_in_one_place(earlier: [Take], later: [Take]) -> Bool {
  claim result
    == (earlier.size <= later.size <= earlier.size + 1 and every i in 0..earlier.size {
      if later[i] != earlier[i] {
        later.size == earlier.size and every j in i + 1..earlier.size { later[j] == earlier[j] }
      }
    })

  if not (earlier.size <= later.size <= earlier.size + 1) { return false }
  var changed: Int? = none
  for index, recording in earlier {
    invariant if changed is some(at) {
      0 <= at < index and later[at] != earlier[at] and later.size == earlier.size
    }

    invariant every i in 0..index { later[i] == earlier[i] or changed == i }

    if later[index] == recording { continue }
    if later.size > earlier.size or changed is not none { return false }
    changed = index
  }

  true
}

// This also keeps a lapsed approval from coming back without her.
pub fn only_arranger_approves(was: Cue?, now: Cue?, part: Part?) -> Bool {
  later = now else return true
  :given(pieces, _) = later.approval else return true
  if was is some(earlier) and earlier.approval == later.approval { return true }
  part == :arranger and edits.best_edit(later.score, later.takes)?.size == pieces.size
}

pub fn good_approval_stands(was: Cue?, now: Cue?, part: Part?) -> Bool {
  (some(earlier), some(later)) = (was, now) else return true
  :given(pieces, _) = earlier.approval else return true
  part == :arranger
    or later.approval == earlier.approval
    or not edits.holds(later.score, later.takes, pieces)
}

// So retitling a cue can't approve it, and an engineer's mark can't pass for a withdrawal.
pub fn decision_stands_alone(was: Cue?, now: Cue?, part: Part?) -> Bool {
  later = now else return true
  earlier = was else return later.approval is :not_given
  if later.approval == earlier.approval or later.approval is :lapsed(_, _) { return true }
  part == :arranger and Cue { ..earlier, approval: later.approval } == later
}

pub fn lapse_is_true(was: Cue?, now: Cue?, time: Moment) -> Bool {
  (some(earlier), some(later)) = (was, now) else return true
  :lapsed(cause, at) = later.approval else return true
  if later.approval == earlier.approval { return true }
  :given(pieces, _) = earlier.approval else return false
  at == time
    and not edits.holds(later.score, later.takes, pieces)
    and is_true_cause(cause, earlier.score, later.takes, pieces)
}

// A take is to blame only for a bar that the score already needed of it before the change. The new
// score is to blame only if none of the takes is.
pub fn is_true_cause(cause: Cause, earlier_score: Score, takes: [Take], pieces: [Piece]) -> Bool {
  match cause {
    :spoiled(number, bar) => 1 <= number <= takes.size
      and takes[number - 1].spoiled.has(bar)
      and pieces.any(it => it.take_number == number and needs_clean(earlier_score, it.bars, bar))
    :not_played(number, bar) => 1 <= number <= takes.size
      and not takes[number - 1].played.has(bar)
      and pieces.any(it => it.take_number == number and needs_played(earlier_score, it.bars, bar))
    :new_score => pieces.all(piece => edits.can_supply(earlier_score, takes, piece))
  }
}

fn needs_played(score: Score, stretch: Stretch, bar: Int) -> Bool {
  claim result == must_be_played(score, stretch, bar)

  score.with_margins(stretch).has(bar)
}

fn needs_clean(score: Score, stretch: Stretch, bar: Int) -> Bool {
  claim result == must_be_clean(score, stretch, bar)

  needs_played(score, stretch, bar) and stretch.first - 1 <= bar <= stretch.last
}

pub fn lapse_is_kept(was: Cue?, now: Cue?) -> Bool {
  (some(earlier), some(later)) = (was, now) else return true
  earlier.approval is not :lapsed(_, _)
    or later.approval == earlier.approval
    or later.approval is :given(_, _)
}

pub fn approval_holds(now: Cue?) -> Bool {
  later = now else return true
  :given(pieces, _) = later.approval else return true
  edits.holds(later.score, later.takes, pieces)
}
