// The tests behind the rules in `State.rules` about cues. Each is given one cue as it was and as it
// is now, and the part that the person who changed it has on its film.
import ../share/edits
import ./cue { Cue }
import ./state { Part }

pub fn only_arranger_writes(was: Cue?, now: Cue?, part: Part?) -> Bool {
  (some(earlier), some(later)) = (was, now) else return part == :arranger
  part == :arranger
    or (earlier.slate == later.slate
      and earlier.title == later.title
      and earlier.score == later.score
      and earlier.is_cut == later.is_cut)
}

pub fn only_engineer_records(was: Cue?, now: Cue?, part: Part?) -> Bool {
  later = now else return true
  earlier = was else return later.takes.is_empty()
  part == :engineer or earlier.takes == later.takes
}

// A correction can change anything about a take but when it was logged, so that identifies it.
pub fn keeps_log(was: Cue?, now: Cue?) -> Bool {
  earlier = was else return true
  later = now else return earlier.takes.is_empty()
  if later.takes.size < earlier.takes.size { return false }
  for index, recording in earlier.takes {
    if later.takes[index].logged_at != recording.logged_at { return false }
  }

  true
}

// This also keeps a lapsed approval from coming back without her.
pub fn only_arranger_approves(was: Cue?, now: Cue?, part: Part?) -> Bool {
  later = now else return true
  :given(pieces, _) = later.approval else return true
  if was is some(earlier) and earlier.approval == later.approval { return true }
  part == :arranger and edits.best_edit(later.score, later.takes)?.size == pieces.size
}

pub fn good_approval_stands(was: Cue?, now: Cue?, part: Part?) -> Bool {
  (some(earlier), some(later)) = (was, now) else return true
  :given(pieces, _) = earlier.approval else return true
  part == :arranger
    or later.approval == earlier.approval
    or not edits.holds(later.score, later.takes, pieces)
}

pub fn approval_holds(now: Cue?) -> Bool {
  later = now else return true
  :given(pieces, _) = later.approval else return true
  edits.holds(later.score, later.takes, pieces)
}
