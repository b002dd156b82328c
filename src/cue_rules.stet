// The tests behind the rules in `State.rules` about cues. Each is given one cue as it was and as it
// is now, and the part that the person who changed it has on its film.
import ../share/edits
import ../share/music { Take }
import ./cue { Cue }
import ./state { Part }

pub fn only_arranger_writes(was: Cue?, now: Cue?, part: Part?) -> Bool {
  (some(earlier), some(later)) = (was, now) else return part == :arranger
  part == :arranger
    or (earlier.slate == later.slate
      and earlier.title == later.title
      and earlier.score == later.score
      and earlier.is_cut == later.is_cut)
}

pub fn only_engineer_records(was: Cue?, now: Cue?, part: Part?) -> Bool {
  later = now else return true
  earlier = was else return later.takes.is_empty()
  part == :engineer or earlier.takes == later.takes
}

// A correction can change anything about a take but when it was logged, so that identifies it.
pub fn keeps_log(was: Cue?, now: Cue?) -> Bool {
  earlier = was else return true
  later = now else return earlier.takes.is_empty()
  if later.takes.size < earlier.takes.size { return false }
  for index, recording in earlier.takes {
    if later.takes[index].logged_at != recording.logged_at { return false }
  }

  true
}

// Logging a take leaves the earlier ones alone, and a correction is to just one.
pub fn touches_one_take(was: Cue?, now: Cue?) -> Bool {
  (some(earlier), some(later)) = (was, now) else return true
  differ_in_one_place(earlier.takes, later.takes)
}

fn differ_in_one_place(earlier: [Take], later: [Take]) -> Bool {
  claim result == (earlier.size <= later.size <= earlier.size + 1 and every i in 0..earlier.size {
    if later[i] != earlier[i] {
      later.size == earlier.size and every j in i + 1..earlier.size { later[j] == earlier[j] }
    }
  })

  if not (earlier.size <= later.size <= earlier.size + 1) { return false }
  var changed: Int? = none
  for index, recording in earlier {
    invariant if changed is some(at) { 0 <= at < index and later[at] != earlier[at] and later.size == earlier.size }
    invariant every i in 0..index { later[i] == earlier[i] or changed == i }

    if later[index] == recording { continue }
    if later.size > earlier.size or changed is not none { return false }
    changed = index
  }

  true
}

// This also keeps a lapsed approval from coming back without her.
pub fn only_arranger_approves(was: Cue?, now: Cue?, part: Part?) -> Bool {
  later = now else return true
  :given(pieces, _) = later.approval else return true
  if was is some(earlier) and earlier.approval == later.approval { return true }
  part == :arranger and edits.best_edit(later.score, later.takes)?.size == pieces.size
}

pub fn good_approval_stands(was: Cue?, now: Cue?, part: Part?) -> Bool {
  (some(earlier), some(later)) = (was, now) else return true
  :given(pieces, _) = earlier.approval else return true
  part == :arranger
    or later.approval == earlier.approval
    or not edits.holds(later.score, later.takes, pieces)
}

pub fn approval_holds(now: Cue?) -> Bool {
  later = now else return true
  :given(pieces, _) = later.approval else return true
  edits.holds(later.score, later.takes, pieces)
}
