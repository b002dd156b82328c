// The tests behind the rules in `State.rules` about cues. Each is given one cue as it was and as it
// is now, and the part that the person who changed it has on its film.
import ./cue { Cue }
import ./state { Part }

pub fn only_arranger_writes(was: Cue?, now: Cue?, part: Part?) -> Bool {
  (some(earlier), some(later)) = (was, now) else return part == :arranger
  part == :arranger
    or (earlier.slate == later.slate
      and earlier.title == later.title
      and earlier.score == later.score)
}
