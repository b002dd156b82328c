// Works out a cue's next take, for every screen that calls for it and for the engineer's form.
// src/up_next.stet says which cue the orchestra is called to.
import ../../share/music { Bar, Stretch }
import ../../share/pickups
import ../../share/take_entry { NextTake }
import ../../src/cues { ShownCue }
import ../../src/progress { ListedCue }

pub data Call {
  next: NextTake,
  gaps: List<Stretch>,   // Those that the take is for.
  later: List<Stretch>,  // The bars of each call after this one.
}

pub fn of_shown(cue: ShownCue) -> Call {
  first_call(cue.score.bars, cue.takes.size, cue.gaps, cue.calls)
}

pub fn of_listed(cue: ListedCue) -> Call {
  first_call(cue.bars, cue.take_count, cue.gaps, cue.calls)
}

// A covered cue can still have another take, which is of all its bars and is for no gap.
fn first_call(length: Bar, take_count: Int, gaps: [Stretch], calls: [Stretch]) -> Call {
  bars = calls.first() else Stretch { first: 1, last: length }
  Call {
    next: NextTake { number: take_count + 1, bars },
    gaps: pickups.gaps_in(bars, gaps),
    later: if calls.is_empty() { [] } else { calls[1..] },
  }
}
