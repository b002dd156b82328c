// Works out what the orchestra is called to play, which is each gap with its run-up and ring-out.
import ./coverage
import ./edit_rules { is_covered, is_usable, must_be_played }
import ./music { Piece, Score, Stretch, Take }

// Returns the bars of each call, in order. Those that would overlap or touch are one call.
pub fn calls_for(score: Score, gaps: [Stretch]) -> List<Stretch> {
  proved require are_apart(gaps)
  claim are_apart(result)
  claim every bar: Int {
    (any call in result { call.has(bar) }) == any gap in gaps { must_be_played(score, gap, bar) }
  }

  var found = List<Stretch>()
  for done, gap in gaps {
    invariant if done == 0 {
      found.is_empty()
    } else {
      found.last() is some(call)
        and call.first <= score.run_up_start(gaps[done - 1].first)
        and call.last == score.ring_out_end(gaps[done - 1].last)
    }

    invariant every bar: Int {
      (any call in found { call.has(bar) })
        == any i in 0..done { must_be_played(score, gaps[i], bar) }
    }

    bars = score.with_margins(gap)
    if found.last() is some(previous) and bars.first <= previous.last + 1 {
      found[found.size - 1] = Stretch { first: previous.first, last: bars.last }
    } else {
      found.push(bars)
    }
  }

  found
}

// The stretches are in order, and don't touch.
spec fn are_apart(stretches: [Stretch]) -> Bool {
  every i in 1..stretches.size { stretches[i - 1].last + 1 < stretches[i].first }
}

// Returns the gaps that a call is for.
pub fn gaps_in(call: Stretch, gaps: [Stretch]) -> List<Stretch> {
  claim every gap in gaps { result.has(gap) == (call.first <= gap.first <= call.last) }

  gaps.filter(gap => call.has(gap.first))
}

// The harm that a call is there to prevent: the orchestra plays just what it was asked to, cleanly,
// and has to play it again.
pub proof fn a_clean_call_covers_its_gaps(
  score: Score,
  before: [Take],
  after: [Take],
  call: Stretch,
  gap: Stretch,
  bar: Int,
) {
  spec gaps = coverage.gaps(score, before)

  require calls_for(score, gaps).has(call) and gaps_in(call, gaps).has(gap) and gap.has(bar)
  require after.last() is some(recording)
    and recording.played == call
    and recording.spoiled.size == 0

  claim is_covered(score, after, bar)

  stays_in_call(score, gaps, call, gap)
  prove is_usable(score, after, Piece { take_number: after.size, bars: gap })
}

// A gap's run-up and ring-out are in its own call, since the bars on either side of a call aren't
// called at all.
proof fn stays_in_call(score: Score, gaps: [Stretch], call: Stretch, gap: Stretch) {
  require are_apart(gaps)
    and calls_for(score, gaps).has(call)
    and gaps.has(gap)
    and call.has(gap.first)
  claim every bar: Int {
    if must_be_played(score, gap, bar) { call.has(bar) }
  }

  spec calls = calls_for(score, gaps)
  prove every i in 0..calls.size {
    every j in i + 1..calls.size { calls[i].last + 1 < calls[j].first }
  }

  prove not must_be_played(score, gap, call.first - 1)
  prove not must_be_played(score, gap, call.last + 1)
}
