import ./music { SmallSession, bars, played, score_of }
import ./pickups

test "at first the whole cue is to be recorded" {
  expect gaps(score_of(32, [9, 17, 25]), []) == [bars(1, 32)]
}

test "a spoiled bar is played again from the join before it to the join after it" {
  score = score_of(32, [9, 17, 25])
  expect gaps(score, [played(1, 32, [each(9, 12, 16)])]) == [bars(9, 16)]
  expect gaps(score, [played(1, 32, [1, 32])]) == [bars(1, 8), bars(25, 32)]
  expect gaps(score, [played(1, 32, [16, 17])]) == [bars(9, 24)]
}

test "with no join points, one spoiled bar costs the whole cue" {
  expect gaps(score_of(12, []), [played(1, 12, [12])]) == [bars(1, 12)]
}

test "clean bars that can't be joined are stranded, and are asked for again" {
  (score, takes) = (score_of(16, [5, 13]), [played(1, 8), played(8, 15)])
  expect gaps(score, takes) == [bars(5, 16)]
  expect runs(score, takes) == [
    Run { bars: bars(1, 4), cover: :covered },
    Run { bars: bars(5, 15), cover: :stranded },
    Run { bars: bars(16, 16), cover: :missing },
  ]
}

test "playing each proposal cleanly finishes the cue, and no sooner" (session: SmallSession) {
  var takes = session.takes()
  found = gaps(session.score(), takes)
  expect found.is_empty() == (session.fewest_joins() is not none)
  called = pickups.calls_for(session.score(), found)
  for done, call in called {
    expect gaps(session.score(), takes)
      == called[done..].flat_map(later => pickups.gaps_in(later, found))
    takes.push(played(call.first, call.last))
  }

  expect edits.best_edit(session.score(), takes) is not none
}
