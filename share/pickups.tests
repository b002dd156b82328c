import ./music { SmallSession, bars, bars_in, played, score_of, with_margins }

fn calls_after(score: Score, spoiled: [Int]) -> List<Stretch> {
  calls_for(score, coverage.gaps(score, [played(1, 32, spoiled)]))
}

test "a call has its gap's run-up and ring-out, up to the cue's ends or a silence" {
  score = with_margins(score_of(32, [9, 17, 25]), 2, 1)
  expect calls_for(score, coverage.gaps(score, [])) == [bars(1, 32)]
  expect calls_after(score, []).is_empty()
  expect calls_after(score, [12]) == [bars(7, 17)]

  // Bar 16 rings over the join at 17, so the bars after that are lost too.
  expect calls_after(score, [16]) == [bars(7, 25)]
  expect calls_after(with_margins(score, 2, 1, [17]), [16]) == [bars(7, 16)]
  expect calls_after(with_margins(score_of(32, [9, 10, 13, 14]), 3, 3, [9, 14]), [11])
    == [bars(9, 13)]
}

test "gaps are one call if their bars to play overlap or touch, and not if a bar is between" {
  score = score_of(32, [5, 9, 13, 17, 21, 25, 29])
  expect calls_after(with_margins(score, 2, 1), [6, 14, 30])
    == [bars(3, 9), bars(11, 17), bars(27, 32)]
  expect calls_after(with_margins(score, 2, 2), [6, 14, 30]) == [bars(3, 18), bars(27, 32)]
  expect calls_after(with_margins(score, 8, 3), [6, 14, 30]) == [bars(1, 19), bars(21, 32)]
  expect calls_after(with_margins(score, 8, 8), [6, 14, 30]) == [bars(1, 32)]
}

test "the bars that are called are those that a plain model asks for" (session: SmallSession) {
  gaps = coverage.gaps(session.score(), session.takes())
  called = calls_for(session.score(), gaps)
  for bar in bars_in(63) {
    is_needed = gaps.any(gap => {
      gap.has(bar)
        or session.run_up_to(gap.first).has(bar)
        or session.ring_out_after(gap.last).has(bar)
    })

    expect called.any(call => call.has(bar)) == is_needed
  }

  expect called.flat_map(call => gaps_in(call, gaps)) == gaps
}
