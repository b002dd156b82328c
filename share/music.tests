// Short ways to write music in tests.

pub fn score_of(bars: Bar, join_points: [Int]) -> Score {
  Score { bars, join_points: Set.of(join_points) }
}

pub fn with_margins(score: Score, run_up: Margin, ring_out: Margin, silences: [Int] = []) -> Score {
  Score { ..score, run_up, ring_out, silences: Set.of(silences) }
}

pub fn played(first: Bar, last: Bar, spoiled: [Int] = []) -> Take {
  Take { played: bars(first, last), spoiled: Set.of(spoiled), note: "", logged_at: Moment.epoch() }
}

pub fn bars(first: Bar, last: Bar) -> Stretch { Stretch { first, last } }

pub fn piece(take_number: Int, first: Bar, last: Bar) -> Piece {
  Piece { take_number, bars: bars(first, last) }
}

// A session on a six-bar cue, which is short enough for a test to try every edit. Each set of bars
// is drawn as bits. Only those of `silences` that are among the `joins` count.
pub type SixBits = u8 where it < 64

pub data SmallSession {
  joins: SixBits,
  run_up: Margin = 0,
  ring_out: Margin = 0,
  silences: SixBits = 0,
  log: List<SmallTake> = [],
} where log.size <= 4

// It runs from the first of all these bars to the last, and spoils those that aren't `clean`.
pub data SmallTake { clean: SixBits, also_played: SixBits = 0 }

pub fn bars_in(bits: SixBits) -> List<Int> {
  [1, 2, 3, 4, 5, 6].filter(bar => (bits >> (bar - 1)) & 1 == 1)
}

pub fn SmallTake.recording(self) -> Take {
  sounded = bars_in(@clean | @also_played)
  (first, last) = (sounded.first() else 1, sounded.last() else 1)
  played(first, last, bars_in(63 - @clean).filter(bar => first <= bar <= last))
}

pub fn SmallSession.takes(self) -> List<Take> { @log.map(small => small.recording()) }

pub fn SmallSession.score(self) -> Score {
  join_points = bars_in(@joins).filter(bar => bar > 1)
  silences = bars_in(@silences).filter(bar => join_points.has(bar))
  with_margins(score_of(6, join_points), @run_up, @ring_out, silences)
}

// Whether nothing is silent between two bars.
fn SmallSession.sounds_through(self, from: Int, to: Int) -> Bool {
  not bars_in(@silences & @joins).any(bar => from < bar <= to)
}

pub fn SmallSession.run_up_to(self, first: Int) -> List<Int> {
  bars_in(63).filter(bar => first - @run_up <= bar < first and @sounds_through(bar, first))
}

pub fn SmallSession.ring_out_after(self, last: Int) -> List<Int> {
  bars_in(63).filter(bar => last < bar <= last + @ring_out and @sounds_through(last, bar))
}

// Whether an edit that has the bar before from take `previous` may have `bar` from take `number`,
// straight from the brief.
pub fn SmallSession.may_follow(self, previous: Int?, number: Int, bar: Int) -> Bool {
  entering = @log[number - 1]
  if not bars_in(entering.clean).has(bar) { return false }
  leaving = previous else return true
  if leaving == number { return true }

  run_up = @run_up_to(bar)
  bars_in(@joins).has(bar)
    and run_up.all(other => entering.recording().played.has(other))
    and (run_up.is_empty() or bars_in(entering.clean).has(bar - 1))
    and @ring_out_after(bar - 1).all(other => @log[leaving - 1].recording().played.has(other))
}

// Tries every way of giving each bar a take.
pub fn SmallSession.fewest_joins(self) -> Int? {
  var ways: List<List<Int>> = [[]]
  for bar in 1..=6 {
    var longer = List<List<Int>>()
    for way in ways {
      for number in 1..=@log.size {
        if @may_follow(way.last(), number, bar) { longer.push(way + [number]) }
      }
    }

    ways = longer
  }

  ways.map(way => [1, 2, 3, 4, 5].count(i => way[i] != way[i - 1])).min()
}

test "a run-up and a ring-out stop at the cue's ends, and at a silence" {
  score = with_margins(score_of(32, [3, 9, 10, 13, 14, 31]), 3, 3, [9, 14])
  expect score.with_margins(bars(3, 30)) == bars(1, 32)
  expect score.with_margins(bars(10, 12)) == bars(9, 13)
  expect score.with_margins(bars(9, 13)) == bars(9, 13)
  expect score.with_margins(bars(13, 13)) == bars(10, 13)
  expect score.with_margins(bars(9, 9)) == bars(9, 12)
}
