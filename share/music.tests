// Short ways to write music in tests.

pub fn score_of(bars: Bar, join_points: [Int]) -> Score {
  Score { bars, join_points: Set.of(join_points) }
}

pub fn played(first: Bar, last: Bar, spoiled: [Int] = []) -> Take {
  Take { played: bars(first, last), spoiled: Set.of(spoiled), note: "", logged_at: Moment.epoch() }
}

pub fn bars(first: Bar, last: Bar) -> Stretch { Stretch { first, last } }

pub fn piece(take_number: Int, first: Bar, last: Bar) -> Piece {
  Piece { take_number, bars: bars(first, last) }
}

// A session on a six-bar cue, which is short enough for a test to try every edit. Each set of bars
// is drawn as bits.
pub type SixBits = u8 where it < 64
pub data SmallSession { joins: SixBits, clean_bars: List<SixBits> } where clean_bars.size <= 4

pub fn bars_in(bits: SixBits) -> List<Int> {
  [1, 2, 3, 4, 5, 6].filter(bar => (bits >> (bar - 1)) & 1 == 1)
}

pub fn SmallSession.score(self) -> Score { score_of(6, bars_in(@joins).filter(bar => bar > 1)) }

// Each take runs from its first clean bar to its last, and spoils the others in between.
pub fn SmallSession.takes(self) -> List<Take> {
  @clean_bars.map(bits => {
    (first, last) = (bars_in(bits).first() else 1, bars_in(bits).last() else 1)
    played(first, last, bars_in(63 - bits).filter(bar => first <= bar <= last))
  })
}

// Tries every way of giving each bar a take, straight from the brief.
pub fn SmallSession.fewest_joins(self) -> Int? {
  var ways: List<List<Int>> = [[]]
  for bar in 1..=6 {
    var longer = List<List<Int>>()
    for way in ways {
      for number, clean in @clean_bars {
        is_join = way.last() is some(previous) and previous != number
        if bars_in(clean).has(bar) and (not is_join or bars_in(@joins).has(bar)) {
          longer.push(way + [number])
        }
      }
    }

    ways = longer
  }

  ways.map(way => [1, 2, 3, 4, 5].count(i => way[i] != way[i - 1])).min()
}
