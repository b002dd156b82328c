// Bars, scores and takes, which the server and the page both work with. Bars count from 1.
import ./edit_rules { is_in_ring_out, is_in_run_up, must_be_played }

pub const max_bars = 999

pub type Bar = Int where 1 <= it <= max_bars, "Enter a number from 1 to 999."

// The bars from `first` to `last`, including both.
pub data Stretch { first: Bar, last: Bar } where first <= last

pub fn Stretch.has(self, bar: Int) -> Bool { @first <= bar <= @last }
pub fn Stretch.bar_count(self) -> Int { @last - @first + 1 }

// How many bars long a run-up or a ring-out is.
pub type Margin = Int where 0 <= it <= 8, "Enter a number from 0 to 8."

// A cue's length, and where a join would be inaudible. `join_points` has each bar that may be the
// first one after a join. At those that are `silences`, nothing sounds across the barline.
pub data Score {
  bars: Bar,
  join_points: Set<Int>,
  run_up: Margin = 0,
  ring_out: Margin = 0,
  silences: Set<Int> = Set(),
} where join_points.all(bar => 2 <= bar <= bars) and silences.all(bar => join_points.has(bar))

// Whether an edit may begin to use a take at this bar.
pub fn Score.may_enter(self, bar: Int) -> Bool { bar == 1 or @join_points.has(bar) }

// Whether an edit may stop using a take after this bar.
pub fn Score.may_leave(self, bar: Bar) -> Bool { bar == @bars or @join_points.has(bar + 1) }

// Returns the bar where the run-up to `first` begins, or `first` itself if there's no run-up.
pub fn Score.run_up_start(self, first: Bar) -> Bar {
  claim result <= first
  claim every bar: Int { is_in_run_up(self, first, bar) == (result <= bar < first) }

  var start = first
  while start > max(1, first - @run_up) and not @silences.has(start) { start -= 1 }
  start
}

// Returns the bar where the ring-out after `last` ends, or `last` itself if there's no ring-out.
pub fn Score.ring_out_end(self, last: Bar) -> Bar {
  claim last <= result
  claim every bar: Int { is_in_ring_out(self, last, bar) == (last < bar <= result) }

  var end = last
  while end < min(@bars, last + @ring_out) and not @silences.has(end + 1) { end += 1 }
  end
}

// The stretch with its run-up and its ring-out.
pub fn Score.with_margins(self, stretch: Stretch) -> Stretch {
  claim result.first == @run_up_start(stretch.first) and result.last == @ring_out_end(stretch.last)
  claim every bar: Int { result.has(bar) == must_be_played(self, stretch, bar) }

  Stretch { first: @run_up_start(stretch.first), last: @ring_out_end(stretch.last) }
}

// A later bar's run-up never begins sooner, and its ring-out never ends sooner.
pub proof fn margins_keep_order(score: Score, earlier: Bar, later: Bar) {
  require earlier <= later
  claim score.run_up_start(earlier) <= score.run_up_start(later)
  claim score.ring_out_end(earlier) <= score.ring_out_end(later)
}

// `take` is a reserved word, so the code calls one of these a recording.
pub data Take { played: Stretch, spoiled: Set<Int>, note: Text, logged_at: Moment }
  where spoiled.all(bar => played.has(bar))

pub fn Take.is_clean(self, bar: Int) -> Bool { @played.has(bar) and not @spoiled.has(bar) }

// The part of an edit that comes from one take. A cue's takes are numbered from 1, in the order
// that they were logged. An edit is a list of pieces, with a join between each and the next.
pub data Piece { take_number: Int, bars: Stretch }
