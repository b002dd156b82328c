// Bars, scores and takes, which the server and the page both work with. Bars count from 1.

pub const max_bars = 999

pub type Bar = Int where 1 <= it <= max_bars, "Enter a number from 1 to 999."

// The bars from `first` to `last`, including both.
pub data Stretch { first: Bar, last: Bar } where first <= last

pub fn Stretch.has(self, bar: Int) -> Bool { @first <= bar <= @last }
pub fn Stretch.bar_count(self) -> Int { @last - @first + 1 }

// A cue's length, and where a join would be inaudible. `join_points` has each bar that may be the
// first one after a join.
pub data Score { bars: Bar, join_points: Set<Int> } where join_points.all(bar => 2 <= bar <= bars)

// Whether an edit may begin to use a take at this bar.
pub fn Score.may_enter(self, bar: Int) -> Bool { bar == 1 or @join_points.has(bar) }

// Whether an edit may stop using a take after this bar.
pub fn Score.may_leave(self, bar: Bar) -> Bool { bar == @bars or @join_points.has(bar + 1) }

// `take` is a reserved word, so the code calls one of these a recording.
pub data Take { played: Stretch, spoiled: Set<Int>, note: Text, logged_at: Moment }
  where spoiled.all(bar => played.has(bar))

pub fn Take.is_clean(self, bar: Int) -> Bool { @played.has(bar) and not @spoiled.has(bar) }

// The part of an edit that comes from one take. A cue's takes are numbered from 1, in the order
// that they were logged. An edit is a list of pieces, with a join between each and the next.
pub data Piece { take_number: Int, bars: Stretch }
