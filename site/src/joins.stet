// Where a join can fall, and moving it there. Join number n is the one after an edit's nth piece.
import ../../share/edits
import ../../share/music { Bar, Piece, Score, Stretch, Take }

// Returns each bar that could be the first after a join between these pieces, in order. Their far
// ends aren't judged, so that she can put two bad joins right one at a time.
pub fn places(score: Score, takes: [Take], left: Piece, right: Piece) -> List<Bar> {
  leaving = takes.get(left.take_number - 1) else return []
  entering = takes.get(right.take_number - 1) else return []

  // A join can fall after the last bar that's bad in one take, up to the first in the other.
  var earliest: Int = right.bars.last + 1
  while earliest > left.bars.first + 1 and entering.is_clean(earliest - 1) { earliest -= 1 }

  var found = List<Bar>()
  for bar in left.bars.first + 1..=right.bars.last {
    if not leaving.is_clean(bar - 1) { break }
    if bar >= earliest
        and score.join_points.has(bar)
        and edits.has_ring_out(score, leaving, bar - 1)
        and edits.has_run_up(score, entering, bar) {
      found.push(bar)
    }
  }

  found
}

// Returns the edit with this join just before `bar`.
pub fn moved(take pieces: List<Piece>, join: Int, bar: Bar) -> List<Piece> {
  require 1 <= join < pieces.size and pieces[join - 1].bars.first < bar <= pieces[join].bars.last

  pieces[join - 1].bars = Stretch { first: pieces[join - 1].bars.first, last: bar - 1 }
  pieces[join].bars = Stretch { first: bar, last: pieces[join].bars.last }
  pieces
}
