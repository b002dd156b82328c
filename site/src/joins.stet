// Where a join can fall, and moving it there. Join number n is the one after an edit's nth piece.
import ../../share/edit_rules { is_clean_in, is_edit, is_moved, is_place, is_played_in }
import ../../share/edits
import ../../share/music { Bar, Piece, Score, Stretch, Take }

// Returns each bar that could be the first after a join between these pieces, in order. Their far
// ends aren't judged, so that she can put two bad joins right one at a time.
pub fn places(score: Score, takes: [Take], left: Piece, right: Piece) -> List<Bar> {
  claim every bar: Bar { result.has(bar) == is_place(score, takes, left, right, bar) }
  claim every i in 1..result.size { result[i - 1] < result[i] }

  leaving = takes.get(left.take_number - 1) else return []
  entering = takes.get(right.take_number - 1) else return []

  // The entering take is clean from here to the end of its piece.
  var earliest: Int = right.bars.last + 1
  while earliest > left.bars.first + 1 and entering.is_clean(earliest - 1) { earliest -= 1 }

  var found = List<Bar>()
  for bar in left.bars.first + 1..=right.bars.last {
    invariant every earlier in left.bars.first..bar - 1 {
      is_clean_in(takes, left.take_number, earlier)
    }

    invariant every other: Bar {
      found.has(other) == (other < bar and is_place(score, takes, left, right, other))
    }

    if not leaving.is_clean(bar - 1) { break }
    prove if is_place(score, takes, left, right, bar) {
      is_played_in(takes, left.take_number, score.ring_out_end(bar - 1))
        and is_played_in(takes, right.take_number, score.run_up_start(bar))
    }

    if bar >= earliest
        and score.join_points.has(bar)
        and edits.has_ring_out(score, leaving, bar - 1)
        and edits.has_run_up(score, entering, bar) {
      found.push(bar)
    }
  }

  found
}

// Returns the edit with this join just before `bar`.
pub fn moved(take pieces: List<Piece>, join: Int, bar: Bar) -> List<Piece> {
  require 1 <= join < pieces.size and pieces[join - 1].bars.first < bar <= pieces[join].bars.last
  claim is_moved(old pieces, result, join, bar)

  pieces[join - 1].bars = Stretch { first: pieces[join - 1].bars.first, last: bar - 1 }
  pieces[join].bars = Stretch { first: bar, last: pieces[join].bars.last }
  pieces
}

// A listed place never spoils a good edit, and no place that would keep it good is held back.
pub proof fn places_keep_an_edit_good(
  score: Score,
  takes: [Take],
  pieces: List<Piece>,
  join: Int,
  bar: Bar,
) {
  require is_edit(score, takes, pieces)
  require 1 <= join < pieces.size and pieces[join - 1].bars.first < bar <= pieces[join].bars.last
  claim places(score, takes, pieces[join - 1], pieces[join]).has(bar)
    == is_edit(score, takes, moved(pieces, join, bar))
}
