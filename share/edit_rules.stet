// What the brief means by an edit. These definitions are only for claims, and call none of the code
// that they judge.
import ./music { Piece, Score, Take }

// The take exists, played this bar, and didn't spoil it.
pub spec fn is_clean_in(takes: [Take], number: Int, bar: Int) -> Bool {
  1 <= number <= takes.size
    and takes[number - 1].played.first <= bar <= takes[number - 1].played.last
    and not takes[number - 1].spoiled.has(bar)
}

// The bars are in the cue, and each end is either the cue's own or a permitted join.
pub spec fn is_between_joins(score: Score, first: Int, last: Int) -> Bool {
  1 <= first <= last <= score.bars
    and (first == 1 or score.join_points.has(first))
    and (last == score.bars or score.join_points.has(last + 1))
}

pub spec fn is_usable(score: Score, takes: [Take], piece: Piece) -> Bool {
  is_between_joins(score, piece.bars.first, piece.bars.last)
    and every bar in piece.bars.first..=piece.bars.last {
      is_clean_in(takes, piece.take_number, bar)
    }
}

// The pieces are usable, and follow one another from bar 1 until just before `next`.
pub spec fn leads_up_to(score: Score, takes: [Take], pieces: [Piece], next: Int) -> Bool {
  (every i in 0..pieces.size { is_usable(score, takes, pieces[i]) })
    and (every i in 1..pieces.size { pieces[i].bars.first == pieces[i - 1].bars.last + 1 })
    and if pieces.size == 0 {
      next == 1
    } else {
      pieces[0].bars.first == 1 and pieces[pieces.size - 1].bars.last + 1 == next
    }
}

pub spec fn is_edit(score: Score, takes: [Take], pieces: [Piece]) -> Bool {
  leads_up_to(score, takes, pieces, score.bars + 1)
}

// An edit has one join fewer than it has pieces.
pub spec fn has_fewest_joins(score: Score, takes: [Take], pieces: [Piece]) -> Bool {
  every other: List<Piece> {
    if is_edit(score, takes, other) { pieces.size <= other.size }
  }
}

// Some usable piece has this bar. A bar can be clean and still not be covered, if its take goes
// wrong before the next place to join.
pub spec fn is_covered(score: Score, takes: [Take], bar: Int) -> Bool {
  any piece: Piece {
    is_usable(score, takes, piece) and piece.bars.first <= bar <= piece.bars.last
  }
}
