// What the brief means by an edit. These definitions are only for claims, and call none of the code
// that they judge.
import ./music { Piece, Score, Stretch, Take }

// The take exists, and played this bar.
pub spec fn is_played_in(takes: [Take], number: Int, bar: Int) -> Bool {
  1 <= number <= takes.size
    and takes[number - 1].played.first <= bar <= takes[number - 1].played.last
}

pub spec fn is_clean_in(takes: [Take], number: Int, bar: Int) -> Bool {
  is_played_in(takes, number, bar) and not takes[number - 1].spoiled.has(bar)
}

// A run-up is so many bars just before `first`, within the cue and not across a silence.
pub spec fn is_in_run_up(score: Score, first: Int, bar: Int) -> Bool {
  1 <= bar
    and first - score.run_up <= bar < first
    and every later in bar + 1..=first { not score.silences.has(later) }
}

// A ring-out is so many bars just after `last`, within the cue and not across a silence.
pub spec fn is_in_ring_out(score: Score, last: Int, bar: Int) -> Bool {
  bar <= score.bars
    and last < bar <= last + score.ring_out
    and every earlier in last + 1..=bar { not score.silences.has(earlier) }
}

// A take can only supply this stretch if it played this bar.
pub spec fn must_be_played(score: Score, stretch: Stretch, bar: Int) -> Bool {
  stretch.first <= bar <= stretch.last
    or is_in_run_up(score, stretch.first, bar)
    or is_in_ring_out(score, stretch.last, bar)
}

// Or if it's clean in this one. The last bar of a run-up rings over the join.
pub spec fn must_be_clean(score: Score, stretch: Stretch, bar: Int) -> Bool {
  stretch.first <= bar <= stretch.last
    or (bar == stretch.first - 1 and is_in_run_up(score, stretch.first, bar))
}

// The piece's take exists, and has all that's needed of it.
pub spec fn is_supplied(score: Score, takes: [Take], piece: Piece) -> Bool {
  1 <= piece.take_number <= takes.size and every bar: Int {
    (if must_be_played(score, piece.bars, bar) { is_played_in(takes, piece.take_number, bar) })
      and if must_be_clean(score, piece.bars, bar) { is_clean_in(takes, piece.take_number, bar) }
  }
}

// The bars are in the cue, and each end is either the cue's own or a permitted join.
pub spec fn is_between_joins(score: Score, first: Int, last: Int) -> Bool {
  1 <= first <= last <= score.bars
    and (first == 1 or score.join_points.has(first))
    and (last == score.bars or score.join_points.has(last + 1))
}

pub spec fn is_usable(score: Score, takes: [Take], piece: Piece) -> Bool {
  is_between_joins(score, piece.bars.first, piece.bars.last) and is_supplied(score, takes, piece)
}

// The pieces are usable, and follow one another from bar 1 until just before `next`.
pub spec fn leads_up_to(score: Score, takes: [Take], pieces: [Piece], next: Int) -> Bool {
  (every i in 0..pieces.size { is_usable(score, takes, pieces[i]) })
    and (every i in 1..pieces.size { pieces[i].bars.first == pieces[i - 1].bars.last + 1 })
    and if pieces.size == 0 {
      next == 1
    } else {
      pieces[0].bars.first == 1 and pieces[pieces.size - 1].bars.last + 1 == next
    }
}

pub spec fn is_edit(score: Score, takes: [Take], pieces: [Piece]) -> Bool {
  leads_up_to(score, takes, pieces, score.bars + 1)
}

// An edit has one join fewer than it has pieces.
pub spec fn has_fewest_joins(score: Score, takes: [Take], pieces: [Piece]) -> Bool {
  every other: List<Piece> {
    if is_edit(score, takes, other) { pieces.size <= other.size }
  }
}

// The join between these pieces could fall just before `next`. Each take is clean in the bars that
// it would then supply, and has what's needed of it across that join.
pub spec fn is_place(score: Score, takes: [Take], left: Piece, right: Piece, next: Int) -> Bool {
  score.join_points.has(next)
    and left.bars.first < next <= right.bars.last
    and (every bar in left.bars.first..next { is_clean_in(takes, left.take_number, bar) })
    and (every bar in next..=right.bars.last { is_clean_in(takes, right.take_number, bar) })
    and (every bar: Int {
      if is_in_ring_out(score, next - 1, bar) { is_played_in(takes, left.take_number, bar) }
    })
    and (every bar: Int {
      if is_in_run_up(score, next, bar) { is_played_in(takes, right.take_number, bar) }
    })
    and if is_in_run_up(score, next, next - 1) { is_clean_in(takes, right.take_number, next - 1) }
}

// The join after the first `join` pieces is now just before `next`, and nothing else has changed.
pub spec fn is_moved(was: [Piece], now: [Piece], join: Int, next: Int) -> Bool {
  now.size == was.size and every i in 0..now.size {
    now[i].take_number == was[i].take_number
      and now[i].bars.first == (if i == join { next } else { was[i].bars.first })
      and now[i].bars.last == (if i == join - 1 { next - 1 } else { was[i].bars.last })
  }
}

// Some usable piece has this bar. A bar can be clean and still not be covered, if its take goes
// wrong before the next place to join, or lacks a run-up or a ring-out.
pub spec fn is_covered(score: Score, takes: [Take], bar: Int) -> Bool {
  any piece: Piece {
    is_usable(score, takes, piece) and piece.bars.first <= bar <= piece.bars.last
  }
}
