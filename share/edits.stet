// Works out how to join the clean takes.
import ./edit_rules {
  has_fewest_joins, is_clean_in, is_covered, is_edit, is_played_in, is_supplied, is_usable,
  leads_up_to,
}
import ./music { Bar, Piece, Score, Stretch, Take }

// Returns an edit with the fewest joins, or none if there's no edit at all. Staying in each take
// for as long as possible is enough, since leaving one sooner never opens up a longer piece.
pub fn best_edit(score: Score, takes: [Take]) -> List<Piece>? {
  claim if result is some(found) {
    is_edit(score, takes, found) and has_fewest_joins(score, takes, found)
  }

  claim if result is none {
    any bar in 1..=score.bars { not is_covered(score, takes, bar) }
  }

  var pieces = List<Piece>(), next: Int = 1
  while next <= score.bars {
    invariant leads_up_to(score, takes, pieces, next)
    invariant 1 <= next <= score.bars + 1
    invariant next == 1 or next == score.bars + 1 or score.join_points.has(next)

    // No edit gets further with this many pieces.
    invariant every other: List<Piece> {
      if is_edit(score, takes, other) and pieces.size > 0 {
        pieces.size <= other.size and other[pieces.size - 1].bars.last < next
      }
    }

    piece = try longest_piece(score, takes, next)
    next = piece.bars.last + 1
    pieces.push(piece)
  }

  pieces
}

// Returns the usable piece that runs furthest from `first`. Of equally long ones it prefers the
// latest take, since an orchestra plays a passage again in order to play it better.
pub fn longest_piece(score: Score, takes: [Take], first: Bar) -> Piece? {
  require first <= score.bars and score.may_enter(first)
  claim if result is some(found) { found.bars.first == first and is_usable(score, takes, found) }
  claim every other: Piece {
    if is_usable(score, takes, other) and other.bars.first <= first <= other.bars.last {
      result is some(found) and other.bars.last <= found.bars.last
    }
  }

  var longest: Piece? = none
  for index, recording in takes {
    invariant if longest is some(found) {
      found.bars.first == first and is_usable(score, takes, found)
    }

    invariant every other: Piece {
      if other.take_number <= index
          and is_usable(score, takes, other)
          and other.bars.first <= first <= other.bars.last {
        longest is some(found) and other.bars.last <= found.bars.last
      }
    }

    prove every other: Piece {
      if other.take_number == index + 1
          and is_usable(score, takes, other)
          and other.bars.first <= first <= other.bars.last {
        can_run(score, recording, first, other.bars.last)
      }
    } by {
      may_enter_later(score, takes, other, first)
    }

    last = last_exit(score, recording, first) else continue
    if longest is some(found) and found.bars.last > last { continue }
    longest = Piece { take_number: index + 1, bars: Stretch { first, last } }
  }

  longest
}

// Returns the last bar after which an edit could leave this take, if it entered at `first`.
fn last_exit(score: Score, recording: Take, first: Bar) -> Bar? {
  claim if result is some(last) { can_run(score, recording, first, last) }
  claim every other: Bar {
    if can_run(score, recording, first, other) { result is some(last) and other <= last }
  }

  if not recording.is_clean(first) or not has_run_up(score, recording, first) { return none }
  var exit: Bar? = none
  for bar in first..=score.bars {
    if not recording.is_clean(bar) { break }
    if score.may_leave(bar) and has_ring_out(score, recording, bar) { exit = bar }
  }

  exit
}

spec fn can_run(score: Score, recording: Take, first: Bar, last: Bar) -> Bool {
  first <= last <= score.bars
    and score.may_leave(last)
    and has_run_up(score, recording, first)
    and has_ring_out(score, recording, last)
    and every bar in first..=last { recording.is_clean(bar) }
}

// A take that can supply a piece can also be entered partway through it.
proof fn may_enter_later(score: Score, takes: [Take], piece: Piece, first: Bar) {
  require is_usable(score, takes, piece) and piece.bars.first <= first <= piece.bars.last
  claim 1 <= piece.take_number <= takes.size
    and can_run(score, takes[piece.take_number - 1], first, piece.bars.last)

  prove can_supply(score, takes, piece)

  music.margins_keep_order(score, piece.bars.first, first)
  prove is_played_in(takes, piece.take_number, score.with_margins(piece.bars).first)
  prove is_played_in(takes, piece.take_number, score.with_margins(piece.bars).last)
}

// The take began in time, and is clean in the bar that would ring over a join at `first`.
pub fn has_run_up(score: Score, recording: Take, first: Bar) -> Bool {
  start = score.run_up_start(first)
  recording.played.first <= start and (start == first or recording.is_clean(first - 1))
}

// The take went on for long enough after `last`. Only near its end do the silences matter.
pub fn has_ring_out(score: Score, recording: Take, last: Bar) -> Bool {
  claim result == (score.ring_out_end(last) <= recording.played.last)

  last + score.ring_out <= recording.played.last
    or score.ring_out_end(last) <= recording.played.last
}

// Whether these pieces are an edit of the cue, with however many joins.
pub fn holds(score: Score, takes: [Take], pieces: [Piece]) -> Bool {
  claim result == is_edit(score, takes, pieces)

  var next: Int = 1
  for done, piece in pieces {
    invariant leads_up_to(score, takes, pieces[..done], next)

    if piece.bars.first != next or not can_use(score, takes, piece) { return false }
    next = piece.bars.last + 1
  }

  next == score.bars + 1
}

// Whether no edit has fewer joins than this one.
pub fn is_shortest(score: Score, takes: [Take], pieces: [Piece]) -> Bool {
  proved require is_edit(score, takes, pieces)
  claim result == has_fewest_joins(score, takes, pieces)

  proof no_edit_is_missed(score, takes, pieces)
  best = best_edit(score, takes) else panic("there's an edit, so there's a best one")
  pieces.size <= best.size
}

pub fn can_use(score: Score, takes: [Take], piece: Piece) -> Bool {
  claim result == is_usable(score, takes, piece)

  Stretch { first, last } = piece.bars
  if last > score.bars or not score.may_enter(first) or not score.may_leave(last) { return false }
  can_supply(score, takes, piece)
}

// Whether the piece's take has every bar that it needs, wherever joins are permitted.
pub fn can_supply(score: Score, takes: [Take], piece: Piece) -> Bool {
  claim result == is_supplied(score, takes, piece)

  Stretch { first, last } = piece.bars
  if not (1 <= piece.take_number <= takes.size) { return false }
  recording = takes[piece.take_number - 1]
  for bar in first..=last {
    if not recording.is_clean(bar) { return false }
  }

  spec needed = score.with_margins(piece.bars)
  prove if is_supplied(score, takes, piece) {
    is_played_in(takes, piece.take_number, needed.first)
      and is_played_in(takes, piece.take_number, needed.last)
      and (needed.first == first or is_clean_in(takes, piece.take_number, first - 1))
  }

  has_run_up(score, recording, first) and has_ring_out(score, recording, last)
}

// The harm that the rules are there to prevent: the audience never hears a hole or a spoiled bar.
pub proof fn every_bar_is_heard_clean(score: Score, takes: [Take], pieces: [Piece], bar: Int) {
  require is_edit(score, takes, pieces) and 1 <= bar <= score.bars
  claim any piece in pieces {
    piece.bars.first <= bar <= piece.bars.last and is_clean_in(takes, piece.take_number, bar)
  }
}

// Nor do they hear a bar twice.
pub proof fn no_bar_is_repeated(score: Score, takes: [Take], pieces: [Piece], i: Int, j: Int) {
  require is_edit(score, takes, pieces) and 0 <= i < j < pieces.size
  claim pieces[i].bars.last < pieces[j].bars.first

  if j > i + 1 { no_bar_is_repeated(score, takes, pieces, i, j - 1) }
}

// Nor a join where the orchestra starts cold or stops dead, or a wrong note ringing over one.
pub proof fn no_join_is_bare(score: Score, takes: [Take], pieces: [Piece], i: Int) {
  require is_edit(score, takes, pieces) and 1 <= i < pieces.size

  spec join = pieces[i].bars.first
  claim score.silences.has(join)
    or score.run_up == 0
    or is_clean_in(takes, pieces[i].take_number, join - 1)
  claim score.silences.has(join)
    or score.ring_out == 0
    or takes[pieces[i - 1].take_number - 1].played.last >= join
}

// If there's any edit at all, one is found.
pub proof fn no_edit_is_missed(score: Score, takes: [Take], pieces: [Piece]) {
  require is_edit(score, takes, pieces)
  claim best_edit(score, takes) is not none

  prove every bar in 1..=score.bars { is_covered(score, takes, bar) } by {
    every_bar_is_heard_clean(score, takes, pieces, bar)
  }
}
