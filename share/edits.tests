import ./music { SmallSession, piece, played, score_of, with_margins }

test "a cue with no takes has no edit" { expect best_edit(score_of(8, [5]), []) is none }

test "one clean take needs no join, even if patches were recorded later" {
  takes = [played(1, 16), played(1, 8), played(9, 16)]
  expect best_edit(score_of(16, [9]), takes) == some([piece(1, 1, 16)])
}

test "of two equally good takes, the later is used" {
  expect best_edit(score_of(1, []), [played(1, 1), played(1, 1)]) == some([piece(2, 1, 1)])
}

test "a take can be left for a patch, and used again after it" {
  takes = [played(1, 16, [6]), played(5, 8)]
  expect best_edit(score_of(16, [5, 9, 13]), takes)
    == some([piece(1, 1, 4), piece(2, 5, 8), piece(1, 9, 16)])
}

test "there's no edit if every bar is clean but the takes meet where no join is permitted" {
  takes = [played(1, 10), played(10, 16)]
  expect best_edit(score_of(16, [9]), takes) is none
  expect best_edit(score_of(16, [11]), takes) == some([piece(1, 1, 10), piece(2, 11, 16)])
}

test "pieces with a hole, an overlap, a forbidden join or a bad take aren't an edit" {
  (score, takes) = (score_of(16, [5, 9]), [played(1, 16, [12]), played(5, 16)])
  expect holds(score, takes, [piece(1, 1, 8), piece(2, 9, 16)])
  expect not holds(score, takes, [])
  expect not holds(score, takes, [piece(1, 1, 8)])
  expect not holds(score, takes, [piece(1, 1, 4), piece(2, 9, 16)])
  expect not holds(score, takes, [piece(1, 1, 8), piece(2, 5, 16)])
  expect not holds(score, takes, [piece(1, 1, 6), piece(2, 7, 16)])
  expect not holds(score, takes, [piece(1, 1, 8), piece(each(-1, 0, 1, 3), 9, 16)])
}

test "a patch needs its run-up, clean in the last bar, and its ring-out, unless there's silence" {
  (sounding, first) = (with_margins(score_of(32, [9, 17, 25]), 2, 1), played(1, 32, [12]))
  patched = [piece(1, 1, 8), piece(2, 9, 16), piece(1, 17, 32)]
  expect best_edit(sounding, [first, played(7, 17, [7, 17])]) == some(patched)

  bare = each(played(9, 16), played(8, 17), played(7, 16), played(7, 17, [8]))
  expect best_edit(sounding, [first, bare]) is none and not holds(sounding, [first, bare], patched)
  expect best_edit(with_margins(sounding, 2, 1, [9, 17]), [first, bare]) == some(patched)
}

test "a take is left early if it stops before the ring-out of a later join" {
  (score, takes) = (with_margins(score_of(16, [5, 9]), 0, 1), [played(1, 8), played(5, 16)])
  expect best_edit(score, takes) == some([piece(1, 1, 4), piece(2, 5, 16)])
}

test "the edit has as few joins as trying everything finds" (session: SmallSession) {
  found = best_edit(session.score(), session.takes())
  expect found.map(pieces => pieces.size - 1) == session.fewest_joins()
  if found is some(pieces) { expect holds(session.score(), session.takes(), pieces) }
}

test "the longest cue can be joined at every bar" {
  takes = List.filled_by(999, i => played(i + 1, i + 1))
  expect best_edit(score_of(999, List.filled_by(998, i => i + 2)), takes)?.size == 999
}
