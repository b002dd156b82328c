import ../../share/music { SixBits, SmallSession, SmallTake, piece, played, score_of, with_margins }

fn usual_score() -> Score { with_margins(score_of(32, [25, 9, 17]), 2, 1) }

fn usual_places(score: Score, first: Take, second: Take) -> List<Bar> {
  places(score, [first, second], piece(1, 1, 24), piece(2, 25, 32))
}

test "a join can fall wherever both takes are clean, and its places are in order" {
  first = played(1, 32, [28])
  expect usual_places(usual_score(), first, played(1, 32, [4])) == [9, 17, 25]
  expect usual_places(usual_score(), first, played(1, 32, [12])) == [17, 25]
  expect usual_places(usual_score(), first, played(1, 32, [20])) == [25]
  expect usual_places(usual_score(), played(1, 32, [17]), played(1, 32)) == [9, 17]
  expect usual_places(usual_score(), played(1, 32, [16]), played(1, 32)) == [9]
  expect usual_places(usual_score(), first, played(1, 32, [32])) == []
}

test "a place needs its run-up, clean in the last bar, unless it's a silence" {
  (first, second) = (played(1, 32, [28]), each(played(8, 32), played(9, 32), played(1, 32, [8])))
  expect usual_places(usual_score(), first, second) == [17, 25]
  expect usual_places(with_margins(usual_score(), 2, 1, [9]), first, second) == [9, 17, 25]
  expect usual_places(usual_score(), first, played(7, 32, [7])) == [9, 17, 25]
}

test "a place needs its ring-out, unless it's a silence" {
  (first, second) = (played(1, 24), played(1, 32, [4]))
  expect usual_places(usual_score(), first, second) == [9, 17]
  expect usual_places(with_margins(usual_score(), 2, 1, [25]), first, second) == [9, 17, 25]
}

test "a join can't reach the join before it or the one after" {
  (score, takes) = (score_of(32, [5, 9, 13, 17, 21, 25, 29]), [played(1, 32), played(1, 32)])
  expect places(score, takes, piece(1, 9, 12), piece(2, 13, 24)) == [13, 17, 21]
}

test "a join can be moved though the next is no longer permitted" {
  (score, takes) = (score_of(32, [5, 21]), [played(1, 32), played(1, 32)])
  expect places(score, takes, piece(1, 1, 8), piece(2, 9, 16)) == [5]
}

test "a take that isn't in the log has no places" {
  expect places(usual_score(), [played(1, 32)], piece(1, 1, 8), piece(each(0, 2), 9, 32)) == []
}

// Most generated takes would leave no place, so each is also given a clean start or a clean end.
test "the places are those that the plain model allows" (
  session: SmallSession,
  leaving: SmallTake,
  entering: SmallTake,
) {
  for clean_start in [u8(0), 1, 3, 7, 15, 31] {
    for clean_end in [u8(0), 32, 48, 56, 60, 62] {
      var today = copy session
      today.log = [
        SmallTake { ..leaving, clean: leaving.clean | clean_start },
        SmallTake { ..entering, clean: entering.clean | clean_end },
      ]
      found = places(today.score(), today.takes(), piece(1, 1, 3), piece(2, 4, 6))
      expect found == [2, 3, 4, 5, 6].filter(join => allows_join(today, join))
    }
  }
}

fn allows_join(today: SmallSession, join: Int) -> Bool {
  source = [0, 1, 2, 3, 4, 5, 6].map(bar => if bar < join { 1 } else { 2 })
  [1, 2, 3, 4, 5, 6].all(bar => today.may_follow(source[bar - 1], source[bar], bar))
}

test "moving a join changes just the bars on each side of it" {
  pieces: List<Piece> = [piece(1, 1, 12), piece(2, 13, 24), piece(1, 25, 32)]
  expect moved(pieces, 1, 2) == [piece(1, 1, 1), piece(2, 2, 24), piece(1, 25, 32)]
  expect moved(pieces, 2, 32) == [piece(1, 1, 12), piece(2, 13, 31), piece(1, 32, 32)]
}
