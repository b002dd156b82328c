import json
import ../../share/music { piece, played, score_of }

fn one_join() -> List<Piece> { [piece(1, 1, 24), piece(2, 25, 32)] }
fn two_joins() -> List<Piece> { [piece(1, 1, 8), piece(3, 9, 24), piece(2, 25, 32)] }

test "a take that she picked goes into her version, wherever its join moves" {
  var hers = Choices {}
  hers.pick(one_join(), piece(4, 25, 32))
  hers.move_join(one_join(), 1, 9)
  expect hers.offered(one_join()) == [piece(1, 1, 8), piece(4, 9, 32)]
}

test "while her version isn't on offer, a pick leaves it alone and a move replaces it" {
  var hers = Choices {}
  hers.move_join(one_join(), 1, 9)
  expect hers.offered(two_joins()) == two_joins() and hers.offered([]) == []

  hers.pick(two_joins(), piece(4, 1, 8))
  expect hers.offered(two_joins()) == [piece(4, 1, 8), piece(3, 9, 24), piece(2, 25, 32)]
  expect hers.offered(one_join()) == [piece(1, 1, 8), piece(2, 9, 32)]

  hers.move_join(two_joins(), 2, 17)
  expect hers.offered(two_joins()) == [piece(4, 1, 8), piece(3, 9, 16), piece(2, 17, 32)]
  expect hers.offered(one_join()) == one_join()
}

test "picks that a tab kept before joins could be moved still count" {
  kept = json.decode<Choices>(`{"picked":[{"take_number":4,"bars":{"first":25,"last":32}}]}`)
  expect kept.offered(one_join()) == [piece(1, 1, 24), piece(4, 25, 32)]
}

fn warnings_for(hers: Choices, proposed: [Piece], second_spoiled: [Int]) -> List<Warning> {
  takes = [played(1, 32), played(1, 32, second_spoiled), played(1, 32)]
  hers.warnings(score_of(32, [9, 25]), takes, proposed)
}

test "she's warned of a spoiled version, on offer or not, and of a spoiled pick that's on offer" {
  var hers = Choices {}
  hers.move_join(one_join(), 1, 9)
  hers.pick(two_joins(), piece(2, 1, 8))
  expect warnings_for(hers, one_join(), [4]) == [] and warnings_for(hers, two_joins(), []) == []
  expect warnings_for(hers, one_join(), [12]) == [:bad_version]
  expect warnings_for(hers, two_joins(), [12]) == [:hidden_bad_version]
  expect warnings_for(hers, two_joins(), [4]) == [:bad_pick]
  expect warnings_for(hers, two_joins(), [4, 12]) == [:hidden_bad_version, :bad_pick]
}
