import json
import ../../share/music { piece }

fn one_join() -> List<Piece> { [piece(1, 1, 24), piece(2, 25, 32)] }
fn two_joins() -> List<Piece> { [piece(1, 1, 8), piece(3, 9, 24), piece(2, 25, 32)] }

test "a take that she picked goes into her version, wherever its join moves" {
  var hers = Swaps {}
  hers.pick(one_join(), piece(4, 25, 32))
  hers.move_join(one_join(), 1, 9)
  expect hers.offered(one_join()) == [piece(1, 1, 8), piece(4, 9, 32)]
}

test "while her version isn't on offer, a pick leaves it alone and a move replaces it" {
  var hers = Swaps {}
  hers.move_join(one_join(), 1, 9)
  expect hers.offered(two_joins()) == two_joins() and hers.offered([]) == []

  hers.pick(two_joins(), piece(4, 1, 8))
  expect hers.offered(two_joins()) == [piece(4, 1, 8), piece(3, 9, 24), piece(2, 25, 32)]
  expect hers.offered(one_join()) == [piece(1, 1, 8), piece(2, 9, 32)]

  hers.move_join(two_joins(), 2, 17)
  expect hers.offered(two_joins()) == [piece(4, 1, 8), piece(3, 9, 16), piece(2, 17, 32)]
  expect hers.offered(one_join()) == one_join()
}

test "picks that a tab kept before joins could be moved still count" {
  kept = json.decode<Swaps>(`{"picked":[{"take_number":4,"bars":{"first":25,"last":32}}]}`)
  expect kept.offered(one_join()) == [piece(1, 1, 24), piece(4, 25, 32)]
}
