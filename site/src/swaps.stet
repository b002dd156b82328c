// Where several takes are clean for the same piece, the arranger may prefer another to the proposed
// one. That never adds a join.
import ../../share/edits
import ../../share/music { Piece, Score, Take }

// The take that she has picked in place of each proposed piece's.
pub type Swaps = Map<Piece, Int>

pub fn candidates(score: Score, takes: [Take], piece: Piece) -> List<Int> {
  var numbers = List<Int>()
  for take_number in 1..=takes.size {
    if edits.can_use(score, takes, Piece { take_number, bars: piece.bars }) {
      numbers.push(take_number)
    }
  }

  numbers
}

// A pick stays even if its take has been spoiled there since. Changing it behind her back could
// have her approve a take that she hasn't chosen.
pub fn applied(picks: Swaps, proposed: [Piece]) -> List<Piece> {
  proposed.map(piece => Piece { ..piece, take_number: picks.get(piece) else piece.take_number })
}
