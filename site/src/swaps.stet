// Where several takes are clean for the same piece, the arranger may prefer another to the proposed
// one. That never adds a join.
import ../../share/edit_rules { is_usable }
import ../../share/edits
import ../../share/music { Piece, Score, Take }

// The take that she has picked in place of each proposed piece's.
pub type Swaps = Map<Piece, Int>

pub fn candidates(score: Score, takes: [Take], piece: Piece) -> List<Int> {
  claim every take_number: Int {
    result.has(take_number) == is_usable(score, takes, Piece { take_number, bars: piece.bars })
  }

  var numbers = List<Int>()
  for take_number in 1..=takes.size {
    if edits.can_use(score, takes, Piece { take_number, bars: piece.bars }) {
      numbers.push(take_number)
    }
  }

  numbers
}

// A pick stays even if its take has been spoiled there since. Changing it behind her back could
// have her approve a take that she hasn't chosen.
pub fn applied(picks: Swaps, proposed: [Piece]) -> List<Piece> {
  claim result.size == proposed.size
    and every i in 0..result.size { result[i].bars == proposed[i].bars }

  proposed.map(piece => Piece { ..piece, take_number: picks.get(piece) else piece.take_number })
}
