// Where several takes are clean for the same piece, the arranger may prefer another to the proposed
// one. That never adds a join.
import json { Json }
import ../../share/edit_rules { is_usable }
import ../../share/edits
import ../../share/music { Piece, Score, Take }

// The pieces that she has picked. Each stands in for whichever take is proposed for its bars.
pub data Swaps { picked: List<Piece> = [] }

pub Swaps is Json

pub fn Swaps.pick(edit self, piece: Piece) {
  claim @picked.has(piece)
  claim every other in @picked { other == piece or other.bars != piece.bars }
  claim every other in old @picked { other.bars == piece.bars or @picked.has(other) }

  @picked = @picked.filter(other => other.bars != piece.bars) + [piece]
}

pub fn candidates(score: Score, takes: [Take], piece: Piece) -> List<Int> {
  claim every take_number: Int {
    result.has(take_number) == is_usable(score, takes, Piece { take_number, bars: piece.bars })
  }

  var numbers = List<Int>()
  for take_number in 1..=takes.size {
    if edits.can_use(score, takes, Piece { take_number, bars: piece.bars }) {
      numbers.push(take_number)
    }
  }

  numbers
}

// A pick stays even if its take has been spoiled there since. Changing it behind her back could
// have her approve a take that she hasn't chosen.
pub fn applied(picks: Swaps, proposed: [Piece]) -> List<Piece> {
  claim result.size == proposed.size
    and every i in 0..result.size { result[i].bars == proposed[i].bars }
  claim every i in 0..result.size {
    if picks.picked.any(pick => pick.bars == proposed[i].bars) {
      picks.picked.has(result[i])
    } else {
      result[i] == proposed[i]
    }
  }

  proposed.map(piece => picks.picked.first_where(pick => pick.bars == piece.bars) else piece)
}
