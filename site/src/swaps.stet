// Where several takes are clean for the same piece, the arranger may prefer another to the proposed
// one, and she may move a join. Neither adds a join.
import json { Json }
import ../../share/edit_rules { is_edit, is_moved, is_usable }
import ../../share/edits
import ../../share/music { Bar, Piece, Score, Take }
import ./joins

pub data Swaps {
  picked: List<Piece> = [],   // Each stands in for whichever take is proposed for its bars.
  version: List<Piece> = [],  // The whole edit as she has it, once she has moved a join.
}

pub Swaps is Json

// An edit with more joins than the proposal couldn't be approved, and one with fewer can't be good.
pub fn Swaps.has_version_for(self, proposed: [Piece]) -> Bool {
  not @version.is_empty() and @version.size == proposed.size
}

// Whether she's offered the proposal in place of a version that's no longer good.
pub fn Swaps.hides_bad_version(self, score: Score, takes: [Take], proposed: [Piece]) -> Bool {
  claim result
    == (@version.size > 0
      and @version.size != proposed.size
      and not is_edit(score, takes, @version))

  not (@version.is_empty() or @has_version_for(proposed) or edits.holds(score, takes, @version))
}

// The edit that's on her screen.
pub fn Swaps.offered(self, proposed: [Piece]) -> List<Piece> {
  claim result.size == proposed.size
  claim result == if @version.size == proposed.size { @version } else { applied(self, proposed) }

  if @has_version_for(proposed) { @version } else { applied(self, proposed) }
}

pub fn Swaps.move_join(edit self, proposed: [Piece], join: Int, bar: Bar) {
  claim is_moved(old @offered(proposed), @offered(proposed), join, bar)
  claim @version == @offered(proposed) and @picked == old @picked

  @version = joins.moved(@offered(proposed), join, bar)
}

pub fn Swaps.pick(edit self, proposed: [Piece], piece: Piece) {
  claim @picked.has(piece)
  claim every other in @picked { other == piece or other.bars != piece.bars }
  claim every other in old @picked { other.bars == piece.bars or @picked.has(other) }
  claim old @has_version_for(proposed) or @version == old @version

  // On her screen, the piece that has those bars gets that take, and nothing else changes.
  spec earlier = old @offered(proposed)
  claim every i, now in @offered(proposed) {
    now == if earlier[i].bars == piece.bars { piece } else { earlier[i] }
  }

  @picked = @picked.filter(other => other.bars != piece.bars) + [piece]
  if @has_version_for(proposed) {
    @version = @version.map(other => if other.bars == piece.bars { piece } else { other })
  }
}

pub fn candidates(score: Score, takes: [Take], piece: Piece) -> List<Int> {
  claim every take_number: Int {
    result.has(take_number) == is_usable(score, takes, Piece { take_number, bars: piece.bars })
  }

  var numbers = List<Int>()
  for take_number in 1..=takes.size {
    if edits.can_use(score, takes, Piece { take_number, bars: piece.bars }) {
      numbers.push(take_number)
    }
  }

  numbers
}

// A pick stays even if its take has been spoiled there since. Changing it behind her back could
// have her approve a take that she hasn't chosen.
fn applied(picks: Swaps, proposed: [Piece]) -> List<Piece> {
  claim result.size == proposed.size
    and every i in 0..result.size { result[i].bars == proposed[i].bars }
  claim every i in 0..result.size {
    if picks.picked.any(pick => pick.bars == proposed[i].bars) {
      picks.picked.has(result[i])
    } else {
      result[i] == proposed[i]
    }
  }

  proposed.map(piece => picks.picked.first_where(pick => pick.bars == piece.bars) else piece)
}
