// The arranger's choices for a cue, and the edit that they put on offer. She may pick another take
// for a piece, and moving a join makes the whole edit her version. Neither adds a join.
import json { Json }
import storage
import ../../share/edit_rules { is_edit, is_moved, is_usable }
import ../../share/edits
import ../../share/music { Bar, Piece, Score, Take }
import ./joins

pub data Choices {
  picked: List<Piece> = [],   // Each stands in for whichever take is proposed for its bars.
  version: List<Piece> = [],  // The whole edit as she has it, once she has moved a join.
}

pub Choices is Json

// An edit with more joins than the proposal couldn't be approved, and one with fewer can't be good.
fn Choices.has_version_for(self, proposed: [Piece]) -> Bool {
  not @version.is_empty() and @version.size == proposed.size
}

pub type Warning =
  | hidden_bad_version  // She's offered the proposal in place of a version that's no longer good.
  | bad_version         // The edit on offer is her version, and it's no longer good.
  | bad_pick            // It's the proposal, with a pick that's no longer good.

pub fn Choices.warnings(self, score: Score, takes: [Take], proposed: [Piece]) -> List<Warning> {
  spec has_bad_version = @version.size > 0 and not is_edit(score, takes, @version)
  claim result.has(:hidden_bad_version) == (has_bad_version and @version.size != proposed.size)
  claim result.has(:bad_version) == (has_bad_version and @version.size == proposed.size)
  claim result.any(stops_approval) == not is_edit(score, takes, @offered(proposed))

  var found = List<Warning>()
  is_on_offer = @has_version_for(proposed)
  if not @version.is_empty() and not edits.holds(score, takes, @version) {
    found.push(if is_on_offer { :bad_version } else { :hidden_bad_version })
  }

  if not is_on_offer and not edits.holds(score, takes, applied(self, proposed)) {
    found.push(:bad_pick)
  }

  found
}

pub fn stops_approval(warning: Warning) -> Bool { warning is not :hidden_bad_version }

// The edit that's on her screen.
pub fn Choices.offered(self, proposed: [Piece]) -> List<Piece> {
  claim result.size == proposed.size
  claim result == if @version.size == proposed.size { @version } else { applied(self, proposed) }

  if @has_version_for(proposed) { @version } else { applied(self, proposed) }
}

pub fn Choices.move_join(edit self, proposed: [Piece], join: Int, bar: Bar) {
  claim is_moved(old @offered(proposed), @offered(proposed), join, bar)
  claim @version == @offered(proposed) and @picked == old @picked

  @version = joins.moved(@offered(proposed), join, bar)
}

pub fn Choices.pick(edit self, proposed: [Piece], piece: Piece) {
  claim @picked.has(piece)
  claim every other in @picked { other == piece or other.bars != piece.bars }
  claim every other in old @picked { other.bars == piece.bars or @picked.has(other) }
  claim old @has_version_for(proposed) or @version == old @version

  // On her screen, the piece that has those bars gets that take, and nothing else changes.
  spec earlier = old @offered(proposed)
  claim every i, now in @offered(proposed) {
    now == if earlier[i].bars == piece.bars { piece } else { earlier[i] }
  }

  @picked = @picked.filter(other => other.bars != piece.bars) + [piece]
  if @has_version_for(proposed) {
    @version = @version.map(other => if other.bars == piece.bars { piece } else { other })
  }
}

pub fn candidates(score: Score, takes: [Take], piece: Piece) -> List<Int> {
  claim every take_number: Int {
    result.has(take_number) == is_usable(score, takes, Piece { take_number, bars: piece.bars })
  }

  var numbers = List<Int>()
  for take_number in 1..=takes.size {
    if edits.can_use(score, takes, Piece { take_number, bars: piece.bars }) {
      numbers.push(take_number)
    }
  }

  numbers
}

// A pick stays even if its take has been spoiled there since. Changing it behind her back could
// have her approve a take that she hasn't chosen.
fn applied(choices: Choices, proposed: [Piece]) -> List<Piece> {
  claim result.size == proposed.size
    and every i in 0..result.size { result[i].bars == proposed[i].bars }
  claim every i in 0..result.size {
    if choices.picked.any(pick => pick.bars == proposed[i].bars) {
      choices.picked.has(result[i])
    } else {
      result[i] == proposed[i]
    }
  }

  proposed.map(piece => choices.picked.first_where(pick => pick.bars == piece.bars) else piece)
}

// Keeps her choices in her tab. `proposed` is empty while the cue has no edit.
pub helper kept_choices(cue_id: Text, proposed: List<Piece>) {
  // The key is from when she could only pick takes.
  live kept = storage.slot("picks/{cue_id}", Choices {}, area: :session)
  pub live value = @kept.value
  pub live offered = @value.offered(proposed)

  pub fn pick(piece: Piece) {
    proposal = proposed
    @kept.change(it => it.pick(proposal, piece))
  }

  pub fn move_join(join: Int, bar: Bar) {
    proposal = proposed
    @kept.change(it => it.move_join(proposal, join, bar))
  }

  pub fn drop_version() { @kept.change(it => it.version.clear()) }
  pub fn drop_all() { @kept.set(Choices {}) }
}
