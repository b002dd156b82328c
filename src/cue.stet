// A cue as it's saved, and how its approval is given and lost.
import calls
import ../share/edit_rules { has_fewest_joins, is_edit, is_supplied }
import ../share/edits
import ../share/music { Piece, Score, Take }
import ./cue_rules { is_true_cause }
import ./state { Title }

// The short name that's called before a take, such as 3M2 for the second cue in the third reel.
pub type Slate = Text
  where not it.is_blank() and it.char_count() <= 12, "Enter a slate of up to 12 characters."

// Why an approved edit stopped being good.
pub type Cause =
  | spoiled(take_number: Int, bar: Int)
  | not_played(take_number: Int, bar: Int)
  | new_score

pub type Approval =
  | not_given
  | given(pieces: List<Piece>, at: Moment)
  | lapsed(cause: Cause, at: Moment)

pub data Cue {
  slate: Slate,
  title: Title,
  score: Score,
  is_cut: Bool = false,  // A cue that's cut from the film keeps its takes, but isn't asked for.
  takes: List<Take> = [],
  approval: Approval = :not_given,
} where takes.all(recording => recording.played.last <= score.bars)

pub fn Cue.approve(edit self, pieces: List<Piece>, now: Moment) {
  claim succeeds == (is_edit(@score, @takes, pieces) and has_fewest_joins(@score, @takes, pieces))
  claim if succeeds { @approval == :given(pieces, now) }

  if not edits.holds(@score, @takes, pieces) {
    fail calls.invalid(
      "That isn't an edit of the clean takes. A bar may be spoiled, or a run-up or ring-out missing."
    )
  }

  if not edits.is_shortest(@score, @takes, pieces) {
    fail calls.invalid("There's an edit with fewer joins.")
  }

  @approval = :given(pieces, now)
}

// Returns how many joins the shortest edit has, if that's fewer than the approved one. A cue that's
// cut won't be assembled, so it gives none.
pub fn Cue.fewer_joins(self) -> Int? {
  claim (result is not none) == @has_edit_with_fewer_joins()
  claim if result is some(joins) { @is_fewest_joins(joins) }

  if @is_cut { return none }
  :given(pieces, _) = @approval else return none
  prove every other: List<Piece> {
    if is_edit(@score, @takes, other) { edits.best_edit(@score, @takes) is not none }
  } by {
    if is_edit(@score, @takes, other) { edits.no_edit_is_missed(@score, @takes, other) }
  }

  shortest = try edits.best_edit(@score, @takes)
  if shortest.size < pieces.size { shortest.size - 1 } else { none }
}

pub spec fn Cue.has_edit_with_fewer_joins(self) -> Bool {
  not @is_cut and @approval is :given(pieces, _) and not has_fewest_joins(@score, @takes, pieces)
}

pub spec fn Cue.is_fewest_joins(self, joins: Int) -> Bool {
  any pieces: List<Piece> {
    is_edit(@score, @takes, pieces)
      and has_fewest_joins(@score, @takes, pieces)
      and pieces.size == joins + 1
  }
}

// Ends the approval if its edit is no longer good. The lapse is saved, and not worked out when the
// cue is read, so that taking a mark off again doesn't bring the approval back.
pub fn Cue.review_approval(edit self, earlier_score: Score, now: Moment) {
  claim @has_reviewed(old @approval, earlier_score, now)
  claim if old @approval is :given(pieces, _) and is_edit(earlier_score, @takes, pieces) {
    @approval == old @approval or @approval == :lapsed(:new_score, now)
  }

  if @approval is :given(pieces, _) and not edits.holds(@score, @takes, pieces) {
    @approval = :lapsed(cause_of_lapse(earlier_score, @takes, pieces), now)
  }
}

// The approval is as it was, unless that was of an edit that's no longer good.
pub spec fn Cue.has_reviewed(self, earlier: Approval, earlier_score: Score, now: Moment) -> Bool {
  if earlier is :given(pieces, _) and not is_edit(@score, @takes, pieces) {
    @approval is :lapsed(cause, at)
      and at == now
      and is_true_cause(cause, earlier_score, @takes, pieces)
  } else {
    @approval == earlier
  }
}

// A take is judged by the score from before the change, so that it isn't blamed for a bar that the
// arranger has only just asked for.
fn cause_of_lapse(earlier_score: Score, takes: [Take], pieces: [Piece]) -> Cause {
  claim is_true_cause(result, earlier_score, takes, pieces)
  claim if is_edit(earlier_score, takes, pieces) { result == :new_score }

  for done, piece in pieces {
    invariant every i in 0..done { is_supplied(earlier_score, takes, pieces[i]) }

    recording = takes[piece.take_number - 1]
    needed = earlier_score.with_margins(piece.bars)
    for bar in needed.first..=needed.last {
      is_heard = piece.bars.first - 1 <= bar <= piece.bars.last
      if is_heard and recording.spoiled.has(bar) { return :spoiled(piece.take_number, bar) }
      if not recording.played.has(bar) { return :not_played(piece.take_number, bar) }
    }
  }

  :new_score
}
