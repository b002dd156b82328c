// Works out which bars an edit could already use, and which are still to be recorded.
import ./edit_rules { is_between_joins, is_clean_in, is_covered, is_edit }
import ./edits
import ./music { Bar, Piece, Score, Stretch, Take }

// Returns what's left to record, in order. Each stretch runs from one permitted join to another, so
// a clean take of it with its run-up and ring-out is sure to be usable.
pub fn gaps(score: Score, takes: [Take]) -> List<Stretch> {
  claim lists_the_gaps(score, takes, result, score.bars + 1)

  var found = List<Stretch>(), next: Int = 1
  while next <= score.bars {
    invariant 1 <= next <= score.bars + 1
    invariant next == 1 or next == score.bars + 1 or score.join_points.has(next)
    invariant lists_the_gaps(score, takes, found, next)

    if edits.longest_piece(score, takes, next) is some(piece) {
      next = piece.bars.last + 1
      continue
    }

    last = section_end(score, next)
    prove every bar in next..=last { not is_covered(score, takes, bar) }

    // Sections that are next to each other are best played in one go.
    if found.last() is some(previous) and previous.last + 1 == next {
      found[found.size - 1] = Stretch { first: previous.first, last }
    } else {
      found.push(Stretch { first: next, last })
    }

    next = last + 1
  }

  found
}

// The stretches have just the bars before `next` that aren't covered, in order, and don't touch.
spec fn lists_the_gaps(score: Score, takes: [Take], stretches: [Stretch], next: Int) -> Bool {
  (every gap in stretches {
    is_between_joins(score, gap.first, gap.last) and gap.last < next
  })
    and (every i in 1..stretches.size { stretches[i - 1].last + 1 < stretches[i].first })
    and every bar in 1..next {
      is_covered(score, takes, bar) != (any gap in stretches { gap.first <= bar <= gap.last })
    }
}

// Returns the first bar from `first` on after which an edit could change takes, or end.
fn section_end(score: Score, first: Bar) -> Bar {
  require first <= score.bars
  claim first <= result <= score.bars and score.may_leave(result)
  claim every bar in first..result { not score.join_points.has(bar + 1) }

  for bar in first..score.bars {
    if score.may_leave(bar) { return bar }
  }

  score.bars
}

// The orchestra is never sent home without an edit, and never kept once there is one.
pub proof fn done_means_there_is_an_edit(score: Score, takes: [Take]) {
  claim gaps(score, takes).is_empty() == (edits.best_edit(score, takes) is not none)

  if edits.best_edit(score, takes) is some(pieces) and gaps(score, takes).first() is some(gap) {
    edits.every_bar_is_heard_clean(score, takes, pieces, gap.first)
  }
}

// `stranded` bars are clean in some take, but no take could supply a piece between the join points
// on either side of them. So they have to be played again too.
pub type Cover = covered | stranded | missing

pub data Run { bars: Stretch, cover: Cover }

// Divides the whole cue into runs of bars that are in the same state, for drawing.
pub fn runs(score: Score, takes: [Take]) -> List<Run> {
  claim draws_up_to(score, takes, result, score.bars + 1)

  uncovered = gaps(score, takes)
  var found = List<Run>()
  for bar in 1..score.bars + 1 {
    invariant draws_up_to(score, takes, found, bar)

    cover = cover_of(bar, uncovered, takes)
    prove cover == true_cover(score, takes, bar)
    if found.last() is some(run) and run.cover == cover {
      found[found.size - 1].bars = Stretch { first: run.bars.first, last: bar }
    } else {
      found.push(Run { bars: Stretch { first: bar, last: bar }, cover })
    }
  }

  found
}

// The runs follow one another from bar 1 until just before `next`, and each bar is drawn as it is.
spec fn draws_up_to(score: Score, takes: [Take], drawn: [Run], next: Int) -> Bool {
  (every i in 0..drawn.size {
    every bar in drawn[i].bars.first..=drawn[i].bars.last {
      drawn[i].cover == true_cover(score, takes, bar)
    }
  })
    and (every i in 1..drawn.size {
      drawn[i].bars.first == drawn[i - 1].bars.last + 1 and drawn[i].cover != drawn[i - 1].cover
    })
    and if drawn.size == 0 {
      next == 1
    } else {
      drawn[0].bars.first == 1 and drawn[drawn.size - 1].bars.last + 1 == next
    }
}

spec fn true_cover(score: Score, takes: [Take], bar: Int) -> Cover {
  if is_covered(score, takes, bar) { return :covered }
  if (any i in 0..takes.size { is_clean_in(takes, i + 1, bar) }) { :stranded } else { :missing }
}

fn cover_of(bar: Bar, uncovered: [Stretch], takes: [Take]) -> Cover {
  if not uncovered.any(gap => gap.has(bar)) { return :covered }
  if takes.any(recording => recording.is_clean(bar)) { :stranded } else { :missing }
}
