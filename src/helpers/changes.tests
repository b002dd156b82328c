// What someone can do to a cue while a screen is showing it, or is away from it.
import random { Rng }
import ../../share/music { Bar, Margin }
import ./sessions { Session }

// Each case does what the session's method of that name does.
pub type Change =
  | rescore(length: Bar, join_points: Text)
  | set_margins(run_up: Margin, ring_out: Margin)
  | record(first: Bar, last: Bar, spoiled: Text)
  | correct(number: Int, first: Bar, last: Bar, spoiled: Text)

pub fn make_change(today: Session, change: Change) {
  match change {
    :rescore(length, join_points) => today.rescore(length, join_points)
    :set_margins(run_up, ring_out) => today.set_margins(run_up, ring_out)
    :record(first, last, spoiled) => today.record(first, last, spoiled)
    :correct(number, first, last, spoiled) => today.correct(number, first, last, spoiled)
  }
}

// This is for a cue that has a take, and may change its call.
pub fn change_at_random(today: Session, edit rng: Rng) {
  join_points: [Str] = ["9, 17, 25", "9, 25", "5, 9, 13, 17, 21, 25, 29"]
  change: Change = match rng.below(5) {
    0 => :rescore(32, join_points[rng.below(3)])
    1 => :correct(rng.between(1, today.shown().takes.size), 1, 32, "12, {rng.between(1, 32)}")
    2 => :record(7, 17, "11")
    else => :set_margins(rng.below(4), rng.below(3))
  }

  make_change(today, change)
}
