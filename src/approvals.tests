import tasks
import server/scenarios { kill, start }
import ../share/music { Margin, SixBits, SmallSession, SmallTake, bars_in, piece }
import ../share/take_entry { TakeEntry }
import ./helpers/sessions { Session, covered_session, patched, patched_session, session }
import ./main { play }
import ./progress
import ./takes

fn two_pieces() -> List<Piece> { [piece(1, 1, 16), piece(2, 17, 32)] }

test "only the arranger approves an edit, or withdraws her approval" with scenarios {
  play(() => {
    today = covered_session()
    other = if each(true, false) { copy today.eli } else { copy today.lou }
    expect other.send(today.approving(two_pieces())) fails e
      and e.message == "Only the arranger can approve an edit."
    today.approve()
    expect today.approval() is :given(pieces, _) and pieces == two_pieces()

    withdrawing =
      Server.approvals.withdraw(today.film, today.cue, Seen.of(today.shown().edit_status))
    expect other.send(withdrawing) fails e and e.kind is :forbidden
    today.ada.send(withdrawing)
    expect today.approval() is :not_given
  })
}

test "she can approve any edit with the fewest joins, and nothing else" with scenarios {
  play(() => {
    today = covered_session()
    not_edits: List<List<Piece>> = [
      [],
      [piece(1, 1, 32)],
      [piece(1, 1, 16)],
      [piece(1, 1, 12), piece(2, 13, 32)],
    ]
    for pieces in not_edits {
      expect today.ada.send(today.approving(pieces)) fails e and e.message.contains("isn't an edit")
    }

    roundabout = [piece(1, 1, 8), piece(2, 9, 24), piece(1, 25, 32)]
    expect today.ada.send(today.approving(roundabout)) fails e and e.message.contains("fewer joins")
    today.ada.send(today.approving([piece(1, 1, 8), piece(2, 9, 32)]))
  })
}

test "spoiling one of its bars ends an approval for good, even after a restart" with scenarios {
  play(() => {
    today = covered_session()
    today.approve()
    today.correct(2, 9, 32, "32")
    expect today.approval() is :lapsed(:spoiled(2, 32), _)
    today.correct(2, 9, 32)
    kill()
    start([])
    expect today.approval() is :lapsed(:spoiled(2, 32), _)
    today.approve()
    expect today.approval() is :given(_, _)
  })
}

test "withdrawing doesn't wipe a lapse, and needs an approval to withdraw" with scenarios {
  play(() => {
    today = covered_session()
    if each(true, false) {
      today.approve()
      today.correct(2, 9, 32, "32")
    }

    seen = today.shown().edit_status
    expect today.ada.send(Server.approvals.withdraw(today.film, today.cue, Seen.of(seen))) fails e
      and e.message == "There's no approval to withdraw."
    expect today.approval() == seen.approval
  })
}

test "an approval lapses even if another take could stand in" with scenarios {
  play(() => {
    today = covered_session()
    today.approve()
    today.correct(1, 1, 32, "16, 20")
    expect today.approval() is :lapsed(:spoiled(1, 16), _)
    expect today.shown().edit_status.proposed == some([piece(1, 1, 8), piece(2, 9, 32)])
  })
}

test "an approval outlasts whatever leaves its edit good" with scenarios {
  play(() => {
    today = covered_session()
    today.approve()
    today.correct(1, 1, 32, "17-32")
    today.correct(2, 10, 32, "16")
    today.rescore(32, "5, 17")
    today.record(1, 32)
    expect today.approval() is :given(pieces, _) and pieces == two_pieces()
    expect today.shown().edit_status.proposed == some([piece(3, 1, 32)])
  })
}

test "an approval lapses if a take turns out shorter" with scenarios {
  play(() => {
    today = covered_session()
    today.approve()
    today.correct(2, 9, 30)
    expect today.approval() is :lapsed(:not_played(2, 31), _)
  })
}

test "an approval lapses if the cue grows, or loses the join that it uses" with scenarios {
  play(() => {
    today = covered_session()
    today.approve()
    (length, join_points) = each((33, "9, 17"), (32, "9, 25"))
    today.rescore(length, join_points)
    expect today.approval() is :lapsed(:new_score, _)
  })
}

test "an approval lapses just when a correction costs it a bar of a run-up or ring-out that it needs"
    with scenarios {
  play(() => {
    today = patched_session()
    approval = today.approval()
    today.correct(2, 7, 17, "7, 17")
    today.correct(1, 1, 32, "9-15")
    expect today.approval() == approval

    correction: (Int, music.Bar, music.Bar, Text, cue.Cause) = each(
      (1, 1, 32, "12, 16", :spoiled(1, 16)),
      (2, 7, 17, "7-8", :spoiled(2, 8)),
      (2, 8, 17, "", :not_played(2, 7)),
      (2, 7, 16, "7", :not_played(2, 17)),
    )
    (number, first, last, spoiled, expected) = correction
    today.correct(number, first, last, spoiled)
    expect today.approval() is :lapsed(cause, _) and cause == expected
  })
}

test "if she asks more of a take than it has, the lapse blames no take" with scenarios {
  play(() => {
    today = patched_session()
    today.set_margins(2, 1, "9")
    today.correct(2, 7, 17, "8")
    expect today.approval() is :given(pieces, _) and pieces == patched()

    (run_up, ring_out, silences) = each((2, 1, ""), (2, 2, "9"), (3, 1, "17"))
    today.set_margins(run_up, ring_out, silences)
    expect today.approval() is :lapsed(:new_score, _)
  })
}

test "whichever of an approval and a spoiled bar comes first, the approval doesn't stand"
    with scenarios {
  play(() => {
    simulate(only: [], () => {
      today = covered_session()
      was = TakeEntry { first: 9, last: 32 }
      spoiled = calls.Edit.of(was, TakeEntry { ..was, spoiled: "30" })
      spoiling = Server.takes.correct(today.film, today.cue, 2, spoiled)
      approving = today.approving(two_pieces())
      replies = tasks.map_index(2, i => {
        if i == 0 { today.ada.post_call(approving) } else { today.eli.post_call(spoiling) }
      })

      expect replies[1].status() == 200
      if replies[0].status() == 200 {
        expect today.approval() is :lapsed(:spoiled(2, 30), _)
      } else {
        expect replies[0].contains("Have another look") and today.approval() is :not_given
      }
    })
  })
}

// ## Against a plain model
// The claims stop at the exports, so this goes through real requests, the disk and restarts.

type TakeIndex = Int where 0 <= it < 4

type Step =
  | log(SmallTake)
  | correct(TakeIndex, SmallTake)
  | rejoin(SixBits)
  | set_margins(run_up: Margin, ring_out: Margin, silences: SixBits)
  | approve
  | withdraw
  | restart

type Steps = List<Step> where it.size <= 12

// An approved edit is the number of the take that each bar comes from.
type Verdict = not_given | given(List<Int>) | lapsed(blamed_take: Int?)

fn take_for_each_bar(pieces: [Piece]) -> List<Int> {
  pieces.flat_map(piece => List.filled(piece.bars.bar_count(), piece.take_number))
}

fn is_good(model: SmallSession, numbers: [Int]) -> Bool {
  [1, 2, 3, 4, 5, 6].all(bar => model.may_follow(numbers.get(bar - 2), numbers[bar - 1], bar))
}

fn typed(bits: SixBits) -> Text { bars_in(bits).map(bar => "{bar}").join(" ") }

fn verdict_shown(today: Session) -> Verdict {
  match today.approval() {
    :not_given => :not_given
    :given(pieces, _) => :given(take_for_each_bar(pieces))
    :lapsed(:spoiled(number, _) | :not_played(number, _), _) => :lapsed(number)
    :lapsed(:new_score, _) => :lapsed(none)
  }
}

test "the server agrees with a plain model of one cue" (steps: Steps) with scenarios {
  set_time_limit(5m)
  play(() => {
    today = session()
    today.rescore(6, "")
    var model = SmallSession { joins: 0 }, verdict = Verdict.not_given

    // Random takes seldom cover a cue, so it starts with an approved edit of two.
    opening: List<Step> = [
      :rejoin(0b001000),
      :log(SmallTake { clean: 0b001111, also_played: 0b010000 }),
      :log(SmallTake { clean: 0b111100, also_played: 0b000010 }),
      :approve,
    ]
    for step in opening + steps {
      match step {
        :log(small) => if model.log.size < 4 {
          entry = take_entry.entry_of(small.recording())
          today.record(entry.first, entry.last, entry.spoiled)
          model.log.push(small)
        }
        :correct(index, small) => if index < model.log.size {
          entry = take_entry.entry_of(small.recording())
          today.correct(index + 1, entry.first, entry.last, entry.spoiled)
          model.log[index] = small
        }
        :rejoin(joins) => if model.silences & joins == model.silences {
          today.rescore(6, typed(joins))
          model.joins = joins
        } else {
          expect today.rescore(6, typed(joins)) fails e and e.field == "silences"
        }
        :set_margins(run_up, ring_out, wanted) => {
          silences = wanted & model.joins & 0b111110
          today.set_margins(run_up, ring_out, typed(silences))
          model = SmallSession { ..model, run_up, ring_out, silences }
        }
        :approve => if today.shown().edit_status.proposed is some(pieces) {
          today.approve()
          verdict = :given(take_for_each_bar(pieces))
          expect is_good(model, take_for_each_bar(pieces))
        }
        :withdraw => {
          withdrawing =
            Server.approvals.withdraw(today.film, today.cue, Seen.of(today.shown().edit_status))
          expect (today.ada.post_call(withdrawing).status() == 200) == (verdict is :given(_))
          if verdict is :given(_) { verdict = :not_given }
        }
        :restart => {
          kill()
          start([])
        }
      }

      if verdict is :given(numbers) and not is_good(model, numbers) {
        verdict = :lapsed(if step is :correct(index, _) { some(index + 1) } else { none })
      }

      expect verdict_shown(today) == verdict
      expect today.shown().edit_status.proposed.map(pieces => pieces.size - 1)
        == model.fewest_joins()

      is_roundabout = verdict is :given(numbers)
        and [1, 2, 3, 4, 5].count(i => numbers[i] != numbers[i - 1]) != model.fewest_joins()
      row = today.lou.send(Server.progress.of_film(today.film)).cues[0]
      on_sheet = today.lou.send(Server.approvals.sheet(today.film)).approved.first()?.fewer_joins
      expect row.could_have_fewer_joins == is_roundabout
      expect on_sheet == if is_roundabout { model.fewest_joins() } else { none }
    }
  })
}
