// Films that are too large to log by requests in a test, so the exports are called directly.
import calls { Edit }
import tasks
import server/backend { fake_user }
import server/private_rows { Private }
import server/saved_state
import ../share/music { piece, played, score_of }
import ./cue { Cue }
import ./cues { CueEntry }
import ./films
import ./privacy { Request }
import ./state { Film, State, empty_state }

// Ada's film "f". Each cue is approved from its first take, and all its others are wholly spoiled.
fn film_of(cue_count: Int, take_count: Int) -> State {
  var db = empty_state()
  db.films.insert("f", Private("f", Film { title: "Harbor Lights" }))
  db.crew.insert(("f", "ada"), :arranger)
  spoiled = played(1, 999, List.filled_by(999, i => i + 1))
  for number in 1..=cue_count {
    approved = Cue {
      slate: "M{number}",
      title: "Chase",
      score: score_of(999, []),
      takes: [played(1, 999)] + List.filled(take_count - 1, spoiled),
      approval: :given([piece(1, 1, 999)], Moment.epoch()),
    }

    db.save_decision("f", "c{number}", approved)
  }

  db
}

test "a film with very many spoiled takes doesn't lock its crew out of their films" {
  set_time_limit(2m)
  db = film_of(45, 200)
  as_for_a_request = tasks.Limits { memory: 256 << 20 }
  listed = tasks.isolated(limits: as_for_a_request, () => films.mine(fake_user("ada"), db))
  expect listed.map(film => film.approved_count) == [45]
}

// A change needs a film of its own, which counts toward the limit. Its takes fill about 46 MB, and
// one cue's about 1 MB, so there's room for copies of ten cues.
test "no request holds the takes of more than a few cues at once" {
  set_time_limit(2m)
  entry = CueEntry { slate: "M1", title: "Chase", bars: 999 }
  request: Request? = each(
    none,
    some(:heading),
    some(:rename(Edit.of("Harbor Lights", "Fog"))),
    some(:move_cue("c2", "c1")),
    some(:crew_list),
    some(:progress),
    some(:cue("c1")),
    some(:add_cue(CueEntry { ..entry, slate: "New" })),
    some(:change_cue("c1", Edit.of(entry, CueEntry { ..entry, slate: "New" }))),
    some(:sheet),
  )

  expect tasks.isolated(limits: tasks.Limits { memory: 56 << 20 }, () => {
    var db = film_of(40, 30), tx = saved_state.fake_tx("ada", Moment.epoch())
    if request is some(about_film) {
      privacy.send(fake_user("ada"), edit db, edit tx, "f", about_film)
    } else {
      _ = films.mine(fake_user("ada"), db)
    }
  }) succeeds
}
