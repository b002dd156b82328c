// Films that are too large to log by requests in a test, so the exports are called directly.
import tasks
import server/backend { fake_user }
import server/private_rows { Private }
import ../share/music { piece, played, score_of }
import ./cue { Cue }
import ./films
import ./state { Film, State, empty_state }

// Ada's film "f". Each cue is approved from its first take, and all its others are wholly spoiled.
fn film_of(cue_count: Int, take_count: Int) -> State {
  var db = empty_state()
  db.films.insert("f", Private("f", Film { title: "Harbor Lights" }))
  db.crew.insert(("f", "ada"), :arranger)
  spoiled = played(1, 999, List.filled_by(999, i => i + 1))
  for number in 1..=cue_count {
    approved = Cue {
      slate: "M{number}",
      title: "Chase",
      score: score_of(999, []),
      takes: [played(1, 999)] + List.filled(take_count - 1, spoiled),
      approval: :given([piece(1, 1, 999)], Moment.epoch()),
    }

    db.save_decision("f", "c{number}", approved)
  }

  db
}

test "a film with very many spoiled takes doesn't lock its crew out of their films" {
  set_time_limit(2m)
  db = film_of(45, 200)
  as_for_a_request = tasks.Limits { memory: 256 << 20 }
  listed = tasks.isolated(limits: as_for_a_request, () => films.mine(fake_user("ada"), db))
  expect listed.map(film => film.approved_count) == [45]
}
