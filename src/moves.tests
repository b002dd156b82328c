// What a move in the running order does to the cue that's called for.
import server/scenarios
import ../share/bar_lists
import ./main { play }
import ./progress { turn_to }
import ./sessions { Session, session }
import ./films

with scenarios

// Lists 1M1 to 1M5, and logs a take of 1M3 that leaves bars 9–16 to record.
fn in_the_middle_of_1m3() -> (Session, Session, Session, Session, Session) {
  m1 = session()
  (m2, m3) = (turn_to(m1, "1M2", "Chase"), turn_to(m1, "1M3", "Dawn"))
  (m4, m5) = (turn_to(m1, "1M4", "Pier"), turn_to(m1, "1M5", "Finale"))
  m3.record(1, 32, "12")
  (m1, m2, m3, m4, m5)
}

fn move(moved: Session, above: Session?) {
  moved.ada.send(Server.films.move_cue(moved.film, moved.cue, above?.cue))
}

fn call(today: Session) -> Text {
  next = today.lou.send(Server.progress.of_film(today.film)).up_next else return "nothing"
  "{next.slate}, {bar_lists.named(next.to_record[0])}"
}

test "tidying the other cues leaves the orchestra on its own" {
  play(() => {
    (m1, _, _, m4, m5) = in_the_middle_of_1m3()
    move(m5, m4)
    expect call(m1) == "1M3, bars 9–16"
    move(m1, none)
    expect call(m1) == "1M3, bars 9–16"
  })
}

test "the orchestra stays on a cue that's moved up, and leaves one that's moved down" {
  play(() => {
    (m1, m2, m3, _, _) = in_the_middle_of_1m3()
    move(m3, m2)
    expect call(m1) == "1M3, bars 9–16"
    move(m3, none)
    expect call(m1) == "1M1, bars 1–32"
  })
}

test "the orchestra turns to a cue that's made the first unfinished one, but not to a cut one" {
  play(() => {
    (m1, m2, _, m4, m5) = in_the_middle_of_1m3()
    m1.set_cut(true)
    m4.set_cut(true)
    move(m4, m1)
    expect call(m1) == "1M3, bars 9–16"
    move(m5, m2)
    expect call(m1) == "1M5, bars 1–32"
  })
}
