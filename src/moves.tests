// What a move in the running order does to the cue that's called for.
import calls { Edit }
import server/backend { fake_user }
import server/private_rows { Private }
import server/saved_state
import server/scenarios
import ../share/bar_lists
import ../share/music { score_of }
import ../share/take_entry { TakeEntry }
import ./cue { Cue }
import ./cues
import ./films
import ./helpers/sessions { Session, called, session, turn_to }
import ./main { play }
import ./progress
import ./state { Film, State, empty_state }
import ./takes

// Lists 1M1 to 1M5, and logs a take of 1M3 that leaves bars 9–16 to record.
fn in_the_middle_of_1m3() -> (Session, Session, Session, Session, Session) {
  m1 = session()
  (m2, m3) = (turn_to(m1, "1M2", "Chase"), turn_to(m1, "1M3", "Dawn"))
  (m4, m5) = (turn_to(m1, "1M4", "Pier"), turn_to(m1, "1M5", "Finale"))
  m3.record(1, 32, "12")
  (m1, m2, m3, m4, m5)
}

fn move(moved: Session, above: Session?) {
  moved.ada.send(Server.films.move_cue(moved.film, moved.cue, above?.cue))
}

fn call(today: Session) -> Text {
  next = today.lou.send(Server.progress.of_film(today.film)).up_next else return "nothing"
  "{next.slate}, {bar_lists.named(next.to_record[0])}"
}

test "tidying the other cues leaves the orchestra on its own" with scenarios {
  play(() => {
    (m1, _, _, m4, m5) = in_the_middle_of_1m3()
    move(m5, m4)
    expect call(m1) == "1M3, bars 9–16"
    move(m1, none)
    expect call(m1) == "1M3, bars 9–16"
  })
}

test "the orchestra stays on a cue that's moved up, and leaves one that's moved down"
    with scenarios {
  play(() => {
    (m1, m2, m3, _, _) = in_the_middle_of_1m3()
    move(m3, m2)
    expect call(m1) == "1M3, bars 9–16"
    move(m3, none)
    expect call(m1) == "1M1, bars 1–32"
  })
}

test "the orchestra turns to a cue that's made the first unfinished one, but not to a cut one"
    with scenarios {
  play(() => {
    (m1, m2, _, m4, m5) = in_the_middle_of_1m3()
    m1.set_cut(true)
    m4.set_cut(true)
    move(m4, m1)
    expect call(m1) == "1M3, bars 9–16"
    move(m5, m2)
    expect call(m1) == "1M5, bars 1–32"
  })
}

// ## Against a plain model
// The exports are called directly, so that many sessions can be tried, at any times.

type Name = a | b | c | d

type Step =
  | log(Name, is_clean: Bool)
  | move(Name, above: Name?)
  | cut_or_restore(Name)
  | lengthen(Name)

// A cue has room for 200 takes, and the server refuses more.
type Steps = List<Step> where it.size <= 200

data Model {
  order: List<Name> = Name.all,
  covered: Set<Name> = Set(),
  cut: Set<Name> = Set(),
  on_stands: Name? = none,
}

fn Model.is_unfinished(self, name: Name) -> Bool { not @covered.has(name) and not @cut.has(name) }
fn Model.first_unfinished(self) -> Name? { @order.first_where(name => @is_unfinished(name)) }
fn Model.place_of(self, name: Name) -> Int { @order.find(name) else panic("it's listed") }

fn Model.call(self) -> Name? {
  if @on_stands is some(name) and @is_unfinished(name) { name } else { @first_unfinished() }
}

fn Model.follow(edit self, step: Step) {
  match step {
    :log(name, is_clean) => {
      @on_stands = name
      if is_clean { @covered.add(name) }
    }
    :move(name, above) => if above != name {
      (place, first) = (@place_of(name), @first_unfinished())
      @order.remove(place)
      @order.insert(above.map(other => @place_of(other)) else @order.size, name)
      is_put_off = @on_stands == name and @place_of(name) > place
      is_put_first = @on_stands != name and first != name and @first_unfinished() == name
      if is_put_off or is_put_first { @on_stands = none }
    }
    :cut_or_restore(name) => if @cut.has(name) { @cut.swap_remove(name) } else { @cut.add(name) }
    :lengthen(name) => @covered.swap_remove(name)
  }
}

fn film_of_four_cues() -> State {
  var db = empty_state()
  db.films.insert("f", Private("f", Film { title: "Harbor Lights" }))
  db.crew.insert(("f", "ada"), :arranger)
  db.crew.insert(("f", "eli"), :engineer)
  for name in Name.all {
    db.add_cue("f", name.name, Cue { slate: name.name, title: "Chase", score: score_of(1, []) })
  }

  db
}

fn send(edit db: State, step: Step, now: Moment) {
  user = fake_user(if step is :log(_, _) { "eli" } else { "ada" })
  var tx = saved_state.fake_tx(user.id, now)
  (:log(name, _) | :move(name, _) | :cut_or_restore(name) | :lengthen(name)) = step
  shown = cues.one(user, db, "f", name.name)
  var entry = copy shown.entry
  match step {
    :log(_, is_clean) => {
      played = TakeEntry { first: 1, last: entry.bars, spoiled: if is_clean { "" } else { "1" } }
      return takes.log(user, edit db, edit tx, "f", shown.id, called(shown.takes.size + 1), played)
    }
    :move(_, above) =>
      return films.move_cue(user, edit db, "f", shown.id, above.map(it => Text(it.name)))
    :cut_or_restore(_) => entry.is_cut = not entry.is_cut
    :lengthen(_) => entry.bars += 1
  }

  _ = cues.change(user, edit db, edit tx, "f", shown.id, Edit.of(shown.entry, entry))
}

fn id_up_next(db: State) -> Text? { progress.of_film(fake_user("ada"), db, "f").up_next?.id }

// Each move is saved in the same millisecond as the take before it, or as the one after it.
fn expect_calls_as_in_model(steps: [Step], moves_are_late: Bool) {
  var db = film_of_four_cues(), model = Model {}, last_take_at = Moment.epoch() + 1h
  for step in steps {
    if step is :log(_, _) { last_take_at += 1m }
    is_late = moves_are_late and step is :move(_, _)
    send(edit db, step, if is_late { last_take_at + 1m } else { last_take_at })
    model.follow(step)
    expect id_up_next(db) == model.call().map(name => Text(name.name))
  }
}

test "the call agrees with a plain model, whatever is played, cut or moved" (
  steps: Steps,
  moves_are_late: Bool,
) {
  expect_calls_as_in_model(steps, moves_are_late)
}

test "the call agrees with it after any move, whichever cues are finished" {
  places = Name.all.map(name => some(name)) + [none]
  for finished in 0..16 {
    cuts = Name.all.filter(name => (finished >> Int(name)) & 1 == 1).map(Step.cut_or_restore)
    for played in Name.all {
      for moved in Name.all {
        for above in places {
          // Restoring the cues shows where the orchestra would go back to.
          expect_calls_as_in_model(cuts + [:log(played, false), :move(moved, above)] + cuts, false)
        }
      }
    }
  }
}

test "if two cues were played at the same moment, tidying doesn't swap one for the other" {
  var db = film_of_four_cues()
  now = Moment.epoch() + 1h
  for name in [Name.c, :d] { send(edit db, :log(name, false), now) }
  (called_for, other) = if id_up_next(db) == "c" { (Name.c, Name.d) } else { (Name.d, Name.c) }
  tidying: List<Step> = [:move(other, :b), :move(other, none)]
  for step in tidying {
    send(edit db, step, now + 1m)
    expect id_up_next(db) == called_for.name
  }
}
