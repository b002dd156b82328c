// Which cue the orchestra is called to, and what a move in the running order does to that.
import calls { Edit }
import test_tabs { BrowserTab, css }
import server/backend { fake_user }
import server/private_rows { Private }
import server/saved_state
import server/scenarios { becomes_true, wait }
import ../share/bar_lists
import ../share/music { score_of }
import ../share/take_entry { TakeEntry }
import ./cue { Cue }
import ./cues
import ./films
import ./helpers/sessions { Session, called, session, turn_to }
import ./main { play }
import ./progress
import ./state { Film, State, empty_state }
import ./takes

// Lists 1M1 to 1M5, and logs a take of 1M3 that leaves bars 9–16 to record.
fn in_the_middle_of_1m3() -> (Session, Session, Session, Session, Session) {
  m1 = session()
  (m2, m3) = (turn_to(m1, "1M2", "Chase"), turn_to(m1, "1M3", "Dawn"))
  (m4, m5) = (turn_to(m1, "1M4", "Pier"), turn_to(m1, "1M5", "Finale"))
  m3.record(1, 32, "12")
  (m1, m2, m3, m4, m5)
}

fn move(moved: Session, above: Session?) {
  moved.ada.send(Server.films.move_cue(moved.film, moved.cue, above?.cue))
}

fn call(today: Session) -> Text {
  next = today.lou.send(Server.progress.of_film(today.film)).up_next else return "nothing"
  "{next.slate}, {bar_lists.named(next.gaps[0])}"
}

fn displayed_call(display: BrowserTab) -> Text {
  display.texts(css(".board h1, .take, .bars")).join(", ")
}

fn slate_up_next(today: Session) -> Text? {
  today.lou.send(Server.progress.of_film(today.film)).up_next?.slate
}

test "the orchestra finishes the cue that it's on, and then turns to the first unfinished one"
    with scenarios {
  play(() => {
    first = session()
    (second, third) = (turn_to(first, "1M2", "Chase"), turn_to(first, "1M3", "Dawn"))
    expect slate_up_next(first) == "1M1"
    second.record(1, 8)
    third.record(1, 16)
    expect slate_up_next(first) == "1M3"
    third.record(17, 32)
    expect slate_up_next(first) == "1M1"
    first.record(1, 32)
    second.record(9, 32)
    expect slate_up_next(first) is none
    third.correct(2, 17, 32, "18")
    expect slate_up_next(first) == "1M3"
  })
}

test "tidying the other cues leaves the orchestra on its own" with scenarios {
  play(() => {
    (m1, _, _, m4, m5) = in_the_middle_of_1m3()
    move(m5, m4)
    expect call(m1) == "1M3, bars 9–16"
    move(m1, none)
    expect call(m1) == "1M3, bars 9–16"
  })
}

test "the orchestra stays on a cue that's moved up, and leaves one that's moved down"
    with scenarios {
  play(() => {
    (m1, m2, m3, _, _) = in_the_middle_of_1m3()
    move(m3, m2)
    expect call(m1) == "1M3, bars 9–16"
    move(m3, none)
    expect call(m1) == "1M1, bars 1–32"
  })
}

test "the orchestra turns to a cue that's made the first unfinished one, but not to a cut one"
    with scenarios {
  play(() => {
    (m1, m2, _, m4, m5) = in_the_middle_of_1m3()
    m1.set_cut(true)
    m4.set_cut(true)
    move(m4, m1)
    expect call(m1) == "1M3, bars 9–16"
    move(m5, m2)
    expect call(m1) == "1M5, bars 1–32"
  })
}

test "the arranger drags a cue to the top, which moves the orchestra on" with scenarios, test_tabs {
  play(() => {
    first = session()
    (_, third) = (turn_to(first, "1M2", "Chase"), turn_to(first, "1M3", "Dawn"))
    first.record(1, 8)
    expect first.eli.send(Server.films.move_cue(first.film, third.cue, first.cue)) fails e
      and e.kind is :forbidden

    desk = first.ada.open_tab("/films/{first.film}")
    desk.set_network(:late_request(2s))
    desk.press_in(css("li:nth-child(3) button"), "space")
    for key in ["up", "up", "space"] { desk.press(key) }
    expect desk.texts(css(".cue-row .slate")) == ["1M3", "1M1", "1M2"]
    expect becomes_true(10s, () => desk.is_visible("Go to 1M3"))

    _ = turn_to(first, "1M4", "Pier")
    expect first.lou.open_tab("/films/{first.film}").texts(css(".cue-row .slate"))
      == ["1M3", "1M1", "1M2", "1M4"]
    first.record(9, 16)
    expect slate_up_next(first) == "1M1"
  })
}

test "dragging a cue that has just been deleted leaves the orchestra where it is" with scenarios {
  play(() => {
    first = session()
    (second, third) = (turn_to(first, "1M2", "Chase"), turn_to(first, "1M3", "Dawn"))
    third.record(1, 8)
    first.ada.send(Server.cues.delete(first.film, second.cue, calls.Seen.of(second.shown().entry)))
    first.ada.send(Server.films.move_cue(first.film, second.cue, first.cue))
    expect slate_up_next(first) == "1M3"
  })
}

test "each move puts its cue in place, and moves the orchestra on just if it puts another cue first"
    with scenarios {
  play(() => {
    first = session()
    (second, third) = (turn_to(first, "1M2", "Chase"), turn_to(first, "1M3", "Dawn"))
    third.record(1, 8)
    ids: List<Text> = [first.cue, second.cue, third.cue]
    moved = each(ids + ["deleted"])
    before: Text? = each(ids.map(id => some(id)) + [none])
    first.ada.send(Server.films.move_cue(first.film, moved, before))

    so_far = first.lou.send(Server.progress.of_film(first.film))
    order = so_far.cues.map(cue => cue.id)
    expect order.filter(id => id != moved) == ids.filter(id => id != moved)
    if before == moved {
      expect order == ids
    } else if order.find(moved) is some(at) {
      expect order.get(at + 1) == before
    }

    is_put_first = moved == second.cue and order[0] == second.cue
    expect so_far.up_next?.id == if is_put_first { second.cue } else { third.cue }
  })
}

test "the display leaves a cue while it's cut, and goes back once it's restored"
    with scenarios, test_tabs {
  play(() => {
    first = session()
    second = turn_to(first, "1M2", "Chase")
    for cue in [copy first, copy second] { cue.set_margins(2, 1) }
    second.record(1, 32, "12")
    display = first.open_display()
    (pickup, opening) = ("1M2 Chase, Take 2, bars 7–17", "1M1 Main Title, Take 1, bars 1–32")
    expect displayed_call(display) == pickup
    for is_cut in [true, false] {
      second.set_cut(is_cut)
      wait(5s)
      expect displayed_call(display) == if is_cut { opening } else { pickup }
    }
  })
}

// ## Against a plain model
// The exports are called directly, so that many sessions can be tried, at any times.

type Name = a | b | c | d

type Step =
  | log(Name, is_clean: Bool)
  | move(Name, above: Name?)
  | cut_or_restore(Name)
  | lengthen(Name)

// A cue has room for 200 takes, and the server refuses more.
type Steps = List<Step> where it.size <= 200

data Model {
  order: List<Name> = Name.all,
  covered: Set<Name> = Set(),
  cut: Set<Name> = Set(),
  on_stands: Name? = none,
}

fn Model.is_unfinished(self, name: Name) -> Bool { not @covered.has(name) and not @cut.has(name) }
fn Model.first_unfinished(self) -> Name? { @order.first_where(name => @is_unfinished(name)) }
fn Model.place_of(self, name: Name) -> Int { @order.find(name) else panic("it's listed") }

fn Model.call(self) -> Name? {
  if @on_stands is some(name) and @is_unfinished(name) { name } else { @first_unfinished() }
}

fn Model.follow(edit self, step: Step) {
  match step {
    :log(name, is_clean) => {
      @on_stands = name
      if is_clean { @covered.add(name) }
    }
    :move(name, above) => if above != name {
      (place, first) = (@place_of(name), @first_unfinished())
      @order.remove(place)
      @order.insert(above.map(other => @place_of(other)) else @order.size, name)
      is_put_off = @on_stands == name and @place_of(name) > place
      is_put_first = @on_stands != name and first != name and @first_unfinished() == name
      if is_put_off or is_put_first { @on_stands = none }
    }
    :cut_or_restore(name) => if @cut.has(name) { @cut.swap_remove(name) } else { @cut.add(name) }
    :lengthen(name) => @covered.swap_remove(name)
  }
}

fn film_of_four_cues() -> State {
  var db = empty_state()
  db.films.insert("f", Private("f", Film { title: "Harbor Lights" }))
  db.crew.insert(("f", "ada"), :arranger)
  db.crew.insert(("f", "eli"), :engineer)
  for name in Name.all {
    db.add_cue("f", name.name, Cue { slate: name.name, title: "Chase", score: score_of(1, []) })
  }

  db
}

fn send(edit db: State, step: Step, now: Moment) {
  user = fake_user(if step is :log(_, _) { "eli" } else { "ada" })
  var tx = saved_state.fake_tx(user.id, now)
  (:log(name, _) | :move(name, _) | :cut_or_restore(name) | :lengthen(name)) = step
  shown = cues.one(user, db, "f", name.name)
  var entry = copy shown.entry
  match step {
    :log(_, is_clean) => {
      played = TakeEntry { first: 1, last: entry.bars, spoiled: if is_clean { "" } else { "1" } }
      return takes.log(user, edit db, edit tx, "f", shown.id, called(shown.takes.size + 1), played)
    }
    :move(_, above) =>
      return films.move_cue(user, edit db, "f", shown.id, above.map(it => Text(it.name)))
    :cut_or_restore(_) => entry.is_cut = not entry.is_cut
    :lengthen(_) => entry.bars += 1
  }

  _ = cues.change(user, edit db, edit tx, "f", shown.id, Edit.of(shown.entry, entry))
}

fn id_up_next(db: State) -> Text? { progress.of_film(fake_user("ada"), db, "f").up_next?.id }

// Each move is saved in the same millisecond as the take before it, or as the one after it.
fn expect_calls_as_in_model(steps: [Step], moves_are_late: Bool) {
  var db = film_of_four_cues(), model = Model {}, last_take_at = Moment.epoch() + 1h
  for step in steps {
    if step is :log(_, _) { last_take_at += 1m }
    is_late = moves_are_late and step is :move(_, _)
    send(edit db, step, if is_late { last_take_at + 1m } else { last_take_at })
    model.follow(step)
    expect id_up_next(db) == model.call().map(name => Text(name.name))
  }
}

test "the call agrees with a plain model, whatever is played, cut or moved" (
  steps: Steps,
  moves_are_late: Bool,
) {
  expect_calls_as_in_model(steps, moves_are_late)
}

test "the call agrees with it after any move, whichever cues are finished" {
  places = Name.all.map(name => some(name)) + [none]
  for finished in 0..16 {
    cuts = Name.all.filter(name => (finished >> Int(name)) & 1 == 1).map(Step.cut_or_restore)
    for played in Name.all {
      for moved in Name.all {
        for above in places {
          // Restoring the cues shows where the orchestra would go back to.
          expect_calls_as_in_model(cuts + [:log(played, false), :move(moved, above)] + cuts, false)
        }
      }
    }
  }
}

test "if two cues were played at the same moment, tidying doesn't swap one for the other" {
  var db = film_of_four_cues()
  now = Moment.epoch() + 1h
  for name in [Name.c, :d] { send(edit db, :log(name, false), now) }
  (called_for, other) = if id_up_next(db) == "c" { (Name.c, Name.d) } else { (Name.d, Name.c) }
  tidying: List<Step> = [:move(other, :b), :move(other, none)]
  for step in tidying {
    send(edit db, step, now + 1m)
    expect id_up_next(db) == called_for.name
  }
}
