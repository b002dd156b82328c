import calls
import test_tabs { BrowserTab, css }
import server/scenarios { becomes_true }
import ./cues
import ./films
import ./helpers/sessions { Session, covered_session, session, turn_to }
import ./main { play }

with scenarios

fn slate_up_next(today: Session) -> Text? {
  today.lou.send(Server.progress.of_film(today.film)).up_next?.slate
}

fn figures(tab: BrowserTab) -> List<Text> { tab.texts(css(".stats dd")) }

test "the orchestra finishes the cue that it's on, and then turns to the first unfinished one" {
  play(() => {
    first = session()
    (second, third) = (turn_to(first, "1M2", "Chase"), turn_to(first, "1M3", "Dawn"))
    expect slate_up_next(first) == "1M1"
    second.record(1, 8)
    third.record(1, 16)
    expect slate_up_next(first) == "1M3"
    third.record(17, 32)
    expect slate_up_next(first) == "1M1"
    first.record(1, 32)
    second.record(9, 32)
    expect slate_up_next(first) is none
    third.correct(2, 17, 32, "18")
    expect slate_up_next(first) == "1M3"
  })
}

test "the film's screen adds up its cues, and leaves out one that's cut" with test_tabs {
  play(() => {
    approved = covered_session()
    approved.approve()
    turn_to(approved, "1M2", "Chase").record(1, 32)
    lapsed = turn_to(approved, "1M3", "Dawn")
    lapsed.record(1, 32)
    lapsed.approve()
    lapsed.correct(1, 1, 32, "1")
    _ = turn_to(approved, "1M4", "Pier")
    begun = turn_to(approved, "1M5", "Finale")
    begun.record(1, 20, "9")

    tab = approved.lou.open_tab("/films/{approved.film}")
    expect tab.texts(css(".cue-row")) == [
      "1M1 Main Title 32 bars, 2 takes Approved",
      "1M2 Chase 32 bars, 1 take To approve",
      "1M3 Dawn 32 bars, 1 take Approval lapsed",
      "1M4 Pier 32 bars, 0 takes Not begun",
      "1M5 Finale 32 bars, 1 take 24 bars to go",
    ]
    expect figures(tab) == ["64 of 160", "1", "1 of 5"]
    expect tab.texts(css(".up-next, .call")) == ["1M5 Finale", "Take 2, bars 9–32"]
    expect tab.name_of(css("li:nth-child(3) .covered")) == "Covered: bars 9–32"

    desk = approved.ada.open_tab(begun.address())
    desk.click("Change cue")
    desk.click(css("input[type=checkbox]"))
    desk.click("Save")
    expect desk.has_text(css(".alert"), "cut from the film") and desk.count(css(".call")) == 0
    expect becomes_true(5s, () => figures(tab) == ["40 of 128", "1", "1 of 4"])
    expect tab.texts(css(".up-next, .call")) == ["1M3 Dawn", "Take 2, bars 1–8"]

    tab.visit("/")
    expect tab.is_visible("1 of 4 cues approved")
  })
}

test "the arranger drags a cue to the top, which moves the orchestra on" with test_tabs {
  play(() => {
    first = session()
    (_, third) = (turn_to(first, "1M2", "Chase"), turn_to(first, "1M3", "Dawn"))
    first.record(1, 8)
    expect first.eli.send(Server.films.move_cue(first.film, third.cue, first.cue)) fails e
      and e.kind is :forbidden

    desk = first.ada.open_tab("/films/{first.film}")
    desk.set_network(:late_request(2s))
    desk.press_in(css("li:nth-child(3) button"), "space")
    for key in ["up", "up", "space"] { desk.press(key) }
    expect desk.texts(css(".cue-row .slate")) == ["1M3", "1M1", "1M2"]
    expect becomes_true(10s, () => desk.is_visible("Go to 1M3"))

    _ = turn_to(first, "1M4", "Pier")
    expect first.lou.open_tab("/films/{first.film}").texts(css(".cue-row .slate"))
      == ["1M3", "1M1", "1M2", "1M4"]
    first.record(9, 16)
    expect slate_up_next(first) == "1M1"
  })
}

test "dragging a cue that has just been deleted leaves the orchestra where it is" {
  play(() => {
    first = session()
    (second, third) = (turn_to(first, "1M2", "Chase"), turn_to(first, "1M3", "Dawn"))
    third.record(1, 8)
    first.ada.send(Server.cues.delete(first.film, second.cue, calls.Seen.of(second.shown().entry)))
    first.ada.send(Server.films.move_cue(first.film, second.cue, first.cue))
    expect slate_up_next(first) == "1M3"
  })
}

test "each move puts its cue in place, and moves the orchestra on just if it puts another cue first" {
  play(() => {
    first = session()
    (second, third) = (turn_to(first, "1M2", "Chase"), turn_to(first, "1M3", "Dawn"))
    third.record(1, 8)
    ids: List<Text> = [first.cue, second.cue, third.cue]
    moved = each(ids + ["deleted"])
    before: Text? = each(ids.map(id => some(id)) + [none])
    first.ada.send(Server.films.move_cue(first.film, moved, before))

    so_far = first.lou.send(Server.progress.of_film(first.film))
    order = so_far.cues.map(cue => cue.id)
    expect order.filter(id => id != moved) == ids.filter(id => id != moved)
    if before == moved {
      expect order == ids
    } else if order.find(moved) is some(at) {
      expect order.get(at + 1) == before
    }

    is_put_first = moved == second.cue and order[0] == second.cue
    expect so_far.up_next?.id == if is_put_first { second.cue } else { third.cue }
  })
}

test "the studio display follows the session from cue to cue" with test_tabs {
  play(() => {
    first = session()
    second = turn_to(first, "1M2", "Chase")
    first.rescore(32, "2-32")
    display = first.lou.open_tab("/films/{first.film}")
    display.click("Studio display")
    expect board(display) == ["1M1 Main Title", "Take 1", "bars 1–32"]

    first.record(1, 32, "3, 5-6, 9, 11, 13, 32")
    later = "Then bars 5–6, bar 9, bar 11, and 2 more."
    expect becomes_true(5s, () => board(display) == ["1M1 Main Title", "Take 2", "bar 3", later])
    first.record(1, 32)
    expect becomes_true(5s, () => board(display) == ["1M2 Chase", "Take 1", "bars 1–32"])
    second.record(1, 32)
    expect becomes_true(5s, () => display.is_visible("Every cue is covered"))
  })
}

fn board(display: BrowserTab) -> List<Text> { display.texts(css(".board > :is(h1, p)")) }

test "a covered cue leads the engineer on to the next" with test_tabs {
  play(() => {
    first = session()
    second = turn_to(first, "1M2", "Chase")
    booth = first.eli.open_tab(first.address())
    expect not booth.is_visible("Next: 1M2")
    booth.click("Log take 1")
    booth.click("Next: 1M2")
    expect booth.address() == second.address() and booth.is_visible("Log take 1")
  })
}
