// What the screens call for, in a cue that has a run-up and a ring-out.
import test_tabs { BrowserTab, css }
import server/scenarios { becomes_true }
import ../share/music { bars, piece }
import ./helpers/lanes { lane }
import ./helpers/sessions { Session, patched, pickup_session, session }
import ./main { play }

with scenarios, test_tabs

// Three screens that stay open throughout, and are never reloaded.
data Screens { booth: BrowserTab, film: BrowserTab, display: BrowserTab }

fn screens_for(today: Session) -> Screens {
  Screens {
    booth: today.eli.open_tab(today.address()),
    film: today.lou.open_tab("/films/{today.film}"),
    display: today.open_display(),
  }
}

fn Screens.expect_call(self, number: Int, called: Str, beneath: List<Text> = []) {
  on_card: List<Text> = ["Take {number}, bars {called}"] + beneath
  on_display: List<Text> = ["Bars {called}"] + beneath
  expect becomes_true(10s, () => @booth.texts(css(".call, .call ~ p")) == on_card)
  expect becomes_true(10s, () => @film.texts(css(".call, .call ~ p")) == on_card)
  expect becomes_true(10s, () => @display.texts(css(".bars, .bars ~ p")) == on_display)
}

fn Screens.bars_to_record(self) -> Text { copy @film.texts(css(".stats dd"))[0] }

test "the call is for the gap with its run-up and ring-out, and one press logs those bars" {
  play(() => {
    today = session()
    today.set_margins(2, 1)
    screens = screens_for(today)
    screens.expect_call(1, "1–32")
    screens.booth.click("Bar 12")
    screens.booth.click("Log take 1")

    screens.expect_call(2, "7–17", ["for bars 9–16"])
    expect (screens.booth.value("From bar"), screens.booth.value("To bar")) == ("7", "17")
    expect screens.bars_to_record() == "8 of 32" and screens.film.is_visible("8 bars to go")
    screens.booth.type("Spoiled bars", "7, 17")
    screens.booth.click("Log take 2")
    expect today.shown().edit_status.proposed == some(patched())
  })
}

test "a clean pickup that starts cold or stops dead can only be used between silences" {
  play(() => {
    today = pickup_session()
    (screens, desk) = (screens_for(today), today.ada.open_tab(today.address()))
    for (first, last, spoiled) in [(9, 16, ""), (8, 17, ""), (7, 16, ""), (7, 17, "8")] {
      today.record(first, last, spoiled)
      number = today.shown().takes.size
      screens.expect_call(number + 1, "7–17", ["for bars 9–16"])
      expect lane(screens.booth, "Coverage")[1] == "Clean, but can't be joined: bars 9–16 at 9-16"
      expect today.ada.send(today.approving(patched(number))) fails e
        and e.message.contains("isn't an edit")
    }

    today.set_margins(2, 1, "9, 17")
    expect today.shown().edit_status.proposed == some(patched(5))
    expect becomes_true(10s, () => desk.is_visible("Approve this edit"))
    expect desk.texts(css(".proposed option")) == ["Take 2", "Take 3", "Take 4", "Take 5"]
    desk.type("Take from bar 9", "Take 3")
    desk.click("Approve this edit")
    expect today.approval() is :given(pieces, _) and pieces == patched(3)
  })
}

test "she's only offered takes that have the run-up, and has to pick again if hers loses it" {
  play(() => {
    today = pickup_session()
    for first in [7, 9, 6] { today.record(first, 17) }
    desk = today.ada.open_tab(today.address())
    expect desk.texts(css(".proposed option")) == ["Take 2", "Take 4"]
    desk.type("Take from bar 9", "Take 2")
    today.set_margins(3, 1)
    expect becomes_true(10s, () => desk.is_disabled("Approve this edit"))
    expect desk.has_text(css(".proposed .alert"), "lacks its run-up or ring-out")
  })
}

test "a spoiled bar that rings over a join costs the bars after it, unless there's a silence" {
  play(() => {
    today = pickup_session()
    today.correct(1, 1, 32, "16")
    screens = screens_for(today)
    screens.expect_call(2, "7–25", ["for bars 9–24"])
    today.set_margins(2, 1, "17")
    screens.expect_call(2, "7–16", ["for bars 9–16"])
    today.set_margins(2, 1, "9, 17")
    screens.expect_call(2, "9–16")
  })
}

test "calls that touch become one, and only the gaps count as bars to record" {
  play(() => {
    today = pickup_session()
    today.rescore(32, "5, 9, 13, 17, 21, 25, 29")
    today.correct(1, 1, 32, "6, 14, 30")
    screens = screens_for(today)
    screens.expect_call(2, "3–9", ["for bars 5–8", "Then bars 11–17 and bars 27–32."])
    today.set_margins(2, 2)
    screens.expect_call(2, "3–18", ["for bars 5–8 and 13–16", "Then bars 27–32."])
    expect screens.bars_to_record() == "12 of 32"

    today.record(3, 18)
    screens.expect_call(3, "27–32", ["for bars 29–32"])
    today.record(27, 32)
    expect today.shown().edit_status.proposed
      == some([piece(1, 1, 4), piece(2, 5, 16), piece(1, 17, 28), piece(3, 29, 32)])
  })
}
