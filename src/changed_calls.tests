// The engineer's press is stopped once if the bars that his form starts with have changed.
import test_tabs { BrowserTab, css }
import server/scenarios { wait }
import ../share/music { Stretch, bars }
import ./keeping_marks { form_of }
import ./main { play }
import ./sessions { Session, pickup_session }
import ./trips { Trip, go, go_and_return }

with scenarios, test_tabs

// Presses "Log take" once, and returns the bars of any take that was logged.
fn press(today: Session, booth: BrowserTab) -> Stretch? {
  count = today.shown().takes.size
  booth.click(css("aside button.primary"))
  today.shown().takes.get(count)?.played
}

fn is_told(booth: BrowserTab, text: Str) -> Bool { booth.has_text(css("aside .form-error"), text) }

fn mark_take_one(booth: BrowserTab, bar: Int) {
  booth.click("Correct take 1")
  booth.click(css("dialog button", text: "{bar}"))
  booth.click("Save")
  wait(2s)
}

test "his own correction stops his next press if it changes the bars to play" {
  play(() => {
    today = pickup_session()
    booth = today.eli.open_tab(today.address())
    mark_take_one(booth, 3)
    expect form_of(booth) == ["1", "17", "", ""]
    expect press(today, booth) is none and is_told(booth, "bars 7–17")

    booth.type("From bar", "7")
    booth.type("To bar", "17")
    expect press(today, booth) == bars(7, 17)
    wait(2s)
    expect booth.is_visible("Log take 3") and press(today, booth) == bars(1, 9)
  })
}

test "a correction that leaves the bars to play alone doesn't stop him" {
  play(() => {
    today = pickup_session()
    booth = today.eli.open_tab(today.address())
    mark_take_one(booth, 30)
    if each(false, true) { go_and_return(booth, :reload) }
    expect press(today, booth) == bars(7, 17)
  })
}

test "he's stopped though he has reloaded, or was away when the bars changed" {
  set_time_limit(2m)
  play(() => {
    today = pickup_session()
    booth = today.eli.open_tab(today.address())
    go(booth, each(Trip.all), () => today.rescore(32, "25"))
    expect form_of(booth) == ["1", "25", "", ""]
    expect press(today, booth) is none and is_told(booth, "bars 7–17")
    expect press(today, booth) == bars(1, 25)
  })
}
