// A call that's for many gaps has to be readable on every screen.
import test_tabs { BrowserTab, css }
import server/scenarios { wait }
import ./main { play }
import ./sessions { Session, session }

with scenarios, test_tabs

fn every_nth(first: Int, step: Int, count: Size) -> Text {
  List.filled_by(count, i => "{first + i * step}").join(", ")
}

// Its gaps are bars 5–8, 13–16 and so on, and one call is for them all.
fn session_with_gaps(count: Size) -> Session {
  today = session()
  today.rescore(300, every_nth(5, 4, 74))
  today.set_margins(2, 2)
  today.record(1, 300, every_nth(6, 8, count))
  today
}

fn gaps(count: Size) -> List<Text> { List.filled_by(count, i => "{5 + i * 8}–{8 + i * 8}") }

fn display_of(today: Session) -> BrowserTab {
  display = today.lou.open_tab("/films/{today.film}/stand")
  display.resize(1280, 720)
  display
}

fn fits(display: BrowserTab) -> Bool {
  display.bounding_box(css(".stand")).height <= 720.0
    and not display.overflows_horizontally(css("html"))
}

test "the studio display names four of 36 gaps, and the cue's screen names them all" {
  play(() => {
    today = session_with_gaps(36)
    display = display_of(today)
    expect fits(display) and display.is_visible(css(".track"))
    expect display.texts(css(".bars, .purpose"))
      == ["Bars 3–290", "for bars 5–8, 13–16, 21–24, 29–32, and 32 more"]
    expect today.lou.open_tab(today.address()).texts(css(".purpose"))
      == ["for bars {gaps(35).join(", ")}, and 285–288"]

    today.correct(1, 1, 300, "6, 14, 22, 30")
    wait(2s)
    expect display.texts(css(".bars, .purpose"))
      == ["Bars 3–34", "for bars 5–8, 13–16, 21–24, and 29–32"]
  })
}
