// A call that's for many gaps has to be readable on every screen.
import test_tabs { BrowserTab, css }
import server/scenarios { wait }
import ./helpers/sessions { Session, session }
import ./main { play }

with scenarios, test_tabs

fn every_nth(first: Int, step: Int, count: Size) -> Text {
  List.filled_by(count, i => "{first + i * step}").join(", ")
}

// Its gaps are bars 5–8, 13–16 and so on, and one call is for them all.
fn session_with_gaps(count: Size) -> Session {
  today = session()
  today.rescore(300, every_nth(5, 4, 74))
  today.set_margins(2, 2)
  today.record(1, 300, every_nth(6, 8, count))
  today
}

fn gaps(count: Size) -> List<Text> { List.filled_by(count, i => "{5 + i * 8}–{8 + i * 8}") }

fn display_of(today: Session) -> BrowserTab {
  display = today.open_display()
  display.resize(1280, 720)
  display
}

fn fits(display: BrowserTab) -> Bool {
  display.bounding_box(css(".stand")).height <= 720.0
    and not display.overflows_horizontally(css("html"))
}

test "the studio display names four of 36 gaps, and the cue's screen names them all" {
  play(() => {
    today = session_with_gaps(36)
    display = display_of(today)
    expect fits(display) and display.is_visible(css(".track"))
    expect display.texts(css(".bars, .purpose"))
      == ["Bars 3–290", "for bars 5–8, 13–16, 21–24, 29–32, and 32 more"]
    expect today.lou.open_tab(today.address()).texts(css(".purpose"))
      == ["for bars {gaps(35).join(", ")}, and 285–288"]

    today.correct(1, 1, 300, "6, 14, 22, 30")
    wait(2s)
    expect display.texts(css(".bars, .purpose"))
      == ["Bars 3–34", "for bars 5–8, 13–16, 21–24, and 29–32"]
  })
}

// The ranges in a call's lists that are each on one line. One that's split is twice as tall.
fn whole_ranges(tab: BrowserTab, list: Str) -> List<Text> {
  ranges = css("{list} .range")
  if tab.count(ranges) == 0 { return [] }
  heights = tab.bounding_boxes(ranges).map(box => box.height)
  var whole = List<Text>()
  for i, text in tab.texts(ranges) {
    if heights[i] < heights[0] * 1.5 { whole.push(text.replace(",", "").replace(".", "")) }
  }

  whole
}

test "however many gaps there are, the display fits, and no screen splits a range" {
  set_time_limit(3m)
  play(() => {
    today = session_with_gaps(1)
    display = display_of(today)
    cards = [today.address(), "/films/{today.film}"].map(address => today.ada.open_tab(address))
    for count in 1..=35 {
      // The last bar makes a second call, which takes another line of the display.
      today.correct(1, 1, 300, "{every_nth(6, 8, count)}, 300")
      wait(2s)
      expect fits(display) and whole_ranges(display, ".then") == ["295–300"]
      expect whole_ranges(display, ".purpose") == gaps(min(count, 4))
      expect display.texts(css(".purpose"))[0].ends_with(" {count - 4} more") == (count > 4)
      for tab in cards {
        tab.resize(if count % 5 == 0 { 1280 } else { 320 + count * 3 }, 800)
        expect whole_ranges(tab, ".purpose") == gaps(count)
        expect whole_ranges(tab, ".later") == ["295–300"]
        expect not tab.overflows_horizontally(css(".next"))
      }
    }
  })
}
