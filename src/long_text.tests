import calls { Edit }
import test_tabs { css }
import server/scenarios
import ./films
import ./helpers/sessions { session, turn_to }
import ./main { play }

test "the longest titles and notes fit each screen, on a phone and on paper"
    with scenarios, test_tabs {
  set_time_limit(3m)
  play(() => {
    (title, note) = ("W".repeat(100), "W".repeat(300))
    today = turn_to(session(), "W".repeat(12), title)
    _ = today.ada.send(Server.films.rename(today.film, Edit.of("Harbor Lights", title)))
    today.record(1, 32, note: note)
    today.approve()

    tab = today.ada.open_tab("/")
    (width, is_printing) = each((390, false), (720, true))
    tab.resize(width, 900)
    tab.set_printing(is_printing)
    film: Text = "/films/{today.film}"
    screens: List<Text> = ["/", film, "{film}/edits", "{film}/crew", today.address()]
    too_wide = screens.filter(address => {
      tab.visit(address)
      tab.overflows_horizontally(css("html"))
    })

    expect too_wide.is_empty()
  })
}
