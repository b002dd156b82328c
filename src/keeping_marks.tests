// What the engineer has entered for a take outlasts a reload or Back, or else he's told of it.
import test_tabs { BrowserTab, css }
import server/scenarios { wait }
import ../share/take_entry { TakeEntry }
import ./main { play }
import ./sessions { pickup_session }
import ./trips { Trip, go_and_return }

with scenarios, test_tabs

// From bar, To bar, Spoiled bars and Note.
pub fn form_of(booth: BrowserTab) -> List<Text> {
  ["From bar", "To bar", "Spoiled bars", "Note"].map(label => booth.value(label))
}

// Stet's notices, whether they're beside the form or at the foot of the window.
fn notices(booth: BrowserTab) -> Text { booth.texts(css("aside .draft, #notices")).join(" ") }

test "pressed bars and a typed note come back, for each take, until he logs them" {
  play(() => {
    today = pickup_session()
    booth = today.eli.open_tab(today.address())
    trip: Trip = each(:reload, :back)
    booth.click("Bar 10")
    booth.type("Note", "Horn")
    go_and_return(booth, trip)
    expect form_of(booth) == ["7", "17", "10", "Horn"] and notices(booth) == ""

    booth.click("Log take 2")
    expect take_entry.entry_of(today.shown().takes[1])
      == TakeEntry { first: 7, last: 17, spoiled: "10", note: "Horn" }
    for _ in 0..2 {
      expect booth.texts(css(".call")) == ["Take 3, bars 7–17"]
      expect form_of(booth) == ["7", "17", "", ""] and notices(booth) == ""
      go_and_return(booth, trip)
    }

    booth.click("Bar 11")
    go_and_return(booth, trip)
    expect form_of(booth) == ["7", "17", "11", ""]
  })
}

test "a take that broke down comes back short, and wholly spoiled" {
  play(() => {
    today = pickup_session()
    booth = today.eli.open_tab(today.address())
    booth.type("To bar", "12")
    booth.click("Spoil them all")
    go_and_return(booth, :reload)
    expect form_of(booth) == ["7", "12", "7–12", ""]
  })
}

test "a pressed bar is quoted if another engineer has logged that take" {
  play(() => {
    today = pickup_session()
    booth = today.eli.open_tab(today.address())
    booth.click("Bar 10")
    today.record(7, 17, "11")
    go_and_return(booth, :reload)
    expect booth.is_visible("Log take 3") and form_of(booth) == ["7", "17", "", ""]
    expect notices(booth).contains("Spoiled bars 10")
  })
}
