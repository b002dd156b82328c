// What the engineer has entered for a take outlasts a reload or Back, or else he's told of it.
import random
import test_tabs { css }
import server/scenarios { wait }
import ../share/music { bars }
import ../share/take_entry { NextTake, TakeEntry }
import ./helpers/accounts { sign_in_by_form }
import ./helpers/booth { enter_at_random, form_of, is_told, labels, next_take, notices, press }
import ./helpers/changes { Change, change_at_random, make_change }
import ./helpers/sessions { pickup_session, session, turn_to }
import ./helpers/studio { hired }
import ./helpers/trips { Trip, go, go_and_return }
import ./main { play }

with scenarios, test_tabs

test "pressed bars and a typed note come back, for each take, until he logs them" {
  play(() => {
    today = pickup_session()
    booth = today.eli.open_tab(today.address())
    trip: Trip = each(:reload, :back)
    booth.click("Bar 10")
    booth.type("Note", "Horn")
    go_and_return(booth, trip)
    expect form_of(booth) == ["7", "17", "10", "Horn"] and notices(booth) == ""

    booth.click("Log take 2")
    expect take_entry.entry_of(today.shown().takes[1])
      == TakeEntry { first: 7, last: 17, spoiled: "10", note: "Horn" }
    for _ in 0..2 {
      expect booth.texts(css(".call")) == ["Take 3, bars 7–17"]
      expect form_of(booth) == ["7", "17", "", ""] and notices(booth) == ""
      go_and_return(booth, trip)
    }

    booth.click("Bar 11")
    go_and_return(booth, trip)
    expect form_of(booth) == ["7", "17", "11", ""]
  })
}

test "a take that broke down comes back short, and wholly spoiled" {
  play(() => {
    today = pickup_session()
    booth = today.eli.open_tab(today.address())
    booth.type("To bar", "12")
    booth.click("Spoil them all")
    go_and_return(booth, :reload)
    expect form_of(booth) == ["7", "12", "7–12", ""]
  })
}

test "a pressed bar is quoted if another engineer has logged that take" {
  play(() => {
    today = pickup_session()
    booth = today.eli.open_tab(today.address())
    booth.click("Bar 10")
    today.record(7, 17, "11")
    go_and_return(booth, :reload)
    expect booth.is_visible("Log take 3") and form_of(booth) == ["7", "17", "", ""]
    expect notices(booth).contains("Spoiled bars 10")
  })
}

test "marks for a take that another has logged don't come back on the next one's form" {
  play(() => {
    today = session()
    booth = hired(today.ada, today.film, "kim", :engineer).open_tab(today.address())
    booth.type("Spoiled bars", "7")
    today.record(1, 32, "7")
    booth.reload()
    expect booth.is_visible("Log take 2") and booth.value("Spoiled bars") == ""
  })
}

test "after leaving, typing goes back in the form just if the call is the same, or else is quoted" {
  set_time_limit(3m)
  play(() => {
    today = session()
    today.record(1, 32, "12")
    booth = hired(today.ada, today.film, "kim", :engineer).open_tab(today.address())
    called = booth.texts(css(".call"))
    booth.type("Note", "Steadier")
    change: Change = each(:correct(1, 1, 32, "12, 30"), :rescore(32, "9, 25"), :record(1, 8, ""))
    go(booth, each(:reload, :back), () => make_change(today, change), pause: 10s)
    wait(10s)

    if booth.texts(css(".call")) == called {
      expect booth.value("Note") == "Steadier"
    } else {
      expect booth.value("Note") == "" and booth.has_text(css("aside .draft"), "Steadier")
    }
  })
}

test "if the call changes as he's entering a take, it comes back only if he has gone on with it" {
  play(() => {
    today = pickup_session()
    booth = today.eli.open_tab(today.address())
    booth.click("Bar 10")
    today.rescore(32, "25")
    wait(5s)
    expect form_of(booth) == ["7", "17", "10", ""]

    goes_on = each(true, false)
    if goes_on { booth.click("Bar 12") }
    for trip in [Trip.back, :reload] {
      go_and_return(booth, trip)
      if goes_on {
        expect form_of(booth) == ["7", "17", "10, 12", ""] and notices(booth) == ""
      } else {
        expect form_of(booth) == ["1", "25", "", ""] and notices(booth).contains("Spoiled bars 10")
      }
    }
  })
}

test "if he reloads as a take is being sent, its marks come back just if it wasn't logged" {
  play(() => {
    today = pickup_session()
    booth = today.eli.open_tab(today.address())
    booth.click("Bar 10")
    arrives = each(true, false)
    booth.set_network(if arrives { :lost_reply(1) } else { :lost_request(1) })
    booth.click("Log take 2")
    booth.reload()
    wait(20s)
    expect today.shown().takes.size == if arrives { 2 } else { 1 }
    expect booth.value("Spoiled bars") == if arrives { "" } else { "10" }
    expect notices(booth).contains(if arrives { "was saved" } else { "wasn't saved" })
    expect not notices(booth).contains("10")
  })
}

test "each cue's form keeps its own marks" {
  play(() => {
    today = session()
    other = turn_to(today, "1M2", "Chase")
    for cue in [copy today, copy other] { cue.set_margins(2, 1) }
    booth = today.eli.open_tab(today.address())
    booth.click("Bar 10")
    for link in ["Harbor Lights", "1M2 Chase"] { booth.click(link) }
    expect form_of(booth) == ["1", "32", "", ""] and notices(booth) == ""

    booth.click("Bar 3")
    for link in ["Harbor Lights", "1M1 Main Title"] { booth.click(link) }
    expect form_of(booth) == ["1", "32", "10", ""] and press(today, booth) == bars(1, 32)
    expect today.shown().takes[0].spoiled.keys() == [10]
    for link in ["Harbor Lights", "1M2 Chase"] { booth.click(link) }
    expect form_of(booth) == ["1", "32", "3", ""]
  })
}

test "a bar that was refused comes back, and putting it right takes one press" {
  play(() => {
    today = pickup_session()
    booth = today.eli.open_tab(today.address())
    booth.type("To bar", "40")
    expect press(today, booth) is none and booth.is_visible("The cue ends at bar 32.")
    booth.reload()
    expect form_of(booth) == ["7", "40", "", ""]
    booth.type("To bar", "17")
    expect press(today, booth) == bars(7, 17)
  })
}

// What an earlier release stored, once he had gone on with bars 7–17 under a call for 1–25.
const stored_entry = `
  {
    "called": {"number": 2, "bars": {"first": 1, "last": 25}},
    "start": {"number": 2, "bars": {"first": 7, "last": 17}}
  }
  `

const stored_bars = `
  {
    "latest": {
      "to_play": {"first": 1, "last": 25},
      "start": {"number": 2, "bars": {"first": 7, "last": 17}},
      "bars": {"first": 7, "last": 17}
    },
    "untold": [{"first": 7, "last": 17}]
  }
  `

test "a tab that was left by an earlier release keeps his entries, and still stops him" {
  play(() => {
    today = pickup_session()
    booth = today.eli.open_tab(today.address())
    booth.click("Bar 10")
    go(booth, :back, () => {
      today.rescore(32, "25")
      booth.store(:session, "entry/{today.cue}", stored_entry)
      booth.store(:session, "bars/{today.cue}", stored_bars)
      booth.reload()
    })

    expect form_of(booth) == ["7", "17", "10", ""] and notices(booth) == ""
    expect press(today, booth) is none and is_told(booth, "This form had bars 7–17 before.")
    expect press(today, booth) == bars(7, 17)
  })
}

test "a closed tab's marks come back to him with a notice, and to nobody else" {
  play(() => {
    today = pickup_session()
    _ = hired(today.ada, today.film, "kim", :engineer)
    closed = today.eli.open_tab(today.address())
    closed.click("Bar 10")
    closed.close()
    booth = today.eli.open_tab(today.address())
    expect booth.value("Spoiled bars") == "10" and notices(booth).contains("hasn't been saved")

    booth.click("Sign out")
    sign_in_by_form(booth, "kim", "a-password")
    booth.visit(today.address())
    expect form_of(booth) == ["7", "17", "", ""] and notices(booth) == ""
  })
}

fn unmarked(called: NextTake) -> List<Text> {
  ["{called.bars.first}", "{called.bars.last}", "", ""]
}

test "in any session, his form comes back as he left it if the call is the same, or else is quoted" {
  set_time_limit(5m)
  play(() => {
    var rng = random.new(each(0..4))
    today = pickup_session()
    booth = today.eli.open_tab(today.address())
    for _ in 0..8 {
      called = next_take(today)
      for _ in 0..rng.below(4) { enter_at_random(booth, edit rng) }
      entered = form_of(booth)
      go(booth, Trip.all[rng.below(4)], () => {
        if rng.chance(0.5) { change_at_random(today, edit rng) }
      })

      if next_take(today) == called {
        expect form_of(booth) == entered and notices(booth) == ""
      } else {
        expect form_of(booth) == unmarked(next_take(today))
        for i, label in labels {
          is_his = entered[i] != unmarked(called)[i]
          expect notices(booth).contains("{label} {entered[i]}") == is_his
        }

        if entered != unmarked(called) { booth.click("Discard") }
      }

      if rng.chance(0.4) {
        // The first press may be stopped.
        button: Text = "Log take {next_take(today).number}"
        for _ in 0..2 {
          if booth.is_visible(button) { booth.click(button) }
        }

        go_and_return(booth, Trip.all[rng.below(4)])
        expect not booth.is_visible(button)
        expect form_of(booth) == unmarked(next_take(today)) and notices(booth) == ""
      }
    }
  })
}
