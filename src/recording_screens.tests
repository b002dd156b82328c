// What the engineer does on a cue's screen, and what everyone else sees of it.
import test_tabs { BrowserTab, css }
import server/scenarios { becomes_true, wait }
import ../share/music { bars }
import ./helpers/booth { correct_by_dialog }
import ./helpers/changes { Change, make_change }
import ./helpers/sessions { session }
import ./helpers/studio { hired }
import ./helpers/trips { go }
import ./main { play }

with scenarios

fn call(tab: BrowserTab) -> List<Text> { tab.texts(css(".call, .later")) }

fn log_rows(tab: BrowserTab) -> List<Text> { tab.texts(css(".take-log td:nth-child(-n+4)")) }

test "the form follows the proposal, and the room sees each new one" with test_tabs {
  play(() => {
    today = session()
    (booth, room) = (today.eli.open_tab(today.address()), today.lou.open_tab(today.address()))
    expect call(room) == ["Take 1, bars 1–32"] and room.is_visible("Nothing has been recorded yet.")
    booth.click("Bar 12")
    booth.click("Bar 32")
    booth.type("Note", "Horn split")
    booth.click("Log take 1")

    expect call(booth) == ["Take 2, bars 9–16", "Then bars 25–32."]
    expect (booth.value("From bar"), booth.value("To bar")) == ("9", "16")
    expect booth.value("Spoiled bars") == "" and booth.value("Note") == ""
    booth.click("Log take 2")

    expect becomes_true(5s, () => call(room) == ["Take 3, bars 25–32"])
    expect log_rows(room)
      == ["Take 2", "9–16", "None", "", "Take 1", "1–32", "12, 32", "Horn split"]
    expect not room.is_visible("Log take 3") and not room.is_visible("Correct take 1")
  })
}

test "a mistake is explained at its field, and what was typed stays" with test_tabs {
  play(() => {
    today = session()
    booth = today.eli.open_tab(today.address())
    booth.type("To bar", "16")
    booth.type("Spoiled bars", "18")
    booth.click("Log take 1")
    expect booth.texts(css(".field-error")) == ["This take only played bars 1–16."]
    expect booth.value("To bar") == "16"
    booth.click("Spoil them all")
    booth.click("Log take 1")
    expect log_rows(booth) == ["Take 1", "1–16", "1–16", ""]
      and call(booth) == ["Take 2, bars 1–32"]
  })
}

test "the engineer marks a bar as spoiled after a playback" with test_tabs {
  play(() => {
    today = session()
    today.record(1, 24)
    today.record(25, 32, "30")
    booth = today.eli.open_tab(today.address())
    correct_by_dialog(booth, 1, [3])
    expect log_rows(booth) == ["Take 2", "25–32", "30", "", "Take 1", "1–24", "3", ""]
    expect call(booth) == ["Take 3, bars 1–8", "Then bars 25–32."]
    expect (booth.value("From bar"), booth.value("To bar")) == ("1", "8")
    wait(1m)
    booth.click("Log take 3")
    expect today.shown().takes.size == 2 and booth.has_text(css("aside"), "had bars 25–32 before")
    booth.click("Log take 3")
    expect call(booth) == ["Take 4, bars 25–32"]
  })
}

test "a take is logged once, whatever the network does" with test_tabs {
  play(() => {
    today = session()
    booth = today.eli.open_tab(today.address())
    booth.type("To bar", "16")
    booth.set_network(each(:lost_request(1), :lost_reply(1), :repeat(5s)))
    booth.click("Log take 1")
    wait(45s)
    expect today.shown().takes.size == 1 and booth.is_visible("Log take 2")
  })
}

test "an engineer who is writing up a take is stopped once if another logs it first"
    with test_tabs {
  play(() => {
    today = session()
    booth = hired(today.ada, today.film, "kim", :engineer).open_tab(today.address())
    booth.type("Spoiled bars", "7")
    today.record(1, 32, "7")
    expect becomes_true(5s, () => booth.is_visible("Log take 2"))
    booth.click("Log take 2")
    expect today.shown().takes.size == 1 and booth.has_text(css("body"), "has changed")
    expect booth.value("Spoiled bars") == "7"
  })
}

test "marks for a take that another has logged don't come back on the next one's form"
    with test_tabs {
  play(() => {
    today = session()
    booth = hired(today.ada, today.film, "kim", :engineer).open_tab(today.address())
    booth.type("Spoiled bars", "7")
    today.record(1, 32, "7")
    booth.reload()
    expect booth.is_visible("Log take 2") and booth.value("Spoiled bars") == ""
  })
}

test "bars that the orchestra wasn't asked for aren't logged by one press" with test_tabs {
  play(() => {
    today = session()
    today.record(1, 32, "12")
    booth = today.eli.open_tab(today.address())
    expect call(booth) == ["Take 2, bars 9–16"]

    // While those bars are being played, the arranger takes out two join points.
    today.rescore(32, "25")
    expect becomes_true(5s, () => call(booth) == ["Take 2, bars 1–24"])
    wait(1m)
    booth.click("Log take 2")
    expect today.shown().takes.size == 1 and booth.has_text(css("body"), "has changed")

    booth.type("From bar", "9")
    booth.type("To bar", "16")
    booth.click("Log take 2")
    expect today.shown().takes[1].played == bars(9, 16)
  })
}

test "one press logs the take that was called, and is stopped just when the call has changed"
    with test_tabs {
  set_time_limit(3m)
  play(() => {
    today = session()
    today.record(1, 32, "12")
    booth = hired(today.ada, today.film, "kim", :engineer).open_tab(today.address())
    called = booth.texts(css(".call"))
    if each(false, true) { booth.type("Note", "Steadier") }
    change: Change = each(
      :rescore(40, "9, 17, 33"),
      :rescore(32, "9, 25"),
      :rescore(32, "9, 11, 17"),
      :correct(1, 1, 32, "12, 30"),
      :correct(1, 1, 32, "3, 12"),
      :correct(1, 1, 32, ""),
      :record(1, 8, ""),
    )
    make_change(today, change)
    wait(10s)

    before = today.shown().takes
    is_same_call = booth.texts(css(".call")) == called
    booth.click(css("aside button.primary"))
    logged = today.shown().takes[before.size..].map(recording => recording.played)
    expect logged == if is_same_call { [bars(9, 16)] } else { [] }
  })
}

test "after leaving, typing goes back in the form just if the call is the same, or else is quoted"
    with test_tabs {
  set_time_limit(3m)
  play(() => {
    today = session()
    today.record(1, 32, "12")
    booth = hired(today.ada, today.film, "kim", :engineer).open_tab(today.address())
    called = booth.texts(css(".call"))
    booth.type("Note", "Steadier")
    change: Change = each(:correct(1, 1, 32, "12, 30"), :rescore(32, "9, 25"), :record(1, 8, ""))
    go(booth, each(:reload, :back), () => make_change(today, change), pause: 10s)
    wait(10s)

    if booth.texts(css(".call")) == called {
      expect booth.value("Note") == "Steadier"
    } else {
      expect booth.value("Note") == "" and booth.has_text(css("aside .draft"), "Steadier")
    }
  })
}
