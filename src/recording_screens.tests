// What the engineer does on a cue's screen, and what everyone else sees of it.
import test_tabs { BrowserTab, css }
import server/scenarios { becomes_true, wait }
import ./helpers/booth { call, correct_by_dialog }
import ./helpers/sessions { session }
import ./main { play }

with scenarios

fn log_rows(tab: BrowserTab) -> List<Text> { tab.texts(css(".take-log td:nth-child(-n+4)")) }

test "the form follows the proposal, and the room sees each new one" with test_tabs {
  play(() => {
    today = session()
    (booth, room) = (today.eli.open_tab(today.address()), today.lou.open_tab(today.address()))
    expect call(room) == ["Take 1, bars 1–32"] and room.is_visible("Nothing has been recorded yet.")
    booth.click("Bar 12")
    booth.click("Bar 32")
    booth.type("Note", "Horn split")
    booth.click("Log take 1")

    expect call(booth) == ["Take 2, bars 9–16", "Then bars 25–32."]
    expect (booth.value("From bar"), booth.value("To bar")) == ("9", "16")
    expect booth.value("Spoiled bars") == "" and booth.value("Note") == ""
    booth.click("Log take 2")

    expect becomes_true(5s, () => call(room) == ["Take 3, bars 25–32"])
    expect log_rows(room)
      == ["Take 2", "9–16", "None", "", "Take 1", "1–32", "12, 32", "Horn split"]
    expect not room.is_visible("Log take 3") and not room.is_visible("Correct take 1")
  })
}

test "a mistake is explained at its field, and what was typed stays" with test_tabs {
  play(() => {
    today = session()
    booth = today.eli.open_tab(today.address())
    booth.type("To bar", "16")
    booth.type("Spoiled bars", "18")
    booth.click("Log take 1")
    expect booth.texts(css(".field-error")) == ["This take only played bars 1–16."]
    expect booth.value("To bar") == "16"
    booth.click("Spoil them all")
    booth.click("Log take 1")
    expect log_rows(booth) == ["Take 1", "1–16", "1–16", ""]
      and call(booth) == ["Take 2, bars 1–32"]
  })
}

test "the engineer marks a bar as spoiled after a playback" with test_tabs {
  play(() => {
    today = session()
    today.record(1, 24)
    today.record(25, 32, "30")
    booth = today.eli.open_tab(today.address())
    correct_by_dialog(booth, 1, [3])
    expect log_rows(booth) == ["Take 2", "25–32", "30", "", "Take 1", "1–24", "3", ""]
    expect call(booth) == ["Take 3, bars 1–8", "Then bars 25–32."]
    expect (booth.value("From bar"), booth.value("To bar")) == ("1", "8")
  })
}

test "a take is logged once, whatever the network does" with test_tabs {
  play(() => {
    today = session()
    booth = today.eli.open_tab(today.address())
    booth.type("To bar", "16")
    booth.set_network(each(:lost_request(1), :lost_reply(1), :repeat(5s)))
    booth.click("Log take 1")
    wait(45s)
    expect today.shown().takes.size == 1 and booth.is_visible("Log take 2")
  })
}
