import test_tabs { BrowserTab, css }
import server/scenarios { becomes_true }
import ./cues
import ./helpers/sessions { covered_session, pickup_session, session, turn_to }
import ./main { play }

with scenarios

fn figures(tab: BrowserTab) -> List<Text> { tab.texts(css(".stats dd")) }

test "the film's screen adds up its cues, and leaves out one that's cut" with test_tabs {
  play(() => {
    approved = covered_session()
    approved.approve()
    turn_to(approved, "1M2", "Chase").record(1, 32)
    lapsed = turn_to(approved, "1M3", "Dawn")
    lapsed.record(1, 32)
    lapsed.approve()
    lapsed.correct(1, 1, 32, "1")
    _ = turn_to(approved, "1M4", "Pier")
    begun = turn_to(approved, "1M5", "Finale")
    begun.record(1, 20, "9")

    tab = approved.lou.open_tab("/films/{approved.film}")
    expect tab.texts(css(".cue-row")) == [
      "1M1 Main Title 32 bars, 2 takes Approved",
      "1M2 Chase 32 bars, 1 take To approve",
      "1M3 Dawn 32 bars, 1 take Approval lapsed",
      "1M4 Pier 32 bars, 0 takes Not begun",
      "1M5 Finale 32 bars, 1 take 24 bars to go",
    ]
    expect figures(tab) == ["64 of 160", "1", "1 of 5"]
    expect tab.texts(css(".up-next, .call")) == ["1M5 Finale", "Take 2, bars 9–32"]
    expect tab.name_of(css("li:nth-child(3) .covered")) == "Covered: bars 9–32"

    desk = approved.ada.open_tab(begun.address())
    desk.click("Change cue")
    desk.click(css("input[type=checkbox]"))
    desk.click("Save")
    expect desk.has_text(css(".alert"), "cut from the film") and desk.count(css(".call")) == 0
    expect becomes_true(5s, () => figures(tab) == ["40 of 128", "1", "1 of 4"])
    expect tab.texts(css(".up-next, .call")) == ["1M3 Dawn", "Take 2, bars 1–8"]

    tab.visit("/")
    expect tab.is_visible("1 of 4 cues approved")
  })
}

test "the studio display follows the session from cue to cue" with test_tabs {
  play(() => {
    first = session()
    second = turn_to(first, "1M2", "Chase")
    first.rescore(32, "2-32")
    display = first.lou.open_tab("/films/{first.film}")
    display.click("Studio display")
    expect board(display) == ["1M1 Main Title", "Take 1", "bars 1–32"]

    first.record(1, 32, "3, 5-6, 9, 11, 13, 32")
    later = "Then bars 5–6, bar 9, bar 11, and 2 more."
    expect becomes_true(5s, () => board(display) == ["1M1 Main Title", "Take 2", "bar 3", later])
    first.record(1, 32)
    expect becomes_true(5s, () => board(display) == ["1M2 Chase", "Take 1", "bars 1–32"])
    second.record(1, 32)
    expect becomes_true(5s, () => display.is_visible("Every cue is covered"))
  })
}

fn board(display: BrowserTab) -> List<Text> { display.texts(css(".board > :is(h1, p)")) }

test "a covered cue leads the engineer on to the next" with test_tabs {
  play(() => {
    first = session()
    second = turn_to(first, "1M2", "Chase")
    booth = first.eli.open_tab(first.address())
    expect not booth.is_visible("Next: 1M2")
    booth.click("Log take 1")
    booth.click("Next: 1M2")
    expect booth.address() == second.address() and booth.is_visible("Log take 1")
  })
}

test "the gaps and the calls are sent under the names that an earlier release's page reads" {
  play(() => {
    today = pickup_session()
    sent = `"to_record":[{"first":9,"last":16}],"to_play":[{"first":7,"last":17}]`
    expect today.lou.post_call(Server.progress.of_film(today.film)).contains(sent)
    expect today.lou.post_call(Server.cues.one(today.film, today.cue)).contains(sent)
  })
}
