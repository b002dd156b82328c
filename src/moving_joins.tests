// The arranger moves the joins of the edit that she's offered.
import test_tabs { BrowserTab, css }
import server/scenarios { becomes_true, wait }
import ../share/music { Bar, piece }
import ./helpers/accounts { sign_in_by_form }
import ./helpers/booth { correct_by_dialog, lapse_warning }
import ./helpers/edit_tables { move_join, offered, rows }
import ./helpers/sessions { session, turn_to, two_takes }
import ./main { play }

with scenarios

fn places(tab: BrowserTab, join: Int = 1) -> List<Text> {
  tab.texts(css("select[aria-label='Join {join}'] option"))
}

fn before(bars: [Int]) -> List<Text> { bars.map(bar => "Join before bar {bar}") }

fn drawn(tab: BrowserTab) -> List<Text> {
  List.filled_by(tab.count(css(".span.piece")), i => {
    tab.name_of(css(".span.piece:nth-child({i + 1})"))
  })
}

test "she moves the join to a silence, and nobody else sees that until she approves"
    with test_tabs {
  play(() => {
    today = two_takes()
    today.set_margins(2, 1, "17")
    desk = today.ada.open_tab(today.address())
    others = [today.eli.open_tab(today.address()), today.lou.open_tab(today.address())]
    expect places(desk)
      == ["Join before bar 9", "Join before bar 17 (silence)", "Join before bar 25"]
    expect desk.value("Join 1") == "25"

    saved = today.shown()
    desk.type("Join 1", "Join before bar 17 (silence)")
    for _ in 0..2 {
      expect offered(desk) == ["1–16 Take 1", "17–32 Take 2"] and desk.value("Join 1") == "17"
      expect drawn(desk) == ["Take 1: bars 1–16", "Take 2: bars 17–32"]
      desk.reload()
    }

    wait(10s)
    expect today.shown() == saved
    for tab in others {
      expect rows(tab, "proposed") == ["1–24 Take 1 Join before bar 25", "25–32 Take 2 End"]
      expect drawn(tab) == ["Take 1: bars 1–24", "Take 2: bars 25–32"]
      expect tab.count(css(".proposed select, .proposed header button")) == 0
    }

    desk.click("Approve this edit")
    hers: List<Text> = ["1–16 Take 1 Join before bar 17", "17–32 Take 2 End"]
    for tab in [desk, others[0], others[1]] {
      expect becomes_true(5s, () => rows(tab, "approved") == hers)
      expect tab.count(css(".proposed, .approved select")) == 0
    }

    sheet = today.open_sheet()
    expect rows(sheet, "entry") == hers and sheet.count(css(".shorter")) == 0
    sheet.visit("/films/{today.film}")
    expect sheet.has_text(css("main"), "Main Title") and not sheet.has_text(css("main"), "Fewer")
  })
}

test "a spoiled bar takes places away, and a join that has no other is plain text" with test_tabs {
  play(() => {
    today = two_takes(second_spoiled: "12")
    desk = today.ada.open_tab(today.address())
    expect places(desk) == before([17, 25])

    today.correct(2, 1, 32, "20")
    expect becomes_true(5s, () => places(desk).is_empty())
    expect desk.is_visible(css(".proposed td", text: "Join before bar 25"))
  })
}

test "a place where both takes are clean isn't listed if one lacks its run-up" with test_tabs {
  play(() => {
    today = two_takes()
    today.correct(2, each(8, 9), 32)
    expect places(today.ada.open_tab(today.address())) == before([17, 25])
  })
}

test "each of two joins moves by itself" with test_tabs {
  play(() => {
    today = two_takes("14", "2, 26")
    today.rescore(32, "5, 9, 13, 17, 21, 25, 29")
    desk = today.ada.open_tab(today.address())
    expect offered(desk) == ["1–12 Take 1", "13–24 Take 2", "25–32 Take 1"]
    expect places(desk, 1) == before([5, 9, 13]) and places(desk, 2) == before([17, 21, 25])

    move_join(desk, 17, join: 2)
    expect offered(desk) == ["1–12 Take 1", "13–16 Take 2", "17–32 Take 1"]
    move_join(desk, 9, join: 1)
    desk.click("Approve this edit")
    expect rows(today.open_sheet(), "entry")
      == ["1–8 Take 1 Join before bar 9", "9–16 Take 2 Join before bar 17", "17–32 Take 1 End"]
  })
}

test "later takes don't alter her version, which is offered while it has the fewest joins"
    with test_tabs {
  play(() => {
    today = two_takes()
    (desk, booth) = (today.ada.open_tab(today.address()), today.eli.open_tab(today.address()))
    move_join(desk, 9)
    today.record(15, 32)
    expect becomes_true(5s, () => offered(booth) == ["1–24 Take 1", "25–32 Take 3"])
    expect becomes_true(5s, () => desk.is_visible(css(".lane[aria-label='Take 3']")))
    expect offered(desk) == ["1–8 Take 1", "9–32 Take 2"]

    today.record(1, 32)
    expect becomes_true(5s, () => offered(desk) == ["1–32 Take 4"])
    today.correct(4, 1, 32, "1-32")
    expect becomes_true(5s, () => offered(desk) == ["1–8 Take 1", "9–32 Take 2"])
  })
}

test "her next press is stopped once if the proposal changes behind her version" with test_tabs {
  play(() => {
    today = two_takes()
    desk = today.ada.open_tab(today.address())
    move_join(desk, 9)
    today.record(15, 32)
    wait(10s)
    desk.click("Approve this edit")
    expect today.approval() is :not_given and desk.has_text(css("body"), "has changed")
    desk.click("Approve this edit")
    expect today.approval() is :given(pieces, _) and pieces == [piece(1, 1, 8), piece(2, 9, 32)]
  })
}

test "once it's approved, her version lapses for its own bars, and not the proposal's"
    with test_tabs {
  play(() => {
    today = two_takes()
    (desk, booth) = (today.ada.open_tab(today.address()), today.eli.open_tab(today.address()))
    move_join(desk, 9)
    desk.click("Approve this edit")
    expect becomes_true(5s, () => booth.is_visible("Approved edit, with 1 join"))

    expect correct_by_dialog(booth, 1, [20]).is_empty()
    expect today.shown().takes[0].spoiled.has(20) and today.approval() is :given(_, _)

    expect correct_by_dialog(booth, 2, [12]) == [lapse_warning]
    expect booth.has_text(css(".lapse"), "when bar 12 of take 2 was marked as spoiled.")
  })
}

test "she moves the join of a shorter edit, and the approved one stands meanwhile" with test_tabs {
  play(() => {
    today = two_takes(first_spoiled: "20")
    today.correct(2, 15, 25)
    today.approve()
    today.record(1, 32, "4")
    (desk, sheet) = (today.ada.open_tab(today.address()), today.open_sheet())
    expect offered(desk) == ["1–16 Take 1", "17–32 Take 3"] and places(desk) == before([9, 17])

    move_join(desk, 9)
    wait(10s)
    expect offered(desk) == ["1–8 Take 1", "9–32 Take 3"]
    expect drawn(desk) == ["Take 1: bars 1–16", "Take 2: bars 17–24", "Take 1: bars 25–32"]
    expect rows(sheet, "entry")
      == ["1–16 Take 1 Join before bar 17", "17–24 Take 2 Join before bar 25", "25–32 Take 1 End"]

    desk.click("Approve this instead")
    hers: List<Text> = ["1–8 Take 1 Join before bar 9", "9–32 Take 3 End"]
    expect becomes_true(5s, () => rows(sheet, "entry") == hers)
  })
}

test "her version stays in its own tab, and needs no server" with test_tabs {
  play(() => {
    today = two_takes()
    desk = today.ada.open_tab(today.address())
    desk.set_network(:offline)
    move_join(desk, 9)
    expect offered(desk) == ["1–8 Take 1", "9–32 Take 2"]
    desk.set_network(:ok)
    wait(1m)
    expect offered(today.ada.open_tab(today.address())) == ["1–24 Take 1", "25–32 Take 2"]
  })
}

const back = "Back to the proposal"

test "the takes to pick follow a join, and she can go back to the proposal" with test_tabs {
  play(() => {
    today = two_takes()
    today.record(1, 12)
    desk = today.ada.open_tab(today.address())
    expect not desk.is_visible(back) and not desk.is_visible("Take from bar 1")

    move_join(desk, 9)
    expect desk.texts(css("select[aria-label='Take from bar 1'] option")) == ["Take 1", "Take 3"]
    desk.type("Take from bar 1", "Take 3")
    expect offered(desk) == ["1–8 Take 3", "9–32 Take 2"] and places(desk).is_empty()
    expect desk.is_visible(css(".proposed td", text: "Join before bar 9"))

    desk.click(back)
    for _ in 0..2 {
      expect offered(desk) == ["1–24 Take 1", "25–32 Take 2"] and desk.value("Join 1") == "25"
      expect not desk.is_visible(back)
      desk.reload()
    }
  })
}

test "going back drops a pick too, and leaves her other cues alone" with test_tabs {
  play(() => {
    today = session()
    other = turn_to(today, "1M2", "Chase")
    for _ in 0..2 { today.record(1, 32) }
    for spoiled in ["28", "4"] { other.record(1, 32, spoiled) }
    desk = today.ada.open_tab(other.address())
    move_join(desk, 9)

    desk.visit(today.address())
    desk.type("Take from bar 1", "Take 1")
    desk.click(back)
    expect offered(desk) == ["1–32 Take 2"] and not desk.is_visible(back)
    desk.visit(other.address())
    expect offered(desk) == ["1–8 Take 1", "9–32 Take 2"]
  })
}

test "a join that she moves back is still her version, and the button shows once that differs"
    with test_tabs {
  play(() => {
    today = two_takes()
    desk = today.ada.open_tab(today.address())
    for bar in [9, 25] { move_join(desk, bar) }
    expect not desk.is_visible(back)
    today.record(15, 32)
    expect becomes_true(5s, () => desk.is_visible(back))
    expect offered(desk) == ["1–24 Take 1", "25–32 Take 2"]
  })
}

fn is_held_back(desk: BrowserTab) -> Bool {
  desk.has_text(css(".proposed"), "Your version is no longer good")
    and desk.is_disabled("Approve this edit")
}

// What can spoil a version whose join is before bar 9.
type Setback = spoiled_bar | spoiled_run_up | late_start | forbidden_join

test "if her version stops being good, she's told, and has to put it right" with test_tabs {
  set_time_limit(2m)
  play(() => {
    today = two_takes()
    desk = today.ada.open_tab(today.address())
    move_join(desk, 9)
    match each(Setback.all) {
      :spoiled_bar => today.correct(2, 1, 32, "4, 12")
      :spoiled_run_up => today.correct(2, 1, 32, "4, 8")
      :late_start => today.correct(2, 8, 32)
      :forbidden_join => today.rescore(32, "17, 25")
    }

    expect becomes_true(5s, () => is_held_back(desk))
    expect offered(desk) == ["1–8 Take 1", "9–32 Take 2"] and desk.value("Join 1") == "9"
    expect places(desk) == ["Join before bar 9 ✕", "Join before bar 17", "Join before bar 25"]

    move_join(desk, 17)
    expect desk.count(css(".proposed .alert")) == 0 and places(desk) == before([17, 25])
    desk.click("Approve this edit")
    expect today.approval() is :given(pieces, _) and pieces == [piece(1, 1, 16), piece(2, 17, 32)]
  })
}

test "she can put two joins right that are both no longer permitted" with test_tabs {
  play(() => {
    today = two_takes("14", "2, 26")
    desk = today.ada.open_tab(today.address())
    move_join(desk, 17, join: 2)
    today.rescore(32, "5, 21")
    expect becomes_true(5s, () => is_held_back(desk))
    move_join(desk, 5, join: 1)
    expect is_held_back(desk)
    move_join(desk, 21, join: 2)
    expect desk.is_enabled("Approve this edit")
    expect offered(desk) == ["1–4 Take 1", "5–20 Take 2", "21–32 Take 1"]
  })
}

test "a version for a cue of another length is no longer good, and stays within the screen"
    with test_tabs {
  play(() => {
    today = two_takes(first_spoiled: "20")
    desk = today.ada.open_tab(today.address())
    move_join(desk, 9)
    length: Bar = each(20, 40)
    if length > 32 { today.rescore(length, "9, 17") }
    today.correct(1, 1, length, "20")
    today.correct(2, 1, length, "4")
    today.rescore(length, "9, 17")
    wait(10s)
    expect is_held_back(desk) and not desk.overflows_horizontally(css(".timeline"))
    desk.click(back)
    expect offered(desk) == ["1–16 Take 1", "17–{length} Take 2"]
  })
}

test "someone else who signs in on her browser doesn't see her version" with test_tabs {
  play(() => {
    today = two_takes()
    desk = today.ada.open_tab(today.address())
    move_join(desk, 9)

    // She may leave her version's tab open, and sign out in another.
    door = if each(true, false) { desk } else { today.ada.open_tab("/") }
    door.click("Sign out")
    sign_in_by_form(door, "eli", "a-password")
    wait(10s)
    desk.visit(today.address())
    expect rows(desk, "proposed") == ["1–24 Take 1 Join before bar 25", "25–32 Take 2 End"]
  })
}
