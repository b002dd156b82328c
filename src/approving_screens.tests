// What the arranger does on a cue's screen, and what everyone else sees of it.
import test_tabs { BrowserTab, css }
import server/scenarios { becomes_true, wait }
import ../share/music { Piece, piece }
import ./helpers/booth {
  correct_by_dialog, dialog_warnings, lapse_warning, open_correction, press_in_dialog,
}
import ./helpers/changes { Change, make_change }
import ./helpers/edit_tables { rows }
import ./helpers/sessions { Session, covered_session, patched_session, session, turn_to }
import ./helpers/trips { Trip, go_and_return }
import ./main { play }

with scenarios

fn verdict(tab: BrowserTab) -> List<Text> { tab.texts(css(".verdict strong, .call")) }

test "the arranger approves, the engineer spoils a bar, and both see it lapse" with test_tabs {
  play(() => {
    today = covered_session()
    (desk, booth) = (today.ada.open_tab(today.address()), today.eli.open_tab(today.address()))
    the_edit: List<Text> = ["1–16 Take 1 Join before bar 17", "17–32 Take 2 End"]
    expect verdict(booth) == ["Covered"] and rows(booth, "proposed") == the_edit
    expect booth.is_visible("Proposed edit, with 1 join")
      and not booth.is_visible("Approve this edit")

    desk.click("Approve this edit")
    expect becomes_true(5s, () => verdict(booth) == ["Approved"])
    expect rows(booth, "approved") == the_edit and booth.count(css(".proposed")) == 0
    expect not booth.is_visible("Withdraw approval")

    open_correction(booth, 2)
    press_in_dialog(booth, 16)
    expect dialog_warnings(booth).is_empty()
    press_in_dialog(booth, 18)
    expect dialog_warnings(booth) == [lapse_warning]
    booth.click("Save")
    expect becomes_true(5s, () => verdict(desk) == ["Take 3, bars 17–24"])
    expect desk.has_text(css(".lapse"), "when bar 18 of take 2 was marked as spoiled.")
    expect desk.count(css(".approved, .proposed")) == 0
  })
}

test "the engineer is warned of a mark that rings over a join, and of no other in the margins"
    with test_tabs {
  play(() => {
    today = patched_session()
    booth = today.eli.open_tab(today.address())
    expect correct_by_dialog(booth, 2, [7, 17]).is_empty()
    expect verdict(booth) == ["Approved"] and today.shown().takes[1].spoiled.size == 2

    expect correct_by_dialog(booth, 1, [16]) == [lapse_warning]
    expect booth.has_text(css(".lapse"), "when bar 16 of take 1 was marked as spoiled.")
    expect booth.texts(css(".call, .purpose")) == ["Take 3, bars 15–25", "for bars 17–24"]
  })
}

test "he's warned too if a take turns out to lack its run-up" with test_tabs {
  play(() => {
    today = patched_session()
    booth = today.eli.open_tab(today.address())
    open_correction(booth, 2)
    booth.type(css("dialog .pair > :first-child input"), "8")
    expect dialog_warnings(booth) == [lapse_warning]
    booth.click("Save")
    expect booth.has_text(css(".lapse"), "when take 2 turned out not to include bar 7.")
  })
}

fn set_run_up(desk: BrowserTab, bars: Str) {
  desk.click("Change cue")
  desk.type("Run-up in bars", bars)
  desk.click("Save")
}

test "her approval outlasts a shorter run-up, and lapses for good at a longer one" with test_tabs {
  play(() => {
    today = patched_session()
    today.record(9, 32)
    desk = today.ada.open_tab(today.address())
    sheet = today.open_sheet()
    expect sheet.count(css(".entry")) == 1 and sheet.count(css(".shorter")) == 0
    desk.click("Change cue")
    expect desk.has_text(css("dialog .alert"), "lapse if a longer run-up or ring-out")
    desk.click("Cancel")

    set_run_up(desk, "0")
    expect verdict(desk) == ["Approved"]
    expect becomes_true(10s, () => sheet.count(css(".shorter")) == 1)
    expect sheet.has_text(css(".shorter"), "an edit with 1 join is possible")

    set_run_up(desk, "3")
    expect desk.has_text(css(".lapse"), "when the cue was changed.")
    expect verdict(desk) == ["Take 4, bars 6–17"]
    set_run_up(desk, "2")
    expect verdict(desk) == ["Covered"] and today.approval() is :lapsed(:new_score, _)
  })
}

test "she picks an earlier take, approves it, and withdraws her approval" with test_tabs {
  play(() => {
    today = session()
    for spoiled in ["", "4", ""] { today.record(1, 32, spoiled) }
    desk = today.ada.open_tab(today.address())
    expect desk.value("Take from bar 1") == "3" and desk.count(css(".proposed option")) == 2
    desk.type("Take from bar 1", "Take 1")
    desk.click("Approve this edit")
    expect rows(desk, "approved") == ["1–32 Take 1 End"]
      and desk.is_visible("Approved edit, with no joins")
    expect desk.texts(css(".span.piece")) == ["T1"]

    desk.click("Withdraw approval")
    desk.click("Withdraw")
    expect verdict(desk) == ["Covered"] and today.approval() is :not_given
  })
}

test "if the take that she picked is spoiled, she has to pick again" with test_tabs {
  play(() => {
    today = session()
    for _ in 0..2 { today.record(1, 32) }
    desk = today.ada.open_tab(today.address())
    desk.type("Take from bar 1", "Take 1")
    today.correct(1, 1, 32, "9")
    expect becomes_true(5s, () => desk.is_disabled("Approve this edit"))
    expect desk.has_text(css(".proposed .alert"), "no longer clean")
    desk.type("Take from bar 1", "Take 2")
    desk.click("Approve this edit")
    expect today.approval() is :given(pieces, _) and pieces == [piece(2, 1, 32)]
  })
}

test "the take that she picked stays when the engineer logs another" with test_tabs {
  play(() => {
    today = session()
    for _ in 0..2 { today.record(1, 32) }
    desk = today.ada.open_tab(today.address())
    desk.type("Take from bar 1", "Take 1")
    today.record(1, 32)
    expect becomes_true(5s, () => desk.count(css(".proposed option")) == 3)
    expect desk.value("Take from bar 1") == "1"
  })
}

// Both cues have two takes of each half. She picks the earlier ones in the first cue.
fn expect_picks_to_outlast(meanwhile: fn(Session, Session, BrowserTab)) {
  today = session()
  other = turn_to(today, "1M2", "Chase")
  for cue in [copy today, copy other] {
    for _ in 0..2 { cue.record(1, 16) }
    for _ in 0..2 { cue.record(17, 32) }
  }

  desk = today.ada.open_tab(today.address())
  desk.type("Take from bar 1", "Take 1")
  desk.type("Take from bar 17", "Take 3")
  meanwhile(today, other, desk)

  wait(5s)
  desk.click("Approve this edit")
  if desk.has_text(css("body"), "has changed") { desk.click("Approve this edit") }
  expect today.approval() is :given(pieces, _) and pieces == [piece(1, 1, 16), piece(3, 17, 32)]
}

test "she approves the takes that she picked, though others are proposed meanwhile" with test_tabs {
  set_time_limit(2m)
  play(() => {
    change: Change = each(:record(17, 32, ""), :correct(2, 1, 16, "5"))
    expect_picks_to_outlast((today, _, _) => make_change(today, change))
  })
}

test "she approves the takes that she picked, after leaving and coming straight back"
    with test_tabs {
  set_time_limit(3m)
  play(() => {
    trip = each(Trip.all)
    expect_picks_to_outlast((_, _, desk) => go_and_return(desk, trip, pause: 0s))
  })
}

test "she approves the takes that she picked, and another cue doesn't get them" with test_tabs {
  play(() => {
    expect_picks_to_outlast((today, other, desk) => {
      desk.visit(other.address())
      expect desk.texts(css(".span.piece")) == ["T2", "T4"]
      desk.visit(today.address())
    })
  })
}

test "a shorter edit is offered beside the approved one" with test_tabs {
  play(() => {
    today = covered_session()
    today.approve()
    today.record(1, 32)
    desk = today.ada.open_tab(today.address())
    expect desk.texts(css(".span.piece")) == ["T1", "T2"] and rows(desk, "approved").size == 2
    expect desk.is_visible("Shorter edit, with no joins")
    desk.click("Approve this instead")
    expect rows(desk, "approved") == ["1–32 Take 3 End"] and desk.count(css(".proposed")) == 0
  })
}

test "an edit that changed as she watched isn't approved by her next press" with test_tabs {
  play(() => {
    today = covered_session()
    desk = today.ada.open_tab(today.address())
    today.record(17, 32)
    expect becomes_true(5s, () => desk.texts(css(".span.piece")) == ["T1", "T3"])
    desk.click("Approve this edit")
    expect today.approval() is :not_given and desk.has_text(css("body"), "has changed")
    desk.click("Approve this edit")
    expect verdict(desk) == ["Approved"]
  })
}

test "nor is one that replaced hers after the cue had been uncovered" with test_tabs {
  play(() => {
    today = session()
    today.record(1, 32)
    desk = today.ada.open_tab(today.address())
    today.correct(1, 1, 32, "30")
    expect becomes_true(5s, () => desk.count(css(".proposed")) == 0)
    today.record(1, 32)
    expect becomes_true(5s, () => desk.texts(css(".span.piece")) == ["T2"])
    wait(1m)
    desk.click("Approve this edit")
    expect today.approval() is :not_given and desk.has_text(css("body"), "has changed")
  })
}

// She sees each correction as it's made. Take 2 can't be used until its marks are taken off.
test "her press is stopped just when the proposal has changed since she was first offered one"
    with test_tabs {
  set_time_limit(3m)
  play(() => {
    today = session()
    today.record(1, 32, each("", "30"))
    today.record(1, 32, "1-32")
    desk = today.ada.open_tab(today.address())
    var proposals: List<List<Piece>?> = [today.shown().edit_status.proposed]
    for (number, spoiled) in [each((1, "30"), (1, "")), each((2, ""), (1, ""))] {
      today.correct(number, 1, 32, spoiled)
      wait(10s)
      proposals.push(today.shown().edit_status.proposed)
    }

    first_offer = proposals.find_where(proposed => proposed is not none) else panic("it's covered")
    is_unchanged = proposals[first_offer..].all(proposed => proposed == proposals[first_offer])
    desk.click("Approve this edit")
    expect (today.approval() is :given(_, _)) == is_unchanged
    if not is_unchanged { desk.click("Approve this edit") }
    expect today.approval() is :given(pieces, _) and proposals.last() == some(some(pieces))
  })
}

test "an approval that's overtaken by a spoiled bar is refused in words" with test_tabs {
  play(() => {
    today = covered_session()
    desk = today.ada.open_tab(today.address())
    desk.set_network(:late_request(2s))
    desk.click("Approve this edit")
    today.correct(1, 1, 32, "2, 20")
    wait(10s)
    expect today.approval() is :not_given and desk.has_text(css("body"), "Have another look.")
  })
}

test "the edit sheet has the edits as they were approved, and only while that stands"
    with test_tabs {
  play(() => {
    first = covered_session()
    tab = first.open_sheet()
    expect tab.has_text(css(".empty"), "once the arranger has approved it")

    first.approve()
    first.record(1, 32)
    (second, third) = (turn_to(first, "1M2", "Chase"), turn_to(first, "1M3", "Dawn"))
    for today in [copy second, third] { today.record(1, 32) }
    second.approve()
    expect becomes_true(5s, () => tab.texts(css(".entry h2")) == ["1M1 Main Title", "1M2 Chase"])
    expect rows(tab, "entry")
      == ["1–16 Take 1 Join before bar 17", "17–32 Take 2 End", "1–32 Take 1 End"]
    expect tab.is_visible("Not approved yet: 1M3.")

    first.correct(2, 9, 32, "17")
    expect becomes_true(5s, () => tab.is_visible("Not approved yet: 1M1 and 1M3."))
    expect rows(tab, "entry") == ["1–32 Take 1 End"]
  })
}

test "the edit sheet has each take's own note, and leaves out a cue that's cut" with test_tabs {
  play(() => {
    today = session()
    today.record(1, 8, note: "Warm")
    today.record(9, 32, note: "Brisk")
    today.approve()
    tab = today.open_sheet()
    expect rows(tab, "entry") == ["1–8 Take 1 Join before bar 9 Warm", "9–32 Take 2 End Brisk"]
    expect tab.is_visible("Every cue has an approved edit.")

    today.set_cut(true)
    expect becomes_true(5s, () => tab.count(css(".entry")) == 0)
  })
}

test "the screen says why an approval lapsed, if it wasn't for a spoiled bar" with test_tabs {
  play(() => {
    today = covered_session()
    today.approve()
    today.rescore(32, "9")
    desk = today.ada.open_tab(today.address())
    expect desk.has_text(css(".lapse"), "when the cue was changed.")

    today.approve()
    today.correct(2, 9, 30)
    reason = "when take 2 turned out not to include bar 31."
    expect becomes_true(5s, () => desk.has_text(css(".lapse"), reason))
  })
}

test "a note with no spaces in it stays on the printed edit sheet" with test_tabs {
  play(() => {
    today = session()
    today.record(1, 32, note: "Sessions/Monday/Room_mics/".repeat(5))
    today.approve()
    tab = today.open_sheet()
    tab.resize(720, 1000)
    tab.set_printing(true)
    expect tab.bounding_box(css(".entry table")).width <= 720.0
  })
}
