// The arranger is told that her version is no longer good, even when it isn't the edit on offer.
import test_tabs { BrowserTab, css }
import server/scenarios { wait }
import ../share/music { piece }
import ./helpers/edit_tables { move_join, offered }
import ./helpers/sessions { Session, two_takes }
import ./main { play }

with scenarios, test_tabs

fn is_warned(tab: BrowserTab) -> Bool {
  tab.count(css(".proposed .alert"), showing: "Your version is no longer good") > 0
}

// Her version is 1–8 from take 1 and 9–32 from take 2, until a mark gives the proposal two joins.
fn spoiled_version() -> (Session, BrowserTab) {
  today = two_takes(first_spoiled: "20")
  desk = today.ada.open_tab(today.address())
  move_join(desk, 9)
  today.correct(2, 1, 32, "4, 28")
  wait(5s)
  (today, desk)
}

test "she alone is told if a mark spoils her version and adds a join, and she can still approve" {
  play(() => {
    (today, desk) = spoiled_version()
    is_reloaded = each(false, true)
    if is_reloaded { desk.reload() }
    expect offered(desk) == ["1–16 Take 1", "17–24 Take 2", "25–32 Take 1"] and is_warned(desk)
    for other in [today.eli, today.lou] { expect not is_warned(other.open_tab(today.address())) }

    if not is_reloaded {
      desk.click("Approve this edit")
      expect today.approval() is :not_given and desk.has_text(css("body"), "has changed since")
    }

    desk.click("Approve this edit")
    expect today.approval() is :given(pieces, _)
      and pieces == [piece(1, 1, 16), piece(2, 17, 24), piece(1, 25, 32)]
  })
}

test "once the mark is taken off she has her version again, unless she has dropped it" {
  play(() => {
    (today, desk) = spoiled_version()
    is_dropped = each(false, true)
    if is_dropped {
      desk.click("Drop my version")
      expect not is_warned(desk)
    }

    today.correct(2, 1, 32, "4")
    wait(5s)
    expect not is_warned(desk)
    expect offered(desk)
      == if is_dropped { ["1–16 Take 1", "17–32 Take 2"] } else { ["1–8 Take 1", "9–32 Take 2"] }
  })
}

test "dropping her version leaves the takes that she has picked in the proposal" {
  play(() => {
    (today, desk) = spoiled_version()
    today.record(15, 25)
    wait(2s)
    desk.type("Take from bar 17", "Take 2")
    desk.click("Drop my version")
    expect offered(desk) == ["1–16 Take 1", "17–24 Take 2", "25–32 Take 1"] and not is_warned(desk)
    expect desk.is_visible("Back to the proposal")
  })
}

test "her version outlasts the lapse of its approval, in her own tab alone" {
  play(() => {
    today = two_takes()
    desk = today.ada.open_tab(today.address())
    move_join(desk, 9)
    desk.click("Approve this edit")
    hers: List<Text> = ["1–8 Take 1", "9–32 Take 2"]
    today.correct(2, 1, 32, "4, 12")
    wait(5s)
    expect desk.is_visible(css(".lapse")) and offered(desk) == hers and is_warned(desk)

    today.correct(2, 1, 32, "4")
    wait(5s)
    expect desk.is_visible(css(".lapse")) and offered(desk) == hers and not is_warned(desk)
    expect offered(today.ada.open_tab(today.address())) == ["1–24 Take 1", "25–32 Take 2"]
  })
}

test "a spoiled pick stays while it's on offer, and then she has her version again" {
  play(() => {
    today = two_takes()
    desk = today.ada.open_tab(today.address())
    move_join(desk, 9)
    for _ in 0..2 { today.record(1, 32) }
    wait(5s)
    expect offered(desk) == ["1–32 Take 4"]

    desk.type("Take from bar 1", "Take 3")
    today.correct(3, 1, 32, "1-32")
    wait(5s)
    expect offered(desk) == ["1–32 Take 3"]
    expect desk.texts(css(".proposed option")) == ["Take 3 ✕", "Take 4"]
    expect desk.has_text(css(".proposed .alert"), "Pick another.") and not is_warned(desk)

    today.correct(4, 1, 32, "1-32")
    wait(5s)
    expect offered(desk) == ["1–8 Take 1", "9–32 Take 2"] and desk.count(css(".alert")) == 0
  })
}

test "she's warned of a spoiled pick and of her spoiled version at once" {
  play(() => {
    (today, desk) = spoiled_version()
    today.record(15, 25)
    wait(2s)
    desk.type("Take from bar 17", "Take 2")
    today.correct(2, 1, 32, "4, 20, 28")
    wait(5s)
    [of_version, of_pick] = desk.texts(css(".proposed .alert")) else panic("there are two")
    expect of_version.contains("This is the proposal.") and of_pick.ends_with("Pick another.")
    expect desk.is_disabled("Approve this edit")
  })
}

test "whatever edit she's offered, she's warned just when her version is no longer good" {
  set_time_limit(3m)
  play(() => {
    (today, desk) = spoiled_version()
    today.record(1, 32)
    var piece_counts = Set<Int>()
    for join_points in ["9, 17, 25", "17, 25"] {
      today.rescore(32, join_points)
      for third in ["1-32", "", "12"] {
        today.correct(3, 1, 32, third)
        for (first, second) in [(20, 4), (20, 7), (20, 8), (20, 28), (8, 4), (9, 4)] {
          today.correct(1, 1, 32, "20, {first}")
          today.correct(2, 1, 32, "4, {second}")
          wait(2s)
          proposed = today.shown().edit_status.proposed else continue
          piece_counts.add(proposed.size)

          // Take 2's bar 8 rings over her join.
          is_good = join_points.starts_with("9") and first > 8 and second < 8
          expect is_warned(desk) == not is_good
        }
      }
    }

    expect piece_counts.keys().sorted() == [1, 2, 3]
  })
}
