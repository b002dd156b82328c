// The notices about an approved edit that no longer has the fewest joins.
import test_tabs { BrowserTab, css }
import server/scenarios { becomes_true }
import ../share/music { piece }
import ./helpers/sessions { Session, session }
import ./main { play }

with scenarios, test_tabs

// Two screens that stay open throughout, and are never reloaded.
data Screens { film: BrowserTab, sheet: BrowserTab }

fn screens_for(today: Session) -> Screens {
  Screens {
    film: today.lou.open_tab("/films/{today.film}"),
    sheet: today.open_sheet(reader: today.eli),
  }
}

fn Screens.expect_to_show(self, badges: List<Text>, notices: List<Text>) {
  expect becomes_true(10s, () => @film.texts(css(".cue-row .badge")) == badges)
  expect becomes_true(10s, () => @sheet.texts(css(".entry .alert")) == notices)
}

fn Screens.expect_no_notice(self) { @expect_to_show(["Approved"], []) }

fn Screens.expect_notice(self, joins: Str) {
  @expect_to_show(
    ["Approved", "Fewer joins possible"],
    ["Fewer joins possible. The approved edit is below, but an edit with {joins} is possible."],
  )
}

// She approves takes 1, 2 and 1, and then take 3 is clean throughout.
fn outdo_the_approved_edit(today: Session, screens: Screens) {
  today.record(1, 32, "12")
  today.record(9, 16)
  today.ada.send(today.approving([piece(1, 1, 8), piece(2, 9, 16), piece(1, 17, 32)]))
  screens.expect_no_notice()
  today.record(1, 32)
  screens.expect_notice("no joins")
}

test "a whole clean take is pointed out beside the approved edit, until she approves it" {
  play(() => {
    today = session()
    screens = screens_for(today)
    outdo_the_approved_edit(today, screens)
    expect screens.film.texts(css(".stats dd")) == ["0 of 32", "0", "1 of 1"]
    expect today.ada.open_tab("/").is_visible("1 of 1 cue approved")
    expect screens.sheet.is_visible("Every cue has an approved edit.")
    expect screens.sheet.texts(css("tbody tr"))
      == ["1–8 Take 1 Join before bar 9", "9–16 Take 2 Join before bar 17", "17–32 Take 1 End"]

    screens.sheet.set_printing(true)
    expect screens.sheet.is_visible("Fewer joins possible.")

    today.ada.send(today.approving([piece(3, 1, 32)]))
    screens.expect_no_notice()
  })
}

test "the notices follow the shorter edit as it's spoiled, and her approval stands" {
  play(() => {
    today = session()
    screens = screens_for(today)
    outdo_the_approved_edit(today, screens)
    approval = today.approval()
    today.correct(3, 1, 32, "3")
    screens.expect_notice("1 join")
    today.correct(3, 1, 32, "3, 12")
    screens.expect_no_notice()
    expect today.approval() == approval
  })
}

test "a new join point can make fewer joins possible" {
  play(() => {
    today = session()
    screens = screens_for(today)
    today.record(1, 12)
    today.record(9, 16)
    today.record(13, 32)
    today.ada.send(today.approving([piece(1, 1, 8), piece(2, 9, 16), piece(3, 17, 32)]))
    approval = today.approval()
    screens.expect_no_notice()
    today.rescore(32, "9, 13, 17, 25")
    screens.expect_notice("1 join")
    expect today.approval() == approval
  })
}

test "a cue has neither notice while it's cut, or once its approval has lapsed" {
  play(() => {
    today = session()
    screens = screens_for(today)
    outdo_the_approved_edit(today, screens)
    today.set_cut(true)
    screens.expect_to_show(["Cut"], [])
    today.set_cut(false)
    screens.expect_notice("no joins")
    today.correct(2, 9, 16, "9")
    screens.expect_to_show(["Approval lapsed"], [])
  })
}
