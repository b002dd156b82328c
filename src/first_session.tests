// README.md's example, step by step, from an empty server. Change the two together.
import test_tabs { BrowserTab, css, open_tab }
import server/scenarios { Checkpoint, checkpoint, wait }
import ./helpers/accounts { mailed_code, sign_in_by_form }
import ./helpers/booth { call, correct_by_dialog, lapse_warning }
import ./helpers/edit_tables { rows }
import ./main { play }

with scenarios, test_tabs

fn follow_link(tab: BrowserTab, name: Str, since: Checkpoint) {
  tab.visit("/reset#{mailed_code(name, since)}")
  tab.type("Password", "a-password")
  tab.click("Set password")
  tab.click("Sign in with it")
  sign_in_by_form(tab, name, "a-password")
}

// Returns Ada's tab and Eli's, both on the screen of her new cue.
fn set_up_by_hand() -> (BrowserTab, BrowserTab) {
  (desk, booth, since) = (open_tab("/"), open_tab("/", browser: "booth"), checkpoint())
  sign_in_by_form(desk, "admin", "a-password")
  desk.visit("/people")
  for (name, address) in [("Ada", "ada@example.com"), ("Eli", "eli@example.com")] {
    desk.type("Their name", name)
    desk.type("Their email", address)
    desk.click("Invite")
  }

  follow_link(desk, "ada", since)
  follow_link(booth, "eli", since)
  desk.type("Title", "Harbor Lights")
  desk.click("Start film")
  desk.click("Add a cue")
  desk.type("Slate", "1M1")
  desk.type("Title", "Main Title")
  desk.type("Length in bars", "32")
  desk.click("Every 8 bars")
  desk.click("Add")
  desk.click("Invite an engineer")
  desk.type("Email", "eli@example.com")
  desk.click("Invite")
  desk.click("Cues")

  wait(15s)
  booth.click("Accept Harbor Lights")
  booth.click("Harbor Lights")
  for tab in [desk, booth] { tab.click("1M1 Main Title") }
  (desk, booth)
}

test "a first session goes from an empty server to an approved edit, which then lapses" {
  set_time_limit(2m)
  play(() => {
    (desk, booth) = set_up_by_hand()
    expect call(booth) == ["Take 1, bars 1–32"]
    booth.click("Bar 12")
    booth.click("Log take 1")
    expect booth.texts(css(".call, .purpose")) == ["Take 2, bars 7–17", "for bars 9–16"]
    booth.click("Log take 2")

    wait(5s)
    the_edit: List<Text> = [
      "1–8 Take 1 Join before bar 9",
      "9–16 Take 2 Join before bar 17",
      "17–32 Take 1 End",
    ]
    expect rows(desk, "proposed") == the_edit
    desk.click("Approve this edit")
    desk.click("Harbor Lights")
    desk.click("Edit sheet")
    expect rows(desk, "entry") == the_edit

    expect correct_by_dialog(booth, 2, [10]) == [lapse_warning]
    expect booth.has_text(css(".lapse"), "when bar 10 of take 2 was marked as spoiled.")
    expect call(booth) == ["Take 3, bars 7–17"]
  })
}
