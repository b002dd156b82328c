import test_tabs { css, open_tab }
import server/scenarios
import ./account { join_by_form, joined }
import ./main { play }

test "a newcomer starts two films, and is their arranger" with scenarios, test_tabs {
  play(() => {
    tab = open_tab("/")
    join_by_form(tab, "ada")
    expect tab.has_text(css(".empty"), "You aren't on any film yet.")
    for title in ["Harbor Lights", "Fog"] {
      tab.visit("/")
      tab.type("Title", title)
      tab.click("Start film")
    }

    tab.click("Invite an engineer")
    expect tab.is_visible("Invite someone")
    tab.visit("/")
    expect tab.texts(css(".film h2")) == ["Fog", "Harbor Lights"]
    expect tab.texts(css(".film .badge")) == ["Arranger", "Arranger"]
  })
}

test "a film isn't listed for someone who isn't on its crew" with scenarios {
  play(() => {
    _ = joined("ada").send(Server.films.start("Harbor Lights"))
    expect joined("mal").send(Server.films.mine()).is_empty()
  })
}
