import test_tabs { css, open_tab }
import server/scenarios
import ./crew
import ./helpers/accounts { address_of, new_member, sign_in_by_form }
import ./helpers/studio { Studio, add_cue, studio }
import ./main { play }

test "a newcomer starts two films, and is their arranger" with scenarios, test_tabs {
  play(() => {
    tab = open_tab("/")
    _ = new_member("ada")
    sign_in_by_form(tab, "ada", "a-password")
    expect tab.has_text(css(".empty"), "You aren't on any film yet.")
    for title in ["Harbor Lights", "Fog"] {
      tab.visit("/")
      tab.type("Title", title)
      tab.click("Start film")
    }

    tab.click("Invite an engineer")
    expect tab.is_visible("Invite someone")
    tab.visit("/")
    expect tab.texts(css(".film h2")) == ["Fog", "Harbor Lights"]
    expect tab.texts(css(".film .badge")) == ["Arranger", "Arranger"]
  })
}

test "a film isn't listed for someone who isn't on its crew" with scenarios {
  play(() => {
    _ = new_member("ada").send(Server.films.start("Harbor Lights"))
    expect new_member("mal").send(Server.films.mine()).is_empty()
  })
}

test "the arranger deletes a film, along with its crew and invitations" with scenarios, test_tabs {
  play(() => {
    (Studio { film, ada, eli, .. }, kim) = (studio(), new_member("kim"))
    ada.send(Server.crew.invite(film, address_of("kim"), :listener))
    expect eli.send(Server.films.delete(film)) fails e and e.kind is :forbidden
    tab = ada.open_tab("/films/{film}/crew")
    tab.click("Delete this film")
    tab.click("Delete")
    expect tab.address() == "/" and tab.count(css(".film")) == 0
    expect eli.send(Server.films.mine()).is_empty()
    expect kim.send(Server.crew.my_invitations()).is_empty()
  })
}

test "a film that has cues can't be deleted" with scenarios, test_tabs {
  play(() => {
    Studio { film, ada, .. } = studio()
    _ = add_cue(ada, film)
    expect not ada.open_tab("/films/{film}/crew").is_visible("Delete this film")
    expect ada.send(Server.films.delete(film)) fails e and e.message.contains("has cues")
  })
}
