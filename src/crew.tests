import test_tabs { css }
import server/scenarios { TestClient, becomes_true }
import ./films
import ./helpers/accounts { address_of, new_member }
import ./helpers/studio { Studio, member_id, studio }
import ./main { play }

test "an invitation waits for its address, however that was capitalized" with scenarios {
  play(() => {
    Studio { film, ada, .. } = studio()
    ada.send(Server.crew.invite(film, address_of("Kim"), :engineer))
    (kim, mal) = (new_member(each("kim", "KIM")), new_member("mal"))
    expect kim.send(Server.crew.my_invitations())
      == [Invitation { film_id: film, title: "Harbor Lights", arranger: "ada", part: :engineer }]
    expect kim.send(Server.films.heading(film)) fails e and e.kind is :not_found
    expect mal.send(Server.crew.answer(film, true)) fails e and e.kind is :not_found

    kim.send(Server.crew.answer(film, true))
    expect kim.send(Server.films.heading(film)).allowed == [:record]
  })
}

test "an invitation can't be used once it's canceled, declined or spent" with scenarios {
  play(() => {
    (Studio { film, ada, .. }, kim) = (studio(), new_member("kim"))
    ada.send(Server.crew.invite(film, address_of("kim"), :engineer))
    match each("canceled", "declined", "spent") {
      "canceled" => ada.send(Server.crew.cancel_invitation(film, "kim@example.com"))
      "declined" => kim.send(Server.crew.answer(film, false))
      else => {
        kim.send(Server.crew.answer(film, true))
        ada.send(Server.crew.remove(film, member_id(ada, film, "kim")))
      }
    }

    expect kim.send(Server.crew.answer(film, true)) fails e
      and e.message == "That invitation is no longer open."
    expect kim.send(Server.films.mine()).is_empty()
    expect kim.send(Server.crew.my_invitations()).is_empty()
  })
}

test "a leaver's list of invitations has another film's, and nothing of the one that they left"
    with scenarios {
  play(() => {
    Studio { film, ada, eli, .. } = studio()
    sequel = ada.send(Server.films.start("Fog"))
    ada.send(Server.crew.invite(sequel, address_of("eli"), :listener))
    ada.send(Server.crew.invite(film, address_of("kim"), :engineer))
    if each(true, false) {
      eli.send(Server.crew.leave(film))
    } else {
      ada.send(Server.crew.remove(film, member_id(ada, film, "eli")))
    }

    expect eli.send(Server.crew.my_invitations())
      == [Invitation { film_id: sequel, title: "Fog", arranger: "ada", part: :listener }]
  })
}

test "only the arranger manages the crew, and she stays on it" with scenarios {
  play(() => {
    Studio { film, ada, eli, lou } = studio()
    ada.send(Server.crew.invite(film, address_of("kim"), :listener))
    for other in [eli, lou] {
      expect other.send(Server.crew.list(film)).invited.is_empty()
      for call in [
        Server.crew.invite(film, address_of("mal"), :engineer),
        Server.crew.cancel_invitation(film, "kim@example.com"),
        Server.crew.remove(film, member_id(ada, film, "lou")),
      ] {
        expect other.send(call) fails e and e.kind is :forbidden
      }
    }

    expect ada.send(Server.crew.leave(film)) fails e and e.kind is :invalid
    expect ada.send(Server.crew.invite(film, address_of("mal"), :arranger)) fails e
      and e.message == "A film has only one arranger."
    expect ada.send(Server.crew.invite(film, address_of("Eli"), :listener)) fails e
      and e.message == "They're already on the crew."
  })
}

// Starts a film, and invites someone to it. Returns the film's id if the invitation was made.
fn invite_to_new_film(arranger: TestClient, name: Str) -> Text? {
  film = arranger.send(Server.films.start("Episode"))
  reply = arranger.post_call(Server.crew.invite(film, address_of(name), :engineer))
  if reply.status() == 200 { film } else { none }
}

test "a stranger can't bury someone's films under invitations" with scenarios {
  play(() => {
    (mal, kim) = (new_member("mal"), new_member("kim"))
    for _ in 0..40 { _ = invite_to_new_film(mal, "kim") }
    expect kim.send(Server.crew.my_invitations()).size == 30
  })
}

test "the limit on invitations only holds back that arranger, until one is answered"
    with scenarios {
  play(() => {
    (ada, bea, kim) = (new_member("ada"), new_member("bea"), new_member("kim"))
    season = List.filled_by(30, _ => invite_to_new_film(ada, "kim") else panic("there's room"))
    sequel = ada.send(Server.films.start("Sequel"))
    inviting = Server.crew.invite(sequel, address_of("kim"), :engineer)
    expect ada.send(inviting) fails e and e.kind is :invalid and e.field == "email"

    ada.send(Server.crew.invite(season[0], address_of("kim"), :listener))
    expect invite_to_new_film(ada, "max") is not none and invite_to_new_film(bea, "kim") is not none
    kim.send(Server.crew.answer(season[0], each(true, false)))
    ada.send(inviting)
  })
}

// ## Through the page

test "someone is invited, accepts, and loses the film when they're removed"
    with scenarios, test_tabs {
  play(() => {
    Studio { film, ada, .. } = studio()
    (desk, kim) = (ada.open_tab("/films/{film}/crew"), new_member("kim").open_tab("/"))
    desk.type("Email", "kim@example.com")
    desk.click("Invite")
    expect desk.texts(css(".who small"))
      == ["Arranger", "Engineer", "Listener", "Engineer, hasn't accepted yet"]

    offer = "ada has invited you to Harbor Lights, as its engineer."
    expect becomes_true(15s, () => kim.is_visible(offer))
    kim.click("Accept Harbor Lights")
    kim.visit("/films/{film}/crew")
    expect kim.texts(css(".who"))
      == ["ada Arranger", "eli Engineer", "kim Engineer", "lou Listener"]
    expect not kim.is_visible("Invite") and not kim.is_visible("Remove lou")

    expect becomes_true(15s, () => desk.is_visible("Remove kim"))
    desk.click("Remove kim")
    desk.click(css("dialog button", text: "Remove"))
    expect becomes_true(15s, () => kim.has_text(css("h1"), "you aren't on its crew"))
  })
}

test "the arranger renames the film, and a listener leaves it" with scenarios, test_tabs {
  play(() => {
    Studio { film, ada, lou, .. } = studio()
    desk = ada.open_tab("/films/{film}/crew")
    desk.type("Title", "Fog")
    desk.click("Rename")
    expect lou.send(Server.films.rename(film, calls.Edit.of("Fog", "Mist"))) fails e
      and e.kind is :forbidden

    tab = lou.open_tab("/films/{film}/crew")
    expect tab.texts(css("h1")) == ["Fog"]
    tab.click("Leave this film")
    tab.click("Leave")
    expect tab.address() == "/" and tab.count(css(".film")) == 0
  })
}
