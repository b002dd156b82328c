import test_tabs { css, open_tab }
import server/scenarios { Reply, anonymous, checkpoint, wait }
import ./crew
import ./cues
import ./films
import ./helpers/accounts { mailed_code, new_member, sign_in_by_form, signed_in }
import ./helpers/studio { add_cue }
import ./main { play }
import ./people
import ./reset

fn post_join(name: Str, code: Text?) -> Reply {
  anonymous().post_call(Server.account.join(name, "{name}@example.com", "a-password", code))
}

test "signing in takes the right password, which its owner can change" with scenarios, test_tabs {
  play(() => {
    (_, tab) = (new_member("ann"), open_tab("/"))
    sign_in_by_form(tab, "ann", "a-wrong-one")
    expect tab.is_visible("Those details don't match an account.")
    sign_in_by_form(tab, "ann", "a-password")
    tab.visit("/account")
    tab.type("Current password", "a-password")
    tab.type("New password", "another-password")
    tab.click("Change password")
    expect tab.is_visible("Your password has been changed.")
  })
}

test "a request to join is refused, with or without a code, and makes no account" with scenarios {
  play(() => {
    expect post_join("bo", none).contains("You need an invitation")
    expect post_join("bo", "").contains("You need an invitation")
    expect anonymous().send(Server.account.sign_in("bo@example.com", "a-password")) fails _
  })
}

test "the sign-in screen sends a newcomer to the studio" with scenarios, test_tabs {
  play(() => {
    tab = open_tab("/")
    expect tab.texts(css("button")) == ["Sign in"]
    expect tab.is_visible("If you need an account, ask the studio for one.")
  })
}

// Asks for an account in each way that a visitor can.
fn expect_no_way_in(name: Str) {
  (admin, since) = (signed_in("admin"), checkpoint())
  everyone = admin.send(Server.people.list())
  expect post_join(name, none).status() == 403 and post_join(name, "123456").status() == 403
  anonymous().send(Server.reset.send_link("{name}@example.com"))
  expect anonymous().send(Server.people.invite(name, "{name}@example.com", :member)) fails e
    and e.kind is :signed_out

  wait(30s)
  expect since.outgoing_calls("MAIL").is_empty() and admin.send(Server.people.list()) == everyone
}

test "only staff can give Eli an account, and his invitation to a crew waits for it"
    with scenarios, test_tabs {
  play(() => {
    ada = new_member("ada")
    film = ada.send(Server.films.start("Harbor Lights"))
    cue = add_cue(ada, film)
    expect_no_way_in("eli")

    (desk, since) = (ada.open_tab("/films/{film}/crew"), checkpoint())
    expect desk.is_visible("Someone new also needs an account from the studio's staff.")
    desk.type("Email", "eli@example.com")
    desk.click("Invite")
    expect ada.send(Server.people.invite("eli", "eli@example.com", :member)) fails e
      and e.kind is :forbidden
    expect_no_way_in("eli")
    expect since.outgoing_calls("MAIL").is_empty()

    crew_before = ada.send(Server.crew.list(film))
    signed_in("admin").send(Server.people.invite("eli", "eli@example.com", :member))
    booth = open_tab("/reset#{mailed_code("eli", since)}", browser: "booth")
    booth.type("Password", "a-password")
    booth.click("Set password")
    booth.click("Sign in with it")
    sign_in_by_form(booth, "eli", "a-password")
    expect ada.send(Server.crew.list(film)) == crew_before

    booth.click("Accept Harbor Lights")
    booth.visit("/films/{film}/cues/{cue}")
    booth.click("Log take 1")
    expect ada.send(Server.cues.one(film, cue)).takes.size == 1
  })
}
