import email { Email }
import test_tabs { css }
import server/members
import server/rules
import server/saved_state
import server/scenarios { anonymous, checkpoint, start, wait }
import ./crew
import ./films
import ./helpers/accounts { address_of, id_of, invited, mailed_code, new_member, signed_in }
import ./main { play, play_on }
import ./people
import ./reset

test "an admin invites someone as staff, demotes them, and disables them"
    with scenarios, test_tabs {
  play(() => {
    (office, since) = (signed_in("admin").open_tab("/account"), checkpoint())
    office.click("People")
    office.type("Their name", "ann")
    office.type("Their email", "ann@example.com")
    office.type("Their role", "staff")
    office.click("Invite")
    anonymous().send(Server.reset.set_password(mailed_code("ann", since), "a-password"))

    ann = signed_in("ann")
    expect ann.send(Server.people.list()).size == 2
    office.click("Make ann@example.com member")
    expect ann.send(Server.people.list()) fails e and e.kind is :forbidden
    office.click("Disable ann@example.com")
    expect ann.send(Server.people.list()) fails e and e.kind is :signed_out
  })
}

test "staff can't give a role, or change their equals or an admin" with scenarios {
  play(() => {
    ((ann, _), _) = (invited("ann", :staff), invited("bo", :staff))
    inviting = Server.people.invite("cy", "cy@example.com", :staff)
    expect ann.send(inviting) fails e and e.kind is :forbidden
    for person in ann.send(Server.people.list()) {
      expect ann.send(Server.people.set_disabled(person.id, true)) fails e and e.kind is :forbidden
    }
  })
}

test "a member can't withdraw someone's invitation to the site" with scenarios {
  play(() => {
    (admin, ann) = (signed_in("admin"), new_member("ann"))
    admin.send(Server.people.invite("bo", "bo@example.com", :member))
    withdrawing = Server.people.withdraw(id_of(admin, "bo"))
    expect ann.send(withdrawing) fails e and e.kind is :forbidden
    admin.send(withdrawing)
  })
}

test "an admin can disable another, even the first, but not themselves" with scenarios {
  play(() => {
    ((ann, ann_id), first) = (invited("ann", :admin), signed_in("admin"))
    ann.send(Server.people.set_disabled(id_of(ann, "admin"), true))
    expect first.send(Server.people.list()) fails e and e.kind is :signed_out
    expect ann.send(Server.people.set_disabled(ann_id, true)) fails e and e.kind is :forbidden
  })
}

test "staff can't invite an address that an arranger couldn't" with scenarios, test_tabs {
  play(() => {
    ((clerk, _), ada) = (invited("clerk", :staff), new_member("ada"))
    (office, since) = (clerk.open_tab("/people"), checkpoint())
    everyone = clerk.send(Server.people.list())
    office.type("Their name", "Zoé")
    office.type("Their email", "zoé@example.com")
    office.click("Invite")
    _ = clerk.post_call(Server.people.invite("Zoé", "zoé@example.com", :member))
    wait(30s)
    expect clerk.send(Server.people.list()) == everyone and since.outgoing_calls("MAIL").is_empty()
    expect office.attribute("Their email", "aria-invalid") == "true"
    expect office.has_text(css("div:has(> label > [name=email])"), "can't be invited to a crew")

    office.type("Their email", "zoe@example.com")
    office.click("Invite")
    anonymous().send(Server.reset.set_password(mailed_code("zoe", since), "a-password"))
    ada.send(Server.crew.invite(ada.send(Server.films.start("Fog")), address_of("zoe"), :listener))
    expect signed_in("zoe").send(Server.crew.my_invitations()).map(it => it.title) == ["Fog"]
  })
}

// Has each printable ASCII character, and some others, on either side of the @.
fn odd_addresses() -> List<Text> {
  symbols = List.filled_by(95, i => "{Char(u8(32 + i))}") + ["é", "ß", "İ", "\u{212A}", "音", ".."]
  symbols.flat_map(symbol => ["a{symbol}z@example.com", "a@x{symbol}y.com", "{symbol}@1.2.3.4"])
}

// Whether an arranger's invitation to the address would be filed under this account's.
fn can_be_on_a_crew(person: Person) -> Bool {
  Email.read(person.email) is some(address) and "{address}" == person.email.lower_ascii()
}

test "whatever address staff type, an account is made just if it could be on a crew"
    with scenarios {
  play(() => {
    admin = signed_in("admin")
    for address in odd_addresses() {
      reply = admin.post_call(Server.people.invite("Zoé", address, :member))
      expect (reply.status() == 200) == (Email.read(address) is not none)
      if reply.status() != 200 { expect reply.text_at("field") == "email" }
      for person in admin.send(Server.people.list()).filter(it => it.is_invited) {
        expect reply.status() == 200 and can_be_on_a_crew(person)
        admin.send(Server.people.withdraw(person.id))
      }
    }
  })
}

test "the settings add an admin just if the address could be on a crew" with scenarios {
  play(() => {
    address = each("Zoe+m@example.com", "zoé@example.com", "zoe@müller.de", "z/e@example.com")
    start(["ADMIN_EMAIL={address}"])
    everyone = signed_in("admin").send(Server.people.list())
    expect everyone.all(can_be_on_a_crew)
    expect everyone.any(person => person.email == address) == (Email.read(address) is not none)
  })
}

// Starts the server on a store where an earlier release has invited Zoé.
fn main_with_zoe() -> u8 {
  with saved_state.Store = (database.open(state.store_options) catch _ { return 1 }) {
    database.change(rules.no_caller(), (_, tx) => {
      _ = members.add_account(edit tx, "zoé@example.com", members.no_password(), database)
    }) catch _ {
      return 1
    }
  }

  main.main()
}

test "an account that already has such an address can be invited again, and used" with scenarios {
  play_on(main_with_zoe, () => {
    (zoe, _) = invited("zoé")
    _ = zoe.send(Server.films.start("Fog"))
    expect zoe.send(Server.films.mine()).size == 1
  })
}
