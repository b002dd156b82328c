import calls { Seen }
import server/access_test { Customer }
import server/request_search
import server/scenarios { anonymous }
import server/two_worlds
import ../share/take_entry { TakeEntry }
import ./approvals
import ./crew
import ./cues { CueEntry }
import ./films
import ./helpers/accounts { address_of, id_of, invited, new_member, signed_in }
import ./helpers/sessions { Session, called, session }
import ./helpers/studio { add_cue, hired, member_id }
import ./main { play }
import ./people
import ./takes

// This fails if a user can see or change what's another's, or use what's only for staff. It finds
// each export by itself. Whatever the app is meant to share is listed here.
test "each route keeps users apart" with scenarios {
  set_time_limit(5m)
  access_test.run(play, set_up_users, [
    :shared("/_calls/account/join"),
    :shared("/_calls/reset/*"),
  ])
}

// This is a test of its own because the one above has staff change the arranger's account, which
// signs her out before she can remove anyone.
test "someone who is removed from a crew keeps no way into the film" with scenarios {
  set_time_limit(5m)

  // If the test may invite people, it invites the leaver to another film, whose title they're then
  // meant to see. So one run tries inviting, and the other tries the leaver's list of invitations.
  left_out: access_test.Exception =
    each(:outlives_removal("/_calls/crew/my_invitations"), :untested("/_calls/crew/invite"))
  access_test.run(play, set_up_removal, [
    :shared("/_calls/account/join"),
    :shared("/_calls/reset/*"),
    :untested("/_calls/people/*"),
    left_out,
  ])
}

// The first test lets a `:shared` route send anything. This one plays a scene twice, changing only
// a secret, and fails if any route then sends an outsider something different. Copy it for each
// thing that your app hides, such as a private title or a bid.
test "only staff can tell what a member's email address is" with scenarios {
  set_time_limit(5m)
  two_worlds.run(play, worlds => {
    (admin, (bo, _)) = (signed_in("admin"), invited("bo"))
    _ = worlds.secretly_either(
      owner: admin,
      outsiders: [bo, anonymous()],
      () => admin.post_call(Server.people.invite("Ann", "ann@example.com", :member)),
      () => admin.post_call(Server.people.invite("Ann", "amy@example.com", :member)),
    )
  })
}

test "nobody outside the crew, not even an admin, can tell how a session is going" with scenarios {
  set_time_limit(5m)
  two_worlds.run(
    play,
    worlds => {
      (today, invitee) = (session(), new_member("kim"))
      today.ada.send(Server.crew.invite(today.film, address_of("kim"), :listener))
      outsiders = [new_member("mal"), invitee, signed_in("admin"), anonymous()]
      _ = worlds.secretly(owner: today.eli, outsiders: outsiders, () => {
        entry = TakeEntry { first: 1, last: 32, spoiled: "7", note: "Horn split" }
        today.eli.post_call(Server.takes.log(today.film, today.cue, called(1), entry))
      })
    },
    except: ["POST /_calls/crew/answer"],
  )  // Accepting an invitation is meant to let them see.
}

// privacy.stet proves that asking about someone else's film is refused. This is for a leak through
// a film of one's own, such as a count or a slate that's taken.
test "those who have left a film can't tell what it lists, even from their own" with scenarios {
  set_time_limit(5m)
  two_worlds.run(play, worlds => {
    Session { film, ada, eli, lou, .. } = session()
    ada.send(Server.crew.remove(film, member_id(ada, film, "eli")))
    lou.send(Server.crew.leave(film))
    own_film = eli.send(Server.films.start("Fog"))
    entry = CueEntry { slate: "1M2", title: "The Butler Did It", bars: 8 }
    _ = worlds.secretly(
      owner: ada,
      outsiders: [eli, lou],
      () => ada.post_call(Server.cues.add(film, entry)),
    )
    _ = add_cue(eli, own_film, "1M2")
  })
}

// A request that broke a rule would get a 500, where it should have been refused in words.
// Each seed takes about half a minute, so this tries two of them.
test "no request breaks a rule or panics" with scenarios {
  set_time_limit(10m)
  request_search.run(play, each(0, 1), set_up_users)
}

// List what a lower role may use after `except`, so that a route that's added later is refused too.
const only_for_admins = """
  /_calls/people/* except /_calls/people/list /_calls/people/invite /_calls/people/withdraw
  /_calls/people/set_disabled
  """

const not_for_listeners = """
  /_calls/approvals/* /_calls/cues/* /_calls/takes/* except /_calls/approvals/sheet /_calls/cues/one
  """

// This is called for each of two customers, on one server. A customer is a film's crew. If the test
// can't make an export work, it prints a line to add here, and a release waits for that.
fn set_up_users(name: Str) -> Customer {
  (today, signed_out, admin) = (crew_for(name), new_member("old-{name}"), signed_in("admin"))
  expect signed_out.post("/_calls/sign_out", "").status() == 204
  ((clerk, _), (leaver, leaver_id)) =
    (invited("clerk-{name}", :staff), invited("left-{name}", :staff))
  today.ada.send(Server.crew.invite(today.film, address_of("left-{name}"), :engineer))
  leaver.send(Server.crew.answer(today.film, true))
  admin.send(Server.people.invite("new-{name}", "new-{name}@example.com", :member))
  admin.send(Server.people.invite("gone-{name}", "gone-{name}@example.com", :member))
  admin.send(Server.people.withdraw(id_of(admin, "gone-{name}")))

  // Lou reads the cue between the requests below, so the test can't try them all as Lou.
  bystander = hired(today.ada, today.film, "bystander-{name}", :listener)
  use_the_film(today, name)
  Customer {
    people: [copy today.ada, copy today.eli, copy today.lou],
    staff: [copy admin, copy clerk],  // They may see every user's account.
    staff_only: ["/_calls/people/*"],
    refused: [
      (signed_out, "/_calls/account/my_name"),
      (clerk, only_for_admins),
      (copy today.lou, not_for_listeners),
      (bystander, not_for_listeners),
    ],
    leavers: [(leaver, admin.new_call(Server.people.set_disabled(leaver_id, true)))],
  }
}

fn set_up_removal(name: Str) -> Customer {
  today = crew_for(name)
  spare = hired(today.ada, today.film, "spare-{name}", :engineer)
  removing = Server.crew.remove(today.film, member_id(today.ada, today.film, "spare-{name}"))
  use_the_film(today, name)
  Customer {
    people: [copy today.ada, copy today.eli, copy today.lou],
    leavers: [(spare, today.ada.new_call(removing))],
  }
}

fn crew_for(name: Str) -> Session {
  ada = new_member(name)
  film = ada.send(Server.films.start("Film of {name}"))
  (eli, lou) =
    (hired(ada, film, "eli-{name}", :engineer), hired(ada, film, "lou-{name}", :listener))
  Session { cue: add_cue(ada, film, "1M1", "Cue of {name}"), film, ada, eli, lou }
}

// Sends the requests that the test can't make up by itself.
fn use_the_film(today: Session, name: Str) {
  Session { film, ada, eli, .. } = today
  today.record(1, 32, "20")
  today.record(17, 32)
  today.correct(2, 9, 32)
  today.approve()
  ada.send(Server.approvals.withdraw(film, today.cue, Seen.of(today.shown().edit_status)))
  today.rescore(32, "9, 17")
  today.set_margins(2, 1, "9")
  today.approve()

  spare = add_cue(ada, film, "1M2", "Spare cue of {name}")
  ada.send(Server.cues.delete(film, spare, Seen.of(ada.send(Server.cues.one(film, spare)).entry)))

  sequel = eli.send(Server.films.start("Sequel of {name}"))
  inviting = Server.crew.invite(sequel, address_of(name), :listener)
  eli.send(inviting)
  eli.send(Server.crew.cancel_invitation(sequel, "{name}@example.com"))
  eli.send(inviting)
}
