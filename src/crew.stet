// Who works on a film. The arranger invites an address, and whoever owns it accepts or declines.
import calls
import email { Email }
import server/backend { Tx, User }
import ./access { Invitation }
import ./account
import ./state { database, max_open_invitations, Part, State }

pub data Member { key id: Text, name: Text, part: Part }
pub data Invitee { key address: Text, part: Part }

// `invited` is empty for all but the arranger.
pub data Crew { members: List<Member>, invited: List<Invitee> }

export query list(user: User, db: State, film_id: Text) -> Crew {
  claim if succeeds and db.part_of(film_id, user.id) != :arranger { result.invited.is_empty() }

  viewer = access.viewer(db, user, film_id)
  members = access.crew(db, viewer)
    .map(((id, part)) => { Member { id, name: account.name_of(db, id), part } })

  Crew {
    members: members.sorted_by(member => (Int(member.part), member.name[..])),
    invited: access.open_invitations(db, viewer)
      .map(((address, part)) => Invitee { address, part }),
  }
}

// The answer doesn't show whether the address has an account. Inviting it again changes the part.
export mutation invite(
  user: User,
  edit db: State,
  edit tx: Tx,
  film_id: Text,
  email: Email,
  part: Part,
) {
  claim if succeeds {
    db.invitations.row((film_id, "{email}")) == part
      and db.invitations.differs_only_at((old db).invitations, (film_id, "{email}"))
  }

  _ = access.permit(db, user, film_id, :manage)
  if part is :arranger {
    fail calls.invalid("A film has only one arranger.", field: "part")
  }

  address = "{email}"
  if tx.members.by_name(address) is some(member) and db.crew.has((film_id, member.id)) {
    fail calls.invalid("They're already on the crew.", field: "email")
  }

  is_new = not db.invitations.has((film_id, address))
  db.invitations.put((film_id, address), part)
  if is_new and db.count_invitations(user.id, address) > max_open_invitations {
    fail calls.invalid(
      "They haven't answered {max_open_invitations} of your invitations. Cancel one, or wait.",
      field: "email",
    )
  }
}

export mutation cancel_invitation(user: User, edit db: State, film_id: Text, address: Text) {
  _ = access.permit(db, user, film_id, :manage)
  if not db.invitations.has((film_id, address)) {
    fail calls.invalid("That invitation has already been answered or canceled.")
  }

  db.invitations.remove((film_id, address))
}

export query my_invitations(user: User) -> List<Invitation> {
  address = state.address_of(database.members(), user.id)
  access.invitations_to(database.state(), address)
}

export mutation answer(user: User, edit db: State, edit tx: Tx, film_id: Text, accepts: Bool) {
  spec offer = (old db).invitations.row((film_id, state.address_of((old tx).members, user.id)))
  claim if offer is none {
    fails calls.CallError(told)
      and identical(told, calls.not_found("That invitation is no longer open."))
  }

  claim if offer is not none and (old db).can_open(film_id) { succeeds }
  claim if not accepts { identical(db.crew, (old db).crew) }
  claim if succeeds
      and accepts
      and offer != :arranger
      and (old db).part_of(film_id, user.id) is none {
    db.part_of(film_id, user.id) == offer
  }

  address = state.address_of(tx.members, user.id)
  invitation = access.invitation(db, address, film_id)
    else fail calls.not_found("That invitation is no longer open.")

  db.invitations.remove((film_id, address))
  if accepts and invitation.part != :arranger and not db.crew.has((film_id, user.id)) {
    db.crew.insert((film_id, user.id), invitation.part)
  }
}

export mutation remove(user: User, edit db: State, film_id: Text, member_id: Text) {
  claim succeeds
    == ((old db).part_of(film_id, user.id) == :arranger
      and (old db).part_of(film_id, member_id) != :arranger)
  claim if succeeds { db.part_of(film_id, member_id) is none }
  claim db.crew.differs_only_at((old db).crew, (film_id, member_id))

  _ = access.permit(db, user, film_id, :manage)
  take_off_crew(edit db, film_id, member_id)
}

export mutation leave(user: User, edit db: State, film_id: Text) {
  claim succeeds == ((old db).part_of(film_id, user.id) is some(:engineer | :listener))
  claim if succeeds { db.part_of(film_id, user.id) is none }

  _ = access.viewer(db, user, film_id)
  take_off_crew(edit db, film_id, user.id)
}

fn take_off_crew(edit db: State, film_id: Str, member_id: Str) {
  if db.part_of(film_id, member_id) == :arranger {
    fail calls.invalid("The arranger can't leave her own film.")
  }

  db.crew.remove((film_id, member_id))
}
