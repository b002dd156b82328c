// The tests behind the rules in `State.rules` about films and their crews.
import server/saved_state { Tx }
import ./state { State }

pub fn only_arranger_changes_film(before: State, after: State, user_id: Str) -> Bool {
  after.films.all_changes(before.films, (id, old_film, _) => {
    old_film is none or before.part_of(id, user_id) == :arranger
  })
}

pub fn starter_stays_arranger(before: State, after: State, user_id: Str) -> Bool {
  after.crew.all_changes(before.crew, ((film_id, member_id), was, now) => {
    if now == :arranger {
      return member_id == user_id and not before.films.has(film_id)
    }

    was != :arranger or not after.films.has(film_id)
  })
}

pub fn newcomers_were_invited(before: State, after: State, tx: Tx) -> Bool {
  after.crew.all_changes(before.crew, ((film_id, member_id), _, now) => {
    if now is none or now == :arranger { return true }
    address = state.address_of(tx.members, tx.user_id)
    member_id == tx.user_id and before.invitations.get((film_id, address)) == now
  })
}

pub fn only_arranger_removes_others(before: State, after: State, user_id: Str) -> Bool {
  after.crew.all_changes(before.crew, ((film_id, member_id), _, now) => {
    now is not none or member_id == user_id or before.part_of(film_id, user_id) == :arranger
  })
}

pub fn only_arranger_invites(before: State, after: State, user_id: Str) -> Bool {
  after.invitations.all_changes(before.invitations, ((film_id, _), _, now) => {
    now is none or before.part_of(film_id, user_id) == :arranger
  })
}
