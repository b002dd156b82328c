// The tests behind the rules in `State.rules` and `State.invariants` about films and their crews.
import server/saved_state { Tx }
import ./state { State }

pub fn only_arranger_changes_film(before: State, after: State, user_id: Str) -> Bool {
  after.films.all_changes(before.films, (id, old_film, _) => {
    old_film is none or before.part_of(id, user_id) == :arranger
  })
}

pub fn starter_stays_arranger(before: State, after: State, user_id: Str) -> Bool {
  new_films_have_one = after.films.all_changes(before.films, (id, old_film, _) => {
    old_film is not none or after.part_of(id, user_id) == :arranger
  })

  new_films_have_one and after.crew.all_changes(before.crew, ((film_id, member_id), was, now) => {
    if now == :arranger {
      return member_id == user_id and not before.films.has(film_id)
    }

    was != :arranger or not after.films.has(film_id)
  })
}

// Accepting uses the invitation up, or someone who is removed could come back with it.
pub fn newcomers_were_invited(before: State, after: State, tx: Tx) -> Bool {
  after.crew.all_changes(before.crew, ((film_id, member_id), _, now) => {
    if now is none or now == :arranger { return true }
    address = state.address_of(tx.members, tx.user_id)
    member_id == tx.user_id
      and before.invitations.get((film_id, address)) == now
      and not after.invitations.has((film_id, address))
  })
}

pub fn only_arranger_removes_others(before: State, after: State, user_id: Str) -> Bool {
  after.crew.all_changes(before.crew, ((film_id, member_id), _, now) => {
    now is not none or member_id == user_id or before.part_of(film_id, user_id) == :arranger
  })
}

pub fn only_arranger_invites(before: State, after: State, user_id: Str) -> Bool {
  after.invitations.all_changes(before.invitations, ((film_id, _), _, now) => {
    now is none or before.part_of(film_id, user_id) == :arranger
  })
}

pub fn invitations_stay_open(before: State, after: State, tx: Tx) -> Bool {
  after.invitations.all_changes(before.invitations, ((film_id, address), _, now) => {
    now is not none
      or before.part_of(film_id, tx.user_id) == :arranger
      or address == state.address_of(tx.members, tx.user_id)
  })
}

pub fn invitations_are_few(before: State, after: State, user_id: Str) -> Bool {
  after.invitations.all_changes(before.invitations, ((_, address), was, _) => {
    was is not none or after.count_invitations(user_id, address) <= state.max_open_invitations
  })
}

// A take would be as good as erased if its film were deleted, or its cue had another owner.
pub fn cues_stay_in_reach(before: State, after: State) -> Bool {
  cues_have_films = after.cues.all_changes(before.cues, ((film_id, _), was, now) => {
    row = now else return true
    row.owner == film_id and (was is not none or after.films.has(film_id))
  })

  cues_have_films and after.films.all_changes(before.films, (id, _, now) => {
    now is not none or after.cues.count_under(id) == 0
  })
}

pub fn crews_have_their_film(before: State, after: State) -> Bool {
  members_have_films = after.crew.all_changes(before.crew, ((film_id, _), _, now) => {
    now is none or after.films.has(film_id)
  })

  members_have_films and after.films.all_changes(before.films, (id, _, now) => {
    if now is some(row) { return row.owner == id }
    after.crew.count_under(id) == 0 and after.invitations.count_under(id) == 0
  })
}
