// Proves that someone who isn't on a film's crew learns nothing by asking about it. Only tests call
// this code, but main.stet imports it so that it's proved.
import calls { Edit, Seen }
import email { Email }
import server/backend { Tx, User }
import ../share/music { Piece }
import ../share/take_entry { NextTake, TakeEntry }
import ./approvals
import ./crew
import ./cues { EditStatus, CueEntry }
import ./films
import ./progress
import ./state { Part, State, Title }
import ./takes

// Every export that's given a film's id, with its other arguments. Add a case for each new one.
// `crew.answer` is meant for outsiders, and has its own claims.
pub type Request =
  | heading
  | rename(Edit<Title>)
  | move_cue(cue_id: Text, before: Text?)
  | delete_film
  | crew_list
  | invite(Email, Part)
  | cancel_invitation(address: Text)
  | remove(member_id: Text)
  | leave
  | progress
  | cue(id: Text)
  | add_cue(CueEntry)
  | change_cue(Text, Edit<CueEntry>)
  | delete_cue(Text, Seen<CueEntry>)
  | log(Text, NextTake, TakeEntry)
  | correct(Text, Int, Edit<TakeEntry>)
  | sheet
  | approve(Text, Seen<EditStatus>, List<Piece>)
  | withdraw(Text, Seen<EditStatus>)

pub fn send(user: User, edit db: State, edit tx: Tx, film_id: Text, request: Request) {
  match request {
    :heading => _ = films.heading(user, db, film_id)
    :rename(title) => _ = films.rename(user, edit db, film_id, title)
    :move_cue(id, before) => films.move_cue(user, edit db, film_id, id, before)
    :delete_film => films.delete(user, edit db, film_id)
    :crew_list => _ = crew.list(user, db, film_id)
    :invite(address, part) => crew.invite(user, edit db, edit tx, film_id, address, part)
    :cancel_invitation(address) => crew.cancel_invitation(user, edit db, film_id, address)
    :remove(member_id) => crew.remove(user, edit db, film_id, member_id)
    :leave => crew.leave(user, edit db, film_id)
    :progress => _ = progress.of_film(user, db, film_id)
    :cue(id) => _ = cues.one(user, db, film_id, id)
    :add_cue(entry) => _ = cues.add(user, edit db, edit tx, film_id, entry)
    :change_cue(id, change) => _ = cues.change(user, edit db, edit tx, film_id, id, change)
    :delete_cue(id, seen) => cues.delete(user, edit db, film_id, id, seen)
    :log(id, called, entry) => takes.log(user, edit db, edit tx, film_id, id, called, entry)
    :correct(id, number, change) =>
      _ = takes.correct(user, edit db, edit tx, film_id, id, number, change)
    :sheet => _ = approvals.sheet(user, db, film_id)
    :approve(id, seen, pieces) =>
      approvals.approve(user, edit db, edit tx, film_id, id, seen, pieces)
    :withdraw(id, seen) => approvals.withdraw(user, edit db, film_id, id, seen)
  }
}

// The refusal is always the same, so it can't depend on what's saved, or on whether the film
// exists.
pub fn outsider_is_told_nothing(
  user: User,
  edit db: State,
  edit tx: Tx,
  film_id: Text,
  request: Request,
) -> ProofOnly<Bool> fails nothing {
  claim result

  if db.crew.has((film_id, user.id)) { return proof_only(true) }
  usual = calls.not_found("That film isn't here, or you aren't on its crew.")
  send(user, edit db, edit tx, film_id, request) catch refusal {
    return proof_only(refusal is calls.CallError(told) and identical(told, usual))
  }

  proof_only(false)
}
