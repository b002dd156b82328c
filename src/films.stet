// The films that someone works on.
import calls { Edit }
import server/backend { Tx, User }
import server/private_rows { Private }
import ../share/running_order
import ./access { Action }
import ./state { Film, Part, State, Title }
import ./up_next

// The counts leave out cues that have been cut.
pub data ListedFilm {
  key id: Text,
  title: Text,
  my_part: Part,
  cue_count: Int,
  approved_count: Int,
}

// What each of a film's screens needs to know about it.
pub data Heading {
  id: Text,
  title: Title,
  my_part: Part,
  allowed: List<Action>,
  has_engineer: Bool,
  has_cues: Bool,
}

export query heading(user: User, db: State, film_id: Text) -> Heading {
  viewer = access.viewer(db, user, film_id)
  title = access.film(db, viewer).title
  has_engineer = access.crew(db, viewer).any(((_, part)) => part is :engineer)
  Heading {
    id: film_id,
    title,
    my_part: viewer.part,
    allowed: viewer.allowed(),
    has_engineer,
    has_cues: db.cues.count_under(film_id) > 0,
  }
}

// Gives the newest first.
export query mine(user: User, db: State) -> List<ListedFilm> {
  claim if succeeds {
    every film in result { db.part_of(film.id, user.id) == film.my_part }
  }

  access.film_ids(db, user).reversed().map(id => {
    viewer = access.viewer(db, user, id)
    approvals = access.cue_ids(db, viewer).filter_map(cue_id => {
      saved = access.cue(db, viewer, cue_id)
      if saved.is_cut { none } else { some(saved.approval is :given(_, _)) }
    })

    ListedFilm {
      id,
      title: access.film(db, viewer).title,
      my_part: viewer.part,
      cue_count: approvals.size,
      approved_count: approvals.count(is_approved => is_approved),
    }
  })
}

// Makes the caller the new film's arranger, and returns its id.
export mutation start(user: User, edit db: State, edit tx: Tx, title: Title) -> Text {
  id = tx.new_id()
  db.films.insert(id, Private(id, Film { title }))
  db.crew.insert((id, user.id), :arranger)
  id
}

export mutation rename(user: User, edit db: State, film_id: Text, title: Edit<Title>) -> Title {
  var film = access.film(db, access.permit(db, user, film_id, :manage))
  film.title = title.over(film.title)
  db.films.put(film_id, Private(film_id, film))
  film.title
}

export mutation move_cue(user: User, edit db: State, film_id: Text, cue_id: Text, before: Text?) {
  viewer = access.permit(db, user, film_id, :arrange)
  earlier = access.cue_ids(db, viewer)
  var film = Film { ..access.film(db, viewer), running_order: earlier }
  running_order.move(edit film.running_order, cue_id, before)
  (some(from), some(to)) = (earlier.find(cue_id), film.running_order.find(cue_id)) else return
  up_next.note_move(edit film, db, viewer, earlier, from, to)
  db.films.put(film_id, Private(film_id, film))
}

// This is for a film that was started by mistake, so it can't take any work with it.
export mutation delete(user: User, edit db: State, film_id: Text) {
  _ = access.permit(db, user, film_id, :manage)
  if db.cues.count_under(film_id) > 0 {
    fail calls.invalid("A film that has cues can't be deleted.")
  }

  db.films.remove(film_id)
  _ = db.crew.remove_range(:under(film_id))
  _ = db.invitations.remove_range(:under(film_id))
}
