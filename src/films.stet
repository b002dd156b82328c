// The films that someone works on.
import server/backend { Tx, User }
import server/private_rows { Private }
import ./access
import ./state { Film, Part, State, Title }

pub data ListedFilm { key id: Text, title: Text, my_part: Part }

// Gives the newest first.
export query mine(user: User, db: State) -> List<ListedFilm> {
  access.film_ids(db, user).reversed().map(id => {
    viewer = access.viewer(db, user, id)
    ListedFilm { id, title: access.film(db, viewer).title, my_part: viewer.part }
  })
}

// Makes the caller the new film's arranger, and returns its id.
export mutation start(user: User, edit db: State, edit tx: Tx, title: Title) -> Text {
  id = tx.new_id()
  db.films.insert(id, Private(id, Film { title }))
  db.crew.insert((id, user.id), :arranger)
  id
}
