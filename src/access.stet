// Who may see and do what. Queries and mutations get their rows from these functions, and don't
// test the user themselves.
import calls
import server/backend { User }
import server/private_rows { Reader }
import ./state { Film, Part, State }

// A member of one film's crew. Only this module can make one, so an export can't skip the check.
pub check Viewer { reader: Reader, pub readonly part: Part }

// A stranger gets the same answer whether or not the film exists.
pub fn viewer(db: State, user: User, film_id: Str) -> Viewer {
  claim succeeds == (db.crew.row((film_id, user.id)) is not none)
  claim if succeeds { result.reader.owner == film_id }
  claim if succeeds { db.crew.row((film_id, user.id)) == result.part }

  part = db.part_of(film_id, user.id) else fail no_such_film()
  Viewer { reader: private_rows.read_as(film_id), part }
}

fn no_such_film() -> calls.CallError {
  calls.not_found("That film isn't here, or you aren't on its crew.")
}

pub fn Viewer.film_id(self) -> Str { @reader.owner }

pub fn film_ids(db: State, user: User) -> List<Text> {
  db.crew.all_with_key(it => it.person, user.id).keys().map(key => key.0)
}

pub fn film(db: State, viewer: Viewer) -> Film {
  stored = db.films.get(viewer.film_id()) else fail no_such_film()
  stored.read(viewer.reader) else fail no_such_film()
}
