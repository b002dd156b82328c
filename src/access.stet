// Who may see and do what. Queries and mutations get their rows from these functions, and don't
// test the user themselves.
import calls
import server/backend { User }
import server/private_rows { Reader }
import ../share/running_order
import ./account
import ./cue { Cue }
import ./state { Film, Part, State }

// A member of one film's crew. Only this module can make one, so an export can't skip the check.
pub check Viewer { reader: Reader, pub readonly part: Part }

// A stranger gets the same answer whether or not the film exists.
pub fn viewer(db: State, user: User, film_id: Str) -> Viewer {
  claim succeeds == (db.crew.row((film_id, user.id)) is not none)
  claim if succeeds { result.reader.owner == film_id }
  claim if succeeds { db.crew.row((film_id, user.id)) == result.part }

  part = db.part_of(film_id, user.id) else fail no_such_film()
  Viewer { reader: private_rows.read_as(film_id), part }
}

fn no_such_film() -> calls.CallError {
  calls.not_found("That film isn't here, or you aren't on its crew.")
}

pub fn Viewer.film_id(self) -> Str { @reader.owner }

pub type Action = manage | arrange | record | approve

// Returns why someone may not do this, or none if they may.
table refusal(part: Part, action: Action) -> Str? {
  :arranger | :manage or :arrange or :approve => none
  :engineer | :record                         => none
  _         | :manage                         => "Only the arranger can change the film or its crew."
  _         | :arrange                        => "Only the arranger can change the cues."
  _         | :approve                        => "Only the arranger can approve an edit."
  _         | :record                         => "Only an engineer can log or correct a take."
}

// The page is sent this, so that it offers only what the server would allow.
pub fn Viewer.allowed(self) -> List<Action> {
  Action.all.filter(action => refusal(@part, action) is none)
}

pub fn permit(db: State, user: User, film_id: Str, action: Action) -> Viewer {
  member = viewer(db, user, film_id)
  if refusal(member.part, action) is some(reason) { fail calls.forbidden(reason) }
  member
}

// ## Films

pub fn film_ids(db: State, user: User) -> List<Text> {
  db.crew.all_with_key(it => it.person, user.id).keys().map(key => key.0)
}

pub fn film(db: State, viewer: Viewer) -> Film {
  stored = db.films.get(viewer.film_id()) else fail no_such_film()
  stored.read(viewer.reader) else fail no_such_film()
}

// ## Cues

pub fn cue(db: State, viewer: Viewer, id: Str) -> Cue {
  stored = db.cues.get((viewer.film_id(), id)) else fail no_such_cue()
  stored.read(viewer.reader) else fail no_such_cue()
}

fn no_such_cue() -> calls.CallError { calls.not_found("That cue isn't in this film any more.") }

// Gives the ids of the film's cues, in running order. Open them one at a time, and keep none of
// their takes, since a large film's don't all fit in a request's memory.
pub fn cue_ids(db: State, viewer: Viewer) -> List<Text> {
  claim succeeds == (db.films.row(viewer.film_id())?.owner == viewer.film_id())
  claim if succeeds {
    every id: Text {
      result.has(id) == (db.cues.row((viewer.film_id(), id)) is not none)
    }
  }

  claim if succeeds { result.all_distinct(id => id) }

  keys = db.cues.all().under(viewer.film_id()).keys()
  var ids = keys.map(key => key.1)
  prove every i in 0..keys.size { keys[i].0 == viewer.film_id() }
  prove every i in 0..keys.size {
    every j in 0..i { keys[i] != keys[j] }
  }

  prove ids.all_distinct(id => id)
  running_order.sort(edit ids, film(db, viewer).running_order, id => id)
  ids
}

// ## Crews

// The part of each person on the crew, by their id.
pub fn crew(db: State, viewer: Viewer) -> List<(Text, Part)> {
  db.crew.all().under(viewer.film_id()).map(row => (row.key().1, row.value()))
}

// The part that each address has been offered. Only the arranger sees these.
pub fn open_invitations(db: State, viewer: Viewer) -> List<(Text, Part)> {
  if refusal(viewer.part, :manage) is not none { return [] }
  db.invitations.all().under(viewer.film_id()).map(row => (row.key().1, row.value()))
}

// This is all that someone sees of a film before they accept.
pub data Invitation { key film_id: Text, title: Text, arranger: Text, part: Part }

pub fn invitations_to(db: State, own_address: Str) -> List<Invitation> {
  keys = db.invitations.all_with_key(it => it.person, own_address).keys()
  keys.filter_map(key => invitation(db, own_address, key.0))
}

pub fn invitation(db: State, own_address: Str, film_id: Str) -> Invitation? {
  claim (result is not none)
    == (db.invitations.row((film_id, own_address)) is not none
      and db.films.row(film_id)?.owner == film_id)

  part = try db.invitations.get((film_id, own_address))
  stored = try db.films.get(film_id)
  title = (try stored.read(private_rows.read_as(film_id))).title
  Invitation { film_id, title, arranger: arranger_name(db, film_id), part }
}

fn arranger_name(db: State, film_id: Str) -> Text {
  for row in db.crew.all().under(film_id) {
    if row.value() is :arranger { return account.name_of(db, row.key().1) }
  }

  panic("every film has an arranger")
}
