// A film with a crew, for scenes to start from.
import server/scenarios { TestClient }
import ../crew
import ../cue { Slate }
import ../cues { CueEntry }
import ../films
import ../state { Part, Title }
import ./accounts { address_of, new_member }

// Ada arranges Harbor Lights. Eli is its engineer, and Lou listens.
pub data Studio { film: Text, ada: TestClient, eli: TestClient, lou: TestClient }

pub fn studio() -> Studio {
  ada = new_member("ada")
  film = ada.send(Server.films.start("Harbor Lights"))
  (eli, lou) = (hired(ada, film, "eli", :engineer), hired(ada, film, "lou", :listener))
  Studio { film, ada, eli, lou }
}

pub fn hired(arranger: TestClient, film: Str, name: Str, part: Part) -> TestClient {
  newcomer = new_member(name)
  arranger.send(Server.crew.invite(film, address_of(name), part))
  newcomer.send(Server.crew.answer(film, true))
  newcomer
}

pub fn member_id(member: TestClient, film: Str, name: Str) -> Text {
  members = member.send(Server.crew.list(film)).members
  copy (members.first_where(it => it.name == name) else panic("not on the crew")).id
}

// Lists a cue of 32 bars that can be joined at every eighth, and returns its id.
pub fn add_cue(
  arranger: TestClient,
  film: Str,
  slate: Slate = "1M1",
  title: Title = "Main Title",
) -> Text {
  entry = CueEntry { slate, title, bars: 32, join_points: "9, 17, 25" }
  arranger.send(Server.cues.add(film, entry))
}
