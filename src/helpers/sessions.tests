// A recording session for scenes to start from, with a method for each thing that people do in it.
import calls { Edit, ExportCall, Seen }
import test_tabs { BrowserTab }
import server/scenarios { TestClient, wait }
import ../../share/music { Bar, Margin, Piece, bars, piece }
import ../../share/take_entry { NextTake, TakeEntry }
import ../approvals
import ../cue { Approval, Slate }
import ../cues { CueEntry, ShownCue }
import ../state { Title }
import ../takes
import ./studio { Studio, add_cue, studio }

// The studio, with one cue of 32 bars that can be joined before bars 9, 17 and 25.
pub data Session { film: Text, cue: Text, ada: TestClient, eli: TestClient, lou: TestClient }

pub fn session() -> Session {
  Studio { film, ada, eli, lou } = studio()
  Session { cue: add_cue(ada, film), film, ada, eli, lou }
}

// Lists another cue of 32 bars, and returns the same session with that cue on the stands.
pub fn turn_to(today: Session, slate: Slate, title: Title) -> Session {
  wait(1m)
  Session { ..today, cue: add_cue(today.ada, today.film, slate, title) }
}

pub fn Session.shown(self) -> ShownCue { @lou.send(Server.cues.one(@film, @cue)) }
pub fn Session.address(self) -> Text { "/films/{@film}/cues/{@cue}" }
pub fn Session.open_display(self) -> BrowserTab { @lou.open_tab("/films/{@film}/stand") }

// Lou opens it, unless the test names someone else.
pub fn Session.open_sheet(self, reader: TestClient? = none) -> BrowserTab {
  (reader else @lou).open_tab("/films/{@film}/edits")
}

// What a form for this take was showing. The server only goes by its number.
pub fn called(number: Int) -> NextTake { NextTake { number, bars: bars(1, 32) } }

pub fn Session.record(self, first: Bar, last: Bar, spoiled: Str = "", note: Str = "") {
  number = @shown().takes.size + 1
  entry = TakeEntry { first, last, spoiled, note }
  @eli.send(Server.takes.log(@film, @cue, called(number), entry))
}

pub fn Session.correct(self, number: Int, first: Bar, last: Bar, spoiled: Str = "") {
  was = take_entry.entry_of(@shown().takes[number - 1])
  change = Edit.of(was, TakeEntry { first, last, spoiled })
  _ = @eli.send(Server.takes.correct(@film, @cue, number, change))
}

pub fn Session.change_cue(self, changed: fn(CueEntry) -> CueEntry) {
  was = @shown().entry
  _ = @ada.send(Server.cues.change(@film, @cue, Edit.of(was, changed(was))))
}

pub fn Session.rescore(self, length: Bar, join_points: Str) {
  @change_cue(was => CueEntry { ..was, bars: length, join_points })
}

pub fn Session.set_margins(self, run_up: Margin, ring_out: Margin, silences: Str = "") {
  @change_cue(was => CueEntry { ..was, run_up, ring_out, silences })
}

pub fn Session.set_cut(self, is_cut: Bool) { @change_cue(was => CueEntry { ..was, is_cut }) }

pub fn Session.approving(self, pieces: List<Piece>) -> ExportCall<()> {
  Server.approvals.approve(@film, @cue, Seen.of(@shown().edit_status), pieces)
}

pub fn Session.approve(self) { @ada.send(@approving(@shown().edit_status.proposed else [])) }

pub fn Session.approval(self) -> Approval { @shown().edit_status.approval }

// Take 1 went wrong in bar 20, so the proposed edit goes over to take 2 at bar 17.
pub fn covered_session() -> Session {
  today = session()
  today.record(1, 32, "20")
  today.record(9, 32)
  today
}

// The cue has a run-up of 2 and a ring-out of 1, and take 1 went wrong in bar 12.
pub fn pickup_session() -> Session {
  today = session()
  today.set_margins(2, 1)
  today.record(1, 32, "12")
  today
}

// Takes 1, 2 and 1, where take 2 stands in for bars 9–16.
pub fn patched(take_number: Int = 2) -> List<Piece> {
  [piece(1, 1, 8), piece(take_number, 9, 16), piece(1, 17, 32)]
}

// Take 2 was just bars 7–17, and she has approved the patched edit.
pub fn patched_session() -> Session {
  today = pickup_session()
  today.record(7, 17)
  today.ada.send(today.approving(patched()))
  today
}

// With a run-up of 2 and a ring-out of 1, the proposal goes from take 1 to take 2 at bar 25.
pub fn two_takes(first_spoiled: Str = "28", second_spoiled: Str = "4") -> Session {
  today = session()
  today.set_margins(2, 1)
  today.record(1, 32, first_spoiled)
  today.record(1, 32, second_spoiled)
  today
}
