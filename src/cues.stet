// A film's cues, which its arranger lists.
import calls { Edit, Seen }
import json { Json }
import unicode
import server/backend { Tx, User }
import ../share/bar_list_rules { is_list, lists }
import ../share/bar_lists { BarList }
import ../share/coverage
import ../share/edit_rules { is_edit }
import ../share/edits
import ../share/music { Bar, Margin, Piece, Score, Stretch, Take }
import ../share/pickups
import ./access { Viewer }
import ./cue { Approval, Cue, Slate }
import ./state { State, Title }

const max_cues = 300

// What the arranger fills in. `join_points` and `silences` are lists such as "9, 17, 25".
pub data CueEntry {
  slate: Slate,
  title: Title,
  bars: Bar,
  join_points: BarList = "",
  run_up: Margin = 0,
  ring_out: Margin = 0,
  silences: BarList = "",
  is_cut: Bool = false,
}

// The score has her numbers, and just the join points and silences that she listed. Bar 1 follows
// no join.
spec fn CueEntry.describes_score(self, score: Score) -> Bool {
  score.bars == @bars
    and score.run_up == @run_up
    and score.ring_out == @ring_out
    and (every bar: Int {
      score.join_points.has(bar) == (bar != 1 and lists(@join_points, bar))
    })
    and every bar: Int { score.silences.has(bar) == lists(@silences, bar) }
}

spec fn CueEntry.describes(self, saved: Cue) -> Bool {
  saved.slate == @slate
    and saved.title == @title
    and saved.is_cut == @is_cut
    and @describes_score(saved.score)
}

spec fn CueEntry.has_valid_lists(self) -> Bool {
  is_list(@join_points)
    and is_list(@silences)
    and (every bar: Int {
      if lists(@join_points, bar) { bar <= @bars }
    })
    and every bar: Int {
      if lists(@silences, bar) { bar != 1 and lists(@join_points, bar) }
    }
}

// What the arranger decides on. `proposed` is none until the cue is covered.
pub data EditStatus { proposed: List<Piece>?, approval: Approval }

pub data ShownCue {
  key id: Text,
  entry: CueEntry,
  score: Score,
  takes: List<Take>,
  gaps: List<Stretch>,
  calls: List<Stretch>,
  edit_status: EditStatus,
}

// A tab that stays open across a release still reads these fields by their earlier names.
pub ShownCue is Json {
  gaps as "to_record"
  calls as "to_play"
  edit_status as "choice"
}

// A change starts from this, so changing only the title keeps the whole score.
fn entry_of(saved: Cue) -> CueEntry {
  claim result.describes(saved) and result.has_valid_lists()

  join_points = bar_lists.write(saved.score.join_points)
  CueEntry {
    slate: saved.slate,
    title: saved.title,
    bars: saved.score.bars,
    join_points,
    run_up: saved.score.run_up,
    ring_out: saved.score.ring_out,
    silences: bar_lists.write(saved.score.silences),
    is_cut: saved.is_cut,
  }
}

fn shown(id: Str, saved: Cue) -> ShownCue {
  gaps = coverage.gaps(saved.score, saved.takes)
  ShownCue {
    id,
    entry: entry_of(saved),
    score: saved.score,
    takes: saved.takes,
    calls: pickups.calls_for(saved.score, gaps),
    gaps,
    edit_status: edit_status_of(saved),
  }
}

pub fn edit_status_of(saved: Cue) -> EditStatus {
  EditStatus { proposed: edits.best_edit(saved.score, saved.takes), approval: saved.approval }
}

export query one(user: User, db: State, film_id: Text, id: Text) -> ShownCue {
  claim succeeds
    == (db.part_of(film_id, user.id) is not none and db.saved_cue(film_id, id) is not none)
  claim if succeeds {
    db.saved_cue(film_id, id) is some(saved)
      and result.id == id
      and result.entry.describes(saved)
      and result.score == saved.score
      and result.takes == saved.takes
      and result.gaps == coverage.gaps(saved.score, saved.takes)
      and result.calls == pickups.calls_for(saved.score, result.gaps)
      and result.edit_status.proposed == edits.best_edit(saved.score, saved.takes)
      and result.edit_status.approval == saved.approval
  }

  shown(id, access.cue(db, access.viewer(db, user, film_id), id))
}

// Returns the new cue's id.
export mutation add(
  user: User,
  edit db: State,
  edit tx: Tx,
  film_id: Text,
  entry: CueEntry,
) -> Text {
  claim if succeeds {
    db.saved_cue(film_id, result) is some(saved)
      and entry.describes(saved)
      and saved.takes.is_empty()
      and saved.approval is :not_given
  }

  claim if succeeds {
    (old db).cues.row((film_id, result)) is none
      and is_slate_free(old db, film_id, result, entry.slate)
  }

  claim if succeeds {
    db.differs_only_in_cue(old db, film_id, result)
  } else {
    identical(db, old db)
  }

  claim if succeeds { (old db).part_of(film_id, user.id) == :arranger }
  claim if (old db).part_of(film_id, user.id) == :arranger
      and (old db).can_open(film_id)
      and (old db).cues.count_under(film_id) < 300
      and is_slate_free(old db, film_id, none, entry.slate)
      and entry.has_valid_lists() {
    succeeds
  }

  viewer = access.permit(db, user, film_id, :arrange)
  if db.cues.count_under(film_id) >= max_cues {
    fail calls.invalid("A film can have up to {max_cues} cues.")
  }

  id = tx.new_id()
  check_slate_is_free(db, viewer, id, entry.slate)
  added = Cue {
    slate: entry.slate,
    title: entry.title,
    score: read_score(entry),
    is_cut: entry.is_cut,
  }

  db.add_cue(film_id, id, added)
  id
}

export mutation change(
  user: User,
  edit db: State,
  edit tx: Tx,
  film_id: Text,
  id: Text,
  change: Edit<CueEntry>,
) -> CueEntry {
  spec earlier = (old db).saved_cue(film_id, id)
  claim succeeds
    == ((old db).part_of(film_id, user.id) == :arranger
      and (old db).can_open(film_id)
      and earlier is some(was)
      and change.over(entry_of(was)) returns typed
      and is_slate_free(old db, film_id, id, typed.slate)
      and typed.has_valid_lists()
      and every recording in was.takes { recording.played.last <= typed.bars })

  claim if succeeds {
    (earlier, db.saved_cue(film_id, id)) is (some(was), some(now))
      and change.over(entry_of(was)).describes(now)
      and result.describes(now)
      and identical(now.takes, was.takes)
  }

  // Her approval stands while its edit is good. If she ends that, no take is blamed.
  claim if succeeds
      and (earlier, db.saved_cue(film_id, id)) is (some(was), some(now))
      and was.approval is :given(pieces, _)
      and is_edit(was.score, was.takes, pieces) {
    if is_edit(now.score, now.takes, pieces) {
      now.approval == was.approval
    } else {
      now.approval == :lapsed(:new_score, tx.now)
    }
  }

  claim db.differs_only_in_cue(old db, film_id, id)

  viewer = access.permit(db, user, film_id, :arrange)
  saved = access.cue(db, viewer, id)
  entry = change.over(entry_of(saved))
  spec sent = entry
  check_slate_is_free(db, viewer, id, entry.slate)
  if not saved.takes.all(recording => recording.played.last <= entry.bars) {
    reached = saved.takes.map(recording => recording.played.last).max() else never
    fail calls.invalid("A take has already played up to bar {reached}.", field: "bars")
  }

  changed = Cue {
    ..saved,
    slate: entry.slate,
    title: entry.title,
    score: read_score(entry),
    is_cut: entry.is_cut,
  }

  prove sent.describes(changed)
  db.save_cue(film_id, id, changed, saved.score, tx.now)
  prove db.saved_cue(film_id, id) is some(now)
    and identical(now, Cue { ..changed, approval: now.approval })
  entry_of(changed)
}

export mutation delete(user: User, edit db: State, film_id: Text, id: Text, seen: Seen<CueEntry>) {
  claim if succeeds { db.saved_cue(film_id, id) is none }
  claim db.differs_only_in_cue(old db, film_id, id)

  saved = access.cue(db, access.permit(db, user, film_id, :arrange), id)
  seen.check_unchanged(entry_of(saved))
  if not saved.takes.is_empty() {
    fail calls.invalid("This cue has takes, which are never erased.")
  }

  db.remove_cue(film_id, id)
}

// No cue of the film has this slate, apart from the one with `own_id`.
spec fn is_slate_free(db: State, film_id: Str, own_id: Str?, slate: Str) -> Bool {
  every id: Text {
    if own_id != id and db.saved_cue(film_id, id) is some(other) {
      unicode.name_key(other.slate) != unicode.name_key(slate)
    }
  }
}

// The recordings are labeled by slate, so two cues with the same one would be mixed up.
fn check_slate_is_free(db: State, viewer: Viewer, own_id: Str, slate: Str) {
  claim succeeds
    == (db.can_open(viewer.film_id()) and is_slate_free(db, viewer.film_id(), own_id, slate))

  for id in access.cue_ids(db, viewer) {
    other = access.cue(db, viewer, id)
    if id != own_id and unicode.name_key(other.slate) == unicode.name_key(slate) {
      fail calls.invalid("That's already the slate of {other.title}.", field: "slate")
    }
  }
}

fn read_score(entry: CueEntry) -> Score {
  claim succeeds == entry.has_valid_lists()
  claim if succeeds { entry.describes_score(result) }

  var join_points = bar_lists.read(entry.join_points)
    else fail calls.invalid("List bar numbers, as in 9, 17, 25.", field: "join_points")

  // A take can always begin at bar 1, so listing it does no harm.
  join_points.swap_remove(1)
  if join_points.any(bar => bar > entry.bars) {
    fail calls.invalid("The cue ends at bar {entry.bars}.", field: "join_points")
  }

  silences = bar_lists.read(entry.silences)
    else fail calls.invalid("List bar numbers, as in 9, 17.", field: "silences")
  if silences.keys().filter(bar => not join_points.has(bar)).min() is some(bar) {
    fail calls.invalid(
      "A silence has to be at a join point, and bar {bar} isn't one.",
      field: "silences",
    )
  }

  Score { bars: entry.bars, join_points, run_up: entry.run_up, ring_out: entry.ring_out, silences }
}
