// The arranger's approval of a cue's edit.
import calls { Seen }
import server/backend { Tx, User }
import ../share/edit_rules { has_fewest_joins, is_edit }
import ../share/edits
import ../share/music { Piece }
import ./access
import ./cue { Cue }
import ./cues { EditStatus }
import ./state { State }

pub data ApprovedCue {
  key id: Text,
  slate: Text,
  title: Text,
  pieces: List<Piece>,
  notes: List<Text>,  // The engineer's, for each take of the cue.
  approved_at: Moment,
  fewer_joins: Int?,  // How many the shortest edit has, if this isn't one.
}

// `waiting` has the slates of the other cues. Those that have been cut are in neither list.
pub data Sheet { approved: List<ApprovedCue> = [], waiting: List<Text> = [] }

export query sheet(user: User, db: State, film_id: Text) -> Sheet {
  claim succeeds == (db.part_of(film_id, user.id) is not none and db.can_open(film_id))

  // Nothing is printed for cutting together but an edit whose approval stands.
  claim if succeeds {
    every entry in result.approved {
      db.saved_cue(film_id, entry.id) is some(saved) and entry.shows(saved)
    }
  }

  claim if succeeds {
    every slate in result.waiting {
      any id: Text {
        db.saved_cue(film_id, id) is some(saved) and is_waiting(saved) and saved.slate == slate
      }
    }
  }

  claim if succeeds {
    every id: Text {
      if db.saved_cue(film_id, id) is some(saved) { result.accounts_for(id, saved) }
    }
  }

  viewer = access.viewer(db, user, film_id)
  var found = Sheet {}
  for id in access.cue_ids(db, viewer) {
    saved = access.cue(db, viewer, id)
    if saved.is_cut { continue }
    if saved.approval is :given(pieces, approved_at) {
      Cue { slate, title, takes, .. } = saved
      notes = takes.map(recording => recording.note)
      fewer_joins = saved.fewer_joins()
      found.approved.push(ApprovedCue { id, slate, title, pieces, notes, approved_at, fewer_joins })
    } else {
      found.waiting.push(saved.slate)
    }
  }

  found
}

spec fn ApprovedCue.shows(self, saved: Cue) -> Bool {
  not saved.is_cut
    and saved.approval == :given(@pieces, @approved_at)
    and @slate == saved.slate
    and @title == saved.title
    and @notes == saved.takes.map(recording => recording.note)
    and (@fewer_joins is not none) == saved.has_edit_with_fewer_joins()
    and if @fewer_joins is some(joins) { saved.is_fewest_joins(joins) }
}

spec fn is_waiting(saved: Cue) -> Bool { not saved.is_cut and saved.approval is not :given(_, _) }

spec fn Sheet.accounts_for(self, id: Str, saved: Cue) -> Bool {
  if is_waiting(saved) { return @waiting.has(saved.slate) }
  saved.is_cut or any entry in @approved { entry.id == id }
}

// She may have picked other takes than the proposal's, or moved its joins, and only her tab knows
// that. So the page sends the pieces that are on her screen, and only those can be saved.
export mutation approve(
  user: User,
  edit db: State,
  edit tx: Tx,
  film_id: Text,
  cue_id: Text,
  seen: Seen<EditStatus>,
  pieces: List<Piece>,
) {
  spec earlier = (old db).saved_cue(film_id, cue_id)
  claim succeeds
    == ((old db).part_of(film_id, user.id) == :arranger
      and earlier is some(was)
      and is_up_to_date(seen.value, was)
      and is_edit(was.score, was.takes, pieces)
      and has_fewest_joins(was.score, was.takes, pieces))

  claim if succeeds {
    earlier is some(was)
      and db.saved_cue(film_id, cue_id) is some(now)
      and identical(now, Cue { ..was, approval: :given(pieces, tx.now) })
  }

  claim db.differs_only_in_cue(old db, film_id, cue_id)
  claim never panics

  var saved = access.cue(db, access.permit(db, user, film_id, :approve), cue_id)
  seen.check_unchanged(cues.edit_status_of(saved), changed_meanwhile)
  saved.approve(pieces, tx.now)
  db.save_decision(film_id, cue_id, saved)
}

export mutation withdraw(
  user: User,
  edit db: State,
  film_id: Text,
  cue_id: Text,
  seen: Seen<EditStatus>,
) {
  spec earlier = (old db).saved_cue(film_id, cue_id)
  claim succeeds
    == ((old db).part_of(film_id, user.id) == :arranger
      and earlier is some(was)
      and is_up_to_date(seen.value, was)
      and was.approval is :given(_, _))

  claim if succeeds {
    earlier is some(was)
      and db.saved_cue(film_id, cue_id) is some(now)
      and identical(now, Cue { ..was, approval: :not_given })
  }

  claim db.differs_only_in_cue(old db, film_id, cue_id)
  claim never panics

  var saved = access.cue(db, access.permit(db, user, film_id, :approve), cue_id)
  seen.check_unchanged(cues.edit_status_of(saved), changed_meanwhile)
  if saved.approval is not :given(_, _) { fail calls.invalid("There's no approval to withdraw.") }

  saved.approval = :not_given
  db.save_decision(film_id, cue_id, saved)
}

// Neither the proposal nor the approval has changed since her screen was drawn.
spec fn is_up_to_date(seen: EditStatus, saved: Cue) -> Bool {
  seen.proposed == edits.best_edit(saved.score, saved.takes) and seen.approval == saved.approval
}

const changed_meanwhile = "The edit has changed since you saw it. Have another look."
