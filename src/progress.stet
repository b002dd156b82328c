// How far a film's recording has got, cue by cue.
import json { Json }
import server/backend { User }
import ../share/coverage { Run }
import ../share/edits
import ../share/music { Bar, Stretch }
import ../share/pickups
import ./access
import ./cue { Cue }
import ./state { State }
import ./up_next

pub type Status = to_record | to_approve | approved | cut

pub data ListedCue {
  key id: Text,
  slate: Text,
  title: Text,
  bars: Bar,
  status: Status,
  has_lapsed: Bool,
  could_have_fewer_joins: Bool,
  take_count: Int,
  last_played_at: Moment?,
  runs: List<Run>,
  gaps: List<Stretch>,
  calls: List<Stretch>,
}

// A tab that stays open across a release still reads these fields by their earlier names.
pub ListedCue is Json {
  gaps as "to_record"
  calls as "to_play"
}

// `up_next` is none when there's nothing left to record.
pub data Progress { cues: List<ListedCue>, up_next: ListedCue? }

export query of_film(user: User, db: State, film_id: Text) -> Progress {
  claim succeeds == (db.part_of(film_id, user.id) is not none and db.can_open(film_id))
  claim if succeeds {
    every cue in result.cues {
      db.saved_cue(film_id, cue.id) is some(saved) and cue.shows(saved)
    }
  }

  claim if succeeds {
    result.cues.all_distinct(cue => cue.id) and every id: Text {
      if db.saved_cue(film_id, id) is not none {
        any cue in result.cues { cue.id == id }
      }
    }
  }

  claim if succeeds {
    if result.up_next is some(next) {
      result.cues.has(next) and next.status == :to_record
    } else {
      every cue in result.cues { cue.status != :to_record }
    }
  }

  viewer = access.viewer(db, user, film_id)
  cues = access.cue_ids(db, viewer).map(id => listed(id, access.cue(db, viewer, id)))
  Progress { up_next: up_next.choose(access.film(db, viewer), cues), cues }
}

spec fn ListedCue.shows(self, saved: Cue) -> Bool {
  is_approved = saved.approval is :given(_, _)
  has_edit = edits.best_edit(saved.score, saved.takes) is not none
  @slate == saved.slate
    and @title == saved.title
    and @bars == saved.score.bars
    and @take_count == saved.takes.size
    and @last_played_at == saved.takes.last()?.logged_at
    and @runs == coverage.runs(saved.score, saved.takes)
    and @gaps == coverage.gaps(saved.score, saved.takes)
    and @calls == pickups.calls_for(saved.score, @gaps)
    and @has_lapsed == (saved.approval is :lapsed(_, _))
    and @could_have_fewer_joins == saved.has_edit_with_fewer_joins()
    and (@status == :cut) == saved.is_cut
    and (@status == :approved) == (not saved.is_cut and is_approved)
    and (@status == :to_approve) == (not saved.is_cut and not is_approved and has_edit)
}

fn listed(id: Str, saved: Cue) -> ListedCue {
  claim result.id == id and result.shows(saved)

  gaps = coverage.gaps(saved.score, saved.takes)
  proof coverage.done_means_there_is_an_edit(saved.score, saved.takes)
  ListedCue {
    id,
    slate: saved.slate,
    title: saved.title,
    bars: saved.score.bars,
    status: status_of(saved.is_cut, saved.approval is :given(_, _), gaps.is_empty()),
    has_lapsed: saved.approval is :lapsed(_, _),
    could_have_fewer_joins: saved.fewer_joins() is not none,
    take_count: saved.takes.size,
    last_played_at: saved.takes.last()?.logged_at,
    runs: coverage.runs(saved.score, saved.takes),
    calls: pickups.calls_for(saved.score, gaps),
    gaps,
  }
}

table status_of(is_cut: Bool, is_approved: Bool, is_covered: Bool) -> Status {
  true  | _     | _     => :cut
  false | true  | _     => :approved
  false | false | true  => :to_approve
  false | false | false => :to_record
}

// Whether `listed` would give it the status `:to_record`, with as little work as possible.
pub fn is_unfinished(saved: Cue) -> Bool {
  claim result == (listed("", saved).status == :to_record)

  not saved.is_cut
    and saved.approval is not :given(_, _)
    and not coverage.gaps(saved.score, saved.takes).is_empty()
}
