// Which cue the orchestra is called to. It stays on the cue that it last played while that's
// unfinished, until the arranger moves it on, and otherwise turns to the first unfinished one.
import ./access { Viewer }
import ./progress { ListedCue }
import ./state { Film, State }

// `cues` are in running order.
pub fn choose(film: Film, cues: [ListedCue]) -> ListedCue? {
  claim (result is none) == (every cue in cues { cue.status != :to_record })
  claim if result is some(cue) { cues.has(cue) and cue.status == :to_record }

  if last_take(cues.map(cue => (cue.id, cue.last_played_at))) is some(latest)
      and latest.at > (film.moved_on_after else Moment.epoch())
      and cues.first_where(cue => cue.id == latest.cue_id) is some(played)
      and played.status is :to_record {
    return played
  }

  cues.first_where(cue => cue.status is :to_record)
}

// The arranger has moved a cue from one place in the order `ids` to another. Two kinds of move take
// the orchestra off the cue that it last played, and any other is just tidying.
pub fn note_move(edit film: Film, db: State, viewer: Viewer, ids: [Text], from: Int, to: Int) {
  times = ids.map(id => (id, access.cue(db, viewer, id).takes.last()?.logged_at))
  latest = last_take(times) else return
  moves_on = if ids[from] == latest.cue_id {
    to > from
  } else {
    puts_first(db, viewer, ids, from, to)
  }

  // The time of the move wouldn't do, since the next take may be logged in the same millisecond.
  if moves_on { film.moved_on_after = latest.at }
}

// Whether the cue at `from` is unfinished, and passes the first unfinished one on its way to `to`.
fn puts_first(db: State, viewer: Viewer, ids: [Text], from: Int, to: Int) -> Bool {
  to < from
    and progress.is_unfinished(access.cue(db, viewer, ids[from]))
    and ids.find_where(id => progress.is_unfinished(access.cue(db, viewer, id))) is some(first)
    and to <= first < from
}

data LastTake { at: Moment, cue_id: Text }
LastTake is Ordered

// Finds the film's latest take, from each cue's id and when it was last played. A tie goes by the
// ids, so that the running order has no say in it.
fn last_take(times: [(Text, Moment?)]) -> LastTake? {
  times.filter_map(((cue_id, time)) => time.map(at => LastTake { at, cue_id })).max()
}
