// A row for each of a film's cues, with its coverage.
import extra/sortable { Sortable }
import ../../share/running_order
import ../../src/films
import ../../src/progress { ListedCue }
import ./spans { CoverageTrack }

pub view CueList(film_id: Text, cues: [ListedCue]) {
  <ul class="cues" aria-label="Cues">
    for cue in cues { <li><CueRow film_id={film_id} cue={cue}/></li> }
  </ul>
}

// The arranger's list, which she can drag into another order. A move shows before it's saved.
pub view SortableCueList(film_id: Text, cues: [ListedCue]) {
  live in_order = {
    var ids = cues.map(cue => cue.id), sorted: List<ListedCue> = cues
    for call in Server.films.move_cue.pending {
      running_order.move(edit ids, call.args.cue_id, call.args.before)
    }

    running_order.sort(edit sorted, ids, cue => cue.id)
    sorted
  }

  <Sortable
    class="cues"
    label="Cues"
    items={@in_order}
    id={cue => cue.id}
    name={cue => cue.slate}
    by_handle_only={true}
    on.move={Server.films.move_cue(film_id, value.id, value.before)}
  >
    view row(cue) { <CueRow film_id={film_id} cue={cue}/> }
  </Sortable>
}

view CueRow(film_id: Text, cue: ListedCue) {
  <div class="cue-row" class.cut={cue.status is :cut}>
    <div class="cue-name">
      <a href="/films/{film_id}/cues/{cue.id}">
        <span class="slate">{cue.slate}</span> " {cue.title}"
      </a>
      <small class="muted">
        "{cue.bars.with_noun("bar", "bars")}, {cue.take_count.with_noun("take", "takes")}"
      </small>
    </div>
    <CoverageTrack runs={cue.runs} length={cue.bars}/>
    <div class="badges">
      <StatusBadge cue={cue}/>
      if cue.could_have_fewer_joins { <span class="badge warning">"Fewer joins possible"</span> }
    </div>
  </div>
}

pub view StatusBadge(cue: ListedCue) {
  match cue.status {
    :cut => <span class="badge">"Cut"</span>
    :approved => <span class="badge success">"Approved"</span>
    _ if cue.has_lapsed => <span class="badge danger">"Approval lapsed"</span>
    :to_approve => <span class="badge primary">"To approve"</span>
    :to_record if cue.take_count == 0 => <span class="badge">"Not begun"</span>
    :to_record => {
      left = cue.gaps.sum(gap => gap.bar_count())
      <span class="badge warning">"{left.with_noun("bar", "bars")} to go"</span>
    }
  }
}
