// A row for each of a film's cues, with its coverage.
import ../../src/progress { ListedCue }
import ./spans { CoverageTrack }

pub view CueList(film_id: Text, cues: [ListedCue]) {
  <ul class="cues" aria-label="Cues">
    for cue in cues { <li><CueRow film_id={film_id} cue={cue}/></li> }
  </ul>
}

view CueRow(film_id: Text, cue: ListedCue) {
  <div class="cue-row" class.cut={cue.status is :cut}>
    <div class="cue-name">
      <a href="/films/{film_id}/cues/{cue.id}" draggable="false">
        <span class="slate">{cue.slate}</span> " {cue.title}"
      </a>
      <small class="muted">
        "{cue.bars.with_noun("bar", "bars")}, {cue.take_count.with_noun("take", "takes")}"
      </small>
    </div>
    <CoverageTrack runs={cue.runs} length={cue.bars}/>
    <StatusBadge cue={cue}/>
  </div>
}

pub view StatusBadge(cue: ListedCue) {
  match cue.status {
    :cut => <span class="badge">"Cut"</span>
    :approved => <span class="badge success">"Approved"</span>
    _ if cue.has_lapsed => <span class="badge danger">"Approval lapsed"</span>
    :to_approve => <span class="badge primary">"To approve"</span>
    :to_record if cue.take_count == 0 => <span class="badge">"Not begun"</span>
    :to_record => {
      left = cue.to_record.sum(gap => gap.bar_count())
      <span class="badge warning">"{left.with_noun("bar", "bars")} to go"</span>
    }
  }
}
