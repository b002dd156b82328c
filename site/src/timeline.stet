// A cue drawn from left to right, with a lane for its coverage, its edit and each of its takes.
import ../../share/bar_lists
import ../../share/coverage
import ../../share/music { Bar, Piece, Score, Stretch, Take }
import ./next_call { Call }
import ./spans { CoverageList, CoverageSwatches, CoverageTrack, NamedSpan, Span, Swatch, percent }

// `pieces` is empty while there's no edit.
pub view Timeline(score: Score, takes: [Take], pieces: [Piece], call: Call) {
  live runs = coverage.runs(score, takes)
  live margins = margins_of(call)

  <section class="timeline card" aria-label="Timeline">
    <div class="lanes">
      <Guides score={score} gaps={call.gaps} margins={@margins}/>
      <Lane name="Bar"><Ruler score={score}/></Lane>
      <Lane name="Coverage"><CoverageTrack runs={@runs} length={score.bars}/></Lane>
      if not pieces.is_empty() {
        <Lane name="Edit"><EditTrack pieces={pieces} length={score.bars}/></Lane>
      }
      for index, recording in takes key index {
        used = pieces.filter(piece => piece.take_number == index + 1)
        <Lane name="Take {index + 1}">
          <TakeTrack recording={recording} used={used} length={score.bars}/>
        </Lane>
      }
    </div>
    <Legend
      has_edit={not pieces.is_empty()}
      has_margins={not @margins.is_empty()}
      has_silences={score.silences.size > 0}
    />
    <details><summary>"Coverage, bar by bar"</summary><CoverageList runs={@runs}/></details>
  </section>
}

// The bars of a call that are only there as run-up or ring-out.
fn margins_of(call: Call) -> List<Stretch> {
  if call.gaps.is_empty() { return [] }
  var bars = Set<Int>()
  for bar in call.next.bars.first..=call.next.bars.last {
    if not call.gaps.any(gap => gap.has(bar)) { bars.add(bar) }
  }

  bar_lists.stretches(bars)
}

view Lane(name: Str, children: view()) {
  <div class="lane" role="group" aria-label={name}><span class="name">{name}</span>children()</div>
}

// The marks that run down through every lane.
view Guides(score: Score, gaps: [Stretch], margins: [Stretch]) {
  <div class="guides" aria-hidden="true">
    for bars in gaps key bars.first { <Span bars={bars} length={score.bars} paint={:next}/> }
    for bars in margins key bars.first {
      <Span bars={bars} length={score.bars} paint={:margin}/>
    }
    for bar in score.join_points.keys().sorted() {
      <span
        class="join"
        class.silence={score.silences.has(bar)}
        style.left="{percent(bar - 1, score.bars)}%"
      ></span>
    }
  </div>
}

view Ruler(score: Score) {
  <div class="track ruler">
    for bar in numbered_bars(score) {
      <span style.left="{percent(bar - 1, score.bars)}%">"{bar}"</span>
    }
  </div>
}

// Numbers the join points first, and then every fourth bar where there's still room.
fn numbered_bars(score: Score) -> List<Int> {
  room = score.bars.ceil_div(20)
  var candidates = [1] + score.join_points.keys().sorted()
  for bar in 5..=score.bars by 4 { candidates.push(bar) }

  var numbered = List<Int>()
  for bar in candidates {
    fits = bar + room <= score.bars + 1 and numbered.all(other => (other - bar).abs() >= room)
    if fits { numbered.push(bar) }
  }

  numbered.sorted()
}

view EditTrack(pieces: [Piece], length: Bar) {
  <div class="track">
    for piece in pieces key piece.bars.first {
      <NamedSpan
        bars={piece.bars}
        length={length}
        paint={:piece}
        meaning="Take {piece.take_number}"
      >
        "T{piece.take_number}"
      </NamedSpan>
    }
  </div>
}

view TakeTrack(recording: Take, used: [Piece], length: Bar) {
  <div class="track thin">
    <NamedSpan bars={recording.played} length={length} paint={:clean} meaning="Played"/>
    for piece in used key piece.bars.first {
      <NamedSpan bars={piece.bars} length={length} paint={:used} meaning="In the edit"/>
    }
    for bars in bar_lists.stretches(recording.spoiled) key bars.first {
      <NamedSpan bars={bars} length={length} paint={:spoiled} meaning="Spoiled"/>
    }
  </div>
}

view Legend(has_edit: Bool, has_margins: Bool, has_silences: Bool) {
  <ul class="legend" aria-label="Legend">
    if has_edit {
      <Swatch paint={:used} label="In the edit"/>
    } else {
      <CoverageSwatches/>
    }
    <Swatch paint={:clean} label="Played clean"/>
    <Swatch paint={:spoiled} label="Spoiled"/>
    if has_margins {
      <Swatch paint={:next} label="Gap to record next"/>
      <Swatch paint={:margin} label="Run-up or ring-out"/>
    }
    <li class="join-key">"Join permitted"</li>
    if has_silences { <li class="join-key silence">"Silence"</li> }
  </ul>
}
