// Draws bars as boxes along a track, which stands for the whole cue.
import ../../share/bar_lists
import ../../share/coverage { Cover, Run }
import ../../share/music { Bar, Stretch }

pub type Paint = covered | stranded | missing | clean | spoiled | used | piece | next | margin

// How far along a cue of this length the barline after `bars` is.
pub fn percent(bars: Int, length: Bar) -> F64 { F64(bars) * 100.0 / F64(length) }

pub view Span(bars: Stretch, length: Bar, paint: Paint, children: view(), ...span) {
  <span
    class="span {paint.name}"
    style.left="{percent(bars.first - 1, length)}%"
    style.width="{percent(bars.bar_count(), length)}%"
    ...
  >
    children()
  </span>
}

// A span that says what it is, to a pointer and to a screen reader.
pub view NamedSpan(bars: Stretch, length: Bar, paint: Paint, meaning: Str, children: view()) {
  live name: Text = "{meaning}: {bar_lists.named(bars)}"

  <Span bars={bars} length={length} paint={paint} role="img" aria-label={@name} data-tip={@name}>
    children()
  </Span>
}

pub view CoverageTrack(runs: [Run], length: Bar) {
  <div class="track coverage">
    for run in runs key run.bars.first {
      <NamedSpan
        bars={run.bars}
        length={length}
        paint={paint_of(run.cover)}
        meaning={meaning_of(run.cover)}
      />
    }
  </div>
}

// Says what a CoverageTrack's tooltips do, for someone who has no pointer.
pub view CoverageList(runs: [Run]) {
  <ul>
    for cover in Cover.all {
      listed = runs.filter(run => run.cover == cover).map(run => bar_lists.numbers(run.bars))
      if not listed.is_empty() { <li>"{meaning_of(cover)}: {listed.join(", ")}"</li> }
    }
  </ul>
}

table paint_of(cover: Cover) -> Paint {
  :covered  => :covered
  :stranded => :stranded
  :missing  => :missing
}

table meaning_of(cover: Cover) -> Str {
  :covered  => "Covered"
  :stranded => "Clean, but can't be joined"
  :missing  => "No clean take"
}

pub view Swatch(paint: Paint, label: Str) {
  <li class="key"><span class="swatch {paint.name}"></span>{label}</li>
}

pub view CoverageSwatches() {
  for cover in Cover.all {
    <Swatch paint={paint_of(cover)} label={meaning_of(cover)}/>
  }
}
