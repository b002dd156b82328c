// What the orchestra should play next.
import locale
import ../../share/bar_lists
import ../../share/music { Stretch }
import ../../share/pickups

// `children` says which cue it's from, where that isn't plain.
pub view NextCard(to_play: [Stretch], gaps: [Stretch], take_number: Int, children: view()) {
  next = to_play.first() else return

  <div class="next card" role="status">
    <p class="eyebrow">"Record next"</p>
    children()
    <p class="call">"Take {take_number}, {bar_lists.named(next)}"</p>
    if purpose(next, gaps, gaps.size) is some(text) {
      <p class="purpose"><WholeRanges text={text}/></p>
    }
    if to_play.size > 1 {
      <p class="later"><WholeRanges text={afterward(to_play)}/></p>
    }
  </div>
}

// Names the gaps that a call is for, unless it's just the one gap.
pub fn purpose(call: Stretch, gaps: [Stretch], most_named: Size) -> Text? {
  match pickups.gaps_in(call, gaps) {
    [gap] if gap == call => none
    [gap] => "for {bar_lists.named(gap)}"
    several => "for bars {first_few(several.map(bar_lists.numbers), most_named)}"
  }
}

// Names the few calls that follow the first.
pub fn afterward(to_play: [Stretch]) -> Text {
  "Then {first_few(to_play[1..].map(bar_lists.named), 3)}."
}

// Lists up to `most` of the names, and counts the rest.
fn first_few(names: [Text], most: Size) -> Text {
  if names.size <= most { return locale.list(names) }
  locale.list(names[..most] + ["{names.size - most} more"])
}

// A browser would break a line after the dash in "61–64".
pub view WholeRanges(text: Str) {
  for i, word in text.split(' ').list() key i {
    if i > 0 { " " }
    if word.contains("–") { <span class="range">{word}</span> } else { "{word}" }
  }
}
