// What the orchestra should play next.
import locale
import ../../share/bar_lists
import ../../share/music { Stretch }
import ../../share/pickups

// `children` says which cue it's from, where that isn't plain.
pub view NextCard(to_play: [Stretch], gaps: [Stretch], take_number: Int, children: view()) {
  next = to_play.first() else return

  <div class="next card" role="status">
    <p class="eyebrow">"Record next"</p>
    children()
    <p class="call">"Take {take_number}, {bar_lists.named(next)}"</p>
    if purpose(next, gaps) is some(text) { <p class="purpose">{text}</p> }
    if to_play.size > 1 {
      <p class="later">{afterward(to_play)}</p>
    }
  </div>
}

// Names the gaps that a call is for, unless it's just the one gap.
pub fn purpose(call: Stretch, gaps: [Stretch]) -> Text? {
  match pickups.gaps_in(call, gaps) {
    [gap] if gap == call => none
    [gap] => "for {bar_lists.named(gap)}"
    several => "for bars {locale.list(several.map(bar_lists.numbers))}"
  }
}

// Names the few calls that follow the first.
pub fn afterward(to_play: [Stretch]) -> Text {
  named = min(to_play.size, 4)
  var parts = to_play[1..named].map(bar_lists.named)
  if to_play.size > named { parts.push("{to_play.size - named} more") }
  "Then {locale.list(parts)}."
}
