// What the orchestra should play next.
import locale
import ../../share/bar_lists
import ./next_call { Call }

// `children` says which cue it's from, where that isn't plain.
pub view NextCard(call: Call, children: view()) {
  <div class="next card" role="status">
    <p class="eyebrow">"Record next"</p>
    children()
    <p class="call">"Take {call.next.number}, {bar_lists.named(call.next.bars)}"</p>
    if purpose(call, call.gaps.size) is some(text) {
      <p class="purpose"><WholeRanges text={text}/></p>
    }
    if afterward(call) is some(text) { <p class="later"><WholeRanges text={text}/></p> }
  </div>
}

// Names the gaps that a call is for, unless it's just the one gap.
pub fn purpose(call: Call, most_named: Size) -> Text? {
  match call.gaps {
    [gap] if gap == call.next.bars => none
    [gap] => "for {bar_lists.named(gap)}"
    several => "for bars {first_few(several.map(bar_lists.numbers), most_named)}"
  }
}

// Names the few calls that follow this one, if any do.
pub fn afterward(call: Call) -> Text? {
  if call.later.is_empty() { return none }
  "Then {first_few(call.later.map(bar_lists.named), 3)}."
}

// Lists up to `most` of the names, and counts the rest.
fn first_few(names: [Text], most: Size) -> Text {
  if names.size <= most { return locale.list(names) }
  locale.list(names[..most] + ["{names.size - most} more"])
}

// A browser would break a line after the dash in "61–64".
pub view WholeRanges(text: Str) {
  for i, word in text.split(' ').list() key i {
    if i > 0 { " " }
    if word.contains("–") { <span class="range">{word}</span> } else { "{word}" }
  }
}
