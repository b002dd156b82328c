// What the orchestra should play next.
import locale
import ../../share/bar_lists
import ../../share/music { Stretch }

// `children` says which cue it's from, where that isn't plain.
pub view NextCard(to_record: [Stretch], take_number: Int, children: view()) {
  next = to_record.first() else return

  <div class="next card" role="status">
    <p class="eyebrow">"Record next"</p>
    children()
    <p class="call">"Take {take_number}, {bar_lists.named(next)}"</p>
    if to_record.size > 1 {
      <p class="later">{afterward(to_record)}</p>
    }
  </div>
}

// Names the few stretches that follow the first.
pub fn afterward(to_record: [Stretch]) -> Text {
  named = min(to_record.size, 4)
  var parts = to_record[1..named].map(bar_lists.named)
  if to_record.size > named { parts.push("{to_record.size - named} more") }
  "Then {locale.list(parts)}."
}
