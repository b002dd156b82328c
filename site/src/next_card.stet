// What the orchestra should play next.
import locale
import ../../share/bar_lists
import ../../share/music { Stretch }

// `children` says which cue it's from, where that isn't plain.
pub view NextCard(to_record: [Stretch], take_number: Int, children: view()) {
  next = to_record.first() else return

  <div class="next card" role="status">
    <p class="eyebrow">"Record next"</p>
    children()
    <p class="call">"Take {take_number}, {bar_lists.named(next)}"</p>
    if to_record.size > 1 {
      <p class="later">"Then {locale.list(to_record[1..].map(bar_lists.named))}."</p>
    }
  </div>
}
