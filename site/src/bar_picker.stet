// A grid of bars to press, which goes with a field where the same list can be typed.
import ../../share/bar_lists
import ../../share/music { Stretch }

// What picking a bar means, which decides how it's drawn.
pub type Mark = join | spoiled

// `on.change` gets the field's new text. The field is the quicker way for a keyboard, so Tab skips
// the grid.
pub view BarPicker(bars: Stretch, typed: Str, mark: Mark, on.change: Text) {
  live picked = bar_lists.read(typed)

  fn toggle(bar: Int) {
    var changed = copy @picked else return
    if not changed.add(bar) { changed.swap_remove(bar) }
    on.change(bar_lists.write(changed))
  }

  <div class="bar-picker {mark.name}" role="group" aria-label="Bars">
    for bar in bars.first..=bars.last {
      <button
        type="button"
        class="plain"
        tabindex="-1"
        aria-label="Bar {bar}"
        aria-pressed={@picked?.has(bar) else false}
        disabled={@picked is none or (mark is :join and bar == 1)}
        on.click={toggle(bar)}
      >
        "{bar}"
      </button>
    }
  </div>
}
