// Reads and works the engineer's forms, in his tab on a cue's screen.
import random { Rng }
import test_tabs { BrowserTab, css }
import ../../share/music { Stretch, bars }
import ../../share/take_entry { NextTake }
import ./sessions { Session }

pub const labels: List<Text> = ["From bar", "To bar", "Spoiled bars", "Note"]

pub fn form_of(booth: BrowserTab) -> List<Text> { labels.map(label => booth.value(label)) }

// The call on a cue's screen, and any line about those that follow it.
pub fn call(tab: BrowserTab) -> List<Text> { tab.texts(css(".call, .later")) }

// Stet's notices, whether they're beside the form or at the foot of the window.
pub fn notices(booth: BrowserTab) -> Text { booth.texts(css("aside .draft, #notices")).join(" ") }

// Presses "Log take" once, and returns the bars of any take that was logged.
pub fn press(today: Session, booth: BrowserTab) -> Stretch? {
  count = today.shown().takes.size
  booth.click(css("aside button.primary"))
  today.shown().takes.get(count)?.played
}

pub fn is_told(booth: BrowserTab, text: Str) -> Bool {
  booth.has_text(css("aside .form-error"), text)
}

// The plain model of what his form should start from.
pub fn next_take(today: Session) -> NextTake {
  cue = today.shown()
  NextTake { number: cue.takes.size + 1, bars: cue.calls.first() else bars(1, 32) }
}

// Uses any one of the form's controls, and leaves it with a take that could be logged.
pub fn enter_at_random(booth: BrowserTab, edit rng: Rng) {
  first = booth.value("From bar").to_int() else panic("it has a number")
  last = booth.value("To bar").to_int() else panic("it has a number")
  bar = rng.between(first, last)
  match rng.below(6) {
    0 => booth.click("Spoil them all")
    1 => booth.type("Spoiled bars", "{bar}")
    2 => booth.type("Note", "Desk {rng.below(1000)}")
    3 if first > 1 and rng.chance(0.5) => booth.type("From bar", "{first - 1}")
    3 if last < 32 => booth.type("To bar", "{last + 1}")
    else => booth.click("Bar {bar}")
  }
}

pub fn open_correction(booth: BrowserTab, number: Int) { booth.click("Correct take {number}") }

pub fn press_in_dialog(booth: BrowserTab, bar: Int) {
  booth.click(css("dialog button", text: "{bar}"))
}

pub const lapse_warning =
  "The approved edit uses these bars. If you save this, its approval will lapse."

pub fn dialog_warnings(booth: BrowserTab) -> List<Text> { booth.texts(css("dialog .alert")) }

// Presses these bars in a take's dialog, and saves. Returns the warnings that he had seen.
pub fn correct_by_dialog(booth: BrowserTab, number: Int, pressed: [Int]) -> ignorable List<Text> {
  open_correction(booth, number)
  for bar in pressed { press_in_dialog(booth, bar) }
  warnings = dialog_warnings(booth)
  booth.click("Save")
  warnings
}
