// Reads and works the engineer's forms, in his tab on a cue's screen.
import random { Rng }
import test_tabs { BrowserTab, css }
import ../../share/music { bars }
import ../../share/take_entry { NextTake }
import ./sessions { Session }

pub const labels: List<Text> = ["From bar", "To bar", "Spoiled bars", "Note"]

pub fn form_of(booth: BrowserTab) -> List<Text> { labels.map(label => booth.value(label)) }

// Stet's notices, whether they're beside the form or at the foot of the window.
pub fn notices(booth: BrowserTab) -> Text { booth.texts(css("aside .draft, #notices")).join(" ") }

// The plain model of what his form should start from.
pub fn next_take(today: Session) -> NextTake {
  cue = today.shown()
  NextTake { number: cue.takes.size + 1, bars: cue.to_play.first() else bars(1, 32) }
}

// Uses any one of the form's controls, and leaves it with a take that could be logged.
pub fn enter_at_random(booth: BrowserTab, edit rng: Rng) {
  first = booth.value("From bar").to_int() else panic("it has a number")
  last = booth.value("To bar").to_int() else panic("it has a number")
  bar = rng.between(first, last)
  match rng.below(6) {
    0 => booth.click("Spoil them all")
    1 => booth.type("Spoiled bars", "{bar}")
    2 => booth.type("Note", "Desk {rng.below(1000)}")
    3 if first > 1 and rng.chance(0.5) => booth.type("From bar", "{first - 1}")
    3 if last < 32 => booth.type("To bar", "{last + 1}")
    else => booth.click("Bar {bar}")
  }
}
