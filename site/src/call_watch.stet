// If the bars that the engineer's form starts with change, the orchestra may have played either. So
// his tab remembers them, through a reload too, and his next press is stopped.
import calls
import json { Json }
import locale
import storage
import ../../share/bar_lists
import ../../share/music { Stretch }
import ../../share/take_entry { NextTake }

// His form at one moment. `start` lags behind `to_play` while he's entering a take, and `bars` are
// those in its fields.
pub data Glance { to_play: Stretch, start: NextTake, bars: Stretch }

// `untold` has the bars that have been replaced since he was last stopped.
data BarsSeen { latest: Glance? = none, untold: List<Stretch> = [] }

BarsSeen is Json

fn BarsSeen.see(edit self, now: Glance) {
  claim @latest == now
  claim every bars: Stretch {
    @untold.has(bars)
      == ((old @untold).has(bars) or (old @latest is some(was) and replaced(was, now).has(bars)))
  }

  if @latest is some(was) {
    for bars in replaced(was, now) {
      if not @untold.has(bars) { @untold.push(bars) }
    }
  }

  @latest = now
}

// While the form has the same start, only he can have changed its fields.
fn replaced(was: Glance, now: Glance) -> List<Stretch> {
  var gone = List<Stretch>()
  if was.to_play != now.to_play { gone.push(was.to_play) }
  if was.start != now.start and was.bars != now.start.bars { gone.push(was.bars) }
  gone
}

// `number` is the next take's.
pub helper watch_call(cue_id: Text, number: Int, now: Glance) {
  live seen = storage.slot("bars/{cue_id}", BarsSeen {}, area: :session)
  var expected_number: Int? = number

  task follow_form {
    restart on now, @seen.value, @expected_number

    glance = copy now
    if @seen.value.latest != glance { @seen.change(it => it.see(glance)) }
    if @expected_number is none { @expected_number = number }
  }

  // Fails once for all that has changed since his last press.
  pub fn check_press() {
    untold = @seen.change(it => replace(edit it.untold, []))
    var reasons = List<Text>()
    if not untold.is_empty() {
      reasons.push("This form had {locale.list(untold.map(bar_lists.named))} before.")
    }

    if @expected_number is some(expected) and expected != number {
      reasons.push("Take {expected} is in the log already, so check that it isn't yours.")
    }

    @expected_number = number
    if reasons.is_empty() { return }
    let_him_read()
    fail calls.invalid(
      "That wasn't logged, because the call has changed. {reasons.join(" ")} Check which bars were played, and press again."
    )
  }

  // His own take changes the call, and that stops nothing.
  pub fn note_logged(logged: Int) {
    @seen.set(BarsSeen {})
    @expected_number = logged + 1
  }

  // The server has told him that his number was used, so he needn't hear that again.
  pub fn accept_number() { @expected_number = none }

  action let_him_read() {
    restart if running

    await sleep(500ms)
  }

  // Whether this is the second half of a double click, tap or Enter whose first was stopped. Stet
  // only drops those after a press that reached a mutation.
  pub fn is_double(press: PointerEvent) -> Bool {
    let_him_read.running and (press.click_count != 1 or press.touch)
  }
}
