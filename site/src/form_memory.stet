// What the engineer's tab remembers of his form for logging, through a reload too. That decides
// which bars the form starts with, and when his press is stopped. Three things have bars:
// - The call is the take that the orchestra is asked for now.
// - The form's start is the call that it was filled in from. It follows the call until he enters
//   something, and then stays, so that the form doesn't change under his hands.
// - Its fields have the start's bars, unless he has typed others.
//
// If the call's bars or the fields' are replaced, the orchestra may have played either. So his next
// press is stopped, as it is if someone else has used his take's number. `reasons_to_stop` says so.
import calls { CallError }
import json { Json }
import locale
import storage
import ../../share/bar_lists
import ../../share/music { Stretch }
import ../../share/take_entry { NextTake }

// His form at one moment.
data Glance { call_bars: Stretch, start: NextTake, field_bars: Stretch }

// `untold` has the bars that have been replaced since he was last stopped.
data BarsSeen { latest: Glance? = none, untold: List<Stretch> = [] }

// The call that his entries are for.
data LastEntry { call: NextTake }

// Tabs keep these under the names that earlier releases gave them.
Glance is Json {
  call_bars as "to_play"
  field_bars as "bars"
}

LastEntry is Json {
  call as "called"
  removed = ["start"]
}

BarsSeen is Json

fn BarsSeen.see(edit self, now: Glance) {
  claim @latest == now
  claim every bars: Stretch {
    @untold.has(bars)
      == ((old @untold).has(bars) or (old @latest is some(was) and replaced(was, now).has(bars)))
  }

  if @latest is some(was) {
    for bars in replaced(was, now) {
      if not @untold.has(bars) { @untold.push(bars) }
    }
  }

  @latest = now
}

// While the form has the same start, only he can have changed its fields.
fn replaced(was: Glance, now: Glance) -> List<Stretch> {
  var gone = List<Stretch>()
  if was.call_bars != now.call_bars { gone.push(was.call_bars) }
  if was.start != now.start and was.field_bars != now.start.bars { gone.push(was.field_bars) }
  gone
}

// His press is stopped just if there are any.
fn reasons_to_stop(untold: [Stretch], expected_number: Int?, call: NextTake) -> List<Text> {
  var reasons = List<Text>()
  if not untold.is_empty() {
    reasons.push("This form had {locale.list(untold.map(bar_lists.named))} before.")
  }

  if expected_number is some(expected) and expected != call.number {
    reasons.push("Take {expected} is in the log already, so check that it isn't yours.")
  }

  reasons
}

const double_press_ms = 500.0

pub helper form_memory(cue_id: Text, call: NextTake, has_entries: Bool) {
  live seen = storage.slot("bars/{cue_id}", BarsSeen {}, area: :session)
  live last_entry = storage.slot<LastEntry?>("entry/{cue_id}", none, area: :session)

  // The form opens as he left it in this tab, unless the call has changed since his last entry.
  pub var is_resumed = @last_entry.value?.call == call
  var held_start = if @is_resumed { @seen.value.latest?.start } else { none }
  pub live start = @held_start else call

  var field_bars: Stretch? = none  // It's none while the fields make no sense.

  live glance = Glance {
    call_bars: call.bars,
    start: @start,
    field_bars: @field_bars else @start.bars,
  }

  var expected_number: Int? = call.number

  // When his latest press was made, and his latest stopped one, by their events' time stamps.
  var pressed_at = 0.0
  var stopped_at: F64? = none

  pub fn note_fields(bars: Stretch?) { @field_bars = bars }

  pub fn note_entry() {
    @held_start = @start
    @last_entry.set(LastEntry { call })
  }

  fn release_start() {
    @held_start = none
    @last_entry.set(none)
  }

  // A draft can also arrive without his entering anything, as a closed tab's does.
  task note_draft {
    run while has_entries

    note_entry()
  }

  task follow_call {
    restart on call

    if not has_entries and @last_entry.value?.call != call { release_start() }
  }

  task follow_form {
    restart on @glance, @seen.value, @expected_number

    now = copy @glance
    if @seen.value.latest != now { @seen.change(it => it.see(now)) }
    if @expected_number is none { @expected_number = call.number }
  }

  // Drops the second half of a double click, tap or Enter whose first was stopped. Stet only drops
  // those after a press that reached a mutation.
  pub fn drop_if_double(press: PointerEvent) {
    may_be_second_half = press.click_count != 1 or press.touch
    if may_be_second_half
        and @stopped_at is some(first_half)
        and press.time_stamp - first_half < double_press_ms {
      return press.prevent_default()
    }

    @pressed_at = press.time_stamp
  }

  // Fails once for all that has changed since his last press.
  pub fn check_press() {
    untold = @seen.change(it => replace(edit it.untold, []))
    reasons = reasons_to_stop(untold, @expected_number, call)
    @expected_number = call.number
    if reasons.is_empty() { return }

    @stopped_at = @pressed_at
    fail calls.invalid(
      "That wasn't logged, because the call has changed. {reasons.join(" ")} Check which bars were played, and press again."
    )
  }

  // If the server has told him that his number was used, he needn't hear that again.
  pub fn note_refusal(error: CallError) {
    if error.code == take_entry.number_was_used { @expected_number = none }
  }

  // His own take changes the call, and that stops nothing.
  pub fn note_logged(number: Int) {
    @seen.set(BarsSeen {})
    @expected_number = number + 1
    release_start()
  }
}
