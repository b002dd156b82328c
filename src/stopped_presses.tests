// Every test of when the engineer's press is stopped, because his form has changed under him.
import random
import test_tabs { css }
import server/scenarios { becomes_true, wait }
import ../share/bar_lists
import ../share/music { Stretch, bars }
import ./cues { CueEntry }
import ./helpers/booth {
  call, correct_by_dialog, enter_at_random, form_of, is_told, next_take, notices, press,
}
import ./helpers/changes { Change, change_at_random, make_change }
import ./helpers/sessions { pickup_session, session }
import ./helpers/studio { hired }
import ./helpers/trips { Trip, go, go_and_return }
import ./main { play }

with scenarios, test_tabs

// ## When someone else changes the bars

test "bars that the orchestra wasn't asked for aren't logged by one press" {
  play(() => {
    today = session()
    today.record(1, 32, "12")
    booth = today.eli.open_tab(today.address())
    expect call(booth) == ["Take 2, bars 9–16"]

    // While those bars are being played, the arranger takes out two join points.
    today.rescore(32, "25")
    expect becomes_true(5s, () => call(booth) == ["Take 2, bars 1–24"])
    wait(1m)
    booth.click("Log take 2")
    expect today.shown().takes.size == 1 and booth.has_text(css("body"), "has changed")

    booth.type("From bar", "9")
    booth.type("To bar", "16")
    booth.click("Log take 2")
    expect today.shown().takes[1].played == bars(9, 16)
  })
}

test "the engineer is stopped once if someone changes the bars to play, though not the gap" {
  play(() => {
    today = pickup_session()
    booth = today.eli.open_tab(today.address())
    today.set_margins(3, 1)
    wait(10s)
    booth.click("Log take 2")
    expect today.shown().takes.size == 1 and booth.has_text(css("body"), "has changed")
    booth.click("Log take 2")
    expect today.shown().takes[1].played == bars(6, 17)
  })
}

test "he isn't stopped if the gap changes, and the bars to play don't" {
  play(() => {
    today = pickup_session()
    today.set_margins(2, 1, "17")
    booth = today.eli.open_tab(today.address())
    today.change_cue(was => CueEntry { ..was, join_points: "10, 17", run_up: 3 })
    expect becomes_true(10s, () => booth.is_visible("for bars 10–16"))
    booth.click("Log take 2")
    expect today.shown().takes[1].played == bars(7, 16)
  })
}

test "a form whose mark he has taken off again follows the call, and he's stopped" {
  play(() => {
    today = pickup_session()
    booth = today.eli.open_tab(today.address())
    for _ in 0..2 { booth.click("Bar 10") }
    today.rescore(32, "25")
    wait(2s)
    expect form_of(booth) == ["1", "25", "", ""]
    expect press(today, booth) is none and is_told(booth, "This form had bars 7–17 before.")
  })
}

test "one press logs the take that was called, and is stopped just when the call has changed" {
  set_time_limit(3m)
  play(() => {
    today = session()
    today.record(1, 32, "12")
    booth = hired(today.ada, today.film, "kim", :engineer).open_tab(today.address())
    called = booth.texts(css(".call"))
    if each(false, true) { booth.type("Note", "Steadier") }
    change: Change = each(
      :rescore(40, "9, 17, 33"),
      :rescore(32, "9, 25"),
      :rescore(32, "9, 11, 17"),
      :correct(1, 1, 32, "12, 30"),
      :correct(1, 1, 32, "3, 12"),
      :correct(1, 1, 32, ""),
      :record(1, 8, ""),
    )
    make_change(today, change)
    wait(10s)

    before = today.shown().takes
    is_same_call = booth.texts(css(".call")) == called
    booth.click(css("aside button.primary"))
    logged = today.shown().takes[before.size..].map(recording => recording.played)
    expect logged == if is_same_call { [bars(9, 16)] } else { [] }
  })
}

// ## When he changes them himself

test "his own correction stops his next press if it changes the bars to play" {
  play(() => {
    today = pickup_session()
    booth = today.eli.open_tab(today.address())
    correct_by_dialog(booth, 1, [3])
    wait(2s)
    expect form_of(booth) == ["1", "17", "", ""]
    expect press(today, booth) is none and is_told(booth, "bars 7–17")

    booth.type("From bar", "7")
    booth.type("To bar", "17")
    expect press(today, booth) == bars(7, 17)
    wait(2s)
    expect booth.is_visible("Log take 3") and press(today, booth) == bars(1, 9)
  })
}

test "he's stopped though his own correction was a minute ago" {
  play(() => {
    today = session()
    today.record(1, 24)
    today.record(25, 32, "30")
    booth = today.eli.open_tab(today.address())
    correct_by_dialog(booth, 1, [3])
    wait(1m)
    expect press(today, booth) is none and is_told(booth, "had bars 25–32 before")
    expect press(today, booth) == bars(1, 8) and call(booth) == ["Take 4, bars 25–32"]
  })
}

test "a correction that leaves the bars to play alone doesn't stop him" {
  play(() => {
    today = pickup_session()
    booth = today.eli.open_tab(today.address())
    correct_by_dialog(booth, 1, [30])
    wait(2s)
    if each(false, true) { go_and_return(booth, :reload) }
    expect press(today, booth) == bars(7, 17)
  })
}

// ## When his take's number has been used

test "an engineer who is writing up a take is stopped once if another logs it first" {
  play(() => {
    today = session()
    booth = hired(today.ada, today.film, "kim", :engineer).open_tab(today.address())
    booth.type("Spoiled bars", "7")
    today.record(1, 32, "7")
    expect becomes_true(5s, () => booth.is_visible("Log take 2"))
    booth.click("Log take 2")
    expect today.shown().takes.size == 1 and booth.has_text(css("body"), "has changed")
    expect booth.value("Spoiled bars") == "7"
  })
}

test "if the server says that his number was used, he's stopped again only for other bars" {
  play(() => {
    today = pickup_session()
    booth = today.eli.open_tab(today.address())
    booth.set_network(:late_request(1s))
    booth.click("Log take 2")
    is_same_call = each(true, false)
    today.record(7, 17, if is_same_call { "11" } else { "" })
    wait(5s)
    expect is_told(booth, "The log has moved on")
    expect press(today, booth) == if is_same_call { some(bars(7, 17)) } else { none }
  })
}

// ## After a reload, a link or Back

test "he's stopped though he has reloaded, or was away when the bars changed" {
  set_time_limit(2m)
  play(() => {
    today = pickup_session()
    booth = today.eli.open_tab(today.address())
    go(booth, each(Trip.all), () => today.rescore(32, "25"))
    expect form_of(booth) == ["1", "25", "", ""]
    expect press(today, booth) is none and is_told(booth, "bars 7–17")
    expect press(today, booth) == bars(1, 25)
  })
}

test "he's stopped if the bars change and then change back, but not in a new tab" {
  play(() => {
    today = pickup_session()
    booth = today.eli.open_tab(today.address())
    for join_points in ["25", "9, 17, 25"] {
      today.rescore(32, join_points)
      wait(2s)
    }

    go_and_return(booth, :reload)
    if each(true, false) {
      expect press(today, booth) is none and is_told(booth, "bars 1–25")
    } else {
      expect press(today, today.eli.open_tab(today.address())) == bars(7, 17)
    }
  })
}

test "he's stopped again if a reload takes away the bars that his entries had kept on the form" {
  play(() => {
    today = pickup_session()
    booth = today.eli.open_tab(today.address())
    booth.type("To bar", "12")
    if each(true, false) { today.rescore(32, "25") } else { today.record(7, 17, "11") }
    wait(2s)
    expect press(today, booth) is none and booth.value("To bar") == "12"
    go_and_return(booth, :reload)
    expect press(today, booth) is none and is_told(booth, "bars 7–12")
    expect press(today, booth) is not none
  })
}

test "if the call changes back, so does his quoted mark, and one stop names both calls" {
  play(() => {
    today = pickup_session()
    booth = today.eli.open_tab(today.address())
    booth.click("Bar 10")
    go(booth, :reload, () => today.rescore(32, "25"))
    expect form_of(booth) == ["1", "25", "", ""] and notices(booth).contains("Spoiled bars 10")

    today.rescore(32, "9, 17, 25")
    wait(2s)
    expect form_of(booth) == ["7", "17", "10", ""] and notices(booth).contains("typed this earlier")
    expect press(today, booth) is none
    expect is_told(booth, "This form had bars 7–17 and bars 1–25 before.")
    expect press(today, booth) == bars(7, 17) and today.shown().takes[1].spoiled.keys() == [10]
  })
}

// ## Pressing twice

type Double = click | tap | enter

test "a double press doesn't get past the stop" {
  play(() => {
    today = pickup_session()
    booth = today.eli.open_tab(today.address())
    today.rescore(32, "25")
    wait(2s)
    match each(Double.all) {
      :click => booth.double_click("Log take 2")
      :tap => for _ in 0..2 { booth.tap("Log take 2") }
      :enter => for _ in 0..2 { booth.press_in("Note", "enter") }
    }

    wait(2s)
    expect today.shown().takes.size == 1 and is_told(booth, "bars 7–17")
    booth.press_in("Note", "enter")
    expect today.shown().takes.size == 2
  })
}

// ## Against a plain model

type Step = entry | own_correction | change | trip | change_while_away

test "in any session, a press is stopped just if his form has changed under him since the last" {
  set_time_limit(5m)
  play(() => {
    var rng = random.new(each(0..4))
    today = pickup_session()
    booth = today.eli.open_tab(today.address())
    for _ in 0..12 {
      var earlier_calls = List<Stretch>(), has_other_bars = false, is_renumbered = false
      for _ in 0..rng.below(4) {
        (called, shown) = (next_take(today), form_of(booth))
        step = Step.all[rng.below(5)]
        trip = Trip.all[rng.below(4)]
        match step {
          :entry => enter_at_random(booth, edit rng)
          :own_correction => correct_by_dialog(booth, 1, [rng.between(1, 32)])
          :change => change_at_random(today, edit rng)
          :trip => go_and_return(booth, trip)
          :change_while_away => go(booth, trip, () => change_at_random(today, edit rng))
        }

        wait(2s)
        now = next_take(today)
        if now.bars != called.bars { earlier_calls.push(called.bars) }
        if step is not :entry and form_of(booth)[..2] != shown[..2] { has_other_bars = true }

        // A new number alone only stops him if it came as he watched.
        if now.number != called.number { is_renumbered = true }
        if step is :trip | :change_while_away { is_renumbered = false }
      }

      shown = form_of(booth)
      logged = press(today, booth)
      expect (logged is none) == (has_other_bars or is_renumbered or not earlier_calls.is_empty())
      for earlier in earlier_calls { expect is_told(booth, bar_lists.named(earlier)) }
      if logged is some(played) { expect shown[..2] == ["{played.first}", "{played.last}"] }
      wait(2s)
    }
  })
}
