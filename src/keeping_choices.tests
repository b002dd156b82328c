// Leaving the cue's screen and coming back never moves a join or picks a take.
import random
import test_tabs { css }
import server/scenarios { wait }
import ./helpers/changes { change_at_random }
import ./helpers/edit_tables { move_join, offered }
import ./helpers/sessions { two_takes }
import ./helpers/trips { Trip, go, go_and_return }
import ./main { play }

with scenarios, test_tabs

type Sequel = reload | picks | spoiled_take

test "a join stays where she last moved it, though she had moved it elsewhere before a reload" {
  set_time_limit(2m)
  play(() => {
    today = two_takes()
    desk = today.ada.open_tab(today.address())
    move_join(desk, 9)
    go_and_return(desk, :reload)
    move_join(desk, 25)
    match each(Sequel.all) {
      :reload => desk.reload()
      :picks => {
        today.record(23, 32)
        wait(2s)
        for choice in ["Take 3", "Take 2"] { desk.type("Take from bar 25", choice) }
      }
      :spoiled_take => {
        today.record(1, 32)
        wait(2s)
        today.correct(3, 1, 32, "1-32")
      }
    }

    wait(5s)
    expect offered(desk) == ["1–24 Take 1", "25–32 Take 2"] and desk.value("Join 1") == "25"
  })
}

test "she has the take that she last picked, though she had picked another before a reload" {
  play(() => {
    today = two_takes("", "")
    today.record(1, 32)
    desk = today.ada.open_tab(today.address())
    for choice in ["Take 1", "Take 3"] {
      desk.type("Take from bar 1", choice)
      go_and_return(desk, :reload)
      expect offered(desk) == ["1–32 {choice}"]
    }
  })
}

test "Back doesn't make her move again on a new proposal, or replace her version" {
  play(() => {
    today = two_takes("14", "2, 26")
    today.rescore(32, "5, 9, 13, 17, 21, 25, 29")
    desk = today.ada.open_tab(today.address())
    move_join(desk, 5)
    go(desk, :back, () => today.record(1, 32, "2"))
    expect offered(desk) == ["1–12 Take 1", "13–32 Take 3"] and desk.count(css(".alert")) == 0

    today.correct(3, 1, 32, "2, 26")
    wait(5s)
    expect offered(desk) == ["1–4 Take 1", "5–24 Take 2", "25–32 Take 1"]
  })
}

test "Back doesn't make her pick again for other bars" {
  play(() => {
    today = two_takes("28", "28")
    today.record(1, 32, "4")
    desk = today.ada.open_tab(today.address())
    desk.type("Take from bar 1", "Take 1")
    go(desk, :back, () => {
      for number in [1, 2] { today.correct(number, 1, 32, "20, 28") }
    })

    expect offered(desk) == ["1–16 Take 2", "17–32 Take 3"]
  })
}

test "in any session, a tab that comes and goes has the edit and the version of one that stays" {
  set_time_limit(5m)
  play(() => {
    trip = each(Trip.all)
    var rng = random.new(Int(trip))
    today = two_takes()
    for spoiled in ["28", "4"] { today.record(1, 32, spoiled) }
    (staying, roaming) = (today.ada.open_tab(today.address()), today.ada.open_tab(today.address()))
    controls: List<Text> = ["Join 1", "Join 2"] + [1, 9, 17, 25].map(bar => "Take from bar {bar}")
    kept: Text = "picks/{today.cue}"  // This has her version even while it isn't on offer.
    for _ in 0..6 {
      label = rng.choice(controls.filter(control => staying.is_visible(control))) else break
      options = staying.texts(css("select[aria-label='{label}'] option"))
      ending: Text = " {staying.value(label)}"
      others = options.filter(option => not option.ends_with(ending))

      // She tries another option, and then goes back to the one that she had.
      for option in rng.sample(others, 1) + options.filter(other => other.ends_with(ending)) {
        if staying.texts(css("select[aria-label='{label}'] option")).has(option) {
          for desk in [staying, roaming] { desk.type(label, option) }
        }

        go(roaming, trip, () => {
          if rng.chance(0.3) { change_at_random(today, edit rng) }
        })

        expect offered(roaming) == offered(staying)
        expect roaming.texts(css(".proposed")) == staying.texts(css(".proposed"))
        expect roaming.stored(:session, kept) == staying.stored(:session, kept)
      }
    }

    expect staying.stored(:session, kept) is not none
  })
}
