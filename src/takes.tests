import tasks
import server/scenarios { kill, start }
import ../share/music { Take, bars }
import ./cues
import ./helpers/sessions { Session, called, session }
import ./helpers/studio { hired }
import ./main { play }

const whole_cue = TakeEntry { first: 1, last: 32 }

test "what's left to record follows each take and correction" with scenarios {
  play(() => {
    today = session()
    today.record(1, 20, "3")
    expect today.shown().gaps == [bars(1, 8), bars(17, 32)]
    today.record(17, 32)
    expect today.shown().gaps == [bars(1, 8)]
    today.correct(1, 1, 20, "10")
    expect today.shown().gaps == [bars(9, 16)]
  })
}

test "correcting only a note keeps the take's marks, and the other takes" with scenarios {
  play(() => {
    today = session()
    today.record(1, 32, "32, 1 - 3, 17")
    today.record(9, 16, "12")
    before = today.shown().takes
    was = take_entry.entry_of(before[0])
    change = Edit.of(was, TakeEntry { ..was, note: "Horn split" })
    _ = today.eli.send(Server.takes.correct(today.film, today.cue, 1, change))
    expect before[0].spoiled.keys().sorted() == [1, 2, 3, 17, 32]
    expect today.shown().takes == [Take { ..before[0], note: "Horn split" }, before[1]]
  })
}

test "a take with the most marks and the longest note can still be corrected" with scenarios {
  play(() => {
    today = session()
    today.rescore(999, "")
    marks = List.filled_by(333, i => "{i * 3 + 1}-{i * 3 + 2}").join(" ")
    entry = TakeEntry { first: 1, last: 999, spoiled: marks, note: "𝄞".repeat(300) }
    today.eli.send(Server.takes.log(today.film, today.cue, called(1), entry))
    expect today.shown().takes[0].spoiled.size == 666
    today.correct(1, 1, 999, "999")
    expect today.shown().takes[0].spoiled.keys() == [999]
  })
}

test "an engineer's slips are explained" with scenarios {
  play(() => {
    today = session()
    expect today.record(1, 33) fails e and e.message == "The cue ends at bar 32."
    expect today.record(9, 8) fails e and e.message == "A take can't end before it begins."
    expect today.record(9, 16, each("8", "16-17")) fails e
      and e.message == "This take only played bars 9–16."
    expect today.record(9, 16, "oboe") fails e and e.field == "spoiled"
    expect today.shown().takes.is_empty()
  })
}

test "only an engineer logs or corrects a take, and only one that exists" with scenarios {
  play(() => {
    today = session()
    Session { film, cue, ada, eli, lou } = copy today
    today.record(1, 32)
    change = Edit.of(whole_cue, TakeEntry { ..whole_cue, spoiled: "5" })
    for other in [ada, lou] {
      expect other.send(Server.takes.log(film, cue, called(2), whole_cue)) fails e
        and e.message == "Only an engineer can log or correct a take."
      expect other.send(Server.takes.correct(film, cue, 1, change)) fails e and e.kind is :forbidden
    }

    for number in [Int.min_value(), 0, 2] {
      expect eli.send(Server.takes.correct(film, cue, number, change)) fails e
        and e.kind is :not_found
    }
  })
}

test "a correction from an old screen doesn't undo a newer mark" with scenarios {
  play(() => {
    today = session()
    today.record(1, 32)
    today.correct(1, 1, 32, "5")
    late = Edit.of(whole_cue, TakeEntry { ..whole_cue, note: "Lovely" })
    expect today.eli.send(Server.takes.correct(today.film, today.cue, 1, late)) fails e
      and e.code == "changed_elsewhere"
  })
}

test "a cue isn't deleted, or cut short, from under its takes" with scenarios {
  play(() => {
    today = session()
    today.record(1, 30)
    deleting = Server.cues.delete(today.film, today.cue, calls.Seen.of(today.shown().entry))
    expect today.ada.send(deleting) fails e and e.message.contains("has takes")
    expect today.rescore(29, "9") fails e and e.message == "A take has already played up to bar 30."
    today.rescore(30, "9")
    expect today.shown().gaps.is_empty()
  })
}

test "when three engineers log the same take at once, it's saved once" with scenarios {
  play(() => {
    simulate(only: [], () => {
      today = session()
      engineers =
        ["kim", "max"].map(name => hired(today.ada, today.film, name, :engineer)) + [today.eli]
      logging = Server.takes.log(today.film, today.cue, called(1), whole_cue)
      replies = tasks.map_index(engineers.size, i => engineers[i].post_call(logging))
      expect replies.count(reply => reply.status() == 200) == 1
      expect replies.count(reply => reply.contains("the next take is 2")) == 2
      expect today.shown().takes.size == 1
    })
  })
}

test "two engineers who correct different takes at once both keep their marks" with scenarios {
  play(() => {
    today = session()
    engineers = [hired(today.ada, today.film, "kim", :engineer), today.eli]
    today.record(1, 32)
    today.record(1, 32)
    simulate(only: [], () => {
      _ = tasks.map_index(2, i => {
        change = Edit.of(whole_cue, TakeEntry { ..whole_cue, spoiled: "{i + 5}" })
        engineers[i].send(Server.takes.correct(today.film, today.cue, i + 1, change))
      })
    })

    expect today.shown().takes.map(recording => recording.spoiled.keys()) == [[5], [6]]
  })
}

test "a take is saved once, even if the server crashes or its disk fails" with scenarios {
  play(() => {
    today = session()
    same_call = today.eli.with_header("idempotency-key", "first-take")
    logging = Server.takes.log(today.film, today.cue, called(1), whole_cue)
    _ = simulate(() => same_call.post_call(logging))
    same_call.send(logging)
    kill()
    start([])
    expect today.shown().takes.size == 1
  })
}

test "the longest cue, with the most takes, is still joined and approved" with scenarios {
  set_time_limit(2m)
  play(() => {
    today = session()
    today.rescore(999, "2-999")
    for number in 1..=200 {
      entry = TakeEntry { first: number * 5 - 4, last: min(number * 5, 999) }
      today.eli.send(Server.takes.log(today.film, today.cue, called(number), entry))
    }

    expect today.record(1, 999) fails e and e.message == "A cue can have up to 200 takes."
    today.approve()
    expect today.approval() is :given(pieces, _) and pieces.size == 200
  })
}
