import test_tabs { css }
import server/scenarios
import ./films
import ./helpers/sessions { session }
import ./helpers/studio { Studio, add_cue, studio }
import ./main { play }

test "a cue's join points are tidied, and bad ones are explained" with scenarios {
  play(() => {
    Studio { film, ada, .. } = studio()
    entry = CueEntry { slate: "1M1", title: "Main Title", bars: 16, join_points: "16 1 5-7" }
    id = ada.send(Server.cues.add(film, entry))
    expect ada.send(Server.cues.one(film, id)).entry.join_points == "5–7, 16"

    too_late = CueEntry { ..entry, slate: "1M2", join_points: "17" }
    expect ada.send(Server.cues.add(film, too_late)) fails e
      and e.message == "The cue ends at bar 16."
    in_words = CueEntry { ..too_late, join_points: "letter B" }
    expect ada.send(Server.cues.add(film, in_words)) fails e and e.field == "join_points"
  })
}

test "a silence has to be a join point, and stay one" with scenarios {
  play(() => {
    today = session()
    today.set_margins(8, 0, "17 9")
    saved = today.shown().entry
    expect (saved.run_up, saved.ring_out, saved.silences) == (8, 0, "9, 17")

    expect today.set_margins(2, 1, each("12", "1", "9-10", "33", "letter B")) fails e
      and e.field == "silences"
    expect today.rescore(32, "9, 25") fails e
      and e.field == "silences"
      and e.message == "A silence has to be at a join point, and bar 17 isn't one."
    expect today.shown().entry == saved
  })
}

test "only the arranger sets a run-up, a ring-out or silences" with scenarios {
  play(() => {
    today = session()
    was = today.shown().entry
    wanted = each(
      CueEntry { ..was, run_up: 2 },
      CueEntry { ..was, ring_out: 1 },
      CueEntry { ..was, silences: "9" },
    )
    for other in [copy today.eli, copy today.lou] {
      expect other.send(Server.cues.change(today.film, today.cue, Edit.of(was, wanted))) fails e
        and e.kind is :forbidden
    }

    expect today.shown().entry == was
  })
}

test "two cues of a film can't share a slate, but two films can" with scenarios {
  play(() => {
    Studio { film, ada, .. } = studio()
    _ = add_cue(ada, film, "1M1")
    expect add_cue(ada, film, each("1M1", "1m1", " 1M1 ")) fails e
      and e.message == "That's already the slate of Main Title."
    _ = add_cue(ada, ada.send(Server.films.start("Fog")), "1M1")
  })
}

test "only the arranger adds, changes or deletes a cue" with scenarios {
  play(() => {
    Studio { film, ada, eli, lou } = studio()
    id = add_cue(ada, film)
    entry = ada.send(Server.cues.one(film, id)).entry
    longer = Edit.of(entry, CueEntry { ..entry, bars: 40 })
    for other in [eli, lou] {
      expect add_cue(other, film, "1M2") fails e
        and e.message == "Only the arranger can change the cues."
      expect other.send(Server.cues.change(film, id, longer)) fails e and e.kind is :forbidden
      expect other.send(Server.cues.delete(film, id, Seen.of(entry))) fails e
        and e.kind is :forbidden
    }

    expect ada.send(Server.cues.change(film, id, longer)).bars == 40
    expect ada.send(Server.cues.delete(film, id, Seen.of(entry))) fails e
      and e.code == "changed_elsewhere"
  })
}

test "a cue can't be reached through another film" with scenarios {
  play(() => {
    Studio { film, ada, eli, .. } = studio()
    (id, own_film) = (add_cue(ada, film), eli.send(Server.films.start("Fog")))
    expect eli.send(Server.cues.one(own_film, id)) fails e and e.kind is :not_found
  })
}

// ## Through the page

test "the arranger lists a cue, picks its join points, changes it and deletes it"
    with scenarios, test_tabs {
  play(() => {
    Studio { film, ada, .. } = studio()
    tab = ada.open_tab("/films/{film}")
    expect not tab.is_visible("Invite an engineer")
    tab.click("Add a cue")
    tab.type("Slate", "2M4")
    tab.type("Title", "The Storm")
    tab.type("Length in bars", "25")
    tab.click("Every 8 bars")
    tab.click("Bar 17")
    tab.click("Bar 12")
    expect tab.texts(css("[aria-pressed=true]")) == ["9", "12", "25"]
    tab.click("Add")
    tab.click("2M4 The Storm")
    expect tab.is_visible("25 bars, with joins permitted before bars 9, 12, 25")

    tab.click("Change cue")
    tab.type("Length in bars", "24")
    tab.click("Save")
    expect tab.is_visible("The cue ends at bar 24.")
    tab.type("Joins may fall just before bars", "")
    tab.click("Save")
    expect tab.is_visible("24 bars, with no place for a join")

    tab.click("Change cue")
    tab.click("Delete cue")
    tab.click("Delete")
    expect tab.address() == "/films/{film}" and tab.has_text(css(".empty"), "List the first cue")
  })
}

test "a new cue starts with a run-up of 2 and a ring-out of 1, which the whole crew sees"
    with scenarios, test_tabs {
  play(() => {
    Studio { film, ada, lou, .. } = studio()
    desk = ada.open_tab("/films/{film}")
    for (slate, silences) in [("1M1", "17, 9"), ("1M2", "")] {
      desk.click("Add a cue")
      expect (desk.value("Run-up in bars"), desk.value("Ring-out in bars")) == ("2", "1")
      desk.type("Slate", slate)
      desk.type("Title", "Chase")
      desk.type("Length in bars", "32")
      desk.click("Every 8 bars")
      desk.type("Silences just before bars", silences)
      if slate == "1M1" { desk.type("Run-up in bars", "8") }
      desk.click("Add")
    }

    room = lou.open_tab("/films/{film}")
    room.click("1M1 Chase")
    expect room.is_visible(
      "A run-up of 8 bars, a ring-out of 1 bar, and silences before bars 9, 17"
    )
    room.back()
    room.click("1M2 Chase")
    expect room.is_visible("A run-up of 2 bars, a ring-out of 1 bar, and no silences")
  })
}

test "a bad run-up, ring-out or silence is refused at its field, and nothing is saved"
    with scenarios, test_tabs {
  set_time_limit(2m)
  play(() => {
    today = session()
    today.set_margins(2, 1, "17")
    saved = today.shown().entry
    desk = today.ada.open_tab(today.address())
    expect desk.is_visible("A run-up of 2 bars, a ring-out of 1 bar, and a silence before bar 17")

    (silences, range) = ("Silences just before bars", "Enter a number from 0 to 8.")
    mistake: (Str, Str, Str, Str) = each(
      ("Run-up in bars", "9", "Run-up in bars", range),
      ("Ring-out in bars", "-1", "Ring-out in bars", range),
      (silences, "12", silences, "bar 12 isn't one"),
      ("Joins may fall just before bars", "9, 25", silences, "bar 17 isn't one"),
    )
    (typed_in, text, refused_at, reason) = mistake
    desk.click("Change cue")
    desk.type(typed_in, text)
    desk.click("Save")
    expect desk.count(css(".field-error")) == 1 and desk.has_text(css(".field-error"), reason)
    expect desk.attribute(refused_at, "aria-invalid") == "true"
    expect today.shown().entry == saved
  })
}

test "only the arranger is offered the buttons for cues" with scenarios, test_tabs {
  play(() => {
    Studio { film, ada, eli, .. } = studio()
    _ = add_cue(ada, film)
    tab = eli.open_tab("/films/{film}")
    expect not tab.is_visible("Add a cue")
    tab.click("1M1 Main Title")
    expect not tab.is_visible("Change cue")
  })
}

test "a film holds 300 cues, and says so when it's full" with scenarios {
  set_time_limit(2m)
  play(() => {
    Studio { film, ada, .. } = studio()
    for number in 1..=300 { _ = add_cue(ada, film, "M{number}") }
    expect add_cue(ada, film, "M301") fails e and e.message == "A film can have up to 300 cues."
  })
}
