// These tests break each rule in `State.rules` on purpose. The mutations never do, so nothing else
// would notice if a rule were weakened or removed.
import ../share/music { Piece, Take, piece, played, score_of, with_margins }
import ./cue { Cause }

pub fn empty_state() -> State { State {} }

// Ada arranges one film. Eli is its engineer, and Lou listens.
fn sample_state() -> State {
  var sample = State {}
  sample.films.insert("f", film_called("Harbor Lights"))
  sample.crew.insert(("f", "ada"), :arranger)
  sample.crew.insert(("f", "eli"), :engineer)
  sample.crew.insert(("f", "lou"), :listener)
  sample.cues.insert(("f", "c"), Private("f", sample_cue()))
  sample.cues.insert(("f", "unplayed"), Private("f", new_cue()))
  sample
}

fn sample_takes() -> List<Take> {
  [played(1, 16, [12]), Take { ..played(9, 16), logged_at: Moment.epoch() + 5m }]
}

fn new_cue() -> Cue {
  Cue { slate: "1M2", title: "Chase", score: score_of(16, []) }
}

fn sample_cue() -> Cue {
  Cue { slate: "1M1", title: "Main Title", score: score_of(16, [9]), takes: sample_takes() }
}

fn sample_score(run_up: music.Margin, ring_out: music.Margin, silences: [Int] = []) -> Score {
  with_margins(sample_cue().score, run_up, ring_out, silences)
}

fn may_save(user_id: Str, changed: Cue) -> Bool { may_change(user_id, sample_cue(), changed) }

fn may_change(user_id: Str, was: Cue, changed: Cue) -> Bool {
  var before = sample_state()
  before.cues.put(("f", "c"), Private("f", was))
  is_allowed_from(before, user_id, 0, db => db.cues.put(("f", "c"), Private("f", changed)))
}

fn film_called(title: Title) -> Private<Film> { Private("f", Film { title }) }

// Returns whether the rules let `user_id` make this edit to the sample.
fn is_allowed(user_id: Str, role: Int = 0, make_edit: fn(edit State)) -> Bool {
  is_allowed_from(sample_state(), user_id, role, make_edit)
}

fn is_allowed_from(before: State, user_id: Str, role: Int, make_edit: fn(edit State)) -> Bool {
  var after = copy before, tx = saved_state.fake_tx(user_id, Moment.epoch(), role)
  make_edit(edit after)
  saved_state.run_rules(before, after, edit tx)
  tx.broken_rule is none
}

test "only staff can set someone else's name" {
  expect is_allowed("ann", current => current.names.put("ann", "Ann"))
  expect not is_allowed("bo", current => current.names.put("ann", "Ann"))
  expect is_allowed("bo", Role.staff.rank(), current => current.names.put("ann", "Ann"))
}

test "only its arranger changes a film" {
  expect is_allowed("ada", db => db.films.put("f", film_called("Fog")))
  expect not is_allowed(each("eli", "lou", "mal"), db => db.films.put("f", film_called("Fog")))
  expect not is_allowed("eli", db => db.films.remove("f"))
}

test "a film's only arranger is whoever started it" {
  expect is_allowed("mal", db => {
    db.films.put("g", Private("g", Film { title: "Fog" }))
    db.crew.put(("g", "mal"), :arranger)
  })

  expect not is_allowed("mal", db => db.films.put("g", Private("g", Film { title: "Fog" })))
  expect not is_allowed(each("ada", "eli"), db => db.crew.put(("f", "eli"), :arranger))
  expect not is_allowed(each("ada", "eli"), db => db.crew.remove(("f", "ada")))
}

test "nobody joins a crew without an invitation, or is given a part by someone else" {
  expect not is_allowed(each("mal", "ada"), db => db.crew.put(("f", "mal"), :listener))
  expect not is_allowed(each("lou", "ada"), db => db.crew.put(("f", "lou"), :engineer))
}

test "an invitation gives only its own part, and is used up" {
  // The fake transaction has no accounts, so everyone's address is blank.
  var invited = sample_state()
  invited.invitations.put(("f", ""), :listener)
  (part, is_used_up) = (each(Part.listener, :engineer), each(true, false))
  may_join = is_allowed_from(invited, "kim", 0, db => {
    db.crew.put(("f", "kim"), part)
    if is_used_up { db.invitations.remove(("f", "")) }
  })

  expect may_join == (part == :listener and is_used_up)
}

test "only the arranger removes someone else" {
  expect is_allowed(each("ada", "lou"), db => db.crew.remove(("f", "lou")))
  expect not is_allowed(each("eli", "mal"), db => db.crew.remove(("f", "lou")))
}

test "only the arranger invites" {
  key: (Text, Text) = ("f", "mal@example.com")
  expect is_allowed("ada", db => db.invitations.put(key, :engineer))
  expect not is_allowed(each("eli", "mal"), db => db.invitations.put(key, :engineer))
}

test "only the arranger or the invitee ends an invitation" {
  // The fake transaction has no accounts, so everyone's address is blank.
  (user_id, address) = (each("ada", "eli", "mal"), each("", "kim@example.com"))
  var invited = sample_state()
  invited.invitations.put(("f", address), :listener)
  may_end = is_allowed_from(invited, user_id, 0, db => db.invitations.remove(("f", address)))
  expect may_end == (user_id == "ada" or address == "")
}

test "nobody floods an address with invitations" {
  (arranger, count) = (each("ada", "mal"), each(29, 30))
  var before = sample_state()
  for number in 1..=count {
    before.crew.insert(("g{number}", arranger), :arranger)
    before.invitations.insert(("g{number}", "kim@example.com"), :listener)
  }

  inviting = is_allowed_from(before, "ada", 0, db => {
    db.invitations.put(("f", "kim@example.com"), :listener)
  })

  expect inviting == (arranger == "mal" or count == 29)
}

test "only the arranger adds, changes or deletes a cue" {
  user_id = each("ada", "eli", "lou", "mal")
  is_arranger = user_id == "ada"
  expect may_save(user_id, Cue { ..sample_cue(), score: score_of(16, [5, 9]) }) == is_arranger
  for score in [sample_score(1, 0), sample_score(0, 1), sample_score(0, 0, [9])] {
    expect may_save(user_id, Cue { ..sample_cue(), score }) == is_arranger
  }

  expect may_save(user_id, Cue { ..sample_cue(), slate: "1M2" }) == is_arranger
  expect may_save(user_id, Cue { ..sample_cue(), title: "Chase" }) == is_arranger
  expect may_save(user_id, Cue { ..sample_cue(), is_cut: true }) == is_arranger
  expect is_allowed(user_id, db => db.cues.remove(("f", "unplayed"))) == is_arranger
  expect is_allowed(user_id, db => db.cues.put(("f", "d"), Private("f", new_cue()))) == is_arranger
}

test "only an engineer logs or corrects a take" {
  user_id = each("ada", "eli", "lou", "mal")
  var (longer, corrected) = (sample_cue(), sample_cue())
  longer.takes.push(played(1, 8))
  corrected.takes[0].spoiled.add(13)
  expect may_save(user_id, longer) == (user_id == "eli")
  expect may_save(user_id, corrected) == (user_id == "eli")
  expect not is_allowed("ada", db => db.cues.put(("f", "d"), Private("f", longer)))
}

test "a logged take is never erased or renumbered" {
  expect not is_allowed("ada", db => db.cues.remove(("f", "c")))
  expect not may_save("eli", Cue { ..sample_cue(), takes: sample_takes()[..1] })
  expect not may_save("eli", Cue { ..sample_cue(), takes: sample_takes().reversed() })
}

test "a change logs or corrects just one of a cue's takes" {
  var changed = sample_cue()
  changed.takes[each(0, 1)].spoiled.add(13)
  expect may_save("eli", changed)
  expect not may_save("eli", Cue { ..changed, takes: changed.takes + [played(1, 8)] })
  expect not may_save("eli", Cue {
    ..sample_cue(),
    takes: sample_takes() + [played(1, 8), played(1, 8)],
  })

  for edit recording in changed.takes { recording.note = "Too slow" }
  expect not may_save("eli", changed)
}

test "two takes that were logged at the same moment can't change places" {
  twins = Cue { ..sample_cue(), takes: [played(1, 8), played(9, 16)] }
  expect not may_change("eli", twins, Cue { ..twins, takes: twins.takes.reversed() })
}

fn delete_film(edit db: State) {
  db.films.remove("f")
  _ = db.crew.remove_range(:under("f"))
}

fn with_no_cues() -> State {
  var sample = sample_state()
  sample.cues.clear()
  sample
}

test "a cue belongs to a film that exists, whose crew can open it" {
  expect not is_allowed("ada", db => delete_film(edit db))
  expect is_allowed_from(with_no_cues(), "ada", 0, db => delete_film(edit db))
  expect not is_allowed("ada", db => db.cues.put(("f", "c"), Private("g", sample_cue())))
  expect not is_allowed_from(with_no_cues(), "ada", 0, db => {
    delete_film(edit db)
    db.cues.put(("f", "d"), Private("f", new_cue()))
  })

  var stranded = sample_state()
  stranded.cues.put(("g", "d"), Private("g", new_cue()))
  expect crew_rules.cues_stay_in_reach(State {}, sample_state())
  expect not crew_rules.cues_stay_in_reach(State {}, stranded)
}

test "a crew belongs to a film that exists, and can open it" {
  expect not is_allowed("mal", db => db.crew.put(("g", "mal"), :arranger))
  expect not is_allowed("ada", db => db.films.put("f", Private("g", Film { title: "Fog" })))
  expect not is_allowed_from(with_no_cues(), "ada", 0, db => db.films.remove("f"))
  expect not is_allowed_from(with_no_cues(), "ada", 0, db => {
    delete_film(edit db)
    db.invitations.put(("f", "kim@example.com"), :listener)
  })
}

fn approved_cue(pieces: List<Piece> = [piece(1, 1, 8), piece(2, 9, 16)]) -> Cue {
  Cue { ..sample_cue(), approval: :given(pieces, Moment.epoch()) }
}

fn lapsed(was: Cue, cause: Cause = :new_score) -> Cue {
  Cue { ..was, approval: :lapsed(cause, Moment.epoch()) }
}

// The engineer has marked bar 16 of take 2, which the edit uses.
fn spoiled_cue() -> Cue {
  var marked = approved_cue()
  marked.takes[1].spoiled.add(16)
  marked
}

test "only the arranger approves, and only an edit with the fewest joins" {
  user_id = each("ada", "eli", "lou", "mal")
  expect may_save(user_id, approved_cue()) == (user_id == "ada")
  expect may_change(user_id, lapsed(sample_cue()), approved_cue()) == (user_id == "ada")

  takes = sample_takes() + [played(1, 16)]
  expect not may_change(user_id, Cue { ..sample_cue(), takes }, Cue { ..approved_cue(), takes })
}

test "only the arranger ends an approval whose edit is still good" {
  user_id = each("ada", "eli", "lou")
  expect may_change(user_id, approved_cue(), sample_cue()) == (user_id == "ada")
  expect not may_change(user_id, approved_cue(), lapsed(sample_cue()))

  // Other rules refuse those changes too, so this asks the one rule alone.
  expect not cue_rules.good_approval_stands(approved_cue(), sample_cue(), Part.engineer)
}

test "giving or withdrawing an approval changes nothing else about its cue" {
  other_edit = approved_cue([piece(1, 1, 8), piece(1, 9, 16)])
  expect not may_save("ada", Cue { ..approved_cue(), title: "Chase" })
  expect not may_change("ada", other_edit, Cue { ..approved_cue(), slate: "1M9" })
  expect not may_change("ada", approved_cue(), Cue { ..sample_cue(), is_cut: true })
  expect not may_change("eli", approved_cue(), Cue { ..spoiled_cue(), approval: :not_given })
  expect not is_allowed("ada", db => db.cues.put(("f", "d"), Private("f", lapsed(new_cue()))))
  expect may_change("ada", approved_cue(), Cue { ..approved_cue(), title: "Chase" })
}

test "a lapse names a take and a bar that the edit has lost" {
  expect may_change("eli", approved_cue(), lapsed(spoiled_cue(), :spoiled(2, 16)))

  // Bar 12 of take 1 is spoiled too, but the edit doesn't use it.
  wrong: Cause = each(
    :spoiled(1, 12),
    :spoiled(1, 16),
    :spoiled(2, 15),
    :spoiled(3, 16),
    :not_played(2, 16),
    :new_score,
  )
  expect not may_change("eli", approved_cue(), lapsed(spoiled_cue(), wrong))
}

test "a lapse can blame a shorter take, or a new score" {
  var shorter = approved_cue()
  shorter.takes[1].played.last = 15
  expect may_change("eli", approved_cue(), lapsed(shorter, :not_played(2, 16)))
  expect not may_change("eli", approved_cue(), lapsed(shorter, :not_played(2, 8)))
  expect not may_change("eli", approved_cue(), lapsed(shorter, each(:spoiled(2, 16), :new_score)))
  expect may_change("ada", approved_cue(), lapsed(Cue { ..sample_cue(), score: score_of(16, [5]) }))
}

// The approved edit has a run-up of 2 and a ring-out of 1, and take 2 begins at bar 7.
fn cue_with_margins() -> Cue {
  var overlapping = Cue { ..approved_cue(), score: sample_score(2, 1) }
  overlapping.takes[1].played.first = 7
  overlapping
}

test "a lapse can blame a take for its run-up, but only the last bar has to be clean" {
  var (marked, shorter) = (cue_with_margins(), cue_with_margins())
  marked.takes[1].spoiled = Set.of([7, 8])
  shorter.takes[1].played.first = 8
  expect not may_change("eli", cue_with_margins(), each(marked, shorter))
  expect may_change("eli", cue_with_margins(), lapsed(marked, :spoiled(2, 8)))
  expect not may_change("eli", cue_with_margins(), lapsed(marked, each(:spoiled(2, 7), :new_score)))
  expect may_change("eli", cue_with_margins(), lapsed(shorter, :not_played(2, 7)))
  expect not may_change("eli", cue_with_margins(), lapsed(shorter, :not_played(2, 6)))
}

test "no take is blamed for a run-up that has only just been asked for" {
  longer = Cue { ..cue_with_margins(), score: sample_score(3, 1) }
  expect not may_change("ada", cue_with_margins(), longer)
  expect not may_change("ada", cue_with_margins(), lapsed(longer, :not_played(2, 6)))
  expect may_change("ada", cue_with_margins(), lapsed(longer, :new_score))
}

test "only an approval that was given can lapse, and it's dated when it does" {
  expect not may_save(each("ada", "eli"), lapsed(sample_cue()))
  misdated = Cue { ..spoiled_cue(), approval: :lapsed(:spoiled(2, 16), Moment.epoch() + 1m) }
  expect not may_change("eli", approved_cue(), misdated)
}

test "a lapse stays until the arranger approves again" {
  (user_id, was) = (each("ada", "eli"), lapsed(sample_cue(), :spoiled(2, 16)))
  expect not may_change(user_id, was, sample_cue())
  expect not may_change(user_id, was, lapsed(sample_cue(), :new_score))
}

test "an approved edit never has a spoiled bar or a forbidden join" {
  expect not may_change("eli", approved_cue(), spoiled_cue())
  expect may_change("eli", approved_cue(), lapsed(spoiled_cue(), :spoiled(2, 16)))
  expect not may_change("ada", approved_cue(), Cue { ..approved_cue(), score: score_of(16, [5]) })
  expect not may_save("ada", approved_cue([piece(1, 1, 8), piece(1, 9, 16)]))
}
