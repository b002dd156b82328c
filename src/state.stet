// What the server saves, and the rules that it follows. Rows are held in memory, and each change is
// synced to a log on disk before the reply is sent.
import server/members
import server/private_rows { Private }
import server/saved_state
import server/store
import ../share/music { Score }
import ./crew_rules
import ./cue { Cue }
import ./cue_rules
import ./roles { Role }

// A form shows the message that follows each `where`.
pub type UserName = Text
  where not it.is_blank() and it.char_count() <= 100, "Enter a name of up to 100 characters."

pub type Title = Text
  where not it.is_blank() and it.char_count() <= 100, "Enter a title of up to 100 characters."

// What someone does on one film.
pub type Part = arranger | engineer | listener

// `running_order` has the cues' ids as the arranger last ordered them. Newer cues come after those.
// Takes that were logged up to `moved_on_after` no longer keep the orchestra on their cue, as
// up_next.stet decides.
pub data Film { title: Title, running_order: List<Text> = [], moved_on_after: Moment? = none }

// The field once held the time of her last move, and is saved under the name that it had then. Such
// a time still means what it did, since it follows just the takes that she had moved on from.
pub Film is store.Row { moved_on_after as "reordered_at" }

// An unreleased film is confidential, so its rows are private. Their owner is the film's id.
pub type State {
  // By user id. Show these to others, and not email addresses.
  pub names: store.Table<Text, UserName> = store.Table(),
  pub films: store.Table<Text, Private<Film>> = store.Table(),  // by id

  // By film id and user id.
  pub crew: store.Table<(Text, Text), Part, store.InMemory, CrewIndexes> = store.Table(),

  // By film id and email address, in lower case. The address needn't have an account yet.
  pub invitations: store.Table<(Text, Text), Part, store.InMemory, CrewIndexes> = store.Table(),

  // By film id and cue id. Other modules change one through the methods below.
  pub readonly cues: store.Table<(Text, Text), Private<Cue>> = store.Table(),
}

pub State is store.Tables

pub data CrewIndexes { person: store.Index<Text> }

pub CrewIndexes is store.Indexes<(Text, Text), Part> {
  fn add_keys(edit self, key: (Text, Text), _part: Part) { @person.add(key.1) }
}

// Returns none for someone who isn't on the film's crew.
pub fn State.part_of(self, film_id: Str, user_id: Str) -> Part? {
  // The rules and the code both call this, so only this claim would notice a mistake in it.
  claim result == @crew.row((film_id, user_id))

  @crew.get((film_id, user_id))
}

// How many unanswered invitations one arranger may have to one address. That's enough for a season
// of episodes.
pub const max_open_invitations = 30

pub fn State.count_invitations(self, arranger_id: Str, address: Str) -> Int {
  @invitations
    .all_with_key(it => it.person, address)
    .keys()
    .count(key => @part_of(key.0, arranger_id) == :arranger)
}

// The cue that's saved under these ids, for claims about what a route saves or sends.
pub spec fn State.saved_cue(self, film_id: Str, id: Str) -> Cue? {
  (try @cues.row((film_id, id))).read(private_rows.read_as(film_id))
}

// The film exists, and its crew can read its rows. `invariants` keeps that true of any film that
// has a crew.
pub spec fn State.can_open(self, film_id: Str) -> Bool {
  @films.row(film_id)?.owner == film_id and every id: Text {
    if @cues.row((film_id, id)) is some(row) { row.owner == film_id }
  }
}

// Nothing has changed but this one cue.
pub spec fn State.differs_only_in_cue(self, earlier: State, film_id: Str, id: Str) -> Bool {
  identical(self, State { ..earlier, cues: @cues })
    and @cues.differs_only_at(earlier.cues, (film_id, id))
}

pub fn State.add_cue(edit self, film_id: Str, id: Str, take added: Cue) {
  proved require added.takes.is_empty() and added.approval is :not_given

  @cues.insert((film_id, id), Private(film_id, added))
}

// Every change to a score or a take comes through here, so none has to remember that an approval
// can lapse. None can give or withdraw one either.
pub fn State.save_cue(
  edit self,
  film_id: Str,
  id: Str,
  take changed: Cue,
  earlier_score: Score,
  now: Moment,
) {
  proved require @saved_cue(film_id, id) is some(was)
    and was.approval == changed.approval
    and identical(was.score, earlier_score)

  changed.review_approval(earlier_score, now)
  @cues.put((film_id, id), Private(film_id, changed))
}

// This is the only way to give or withdraw an approval, and main.stet says who may call it.
pub fn State.save_decision(edit self, film_id: Str, id: Str, take decided: Cue) {
  @cues.put((film_id, id), Private(film_id, decided))
}

pub fn State.remove_cue(edit self, film_id: Str, id: Str) { @cues.remove((film_id, id)) }

// An account keeps the capitals that it joined with, but an invitation's address has none.
pub fn address_of(accounts: members.Members, user_id: Str) -> Text {
  accounts.get(user_id).map(account => account.name.lower_ascii()) else ""
}

pub const database = saved_state.Database<State>.new()

// Users sign in with an email address that they've shown is theirs. Their session is in a cookie.
pub const store_options: saved_state.Options = saved_state.Options {
  members: members.Options {
    token_transport: :cookie,
    names: :confirmed_emails,
    // So that an admin who leaves can be removed by another. Any admin can then demote or disable
    // the rest.
    top_role: Role.admin.rank(),
  },
}

pub State is saved_state.Stored {
  keeps_members = true
  keeps_jobs = true
  staff_role = Role.staff.rank()  // The lowest rank for an export that takes `Staff`.

  // This runs after every change, whichever mutation, job or sign-up made it. If a rule is broken,
  // nothing is saved. state.tests breaks each of them on purpose.
  fn rules(before: State, after: State, edit tx: saved_state.Tx) {
    // A new table won't compile until it's listed here, as a reminder to give it a rule.
    State { names, films: _, crew: _, invitations: _, cues: _ } = after

    only_own_name = names.all_changes(before.names, (member_id, _, _) => member_id == tx.user_id)
    tx.guard_rule(
      "only staff can set someone else's name",
      only_own_name or tx.role >= Role.staff.rank(),
    )

    kept_films = tx.keeps_rule(
      "only its arranger changes a film",
      crew_rules.only_arranger_changes_film(before, after, tx.user_id),
    )
    proved require kept_films

    kept_arranger = tx.keeps_rule(
      "a film's only arranger is whoever started it",
      crew_rules.starter_stays_arranger(before, after, tx.user_id),
    )
    proved require kept_arranger

    kept_newcomers = tx.keeps_rule(
      "people join a crew by accepting an invitation",
      crew_rules.newcomers_were_invited(before, after, tx),
    )
    proved require kept_newcomers

    kept_removals = tx.keeps_rule(
      "only the arranger removes someone else",
      crew_rules.only_arranger_removes_others(before, after, tx.user_id),
    )
    proved require kept_removals

    kept_invitations = tx.keeps_rule(
      "only the arranger invites",
      crew_rules.only_arranger_invites(before, after, tx.user_id),
    )
    proved require kept_invitations

    kept_open = tx.keeps_rule(
      "only the arranger or the invitee ends an invitation",
      crew_rules.invitations_stay_open(before, after, tx),
    )
    proved require kept_open

    kept_few = tx.keeps_rule(
      "nobody floods an address with invitations",
      crew_rules.invitations_are_few(before, after, tx.user_id),
    )
    proved require kept_few

    kept_scores = tx.keeps_rule(
      "only the arranger adds, changes or deletes a cue",
      all_cue_changes(before, after, tx.user_id, cue_rules.only_arranger_writes),
    )
    proved require kept_scores

    kept_takes = tx.keeps_rule(
      "only an engineer logs or corrects a take",
      all_cue_changes(before, after, tx.user_id, cue_rules.only_engineer_records),
    )
    proved require kept_takes

    kept_log = tx.keeps_rule(
      "a logged take is never erased or renumbered",
      all_cue_changes(before, after, tx.user_id, (was, now, _) => cue_rules.keeps_log(was, now)),
    )
    proved require kept_log

    kept_other_takes = tx.keeps_rule(
      "a change logs or corrects just one of a cue's takes",
      all_cue_changes(
        before,
        after,
        tx.user_id,
        (was, now, _) => cue_rules.touches_one_take(was, now),
      ),
    )
    proved require kept_other_takes

    kept_approvals = tx.keeps_rule(
      "only the arranger approves, and only an edit with the fewest joins",
      all_cue_changes(before, after, tx.user_id, cue_rules.only_arranger_approves),
    )
    proved require kept_approvals

    kept_standing = tx.keeps_rule(
      "only the arranger ends an approval whose edit is still good",
      all_cue_changes(before, after, tx.user_id, cue_rules.good_approval_stands),
    )
    proved require kept_standing

    kept_decisions = tx.keeps_rule(
      "giving or withdrawing an approval changes nothing else about its cue",
      all_cue_changes(before, after, tx.user_id, cue_rules.decision_stands_alone),
    )
    proved require kept_decisions

    kept_causes = tx.keeps_rule(
      "an approval lapses only when its edit stops being good, and says when and why",
      all_cue_changes(
        before,
        after,
        tx.user_id,
        (was, now, _) => cue_rules.lapse_is_true(was, now, tx.now),
      ),
    )
    proved require kept_causes

    kept_lapses = tx.keeps_rule(
      "a lapse stays until the arranger approves again",
      all_cue_changes(
        before,
        after,
        tx.user_id,
        (was, now, _) => cue_rules.lapse_is_kept(was, now),
      ),
    )
    proved require kept_lapses
  }

  // A new release also tests this on the rows that it starts with.
  fn invariants(before: State, after: State, edit checks: saved_state.Checks) {
    kept_edits = checks.keeps_rule(
      "an approved edit covers its cue with clean takes, joined where and as that's permitted",
      after.cues.all_changes(before.cues, (_, _, now) => cue_rules.approval_holds(opened(now))),
    )
    proved require kept_edits

    kept_cues_in_reach = checks.keeps_rule(
      "a cue belongs to a film that exists, whose crew can open it",
      crew_rules.cues_stay_in_reach(before, after),
    )
    proved require kept_cues_in_reach

    kept_crews = checks.keeps_rule(
      "a crew belongs to a film that exists, and can open it",
      crew_rules.crews_have_their_film(before, after),
    )
    proved require kept_crews
  }
}

// Tests each cue that has changed, in the way that cue_rules.stet describes.
fn all_cue_changes(
  before: State,
  after: State,
  user_id: Str,
  passes: fn(Cue?, Cue?, Part?) -> Bool,
) -> Bool {
  after.cues.all_changes(before.cues, ((film_id, _), was, now) => {
    passes(opened(was), opened(now), before.part_of(film_id, user_id))
  })
}

fn opened(row: Private<Cue>?) -> Cue? {
  stored = try row
  stored.read(private_rows.read_as(stored.owner))
}
