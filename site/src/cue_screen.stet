// One cue: what to record next, its takes, and its edit.
import calls
import icons { Icon }
import storage
import ../../share/music { Piece }
import ../../src/approvals
import ../../src/cues { ShownCue }
import ../../src/films
import ../../src/progress
import ./cue_forms { ChangeCueDialog }
import ./cue_status { CueStatus }
import ./edit_sections { ApprovedEdit, ProposedEdit }
import ./edit_table { Move }
import ./layout { Shell }
import ./next_call
import ./swaps { Swaps }
import ./take_forms { LogTakeForm }
import ./take_log { TakeLog }
import ./timeline { Timeline }

view CueScreen(film_id: Text, id: Text) at "/films/{film_id}/cues/{id}" in Shell {
  live film = await Server.films.heading(film_id)
  live cue = await Server.cues.one(film_id, id)
  live may_record = @film.allowed.has(:record)
  live may_approve = @film.allowed.has(:approve)
  var is_changing = false

  <title>"{@cue.entry.slate} {@cue.entry.title}"</title>
  <main class="flow">
    <header>
      <hgroup>
        <p><a href="/films/{film_id}">{@film.title}</a></p>
        <h1><span class="slate">{@cue.entry.slate}</span> " {@cue.entry.title}"</h1>
        <p class="about">{about(@cue)}</p>
        <p class="margins">{about_margins(@cue)}</p>
      </hgroup>
      if @cue.gaps.is_empty() or @cue.entry.is_cut { <OnwardLink film_id={film_id}/> }
      if @film.allowed.has(:arrange) {
        <button on.click={@is_changing = true}>"Change cue"</button>
      }
    </header>
    <div class="desk">
      <CueStatus cue={@cue} may_approve={@may_approve}/>
      if @may_record {
        <aside><LogTakeForm key={@cue.id} film_id={film_id} cue={@cue}/></aside>
      }
      <div class="records">
        <TimelineAndEdits film_id={film_id} cue={@cue} may_approve={@may_approve}/>
        <TakeLog film_id={film_id} cue={@cue} may_record={@may_record}/>
      </div>
    </div>
    if @is_changing {
      <ChangeCueDialog film_id={film_id} cue={@cue} on.close={@is_changing = false}/>
    }
  </main>
}

// Leads from a finished cue to the one that the orchestra turns to.
view OnwardLink(film_id: Text) {
  live so_far = Server.progress.of_film(film_id)

  if @so_far?.up_next is some(next) {
    <a class="button" href="/films/{film_id}/cues/{next.id}">
      "Next: {next.slate}"<Icon name={icons.arrow_right}/>
    </a>
  }
}

// The timeline draws the approved edit, or else the one that's on offer.
view TimelineAndEdits(film_id: Text, cue: ShownCue, may_approve: Bool) {
  live picks = storage.slot("picks/{cue.id}", Swaps {}, area: :session)
  live proposed = cue.choice.proposed else []
  live offered = @picks.value.offered(@proposed)
  live approved = if cue.choice.approval is :given(pieces, _) { some(pieces) } else { none }
  live is_better = @approved.map(pieces => @offered.size < pieces.size) else true

  // This is here, and not beside the buttons, so that it remembers an edit that has gone.
  live decision = calls.deciding_on(cue.choice)

  fn pick(piece: Piece) {
    proposal = @proposed
    @picks.change(it => it.pick(proposal, piece))
  }

  fn move_join(move: Move) {
    proposal = @proposed
    @picks.change(it => it.move_join(proposal, move.join, move.bar))
  }

  <Timeline
    score={cue.score}
    takes={cue.takes}
    pieces={@approved else @offered}
    call={next_call.of_shown(cue)}
  />
  if @approved is some(pieces) {
    <ApprovedEdit
      cue={cue}
      pieces={pieces}
      may_approve={may_approve}
      on.withdraw={await Server.approvals.withdraw(film_id, cue.id, @decision.seen)}
    />
  }
  if not @offered.is_empty() and @is_better {
    <ProposedEdit
      cue={cue}
      pieces={@offered}
      is_her_version={@picks.value.has_version_for(@proposed)}
      hides_bad_version={@picks.value.hides_bad_version(cue.score, cue.takes, @proposed)}
      may_approve={may_approve}
      on.pick={pick(value)}
      on.move={move_join(value)}
      on.reset={@picks.set(Swaps {})}
      on.drop_version={@picks.change(it => it.version.clear())}
      on.approve={await Server.approvals.approve(film_id, cue.id, @decision.seen, @offered)}
    />
  }
}

fn about(cue: ShownCue) -> Text {
  length = cue.score.bars.with_noun("bar", "bars")
  match cue.score.join_points.size {
    0 => "{length}, with no place for a join"
    1 => "{length}, with a join permitted before bar {cue.entry.join_points}"
    else => "{length}, with joins permitted before bars {cue.entry.join_points}"
  }
}

fn about_margins(cue: ShownCue) -> Text {
  silences: Text = match cue.score.silences.size {
    0 => "no silences"
    1 => "a silence before bar {cue.entry.silences}"
    else => "silences before bars {cue.entry.silences}"
  }

  run_up = cue.score.run_up.with_noun("bar", "bars")
  ring_out = cue.score.ring_out.with_noun("bar", "bars")
  "A run-up of {run_up}, a ring-out of {ring_out}, and {silences}"
}
