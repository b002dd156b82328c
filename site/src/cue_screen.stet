// One cue: what to record next, its takes, and its edit.
import icons { Icon }
import ../../src/cues { ShownCue }
import ../../src/films
import ../../src/progress
import ./choices { kept_choices }
import ./cue_forms { ChangeCueDialog }
import ./cue_status { CueStatus }
import ./edit_sections { Edits }
import ./layout { Shell }
import ./next_call
import ./take_forms { LogTakeForm }
import ./take_log { TakeLog }
import ./timeline { Timeline }

view CueScreen(film_id: Text, id: Text) at "/films/{film_id}/cues/{id}" in Shell {
  live film = await Server.films.heading(film_id)
  live cue = await Server.cues.one(film_id, id)
  live may_record = @film.allowed.has(:record)
  live may_approve = @film.allowed.has(:approve)
  live choices = kept_choices(id, @cue.edit_status.proposed else [])
  var is_changing = false

  <title>"{@cue.entry.slate} {@cue.entry.title}"</title>
  <main class="flow">
    <header>
      <hgroup>
        <p><a href="/films/{film_id}">{@film.title}</a></p>
        <h1><span class="slate">{@cue.entry.slate}</span> " {@cue.entry.title}"</h1>
        <p class="about">{about(@cue)}</p>
        <p class="margins">{about_margins(@cue)}</p>
      </hgroup>
      if @cue.gaps.is_empty() or @cue.entry.is_cut { <OnwardLink film_id={film_id}/> }
      if @film.allowed.has(:arrange) {
        <button on.click={@is_changing = true}>"Change cue"</button>
      }
    </header>
    <div class="desk">
      <CueStatus cue={@cue} may_approve={@may_approve}/>
      if @may_record {
        <aside><LogTakeForm key={@cue.id} film_id={film_id} cue={@cue}/></aside>
      }
      <div class="records">
        <Timeline
          score={@cue.score}
          takes={@cue.takes}
          pieces={edit_sections.approved_edit(@cue) else @choices.offered}
          call={next_call.of_shown(@cue)}
        />
        <Edits film_id={film_id} cue={@cue} choices={@choices} may_approve={@may_approve}/>
        <TakeLog film_id={film_id} cue={@cue} may_record={@may_record}/>
      </div>
    </div>
    if @is_changing {
      <ChangeCueDialog film_id={film_id} cue={@cue} on.close={@is_changing = false}/>
    }
  </main>
}

// Leads from a finished cue to the one that the orchestra turns to.
view OnwardLink(film_id: Text) {
  live so_far = Server.progress.of_film(film_id)

  if @so_far?.up_next is some(next) {
    <a class="button" href="/films/{film_id}/cues/{next.id}">
      "Next: {next.slate}"<Icon name={icons.arrow_right}/>
    </a>
  }
}

fn about(cue: ShownCue) -> Text {
  length = cue.score.bars.with_noun("bar", "bars")
  match cue.score.join_points.size {
    0 => "{length}, with no place for a join"
    1 => "{length}, with a join permitted before bar {cue.entry.join_points}"
    else => "{length}, with joins permitted before bars {cue.entry.join_points}"
  }
}

fn about_margins(cue: ShownCue) -> Text {
  silences: Text = match cue.score.silences.size {
    0 => "no silences"
    1 => "a silence before bar {cue.entry.silences}"
    else => "silences before bars {cue.entry.silences}"
  }

  run_up = cue.score.run_up.with_noun("bar", "bars")
  ring_out = cue.score.ring_out.with_noun("bar", "bars")
  "A run-up of {run_up}, a ring-out of {ring_out}, and {silences}"
}
