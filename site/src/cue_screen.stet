// One cue: what to record next, its takes, and its edit.
import ../../src/cues { ShownCue }
import ./cue_forms { ChangeCueDialog }
import ./layout { Shell }
import ./next_card { NextCard }
import ./take_forms { LogTakeForm }
import ./take_log { TakeLog }
import ./timeline { Timeline }
import ../../src/films

view CueScreen(film_id: Text, id: Text) at "/films/{film_id}/cues/{id}" in Shell {
  live film = await Server.films.heading(film_id)
  live cue = await Server.cues.one(film_id, id)
  live may_record = @film.allowed.has(:record)
  var is_changing = false

  <title>"{@cue.entry.slate} {@cue.entry.title}"</title>
  <main class="flow">
    <header>
      <hgroup>
        <p><a href="/films/{film_id}">{@film.title}</a></p>
        <h1><span class="slate">{@cue.entry.slate}</span> " {@cue.entry.title}"</h1>
        <p class="about">{about(@cue)}</p>
      </hgroup>
      if @film.allowed.has(:arrange) {
        <button on.click={@is_changing = true}>"Change cue"</button>
      }
    </header>
    <div class="desk">
      <NextCard to_record={@cue.to_record} take_number={@cue.takes.size + 1}/>
      if @may_record {
        <aside><LogTakeForm film_id={film_id} cue={@cue}/></aside>
      }
      <div class="records">
        <Timeline
          score={@cue.score}
          takes={@cue.takes}
          pieces={@cue.choice.proposed else []}
          next={@cue.to_record.first()}
        />
        <TakeLog film_id={film_id} cue={@cue} may_record={@may_record}/>
      </div>
    </div>
    if @is_changing {
      <ChangeCueDialog film_id={film_id} cue={@cue} on.close={@is_changing = false}/>
    }
  </main>
}

fn about(cue: ShownCue) -> Text {
  length = cue.score.bars.with_noun("bar", "bars")
  match cue.score.join_points.size {
    0 => "{length}, with no place for a join"
    1 => "{length}, with a join permitted before bar {cue.entry.join_points}"
    else => "{length}, with joins permitted before bars {cue.entry.join_points}"
  }
}
