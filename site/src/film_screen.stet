// A film's cues.
import icons { Icon }
import ../../src/cues { ShownCue }
import ./cue_forms { NewCueDialog }
import ./film_header { FilmHeader }
import ./layout { Shell }
import ../../src/films

view FilmScreen(film_id: Text) at "/films/{film_id}" in Shell {
  live film = await Server.films.heading(film_id)
  live all_cues = await Server.cues.list(film_id)
  live may_arrange = @film.allowed.has(:arrange)
  var is_adding = false

  <title>{@film.title}</title>
  <main class="flow">
    <FilmHeader film={@film} current={:cues}/>
    <header>
      <h2>"Cues"</h2>
      if @may_arrange {
        <button class="primary" on.click={@is_adding = true}>
          <Icon name={icons.plus}/>"Add a cue"
        </button>
      }
    </header>
    if @all_cues.is_empty() {
      <p class="empty">
        if @may_arrange {
          "List the first cue, with its length and the places where it can be joined."
        } else {
          "The arranger hasn't listed any cues yet."
        }
      </p>
    }
    <ul class="list">
      for cue in @all_cues { <li><CueRow film_id={film_id} cue={cue}/></li> }
    </ul>
    if @is_adding {
      <NewCueDialog film_id={film_id} on.close={@is_adding = false}/>
    }
  </main>
}

view CueRow(film_id: Text, cue: ShownCue) {
  <a href="/films/{film_id}/cues/{cue.id}">"{cue.entry.slate} {cue.entry.title}"</a>
}
