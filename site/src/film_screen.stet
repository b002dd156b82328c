// A film's cues, and how far each has got.
import icons { Icon }
import ../../src/films
import ../../src/progress { ListedCue }
import ./cue_forms { NewCueDialog }
import ./cue_list { CueList, SortableCueList }
import ./film_header { FilmHeader }
import ./layout { Shell }
import ./next_call
import ./next_card { NextCard }
import ./spans { CoverageSwatches }

view FilmScreen(film_id: Text) at "/films/{film_id}" in Shell {
  live film = await Server.films.heading(film_id)
  live so_far = await Server.progress.of_film(film_id)
  live may_arrange = @film.allowed.has(:arrange)
  var is_adding = false

  <title>{@film.title}</title>
  <main class="flow">
    <FilmHeader film={@film} current={:cues}/>
    if @film.allowed.has(:manage) and not @film.has_engineer {
      <p class="alert">
        <span>
          "Nobody can log takes yet. " <a href="/films/{film_id}/crew">"Invite an engineer"</a>
        </span>
      </p>
    }
    if not @so_far.cues.is_empty() {
      <div class="summary">
        if @so_far.up_next is some(cue) { <UpNext film_id={film_id} cue={cue}/> }
        <Totals cues={@so_far.cues}/>
      </div>
    }
    <header>
      <h2>"Cues, in running order"</h2>
      if @may_arrange {
        <button class="primary" on.click={@is_adding = true}>
          <Icon name={icons.plus}/>"Add a cue"
        </button>
      }
    </header>
    if @may_arrange and @so_far.cues.size > 1 {
      <SortableCueList film_id={film_id} cues={@so_far.cues}/>
    } else if not @so_far.cues.is_empty() {
      <CueList film_id={film_id} cues={@so_far.cues}/>
    } else if @may_arrange {
      <p class="empty">
        "List the first cue, with its length and the places where it can be joined."
      </p>
    } else {
      <p class="empty">"The arranger hasn't listed any cues yet."</p>
    }
    if not @so_far.cues.is_empty() {
      <ul class="legend" aria-label="Legend"><CoverageSwatches/></ul>
    }
    if @is_adding {
      <NewCueDialog film_id={film_id} on.close={@is_adding = false}/>
    }
  </main>
}

view UpNext(film_id: Text, cue: ListedCue) {
  <NextCard call={next_call.of_listed(cue)}>
    <a class="up-next" href="/films/{film_id}/cues/{cue.id}" aria-label="Go to {cue.slate}">
      "{cue.slate} {cue.title}"
    </a>
  </NextCard>
}

// Cues that have been cut don't count.
view Totals(cues: [ListedCue]) {
  live kept = cues.filter(cue => cue.status != :cut)
  live bars_left = @kept.sum(cue => cue.gaps.sum(gap => gap.bar_count()))

  <dl class="stats">
    <div>
      <dt>"Bars to record"</dt>
      <dd>"{@bars_left} " <small>"of {@kept.sum(cue => Int(cue.bars))}"</small></dd>
    </div>
    <div>
      <dt>"Edits to approve"</dt>
      <dd>"{@kept.count(cue => cue.status is :to_approve)}"</dd>
    </div>
    <div>
      <dt>"Cues approved"</dt>
      <dd>"{@kept.count(cue => cue.status is :approved)} " <small>"of {@kept.size}"</small></dd>
    </div>
  </dl>
}
