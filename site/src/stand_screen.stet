// A display for the studio floor, which can be read from the back desks. It follows the session.
import ../../share/bar_lists
import ../../src/films
import ../../src/progress { ListedCue }
import ./layout { Layout }
import ./next_card { WholeRanges }
import ./spans { CoverageTrack }

const most_gaps_named = 4

view StandScreen(film_id: Text) at "/films/{film_id}/stand" in Layout {
  live film = await Server.films.heading(film_id)
  live so_far = await Server.progress.of_film(film_id)

  task live { await Server.follow_changes() }

  <title>"On the stand: {@film.title}"</title>
  <main class="stand dark">
    <a href="/films/{film_id}">"← {@film.title}"</a>
    <div class="board" role="status">
      if @so_far.up_next is some(cue) {
        <Call cue={cue}/>
      } else if @so_far.cues.all(cue => cue.status is :cut) {
        <h1>"No cues yet"</h1>
      } else {
        <h1>"Every cue is covered"</h1>
        <p class="then">"Thank you, everyone."</p>
      }
    </div>
  </main>
}

view Call(cue: ListedCue) {
  next = cue.calls.first() else return

  <h1><span class="slate">{cue.slate}</span> " {cue.title}"</h1>
  <p class="take">"Take {cue.take_count + 1}"</p>
  <p class="bars">{bar_lists.named(next)}</p>
  if next_card.purpose(next, cue.gaps, most_gaps_named) is some(text) {
    <p class="purpose"><WholeRanges text={text}/></p>
  }
  <CoverageTrack runs={cue.runs} length={cue.bars}/>
  if cue.calls.size > 1 {
    <p class="then"><WholeRanges text={next_card.afterward(cue.calls)}/></p>
  }
}
