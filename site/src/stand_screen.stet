// A display for the studio floor, which can be read from the back desks. It follows the session.
import ../../share/bar_lists
import ../../src/films
import ../../src/progress { ListedCue }
import ./layout { Layout }
import ./next_call
import ./next_card { WholeRanges }
import ./spans { CoverageTrack }

const most_gaps_named = 4

view StandScreen(film_id: Text) at "/films/{film_id}/stand" in Layout {
  live film = await Server.films.heading(film_id)
  live so_far = await Server.progress.of_film(film_id)

  task live { await Server.follow_changes() }

  <title>"On the stand: {@film.title}"</title>
  <main class="stand dark">
    <a href="/films/{film_id}">"← {@film.title}"</a>
    <div class="board" role="status">
      if @so_far.up_next is some(cue) {
        <CueOnStands cue={cue}/>
      } else if @so_far.cues.all(cue => cue.status is :cut) {
        <h1>"No cues yet"</h1>
      } else {
        <h1>"Every cue is covered"</h1>
        <p class="then">"Thank you, everyone."</p>
      }
    </div>
  </main>
}

view CueOnStands(cue: ListedCue) {
  call = next_call.of_listed(cue)

  <h1><span class="slate">{cue.slate}</span> " {cue.title}"</h1>
  <p class="take">"Take {call.next.number}"</p>
  <p class="bars">{bar_lists.named(call.next.bars)}</p>
  if next_card.purpose(call, most_gaps_named) is some(text) {
    <p class="purpose"><WholeRanges text={text}/></p>
  }
  <CoverageTrack runs={cue.runs} length={cue.bars}/>
  if next_card.afterward(call) is some(text) { <p class="then"><WholeRanges text={text}/></p> }
}
