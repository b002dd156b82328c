// Every approved edit of a film, for whoever assembles the music. It's meant to be printed too.
import icons { Icon }
import locale
import ../../src/approvals { ApprovedCue }
import ../../src/films
import ./edit_table { EditTable }
import ./film_header { FilmHeader }
import ./layout { Shell }
import ./wording

view EditSheetScreen(film_id: Text) at "/films/{film_id}/edits" in Shell {
  live film = await Server.films.heading(film_id)
  live sheet = await Server.approvals.sheet(film_id)

  <title>"Edit sheet for {@film.title}"</title>
  <main class="flow">
    <FilmHeader film={@film} current={:edits}/>
    if @sheet.approved.is_empty() {
      <p class="empty">"Each cue's edit is listed here once the arranger has approved it."</p>
    } else {
      <div class="row">
        <p class="muted waiting">
          if @sheet.waiting.is_empty() {
            "Every cue has an approved edit."
          } else {
            "Not approved yet: {locale.list(@sheet.waiting)}."
          }
        </p>
        <button class="end" on.click={Window.print()}><Icon name={icons.printer}/>"Print"</button>
      </div>
    }
    for cue in @sheet.approved { <SheetEntry cue={cue}/> }
  </main>
}

view SheetEntry(cue: ApprovedCue) {
  <article class="entry">
    <header class="row">
      <h2><span class="slate">{cue.slate}</span> " {cue.title}"</h2>
      <p class="muted end">
        "Approved {locale.date_time(cue.approved_at)}, with {wording.joins(cue.pieces)}"
      </p>
    </header>
    if cue.fewer_joins is some(count) {
      <p class="alert warning shorter">
        <span>
          <strong>"Fewer joins possible."</strong>
          " The approved edit is below, but an edit with {wording.join_count(count)} is possible."
        </span>
      </p>
    }
    <EditTable label="Edit of {cue.slate}" pieces={cue.pieces} notes={cue.notes}/>
  </article>
}
