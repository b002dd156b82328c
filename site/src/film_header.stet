// The top of each of a film's screens.
import ../../src/films { Heading }
import ./wording

pub type Section = cues | edits | crew

pub view FilmHeader(film: Heading, current: Section) {
  <header class="film-header">
    <hgroup>
      <p><a href="/">"Your films"</a> " · {wording.part_name(film.my_part)}"</p>
      <h1>{film.title}</h1>
    </hgroup>
    <nav aria-label="This film">
      <a href="/films/{film.id}" aria-current={if current is :cues { "page" }}>
        "Cues"
      </a>
      <a href="/films/{film.id}/edits" aria-current={if current is :edits { "page" }}>
        "Edit sheet"
      </a>
      <a href="/films/{film.id}/crew" aria-current={if current is :crew { "page" }}>
        "Crew"
      </a>
      <a href="/films/{film.id}/stand">"Studio display"</a>
    </nav>
  </header>
}
