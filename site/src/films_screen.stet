// The first screen: the films that this person works on, and a form to start another.
import router
import ../../src/access { Invitation }
import ../../src/crew
import ../../src/films { ListedFilm }
import ./layout { Field, Shell }
import ./wording

view FilmsScreen() at "/" in Shell {
  live my_films = await Server.films.mine()
  live invitations = await Server.crew.my_invitations()

  <title>"Your films"</title>
  <main class="flow">
    <h1>"Your films"</h1>
    for invitation in @invitations { <InvitationCard invitation={invitation}/> }
    if @my_films.is_empty() {
      <p class="empty">
        "You aren't on any film yet. Start one below, or ask its arranger to invite you."
      </p>
    } else {
      <ul class="films">
        for film in @my_films { <FilmCard film={film}/> }
      </ul>
    }
    <NewFilmForm/>
  </main>
}

view InvitationCard(invitation: Invitation) {
  <div class="invitation card row">
    <p>
      "{invitation.arranger} has invited you to " <strong>{invitation.title}</strong>
      ", as its {invitation.part.name}."
    </p>
    <button
      class="primary end"
      aria-label="Accept {invitation.title}"
      on.click={await Server.crew.answer(invitation.film_id, true)}
    >
      "Accept"
    </button>
    <button
      aria-label="Decline {invitation.title}"
      on.click={await Server.crew.answer(invitation.film_id, false)}
    >
      "Decline"
    </button>
  </div>
}

view FilmCard(film: ListedFilm) {
  <li class="film card stack">
    <div class="row">
      <h2><a href="/films/{film.id}">{film.title}</a></h2>
      <span class="badge end">{wording.part_name(film.my_part)}</span>
    </div>
    <progress
      aria-label="Cues approved"
      value={film.approved_count}
      max={max(film.cue_count, 1)}
    ></progress>
    <p class="muted">
      if film.cue_count == 0 {
        "No cues yet"
      } else {
        "{film.approved_count} of {film.cue_count.with_noun("cue", "cues")} approved"
      }
    </p>
  </li>
}

view NewFilmForm() {
  <section>
    <hgroup>
      <h2>"Start a film"</h2>
      <p>"You'll be its arranger, who lists the cues and approves their edits."</p>
    </hgroup>
    <form
      class="inline-form"
      on.submit={
        id = await Server.films.start(form)
        form.reset()
        router.push("/films/{id}")
      }
    >
      <Field label="Title" name="title" required autocomplete="off"/>
      <button class="primary">"Start film"</button>
    </form>
  </section>
}
