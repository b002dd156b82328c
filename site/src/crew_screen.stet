// Who works on a film. The arranger also invites people here, and renames it.
import avatar { Avatar }
import editing { Draft }
import router
import widgets/dialog
import widgets/toasts
import ../../src/crew { Invitee, Member }
import ../../src/films { Heading }
import ./film_header { FilmHeader }
import ./layout { Field, Shell }
import ./wording

view CrewScreen(film_id: Text) at "/films/{film_id}/crew" in Shell {
  live film = await Server.films.heading(film_id)
  live everyone = await Server.crew.list(film_id)
  live may_manage = @film.allowed.has(:manage)

  <title>"Crew of {@film.title}"</title>
  <main class="flow">
    <FilmHeader film={@film} current={:crew}/>
    <ul class="list crew" tabindex="-1">
      for member in @everyone.members {
        <MemberRow film_id={film_id} member={member} may_remove={@may_manage}/>
      }
      for invitee in @everyone.invited { <InviteeRow film_id={film_id} invitee={invitee}/> }
    </ul>
    if @may_manage {
      <InviteForm film_id={film_id}/>
      <RenameForm film={@film}/>
      if not @film.has_cues { <DeleteButton film={@film}/> }
    } else {
      <LeaveButton film={@film}/>
    }
  </main>
}

view MemberRow(film_id: Text, member: Member, may_remove: Bool) {
  <li>
    <Avatar name={member.name}/>
    <div class="who">{member.name}<small>{wording.part_name(member.part)}</small></div>
    if may_remove and member.part != :arranger {
      <button
        class="ghost"
        aria-label="Remove {member.name}"
        on.click={
          question: Text = "Take {member.name} off the crew?"
          if await dialog.confirm(question, accept: "Remove", is_destructive: true) {
            await Server.crew.remove(film_id, member.id)
          }
        }
      >
        "Remove"
      </button>
    }
  </li>
}

view InviteeRow(film_id: Text, invitee: Invitee) {
  <li>
    <Avatar name={invitee.address}/>
    <div class="who">
      {invitee.address}
      <small>"{wording.part_name(invitee.part)}, hasn't accepted yet"</small>
    </div>
    <button
      class="ghost"
      aria-label="Cancel the invitation to {invitee.address}"
      on.click={await Server.crew.cancel_invitation(film_id, invitee.address)}
    >
      "Cancel"
    </button>
  </li>
}

view InviteForm(film_id: Text) {
  <section>
    <hgroup>
      <h2>"Invite someone"</h2>
      <p>"No mail is sent. They'll find the invitation when they sign in with this address."</p>
      <p>"Someone new also needs an account from the studio's staff."</p>
    </hgroup>
    <form
      class="inline-form"
      on.submit={
        await Server.crew.invite(film_id, form)
        form.reset()
      }
    >
      <Field label="Email" name="email" type="email" required autocomplete="off"/>
      <div>
        <label>
          "Part"
          <select name="part" value="engineer">
            <option value="engineer">"Engineer, who logs takes"</option>
            <option value="listener">"Listener, who only looks"</option>
          </select>
        </label>
      </div>
      <button class="primary">"Invite"</button>
    </form>
  </section>
}

view RenameForm(film: Heading) {
  var draft = Draft.of(film.title)

  <section>
    <h2>"Rename the film"</h2>
    <form
      class="inline-form"
      edits={edit @draft}
      key={film.id}
      on.submit={
        await Server.films.rename(film.id, form)
        toasts.show("The film has been renamed.", kind: :success)
      }
    >
      <Field label="Title" value={edit @draft} required/>
      <button>"Rename"</button>
    </form>
  </section>
}

view LeaveButton(film: Heading) {
  <p>
    <button
      on.click={
        detail = "You won't see it again unless its arranger invites you back."
        if await dialog.confirm("Leave {film.title}?", detail, "Leave", is_destructive: true) {
          await Server.crew.leave(film.id)
          router.push("/")
        }
      }
    >
      "Leave this film"
    </button>
  </p>
}

view DeleteButton(film: Heading) {
  <p>
    <button
      class="danger"
      on.click={
        if await dialog.confirm("Delete {film.title}?", accept: "Delete", is_destructive: true) {
          await Server.films.delete(film.id)
          router.push("/")
        }
      }
    >
      "Delete this film"
    </button>
  </p>
}
