// The engineer's forms, which log a take and correct one.
import calls
import drafts
import editing { Draft }
import form_state
import widgets/dialog
import widgets/toasts
import ../../share/bar_lists
import ../../share/edits
import ../../share/music { Stretch, Take }
import ../../share/take_entry { TakeEntry }
import ../../src/cues { ShownCue }
import ../../src/takes
import ./bar_picker { BarPicker }
import ./call_watch { Glance, watch_call }
import ./layout { Field }
import ./next_call
import ./take_drafts { form_start }

// It starts with the bars to play, so a take that went to plan is one press. If those change,
// the orchestra may have played either, so the next press is stopped.
pub view LogTakeForm(film_id: Text, cue: ShownCue) {
  live called = next_call.of_shown(cue).next
  live number = @called.number
  live start = form_start(cue.id, @called, form_state.is_dirty("log-take"))
  var draft = Draft<TakeEntry>.blank().preset((edit new) => {
    new.first.set(@start.value.bars.first)
    new.last.set(@start.value.bars.last)
  })

  live bars = played_in(@draft) else @start.value.bars
  live watch =
    watch_call(cue.id, @number, Glance { to_play: @called.bars, start: @start.value, bars: @bars })

  <div class="quoted"><drafts.UnsavedDrafts/></div>
  <form
    id="log-take"
    class="card"
    aria-label="Log a take"
    edits={edit @draft}
    key={cue.id}
    on.input={@start.note_entry()}
    on.submit={
      @watch.check_press()
      logged = copy @number

      // allow(unchecked-edit): `check_press` has stopped him if the call has changed.
      await Server.takes.log(film_id, cue.id, calls.Seen.of(@called), form) catch error {
        if error.code == "changed_elsewhere" { @watch.accept_number() }
        fail error
      }

      @watch.note_logged(logged)
      @start.let_go()
      form.reset()
      toasts.show("Take {logged} is in the log.", kind: :success)
    }
  >
    <h2>"Take {@number}"</h2>
    <TakeFields entry={edit @draft} cue={cue} on.press={@start.note_entry()}/>
    <div class="news" hidden={@start.is_resumed and not take_drafts.has_news}>
      <drafts.Autosave name={take_drafts.name(@start.value)}/>
    </div>
    <button class="primary" on.click={if @watch.is_double(event) { event.prevent_default() }}>
      "Log take {@number}"
    </button>
  </form>
}

pub view CorrectTakeDialog(film_id: Text, cue: ShownCue, number: Int, recording: Take, on.close) {
  var draft = Draft.of(take_entry.entry_of(recording))

  <dialog.AlertDialog aria-label="Correct take {number}" class="roomy" on.close={on.close()}>
    <form
      edits={edit @draft}
      key={number}
      on.submit={
        await Server.takes.correct(film_id, cue.id, number, form)
        await on.close()
      }
    >
      <h2>"Correct take {number}"</h2>
      <TakeFields entry={edit @draft} cue={cue}/>
      if @draft.value() is some(entry) and would_lapse(cue, number, entry) {
        <p class="alert warning" role="status">
          "The approved edit uses these bars. If you save this, its approval will lapse."
        </p>
      }
      <footer>
        <button type="button" on.click={on.close()}>"Cancel"</button>
        <button class="primary">"Save"</button>
      </footer>
    </form>
  </dialog.AlertDialog>
}

fn would_lapse(cue: ShownCue, number: Int, entry: TakeEntry) -> Bool {
  :given(pieces, _) = cue.choice.approval else return false
  var corrected = copy cue.takes
  corrected[number - 1] = entry.read(cue.score, corrected[number - 1].logged_at) catch _ {
    return false
  }

  not edits.holds(cue.score, corrected, pieces)
}

fn played_in(entry: Draft<TakeEntry>) -> Stretch? {
  (first, last) = (try entry.first.value(), try entry.last.value())
  if first <= last { Stretch { first, last } } else { none }
}

// `on.press` is for bars that are marked by a button, which sends no input event.
view TakeFields(edit entry: Draft<TakeEntry>, cue: ShownCue, on.press) {
  fn mark(spoiled: Str) {
    @entry.spoiled.set(spoiled)
    on.press()
  }

  <div class="pair">
    <Field label="From bar" inputmode="numeric" value={edit @entry.first} required/>
    <Field label="To bar" inputmode="numeric" value={edit @entry.last} required/>
  </div>
  <Field label="Spoiled bars" value={edit @entry.spoiled} placeholder="None" autocomplete="off"/>
  if played_in(@entry) is some(played) and played.last <= cue.score.bars {
    <BarPicker bars={played} typed={@entry.spoiled.text()} mark={:spoiled} on.change={mark(value)}/>
    <div class="row hint">
      <small class="muted">"Press a bar that went wrong."</small>
      <button type="button" class="small ghost end" on.click={mark(bar_lists.numbers(played))}>
        "Spoil them all"
      </button>
    </div>
  }
  <Field label="Note" value={edit @entry.note} autocomplete="off"/>
}
