// The engineer's forms, which log a take and correct one.
import drafts
import editing { Draft }
import form_state
import widgets/dialog
import widgets/toasts
import ../../share/bar_lists
import ../../share/edits
import ../../share/music { Stretch, Take }
import ../../share/take_entry { NextTake, TakeEntry }
import ../../src/cues { ShownCue }
import ../../src/takes
import ./bar_picker { BarPicker }
import ./form_memory { form_memory }
import ./layout { Field }
import ./next_call

// It starts with the call's bars, so a take that went to plan is one press. form_memory.stet says
// what happens if those change.
pub view LogTakeForm(film_id: Text, cue: ShownCue) {
  live call = next_call.of_shown(cue).next
  live memory = form_memory(cue.id, @call, form_state.is_dirty("log-take"))
  var draft = Draft<TakeEntry>.blank().preset((edit new) => {
    new.first.set(@memory.start.bars.first)
    new.last.set(@memory.start.bars.last)
  })

  // The memory can't take these as an argument, since the draft's first value depends on it.
  task report_fields {
    restart on played_in(@draft)

    @memory.note_fields(played_in(@draft))
  }

  <div class="quoted"><drafts.UnsavedDrafts/></div>
  <form
    id="log-take"
    class="card"
    aria-label="Log a take"
    edits={edit @draft}
    key={cue.id}
    on.input={@memory.note_entry()}
    on.submit={
      @memory.check_press()
      number = copy @call.number
      await Server.takes.log(film_id, cue.id, @call, form) catch error {
        @memory.note_refusal(error)
        fail error
      }

      @memory.note_logged(number)
      form.reset()
      toasts.show("Take {number} is in the log.", kind: :success)
    }
  >
    <h2>"Take {@call.number}"</h2>
    <TakeFields entry={edit @draft} cue={cue} on.press={@memory.note_entry()}/>
    <div class="news" hidden={@memory.is_resumed and not @has_draft_news}>
      <drafts.Autosave name={draft_name(@memory.start)}/>
    </div>
    <button class="primary" on.click={@memory.drop_if_double(event)}>
      "Log take {@call.number}"
    </button>
  </form>
}

// A draft only returns to a form of the same name, and `drafts.UnsavedDrafts` quotes any other.
fn draft_name(start: NextTake) -> Text { "take {start.number}, {bar_lists.named(start.bars)}" }

// Whether there's more to tell him than that his draft is back, such as that sending it failed.
live has_draft_news = drafts.all.any(draft => {
  draft.has_form and (draft.status is not :editing | :restored or not draft.unshown.is_empty())
})

pub view CorrectTakeDialog(film_id: Text, cue: ShownCue, number: Int, recording: Take, on.close) {
  var draft = Draft.of(take_entry.entry_of(recording))

  <dialog.AlertDialog aria-label="Correct take {number}" class="roomy" on.close={on.close()}>
    <form
      edits={edit @draft}
      key={number}
      on.submit={
        await Server.takes.correct(film_id, cue.id, number, form)
        await on.close()
      }
    >
      <h2>"Correct take {number}"</h2>
      <TakeFields entry={edit @draft} cue={cue}/>
      if @draft.value() is some(entry) and would_lapse(cue, number, entry) {
        <p class="alert warning" role="status">
          "The approved edit uses these bars. If you save this, its approval will lapse."
        </p>
      }
      <footer>
        <button type="button" on.click={on.close()}>"Cancel"</button>
        <button class="primary">"Save"</button>
      </footer>
    </form>
  </dialog.AlertDialog>
}

fn would_lapse(cue: ShownCue, number: Int, entry: TakeEntry) -> Bool {
  :given(pieces, _) = cue.edit_status.approval else return false
  var corrected = copy cue.takes
  corrected[number - 1] = entry.read(cue.score, corrected[number - 1].logged_at) catch _ {
    return false
  }

  not edits.holds(cue.score, corrected, pieces)
}

fn played_in(entry: Draft<TakeEntry>) -> Stretch? {
  (first, last) = (try entry.first.value(), try entry.last.value())
  if first <= last { Stretch { first, last } } else { none }
}

// `on.press` is for bars that are marked by a button, which sends no input event.
view TakeFields(edit entry: Draft<TakeEntry>, cue: ShownCue, on.press) {
  fn mark(spoiled: Str) {
    @entry.spoiled.set(spoiled)
    on.press()
  }

  <div class="pair">
    <Field label="From bar" inputmode="numeric" value={edit @entry.first} required/>
    <Field label="To bar" inputmode="numeric" value={edit @entry.last} required/>
  </div>
  <Field label="Spoiled bars" value={edit @entry.spoiled} placeholder="None" autocomplete="off"/>
  if played_in(@entry) is some(played) and played.last <= cue.score.bars {
    <BarPicker bars={played} typed={@entry.spoiled.text()} mark={:spoiled} on.change={mark(value)}/>
    <div class="row hint">
      <small class="muted">"Press a bar that went wrong."</small>
      <button type="button" class="small ghost end" on.click={mark(bar_lists.numbers(played))}>
        "Spoil them all"
      </button>
    </div>
  }
  <Field label="Note" value={edit @entry.note} autocomplete="off"/>
}
