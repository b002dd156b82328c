// The engineer's forms, which log a take and correct one.
import calls
import editing { Draft }
import widgets/dialog
import widgets/toasts
import ../../share/bar_lists
import ../../share/edits
import ../../share/music { Stretch, Take }
import ../../share/take_entry { NextTake, TakeEntry }
import ../../src/cues { ShownCue }
import ../../src/takes
import ./bar_picker { BarPicker }
import ./layout { Field }

// It starts with the bars to play, so a take that went to plan is one press. If someone else
// changes those, the orchestra may have played either, so the next press is stopped.
pub view LogTakeForm(film_id: Text, cue: ShownCue) {
  live number = cue.takes.size + 1
  live planned = cue.to_play.first() else Stretch { first: 1, last: cue.score.bars }
  live decision = calls.deciding_on(NextTake { number: @number, bars: @planned })
  var draft = Draft<TakeEntry>.blank().preset((edit new) => {
    new.first.set(@planned.first)
    new.last.set(@planned.last)
  })

  // After a reload or Back, typing only returns to a form with the same key, and is otherwise
  // quoted. This doesn't follow the call, since a new key would clear the form as they type.
  var first_call: Text = "{cue.id}, take {@number}, {bar_lists.named(@planned)}"

  <form
    class="card"
    aria-label="Log a take"
    edits={edit @draft}
    key={@first_call}
    on.submit={
      logged = copy @number
      await Server.takes.log(film_id, cue.id, @decision.seen, form)
      form.reset()
      toasts.show("Take {logged} is in the log.", kind: :success)
    }
  >
    <h2>"Take {@number}"</h2>
    <TakeFields entry={edit @draft} cue={cue}/>
    <button class="primary">"Log take {@number}"</button>
  </form>
}

pub view CorrectTakeDialog(film_id: Text, cue: ShownCue, number: Int, recording: Take, on.close) {
  var draft = Draft.of(take_entry.entry_of(recording))

  <dialog.AlertDialog aria-label="Correct take {number}" class="roomy" on.close={on.close()}>
    <form
      edits={edit @draft}
      key={number}
      on.submit={
        await Server.takes.correct(film_id, cue.id, number, form)
        await on.close()
      }
    >
      <h2>"Correct take {number}"</h2>
      <TakeFields entry={edit @draft} cue={cue}/>
      if @draft.value() is some(entry) and would_lapse(cue, number, entry) {
        <p class="alert warning" role="status">
          "The approved edit uses these bars. If you save this, its approval will lapse."
        </p>
      }
      <footer>
        <button type="button" on.click={on.close()}>"Cancel"</button>
        <button class="primary">"Save"</button>
      </footer>
    </form>
  </dialog.AlertDialog>
}

fn would_lapse(cue: ShownCue, number: Int, entry: TakeEntry) -> Bool {
  :given(pieces, _) = cue.choice.approval else return false
  var corrected = copy cue.takes
  corrected[number - 1] = entry.read(cue.score, corrected[number - 1].logged_at) catch _ {
    return false
  }

  not edits.holds(cue.score, corrected, pieces)
}

view TakeFields(edit entry: Draft<TakeEntry>, cue: ShownCue) {
  <div class="pair">
    <Field label="From bar" inputmode="numeric" value={edit @entry.first} required/>
    <Field label="To bar" inputmode="numeric" value={edit @entry.last} required/>
  </div>
  <Field label="Spoiled bars" value={edit @entry.spoiled} placeholder="None" autocomplete="off"/>
  if @entry.first.value() is some(first)
      and @entry.last.value() is some(last)
      and first <= last <= cue.score.bars {
    played = Stretch { first, last }
    <BarPicker
      bars={played}
      typed={@entry.spoiled.text()}
      mark={:spoiled}
      on.change={@entry.spoiled.set(value)}
    />
    <div class="row hint">
      <small class="muted">"Press a bar that went wrong."</small>
      <button
        type="button"
        class="small ghost end"
        on.click={@entry.spoiled.set(bar_lists.numbers(played))}
      >
        "Spoil them all"
      </button>
    </div>
  }
  <Field label="Note" value={edit @entry.note} autocomplete="off"/>
}
