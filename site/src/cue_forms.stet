// The dialogs in which the arranger adds a cue or changes one.
import calls
import editing { Draft }
import router
import widgets/dialog
import ../../share/bar_lists
import ../../share/music { Stretch }
import ../../src/cues { CueEntry, ShownCue }
import ./bar_picker { BarPicker }
import ./layout { Field }

pub view NewCueDialog(film_id: Text, on.close) {
  var draft = Draft<CueEntry>.blank().preset((edit new) => {
    new.run_up.set(2)
    new.ring_out.set(1)
  })

  <dialog.AlertDialog aria-label="Add a cue" class="roomy" on.close={on.close()}>
    <form
      edits={edit @draft}
      key={film_id}
      on.submit={
        _ = await Server.cues.add(film_id, form)
        form.reset()
        await on.close()
      }
    >
      <h2>"Add a cue"</h2>
      <CueFields entry={edit @draft}/>
      <footer>
        <button type="button" on.click={on.close()}>"Cancel"</button>
        <button class="primary">"Add"</button>
      </footer>
    </form>
  </dialog.AlertDialog>
}

pub view ChangeCueDialog(film_id: Text, cue: ShownCue, on.close) {
  var draft = Draft.of(cue.entry)
  live decision = calls.deciding_on(cue.entry)

  fn delete() {
    if await dialog.confirm("Delete {cue.entry.slate}?", accept: "Delete", is_destructive: true) {
      await Server.cues.delete(film_id, cue.id, @decision.seen)
      router.push("/films/{film_id}")
    }
  }

  <dialog.AlertDialog aria-label="Change the cue" class="roomy" on.close={on.close()}>
    <form
      edits={edit @draft}
      key={cue.id}
      on.submit={
        await Server.cues.change(film_id, cue.id, form)
        await on.close()
      }
    >
      <h2>"Change {cue.entry.slate}"</h2>
      <CueFields entry={edit @draft}/>
      if cue.edit_status.approval is :given(_, _) {
        <p class="alert warning">
          "Your approval will lapse if you change the length, or remove a join that the edit uses."
          " It will also lapse if a longer run-up or ring-out, or the loss of a silence, needs a bar that one of its takes lacks or has spoiled."
        </p>
      }
      <label>
        <input type="checkbox" checked={edit @draft.is_cut}/>
        "Cut from the film, so the orchestra isn't asked for it"
      </label>
      <footer>
        if cue.takes.is_empty() {
          <button type="button" class="ghost danger aside" on.click={await delete()}>
            "Delete cue"
          </button>
        }
        <button type="button" on.click={on.close()}>"Cancel"</button>
        <button class="primary">"Save"</button>
      </footer>
    </form>
  </dialog.AlertDialog>
}

view CueFields(edit entry: Draft<CueEntry>) {
  <div class="cue-fields">
    <Field label="Slate" value={edit @entry.slate} placeholder="1M1" required autofocus/>
    <Field label="Title" value={edit @entry.title} required/>
    <Field label="Length in bars" inputmode="numeric" value={edit @entry.bars} required/>
  </div>
  <Field
    label="Joins may fall just before bars"
    value={edit @entry.join_points}
    placeholder="9, 17, 25"
  />
  if @entry.bars.value() is some(last) {
    <BarPicker
      bars={Stretch { first: 1, last }}
      typed={@entry.join_points.text()}
      mark={:join}
      on.change={@entry.join_points.set(value)}
    />
    <div class="row">
      for step in [4, 8, 16] {
        <button type="button" class="small" on.click={@entry.join_points.set(at_every(step, last))}>
          "Every {step} bars"
        </button>
      }
    </div>
  }
  <p class="muted">
    "Pick the barlines where a change of take can't be heard. With none, the cue has to be clean in one take."
  </p>
  <div class="margin-fields">
    <Field label="Run-up in bars" inputmode="numeric" value={edit @entry.run_up} required/>
    <Field label="Ring-out in bars" inputmode="numeric" value={edit @entry.ring_out} required/>
    <Field label="Silences just before bars" value={edit @entry.silences} placeholder="None"/>
  </div>
  <p class="muted">
    "A take has to play the run-up before a join and the ring-out after one. Neither crosses a silence, which is a join point where nothing sounds across the barline."
  </p>
}

fn at_every(step: Int, last: Int) -> Text {
  var bars = Set<Int>()
  for bar in 1 + step..=last by step { bars.add(bar) }
  bar_lists.write(bars)
}
