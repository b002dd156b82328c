// Keeps what the engineer has entered for a take, whether typed or pressed, until he logs it.
import drafts
import json { Json }
import storage
import ../../share/bar_lists
import ../../share/take_entry { NextTake }

// The call when he last entered something, and the one that his form had started from.
data LastEntry { called: NextTake, start: NextTake }

LastEntry is Json

// The call that his form starts from. It follows `called` until he enters something, and then
// stays, so that the form doesn't change under his hands. After a reload or Back it's as he left
// it, unless the call has changed since his last entry.
pub helper form_start(cue_id: Text, called: NextTake, has_entries: Bool) {
  live last_entry = storage.slot<LastEntry?>("entry/{cue_id}", none, area: :session)

  // Whether it opened just as he left it in this tab, which needs no notice.
  pub var is_resumed = @last_entry.value?.called == called
  var held = if @is_resumed { @last_entry.value?.start } else { none }
  pub live value = @held else called

  pub fn note_entry() {
    @held = @value
    @last_entry.set(LastEntry { called, start: @value })
  }

  pub fn let_go() {
    @held = none
    @last_entry.set(none)
  }

  // A draft can also arrive without his entering anything, as a closed tab's does.
  task note_draft {
    run while has_entries

    note_entry()
  }

  task follow_call {
    restart on called

    if not has_entries and @last_entry.value?.called != called { let_go() }
  }
}

// A draft only returns to a form of the same name, and `drafts.UnsavedDrafts` quotes any other.
pub fn name(start: NextTake) -> Text { "take {start.number}, {bar_lists.named(start.bars)}" }

// Whether there's more to tell him than that his draft is back, such as that sending it failed.
pub live has_news = drafts.all.any(draft => {
  draft.has_form and (draft.status is not :editing | :restored or not draft.unshown.is_empty())
})
