// The top of a cue's screen, which says where the cue stands.
import icons { Icon }
import locale
import ../../src/cue { Cause }
import ../../src/cues { ShownCue }
import ./next_call
import ./next_card { NextCard }

pub view CueStatus(cue: ShownCue, may_approve: Bool) {
  <div class="stack">
    if cue.edit_status.approval is :lapsed(cause, at) {
      <p class="alert danger lapse" role="alert">
        "The approval lapsed on {locale.date_time(at)}, when {explain(cause)}."
      </p>
    }
    if cue.entry.is_cut {
      <p class="alert">
        "This cue has been cut from the film, so the orchestra isn't asked for it."
      </p>
    } else if cue.edit_status.approval is :given(_, at) {
      <Verdict title="Approved" class="verdict card done">
        "The arranger approved the edit on {locale.date_time(at)}."
      </Verdict>
    } else if cue.gaps.is_empty() {
      <Verdict title="Covered" class="verdict card">
        "There's nothing more to record. The edit is waiting for {if may_approve { "your" } else { "the arranger's" }} approval."
      </Verdict>
    } else {
      <NextCard call={next_call.of_shown(cue)}/>
    }
  </div>
}

view Verdict(title: Str, children: view(), ...div) {
  <div role="status" ...>
    <Icon name={icons.circle_check}/>
    <p><strong>{title}</strong>children()</p>
  </div>
}

fn explain(cause: Cause) -> Text {
  match cause {
    :spoiled(number, bar) => "bar {bar} of take {number} was marked as spoiled"
    :not_played(number, bar) => "take {number} turned out not to include bar {bar}"
    :new_score => "the cue was changed"
  }
}
