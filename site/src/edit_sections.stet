// A cue's proposed edit and its approved one, with the arranger's buttons.
import calls
import widgets/dialog
import ../../share/music { Piece }
import ../../src/approvals
import ../../src/cues { ShownCue }
import ./choices { Warning, kept_choices, stops_approval }
import ./edit_table { EditTable, TableWithChoices, notes_of }
import ./wording

pub fn approved_edit(cue: ShownCue) -> List<Piece>? {
  if cue.edit_status.approval is :given(pieces, _) { some(pieces) } else { none }
}

// Once an edit is approved, another is only offered if it's shorter.
pub view Edits(film_id: Text, cue: ShownCue, choices: kept_choices, may_approve: Bool) {
  live approved = approved_edit(cue)
  live is_better = @approved.map(pieces => choices.offered.size < pieces.size) else true

  // This is here, and not beside the buttons, so that it remembers an edit that has gone.
  live decision = calls.deciding_on(cue.edit_status)

  if @approved is some(pieces) {
    <ApprovedEdit
      cue={cue}
      pieces={pieces}
      may_approve={may_approve}
      on.withdraw={await Server.approvals.withdraw(film_id, cue.id, @decision.seen)}
    />
  }
  if not choices.offered.is_empty() and @is_better {
    <ProposedEdit
      cue={cue}
      choices={choices}
      may_approve={may_approve}
      on.approve={await Server.approvals.approve(film_id, cue.id, @decision.seen, choices.offered)}
    />
  }
}

view ProposedEdit(cue: ShownCue, choices: kept_choices, may_approve: Bool, on.approve) {
  live is_replacement = cue.edit_status.approval is :given(_, _)
  live warnings = choices.value.warnings(cue.score, cue.takes, cue.edit_status.proposed else [])

  <section class="proposed">
    <header class="row">
      <h2>
        "{if @is_replacement { "Shorter edit" } else { "Proposed edit" }}, with {wording.joins(choices.offered)}"
      </h2>
      if may_approve {
        <div class="row end">
          if cue.edit_status.proposed != choices.offered {
            <button on.click={choices.drop_all()}>"Back to the proposal"</button>
          }
          <button
            class="primary"
            disabled={@warnings.any(stops_approval)}
            on.click={await on.approve()}
          >
            if @is_replacement { "Approve this instead" } else { "Approve this edit" }
          </button>
        </div>
      }
    </header>
    for warning in @warnings key warning.name {
      <WarningNotice warning={warning} on.drop_version={choices.drop_version()}/>
    }
    if may_approve {
      <TableWithChoices label="Proposed edit" cue={cue} choices={choices}/>
    } else {
      <EditTable label="Proposed edit" pieces={choices.offered} notes={notes_of(cue)}/>
    }
  </section>
}

view WarningNotice(warning: Warning, on.drop_version) {
  match warning {
    :hidden_bad_version => {
      <div class="alert warning" role="alert">
        <div class="row">
          <span>
            "Your version is no longer good, since a take or the cue has changed. This is the proposal."
          </span>
          <button class="small" on.click={on.drop_version()}>"Drop my version"</button>
        </div>
      </div>
    }
    :bad_version => {
      <p class="alert warning" role="alert">
        "Your version is no longer good, since a take or the cue has changed. Move a join, pick another take, or go back to the proposal."
      </p>
    }
    :bad_pick => {
      <p class="alert warning" role="alert">
        "A take that you picked is no longer clean there, or lacks its run-up or ring-out. Pick another."
      </p>
    }
  }
}

view ApprovedEdit(cue: ShownCue, pieces: [Piece], may_approve: Bool, on.withdraw) {
  fn withdraw() {
    detail = "The edit will wait for you to approve it again."
    if await dialog.confirm("Withdraw your approval?", detail, "Withdraw") { await on.withdraw() }
  }

  <section class="approved">
    <header class="row">
      <h2>"Approved edit, with {wording.joins(pieces)}"</h2>
      if may_approve {
        <button class="end" on.click={await withdraw()}>"Withdraw approval"</button>
      }
    </header>
    <EditTable label="Approved edit" pieces={pieces} notes={notes_of(cue)}/>
  </section>
}
