// A cue's proposed edit and its approved one, with the arranger's buttons.
import widgets/dialog
import ../../share/edits
import ../../share/music { Piece }
import ../../src/cues { ShownCue }
import ./edit_table { EditTable, Move, Place }
import ./joins
import ./swaps
import ./wording

// `pieces` is her version, or else the proposal with her own picks in it.
pub view ProposedEdit(
  cue: ShownCue,
  pieces: List<Piece>,
  is_her_version: Bool,
  hides_bad_version: Bool,
  may_approve: Bool,
  on.pick: Piece,
  on.move: Move,
  on.reset,
  on.drop_version,
  on.approve,
) {
  live is_replacement = cue.choice.approval is :given(_, _)
  live is_good = edits.holds(cue.score, cue.takes, pieces)
  live candidates: List<List<Int>> = if may_approve {
    pieces.map(piece => swaps.candidates(cue.score, cue.takes, piece))
  } else {
    []
  }

  live places: List<List<Place>> = if may_approve { places_of(cue, pieces) } else { [] }

  <section class="proposed">
    <header class="row">
      <h2>
        "{if @is_replacement { "Shorter edit" } else { "Proposed edit" }}, with {wording.joins(pieces)}"
      </h2>
      if may_approve {
        <div class="row end">
          if cue.choice.proposed != pieces {
            <button on.click={on.reset()}>"Back to the proposal"</button>
          }
          <button class="primary" disabled={not @is_good} on.click={await on.approve()}>
            if @is_replacement { "Approve this instead" } else { "Approve this edit" }
          </button>
        </div>
      }
    </header>
    if hides_bad_version {
      <div class="alert warning" role="alert">
        <div class="row">
          <span>
            "Your version is no longer good, since a take or the cue has changed. This is the proposal."
          </span>
          <button class="small" on.click={on.drop_version()}>"Drop my version"</button>
        </div>
      </div>
    }
    if not @is_good {
      <p class="alert warning" role="alert">
        if is_her_version {
          "Your version is no longer good, since a take or the cue has changed. Move a join, pick another take, or go back to the proposal."
        } else {
          "A take that you picked is no longer clean there, or lacks its run-up or ring-out. Pick another."
        }
      </p>
    }
    <EditTable
      label="Proposed edit"
      pieces={pieces}
      notes={notes_of(cue)}
      candidates={@candidates}
      places={@places}
      on.pick={on.pick(value)}
      on.move={on.move(value)}
    />
  </section>
}

pub view ApprovedEdit(cue: ShownCue, pieces: [Piece], may_approve: Bool, on.withdraw) {
  fn withdraw() {
    detail = "The edit will wait for you to approve it again."
    if await dialog.confirm("Withdraw your approval?", detail, "Withdraw") { await on.withdraw() }
  }

  <section class="approved">
    <header class="row">
      <h2>"Approved edit, with {wording.joins(pieces)}"</h2>
      if may_approve {
        <button class="end" on.click={await withdraw()}>"Withdraw approval"</button>
      }
    </header>
    <EditTable label="Approved edit" pieces={pieces} notes={notes_of(cue)}/>
  </section>
}

fn places_of(cue: ShownCue, pieces: [Piece]) -> List<List<Place>> {
  var found = List<List<Place>>()
  for join in 1..pieces.size {
    bars = joins.places(cue.score, cue.takes, pieces[join - 1], pieces[join])
    found.push(bars.map(bar => Place { bar, is_silence: cue.score.silences.has(bar) }))
  }

  found
}

fn notes_of(cue: ShownCue) -> List<Text> { cue.takes.map(recording => recording.note) }
