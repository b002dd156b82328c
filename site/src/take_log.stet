// The table of a cue's takes.
import fields
import extra/data_table
import widgets/relative_time { RelativeTime }
import ../../share/bar_lists
import ../../src/cues { ShownCue }
import ./take_forms { CorrectTakeDialog }

data LogRow { number: Int, name: Text, played: Text, spoiled: Text, note: Text, logged_at: Moment }

LogRow is fields.Fields

pub view TakeLog(film_id: Text, cue: ShownCue, may_record: Bool) {
  var correcting: Int? = none
  live table =
    data_table.table(rows_of(cue), row => "{row.number}", columns(may_record), is_paged: false)

  <section class="take-log">
    <h2>"Take log"</h2>
    <data_table.Table table={@table} label="Take log" empty="Nothing has been recorded yet.">
      view cell(row, field) {
        match field {
          "name" => <strong>{row.name}</strong>
          "spoiled" if row.spoiled.is_empty() => <span class="muted">"None"</span>
          "spoiled" => <span class="danger">{row.spoiled}</span>
          "logged_at" => <RelativeTime class="muted" at={row.logged_at} is_past={true}/>
          "actions" => {
            <button
              class="small"
              aria-label="Correct take {row.number}"
              on.click={@correcting = row.number}
            >
              "Correct"
            </button>
          }
          else => "{@table.cell_text(row, field)}"
        }
      }
    </data_table.Table>
    if @correcting is some(number) and cue.takes.get(number - 1) is some(recording) {
      <CorrectTakeDialog
        film_id={film_id}
        cue={cue}
        number={number}
        recording={recording}
        on.close={@correcting = none}
      />
    }
  </section>
}

fn columns(may_record: Bool) -> List<data_table.Column> {
  var shown: List<data_table.Column> = [
    data_table.column("name", "Take", sortable: false, width: 90),
    data_table.column("played", "Bars", sortable: false, width: 95),
    data_table.column("spoiled", "Spoiled", sortable: false, width: 130, cell_class: "wrap"),
    data_table.column("note", "Note", sortable: false, cell_class: "wrap"),
    data_table.column("logged_at", "Logged", sortable: false, width: 135),
  ]
  if may_record { shown.push(data_table.actions_column("Correct", width: 96)) }
  shown
}

// Gives the latest take first.
fn rows_of(cue: ShownCue) -> List<LogRow> {
  var rows = List<LogRow>()
  for index, recording in reverse cue.takes {
    rows.push(LogRow {
      number: index + 1,
      name: "Take {index + 1}",
      played: bar_lists.numbers(recording.played),
      spoiled: bar_lists.write(recording.spoiled),
      note: recording.note,
      logged_at: recording.logged_at,
    })
  }

  rows
}
