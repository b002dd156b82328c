// Lists which take to use for each stretch of a cue.
import fields
import page
import extra/data_table
import ../../share/bar_lists
import ../../share/music { Bar, Piece }
import ../../src/cues { ShownCue }
import ./choices { candidates, kept_choices }
import ./joins

data EditRow { position: Int, bars: Text, source: Text, join: Text, note: Text }

EditRow is fields.Fields

// `notes` has one for each of the cue's takes.
pub view EditTable(label: Str, pieces: [Piece], notes: [Text]) {
  live table = data_table.table(
    rows_of(pieces, notes),
    row => "{row.position}",
    columns(false),
    is_paged: false,
  )

  <data_table.Table table={@table} label={label}>
    view cell(row, field) {
      if field == "source" {
        <strong>{row.source}</strong>
      } else {
        "{@table.cell_text(row, field)}"
      }
    }
  </data_table.Table>
}

// The arranger's table of the edit on offer, with a select wherever she has a choice.
pub view TableWithChoices(label: Str, cue: ShownCue, choices: kept_choices) {
  live pieces = choices.offered
  live take_numbers = @pieces.map(piece => candidates(cue.score, cue.takes, piece))
  live places = places_of(cue, @pieces)
  live layout = columns(not @places.is_empty())
  live table = data_table.table(
    rows_of(@pieces, notes_of(cue)),
    row => "{row.position}",
    @layout,
    is_paged: false,
  )

  // After a reload or Back, the page enters a select's last choice again and runs its handler,
  // unless it's under another key. Her choices are kept already, so each visit has its own key.
  var visit = page.uuid()

  <data_table.Table key={@visit} table={@table} label={label}>
    view cell(row, field) {
      if field == "join"
          and @pieces.get(row.position + 1) is some(next)
          and @places.get(row.position) is some(options)
          and options.any(place => place.bar != next.bars.first) {
        <PlaceChoice
          join={row.position + 1}
          bar={next.bars.first}
          places={options}
          on.move={choices.move_join(row.position + 1, value)}
        />
      } else if field != "source" {
        "{@table.cell_text(row, field)}"
      } else if @pieces.get(row.position) is some(piece)
          and @take_numbers.get(row.position) is some(numbers)
          and numbers != [piece.take_number] {
        <TakeChoice
          piece={piece}
          numbers={numbers}
          on.pick={choices.pick(Piece { ..piece, take_number: value })}
        />
      } else {
        <strong>{row.source}</strong>
      }
    }
  </data_table.Table>
}

pub fn notes_of(cue: ShownCue) -> List<Text> { cue.takes.map(recording => recording.note) }

// Where a join can fall, named by the bar that would follow it.
data Place { bar: Bar, is_silence: Bool }

fn places_of(cue: ShownCue, pieces: [Piece]) -> List<List<Place>> {
  var found = List<List<Place>>()
  for join in 1..pieces.size {
    bars = joins.places(cue.score, cue.takes, pieces[join - 1], pieces[join])
    found.push(bars.map(bar => Place { bar, is_silence: cue.score.silences.has(bar) }))
  }

  found
}

view TakeChoice(piece: Piece, numbers: [Int], on.pick: Int) {
  <select
    aria-label="Take from bar {piece.bars.first}"
    value={piece.take_number}
    on.change={on.pick(value)}
  >
    if not numbers.has(piece.take_number) {
      <option value={piece.take_number}>"Take {piece.take_number} ✕"</option>
    }
    for number in numbers { <option value={number}>"Take {number}"</option> }
  </select>
}

view PlaceChoice(join: Int, bar: Bar, places: [Place], on.move: Bar) {
  <select aria-label="Join {join}" value={bar} on.change={on.move(value)}>
    if not places.any(place => place.bar == bar) {
      <option value={bar}>"{join_before(bar)} ✕"</option>
    }
    for place in places key place.bar {
      <option value={place.bar}>
        "{join_before(place.bar)}{if place.is_silence { " (silence)" } else { "" }}"
      </option>
    }
  </select>
}

fn join_before(bar: Int) -> Text { "Join before bar {bar}" }

fn columns(has_places: Bool) -> List<data_table.Column> {
  [
    data_table.column("bars", "Bars", sortable: false, width: 110),
    data_table.column("source", "Use", sortable: false, width: 140),
    data_table.column("join", "Then", sortable: false, width: if has_places { 260 } else { 190 }),
    data_table.column("note", "Engineer's note", sortable: false, cell_class: "wrap"),
  ]
}

fn rows_of(pieces: [Piece], notes: [Text]) -> List<EditRow> {
  var rows = List<EditRow>()
  for position, piece in pieces {
    is_last = position == pieces.size - 1
    rows.push(EditRow {
      position,
      bars: bar_lists.numbers(piece.bars),
      source: "Take {piece.take_number}",
      join: if is_last { "End" } else { join_before(piece.bars.last + 1) },
      note: notes.get(piece.take_number - 1) else "",
    })
  }

  rows
}
