// Lists which take to use for each stretch of a cue.
import fields
import page
import extra/data_table
import ../../share/bar_lists
import ../../share/music { Bar, Piece }

data EditRow { position: Int, bars: Text, source: Text, join: Text, note: Text }

EditRow is fields.Fields

// Where a join can fall, named by the bar that would follow it.
pub data Place { bar: Bar, is_silence: Bool }

// Joins are numbered from 1.
pub data Move { join: Int, bar: Bar }

// `notes` has one for each of the cue's takes. `candidates` has the takes that can be picked for
// each piece, and `places` has those of each join. Without them, the edit is only shown.
pub view EditTable(
  label: Str,
  pieces: [Piece],
  notes: [Text],
  candidates: [List<Int>] = [],
  places: [List<Place>] = [],
  on.pick: Piece,
  on.move: Move,
) {
  live layout = columns(not places.is_empty())
  live table =
    data_table.table(rows_of(pieces, notes), row => "{row.position}", @layout, is_paged: false)

  // After a reload or Back, the page enters a select's last choice again and runs its handler,
  // unless it's under another key. Her choices are kept already, so each visit has its own key.
  var visit = page.uuid()

  <data_table.Table key={@visit} table={@table} label={label}>
    view cell(row, field) {
      if field == "join"
          and pieces.get(row.position + 1) is some(next)
          and places.get(row.position) is some(choices)
          and choices.any(place => place.bar != next.bars.first) {
        <PlaceChoice
          join={row.position + 1}
          bar={next.bars.first}
          places={choices}
          on.move={on.move(Move { join: row.position + 1, bar: value })}
        />
      } else if field != "source" {
        "{@table.cell_text(row, field)}"
      } else if pieces.get(row.position) is some(piece)
          and candidates.get(row.position) is some(numbers)
          and numbers != [piece.take_number] {
        <TakeChoice
          piece={piece}
          numbers={numbers}
          on.pick={on.pick(Piece { ..piece, take_number: value })}
        />
      } else {
        <strong>{row.source}</strong>
      }
    }
  </data_table.Table>
}

view TakeChoice(piece: Piece, numbers: [Int], on.pick: Int) {
  <select
    aria-label="Take from bar {piece.bars.first}"
    value={piece.take_number}
    on.change={on.pick(value)}
  >
    if not numbers.has(piece.take_number) {
      <option value={piece.take_number}>"Take {piece.take_number} ✕"</option>
    }
    for number in numbers { <option value={number}>"Take {number}"</option> }
  </select>
}

view PlaceChoice(join: Int, bar: Bar, places: [Place], on.move: Bar) {
  <select aria-label="Join {join}" value={bar} on.change={on.move(value)}>
    if not places.any(place => place.bar == bar) {
      <option value={bar}>"{join_before(bar)} ✕"</option>
    }
    for place in places key place.bar {
      <option value={place.bar}>
        "{join_before(place.bar)}{if place.is_silence { " (silence)" } else { "" }}"
      </option>
    }
  </select>
}

fn join_before(bar: Int) -> Text { "Join before bar {bar}" }

fn columns(has_places: Bool) -> List<data_table.Column> {
  [
    data_table.column("bars", "Bars", sortable: false, width: 110),
    data_table.column("source", "Use", sortable: false, width: 140),
    data_table.column("join", "Then", sortable: false, width: if has_places { 260 } else { 190 }),
    data_table.column("note", "Engineer's note", sortable: false, cell_class: "wrap"),
  ]
}

fn rows_of(pieces: [Piece], notes: [Text]) -> List<EditRow> {
  var rows = List<EditRow>()
  for position, piece in pieces {
    is_last = position == pieces.size - 1
    rows.push(EditRow {
      position,
      bars: bar_lists.numbers(piece.bars),
      source: "Take {piece.take_number}",
      join: if is_last { "End" } else { join_before(piece.bars.last + 1) },
      note: notes.get(piece.take_number - 1) else "",
    })
  }

  rows
}
