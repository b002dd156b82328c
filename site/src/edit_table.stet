// Lists which take to use for each stretch of a cue.
import fields
import extra/data_table
import ../../share/bar_lists
import ../../share/music { Piece }

data EditRow { position: Int, bars: Text, source: Text, join: Text, note: Text }

EditRow is fields.Fields

// `notes` has one for each of the cue's takes. `candidates` has the takes that can be picked for
// each piece. Without it, the edit is only shown.
pub view EditTable(
  label: Str,
  pieces: [Piece],
  notes: [Text],
  candidates: [List<Int>] = [],
  on.pick: Piece,
) {
  live table =
    data_table.table(rows_of(pieces, notes), row => "{row.position}", columns(), is_paged: false)

  <data_table.Table table={@table} label={label}>
    view cell(row, field) {
      if field != "source" {
        "{@table.cell_text(row, field)}"
      } else if pieces.get(row.position) is some(piece)
          and candidates.get(row.position) is some(numbers)
          and numbers != [piece.take_number] {
        <TakeChoice
          piece={piece}
          numbers={numbers}
          on.pick={on.pick(Piece { ..piece, take_number: value })}
        />
      } else {
        <strong>{row.source}</strong>
      }
    }
  </data_table.Table>
}

view TakeChoice(piece: Piece, numbers: [Int], on.pick: Int) {
  <select
    aria-label="Take from bar {piece.bars.first}"
    value={piece.take_number}
    on.change={on.pick(value)}
  >
    if not numbers.has(piece.take_number) {
      <option value={piece.take_number}>"Take {piece.take_number} ✕"</option>
    }
    for number in numbers { <option value={number}>"Take {number}"</option> }
  </select>
}

fn columns() -> List<data_table.Column> {
  [
    data_table.column("bars", "Bars", sortable: false, width: 110),
    data_table.column("source", "Use", sortable: false, width: 140),
    data_table.column("join", "Then", sortable: false, width: 190),
    data_table.column("note", "Engineer's note", sortable: false, cell_class: "wrap"),
  ]
}

fn rows_of(pieces: [Piece], notes: [Text]) -> List<EditRow> {
  var rows = List<EditRow>()
  for position, piece in pieces {
    is_last = position == pieces.size - 1
    rows.push(EditRow {
      position,
      bars: bar_lists.numbers(piece.bars),
      source: "Take {piece.take_number}",
      join: if is_last { "End" } else { "Join before bar {piece.bars.last + 1}" },
      note: notes.get(piece.take_number - 1) else "",
    })
  }

  rows
}
