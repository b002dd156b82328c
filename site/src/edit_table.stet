// Lists which take to use for each stretch of a cue.
import fields
import extra/data_table
import ../../share/bar_lists
import ../../share/music { Piece, Take }

data EditRow { position: Int, bars: Text, source: Text, join: Text, note: Text }

EditRow is fields.Fields

// `source` draws the take of the piece at a position, for a caller that lets it be changed.
pub view EditTable(
  label: Str,
  pieces: [Piece],
  takes: [Take],
  source: view(Int, Text) = view(_position, name) { <strong>{name}</strong> },
) {
  live table =
    data_table.table(rows_of(pieces, takes), row => "{row.position}", columns(), is_paged: false)

  <data_table.Table table={@table} label={label} class="edit-table">
    view cell(row, field) {
      if field == "source" {
        source(row.position, row.source)
      } else {
        "{@table.cell_text(row, field)}"
      }
    }
  </data_table.Table>
}

fn columns() -> List<data_table.Column> {
  [
    data_table.column("bars", "Bars", sortable: false, width: 110),
    data_table.column("source", "Use", sortable: false, width: 140),
    data_table.column("join", "Then", sortable: false, width: 190),
    data_table.column("note", "Engineer's note", sortable: false, cell_class: "wrap"),
  ]
}

fn rows_of(pieces: [Piece], takes: [Take]) -> List<EditRow> {
  var rows = List<EditRow>()
  for position, piece in pieces {
    is_last = position == pieces.size - 1
    rows.push(EditRow {
      position,
      bars: bar_lists.numbers(piece.bars),
      source: "Take {piece.take_number}",
      join: if is_last { "End" } else { "Join before bar {piece.bars.last + 1}" },
      note: takes.get(piece.take_number - 1)?.note else "",
    })
  }

  rows
}
