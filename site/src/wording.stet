// The words that several screens use for the same thing.
import ../../share/music { Piece }
import ../../src/state { Part }

pub table part_name(part: Part) -> Str {
  :arranger => "Arranger"
  :engineer => "Engineer"
  :listener => "Listener"
}

pub fn joins(pieces: [Piece]) -> Text { join_count(pieces.size - 1) }

pub fn join_count(count: Int) -> Text {
  if count <= 0 { "no joins" } else { count.with_noun("join", "joins") }
}
